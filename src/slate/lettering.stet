// Hand-drawn capitals, so that the picture needs no font.
import markup
import random { Rng }
import ./plane { Point, point, wobble }
import ./svg { number, pair }

// Path data in a box that's 10 tall, with y running down, and the width of that box.
table glyph(letter: u8) -> (Str, F64) {
  'a'  => ("M0 10 3.5 0 7 10M1.2 6.8H5.9", 7)
  'b'  => ("M0 10V0C7-.5 7 4.6 1 4.7 8 4.4 8 10.5 0 10", 6)
  'c'  => ("M6.5 1.4C-2-4-2 14 6.5 8.6", 6.5)
  'd'  => ("M0 0V10C9 10.5 9-.5 0 0", 6.8)
  'e'  => ("M5.6 0H0V10H5.8M0 4.8H4.4", 5.8)
  'f'  => ("M5.6 0H0V10M0 4.8H4.4", 5.4)
  'g'  => ("M6.6 1.2C-2-4-2.5 13 6.9 9.2V5.6H4", 7)
  'h'  => ("M0 0V10M6.4 0V10M0 5H6.4", 6.4)
  'i'  => ("M.5 0V10", 1)
  'j'  => ("M4.5 0V7C4.5 11 0 11 0 7.5", 4.5)
  'k'  => ("M0 0V10M6 0 0 6M2 4.2 6.3 10", 6.3)
  'l'  => ("M0 0V10H5.4", 5.2)
  'm'  => ("M0 10 .6 0 4.2 7 7.8 0 8.4 10", 8.4)
  'n'  => ("M0 10V0L6.5 10V0", 6.5)
  'o'  => ("M3.8 0C-1.2 0-1.2 10 3.8 10S8.8 0 3.8 0", 7.6)
  'p'  => ("M0 10V0C8-.6 8 6 0 5.7", 6)
  'q'  => ("M3.8 0C-1.2 0-1.2 10 3.8 10S8.8 0 3.8 0M4.5 7 8 11", 7.8)
  'r'  => ("M0 10V0C7.6-.6 7.6 5.5 .8 5.3L6.2 10", 6.2)
  's'  => ("M5.6 1C0-2.5-2 4 3 5S6 12.5 0 8.8", 6)
  't'  => ("M0 0H7M3.5 0V10", 7)
  'u'  => ("M0 0V6.5C0 11.2 6.5 11.2 6.5 6.5V0", 6.5)
  'v'  => ("M0 0 3.5 10 7 0", 7)
  'w'  => ("M0 0 2.4 10 5 2.5 7.6 10 10 0", 10)
  'x'  => ("M0 0 6.5 10M6.5 0 0 10", 6.5)
  'y'  => ("M0 0 3.4 5.5 6.8 0M3.4 5.5V10", 6.8)
  'z'  => ("M0 0H6.2L0 10H6.4", 6.4)
  '0'  => ("M3 0C-1 0-1 10 3 10S7 0 3 0", 6)
  '1'  => ("M0 2 2.5 0V10", 3)
  '2'  => ("M.2 2C3-3 11 2 0 10H6", 6)
  '3'  => ("M.3 1C6-2.5 7.5 4.5 2 4.7 8.5 4.5 6 13 0 8.8", 5.8)
  '4'  => ("M4.8 10V0L0 7H6.5", 6.5)
  '5'  => ("M5.5 0H1L.5 4.5C8 2 7.5 13 0 9", 6)
  '6'  => ("M5 0C-2 2-1 10 3 10 7.5 10 7 1.5 .3 6", 6)
  '7'  => ("M0 0H6L2 10", 6)
  '8'  => ("M3 4.6C-1 3.5 0 0 3 0S7 3.5 3 4.6C-1.5 6-.5 10 3 10S7.5 6 3 4.6", 6)
  '9'  => ("M1 10C8 8 7 0 3 0-1.5 0-1 8.5 5.7 4", 6)
  ','  => ("M1 9.3 0 11.5", 1)
  '-'  => ("M0 5.5H4", 4)
  ' '  => ("", 3)
  else => panic("a fruit's name and our captions have no other characters")
}

const letter_gap = 2.6

// The width of a line whose letters are 1 tall.
pub fn width(text: Str) -> F64 {
  (text.bytes.sum(letter => glyph(letter).1 + letter_gap) - letter_gap) / 10
}

// Writes a line of lower-case text in capitals, centered on a point of its baseline.
pub fn write(text: Str, middle: Point, height: F64, edit rng: Rng) -> Html {
  var letters = List<Html>(), x = middle.x - width(text) * height / 2
  for letter in text.bytes {
    (strokes, advance) = glyph(letter)
    corner = point(x, middle.y + height * (1 + wobble(edit rng, 0.04)))
    tilt = number(wobble(edit rng, 3))
    place = "translate({pair(corner)}) rotate({tilt}) scale({number(height / 10, 2)})"
    if letter != ' ' {
      letters.push("<path d=\"{strokes}\" transform=\"{place}\"/>")
    }

    x += (advance + letter_gap) * height / 10
  }

  "<g stroke-width=\"1.05\" aria-label=\"{text}\">{letters}</g>\n"
}

test "every character of a name or a caption can be written" {
  var rng = random.new(1)
  line = write("abcdefghijklmnopqrstuvwxyz- 0123456789,", point(0, 0), 10, edit rng)
  expect line.text().count("<path") == 38
}

expect (width("hi") - 1).abs() < 1e-9
