// Reads fruits and their rules from the notation that house.rules explains.
import ./grammar { BadRules, Chalk, Count, Fork, Fruit, Gesture, Grab, Move, Rule, Shape }
import ./sense { has_no_hidden_rule }

// A study's picture names its rules' lines, so moving a rule in this file changes that picture.
pub const house_rules: [u8] = embed "house.rules"

pub fn house_fruits() -> List<Fruit> {
  parse(house_rules) catch e { panic("house.rules, line {e.line}: {e.problem}") }
}

// What's wrong with a line, before its number is attached.
type BadLine { problem: Text }

pub fn parse(source: [u8]) -> List<Fruit> uses nothing {
  claim if succeeds {
    every fruit in result { has_no_hidden_rule(fruit) }
  }

  var fruits = List<Fruit>(), first_lines = List<Int>(), line = 0
  lines = (source.strip_prefix("\u{feff}") else source).replace("\r\n", "\n").replace("\r", "\n")
  for raw in lines.split('\n') {
    line += 1
    text = raw.cut('#').0.utf8() else fail BadRules { line, problem: "this isn't UTF-8" }
    if text.is_blank() { continue }
    add_line(edit fruits, text, line) catch e { fail BadRules { line, problem: e.problem } }
    first_lines.grow_to(fruits.size, line)
  }

  for at, fruit in fruits { sense.check(fruit, first_lines[at]) }

  fruits
}

fn add_line(edit fruits: List<Fruit>, text: Str, line: Int) {
  (head, body) = text.cut_text("->")
  if body is some(moves) {
    if fruits.is_empty() {
      fail BadLine { problem: "a rule needs a fruit line above it" }
    }

    rule = parse_rule(head, moves, line)
    fruits[fruits.size - 1].rules.push(rule)
  } else {
    fruit = parse_fruit(head)
    if fruits.any(other => other.name == fruit.name) {
      fail BadLine { problem: "{fruit.name} is given twice" }
    }

    fruits.push(fruit)
  }
}

fn parse_fruit(text: Str) -> Fruit {
  ["fruit", name, mouthfuls, chalk, shape] = text.words().list() else fail BadLine {
    problem: "expected `fruit NAME MOUTHFULS CHALK SHAPE`, or a rule with `->`",
  }

  Fruit {
    name: parse_name(name),
    mouthfuls: parse_count(mouthfuls),
    chalk: Chalk.from_name(chalk) else fail not_one_of(chalk, Chalk.all.map(it => it.name)),
    shape: Shape.from_name(shape) else fail not_one_of(shape, Shape.all.map(it => it.name)),
    rules: [],
  }
}

fn parse_rule(head: Str, body: Str, line: Int) -> Rule {
  var moves = List<Move>()
  for move in body.split('|') { moves.push(parse_move(move.words().list())) }
  match head.words().list() {
    [piece] => Rule { piece: parse_name(piece), over: 0, moves, line }
    [piece, "over", limit] => Rule {
      piece: parse_name(piece),
      over: parse_count(limit),
      moves,
      line,
    }
    else => fail BadLine { problem: "expected `PIECE` or `PIECE over N` before `->`" }
  }
}

fn parse_move(words: [Str]) -> Move {
  match words {
    ["zigzag", times, ..] => Move { handoffs: parse_count(times), fork: parse_ending(words[2..]) }
    else => Move { fork: parse_ending(words) }
  }
}

// Returns none for `eat`.
fn parse_ending(words: [Str]) -> Fork? {
  if words is ["eat"] { return none }
  gesture = Gesture.from_name(words.first() else "") else fail BadLine {
    problem: "a move ends with `eat`, or with `split`, `fan` or `spray` and shares",
  }

  var grabs = List<Grab>()
  for word in words[1..] { grabs.push(parse_grab(word)) }
  if grabs.sum(grab => Int(grab.copies)) < 2 {
    fail BadLine { problem: "a {gesture.name} needs at least two shares" }
  }

  if grabs.all(grab => grab.amount is :fixed(_)) {
    fail BadLine { problem: "a {gesture.name} needs a share without `=`, to take the rest" }
  }

  Fork { gesture, grabs }
}

// Reads `[COPIES*]PIECE[:WEIGHT]` or `[COPIES*]PIECE=MOUTHFULS`.
fn parse_grab(word: Str) -> Grab {
  if word.has(':') and word.has('=') {
    fail BadLine { problem: "`{word}` can't have both a weight and `=`" }
  }

  (first, after_star) = word.cut('*')
  copies: Count = if after_star is none { 1 } else { parse_count(first) }
  share = after_star else first
  if share.cut('=') is (piece, some(size)) {
    return Grab { piece: parse_name(piece), amount: :fixed(parse_count(size)), copies }
  }

  (piece, weight) = share.cut(':')
  Grab { piece: parse_name(piece), amount: :weight(parse_count(weight else "1")), copies }
}

fn parse_name(word: Str) -> Text {
  if word.is_empty() or not word.bytes.all(byte => byte is 'a'..='z' | '-') {
    fail BadLine { problem: "`{word}` isn't a name, which has only a to z and hyphens" }
  }

  word
}

pub fn read_count(word: Str) -> Count? { Count.of(try word.parse_digits(10)) }

fn parse_count(word: Str) -> Count {
  read_count(word) else fail BadLine { problem: "`{word}` isn't a number from 1 to 1,000,000" }
}

fn not_one_of(word: Str, choices: [Str]) -> BadLine {
  BadLine { problem: "`{word}` isn't one of {choices.join(", ")}" }
}
