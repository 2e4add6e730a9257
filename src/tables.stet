// The banquet's tables and platters, and the words on the slate.
import markup
import random { Rng }
import ./banquet { Banquet, Platter }
import ./grammar { Chalk }
import ./lettering
import ./plane { Point, point, wobble }
import ./svg { number, pair }

pub const table_top = -310.0
const cloth_drop = 92.0
const usual_table = 560.0

// Where a platter stands, and how much of the tables it has.
pub data Place { at: Point, width: F64 }

pub fn Place.left(self) -> F64 { @at.x - @width / 2 }
pub fn Place.right(self) -> F64 { @at.x + @width / 2 }

pub fn draw(meal: Banquet, places: [Place], edit rng: Rng) -> Html {
  var parts = List<Html>(), left = places[0].left()
  for at, place in places {
    // A table ends between two platters, unless that would leave a stub of a table at the end.
    is_last = at == places.size - 1
    if is_last or (place.right() - left > usual_table and place.right() < 1050) {
      parts.push(table_between(left + 7, place.right() - 7, edit rng))
      left = place.right()
    }
  }

  for at, place in places { parts.push(platter(meal, at, place, edit rng)) }

  grouped(parts + captions(meal, edit rng))
}

// One platter on a table of its own, with these words on the slate.
pub fn draw_one(meal: Banquet, at: Size, place: Place, words: [Html], edit rng: Rng) -> Html {
  parts: List<Html> = [
    table_between(place.left(), place.right(), edit rng),
    platter(meal, at, place, edit rng),
  ]
  grouped(parts + words)
}

fn grouped(parts: [Html]) -> Html {
  """
    <g id="tables" fill="none" stroke="{Chalk.white.color}" stroke-width="3.5" stroke-linecap="round" stroke-linejoin="round">
    {parts}</g>
    """
}

// A table under a red cloth with a scalloped hem.
fn table_between(left: F64, right: F64, edit rng: Rng) -> Html {
  scallops = ((right - left) / 46).ceil().to_int() else panic("a table's width is finite")
  scallop = (right - left) / F64(scallops)
  hem = table_top - cloth_drop
  var cloth = "M{pair(point(left, hem))}L{pair(point(left + 3, table_top))}"
  cloth.add("L{pair(point(right - 3, table_top + wobble(edit rng, 2)))}L{pair(point(right, hem))}")
  for _ in 0..scallops {
    cloth.add("q{number(-scallop / 2)} {number(22 + wobble(edit rng, 4))} {number(-scallop)} 0")
  }

  inset = min(50, (right - left) / 4)
  legs = [left + inset, right - inset].map(x => "M{pair(point(x - 7, hem - 14))}l3 52h8l3-52")
  """
    <path d="{cloth}" fill="{Chalk.red.color}" fill-opacity=".16"/><path d="{legs.join("")}"/>

    """
}

fn platter(meal: Banquet, at: Size, place: Place, edit rng: Rng) -> Html {
  served = meal.platters[at]
  radius = min(place.width * 0.46, 170)
  depth = place.at.y - table_top
  dish = "M{pair(place.at - point(radius, 0))}h{number(2 * radius)}l{pair(point(-radius * 0.3, -depth))}h{number(-1.4 * radius)}z"
  title = "{meal.platter_label(at)}: {banquet.mouthfuls_label(meal.trunks[at].load)}"
  """
    <g color="{served.chalk.color}"><title>{title}</title>{leftovers(served, place, radius, edit rng)}<path d="{dish}" fill="#6f7d80" stroke-width="{number(min(radius * 0.07, 3.5), 2)}"/>{label(served, place, edit rng)}</g>

    """
}

// A small heap of fruit around the foot of the trunk.
fn leftovers(served: Platter, place: Place, radius: F64, edit rng: Rng) -> Html {
  size = min(radius / 44, 2.5)
  var heap = List<Html>()
  for across in [-0.56, 0.56, 0] {
    middle = place.at + point(across * radius, 10 * size)
    spot =
      "translate({pair(middle)}) rotate({number(wobble(edit rng, 22))}) scale({number(size, 2)})"
    heap.push("<use href=\"#fruit-{served.shape}\" transform=\"{spot}\"/>")
  }

  "<g stroke=\"#1d2427\" stroke-width=\"1.2\">{heap}</g>"
}

// The fruit's name, on the cloth. It's left out if it would be too small to read.
fn label(served: Platter, place: Place, edit rng: Rng) -> Html {
  height = min(place.width * 0.74 / lettering.width(served.fruit), min(place.width * 0.13, 36))
  if height < 5 { return "" }
  baseline = point(place.at.x, table_top - (cloth_drop + height) / 2)
  name = lettering.write(served.fruit, baseline, height, edit rng)
  "<g stroke=\"currentColor\">{name}</g>"
}

fn captions(meal: Banquet, edit rng: Rng) -> List<Html> {
  var lines: List<Html> = [
    lettering.write("the great", point(-950, 1685), 62, edit rng),
    lettering.write("fruit getaway", point(-950, 1583), 70, edit rng),
    lettering.write("phra prang sam yot, lopburi", point(960, 1712), 34, edit rng),
  ]

  for at, tally in meal.summary().split_text(", ").list() {
    lines.push(lettering.write(tally, point(960, 1650 - 44 * F64(at)), 25, edit rng))
  }

  lines
}
