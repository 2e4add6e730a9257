// The banquet's tables and platters.
import markup
import random { Rng }
import ../banquet { Banquet, Platter }
import ../grammar { Chalk }
import ./lettering
import ./plane { Point, point, wobble }
import ./svg { number, pair }

pub const table_top = -310.0
const cloth_drop = 92.0

// Where a platter stands, and how much of the tables it has.
pub data Place { at: Point, width: F64 }

pub fn Place.left(self) -> F64 { @at.x - @width / 2 }
pub fn Place.right(self) -> F64 { @at.x + @width / 2 }

// The tables, their platters and the captions are all one layer of a picture.
pub fn group(parts: [Html]) -> Html {
  """
    <g id="tables" fill="none" stroke="{Chalk.white.color}" stroke-width="3.5" stroke-linecap="round" stroke-linejoin="round">
    {parts}</g>
    """
}

// A table under a red cloth with a scalloped hem.
pub fn table_between(left: F64, right: F64, edit rng: Rng) -> Html {
  scallops = ((right - left) / 46).ceil().to_int() else panic("a table's width is finite")
  scallop = (right - left) / F64(scallops)
  hem = table_top - cloth_drop
  var cloth = "M{pair(point(left, hem))}L{pair(point(left + 3, table_top))}"
  cloth.add("L{pair(point(right - 3, table_top + wobble(edit rng, 2)))}L{pair(point(right, hem))}")
  for _ in 0..scallops {
    cloth.add("q{number(-scallop / 2)} {number(22 + wobble(edit rng, 4))} {number(-scallop)} 0")
  }

  inset = min(50, (right - left) / 4)
  legs = [left + inset, right - inset].map(x => "M{pair(point(x - 7, hem - 14))}l3 52h8l3-52")
  """
    <path d="{cloth}" fill="{Chalk.red.color}" fill-opacity=".16"/><path d="{legs.join("")}"/>

    """
}

pub fn platter(meal: Banquet, at: Size, place: Place, edit rng: Rng) -> Html {
  served = meal.platters[at]
  radius = min(place.width * 0.46, 170)
  depth = place.at.y - table_top
  dish = "M{pair(place.at - point(radius, 0))}h{number(2 * radius)}l{pair(point(-radius * 0.3, -depth))}h{number(-1.4 * radius)}z"
  title = "{meal.platter_label(at)}: {banquet.mouthfuls_label(meal.trunks[at].load)}"
  """
    <g color="{served.chalk.color}"><title>{title}</title>{leftovers(served, place, radius, edit rng)}<path d="{dish}" fill="#6f7d80" stroke-width="{number(min(radius * 0.07, 3.5), 2)}"/>{label(served, place, edit rng)}</g>

    """
}

// A small heap of fruit around the foot of the trunk.
fn leftovers(served: Platter, place: Place, radius: F64, edit rng: Rng) -> Html {
  size = min(radius / 44, 2.5)
  var heap = List<Html>()
  for across in [-0.56, 0.56, 0] {
    middle = place.at + point(across * radius, 10 * size)
    spot =
      "translate({pair(middle)}) rotate({number(wobble(edit rng, 22))}) scale({number(size, 2)})"
    heap.push("<use href=\"#fruit-{served.shape}\" transform=\"{spot}\"/>")
  }

  "<g stroke=\"#1d2427\" stroke-width=\"1.2\">{heap}</g>"
}

// The fruit's name, on the cloth. It's left out if it would be too small to read.
fn label(served: Platter, place: Place, edit rng: Rng) -> Html {
  height = min(place.width * 0.74 / lettering.width(served.fruit), min(place.width * 0.13, 36))
  if height < 5 { return "" }
  baseline = point(place.at.x, table_top - (cloth_drop + height) / 2)
  name = lettering.write(served.fruit, baseline, height, edit rng)
  "<g stroke=\"currentColor\">{name}</g>"
}
