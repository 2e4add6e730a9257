// Phra Prang Sam Yot: three tiered towers, each with a doorway, joined by low galleries.
// It's never drawn. It only says where monkeys sit, and which way a route has to run.
import random { Rng }
import ../shares { divide }
import ../slate/plane { Point, ease, mix, point, wobble }

pub table Tower | middle: F64 | radius: F64 | height: F64 {
  south         | -870        | 290         | 1420
  center        | 0           | 335         | 1700
  north         | 870         | 290         | 1420
}

// Heights are fractions of the tower's height, and half widths are fractions of its radius.
data Storey { bottom: F64, top: F64, lower_half: F64, upper_half: F64, crowding: F64 }

fn storey(bottom: F64, top: F64, lower_half: F64, upper_half: F64, crowding: F64) -> Storey {
  Storey { bottom, top, lower_half, upper_half, crowding }
}

// The plinth and the galleries run level from one tower to the next.
fn Storey.is_shared(self) -> Bool { @lower_half > 1.3 }

// A tier's corners turn up, where the pointed stones stand on a real one.
fn Storey.has_upturned_corners(self) -> Bool { 0.4 < @bottom < 0.9 }

// Nobody sits between two storeys, which leaves room to see the twigs that hold up each one.
const storeys: List<Storey> = [
  storey(0.075, 0.100, 1.39, 1.39, 0.60),  // the plinth
  storey(0.165, 0.225, 1.39, 1.35, 0.62),  // the galleries
  storey(0.270, 0.385, 0.90, 0.90, 0.50),  // the sanctum
  storey(0.425, 0.470, 1.02, 1.12, 1.35),  // its great cornice
  storey(0.530, 0.590, 0.92, 0.98, 1.15),
  storey(0.645, 0.698, 0.80, 0.86, 1.15),
  storey(0.750, 0.795, 0.64, 0.69, 1.20),
  storey(0.840, 0.877, 0.45, 0.49, 1.30),
  storey(0.915, 0.975, 0.29, 0.10, 1.20),  // the lotus bud
]

// A route that's bound for another tower sets out below this, so as to pass under the sky.
pub const crossing_height = 120.0

// Where there's sky beside a tower, no route needs a rib that's farther out than this.
pub const cornice_rib = 1.2

// Up to this height, a route may be this far from the middle of a tower, which is past halfway to
// the next.
const galleries_top = 250.0
const galleries_reach = 450.0

const door_shoulder = 0.21
const door_apex = 0.325
const door_half = 0.29

// With up to this many monkeys, each route can be followed. With more, they run in bundles.
pub const most_followed = 30

// With up to this many monkeys, care is taken that none hides another, or a cob's paw print.
pub const most_shown = 500

// `grandeur` runs from 0 for a snack to 1 for a feast, and `spacing` is the usual distance between
// two monkeys.
pub data Temple { grandeur: F64, spacing: F64, monkeys: Size }

pub fn Temple.new(monkeys: Size) -> Temple {
  grandeur = ease(F64(120).ln(), F64(3000).ln(), F64(monkeys).ln())
  Temple { grandeur, spacing: (1_750_000 / F64(monkeys)).sqrt(), monkeys }
}

pub fn Temple.height(self, tower: Tower) -> F64 { tower.height * mix(0.86, 1, @grandeur) }
pub fn Temple.door_top(self, tower: Tower) -> F64 { @height(tower) * door_apex }

// Half the width of a doorway, which has a pointed arch.
fn doorway(tower: Tower, level: F64) -> F64 {
  arch = ((level - door_shoulder) / (door_apex - door_shoulder)).clamp(0, 1)
  tower.radius * door_half * (1 - arch.pow(1.6))
}

// Half the width of the tower with its steps smoothed away: a shaft, and then a corncob.
fn girth(tower: Tower, level: F64) -> F64 {
  crown = ((level - 0.47) / 0.55).clamp(0, 0.99)
  tower.radius * (1 - crown.pow(2.5)) * mix(1.1, 0.95, ease(0, 0.3, level))
}

// A line that runs up a tower, around its doorway and in to its summit. `across` is -1 at the left
// edge and 1 at the right, and is a little more than that in a gallery or on a cornice.
pub data Rib { tower: Tower, across: F64 }

// Sorts ribs from left to right.
pub fn Rib.order(self) -> F64 { F64(Int(@tower)) * 4 + @across }

pub fn Temple.on_rib(self, rib: Rib, y: F64) -> Point {
  level = y / @height(rib.tower)
  out = mix(doorway(rib.tower, level), girth(rib.tower, level), rib.across.abs())
  point(rib.tower.middle + if rib.across < 0 { -out } else { out }, y)
}

pub fn Temple.rib_at(self, at: Point) -> Rib {
  tower = Tower.all.min_by(it => (it.middle - at.x).abs()) else panic("there are three towers")
  level = at.y / @height(tower)
  door = doorway(tower, level)

  // A point in the doorway belongs to the nearer doorpost, so this stays above 0 to keep its side.
  out = max(((at.x - tower.middle).abs() - door) / (girth(tower, level) - door), 0.001)
  Rib { tower, across: if at.x < tower.middle { -out } else { out } }
}

// Moves a point inward, if need be, so that a branch of this width is on its tower and not in the
// sky. Above the galleries, the room narrows little by little to that of a cornice.
pub fn Temple.draw_in(self, at: Point, width: F64 = 0) -> Point {
  if at.y < galleries_top { return at }
  tower = @rib_at(at).tower
  on_tower = max(cornice_rib * girth(tower, at.y / @height(tower)) - width / 2, 0)
  room = mix(galleries_reach, on_tower, ease(galleries_top, galleries_top + 200, at.y))
  point(at.x.clamp(tower.middle - room, tower.middle + room), at.y)
}

// The heights at which ribs bend.
pub fn Temple.bends(self, tower: Tower) -> List<F64> {
  [0.03, door_shoulder, 0.42, 0.62, 0.8].map(level => level * @height(tower))
}

pub fn Temple.summit(self, tower: Tower) -> Point { point(tower.middle, @height(tower)) }

// One perch for each monkey. The summits are taken first, and the rest fill the storeys in rows.
pub fn Temple.perches(self, edit rng: Rng) -> List<Point> {
  summits: List<Tower> = [:center, :south, :north]
  var perches = summits.first_items(@monkeys).map(tower => @summit(tower))
  for_towers = divide(@monkeys - perches.size, Tower.all.map(it => weight(it.radius * it.height)))
  room = storeys.map(
    it => weight(1e4 * (it.top - it.bottom) * (it.lower_half + it.upper_half) * it.crowding)
  )
  for at, tower in Tower.all {
    for level, count in divide(for_towers[at], room) {
      @fill_storey(tower, level, count, edit perches, edit rng)
    }
  }

  perches
}

fn weight(amount: F64) -> Size {
  amount.to_int(1, 1 << 30) else panic("it's one of our own sizes")
}

fn Temple.fill_storey(
  self,
  tower: Tower,
  level: Size,
  count: Size,
  edit perches: List<Point>,
  edit rng: Rng,
) {
  floor = storeys[level]
  height = @height(if floor.is_shared() { :south } else { tower })
  tall = (floor.top - floor.bottom) * height
  wide = (floor.lower_half + floor.upper_half) * tower.radius

  // Rows are farther apart than the monkeys in them, so that they read as ledges.
  rows = max(1, (F64(count) * tall / wide * 0.85).sqrt().round().to_int() else panic("it's finite"))
  rises = List.filled_by(rows, row => (F64(row) + 0.7) / F64(rows))
  halves = rises.map(rise => mix(floor.lower_half, floor.upper_half, rise) * tower.radius)
  for row, seats in divide(count, halves.map(half => weight(half))) {
    ledge = mix(floor.bottom, floor.top, rises[row]) * height
    door = doorway(tower, ledge / @height(tower))
    for seat in 0..seats {
      // Lone seats are a little to each side in turn. In the middle, their routes would all be one
      // line.
      lone = min(45 / halves[row], 0.9) * if (level + row) % 2 == 0 { 1.0 } else { -1.0 }
      usual = if seats == 1 { lone } else { seat_across(seat, seats, door > 0) }
      across = usual + wobble(edit rng, 0.25 / F64(seats))
      out = mix(door, halves[row], min(across.abs(), 1))
      upturn = if floor.has_upturned_corners() {
        0.6 * tall * rises[row] * across.powi(8)
      } else {
        0
      }

      y = ledge + upturn + wobble(edit rng, 0.1 * tall / F64(rows))
      perches.push(point(tower.middle + if across < 0 { -out } else { out }, y))
    }
  }
}

// Where a seat is in its row, from -1 to 1. Seats crowd toward the ends, as on a round tower.
fn seat_across(seat: Int, seats: Int, has_door: Bool) -> F64 {
  even = (2 * F64(seat) + 1) / F64(seats) - 1
  if has_door { even } else { mix(even, (even * 1.571).sin(), 0.3) }
}
