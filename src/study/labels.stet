// Finds a bare spot on a study's slate for the name of each kind of piece.
import math
import ../slate/curves
import ../slate/lettering
import ../slate/limbs { Limb }
import ../slate/plane { Point, heading, point, turned }
import ./boughs
import ./crown { Crown }
import ./dust

// A short line leads from the edge of a branch to the piece's name, which is centered on `middle`.
pub data Label { piece: Text, middle: Point, height: F64, from: Point, to: Point }

// The letters' height and the line's length, each from the best to the last resort.
const heights: List<F64> = [36, 28, 21]
const least_height = 15.0
const gaps: List<F64> = [24, 55, 110, 200, 330, 520]

// Fractions of the way along a branch, from the middle outward.
const spots: List<F64> = [0.55, 0.45, 0.65, 0.35, 0.75, 0.25, 0.85, 0.15, 0.05, 0.95]

const most_branches_tried = 300

// A piece is left out if there's no room to read its name.
pub fn place(plan: Crown) -> List<Label> {
  var slate = Occupancy(plan), carriers = Map<Text, List<Size>>(), labels = List<Label>()
  for at, limb in plan.limbs { carriers.get_or_insert(limb.load.piece, []).push(at) }
  for _, all in carriers {
    // These are spread evenly from the first to the last, which are often at the tree's edges.
    count = min(all.size, most_branches_tried)
    some_of = List.filled_by(count, nth => all[nth * (all.size - 1) / max(count - 1, 1)])
    longest_first = some_of.sorted_by(at => -span(plan.limbs[at]))

    // If a branch is hemmed in, the line to its name may cross other branches.
    label = slate.find_spot(plan, longest_first, heights, :nothing)
      else slate.find_spot(plan, longest_first, heights, :branch)
      else slate.find_spot(plan, longest_first, [least_height], :branch)
      else continue

    // Two names mustn't be so close that they read as one.
    half = label.half_size() + point(1, 0.8) * label.height
    slate.fill(:figure, label.middle - half, label.middle + half)
    for at in label.line() { slate.fill(:figure, at, at) }
    labels.push(label)
  }

  labels
}

fn span(limb: Limb) -> F64 { (limb.end() - limb.start()).length() }

// This has a margin.
fn Label.half_size(self) -> Point { point(lettering.width(@piece) + 0.5, 1.5) * (@height / 2) }

// Points along the part of the line that's clear of its own branch.
fn Label.line(self) -> List<Point> {
  List
    .filled_by(steps((@to - @from).length(), cell / 2), nth => {
      @from + heading(@to - @from) * (F64(nth) * cell / 2)
    })
    .filter(at => (at - @from).length() > 2 * cell)
}

// A label beside a branch's first curve, at this fraction of the way along, on its left (1) or
// right.
fn beside(limb: Limb, t: F64, side: F64, height: F64, gap: F64) -> Label {
  at = curves.along(limb.knots[1], limb.knots[2], t)
  out = heading(curves.along(limb.knots[1], limb.knots[2], t + 0.01) - at).perpendicular() * side
  from = at + out * (limb.width / 2)
  label = Label { piece: limb.load.piece, middle: from, height, from, to: from + out * gap }
  Label {
    ..label,
    middle: label.to + label.half_size().times(out.map(it => (3 * it).clamp(-1, 1))),
  }
}

fn Occupancy.find_spot(
  self,
  plan: Crown,
  carriers: [Size],
  sizes: [F64],
  may_cross: Mark,
) -> Label? {
  for gap in gaps {
    for height in sizes {
      for at in carriers {
        for t in spots {
          for side in [1.0, -1.0] {
            label = beside(plan.limbs[at], t, side, height, gap)
            if @has_room_for(label, may_cross) { return label }
          }
        }
      }
    }
  }

  none
}

fn Occupancy.has_room_for(self, label: Label, may_cross: Mark) -> Bool {
  half = label.half_size()
  @has_at_most(:nothing, label.middle - half, label.middle + half)
    and @has_at_most(:branch, label.from, label.from)
    and label.line().all(at => @has_at_most(may_cross, at, at))
}

// A figure is a monkey, a paw print or some writing.
type Mark = nothing | branch | figure

// What's on each small square of the slate, above the captions.
type Occupancy { marks: List<Mark> }

const cell = 5.0
const bottom_left = point(-1450, -250)
const columns = 580
const rows = 410

fn steps(length: F64, step: F64) -> Int {
  (length / step).ceil().to_int() else panic("a length is finite")
}

fn Occupancy.new(plan: Crown) -> Occupancy {
  var slate = Occupancy { marks: List.filled(columns * rows, Mark.nothing) }
  slate.fill(:figure, point(-1450, 1670), point(-1050, 1800))  // The title is here.
  slate.fill(:figure, point(-150, -250), point(150, -225))     // And the fruit on the platter.

  // In a vast getaway the lines lie so thick that it's enough to touch each here and there.
  all_legs = plan.limbs.sum(limb => {
    List
      .filled_by(limb.knots.size - 1, at => (limb.knots[at + 1].at - limb.knots[at].at).length())
      .sum()
  })

  stride = max(cell / 2, all_legs / 1e7)
  for limb in plan.limbs {
    radius = limb.width / 2
    for nth in 1..limb.knots.size {
      (from, to) = (limb.knots[nth - 1], limb.knots[nth])
      count = steps((to.at - from.at).length(), stride) + 1
      for step in 0..=count {
        slate.fill_disk(:branch, curves.along(from, to, F64(step) / F64(count)), radius)
      }
    }

    if limb.load.gesture == :spray {
      slate.fill_disk(:branch, limb.end(), dust.burst_reach(2 * radius))
    }

    corners = boughs.corners(limb.knots)
    reach = 26 * boughs.paw_size(corners)
    for corner in corners {
      slate.fill_disk(:figure, corner.at + corner.outward * (radius + reach), reach)
    }
  }

  for seat in plan.seats {
    at = plan.limbs[seat.tip].end()
    slate.fill(:figure, at - point(0.6, 0.45) * seat.height, at + point(0.6, 1) * seat.height)
  }

  slate
}

// The square that has a point, or else the nearest.
fn square(at: Point) -> (Int, Int) {
  (
    ((at.x - bottom_left.x) / cell).to_int_clamped(0, columns - 1),
    ((at.y - bottom_left.y) / cell).to_int_clamped(0, rows - 1),
  )
}

fn Occupancy.fill(edit self, mark: Mark, low: Point, high: Point) {
  (first, last) = (square(low), square(high))
  for row in first.1..=last.1 {
    for edit here in @marks[row * columns + first.0..=row * columns + last.0] {
      if here != :figure { here = mark }
    }
  }
}

fn Occupancy.fill_disk(edit self, mark: Mark, middle: Point, radius: F64) {
  count = steps(radius, cell)
  for band in 0..count {
    // Boxes with their corners on the rim, from the widest to the tallest.
    half = turned(point(radius, 0), math.pi / 2 * (F64(band) + 0.5) / F64(count))
    @fill(mark, middle - half, middle + half)
  }
}

fn Occupancy.has_at_most(self, mark: Mark, low: Point, high: Point) -> Bool {
  far = bottom_left + point(F64(columns), F64(rows)) * cell
  if low.x < bottom_left.x or low.y < bottom_left.y or high.x > far.x or high.y > far.y {
    return false
  }

  (first, last) = (square(low), square(high))
  for row in first.1..=last.1 {
    if @marks[row * columns + first.0..=row * columns + last.0].any(it => Int(it) > Int(mark)) {
      return false
    }
  }

  true
}
