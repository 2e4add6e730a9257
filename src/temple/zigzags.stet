// The course of a branch on the temple whose food is handed on. It has a corner at each handoff.
import random { Rng }
import ../slate/curves { Joint, Knot }
import ../slate/plane { Point, ease, mix, point, up, wobble }
import ./patches { Perch }
import ./temple { Rib, Temple, crossing_height, most_shown }

pub data Zigzag { start: Joint, goal: Point, handoffs: Size, width: F64 }

// `side` is 1 to set out to the right, and -1 to the left. A lone corner swings less, or the other
// way, if its print would be behind a monkey.
pub fn Zigzag.lay(self, temple: Temple, side: F64, perches: [Perch], edit rng: Rng) -> List<Knot> {
  may_dodge = @handoffs == 1 and temple.monkeys <= most_shown
  if not may_dodge { return @course(temple, side, edit rng) }
  var courses = List<List<Knot>>()
  for dodge in dodges { courses.push(@course(temple, side * dodge, edit rng)) }
  clearest = courses.find_min_by(knots => @print_cover(last_handoff(knots), perches))
  courses.swap_remove(clearest else panic("there are dodges"))
}

// Fractions of the usual swing. Of those that are equally clear of monkeys, the first is taken.
const dodges: List<F64> = [1, 0.5, -1, -0.5, 0.2, -0.2]

// The monkeys and the prints get their sizes only once the routes are laid, so these are for usual
// ones. A print reaches 50 from the edge of its branch, so this is how far out its middle is.
const print_middle = 25.0

// A monkey is about 64 tall, and this is how far above its perch the bulk of it is.
const monkey_middle = 20.0

// The two may touch if their middles are nearer than this, which is about half of each.
const touching_distance = 60.0

// How deeply the print at this corner would be in among the monkeys. It's 0 if it's clear of them.
fn Zigzag.print_cover(self, corner: Joint, perches: [Perch]) -> F64 {
  print = corner.at + corner.heading * (@width / 2 + print_middle)
  perches.sum(it => max(touching_distance - (it.at + up * monkey_middle - print).length(), 0))
}

// The fewer monkeys there are, the wider it swings, and with the temple to itself it spans a whole
// tower. `first_swing` is 1 or -1 for a side, and in between for a narrower zigzag.
pub fn Zigzag.course(self, temple: Temple, first_swing: F64, edit rng: Rng) -> List<Knot> {
  Zigzag { start, goal, handoffs, width } = self
  var knots: List<Knot> = [Knot { at: start.at }]
  stride = (goal - start.at).length() / F64(handoffs + 1)

  // It runs straight on from its fork, but not far, least of all sideways, where the sky may be.
  run_up = min(stride * 0.4, 20 / max(start.heading.x.abs(), 1.0 / 3))
  knots.push(Knot { at: start.at + start.heading * run_up })

  // A thick zigzag with sharp corners would close up into a blot.
  widest = stride * min(stride / width * 0.6, 3)
  has_to_cross = temple.rib_at(start.at).tower != temple.rib_at(goal).tower

  // It has got across by this height, which leaves room for its neighbors' legs on the way.
  across_by = max(start.at.y + 1, (start.at.y + 150).clamp(60, 220))
  var side = first_swing
  for handoff in 1..=handoffs {
    var y = mix(start.at.y, goal.y, (F64(handoff) + wobble(edit rng, 0.12)) / F64(handoffs + 1))

    // The way to another tower is along the galleries, however few corners there are to spare.
    if handoff == 1 and has_to_cross { y = min(y, max(across_by, crossing_height)) }

    ramp = ease(start.at.y, min(goal.y, across_by), y)
    middle = point(mix(start.at.x, goal.x, ramp), y)
    usual_swing = min(widest, temple.spacing * 0.4 + stride * 0.3)
    knots.push(Knot { at: swing(temple, middle, side * usual_swing) })
    side = -side
  }

  knots.push(Knot { at: goal - up * (stride * 0.25) })
  knots.push(Knot { at: goal })
  knots
}

// The corner that's a step to one side of a zigzag's middle. Near the edge of a tower, both sides'
// corners move inward, so that the zigzag is as wide as ever and stays out of the sky.
fn swing(temple: Temple, middle: Point, step: F64) -> Point {
  tower = temple.rib_at(middle).tower
  room = temple.on_rib(Rib { tower, across: 1 }, middle.y).x - tower.middle
  fitted = step.clamp(-room, room)
  if middle.y < 0 { return middle + point(fitted, 0) }  // There's no sky in front of the temple.

  // A gallery or a cornice sticks out beyond the last rib.
  aside = middle.x - tower.middle
  slack = max(room, aside.abs()) - fitted.abs()
  point(tower.middle + aside.clamp(-slack, slack) + fitted, middle.y)
}

// The corners of a zigzag at which the food changes paws. Each heads left or right, away from it.
// A course has two knots before them, and two after.
pub fn handoff_joints(knots: [Knot], handoffs: Size) -> List<Joint> {
  List.filled_by(handoffs, nth => handoff_at(knots, nth + 2))
}

pub fn last_handoff(knots: [Knot]) -> Joint { handoff_at(knots, knots.size - 3) }

fn handoff_at(knots: [Knot], at: Int) -> Joint {
  (before, corner, after) = (knots[at - 1].at, knots[at].at, knots[at + 1].at)
  Joint { at: corner, heading: point(if corner.x * 2 < before.x + after.x { -1 } else { 1 }, 0) }
}
