// The course that one branch takes between two points on the temple.
import random { Rng }
import ./grammar { Gesture }
import ./plane { Point, ease, heading, mix, point, up, wobble }
import ./temple { Rib, Temple, crossing_height }

pub data Joint { at: Point, heading: Point }

// A point on a course, with the steps to its two Bézier handles. At a corner, both are zero.
pub data Knot { at: Point, back: Point = point(0, 0), ahead: Point = point(0, 0) }

pub fn final_heading(knots: [Knot]) -> Point {
  last = knots[knots.size - 1]
  heading(if last.back.length() > 0 { -last.back } else { last.at - knots[knots.size - 2].at })
}

// The point that's a fraction `t` of the way along the curve between two knots.
pub fn along(from: Knot, to: Knot, t: F64) -> Point {
  middle = (from.at + from.ahead).mix(to.at + to.back, t)
  first = from.at.mix(from.at + from.ahead, t).mix(middle, t)
  first.mix(middle.mix((to.at + to.back).mix(to.at, t), t), t)
}

// A smooth course, which keeps to the tower's ribs if it has far to go.
pub fn sweep(
  temple: Temple,
  start: Joint,
  goal: Point,
  gesture: Gesture,
  is_tip: Bool,
) -> List<Knot> {
  var stops: List<Point> = [start.at]
  for y in temple.bends(temple.rib_at(goal).tower) {
    if start.at.y + 110 < y < goal.y - 90 { stops.push(on_the_way(temple, start.at, goal, y)) }
  }

  stops.push(goal)
  last = stops.size - 1
  chord = heading(goal - stops[last - 1])
  (push_off, rise) = match gesture {
    :split => (0.36, if is_tip { 0.5 } else { 0.8 })
    :fan => (0.06, 4.0)
    :spray => (0.06, 0.0)
  }

  List.filled_by(stops.size, at => {
    behind = stops[at] - stops[max(at - 1, 0)]
    beyond = stops[min(at + 1, last)] - stops[at]
    if at == 0 {
      return Knot { at: stops[at], ahead: start.heading * (reach(beyond) * push_off) }
    }

    if at == last {
      arrival = heading(chord + uphill(temple, goal) * rise)
      return Knot {
        at: goal,
        back: arrival * (-reach(behind) * if gesture == :fan { 0.7 } else { 0.4 }),
      }
    }

    through = heading(heading(behind) + heading(beyond) + uphill(temple, stops[at]) * 2)
    Knot {
      at: stops[at],
      back: through * (-reach(behind) * 0.36),
      ahead: through * (reach(beyond) * 0.33),
    }
  })
}

// The scale of a step's handles. It's less for a flat step, which would otherwise sag.
fn reach(step: Point) -> F64 { mix(step.y.abs(), step.length(), 0.35) }

// The direction of the rib that passes through a point.
fn uphill(temple: Temple, at: Point) -> Point {
  rib = temple.rib_at(at)
  heading(temple.on_rib(rib, at.y + 40) - temple.on_rib(rib, at.y - 40))
}

// Where a route is at some height. It eases from one rib to the other, unless there's a doorway or
// sky between them, and then it crosses over at once.
fn on_the_way(temple: Temple, from: Point, goal: Point, y: F64) -> Point {
  first = temple.rib_at(from)
  last = temple.rib_at(goal)
  is_clear = first.tower == last.tower
    and (first.across * last.across > 0 or from.y > temple.door_top(last.tower) * 0.7)
  across = if is_clear {
    mix(first.across, last.across, ease(from.y, goal.y, y))
  } else {
    last.across
  }

  temple.draw_in(temple.on_rib(Rib { ..last, across }, y))
}

// A course with a corner at each handoff. The fewer monkeys there are, the wider it swings, and
// with the temple to itself it spans a whole tower. `first_swing` is 1 to set out to the right, -1
// to the left, and in between for a narrower zigzag.
pub fn zigzag(
  temple: Temple,
  start: Joint,
  goal: Point,
  handoffs: Size,
  width: F64,
  first_swing: F64,
  edit rng: Rng,
) -> List<Knot> {
  var knots: List<Knot> = [Knot { at: start.at }]
  stride = (goal - start.at).length() / F64(handoffs + 1)

  // It runs straight on from its fork, but not far, least of all sideways, where the sky may be.
  run_up = min(stride * 0.4, 20 / max(start.heading.x.abs(), 1.0 / 3))
  knots.push(Knot { at: start.at + start.heading * run_up })

  // A thick zigzag with sharp corners would close up into a blot.
  widest = stride * min(stride / width * 0.6, 3)
  has_to_cross = temple.rib_at(start.at).tower != temple.rib_at(goal).tower

  // It has got across by this height, which leaves room for its neighbors' legs on the way.
  across_by = max(start.at.y + 1, (start.at.y + 150).clamp(60, 220))
  var side = first_swing
  for handoff in 1..=handoffs {
    var y = mix(start.at.y, goal.y, (F64(handoff) + wobble(edit rng, 0.12)) / F64(handoffs + 1))

    // The way to another tower is along the galleries, however few corners there are to spare.
    if handoff == 1 and has_to_cross { y = min(y, max(across_by, crossing_height)) }

    ramp = ease(start.at.y, min(goal.y, across_by), y)
    middle = point(mix(start.at.x, goal.x, ramp), y)
    usual_swing = min(widest, temple.spacing * 0.4 + stride * 0.3)
    knots.push(Knot { at: swing(temple, middle, side * usual_swing) })
    side = -side
  }

  knots.push(Knot { at: goal - up * (stride * 0.25) })
  knots.push(Knot { at: goal })
  knots
}

// The corner that's a step to one side of a zigzag's middle. Near the edge of a tower, both sides'
// corners move inward, so that the zigzag is as wide as ever and stays out of the sky.
fn swing(temple: Temple, middle: Point, step: F64) -> Point {
  tower = temple.rib_at(middle).tower
  room = temple.on_rib(Rib { tower, across: 1 }, middle.y).x - tower.middle
  fitted = step.clamp(-room, room)
  if middle.y < 0 { return middle + point(fitted, 0) }  // There's no sky in front of the temple.

  // A gallery or a cornice sticks out beyond the last rib.
  aside = middle.x - tower.middle
  slack = max(room, aside.abs()) - fitted.abs()
  point(tower.middle + aside.clamp(-slack, slack) + fitted, middle.y)
}

// The corners of a zigzag at which the food changes paws. Each heads left or right, away from it.
pub fn corners(knots: [Knot], handoffs: Size) -> List<Joint> {
  List.filled_by(handoffs, nth => {
    (before, corner, after) = (knots[nth + 1].at, knots[nth + 2].at, knots[nth + 3].at)
    Joint { at: corner, heading: point(if corner.x * 2 < before.x + after.x { -1 } else { 1 }, 0) }
  })
}
