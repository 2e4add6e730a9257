// The smooth course that one branch takes between two points on the temple.
import ../grammar { Gesture }
import ../slate/curves { Joint, Knot }
import ../slate/plane { Point, ease, heading, mix }
import ./temple { Rib, Temple }

// A smooth course, which keeps to the tower's ribs if it has far to go.
pub fn sweep(
  temple: Temple,
  start: Joint,
  goal: Point,
  gesture: Gesture,
  is_tip: Bool,
) -> List<Knot> {
  var stops: List<Point> = [start.at]
  for y in temple.bends(temple.rib_at(goal).tower) {
    if start.at.y + 110 < y < goal.y - 90 { stops.push(on_the_way(temple, start.at, goal, y)) }
  }

  stops.push(goal)
  last = stops.size - 1
  chord = heading(goal - stops[last - 1])
  (push_off, rise) = match gesture {
    :split => (0.36, if is_tip { 0.5 } else { 0.8 })
    :fan => (0.06, 4.0)
    :spray => (0.06, 0.0)
  }

  List.filled_by(stops.size, at => {
    behind = stops[at] - stops[max(at - 1, 0)]
    beyond = stops[min(at + 1, last)] - stops[at]
    if at == 0 {
      return Knot { at: stops[at], ahead: start.heading * (reach(beyond) * push_off) }
    }

    if at == last {
      arrival = heading(chord + uphill(temple, goal) * rise)
      return Knot {
        at: goal,
        back: arrival * (-reach(behind) * if gesture == :fan { 0.7 } else { 0.4 }),
      }
    }

    through = heading(heading(behind) + heading(beyond) + uphill(temple, stops[at]) * 2)
    Knot {
      at: stops[at],
      back: through * (-reach(behind) * 0.36),
      ahead: through * (reach(beyond) * 0.33),
    }
  })
}

// The scale of a step's handles. It's less for a flat step, which would otherwise sag.
fn reach(step: Point) -> F64 { mix(step.y.abs(), step.length(), 0.35) }

// The direction of the rib that passes through a point.
fn uphill(temple: Temple, at: Point) -> Point {
  rib = temple.rib_at(at)
  heading(temple.on_rib(rib, at.y + 40) - temple.on_rib(rib, at.y - 40))
}

// Where a route is at some height. It eases from one rib to the other, unless there's a doorway or
// sky between them, and then it crosses over at once.
fn on_the_way(temple: Temple, from: Point, goal: Point, y: F64) -> Point {
  first = temple.rib_at(from)
  last = temple.rib_at(goal)
  is_clear = first.tower == last.tower
    and (first.across * last.across > 0 or from.y > temple.door_top(last.tower) * 0.7)
  across = if is_clear {
    mix(first.across, last.across, ease(from.y, goal.y, y))
  } else {
    last.across
  }

  temple.draw_in(temple.on_rib(Rib { ..last, across }, y))
}
