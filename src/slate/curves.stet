// A branch's course, as a run of curves and straight lines between knots.
import ./plane { Point, heading, point }

pub data Joint { at: Point, heading: Point }

// A point on a course, with the steps to its two Bézier handles. At a corner, both are zero.
pub data Knot { at: Point, back: Point = point(0, 0), ahead: Point = point(0, 0) }

pub fn final_heading(knots: [Knot]) -> Point {
  last = knots[knots.size - 1]
  heading(if last.back.length() > 0 { -last.back } else { last.at - knots[knots.size - 2].at })
}

// The point that's a fraction `t` of the way along the curve between two knots.
pub fn along(from: Knot, to: Knot, t: F64) -> Point {
  middle = (from.at + from.ahead).mix(to.at + to.back, t)
  first = from.at.mix(from.at + from.ahead, t).mix(middle, t)
  first.mix(middle.mix((to.at + to.back).mix(to.at, t), t), t)
}
