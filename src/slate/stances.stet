// How a monkey holds itself, and what it covers on the slate.
import random { Rng }
import ./plane { Point, point, turned, wobble }

// These are read off monkeys.svg, where a monkey is 100 tall and y runs downward. Each pose holds
// its food at `paw`, and the rest of it but its head is between `low` and `high`.
pub table Pose | paw: Point     | head: Point     | low: Point      | high: Point   | likelihood: F64 {
  munching     | point(0, -44)  | point(0, -69)   | point(-34, -54) | point(54, 6)  | 4
  dangling     | point(27, -60) | point(2, -66)   | point(-56, -52) | point(37, 52) | 3
  lounging     | point(0, -68)  | point(-29, -45) | point(-30, -52) | point(58, 42) | 1.5
  toasting     | point(39, -78) | point(-2, -68)  | point(-56, -66) | point(40, 4)  | 2
  hanging      | point(-36, 34) | point(-17, 16)  | point(-56, -4)  | point(16, 98) | 0.6
}

const face_radius = 18.0
const head_radius = 30.0
const food_radius = 22.0

fn Pose.belly(self) -> Point {
  if self == :hanging { point(-8, 52) } else { point(0, -22) }
}

// `facing` is 1 as it's drawn and -1 for its mirror image, and `lean` is in degrees.
pub data Stance { at: Point, height: F64, pose: Pose, facing: F64, lean: F64 }

// `odds` has the likelihood of each pose.
pub fn any_stance(at: Point, height: F64, odds: [F64], most_lean: F64, edit rng: Rng) -> Stance {
  pose = Pose.all[rng.weighted(odds) else panic("some are positive")]
  facing = if rng.chance(0.5) { 1.0 } else { -1.0 }
  Stance { at, height, pose, facing, lean: wobble(edit rng, most_lean) }
}

pub fn Stance.size(self) -> F64 { @height / 100 }

// Where a point of the pose's drawing is on the slate.
fn Stance.on_slate(self, at: Point) -> Point {
  @at + turned(point(at.x * @facing, -at.y), -@lean.to_radians()) * @size()
}

// Whether any of this monkey may be within a circle on the slate.
pub fn Stance.touches(self, middle: Point, radius: F64) -> Bool {
  step = turned(middle - @at, @lean.to_radians()) * (1 / @size())
  (at, reach) = (point(step.x * @facing, -step.y), radius / @size())
  (at - at.max(@pose.low).min(@pose.high)).length() < reach
    or (at - @pose.head).length() < reach + head_radius
    or (at - @pose.paw).length() < reach + food_radius
}

// Whether this monkey would hide the face of one behind it, or more than a little of its body.
pub fn Stance.hides(self, behind: Stance) -> Bool {
  belly = behind.on_slate(behind.pose.belly())
  @touches(behind.on_slate(behind.pose.head), face_radius * behind.size())
    or [@pose.head, @pose.belly()].any(
      part => (@on_slate(part) - belly).length() < 15 * (@size() + behind.size())
    )
}

// No part of a monkey is farther from its perch than 1.15 times its height.
pub fn Stance.is_beside(self, other: Stance) -> Bool {
  0 < (other.at - @at).length() < 1.15 * (other.height + @height)
}

// This stance comes first, and then every other way to sit in its place.
pub fn Stance.choices(self) -> List<Stance> {
  [self]
    + Pose.all.flat_map(pose => [@facing, -@facing].map(facing => Stance { ..self, pose, facing }))
}
