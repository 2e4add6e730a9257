// Points on the slate. The origin is on the ground at the temple's middle door, and y runs upward.
import random { Rng }
import vectors

pub type Point = vectors.Vec2<F64>

pub fn point(x: F64, y: F64) -> Point { Point { x, y } }

pub const up = point(0, 1)

pub fn mix(from: F64, to: F64, amount: F64) -> F64 { from + (to - from) * amount }

// Eases from 0 to 1 as `value` goes from `from` to `to`, and stays level outside them.
pub fn ease(from: F64, to: F64, value: F64) -> F64 {
  amount = ((value - from) / (to - from)).clamp(0, 1)
  amount * amount * (3 - 2 * amount)
}

// The direction of a step. A step that goes nowhere counts as going up.
pub fn heading(step: Point) -> Point { step.normalize() else up }

// The angle from one direction to another, counterclockwise.
pub fn angle(from: Point, to: Point) -> F64 { from.cross(to).atan2(from.dot(to)) }

pub fn turned(way: Point, angle: F64) -> Point { way.rotate(point(angle.cos(), angle.sin())) }

pub fn wobble(edit rng: Rng, reach: F64) -> F64 { (rng.float() * 2 - 1) * reach }

expect [ease(2, 4, 0), ease(2, 4, 3), ease(2, 4, 9), ease(4, 2, 2)] == [0, 0.5, 1, 1]
expect heading(point(-3, 0)) == point(-1, 0) and heading(point(0, 0)) == up
