// A getaway's branches, once they have their places on the slate.
import ../getaway { Load }
import ./curves { Knot }
import ./plane { Point }

// A branch is as thick as the food that it carries.
pub fn width_of(load: Load, mouthful_width: F64) -> F64 { F64(load.mouthfuls) * mouthful_width }

// A branch with a course. `parent` is a position in the list of limbs, and is none for a trunk.
pub data Limb { platter: Size, parent: Size?, load: Load, width: F64, knots: List<Knot> }

pub fn Limb.is_tip(self) -> Bool { @load.is_tip() }

pub fn Limb.is_traced(self, traced: Int?) -> Bool {
  traced is some(mouthful) and @load.carries(mouthful)
}

pub fn Limb.start(self) -> Point { @knots[0].at }
pub fn Limb.end(self) -> Point { @knots[@knots.size - 1].at }
