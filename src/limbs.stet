// A getaway's branches, once they have their places on the slate.
import ./getaway { Load }
import ./plane { Point }
import ./routes { Knot }

// A branch with a course. `parent` is a position in the list of limbs, and is none for a trunk.
pub data Limb { platter: Size, parent: Size?, load: Load, knots: List<Knot> }

pub fn Limb.start(self) -> Point { @knots[0].at }
pub fn Limb.end(self) -> Point { @knots[@knots.size - 1].at }
