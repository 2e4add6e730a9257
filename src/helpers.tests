// Ways to look at a getaway, its limbs and its picture, for other modules' tests.
import ./getaway { Branch }
import ./slate/curves
import ./slate/limbs { Limb }
import ./slate/plane { Point }

// This branch and all that grow from it, each before its shares.
pub fn branches_of(branch: Branch) -> List<Branch> {
  [branch] + branch.shares.flat_map(share => branches_of(share))
}

// Points along a limb's middle line, from end to end, with this many steps to each curve and to
// each straight leg.
pub fn points_along(limb: Limb, per_curve: Int, per_line: Int) -> List<Point> {
  var points: List<Point> = [limb.start()]
  for at in 1..limb.knots.size {
    (from, to) = (limb.knots[at - 1], limb.knots[at])
    steps = if from.ahead.length() + to.back.length() == 0 { per_line } else { per_curve }
    for step in 1..steps { points.push(curves.along(from, to, F64(step) / F64(steps))) }
    points.push(to.at)
  }

  points
}

// Each limb is as wide as its mouthfuls, and a fork's shares lie edge to edge across its end.
pub fn check_edge_to_edge(limbs: [Limb], mouthful_width: F64) {
  expect limbs.all(limb => limb.width == F64(limb.load.mouthfuls) * mouthful_width)
  for _, shares in limbs.filter(limb => limb.parent is not none).group_by(limb => limb.parent) {
    parent = limbs[shares[0].parent else panic("it's a share")]
    across = curves.final_heading(parent.knots).perpendicular() * (-mouthful_width / 2)
    var edge = parent.end() - across * F64(parent.load.mouthfuls)
    for share in shares {
      expect (share.start() - across * F64(share.load.mouthfuls) - edge).length() < 1e-6
      edge = share.start() + across * F64(share.load.mouthfuls)
    }

    expect (parent.end() + across * F64(parent.load.mouthfuls) - edge).length() < 1e-6
  }
}

// What a picture has after the first `from`, up to the next `to`.
pub fn between(picture: Str, from: Str, to: Str) -> Str {
  (picture.cut_text(from).1 else panic("there's no {from}")).cut_text(to).0
}
