// Writing the slate's points in SVG, where y runs downward.
import ./curves { Knot }
import ./plane { Point }

pub fn number(value: F64, places: Int = 1) -> Text {
  "{value.to_fixed(places)}".without_trailing_zeros()
}

pub fn pair(at: Point, places: Int = 1) -> Text { "{number(at.x, places)} {number(-at.y, places)}" }

// Path data for a course, measured in units of the given length.
pub fn course(knots: [Knot], unit: F64 = 1, places: Int = 1) -> Text {
  scale = 1 / unit
  var path = "M{pair(knots[0].at * scale, places)}"
  for at in 1..knots.size {
    (from, to) = (knots[at - 1], knots[at])
    if from.ahead.length() == 0 and to.back.length() == 0 {
      path.add("L{pair(to.at * scale, places)}")
    } else {
      path.add("C{pair((from.at + from.ahead) * scale, places)}")
      path.add(" {pair((to.at + to.back) * scale, places)} {pair(to.at * scale, places)}")
    }
  }

  path
}

expect [number(2), number(100), number(-0.26), number(0.125, 3)].join(" ") == "2 100 -0.3 0.125"

test "a course curves where it has handles, and goes straight between corners" {
  knots: List<Knot> = [
    Knot { at: plane.point(0, 2), ahead: plane.point(2, 4) },
    Knot { at: plane.point(10, 20), back: plane.point(-2, -6) },
    Knot { at: plane.point(-8, 30) },
  ]

  expect course(knots, unit: 2) == "M0 -1C1 -3 4 -7 5 -10L-4 -15"
}
