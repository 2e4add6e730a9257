import random
import ../slate/plane { up }

fn square() -> Room { Room([point(0, 0), point(4, 0), point(4, 4), point(0, 4)]) }
fn is_near(found: F64, wanted: F64) -> Bool { (found - wanted).abs() < 1e-9 }

test "a cut keeps what's on its left" {
  corner = square().left_of(point(0, 1), heading(point(1, 1)))
  expect is_near(corner.area(), 4.5) and is_near((corner.middle() - point(1, 3)).length(), 0)
  expect is_near(square().ahead_of(point(2, 3), up).area(), 4)
  expect square().ahead_of(point(2, 5), up).area() == 0
}

test "a cut through a corner leaves no stray wall" {
  half = square().left_of(point(0, 0), heading(point(1, 1)))
  expect is_near(half.reach(point(1, 3), point(1, 0)), 2)
  expect is_near(half.reach(point(1, 3), up), 1)
}

test "a line or a curve reaches as far as the first wall that it meets" {
  expect square().reach(point(1, 0), point(0, 2)) == 2
  expect square().reach(point(1, 0), point(0, -2)) == 0
  expect square().reach(point(1, 3), point(1, 0), bend: point(0, 0.25)) == 2

  // This one would come back in.
  expect square().reach(point(1, 2), point(0, 3), bend: point(0, -1)) == 1
  expect square().extent(point(1, 3), point(1, 0)) == 3
}

test "a pie's slices have the areas that were asked for" (seed: Int) {
  var rng = random.new(seed)
  hub = point(0.5 + 3 * rng.float(), 0.5 + 3 * rng.float())
  facing = heading(point(rng.normal(), rng.normal()))
  weights = List.filled_by(rng.between(2, 9), _ => 0.01 + rng.float())
  pie = square().ahead_of(hub, facing)
  cuts = square().cuts(hub, facing, weights)
  expect cuts.size == weights.size - 1
  for at, cut in cuts {
    expect is_near(
      pie.left_of(hub, cut).area() / pie.area(),
      weights[..at + 1].sum() / weights.sum(),
    )
  }
}
