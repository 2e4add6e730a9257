fn perches_for(monkeys: Size, seed: Int = 1) -> List<Point> {
  var rng = random.new(seed)
  Temple(monkeys).perches(edit rng)
}

// The highest perch that's within 60 of x, or 0 if there's none.
fn skyline(perches: [Point], x: F64) -> F64 {
  perches.filter(it => (it.x - x).abs() < 60).map(it => it.y).max_by(y => y) else 0
}

test "every monkey has a perch of its own" (monkeys: u8, times: u8, seed: Int) {
  count = Int(monkeys) * (Int(times) % 12) + 1
  perches = perches_for(count, seed)
  expect perches.size == count
  expect Set.of(perches.map(it => (it.x.bits(), it.y.bits()))).size == count
}

test "the perches make three towers with sky between them, the middle one highest" {
  perches = perches_for(each(100, 229, 3000))
  expect skyline(perches, 0) > skyline(perches, each(-850, 850)) + 200
  expect skyline(perches, each(-850, 850)) > 1100
  expect skyline(perches, each(-435, 435)) < 400
}

test "nobody sits in a doorway" {
  middle = each(Tower.all).middle
  expect not perches_for(each(100, 3000)).any(it => (it.x - middle).abs() < 80 and it.y < 260)
}

test "a feast raises the towers" {
  expect skyline(perches_for(3000), 0) > skyline(perches_for(229), 0) * 1.1
}

test "a perch is on its own rib" {
  temple = Temple(500)
  for perch in perches_for(500) {
    expect (temple.on_rib(temple.rib_at(perch), perch.y) - perch).length() < 0.5
  }
}
