import random

test "copies get what they would if each were written out" (seed: Int) {
  var rng = random.new(seed)
  grabs = List.filled_by(rng.between(1, 4), nth => Grab {
    piece: "piece {nth}",
    weight: [1, 2, 7, 1_000_000][rng.below(4)],
    copies: rng.between(1, 40),
  })

  written_out = grabs.flat_map(grab => List.filled(grab.copies, grab))
  total = each(1, 2, rng.between(3, 200), 1_000_000)
  var expected = List<Portion>()
  for at, mouthfuls in divide(total, written_out.map(grab => grab.weight)) {
    if mouthfuls > 0 {
      expected.push(Portion { piece: written_out[at].piece, mouthfuls })
    }
  }

  expect share_out(Fork { gesture: :spray, grabs }, total) == expected
}

test "the largest numbers that rules can have don't overflow" {
  grabs = List.filled(20, Grab { piece: "pip", weight: 1_000_000, copies: 1_000_000 })
  expect share_out(Fork { gesture: :spray, grabs }, 1_000_000).size == 1_000_000
}
