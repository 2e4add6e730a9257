import random

fn weights_of(grabs: [Grab]) -> List<Size> {
  grabs.map(grab => if grab.amount is :weight(weight) { weight } else { 0 })
}

test "copies get what they would if each were written out" (seed: Int) {
  var rng = random.new(seed)
  grabs = List.filled_by(rng.between(1, 4), nth => Grab {
    piece: "piece {nth}",
    amount: :weight([1, 2, 7, 1_000_000][rng.below(4)]),
    copies: rng.between(1, 40),
  })

  written_out = grabs.flat_map(grab => List.filled(grab.copies, grab))
  total = each(1, 2, rng.between(3, 200), 1_000_000)
  var expected = List<Portion>()
  for at, mouthfuls in divide(total, weights_of(written_out)) {
    if mouthfuls > 0 {
      expected.push(Portion { piece: written_out[at].piece, mouthfuls })
    }
  }

  expect share_out(Fork { gesture: :spray, grabs }, total) == expected
}

test "fixed shares are exact, and the others divide the rest as if they were alone" (seed: Int) {
  var rng = random.new(seed)
  var grabs = List.filled_by(rng.between(1, 4), nth => Grab {
    piece: "flesh {nth}",
    amount: :weight([1, 2, 7, 1_000_000][rng.below(4)]),
    copies: rng.between(1, 40),
  })

  rest = each(0, 1, 2, rng.between(3, 200), 100_000)
  alone = divide(rest, weights_of(grabs.flat_map(grab => List.filled(grab.copies, grab))))
  for nth in 0..rng.between(1, 3) {
    pip = Grab { piece: "pip {nth}", amount: :fixed(rng.between(1, 9)), copies: rng.between(1, 4) }
    grabs.insert(rng.below(grabs.size + 1), pip)
  }

  var expected = List<Portion>(), waiting = alone.reversed()
  for grab in grabs.flat_map(it => List.filled(it.copies, it)) {
    mouthfuls: Size = match grab.amount {
      :weight(_) => waiting.pop() else panic("each weight has its share")
      :fixed(size) => size
    }

    if mouthfuls > 0 { expected.push(Portion { piece: grab.piece, mouthfuls }) }
  }

  (fork, total) = (Fork { gesture: :fan, grabs }, expected.sum(portion => portion.mouthfuls))
  expect share_out(fork, total) == expected

  // This is one mouthful too few for the fixed shares.
  expect share_out(fork, total - rest - 1) == []
}

test "the largest numbers that rules can have don't overflow" {
  grabs = List.filled(20, Grab { piece: "pip", amount: :weight(1_000_000), copies: 1_000_000 })
  expect share_out(Fork { gesture: :spray, grabs }, 1_000_000).size == 1_000_000
  stones = List.filled(20, Grab { piece: "stone", amount: :fixed(1_000_000), copies: 1_000_000 })
  expect share_out(Fork { gesture: :spray, grabs: grabs + stones }, 1_000_000) == []
}
