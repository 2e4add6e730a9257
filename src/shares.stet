// Dividing whole things in proportion, with nothing left over.
import ./grammar { Fork, Grab }

// Divides `total` in proportion to the weights. What rounding takes from one share is carried to
// the next, so a share may be empty if there's too little to go around.
pub fn divide(total: Size, weights: [Size]) -> List<Size> {
  require weights.sum() > 0
  claim result.size == weights.size
  claim result.sum() == total
  claim every at in 0..weights.size { is_fair(result[at], total, weights[at], weights.sum()) }

  whole = weights.sum()
  var shares = List<Size>(), carry = 0
  for at, weight in weights {
    invariant shares.size == at and 0 <= carry < whole
    invariant shares.sum() * whole + carry == total * weights[..at].sum()

    due = total * weight + carry
    shares.push(due / whole)
    carry = due % whole
  }

  shares
}

pub data Portion { piece: Text, mouthfuls: Size }

// What the monkeys at a fork get, in order, leaving out those who get nothing. It takes no longer
// if there are a million of those. Nobody gets anything if there's too little for the fixed shares.
pub fn share_out(fork: Fork, total: Size) -> List<Portion> {
  require fork.grabs.any(grab => grab.amount is :weight(_))
  claim result == due_from(fork.grabs, total, fork.grabs.size)
  claim result.sum(portion => portion.mouthfuls)
    == if fixed_in(fork.grabs) <= total { total } else { 0 }
  claim every portion in result { portion.mouthfuls >= 1 }

  // Whatever the total and the weights, no fixed share is cut short or topped up.
  claim every portion in result {
    any grab in fork.grabs { is_as_written(portion, grab) }
  }

  rest = fork.rest_of(total) else return []
  whole = fork.whole_weight()
  var portions = List<Portion>(), before = 0
  for at, grab in fork.grabs {
    invariant before == weight_of(fork.grabs[..at])
    invariant portions == due_from(fork.grabs, total, at)

    add_copies(edit portions, grab, rest, whole, before)
    if grab.amount is :weight(weight) { before += grab.copies * weight }
  }

  portions
}

// Adds the portions of one grab, which has this much weight before it.
fn add_copies(edit portions: List<Portion>, grab: Grab, rest: Size, whole: Int, before: Int) {
  require whole > 0 and before >= 0
  require if grab.amount is :weight(weight) { weight <= whole }
  claim portions == old portions + due_to_copies(grab, rest, whole, before, grab.copies)

  var given = cut(rest, before, whole)
  match grab.amount {
    :fixed(mouthfuls) => {
      proof bites(grab, mouthfuls, rest, whole, before, grab.copies)
      portions.grow_by(grab.copies, Portion { piece: grab.piece, mouthfuls })
    }
    :weight(weight) if rest * weight < whole => {
      // Each copy gets one mouthful or none, so it's enough to count those who get one.
      proof crumbs(grab, weight, rest, whole, before, grab.copies)
      upto = cut(rest, before + grab.copies * weight, whole)
      portions.grow_by(upto - given, Portion { piece: grab.piece, mouthfuls: 1 })
    }
    :weight(weight) => for done in 0..grab.copies {
      invariant given == rest * (before + done * weight) / whole
      invariant portions == old portions + due_to_copies(grab, rest, whole, before, done)

      upto = cut(rest, before + (done + 1) * weight, whole)
      portions.push(Portion { piece: grab.piece, mouthfuls: upto - given })
      given = upto
    }
  }
}

fn cut(total: Size, weight: Int, whole: Int) -> Int {
  total.mul_div(weight, whole, :floor) else panic("a weight is no more than the whole")
}

spec fn is_as_written(portion: Portion, grab: Grab) -> Bool {
  portion.piece == grab.piece
    and if grab.amount is :fixed(size) { portion.mouthfuls == size } else { true }
}

spec fn weight_of(grabs: [Grab]) -> Int {
  grabs.sum(grab => if grab.amount is :weight(weight) { grab.copies * weight } else { 0 })
}

spec fn fixed_in(grabs: [Grab]) -> Int {
  grabs.sum(grab => if grab.amount is :fixed(size) { grab.copies * size } else { 0 })
}

// What's due to the first `count` of the grabs.
pub spec fn due_from(grabs: [Grab], total: Size, count: Int) -> [Portion] {
  claim every portion in result {
    any grab in grabs { is_as_written(portion, grab) }
  }

  claim every portion in result { portion.mouthfuls >= 1 }
  claim if fixed_in(grabs) <= total and weight_of(grabs) > 0 and 0 <= count <= grabs.size {
    result.sum(portion => portion.mouthfuls)
      == fixed_in(grabs[..count])
        + (total - fixed_in(grabs)) * weight_of(grabs[..count]) / weight_of(grabs)
  }

  rest = total - fixed_in(grabs)
  if rest < 0 or not (1 <= count <= grabs.size) { return [] }
  (last, before) = (grabs[count - 1], weight_of(grabs[..count - 1]))
  due_from(grabs, total, count - 1)
    + due_to_copies(last, rest, weight_of(grabs), before, last.copies)
}

// What's due to the first `count` copies of a grab, which has this much weight before it, when the
// weights divide `rest`.
spec fn due_to_copies(grab: Grab, rest: Size, whole: Int, before: Int, count: Int) -> [Portion] {
  claim every portion in result { is_as_written(portion, grab) }
  claim every portion in result { portion.mouthfuls >= 1 }
  claim if count >= 0 and whole > 0 and before >= 0 {
    given = result.sum(portion => portion.mouthfuls)
    match grab.amount {
      :fixed(size) => given == count * size
      :weight(weight) =>
        weight > whole or given == rest * (before + count * weight) / whole - rest * before / whole
    }
  }

  if count <= 0 or whole <= 0 or before < 0 { return [] }
  earlier = due_to_copies(grab, rest, whole, before, count - 1)
  match grab.amount {
    :fixed(mouthfuls) => earlier + [Portion { piece: grab.piece, mouthfuls }]
    :weight(weight) => {
      mouthfuls = due(rest, whole, before + (count - 1) * weight, weight)
      if 1 <= mouthfuls <= rest {
        earlier + [Portion { piece: grab.piece, mouthfuls }]
      } else {
        earlier
      }
    }
  }
}

// The total is cut at each end of a weight's exact place, rounded down.
spec fn due(total: Int, whole: Int, before: Int, weight: Int) -> Int {
  require total >= 0 and whole > 0 and before >= 0 and weight > 0
  claim is_fair(result, total, weight, whole)

  total * (before + weight) / whole - total * before / whole
}

proof fn crumbs(grab: Grab, weight: Int, rest: Size, whole: Int, before: Int, count: Int) {
  require grab.amount is :weight(own) and own == weight
  require rest * weight < whole and before >= 0 and count >= 0
  claim due_to_copies(grab, rest, whole, before, count).size
    == rest * (before + count * weight) / whole - rest * before / whole
  claim every portion in due_to_copies(grab, rest, whole, before, count) {
    portion == Portion { piece: grab.piece, mouthfuls: 1 }
  }

  if count > 0 { crumbs(grab, weight, rest, whole, before, count - 1) }
}

proof fn bites(grab: Grab, mouthfuls: Size, rest: Size, whole: Int, before: Int, count: Int) {
  require grab.amount is :fixed(own) and own == mouthfuls
  require whole > 0 and before >= 0 and count >= 0
  claim due_to_copies(grab, rest, whole, before, count).size == count
  claim every portion in due_to_copies(grab, rest, whole, before, count) {
    portion == Portion { piece: grab.piece, mouthfuls }
  }

  if count > 0 { bites(grab, mouthfuls, rest, whole, before, count - 1) }
}

// A share is less than one away from its exact fraction, total * weight / whole.
spec fn is_fair(share: Int, total: Int, weight: Int, whole: Int) -> Bool {
  (share - 1) * whole < total * weight < (share + 1) * whole
}

expect divide(8, [1, 1]) == [4, 4]
expect divide(7, [1, 1]) == [3, 4]
expect divide(8, [3, 1]) == [6, 2]
expect divide(3, [1, 1, 1, 1, 1]) == [0, 1, 0, 1, 1]
expect divide(0, [2, 0]) == [0, 0]
