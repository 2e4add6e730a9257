// Dividing whole things in proportion, with nothing left over.

// Divides `total` in proportion to the weights. What rounding takes from one share is carried to
// the next, so a share may be empty if there's too little to go around.
pub fn divide(total: Size, weights: [Size]) -> List<Size> {
  require weights.sum() > 0
  claim result.size == weights.size
  claim result.sum() == total
  claim every at in 0..weights.size { is_fair(result[at], total, weights[at], weights.sum()) }
  claim result == portions(total, weights)

  whole = weights.sum()
  var shares = List<Size>(), carry = 0
  for at, weight in weights {
    invariant shares.size == at and 0 <= carry < whole
    invariant shares.sum() * whole + carry == total * weights[..at].sum()
    invariant shares.sum() == cut(total, weights, at)
    invariant every done in 0..at {
      shares[done] == cut(total, weights, done + 1) - cut(total, weights, done)
    }

    due = total * weight + carry
    shares.push(due / whole)
    carry = due % whole
    prove shares.sum() * whole + carry == total * weights[..at + 1].sum()
    prove shares.sum() == cut(total, weights, at + 1)
  }

  shares
}

// Cuts the total at each weight's exact place, rounded down.
pub spec fn portions(total: Int, weights: [Int]) -> [Int] {
  range_list(0, weights.size).map(at => cut(total, weights, at + 1) - cut(total, weights, at))
}

spec fn cut(total: Int, weights: [Int], at: Int) -> Int {
  if weights.sum() <= 0 or not (0 <= at <= weights.size) { return 0 }
  total * weights[..at].sum() / weights.sum()
}

// A share is less than one away from its exact fraction, total * weight / whole.
spec fn is_fair(share: Int, total: Int, weight: Int, whole: Int) -> Bool {
  (share - 1) * whole < total * weight < (share + 1) * whole
}

expect divide(8, [1, 1]) == [4, 4]
expect divide(7, [1, 1]) == [3, 4]
expect divide(8, [3, 1]) == [6, 2]
expect divide(3, [1, 1, 1, 1, 1]) == [0, 1, 0, 1, 1]
expect divide(0, [2, 0]) == [0, 0]
