// Dividing whole things in proportion, with nothing left over.

// Divides `total` in proportion to the weights. What rounding takes from one share is carried to
// the next, so a share may be empty if there's too little to go around.
pub fn divide(total: Size, weights: [Size]) -> List<Size> {
  require weights.sum() > 0
  claim result.size == weights.size
  claim result.sum() == total
  claim every at in 0..weights.size { is_fair(result[at], total, weights[at], weights.sum()) }

  whole = weights.sum()
  var shares = List<Size>(), carry = 0
  for at, weight in weights {
    invariant shares.size == at and 0 <= carry < whole
    invariant shares.sum() * whole + carry == total * weights[..at].sum()

    due = total * weight + carry
    shares.push(due / whole)
    carry = due % whole
  }

  shares
}

// A share is less than one away from its exact fraction, total * weight / whole.
spec fn is_fair(share: Int, total: Int, weight: Int, whole: Int) -> Bool {
  (share - 1) * whole < total * weight < (share + 1) * whole
}

expect divide(8, [1, 1]) == [4, 4]
expect divide(7, [1, 1]) == [3, 4]
expect divide(8, [3, 1]) == [6, 2]
expect divide(3, [1, 1, 1, 1, 1]) == [0, 1, 0, 1, 1]
expect divide(0, [2, 0]) == [0, 0]
