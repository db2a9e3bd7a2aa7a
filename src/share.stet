// Shares a whole number out in proportion to weights, so that rounding loses nothing.

// Each part's fraction is carried on to the next, which spreads the odd units evenly.
pub fn by_weight(amount: Size, weights: [Size]) -> List<Size> {
  require weights.any(weight => weight > 0)
  claim result.size == weights.size and result.sum() == amount

  // Each part is less than one unit away from its exact share.
  claim every at, part in result {
    (part * weights.sum() - amount * weights[at]).abs() < weights.sum()
  }

  whole = weights.sum(weight => i128(weight))
  var parts = List<Size>(), carry: i128 = 0
  for at, weight in weights {
    invariant parts.size == at and 0 <= carry < whole
    invariant parts.sum() * whole + carry == amount * weights[..at].sum()

    due = i128(amount) * weight + carry
    parts.push(Size(due / whole))
    carry = due % whole
  }

  parts
}

expect by_weight(10, [1, 1, 1, 1]) == [2, 3, 2, 3]
expect by_weight(100, [1, 0, 3]) == [25, 0, 75]
expect by_weight(0, [5, 7]) == [0, 0]
expect by_weight(1 << 50, [1 << 50, 1 << 50]) == [1 << 49, 1 << 49]
