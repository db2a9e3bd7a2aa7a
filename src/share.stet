// Shares a whole number out in proportion to weights, so that rounding loses nothing.

// Each part's fraction is carried on to the next, which spreads the odd units evenly.
pub fn by_weight(amount: Size, weights: [Size]) -> List<Size> {
  require weights.any(weight => weight > 0)
  claim result.size == weights.size and result.sum() == amount

  // Each part is less than one unit away from its exact share.
  claim every at, part in result {
    (part * weights.sum() - amount * weights[at]).abs() < weights.sum()
  }

  whole = weights.sum(weight => i128(weight))
  var parts = List<Size>(), carry: i128 = 0
  for at, weight in weights {
    invariant parts.size == at and 0 <= carry < whole
    invariant parts.sum() * whole + carry == amount * weights[..at].sum()

    due = i128(amount) * weight + carry
    parts.push(Size(due / whole))
    carry = due % whole
  }

  parts
}

expect by_weight(10, [1, 1, 1, 1]) == [2, 3, 2, 3]
expect by_weight(100, [1, 0, 3]) == [25, 0, 75]
expect by_weight(0, [5, 7]) == [0, 0]
expect by_weight(1 << 50, [1 << 50, 1 << 50]) == [1 << 49, 1 << 49]

// `capped` is how many of the parts were held down to the most that's allowed.
pub data Shares { parts: List<Size>, capped: Size }

// What's left for the parts that aren't capped, and the sum of their weights.
data Rest { amount: Size, weight: i128 }

fn Rest.caps(self, weight: Size, most: Size) -> Bool { i128(@amount) * weight > most * @weight }

// Capping a part only lifts the others, so they can be capped in turn from the heaviest down.
fn rest_after_capping(amount: Size, weights: [Size], most: Size) -> Rest {
  var rest = Rest { amount, weight: weights.sum(weight => i128(weight)) }
  for weight in reverse weights.sorted() {
    if not rest.caps(weight, most) { break }
    rest = Rest { amount: rest.amount - most, weight: rest.weight - weight }
  }

  rest
}

// Like `by_weight`, but a part whose exact share would be above `most` gets just that. The others
// share the rest by their weights, or evenly if they have none.
pub fn with_cap(amount: Size, weights: [Size], most: Size) -> Shares {
  require weights.any(weight => weight > 0)
  require amount <= i128(most) * weights.size

  rest = rest_after_capping(amount, weights, most)
  others: List<Size> = weights.map(weight => {
    if rest.caps(weight, most) { 0 } else if rest.weight == 0 { 1 } else { weight }
  })

  var parts = by_weight(rest.amount, others)
  for at, weight in weights {
    if rest.caps(weight, most) { parts[at] = most }
  }

  Shares { parts, capped: weights.count(weight => rest.caps(weight, most)) }
}
