// Shares a whole number out in proportion to weights, so that rounding loses nothing.

// Each part's fraction is carried on to the next, which spreads the odd units evenly.
pub fn by_weight(amount: Size, weights: [Size]) -> List<Size> {
  require weights.any(weight => weight > 0)
  claim result.size == weights.size and result.sum() == amount

  // Each part is less than one unit away from its exact share.
  claim every at, part in result {
    (part * weights.sum() - amount * weights[at]).abs() < weights.sum()
  }

  whole = weights.sum(weight => i128(weight))
  var parts = List<Size>(), carry: i128 = 0
  for at, weight in weights {
    invariant parts.size == at and 0 <= carry < whole
    invariant parts.sum() * whole + carry == amount * weights[..at].sum()

    due = i128(amount) * weight + carry
    parts.push(Size(due / whole))
    carry = due % whole
  }

  parts
}

expect by_weight(10, [1, 1, 1, 1]) == [2, 3, 2, 3]
expect by_weight(100, [1, 0, 3]) == [25, 0, 75]
expect by_weight(0, [5, 7]) == [0, 0]
expect by_weight(1 << 50, [1 << 50, 1 << 50]) == [1 << 49, 1 << 49]

// `capped` is how many of the parts were held down to the most that's allowed.
pub data Shares { parts: List<Size>, capped: Size }

// What's left for the parts that aren't capped, and the sum of their weights.
data Rest { amount: Size, weight: Int }

fn Rest.caps(self, weight: Size, most: Size) -> Bool {
  i128(@amount) * weight > i128(most) * @weight
}

// The part's exact share of the rest would be above `most`. This calls none of the code that
// decides.
spec fn is_capped(weight: Int, rest: Rest, most: Int) -> Bool {
  rest.amount * weight > most * rest.weight
}

// Capping a part only lifts the others, so they can be capped in turn from the heaviest down.
fn rest_after_capping(amount: Size, weights: [Size], most: Size) -> Rest {
  // The parts that it caps are just the ones that were taken out of it.
  claim result.amount == amount - most * weights.count(weight => is_capped(weight, result, most))
  claim result.weight
    == weights.sum(weight => if is_capped(weight, result, most) { 0 } else { weight })
  claim if every weight in weights { amount * weight <= most * weights.sum() } {
    result.amount == amount and result.weight == weights.sum()
  }

  var rest = Rest { amount, weight: weights.sum(weight => Int(weight)) }
  sorted = weights.sorted()
  var uncapped = sorted.size
  while uncapped > 0 and rest.caps(sorted[uncapped - 1], most) {
    invariant 0 <= uncapped <= sorted.size
    invariant rest.amount == amount - most * (sorted.size - uncapped)
    invariant rest.weight == sorted[..uncapped].sum()
    invariant every weight in sorted[uncapped..] { is_capped(weight, rest, most) }

    uncapped -= 1
    rest = Rest { amount: rest.amount - most, weight: rest.weight - sorted[uncapped] }
  }

  prove every weight in sorted[..uncapped] { not is_capped(weight, rest, most) }
  proof split_at_cap(sorted[..uncapped], sorted[uncapped..], rest, most)
  prove sorted == sorted[..uncapped] + sorted[uncapped..]
  rest
}

proof fn split_at_cap(light: [Size], heavy: [Size], rest: Rest, most: Int) {
  require every weight in light { not is_capped(weight, rest, most) }
  require every weight in heavy { is_capped(weight, rest, most) }
  claim (light + heavy).count(weight => is_capped(weight, rest, most)) == heavy.size
  claim (light + heavy).sum(weight => if is_capped(weight, rest, most) { 0 } else { weight })
    == light.sum()
}

// Like `by_weight`, but a part whose exact share would be above `most` gets just that. The others
// share the rest by their weights, or evenly if they have none.
pub fn with_cap(amount: Size, weights: [Size], most: Size) -> Shares {
  require weights.any(weight => weight > 0)
  require amount <= i128(most) * weights.size
  claim result.parts.size == weights.size and result.parts.sum() == amount
  claim every part in result.parts { part <= most }

  // A capped part gets exactly `most`, and any other is less than one unit from its share of the
  // rest.
  claim if rest_after_capping(amount, weights, most) returns left {
    uncapped = weights.size - result.capped
    result.capped == weights.count(weight => is_capped(weight, left, most))
      and every at, part in result.parts {
        if is_capped(weights[at], left, most) {
          part == most
        } else if left.weight == 0 {
          (part * uncapped - left.amount).abs() < uncapped
        } else {
          (part * left.weight - left.amount * weights[at]).abs() < left.weight
        }
      }
  }

  // If no exact share is above `most`, nothing changes.
  claim if every weight in weights { amount * weight <= most * weights.sum() } {
    result.capped == 0 and result.parts == by_weight(amount, weights)
  }

  rest = rest_after_capping(amount, weights, most)
  capped = weights.count(weight => rest.caps(weight, most))
  prove capped == weights.count(weight => is_capped(weight, rest, most))
  others: List<Size> = weights.map(weight => {
    if rest.caps(weight, most) { 0 } else if rest.weight == 0 { 1 } else { weight }
  })

  prove others.sum() == if rest.weight == 0 { weights.size - capped } else { rest.weight }
  prove rest.amount <= most * (weights.size - capped)
  prove every other in others { rest.amount * other <= most * others.sum() }
  var parts = by_weight(rest.amount, others)
  spec shared = parts
  prove others.sum() > 0
  prove every at, part in shared {
    part <= most and if others[at] == 0 { part == 0 }
  }

  prove every at, part in shared {
    if rest.weight == 0 and not is_capped(weights[at], rest, most) {
      others[at] == 1 and (part * others.sum() - rest.amount).abs() < others.sum()
    }
  }

  spec is_unchanged = every weight in weights { amount * weight <= most * weights.sum() }
  prove if is_unchanged {
    capped == 0 and identical(others, weights) and rest.amount == amount
  }

  for at, weight in weights {
    invariant parts.size == weights.size
    invariant if is_unchanged { identical(parts, shared) }
    invariant parts.sum()
      == rest.amount + most * weights[..at].count(each => is_capped(each, rest, most))
    invariant every index, part in parts {
      part
        == if index < at and is_capped(weights[index], rest, most) { most } else { shared[index] }
    }

    if rest.caps(weight, most) { parts[at] = most }
  }

  Shares { parts, capped }
}
