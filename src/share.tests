import ./capping_model { one_at_a_time }

fn shares(parts: [Size], capped: Size) -> Shares { Shares { parts, capped } }

test "what a capped part loses goes to the others, which may be capped in turn" {
  expect with_cap(200, [10, 20, 30, 40], 74) == shares([21, 42, 63, 74], 1)
  expect with_cap(200, [10, 20, 30, 40], 55) == shares([35, 55, 55, 55], 3)
  expect with_cap(200, [40, 10, 30, 20], 55) == shares([55, 35, 55, 55], 3)
}

test "a share that's exactly the most isn't capped, but one that's a fraction above it is" {
  expect with_cap(200, [10, 20, 30, 40], 80) == shares([20, 40, 60, 80], 0)
  expect with_cap(200, [10, 20, 30, 40], 50) == shares([50, 50, 50, 50], 3)
  expect with_cap(7, [3, 1], 5) == shares([5, 2], 1)
}

test "parts with no weight share evenly, but only once all the others are capped" {
  expect with_cap(200, [0, 0, 50, 50], 70) == shares([30, 30, 70, 70], 2)
  expect with_cap(100, [0, 1, 50], 70) == shares([0, 30, 70], 1)
  expect with_cap(145, [0, 1, 50, 0], 70) == shares([2, 70, 70, 3], 2)
}

test "a fraction is carried past a capped part" {
  expect with_cap(20, [1, 1, 90, 1, 1], 10) == shares([2, 3, 10, 2, 3], 1)
  expect with_cap(15, [1, 90, 1], 10) == shares([2, 10, 3], 1)
}

test "the largest readings can be capped" {
  expect with_cap(1_999_997, [999_999_999_999, 1], 999_999) == shares([999_999, 999_998], 1)
}

type Weight = Int where 0 <= it <= 12
type Most = Int where 1 <= it <= 20
type Count = Int where 1 <= it <= 7

test "every amount that fits is shared as if parts were capped one at a time" (
  drawn: [Weight; 7],
  count: Count,
  most: Most,
) {
  weights = drawn[..count].map(weight => Size(weight * weight / 5))
  if weights.sum() == 0 { return }
  for amount in 0..=most * count {
    found = with_cap(amount, weights, most)
    expect found == one_at_a_time(amount, weights, most)
    expect found.parts.sum() == amount and found.parts.all(part => part <= most)
    if found.capped == 0 { expect found.parts == by_weight(amount, weights) }
  }
}
