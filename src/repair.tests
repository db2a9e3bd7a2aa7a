import ./fixtures { span_of }

fn filled(span: Span, explanation: Explanation, weights: [Size]) -> Repair {
  var repair = Repair.new(span)
  repair.decide(
    :fill(propose(span, explanation, :shaped, weights, none)?.fill else panic("it has no fill"))
  )
  repair
}

fn flat_fill(explanation: Explanation, estimates: [Size]) -> Decision {
  :fill(Fill { explanation, method: :flat, estimates })
}

test "estimates go between the real readings, and make up the difference" {
  repair = filled(span_of(1000, [10, none, 20, none], 1070), :as_read, [1, 3])
  expect repair.series() == [:real(10), :estimate(10), :real(20), :estimate(30)]
  expect repair.state() == :filled
}

test "a gap stays missing until a fill is chosen" {
  var repair = Repair.new(span_of(0, [5, none], 9))
  expect repair.state() == :open and repair.series() == [:real(5), :missing]
  repair.decide(:visit)
  expect repair.state() == :visit and repair.series() == [:real(5), :missing]
}

test "a gap that needs negative consumption is investigated, and no fill is accepted" {
  var repair = Repair.new(span_of(950, [31, none], 980))
  expect repair.state() == :investigating
  for explanation in [Explanation.as_read, :rolled_over, :replaced(990, 0)] {
    expect propose(repair.span, explanation, :flat, [1], none) is none
    expect repair.decide(flat_fill(explanation, [0])) fails Unbalanced {}
  }
}

test "a total that fell is investigated until it's explained" {
  span = span_of(990, [10, none], 5)
  expect Repair.new(span).state() == :investigating
  expect filled(span, :rolled_over, [1]).series() == [:real(10), :estimate(5)]
  expect filled(span, :replaced(999, 1), [1]).series() == [:real(10), :estimate(3)]
  expect filled(span_of(990, [10, 5], 5), :rolled_over, []).state() == :explained
}

test "a gap with a total on one side only has to wait" {
  repair = Repair.new(span_of(100, [10, none], none))
  expect repair.state() == :waiting and propose(repair.span, :as_read, :flat, [1], none) is none
}

test "a fill with the wrong sum or the wrong number of estimates is refused" {
  var repair = Repair.new(span_of(0, [none, none], 10))
  expect repair.decide(flat_fill(:as_read, [5, 6])) fails Unbalanced {}
  expect repair.decide(flat_fill(:as_read, [10])) fails Unbalanced {}
  expect repair.decision == :undecided
}
