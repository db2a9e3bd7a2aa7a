import ./fixtures { span_of }

test "each way that readings and totals can disagree is told apart" {
  expect span_of(100, [10, 20], 130).problem() is none
  expect span_of(100, [10, none], 130).problem() == :missing
  expect span_of(100, [30, none], 130).problem() == :missing
  expect span_of(100, [31, none], 130).problem() == :over_total
  expect span_of(100, [10, 21], 130).problem() == :over_total
  expect span_of(100, [10, 19], 130).problem() == :under_total
  expect span_of(100, [10, none], 99).problem() == :total_fell
  expect span_of(100, [10, none], none).problem() == :unpinned
  expect span_of(none, [10, 20], 130).problem() is none
}

test "a new serial number is a problem even if the numbers happen to agree" {
  var span = span_of(100, [10, 20], 130)
  (span.opening, span.closing) = (Total { wh: 100, serial: "A" }, Total { wh: 130, serial: "B" })
  expect span.problem() == :another_meter
}

test "what's left to fill is the count less the real readings" {
  expect span_of(100, [10, none], 130).left_to_fill(:as_read) == 20
  expect span_of(100, [31, none], 130).left_to_fill(:as_read) is none
  expect span_of(100, [10, none], none).left_to_fill(:as_read) is none
  expect span_of(990, [10, none], 5).left_to_fill(:rolled_over) == 5
}

test "a span with no missing readings has to balance by itself" {
  expect span_of(990, [10, 5], 5).left_to_fill(:rolled_over) == 0
  expect span_of(990, [10, 4], 5).left_to_fill(:rolled_over) is none
}

test "missing readings next to each other make one hole" {
  expect span_of(0, [none, none, 0, none], 9).holes()
    == [Hole { offset: 0, size: 2 }, Hole { offset: 3, size: 1 }]
}
