fn between(opening: Wh, closing: Wh, explanation: Explanation) -> Size? {
  counted(Total { wh: opening }, Total { wh: closing }, explanation)
}

test "totals as read give their difference, unless it's negative" {
  expect between(1000, 1750, :as_read) == 750
  expect between(1000, 1000, :as_read) == 0
  expect between(1000, 999, :as_read) is none
}

test "a counter rolls over at the next power of ten" {
  expect between(99_999_500, 250, :rolled_over) == 750
  expect between(999_999_999_999, 0, :rolled_over) == 1
}

test "a rollover has to go from the top tenth of the counter to the bottom tenth" {
  expect between(9_000_000, 999_999, :rolled_over) == 1_999_999
  expect between(8_999_999, 0, :rolled_over) is none
  expect between(9_999_999, 1_000_000, :rolled_over) is none
  expect between(0, 0, :rolled_over) is none
}

test "a replacement adds up what each meter counted, and neither may run backward" {
  expect between(5000, 40, :replaced(5300, 10)) == 330
  expect between(5000, 40, :replaced(4999, 0)) is none
  expect between(5000, 40, :replaced(5300, 41)) is none
}

test "serial numbers decide whether the meter was replaced" {
  opening = Total { wh: 9900, serial: "A" }
  expect counted(opening, Total { wh: 9950, serial: "B" }, :as_read) is none
  expect counted(opening, Total { wh: 9950, serial: "B" }, :replaced(9910, 9945)) == 15
  expect counted(opening, Total { wh: 50, serial: "B" }, :rolled_over) is none
  expect counted(opening, Total { wh: 50, serial: "A" }, :replaced(9910, 0)) is none
  expect counted(opening, Total { wh: 50 }, :replaced(9910, 0)) == 60
}
