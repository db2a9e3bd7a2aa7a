const start: Quarter = 2_000_000

fn reading(offset: Int, wh: Wh?) -> Reading { Reading { at: start + offset, wh } }

fn total(offset: Int, wh: Wh, serial: Text? = none) -> TimedTotal {
  TimedTotal { at: start + offset, total: Total { wh, serial } }
}

// Returns each span's offset, opening total, readings and closing total.
fn outline(readings: [Reading], timed_totals: [TimedTotal]) -> List<(Int, Wh?, List<Wh?>, Wh?)> {
  Meter.new("M", readings, timed_totals).repairs.map(repair => {
    span = repair.span
    (span.start - start, span.opening?.wh, span.readings, span.closing?.wh)
  })
}

test "unsorted reports are cut at each total, and a reading goes after a total of the same time" {
  expect outline([reading(4, 9), reading(0, 7), reading(1, 8)], [total(3, 120), total(1, 100)])
    == [(0, none, [7], 100), (1, 100, [8, none], 120), (3, 120, [none, 9], none)]
}

test "a meter may have only readings, or only totals" {
  expect outline([reading(0, 7), reading(1, none)], []) == [(0, none, [7, none], none)]
  expect outline([], [total(0, 1), total(2, 5)]) == [(0, 1, [none, none], 5)]
  expect outline([], [total(0, 1)]) == []
}

test "a report may be repeated, but not contradicted" {
  expect outline([reading(0, 7), reading(0, none), reading(0, 7)], [total(0, 1), total(0, 1)])
    == [(0, 1, [7], none)]
  expect outline([reading(0, 7), reading(0, 8)], []) fails Conflict { kind: :reading, .. }
  expect outline([], [total(0, 1), total(0, 2)]) fails Conflict { kind: :total, .. }
  expect outline([], [total(0, 1, "A"), total(0, 2, "B"), total(0, 3, "A")]) fails Conflict { .. }
}

test "when both meters are read at a replacement, each span gets its own meter's totals" {
  expect outline([], [total(2, 6, "A"), total(1, 0, "A"), total(1, 505, "Z"), total(0, 500, "Z")])
    == [(0, 500, [none], 505), (1, 0, [none], 6)]
  expect outline([], [total(1, 6, "A"), total(0, 0, "A"), total(0, 505, "Z")])
    == [(0, 0, [none], 6)]
}
