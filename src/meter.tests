const start: Quarter = 2_000_000

fn reading(offset: Int, wh: Wh?) -> Reading { Reading { at: start + offset, wh } }

fn total(offset: Int, wh: Wh, serial: Text? = none) -> TimedTotal {
  TimedTotal { at: start + offset, total: Total { wh, serial } }
}

// Returns each span's offset, opening total, readings and closing total.
fn outline(readings: [Reading], timed_totals: [TimedTotal]) -> List<(Int, Wh?, List<Wh?>, Wh?)> {
  Meter.new("M", readings, timed_totals).repairs.map(repair => {
    span = repair.span
    (span.start - start, span.opening?.wh, span.readings, span.closing?.wh)
  })
}

test "unsorted reports are cut at each total, and a reading goes after a total of the same time" {
  expect outline([reading(4, 9), reading(0, 7), reading(1, 8)], [total(3, 120), total(1, 100)])
    == [(0, none, [7], 100), (1, 100, [8, none], 120), (3, 120, [none, 9], none)]
}

test "a meter may have only readings, or only totals" {
  expect outline([reading(0, 7), reading(1, none)], []) == [(0, none, [7, none], none)]
  expect outline([], [total(0, 1), total(2, 5)]) == [(0, 1, [none, none], 5)]
  expect outline([], [total(0, 1)]) == []
}

test "a report may be repeated, but not contradicted" {
  expect outline([reading(0, 7), reading(0, none), reading(0, 7)], [total(0, 1), total(0, 1)])
    == [(0, 1, [7], none)]
  expect outline([reading(0, 7), reading(0, 8)], []) fails Conflict { kind: :reading, .. }
  expect outline([], [total(0, 1), total(0, 2)]) fails Conflict { kind: :total, .. }
  expect outline([], [total(0, 1, "A"), total(0, 2, "B"), total(0, 3, "A")]) fails Conflict { .. }
}

test "when both meters are read at a replacement, each span gets its own meter's totals" {
  expect outline([], [total(2, 6, "A"), total(1, 0, "A"), total(1, 505, "Z"), total(0, 500, "Z")])
    == [(0, 500, [none], 505), (1, 0, [none], 6)]
  expect outline([], [total(1, 6, "A"), total(0, 0, "A"), total(0, 505, "Z")])
    == [(0, 0, [none], 6)]
}

test "a meter that comes back after another stood in for it needs no explanation" {
  away = [total(1, 505, "A"), total(1, 0, "B")]
  back = [total(2, 6, "B"), total(2, 505, "A")]
  expect outline([], [total(0, 500, "A"), total(3, 512, "A")] + away + back)
    == [(0, 500, [none], 505), (1, 0, [none], 6), (2, 505, [none], 512)]
}

test "if only the replacement has serial numbers, their spelling doesn't choose the old meter" {
  (old_serial, new_serial) = each(("A", "Z"), ("Z", "A"))
  new_first: Wh = each(0, 9000)
  replacement = [total(1, 505, old_serial), total(1, new_first, new_serial)]
  expect outline([], [total(0, 500), total(2, new_first + 6)] + replacement)
    == [(0, 500, [none], 505), (1, new_first, [none], new_first + 6)]
  expect outline([], [total(0, 500)] + replacement) == [(0, 500, [none], 505)]
  expect outline([], [total(2, new_first + 6)] + replacement)
    == [(1, new_first, [none], new_first + 6)]
}

test "two meters that both go on reporting aren't taken in turns" {
  both = [total(0, 1, "A"), total(0, 50, "B"), total(1, 2, "A"), total(1, 60, "B")]
  expect Meter.new("M", [], both).repairs.map(repair => repair.state()) == [:investigating]
}

test "serial numbers at other times choose the old meter, even if the other order counts less" {
  known = [total(0, 500, "Z"), total(1, 501), total(3, 520), total(4, 530, "A")]
  expect outline([], known + [total(2, 510, "Z"), total(2, 502, "A")])[1..3]
    == [(1, 501, [none], 510), (2, 502, [none], 520)]
}

test "a total may be repeated without its serial number" {
  daily = [total(0, 500), total(1, 505), total(2, 6)]
  expect outline([], daily + [total(1, 505, "A"), total(1, 0, "B")])
    == [(0, 500, [none], 505), (1, 0, [none], 6)]
  expect outline([], daily + [total(1, 504, "A")]) fails Conflict { kind: :total, .. }
}
