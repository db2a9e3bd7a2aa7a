import random
import ./quarters { Quarter }
import ./reports { Conflict }
import ./totals { Total, Wh }

const start: Quarter = 2_000_000

fn reading(offset: Int, wh: Wh?) -> Reading { Reading { at: start + offset, wh } }

fn total(offset: Int, wh: Wh, serial: Text? = none) -> TimedTotal {
  TimedTotal { at: start + offset, total: Total { wh, serial } }
}

// Returns each span's offset, opening total, readings and closing total.
fn outline(readings: [Reading], timed_totals: [TimedTotal]) -> List<(Int, Wh?, List<Wh?>, Wh?)> {
  Meter.new("M", readings, timed_totals).repairs.map(repair => {
    span = repair.span
    (span.start - start, span.opening?.wh, span.readings, span.closing?.wh)
  })
}

test "unsorted reports are cut at each total, and a reading goes after a total of the same time" {
  expect outline([reading(4, 9), reading(0, 7), reading(1, 8)], [total(3, 120), total(1, 100)])
    == [(0, none, [7], 100), (1, 100, [8, none], 120), (3, 120, [none, 9], none)]
}

test "a meter may have only readings, or only totals" {
  expect outline([reading(0, 7), reading(1, none)], []) == [(0, none, [7, none], none)]
  expect outline([], [total(0, 1), total(2, 5)]) == [(0, 1, [none, none], 5)]
  expect outline([], [total(0, 1)]) == []
}

test "a report may be repeated, but not contradicted" {
  expect outline([reading(0, 7), reading(0, none), reading(0, 7)], [total(0, 1), total(0, 1)])
    == [(0, 1, [7], none)]
  expect outline([reading(0, 7), reading(0, 8)], []) fails Conflict { kind: :reading, .. }
  expect outline([], [total(0, 1), total(0, 2)]) fails Conflict { kind: :total, .. }
  expect outline([], [total(0, 1, "A"), total(0, 2, "B"), total(0, 3, "A")]) fails Conflict { .. }
}

test "when both meters are read at a replacement, each span gets its own meter's totals" {
  expect outline([], [total(2, 6, "A"), total(1, 0, "A"), total(1, 505, "Z"), total(0, 500, "Z")])
    == [(0, 500, [none], 505), (1, 0, [none], 6)]
  expect outline([], [total(1, 6, "A"), total(0, 0, "A"), total(0, 505, "Z")])
    == [(0, 0, [none], 6)]
}

test "a meter that comes back after another stood in for it needs no explanation" {
  away = [total(1, 505, "A"), total(1, 0, "B")]
  back = [total(2, 6, "B"), total(2, 505, "A")]
  expect outline([], [total(0, 500, "A"), total(3, 512, "A")] + away + back)
    == [(0, 500, [none], 505), (1, 0, [none], 6), (2, 505, [none], 512)]
}

test "if only the replacement has serial numbers, their spelling doesn't choose the old meter" {
  (old_serial, new_serial) = each(("A", "Z"), ("Z", "A"))
  new_first: Wh = each(0, 9000)
  replacement = [total(1, 505, old_serial), total(1, new_first, new_serial)]
  expect outline([], [total(0, 500), total(2, new_first + 6)] + replacement)
    == [(0, 500, [none], 505), (1, new_first, [none], new_first + 6)]
  expect outline([], [total(0, 500)] + replacement) == [(0, 500, [none], 505)]
  expect outline([], [total(2, new_first + 6)] + replacement)
    == [(1, new_first, [none], new_first + 6)]
}

test "two meters that both go on reporting aren't taken in turns" {
  both = [total(0, 1, "A"), total(0, 50, "B"), total(1, 2, "A"), total(1, 60, "B")]
  expect Meter.new("M", [], both).repairs.map(repair => repair.state()) == [:investigating]
}

test "serial numbers at other times choose the old meter, even if the other order counts less" {
  known = [total(0, 500, "Z"), total(1, 501), total(3, 520), total(4, 530, "A")]
  expect outline([], known + [total(2, 510, "Z"), total(2, 502, "A")])[1..3]
    == [(1, 501, [none], 510), (2, 502, [none], 520)]
}

test "a total may be repeated without its serial number" {
  daily = [total(0, 500), total(1, 505), total(2, 6)]
  expect outline([], daily + [total(1, 505, "A"), total(1, 0, "B")])
    == [(0, 500, [none], 505), (1, 0, [none], 6)]
  expect outline([], daily + [total(1, 504, "A")]) fails Conflict { kind: :total, .. }
}

type Serial = a | b | c
type Use = Int where 0 <= it <= 9
type FirstCount = Int where 0 <= it <= 30

// What's reported at the end of a quarter-hour. Both meters are read at a change.
type Event = nothing | blank_total | named_total | change_to(Serial)

// Returns the totals that a history reports, where the serial number is given before `told`.
fn totals_of(first_counts: [FirstCount; 3], steps: [(Use, Event)], told: Int) -> List<TimedTotal> {
  var counts = first_counts.map(count => Int(count)), current = Serial.a
  var reported = List<TimedTotal>()
  for at, (used, event) in steps {
    if at == told {
      reported.push(total(2 * at, counts[Int(current)], current.name))
    }

    counts[Int(current)] += used
    if event is :nothing { continue }
    serial: Text? = if event is :blank_total { none } else { current.name }
    reported.push(total(2 * at + 1, counts[Int(current)], serial))
    if event is :change_to(next) {
      current = next
      reported.push(total(2 * at + 1, counts[Int(current)], current.name))
    }
  }

  reported
}

test "if one total names the meter in service, every span counts what was really used" (
  first_counts: [FirstCount; 3],
  steps: List<(Use, Event)>,
  told: u8,
) {
  if steps.is_empty() { return }
  for repair in Meter.new("M", [], totals_of(first_counts, steps, told % steps.size)).repairs {
    (from, to) = ((repair.span.start - start + 1) / 2, (repair.span.end() - start + 1) / 2)
    expect repair.span.counted(:as_read) == steps[from..to].sum(step => Int(step.0))
  }
}

// Returns every way to put each time's serial numbers in order.
fn all_orders(read_together: [List<Serial>]) -> List<List<List<Serial>>> {
  last = read_together.last() else return [[]]
  var ways = List<List<Serial>>()
  for turn in 0..max(last.size, 1) {
    ways.push_unique(last[turn..] + last[..turn])
    ways.push_unique((last[turn..] + last[..turn]).reversed())
  }

  all_orders(read_together[..read_together.size - 1])
    .flat_map(earlier => ways.map(way => earlier + [way]))
}

fn unexplained_changes(order: [List<Serial>]) -> Int {
  named = order.filter(serials => not serials.is_empty())
  List
    .filled_by(named.size, at => at > 0 and named[at - 1].last() != named[at].first())
    .count(differs => differs)
}

// Any meters may be read at any time here, as when rows are lost or two meters go on reporting.
test "where the orders with the fewest unexplained changes agree, the spans follow them" (
  seed: Int,
) {
  var rng = random.new(seed), reported = List<TimedTotal>()
  read_together = List.filled_by(2 + rng.below(5), _ => Serial.all.filter(_ => rng.below(5) < 3))
  for at, serials in read_together {
    if serials.is_empty() { reported.push(total(at, rng.below(100))) }
    for serial in serials { reported.push(total(at, rng.below(100), serial.name)) }
  }

  orders = all_orders(read_together)
  fewest = orders.map(order => unexplained_changes(order)).min()
  best = orders.filter(order => unexplained_changes(order) == fewest)
  for at, repair in Meter.new("M", [], reported).repairs {
    (opening, closing) = (best[0][at].last(), best[0][at + 1].first())
    if best.all(order => order[at].last() == opening) {
      expect repair.span.opening?.serial == opening?.name
    }

    if best.all(order => order[at + 1].first() == closing) {
      expect repair.span.closing?.serial == closing?.name
    }
  }
}
