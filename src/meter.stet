// Puts one meter's readings and totals in order, and cuts them into spans.
import ./quarters { Quarter }
import ./repair { Repair }
import ./span { Span }
import ./totals { Total, Wh }

// What was used in the quarter-hour that begins `at`. It's none if the file lists it as missing.
pub data Reading { at: Quarter, wh: Wh? }

pub data TimedTotal { at: Quarter, total: Total }

// The repairs are in time order, and cover every quarter-hour from the first report to the last.
pub data Meter { name: Text, repairs: List<Repair> }

// The files give two values for one time. Choosing either would drop a real one.
pub data Conflict { at: Quarter, kind: ReportKind }
pub type ReportKind = reading | total

// The first and last time that each serial number was seen.
type Service = Map<Text?, (Quarter, Quarter)>

// How badly an order for a replacement's two totals fits. The earlier fields matter more.
data Misfit { serial_changes: Int, is_out_of_service: Bool, falls: Int, counted: Int }
Misfit is Ordered

// The reports may be in any order, and may be repeated.
pub fn Meter.new(name: Str, readings: [Reading], timed_totals: [TimedTotal]) -> Meter {
  var start = readings.first()?.at
    else timed_totals.first()?.at
    else return Meter { name, repairs: [] }
  var end = Int(start)
  for reading in readings {
    (start, end) = (min(start, reading.at), max(end, reading.at + 1))
  }

  for timed in timed_totals { (start, end) = (min(start, timed.at), max(end, timed.at)) }

  spans = cut(start, lay_out(readings, start, Size(end - start)), in_order(timed_totals))
  Meter { name, repairs: spans.map(span => Repair.new(span)) }
}

// Returns the reading for each of `size` quarter-hours from `start`.
fn lay_out(readings: [Reading], start: Quarter, size: Size) -> List<Wh?> {
  claim if succeeds {
    every reading in readings {
      reading.wh is none or result.get(reading.at - start) == some(reading.wh)
    }
  }

  var laid_out = List<Wh?>.filled(size, none)
  for reading in readings {
    wh = reading.wh else continue
    if laid_out[reading.at - start] is some(earlier) and earlier != wh {
      fail Conflict { at: reading.at, kind: :reading }
    }

    laid_out[reading.at - start] = wh
  }

  laid_out
}

// When a meter is replaced, both may be read at the same time. The old one's total then comes
// first.
fn in_order(timed_totals: [TimedTotal]) -> List<TimedTotal> {
  var service = Service()
  for timed in timed_totals {
    edit seen = service.get_or_insert(timed.total.serial, (timed.at, timed.at))
    seen = (min(seen.0, timed.at), max(seen.1, timed.at))
  }

  var sorted = timed_totals.sorted_by(timed => {
    (timed.at, service[timed.total.serial], timed.total.serial else "")
  })

  sorted.dedup()
  for index in 1..sorted.size {
    (before, after) = (sorted[index - 1], sorted[index])
    if before.at == after.at and not totals.is_another_meter(before.total, after.total) {
      fail Conflict { at: after.at, kind: :total }
    }
  }

  put_old_meters_first(edit sorted, service)
  sorted
}

// Times of service don't tell the old meter from the new if a meter comes back, or if only the
// replacement has serial numbers. So this also looks at the totals on either side.
fn put_old_meters_first(edit sorted: List<TimedTotal>, service: Service) {
  for index in 1..sorted.size {
    if sorted[index - 1].at != sorted[index].at { continue }
    (first, second) = (sorted[index - 1].total, sorted[index].total)
    (earlier, later) = (lone_total(sorted, index - 2), lone_total(sorted, index + 1))
    as_they_are = misfit(earlier, first, second, later, service)
    if misfit(earlier, second, first, later, service) < as_they_are {
      sorted.swap(index - 1, index)
    }
  }
}

// Returns the total at `index`, unless it shares its time, when its own place would be a guess.
fn lone_total(sorted: [TimedTotal], index: Int) -> Total? {
  timed = try sorted.get(index)
  if sorted.get(index - 1)?.at == timed.at or sorted.get(index + 1)?.at == timed.at { return none }
  timed.total
}

fn misfit(
  earlier: Total?,
  outgoing: Total,
  incoming: Total,
  later: Total?,
  service: Service,
) -> Misfit {
  var steps = List<(Total, Total)>()
  if earlier is some(total) { steps.push((total, outgoing)) }
  if later is some(total) { steps.push((incoming, total)) }
  Misfit {
    serial_changes: steps.count(((from, to)) => totals.is_another_meter(from, to)),
    is_out_of_service: service[outgoing.serial].1 > service[incoming.serial].0,
    falls: steps.count(((from, to)) => to.wh < from.wh),
    counted: steps.sum(((from, to)) => to.wh - from.wh),
  }
}

// Cuts the readings that begin at `start` wherever there's a total.
fn cut(start: Quarter, readings: [Wh?], timed_totals: [TimedTotal]) -> List<Span> {
  claim result.flat_map(span => span.readings) == readings

  var spans = List<Span>(), done: Size = 0, opening: Total? = none
  for timed in timed_totals {
    invariant done <= readings.size and spans.flat_map(span => span.readings) == readings[..done]

    part = readings[done..timed.at - start]
    if not part.is_empty() {
      spans.push(Span { start: start + done, readings: part, opening, closing: timed.total })
    }

    (done, opening) = (done + part.size, timed.total)
  }

  if done < readings.size {
    spans.push(Span { start: start + done, readings: readings[done..], opening, closing: none })
  }

  spans
}
