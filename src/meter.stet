// Puts one meter's readings and totals in order, and cuts them into spans.
import ./handover
import ./neighbors
import ./quarters { Quarter }
import ./repair { Repair }
import ./span { Span }
import ./totals { Total, Wh }

// A meter is queued once it has been silent for this many quarter-hours, and only those are listed.
const silent_day = 96

// What was used in the quarter-hour that begins `at`. It's none if the file lists it as missing.
pub data Reading { at: Quarter, wh: Wh? }

pub data TimedTotal { at: Quarter, total: Total }

// The repairs are in time order, and cover every quarter-hour from the first report to the last.
pub data Meter { name: Text, repairs: List<Repair> }

// The files give two values for one time. Choosing either would drop a real one.
pub data Conflict { at: Quarter, kind: ReportKind }
pub type ReportKind = reading | total

// The span's totals are ones that were reported for its start and its end, and none was reported
// in between. It lacks one only if it comes before the first total or after the last.
spec fn has_its_totals(span: Span, timed_totals: [TimedTotal]) -> Bool {
  end = span.start + span.readings.size
  (every timed in timed_totals { timed.at <= span.start or end <= timed.at })
    and match span.opening {
      some(total) => any timed in timed_totals { timed.at == span.start and timed.total == total }
      none => every timed in timed_totals { end <= timed.at }
    }
    and match span.closing {
      some(total) => any timed in timed_totals { timed.at == end and timed.total == total }
      none => every timed in timed_totals { timed.at <= span.start }
    }
}

// If the span has two totals, they're consecutive in `ordered`, and are judged among all of those.
spec fn has_its_context(span: Span, ordered: [TimedTotal]) -> Bool {
  span.opening is none or span.closing is none or any at in 1..ordered.size {
    ordered[at - 1].at == span.start < ordered[at].at
      and span.opening == ordered[at - 1].total
      and span.closing == ordered[at].total
      and neighbors.describes(span.context, ordered.map(timed => timed.total), at)
  }
}

// Each value from `start` on is the reading that was reported for its time, or none if none was.
spec fn are_as_reported(start: Int, values: [Wh?], readings: [Reading]) -> Bool {
  (every reading in readings {
    if reading.wh is not none and start <= reading.at < start + values.size {
      values[reading.at - start] == reading.wh
    }
  })
    and every offset, value in values {
      value is none
        or any reading in readings { reading.at == start + offset and reading.wh == value }
    }
}

spec fn reports_end_by(end: Int, readings: [Reading], timed_totals: [TimedTotal]) -> Bool {
  (every reading in readings { reading.at < end })
    and every timed in timed_totals { timed.at <= end }
}

spec fn reports_end_at(end: Int, readings: [Reading], timed_totals: [TimedTotal]) -> Bool {
  reports_end_by(end, readings, timed_totals)
    and not reports_end_by(end - 1, readings, timed_totals)
}

spec fn readings_conflict(readings: [Reading]) -> Bool {
  any a in readings {
    any b in readings {
      a.at == b.at and a.wh is not none and b.wh is not none and a.wh != b.wh
    }
  }
}

// It says nothing new, since another row has the same time and count, and a serial number too.
spec fn is_echo(timed: TimedTotal, timed_totals: [TimedTotal]) -> Bool {
  timed.total.serial is none and any other in timed_totals {
    other.at == timed.at and other.total.wh == timed.total.wh and other.total.serial is not none
  }
}

spec fn totals_conflict(timed_totals: [TimedTotal]) -> Bool {
  any a in timed_totals {
    any b in timed_totals {
      a.at == b.at
        and a.total.wh != b.total.wh
        and not totals.serial_changed(a.total, b.total)
        and not is_echo(a, timed_totals)
        and not is_echo(b, timed_totals)
    }
  }
}

// Returns when the first report starts and the last one ends, or none if there are no reports.
pub fn period(readings: [Reading], timed_totals: [TimedTotal]) -> (Quarter, Int)? {
  claim (result is none) == (readings.is_empty() and timed_totals.is_empty())
  claim if result is some((start, end)) {
    start <= end
      and reports_end_at(end, readings, timed_totals)
      and (every reading in readings { start <= reading.at })
      and every timed in timed_totals { start <= timed.at }
  }

  var start = readings.first()?.at else timed_totals.first()?.at else return none
  var end = Int(start)
  for reading in readings {
    (start, end) = (min(start, reading.at), max(end, reading.at + 1))
  }

  for timed in timed_totals { (start, end) = (min(start, timed.at), max(end, timed.at)) }

  (start, end)
}

// The reports may be in any order, and may be repeated. `latest_end` is the latest end of any
// meter's reports.
pub fn Meter.new(
  name: Str,
  readings: [Reading],
  timed_totals: [TimedTotal],
  latest_end: Int? = none,
) -> Meter {
  claim if succeeds { result.name == name }
  claim if succeeds {
    every repair in result.repairs {
      repair.decision is :undecided
        and has_its_totals(repair.span, timed_totals)
        and are_as_reported(repair.span.start, repair.span.readings, readings)
    }
  }

  claim if succeeds and in_order(timed_totals) returns ordered {
    every repair in result.repairs { has_its_context(repair.span, ordered) }
  }

  // Each span begins where the one before it ends, and no report is left outside them.
  claim if succeeds {
    every at in 1..result.repairs.size {
      result.repairs[at].span.start == result.repairs[at - 1].span.end()
    }
  }

  claim if succeeds {
    if result.repairs.first() is some(first) and result.repairs.last() is some(last) {
      (every reading in readings { first.span.start <= reading.at < last.span.end() })
        and every timed in timed_totals { first.span.start <= timed.at <= last.span.end() }
    } else {
      readings.is_empty() and every timed in timed_totals { timed.at == timed_totals[0].at }
    }
  }

  // The series ends with its reports, unless those end 24 hours or more before the latest. Then it
  // goes on for just 24 hours, in a last span that's marked as silent.
  claim if succeeds and readings.size + timed_totals.size > 0 {
    is_silent =
      latest_end is some(latest) and reports_end_by(latest - 24 * 4, readings, timed_totals)
    if result.repairs.last() is some(last) {
      last.span.fell_silent == is_silent
        and reports_end_at(
          last.span.end() - if is_silent { 24 * 4 } else { 0 },
          readings,
          timed_totals,
        )
    } else {
      not is_silent
    }
  }

  // It refuses reports just when they contradict each other.
  claim fails == (readings_conflict(readings) or totals_conflict(timed_totals))

  (start, end) = period(readings, timed_totals) else return Meter { name, repairs: [] }
  fell_silent = latest_end is some(latest) and end + silent_day <= latest
  size = Size(end - start + if fell_silent { silent_day } else { 0 })
  spans = cut(start, lay_out(readings, start, size), in_order(timed_totals), fell_silent)
  Meter { name, repairs: spans.map(span => Repair.new(span)) }
}

// Returns the reading for each of `size` quarter-hours from `start`.
fn lay_out(readings: [Reading], start: Quarter, size: Size) -> List<Wh?> {
  claim if succeeds {
    every reading in readings {
      reading.wh is none or result.get(reading.at - start) == some(reading.wh)
    }
  }

  claim if succeeds {
    result.size == size and are_as_reported(start, result, readings)
  }

  claim fails == readings_conflict(readings)

  var laid_out = List<Wh?>.filled(size, none)
  for reading in readings {
    wh = reading.wh else continue
    if laid_out[reading.at - start] is some(earlier) and earlier != wh {
      fail Conflict { at: reading.at, kind: :reading }
    }

    laid_out[reading.at - start] = wh
  }

  laid_out
}

spec fn is_in_time_order(timed_totals: [TimedTotal]) -> Bool {
  every later in 0..timed_totals.size {
    every earlier in 0..later { timed_totals[earlier].at <= timed_totals[later].at }
  }
}

spec fn has_all_but_echoes(kept: [TimedTotal], reported: [TimedTotal]) -> Bool {
  (every timed in kept { reported.has(timed) and not is_echo(timed, reported) })
    and every timed in reported { kept.has(timed) or is_echo(timed, reported) }
}

fn without_echoes(reported: [TimedTotal]) -> List<TimedTotal> {
  claim has_all_but_echoes(result, reported)

  var with_serial = Set<(Quarter, Wh)>()
  for timed in reported {
    if timed.total.serial is not none { with_serial.add((timed.at, timed.total.wh)) }
  }

  reported.filter(timed => {
    timed.total.serial is not none or not with_serial.has((timed.at, timed.total.wh))
  })
}

// When a meter is replaced, both may be read at the same time. The old one's total then comes
// first.
fn in_order(timed_totals: [TimedTotal]) -> List<TimedTotal> {
  claim if succeeds {
    is_in_time_order(result) and has_all_but_echoes(result, timed_totals)
  }

  claim fails == totals_conflict(timed_totals)

  handover.old_meters_first(by_time(timed_totals))
}

// Drops the repeats. Totals that still share a time are different meters', by serial number.
fn by_time(timed_totals: [TimedTotal]) -> List<TimedTotal> {
  claim if succeeds {
    is_in_time_order(result) and has_all_but_echoes(result, timed_totals)
  }

  claim fails == totals_conflict(timed_totals)

  var sorted =
    without_echoes(timed_totals).sorted_by(timed => (timed.at, timed.total.serial else ""))
  sorted.dedup()
  for index in 1..sorted.size {
    invariant every later in 1..index {
      sorted[later - 1].at != sorted[later].at
        or totals.serial_changed(sorted[later - 1].total, sorted[later].total)
    }

    (before, after) = (sorted[index - 1], sorted[index])
    if before.at == after.at and not totals.is_another_meter(before.total, after.total) {
      fail Conflict { at: after.at, kind: :total }
    }
  }

  // Comparing neighbors is enough, since the sort puts one serial number's totals side by side.
  prove every later in 0..sorted.size {
    every earlier in 0..later {
      if sorted[earlier].at == sorted[later].at {
        totals.serial_changed(sorted[earlier].total, sorted[later].total)
      }
    }
  } by {
    prove sorted[earlier + 1].at == sorted[later].at and sorted[later - 1].at == sorted[later].at
    prove totals.serial_changed(sorted[earlier].total, sorted[earlier + 1].total)
    prove totals.serial_changed(sorted[later - 1].total, sorted[later].total)
  }

  sorted
}

// The span has the part of `readings` that's for its own times.
spec fn is_part(span: Span, start: Int, readings: [Wh?]) -> Bool {
  from = span.start - start
  0 <= from <= readings.size - span.readings.size
    and span.readings == readings[from..from + span.readings.size]
}

// The spans follow each other from `start` to `end`.
spec fn run_from(spans: [Span], start: Int, end: Int) -> Bool {
  if spans.is_empty() { return start == end }
  last = spans[spans.size - 1]
  spans[0].start == start and last.start + last.readings.size == end and every at in 1..spans.size {
    spans[at].start == spans[at - 1].start + spans[at - 1].readings.size
  }
}

// Cuts the readings that begin at `start` wherever there's a total.
fn cut(
  start: Quarter,
  readings: [Wh?],
  timed_totals: [TimedTotal],
  fell_silent: Bool,
) -> List<Span> {
  proved require is_in_time_order(timed_totals)
  proved require every timed in timed_totals { start <= timed.at <= start + readings.size }
  claim result.flat_map(span => span.readings) == readings
  claim every span in result {
    has_its_totals(span, timed_totals) and is_part(span, start, readings)
  }

  claim every span in result { has_its_context(span, timed_totals) }
  claim run_from(result, start, start + readings.size)
  claim every span in result { span.fell_silent == (fell_silent and span.closing is none) }

  contexts = neighbors.contexts(timed_totals.map(timed => timed.total))
  var spans = List<Span>(), done: Size = 0, opening: Total? = none
  for index, timed in timed_totals {
    invariant done <= readings.size and spans.flat_map(span => span.readings) == readings[..done]
    invariant run_from(spans, start, start + done)
    invariant if index == 0 {
      done == 0 and opening is none
    } else {
      start + done == timed_totals[index - 1].at and opening == timed_totals[index - 1].total
    }

    part = readings[done..timed.at - start]
    if not part.is_empty() {
      spans.push(Span {
        start: start + done,
        readings: part,
        opening,
        closing: timed.total,
        context: contexts[index],
      })
    }

    (done, opening) = (done + part.size, timed.total)
  }

  if done < readings.size {
    spans.push(Span {
      start: start + done,
      readings: readings[done..],
      opening,
      closing: none,
      fell_silent,
    })
  }

  spans
}
