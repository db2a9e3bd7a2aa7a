// Puts one meter's readings and totals in time order, and refuses those that contradict each other.
import ./quarters { Quarter }
import ./totals { Total, Wh }

// What was used in the quarter-hour that begins `at`. It's none if the file lists it as missing.
pub data Reading { at: Quarter, wh: Wh? }

pub data TimedTotal { at: Quarter, total: Total }

// The files give two values for one time. Choosing either would drop a real one.
pub data Conflict { at: Quarter, kind: ReportKind }
pub type ReportKind = reading | total

pub spec fn reports_end_by(end: Int, readings: [Reading], timed_totals: [TimedTotal]) -> Bool {
  (every reading in readings { reading.at < end })
    and every timed in timed_totals { timed.at <= end }
}

pub spec fn reports_end_at(end: Int, readings: [Reading], timed_totals: [TimedTotal]) -> Bool {
  reports_end_by(end, readings, timed_totals)
    and not reports_end_by(end - 1, readings, timed_totals)
}

// Returns when the first report starts and the last one ends, or none if there are no reports.
pub fn period(readings: [Reading], timed_totals: [TimedTotal]) -> (Quarter, Int)? {
  claim (result is none) == (readings.is_empty() and timed_totals.is_empty())
  claim if result is some((start, end)) {
    start <= end
      and reports_end_at(end, readings, timed_totals)
      and (every reading in readings { start <= reading.at })
      and every timed in timed_totals { start <= timed.at }
  }

  var start = readings.first()?.at else timed_totals.first()?.at else return none
  var end = Int(start)
  for reading in readings {
    (start, end) = (min(start, reading.at), max(end, reading.at + 1))
  }

  for timed in timed_totals { (start, end) = (min(start, timed.at), max(end, timed.at)) }

  (start, end)
}

// Each value from `start` on is the reading that was reported for its time, or none if none was.
pub spec fn are_as_reported(start: Int, values: [Wh?], readings: [Reading]) -> Bool {
  (every reading in readings {
    if reading.wh is not none and start <= reading.at < start + values.size {
      values[reading.at - start] == reading.wh
    }
  })
    and every offset, value in values {
      value is none
        or any reading in readings { reading.at == start + offset and reading.wh == value }
    }
}

pub spec fn readings_conflict(readings: [Reading]) -> Bool {
  any a in readings {
    any b in readings {
      a.at == b.at and a.wh is not none and b.wh is not none and a.wh != b.wh
    }
  }
}

// Returns the reading for each of `size` quarter-hours from `start`.
pub fn lay_out(readings: [Reading], start: Quarter, size: Size) -> List<Wh?> {
  claim if succeeds {
    every reading in readings {
      reading.wh is none or result.get(reading.at - start) == some(reading.wh)
    }
  }

  claim if succeeds {
    result.size == size and are_as_reported(start, result, readings)
  }

  claim fails == readings_conflict(readings)

  var laid_out = List<Wh?>.filled(size, none)
  for reading in readings {
    wh = reading.wh else continue
    if laid_out[reading.at - start] is some(earlier) and earlier != wh {
      fail Conflict { at: reading.at, kind: :reading }
    }

    laid_out[reading.at - start] = wh
  }

  laid_out
}

// It says nothing new, since another row has the same time and count, and a serial number too.
spec fn is_echo(timed: TimedTotal, timed_totals: [TimedTotal]) -> Bool {
  timed.total.serial is none and any other in timed_totals {
    other.at == timed.at and other.total.wh == timed.total.wh and other.total.serial is not none
  }
}

pub spec fn has_all_but_echoes(kept: [TimedTotal], reported: [TimedTotal]) -> Bool {
  (every timed in kept { reported.has(timed) and not is_echo(timed, reported) })
    and every timed in reported { kept.has(timed) or is_echo(timed, reported) }
}

fn without_echoes(reported: [TimedTotal]) -> List<TimedTotal> {
  claim has_all_but_echoes(result, reported)

  var with_serial = Set<(Quarter, Wh)>()
  for timed in reported {
    if timed.total.serial is not none { with_serial.add((timed.at, timed.total.wh)) }
  }

  reported.filter(timed => {
    timed.total.serial is not none or not with_serial.has((timed.at, timed.total.wh))
  })
}

pub spec fn totals_conflict(timed_totals: [TimedTotal]) -> Bool {
  any a in timed_totals {
    any b in timed_totals {
      a.at == b.at
        and a.total.wh != b.total.wh
        and not totals.serial_changed(a.total, b.total)
        and not is_echo(a, timed_totals)
        and not is_echo(b, timed_totals)
    }
  }
}

pub spec fn is_in_time_order(timed_totals: [TimedTotal]) -> Bool {
  every later in 0..timed_totals.size {
    every earlier in 0..later { timed_totals[earlier].at <= timed_totals[later].at }
  }
}

// Drops the repeats. Totals that still share a time are different meters', by serial number.
pub fn by_time(timed_totals: [TimedTotal]) -> List<TimedTotal> {
  claim if succeeds {
    is_in_time_order(result) and has_all_but_echoes(result, timed_totals)
  }

  claim fails == totals_conflict(timed_totals)

  var sorted =
    without_echoes(timed_totals).sorted_by(timed => (timed.at, timed.total.serial else ""))
  sorted.dedup()
  for index in 1..sorted.size {
    invariant every later in 1..index {
      sorted[later - 1].at != sorted[later].at
        or totals.serial_changed(sorted[later - 1].total, sorted[later].total)
    }

    (before, after) = (sorted[index - 1], sorted[index])
    if before.at == after.at and not totals.is_another_meter(before.total, after.total) {
      fail Conflict { at: after.at, kind: :total }
    }
  }

  // Comparing neighbors is enough, since the sort puts one serial number's totals side by side.
  prove every later in 0..sorted.size {
    every earlier in 0..later {
      if sorted[earlier].at == sorted[later].at {
        totals.serial_changed(sorted[earlier].total, sorted[later].total)
      }
    }
  } by {
    prove sorted[earlier + 1].at == sorted[later].at and sorted[later - 1].at == sorted[later].at
    prove totals.serial_changed(sorted[earlier].total, sorted[earlier + 1].total)
    prove totals.serial_changed(sorted[later - 1].total, sorted[later].total)
  }

  sorted
}
