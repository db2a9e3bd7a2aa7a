// Makes a meter's spans from its reports.
import ./cutting { has_its_context, has_its_totals }
import ./handover
import ./repair { Repair }
import ./reports { Reading, TimedTotal, reports_end_at, reports_end_by }

// A meter is queued once it has been silent for this many quarter-hours, and only those are listed.
const silent_day = 96

// The repairs are in time order, and cover every quarter-hour from the first report to the last.
pub data Meter { name: Text, repairs: List<Repair> }

// The reports may be in any order, and may be repeated. `latest_end` is the latest end of any
// meter's reports.
pub fn Meter.new(
  name: Str,
  readings: [Reading],
  timed_totals: [TimedTotal],
  latest_end: Int? = none,
) -> Meter {
  claim if succeeds { result.name == name }
  claim if succeeds {
    every repair in result.repairs {
      repair.decision is :undecided
        and has_its_totals(repair.span, timed_totals)
        and reports.are_as_reported(repair.span.start, repair.span.readings, readings)
    }
  }

  claim if succeeds and in_order(timed_totals) returns ordered {
    every repair in result.repairs { has_its_context(repair.span, ordered) }
  }

  // Each span begins where the one before it ends, and no report is left outside them.
  claim if succeeds {
    every at in 1..result.repairs.size {
      result.repairs[at].span.start == result.repairs[at - 1].span.end()
    }
  }

  claim if succeeds {
    if result.repairs.first() is some(first) and result.repairs.last() is some(last) {
      (every reading in readings { first.span.start <= reading.at < last.span.end() })
        and every timed in timed_totals { first.span.start <= timed.at <= last.span.end() }
    } else {
      readings.is_empty() and every timed in timed_totals { timed.at == timed_totals[0].at }
    }
  }

  // The series ends with its reports, unless those end 24 hours or more before the latest. Then it
  // goes on for just 24 hours, in a last span that's marked as silent.
  claim if succeeds and readings.size + timed_totals.size > 0 {
    is_silent =
      latest_end is some(latest) and reports_end_by(latest - 24 * 4, readings, timed_totals)
    if result.repairs.last() is some(last) {
      last.span.fell_silent == is_silent
        and reports_end_at(
          last.span.end() - if is_silent { 24 * 4 } else { 0 },
          readings,
          timed_totals,
        )
    } else {
      not is_silent
    }
  }

  // It refuses reports just when they contradict each other.
  claim fails == (reports.readings_conflict(readings) or reports.totals_conflict(timed_totals))

  (start, end) = reports.period(readings, timed_totals) else return Meter { name, repairs: [] }
  fell_silent = latest_end is some(latest) and end + silent_day <= latest
  size = Size(end - start + if fell_silent { silent_day } else { 0 })
  laid_out = reports.lay_out(readings, start, size)
  spans = cutting.cut(start, laid_out, in_order(timed_totals), fell_silent)
  Meter { name, repairs: spans.map(span => Repair.new(span)) }
}

// When a meter is replaced, both may be read at the same time. The old one's total then comes
// first.
fn in_order(timed_totals: [TimedTotal]) -> List<TimedTotal> {
  claim if succeeds {
    reports.is_in_time_order(result) and reports.has_all_but_echoes(result, timed_totals)
  }

  claim fails == reports.totals_conflict(timed_totals)

  handover.old_meters_first(reports.by_time(timed_totals))
}
