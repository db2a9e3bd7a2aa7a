// Cuts one meter's readings into spans at its totals.
import ./neighbors
import ./quarters { Quarter }
import ./reports { TimedTotal, is_in_time_order }
import ./span { Span }
import ./totals { Total, Wh }

// The span's totals are ones that were reported for its start and its end, and none was reported
// in between. It lacks one only if it comes before the first total or after the last.
pub spec fn has_its_totals(span: Span, timed_totals: [TimedTotal]) -> Bool {
  end = span.start + span.readings.size
  (every timed in timed_totals { timed.at <= span.start or end <= timed.at })
    and match span.opening {
      some(total) => any timed in timed_totals { timed.at == span.start and timed.total == total }
      none => every timed in timed_totals { end <= timed.at }
    }
    and match span.closing {
      some(total) => any timed in timed_totals { timed.at == end and timed.total == total }
      none => every timed in timed_totals { timed.at <= span.start }
    }
}

// If the span has two totals, they're consecutive in `ordered`, and are judged among all of those.
pub spec fn has_its_context(span: Span, ordered: [TimedTotal]) -> Bool {
  span.opening is none or span.closing is none or any at in 1..ordered.size {
    ordered[at - 1].at == span.start < ordered[at].at
      and span.opening == ordered[at - 1].total
      and span.closing == ordered[at].total
      and neighbors.describes(span.context, ordered.map(timed => timed.total), at)
  }
}

// The span has the part of `readings` that's for its own times.
spec fn is_part(span: Span, start: Int, readings: [Wh?]) -> Bool {
  from = span.start - start
  0 <= from <= readings.size - span.readings.size
    and span.readings == readings[from..from + span.readings.size]
}

// The spans follow each other from `start` to `end`.
spec fn run_from(spans: [Span], start: Int, end: Int) -> Bool {
  if spans.is_empty() { return start == end }
  last = spans[spans.size - 1]
  spans[0].start == start and last.start + last.readings.size == end and every at in 1..spans.size {
    spans[at].start == spans[at - 1].start + spans[at - 1].readings.size
  }
}

// Cuts the readings that begin at `start` wherever there's a total.
pub fn cut(
  start: Quarter,
  readings: [Wh?],
  timed_totals: [TimedTotal],
  fell_silent: Bool,
) -> List<Span> {
  proved require is_in_time_order(timed_totals)
  proved require every timed in timed_totals { start <= timed.at <= start + readings.size }
  claim result.flat_map(span => span.readings) == readings
  claim every span in result {
    has_its_totals(span, timed_totals) and is_part(span, start, readings)
  }

  claim every span in result { has_its_context(span, timed_totals) }
  claim run_from(result, start, start + readings.size)
  claim every span in result { span.fell_silent == (fell_silent and span.closing is none) }

  contexts = neighbors.contexts(timed_totals.map(timed => timed.total))
  var spans = List<Span>(), done: Size = 0, opening: Total? = none
  for index, timed in timed_totals {
    invariant done <= readings.size and spans.flat_map(span => span.readings) == readings[..done]
    invariant run_from(spans, start, start + done)
    invariant if index == 0 {
      done == 0 and opening is none
    } else {
      start + done == timed_totals[index - 1].at and opening == timed_totals[index - 1].total
    }

    part = readings[done..timed.at - start]
    if not part.is_empty() {
      spans.push(Span {
        start: start + done,
        readings: part,
        opening,
        closing: timed.total,
        context: contexts[index],
      })
    }

    (done, opening) = (done + part.size, timed.total)
  }

  if done < readings.size {
    spans.push(Span {
      start: start + done,
      readings: readings[done..],
      opening,
      closing: none,
      fell_silent,
    })
  }

  spans
}
