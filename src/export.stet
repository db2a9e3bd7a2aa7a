// Writes the repaired series, and the list of gaps that someone has to look into.
import csv
import io
import zone { Zone }
import ./meter { Meter }
import ./quarters
import ./repair { Repair, State, Value }
import ./totals { Explanation, Total }

pub const series_name = "series.csv"
pub const referrals_name = "referrals.csv"

// The mark on every estimate.
pub const estimated = "estimated"

table quality(value: Value) -> Str {
  :real(_)     => "real"
  :estimate(_) => estimated
  :missing     => "missing"
}

table explanation_name(explanation: Explanation) -> Str {
  :as_read        => ""
  :rolled_over    => "rolled over"
  :replaced(_, _) => "meter replaced"
}

table referral(state: State) -> Str? {
  :investigating => "investigate"
  :visit         => "visit"
  :sound or :open or :waiting or :filled or :explained => none
}

pub fn save(folder: Path, meters: [Meter], local: Zone) {
  io.save("{folder}/{referrals_name}", referrals(meters, local))
  io.save_with("{folder}/{series_name}", add => write_series(meters, local, text => add(text)))
}

fn timestamp(quarter: Int, local: Zone) -> Text {
  local.format("%FT%T%:z", quarters.moment(quarter))
}

// Passes the file to `add` a piece at a time, since it's as large as the input.
fn write_series<E>(meters: [Meter], local: Zone, add: fn(Str) fails E) {
  var out = csv.Writer.for_programs(',', line_ending: :lf)
  out.write_row(["meter", "start", "wh", "quality", "method", "explanation", "state"])
  add(out.take_text())
  for meter in meters {
    for repair in meter.repairs {
      write_span(edit out, meter.name, repair, local)
      add(out.take_text())
    }
  }
}

fn write_span(edit out: csv.Writer, meter_name: Str, repair: Repair, local: Zone) {
  state = repair.state()
  (method, explanation) = match repair.decision {
    :fill(fill) => (fill.method.name, explanation_name(fill.explanation))
    :undecided | :visit => ("", "")
  }

  for offset, value in repair.series() {
    out.write_cell(meter_name)
    out.write_cell(timestamp(repair.span.start + offset, local))
    out.write_cell(if value is :missing { "" } else { "{value.wh()}" })
    out.write_cell(quality(value))
    out.write_cell(if value is :estimate(_) { method } else { "" })
    out.write_cell(explanation)
    out.write_cell(state.name)
    out.end_row()
  }
}

fn total_cell(total: Total?) -> Text {
  if total is some(known) { "{known.wh}" } else { "" }
}

fn referrals(meters: [Meter], local: Zone) -> Text {
  var out = csv.Writer.for_people(',', line_ending: :lf)
  out.write_row([
    "meter", "from", "to", "action", "problem", "missing", "opening_wh", "closing_wh", "real_wh",
  ])
  for meter in meters {
    for repair in meter.repairs {
      action = referral(repair.state()) else continue
      span = repair.span
      problem = span.problem() else panic("only a span with a problem is referred")
      out.write_row([
        meter.name,
        timestamp(span.start, local),
        timestamp(span.end(), local),
        action,
        problem.title,
        "{span.missing()}",
        total_cell(span.opening),
        total_cell(span.closing),
        "{span.measured()}",
      ])
    }
  }

  out.take_text()
}
