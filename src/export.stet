// Writes the repaired series, and the list of gaps that someone has to look into.
import csv
import io
import zone { Zone }
import ./meter { Meter }
import ./quarters
import ./repair { Repair, State, Value }
import ./totals { Explanation, Total }

pub const series_name = "series.csv"
pub const referrals_name = "referrals.csv"

const series_header = "meter,start,wh,quality,method,explanation,state,decided\n"

// The marks on every real reading and every estimate.
pub const real = "real"
pub const estimated = "estimated"

table quality(value: Value) -> Str {
  :real(_)     => real
  :estimate(_) => estimated
  :missing     => "missing"
}

table explanation_name(explanation: Explanation) -> Str {
  :as_read        => ""
  :rolled_over    => "rolled over"
  :replaced(_, _) => "meter replaced"
}

table referral(state: State) -> Str? {
  :investigating => "investigate"
  :visit         => "visit"
  :sound or :open or :waiting or :filled or :explained => none
}

pub fn save(folder: Path, meters: [Meter], local: Zone) {
  io.save("{folder}/{referrals_name}", referrals(meters, local))
  io.save_with("{folder}/{series_name}", add => {
    _ = write_series(meters, local, text => add(text))
  })
}

fn timestamp(quarter: Int, local: Zone) -> Text {
  local.format("%FT%T%:z", quarters.moment(quarter))
}

// The cells that are the same in each of a span's rows.
data Labels { meter: Text, method: Text, explanation: Text, state: Text, decided: Text }

// The line of series.csv for a value in that quarter-hour.
spec fn series_line(labels: Labels, quarter: Int, value: Value, local: Zone) -> [u8] {
  opaque
  if not Int.min_value() <= quarter <= Int.max_value() { return [] }  // Code's Ints always fit.
  Labels { meter, method, explanation, state, decided } = labels
  start = local.format("%FT%T%:z", quarters.moment(quarter))
  cells: [Text] = match value {
    :real(wh) => [meter, start, "{wh}", "real", "", explanation, state, decided]
    :estimate(wh) => [meter, start, "{wh}", "estimated", method, explanation, state, decided]
    :missing => [meter, start, "", "missing", "", explanation, state, decided]
  }

  csv.format_row(cells, 8, ',') + "\n"
}

// The lines for values that are a quarter-hour apart.
spec fn series_lines(labels: Labels, start: Int, values: [Value], local: Zone) -> [u8] {
  last = values.last() else return []
  earlier = values[..values.size - 1]
  series_lines(labels, start, earlier, local)
    + series_line(labels, start + earlier.size, last, local)
}

spec fn meter_lines(meter_name: Text, repairs: [Repair], local: Zone) -> [u8] {
  repairs.flat_map(repair => span_text(meter_name, repair, local))
}

// Passes the file to `add` a piece at a time, since it's as large as the input. For proofs, it
// returns all that it passed.
fn write_series<E>(meters: [Meter], local: Zone, add: fn(Str) fails E) -> ProofOnly<List<u8>> {
  claim if succeeds {
    result
      == series_header + meters.flat_map(meter => meter_lines(meter.name, meter.repairs, local))
  }

  var written: ProofOnly<List<u8>> = proof_only([])
  pass_on(series_header, edit written, add)
  for meter_index, meter in meters {
    invariant written
      == series_header
        + meters[..meter_index].flat_map(done => meter_lines(done.name, done.repairs, local))

    spec earlier = written
    for index, repair in meter.repairs {
      invariant written == earlier + meter_lines(meter.name, meter.repairs[..index], local)

      pass_on(span_text(meter.name, repair, local), edit written, add)
    }
  }

  written
}

fn pass_on<E>(text: Str, edit written: ProofOnly<List<u8>>, add: fn(Str) fails E) {
  add(text)
  written = proof_only(written + text.bytes)
}

fn decided_by(repair: Repair) -> Str {
  if repair.decision is :undecided { return "" }
  if repair.batch is none { "hand" } else { "batch" }
}

fn labels_of(meter_name: Str, repair: Repair) -> Labels {
  claim result.meter == meter_name and result.state == repair.state().name
  claim (result.decided == "") == (repair.decision is :undecided)
  claim if repair.decision is not :undecided {
    result.decided == if repair.batch is not none { "batch" } else { "hand" }
  }

  (method, explanation) = match repair.decision {
    :fill(fill) => (fill.method.name, explanation_name(fill.explanation))
    :undecided | :visit => ("", "")
  }

  Labels {
    meter: meter_name,
    method,
    explanation,
    state: repair.state().name,
    decided: decided_by(repair),
  }
}

fn span_text(meter_name: Str, repair: Repair, local: Zone) -> Text {
  claim result
    == series_lines(labels_of(meter_name, repair), repair.span.start, repair.series(), local)

  labels = labels_of(meter_name, repair)
  values = repair.series()
  var out = csv.Writer.for_programs(',', line_ending: :lf)
  for offset, value in values {
    invariant out.pending_text() == series_lines(labels, repair.span.start, values[..offset], local)

    write_value(edit out, labels, repair.span.start + offset, value, local)
  }

  out.take_text()
}

spec fn is_plain_csv(out: csv.Writer) -> Bool {
  not out.escapes_formulas() and out.separator_byte() == ',' and out.row_ending() == :lf
}

fn write_value(edit out: csv.Writer, labels: Labels, quarter: Int, value: Value, local: Zone) {
  proved require is_plain_csv(out)
  claim is_plain_csv(out)
  claim out.pending_text() == (old out).pending_text() + series_line(labels, quarter, value, local)

  out.write_row([
    labels.meter,
    timestamp(quarter, local),
    if value is :missing { "" } else { "{value.wh()}" },
    quality(value),
    if value is :estimate(_) { labels.method } else { "" },
    labels.explanation,
    labels.state,
    labels.decided,
  ])
}

fn total_cell(total: Total?) -> Text {
  if total is some(known) { "{known.wh}" } else { "" }
}

fn referrals(meters: [Meter], local: Zone) -> Text {
  var out = csv.Writer.for_people(',', line_ending: :lf)
  out.write_row([
    "meter", "from", "to", "action", "problem", "missing", "opening_wh", "closing_wh", "real_wh",
  ])
  for meter in meters {
    for repair in meter.repairs {
      action = referral(repair.state()) else continue
      span = repair.span
      problem = span.problem() else panic("only a span with a problem is referred")
      out.write_row([
        meter.name,
        timestamp(span.start, local),
        timestamp(span.end(), local),
        action,
        problem.title,
        "{span.missing()}",
        total_cell(span.opening),
        total_cell(span.closing),
        "{span.measured()}",
      ])
    }
  }

  out.take_text()
}
