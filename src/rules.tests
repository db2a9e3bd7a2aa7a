// Takes generated files through the loader, the keys and the export, and checks the exported text
// against the rules in NOTES.md, with arithmetic of its own.
import csv
import io
import system { FakeDisk }
import zone
import ./fixtures { monday }
import ./headless { Headless }
import ./load

with Fs, Disk, FileInfo, FileControl = FakeDisk.new()

type Usage = Int where 0 <= it <= 9
type Count = Int where 0 <= it <= 99
type TotalReport = absent | right | too_high | too_low

// What really happened in a quarter-hour, and what was reported at its end.
type Step { used: Usage, is_reported: Bool, total: TotalReport }

table Action | keys: Str {
  accept     | "\r"
  flat       | "f\r"
  shaped     | "s\r"
  rollover   | "r\r"
  replaced   | "m\x15105\r\x150\r\r"  // Ctrl-U clears what was typed the last time.
  visit      | "v\r"
  undo       | "u"
  next       | "n"
}

data Row { start: Text, wh: Int?, quality: Text, explanation: Text, state: Text }
Row is csv.Csv

fn time(step: Int) -> Text { zone.format("%FT%T+00:00", monday + 15m * step) }

// Returns each total of a two-digit counter, with the number of steps before it.
fn totals_of(first: Count, steps: [Step]) -> List<(Int, Int)> {
  var reported: List<(Int, Int)> = [(0, first)], counter = Int(first)
  for index, step in steps {
    counter += step.used
    error = match step.total {
      :absent => continue
      :right => 0
      :too_high => 3
      :too_low => -3
    }

    reported.push((index + 1, (counter + error).floor_mod(100)))
  }

  reported
}

fn write_inputs(steps: [Step], totals: [(Int, Int)]) {
  var readings_text = "meter,start,wh\n", totals_text = "meter,time,total_wh\n"
  for index, step in steps {
    readings_text.add("M,{time(index)},{if step.is_reported { "{step.used}" } else { "" }}\n")
  }

  for (at, wh) in totals { totals_text.add("M,{time(at)},{wh}\n") }
  io.save("r.csv", readings_text)
  io.save("t.csv", totals_text)
}

// Starts the program, types the keys and exports.
fn session_with(actions: [Action]) -> List<Row> {
  var program = Headless.start(load.meters("r.csv", "t.csv"), (40, 12))
  expect program.app.changed.size == 0

  // Escape closes a form that refused its totals.
  for keys in actions.flat_map(action => [action.keys, "\x1b"]) + ["e"] { _ = program.press(keys) }

  csv.decode<Row>(io.read_text("work/series.csv"), ',')
}

fn check_span(rows: [Row], opening: Int, closing: Int) {
  difference = match rows[0].explanation {
    "rolled over" => 10.pow("{opening}".size) - opening + closing
    "meter replaced" => 105 - opening + closing
    else => closing - opening
  }

  if rows[0].explanation != "" { expect closing < opening }
  if rows.any(row => row.quality == "estimated") or rows[0].state is "sound" | "explained" {
    expect rows.all(row => row.wh is some(wh) and wh >= 0)
    expect rows.sum(row => row.wh else 0) == difference
  }

  if rows.filter(row => row.quality == "real").sum(row => row.wh else 0) > difference {
    expect rows.all(row => row.quality != "estimated" and row.state is "investigating" | "visit")
    expect io.read_text("work/referrals.csv").contains("M,{rows[0].start},")
  }
}

test "whatever is typed, the export keeps the rules, and is the same after a restart" (
  first: Count,
  steps: List<Step>,
  actions: List<Action>,
) {
  set_time_limit(120s)
  totals = totals_of(first, steps)
  write_inputs(steps, totals)
  rows = session_with(actions)
  expect session_with([]) == rows

  expect rows.size == steps.size
  for index, step in steps {
    expect rows[index].start == time(index) and (rows[index].quality == "real") == step.is_reported
    if step.is_reported { expect rows[index].wh == step.used }
    expect (rows[index].wh is none) == (rows[index].quality == "missing")
  }

  for index in 1..totals.size {
    ((from, opening), (to, closing)) = (totals[index - 1], totals[index])
    check_span(rows[from..to], opening, closing)
  }

  expect rows[totals[totals.size - 1].0..].all(row => row.quality != "estimated")
  if actions.is_empty() { expect rows.all(row => row.quality != "estimated") }
}
