// Reads the two CSV files. A bad row stops the load, since skipping it would drop a real reading.
import csv
import io
import zone
import ./export
import ./meter { Meter }
import ./quarters { Quarter }
import ./reports { Reading, TimedTotal }
import ./totals { Total, Wh }

pub data BadInput { message: Text }

type BadRow { message: Text }

type Columns { required: List<Text>, optional: Text }

const reading_columns = Columns { required: ["meter", "start", "wh"], optional: "quality" }
const total_columns = Columns { required: ["meter", "time", "total_wh"], optional: "serial" }

type Reports { readings: List<Reading> = [], totals: List<TimedTotal> = [] }

fn Reports.end(self) -> Int? { (try reports.period(@readings, @totals)).1 }

// Returns the meters in order of name.
pub fn meters(readings_file: Path, totals_file: Path) -> List<Meter> {
  var by_meter = Map<Text, Reports>()
  each_row(readings_file, reading_columns, row => {
    by_meter.get_or_insert(meter_name(row), Reports {}).readings.push(read_reading(row))
  })

  each_row(totals_file, total_columns, row => {
    by_meter.get_or_insert(meter_name(row), Reports {}).totals.push(read_total(row))
  })

  names = by_meter.keys().sorted()
  check_capitals(names)
  latest_end = by_meter.filter_map((_, reports) => reports.end()).max()
  names.map(name => {
    reports = by_meter.swap_remove(name) else panic("that's one of the keys")
    Meter.new(name, reports.readings, reports.totals, latest_end) catch conflict {
      at = zone.format("%FT%TZ", quarters.moment(conflict.at))
      fail BadInput { message: "meter {name} has two different {conflict.kind.name}s for {at}" }
    }
  })
}

// If one meter were loaded under two spellings, a fill could count its consumption twice.
fn check_capitals(names: [Text]) {
  var spellings = Map<Text, Text>()
  for name in names {
    first = spellings.get_or_insert(name.lower_ascii(), name)
    if first != name {
      fail BadInput {
        message: "the meter names \"{first}\" and \"{name}\" differ only in capitals",
      }
    }
  }
}

fn each_row(path: Path, columns: Columns, handle: fn(csv.LineReader) fails BadRow) {
  var rows = csv.named_line_reader(',')
  io.reader(path).each_line(line => use_result(rows.add_line(line), rows, path, columns, handle))
  use_result(rows.end(), rows, path, columns, handle)
  check_header(rows, path, columns)
}

fn use_result(
  outcome: csv.LineResult,
  rows: csv.LineReader,
  path: Path,
  columns: Columns,
  handle: fn(csv.LineReader) fails BadRow,
) {
  match outcome {
    :need_input => {}
    :invalid(kind) => fail bad_line(path, rows.error_line(), "{kind.message()}")
    :row => handle(rows) catch bad {
      check_header(rows, path, columns)
      fail bad_line(path, rows.line, bad.message)
    }
  }
}

fn check_header(rows: csv.LineReader, path: Path, columns: Columns) {
  if columns.required.first_where(column => not rows.names.has(column)) is some(absent) {
    fail bad_line(path, 1, "there's no column named {absent}")
  }

  // Other columns are ignored, so a slip in this one's name would silently lose what's in it.
  for name in rows.names {
    if name != columns.optional and name.trim().equals_no_case_ascii(columns.optional) {
      fail bad_line(path, 1, "the column \"{name}\" has to be named {columns.optional}")
    }
  }
}

fn bad_line(path: Path, line: Int, message: Str) -> BadInput {
  BadInput { message: "{path.display()}, line {line}: {message}" }
}

fn cell(row: csv.LineReader, column: Str) -> Str {
  (row.get(column) else fail BadRow { message: "{column} is missing" }).trim()
}

fn meter_name(row: csv.LineReader) -> Str {
  name = cell(row, "meter")
  if name.is_empty() { fail BadRow { message: "meter can't be blank" } }
  name
}

fn quarter(row: csv.LineReader, column: Str) -> Quarter {
  text = cell(row, column)
  quarters.parse(text) catch bad { fail BadRow { message: "{column} {bad.message}" } }
}

fn watt_hours(row: csv.LineReader, column: Str) -> Wh {
  totals.parse_wh(cell(row, column))
    else fail BadRow { message: "{column} must be whole watt-hours, from 0 to twelve digits" }
}

fn read_reading(row: csv.LineReader) -> Reading {
  at = quarter(row, "start")

  // If an earlier export is loaded, its estimates mustn't pass for real readings.
  mark = (row.get("quality") else "").trim()
  is_estimate = mark.equals_no_case_ascii(export.estimated)
  if is_estimate or cell(row, "wh").is_empty() { return Reading { at, wh: none } }
  if not mark.is_empty() and not mark.equals_no_case_ascii(export.real) {
    fail BadRow { message: "a number's quality must be blank, real or estimated, not \"{mark}\"" }
  }

  Reading { at, wh: watt_hours(row, "wh") }
}

fn read_total(row: csv.LineReader) -> TimedTotal {
  var total = Total { wh: watt_hours(row, "total_wh") }
  if row.get("serial") is some(serial) and not serial.is_blank() { total.serial = serial.trim() }
  TimedTotal { at: quarter(row, "time"), total }
}
