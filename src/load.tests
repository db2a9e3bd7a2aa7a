import random
import system { FakeDisk }
import ./meter_generator { Count, Stretch }

with Fs, Disk, FileInfo, FileControl = FakeDisk.new()

const no_totals = "meter,time,total_wh\n"

fn load(readings: [u8], timed_totals: [u8]) -> List<Meter> {
  Fs.files["r.csv"] = copy readings
  Fs.files["t.csv"] = copy timed_totals
  meters("r.csv", "t.csv")
}

fn complaint(readings: Str, timed_totals: Str = no_totals) -> Text {
  _ = load(readings, timed_totals) catch BadInput(bad) { return bad.message }
  "it loaded"
}

test "columns are found by name, and offsets name the same instant" {
  loaded = load(
    "\u{feff}wh,meter,start,other\r\n7,B,2026-03-02T01:00:00+01:00,x\r\n,\"A, 2\",2026-03-02T00:00:00Z,\r\n",
    "meter,time,total_wh,serial\nB,2026-03-02T00:00:00Z,10,S1\nB,2026-03-02T00:30:00Z, 25 ,",
  )
  expect loaded.map(each => each.name) == ["A, 2", "B"]
  expect loaded[0].repairs[0].span.readings == [none]
  span = loaded[1].repairs[0].span
  expect span.readings == [7, none]
  expect span.opening == Total { wh: 10, serial: "S1" } and span.closing == Total { wh: 25 }
}

test "a reading that isn't whole watt-hours is refused, with its line" {
  wh = each("-1", "1.5", "x", "1000000000000", "99999999999999999999999")
  expect complaint("meter,start,wh\n\nA,2026-03-02T00:00:00Z,{wh}\n")
    == "r.csv, line 3: wh must be whole watt-hours, from 0 to twelve digits"
}

test "other mistakes say where they are" {
  expect complaint("") == "r.csv, line 1: there's no column named meter"
  expect complaint("meter,start,kwh\nA,2026-03-02T00:00:00Z,1")
    == "r.csv, line 1: there's no column named wh"
  expect complaint("meter,start,wh\n,2026-03-02T00:00:00Z,1")
    == "r.csv, line 2: meter can't be blank"
  expect complaint("meter,start,wh\nA,1").starts_with("r.csv, line 2: ")
  expect complaint("meter,start,wh\n\"A").starts_with("r.csv, line 2: ")
  expect complaint("meter,start,wh", no_totals + "A,2026-03-02T00:07:00Z,1")
    == "t.csv, line 2: time must be on a quarter-hour"
  expect complaint("meter,start,wh\nA,2026-03-02T00:00:00Z,1\nA,2026-03-02T00:00:00Z,2")
    == "meter A has two different readings for 2026-03-02T00:00:00Z"
}

test "a damaged file is loaded or refused, without a panic" (position: u8, byte: u8) {
  var readings = copy "meter,start,wh\nA,2026-03-02T00:00:00Z,7\n".bytes
  readings[position % readings.size] = byte
  _ = load(readings, no_totals) catch _ { [] }
}

test "an estimate from an earlier export counts as missing" {
  loaded = load(
    "meter,start,wh,quality\nA,2026-03-02T00:00:00Z,7,real\nA,2026-03-02T00:15:00Z,8,estimated\n",
    no_totals,
  )
  expect loaded[0].repairs[0].span.readings == [7, none]
}

test "shuffled rows of several meters, in any offsets, give each meter its own spans" (seed: Int) {
  set_time_limit(120s)
  var rng = random.new(seed)
  everyone = meter_generator.customers(edit rng)
  meter_generator.write_files(edit rng, everyone)
  loaded = meters("r.csv", "t.csv").flat_map(meter => meter.repairs.map(repair => Stretch {
    meter: meter.name,
    from: repair.span.start - meter_generator.instant(0).seconds() / 900,
    readings: repair.span.readings.map(reading => reading.map(wh => Int(wh))),
    opening: repair.span.opening.map(total => Count { wh: total.wh, serial: total.serial }),
    closing: repair.span.closing.map(total => Count { wh: total.wh, serial: total.serial }),
  }))

  expect loaded == meter_generator.stretches_of(everyone).map(gap => gap.unjudged())
}

test "a row marked Estimated isn't a real reading" {
  loaded = load("meter,start,wh,quality\nA,2026-03-02T00:00:00Z,8,Estimated\n", no_totals)
  expect loaded[0].repairs[0].span.readings == [none]
}

test "a column named Serial isn't passed over" {
  replaced = "meter,time,total_wh,Serial\nA,2026-03-02T00:00:00Z,1,X\nA,2026-03-02T00:15:00Z,9000,Y"
  expect complaint("meter,start,wh", replaced)
    == "t.csv, line 1: the column \"Serial\" has to be named serial"
}

// Ways that a spreadsheet or a person might write a word.
fn any_spelling(word: Str) -> Text {
  capitalized = word.first_bytes(1).upper_ascii() + word.last_bytes(word.size - 1)
  each(Text(word), capitalized, word.upper_ascii(), " {word}", "{capitalized} ")
}

test "however a heading or the mark of an estimate is spelled, it's understood or refused" {
  readings =
    "meter,start,wh,quality\nA,2026-03-02T00:00:00Z,7,real\nA,2026-03-02T00:15:00Z,8,estimated"
  counts = "meter,time,total_wh,serial\nA,2026-03-02T00:00:00Z,1,X\nA,2026-03-02T00:30:00Z,90,Y"
  word = each("meter", "start", "wh", "quality", "estimated", "time", "total_wh", "serial")
  spelling = any_spelling(word)
  (other_readings, other_counts) =
    (readings.replace(word, spelling), counts.replace(word, spelling))
  refusal = complaint(other_readings, other_counts)
  if spelling == word or word == "estimated" or refusal == "it loaded" {
    expect load(other_readings, other_counts) == load(readings, counts)
  } else {
    expect refusal.contains("line 1: ") and refusal.ends_with("named {word}")
  }
}

// A file whose line 3 has that number and mark.
fn marked(wh: Str, mark: Str) -> Text {
  "meter,start,wh,quality\nA,2026-03-02T00:00:00Z,7,\nA,2026-03-02T00:15:00Z,{wh},{mark}\n"
}

test "a number that's marked E or missing is refused" {
  mark = each("E", "missing")
  expect complaint(marked("5", mark))
    == "r.csv, line 3: a number's quality must be blank, real or estimated, not \"{mark}\""
}

test "a number is real or an estimate by its mark, however that's spelled" {
  (word, expected): (Str, Wh?) = each((" ", some(5)), ("real", some(5)), ("estimated", none))
  expect load(marked("5", any_spelling(word)), no_totals)[0].repairs[0].span.readings[1] == expected
}

type MarkByte = u8 where '-' <= it <= 'z'

test "any other mark is refused on a number, and is missing on a blank" (
  first: MarkByte,
  rest: List<MarkByte>,
) {
  mark = each("", "real", "estimated") + concat([[first], rest]).utf8_lossy()
  expect load(marked("", mark), no_totals)[0].repairs[0].span.readings == [7, none]
  if mark.lower_ascii() is "real" | "estimated" { return }
  refusal = complaint(marked("5", mark))
  expect refusal.starts_with("r.csv, line 3: ") and refusal.contains("\"{mark}\"")
}

test "readings for Bakery and totals for bakery are refused" {
  expect complaint(
    "meter,start,wh\nBakery,2026-03-02T00:00:00Z,5",
    no_totals + "bakery,2026-03-02T00:00:00Z,100",
  ) == "the meter names \"Bakery\" and \"bakery\" differ only in capitals"
}

test "two names are refused, in either file or both, just if they differ only in A to Z" {
  // Each name has a number, which it shares with its other spellings.
  names: List<(Text, Int)> = [
    ("az", 1),
    ("Az", 1),
    ("aZ", 1),
    ("b", 2),
    ("é", 3),
    ("É", 4),
    ("@", 5),
    ("`", 6),
  ]
  ((one, its_number), (other, other_number)) = (each(names), each(names))
  rows = [one, "Between", other].map(name => "{name},2026-03-02T00:00:00Z,5\n")
  in_readings = each(0..=3)
  refusal = complaint(
    "meter,start,wh\n" + rows[..in_readings].join(""),
    no_totals + rows[in_readings..].join(""),
  )
  if one != other and its_number == other_number {
    expect refusal.contains("\"{one}\"") and refusal.contains("\"{other}\"")
  } else {
    expect refusal == "it loaded"
  }
}

test "a meter falls silent whether it has only readings or only one total" {
  loaded = load(
    "meter,start,wh\nA,2099-12-30T23:45:00Z,7",
    no_totals + "B,2099-12-31T00:00:00Z,100\nC,2100-01-01T00:00:00Z,100",
  )
  spans =
    loaded.map(one => one.repairs.map(repair => (repair.span.readings.size, repair.span.problem())))
  expect spans == [[(97, :fell_silent)], [(96, :fell_silent)], []]
}
