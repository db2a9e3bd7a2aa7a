// The readings and totals that the scenes load, and the one place that writes them as CSV.
import server/scenarios
import /src/fixtures { monday }

pub const tuesday = monday + 24h
pub const wednesday = monday + 48h

// The version before commit ffb2f1f saved this. It judged each span by its own two totals, and not
// by the nearest serial numbers. The file has a replacement, two fills and a visit.
pub const decisions_before_nearest_serials: [u8] = embed "../../golden/before_nearest_serials.json"

// The version before commit f53f81c, which had no batches, saved this for a flat fill of Ash.
pub const decisions_before_batches: [u8] = embed "../../golden/before_batches.json"

pub data Reading { meter: Text, start: Moment, wh: Int }
pub data Total { meter: Text, time: Moment, wh: Int, serial: Text = "" }
pub data Inputs { readings: List<Reading> = [], totals: List<Total> = [] }

pub fn Inputs.readings_csv(self) -> Text {
  "meter,start,wh\n" + @readings.map(row => "{row.meter},{row.start},{row.wh}\n").join("")
}

// The optional column is left out unless a total needs it.
pub fn Inputs.totals_csv(self) -> Text {
  has_serials = @totals.any(row => row.serial != "")
  var text: Text = if has_serials {
    "meter,time,total_wh,serial\n"
  } else {
    "meter,time,total_wh\n"
  }

  for row in @totals {
    text.add("{row.meter},{row.time},{row.wh}")
    text.add(if has_serials { ",{row.serial}\n" } else { "\n" })
  }

  text
}

// Replaces both files, as a later download would.
pub fn write(inputs: Inputs) {
  scenarios.write_file("r.csv", inputs.readings_csv())
  scenarios.write_file("t.csv", inputs.totals_csv())
}

pub fn Inputs.plus(self, other: Inputs) -> Inputs {
  Inputs { readings: @readings + other.readings, totals: @totals + other.totals }
}

pub fn Inputs.without_reading(self, meter: Str, start: Moment) -> Inputs {
  Inputs { ..self, readings: @readings.filter(row => row.meter != meter or row.start != start) }
}

// It takes the place of any reading that the meter has for that time.
pub fn Inputs.with_reading(self, meter: Str, start: Moment, wh: Int) -> Inputs {
  @without_reading(meter, start).plus(Inputs { readings: [Reading { meter, start, wh }] })
}

pub fn Inputs.with_total(self, meter: Str, time: Moment, wh: Int, serial: Str = "") -> Inputs {
  @plus(Inputs { totals: [Total { meter, time, wh, serial }] })
}

pub fn Inputs.without_meters(self, names: [Text]) -> Inputs {
  Inputs {
    readings: @readings.filter(row => not names.has(row.meter)),
    totals: @totals.filter(row => not names.has(row.meter)),
  }
}

fn Inputs.since(self, time: Moment) -> Inputs {
  Inputs {
    readings: @readings.filter(row => row.start >= time),
    totals: @totals.filter(row => row.time >= time),
  }
}

// A has 5 Wh left for two missing readings, and B would need -1 Wh for one.
pub fn a_and_b() -> Inputs {
  Inputs {}.with_reading("A", monday, 10)
    .with_total("A", monday, 100)
    .with_total("A", monday + 45m, 115)
    .with_reading("B", monday, 10)
    .with_total("B", monday, 100)
    .with_total("B", monday + 30m, 109)
}

// Gives meter M a total for each of Monday's first hours, such as "100", or "100 A" with a serial
// number. Each hour's readings are 5, missing, 5, missing, but four 5s in `complete_hour`.
pub fn hours(counts: [Str], complete_hour: Int? = none) -> Inputs {
  var inputs = Inputs {}
  for hour, count in counts {
    (digits, serial) = count.cut(' ')
    wh = digits.to_int() else panic("a count begins with a number")
    inputs.totals.push(Total { meter: "M", time: monday + 1h * hour, wh, serial: serial else "" })
  }

  for at in 0..(counts.size - 1) * 4 {
    if at % 2 == 0 or at / 4 == complete_hour {
      inputs.readings.push(Reading { meter: "M", start: monday + 15m * at, wh: 5 })
    }
  }

  inputs
}

// A meter with a total at each of three midnights, which misses Tuesday's first readings. The rest
// are 10, but for Monday's first four.
fn two_days(meter: Str, first_four: [Int; 4], missing: Int, counts: [Int; 3]) -> Inputs {
  var inputs = Inputs {}
  for at in 0..2 * 96 {
    if 96 <= at < 96 + missing { continue }
    inputs.readings.push(Reading {
      meter,
      start: monday + 15m * at,
      wh: first_four.get(at) else 10,
    })
  }

  for day, wh in counts {
    inputs.totals.push(Total { meter, time: monday + 24h * day, wh })
  }

  inputs
}

// The defaults leave 200 Wh for Tuesday's first four, whose shaped fill is 20, 40, 60 and 80.
pub fn oak(
  first_four: [Int; 4] = [10, 20, 30, 40],
  counts: [Int; 3] = [1000, 2020, 3140],
  meter: Str = "Oak",
) -> Inputs {
  two_days(meter, first_four, 4, counts)
}

fn tree(meter: Str, missing: Int, last_total: Int) -> Inputs {
  two_days(meter, [10, 30, 10, 10], missing, [1000, 1980, last_total])
}

// Ash, Birch and Dash are routine, and a batch leaves out each of the others for its own reason.
pub fn grove(ash_total: Int = 3000) -> Inputs {
  tree("Ash", 2, ash_total)
    .plus(tree("Birch", 8, 2960))
    .plus(tree("Cedar", 9, 2960))               // too long
    .plus(tree("Dash", 2, 3040))                // just three times the usual
    .plus(tree("Elm", 2, 3041))                 // unusual
    .plus(tree("Fir", 2, 2960).since(tuesday))  // no usual
    .plus(tree("Gum", 2, 2919))                 // under investigation
}
