// Meters whose reports end a day or more before the others'.
import server/scenarios
import /src/fixtures { monday }
import /src/main { with_inputs }
import ./helpers/analyst { session }
import ./helpers/inputs { Inputs, hours, oak, tuesday, write }
import ./helpers/outputs { estimates, exported, referred, series }

const next_monday = monday + 7 * 24h

fn complete_hour() -> Inputs { hours(["100", "120"], complete_hour: 0) }

test "a meter that has been silent for a day is queued, and its visit lasts" with scenarios {
  a_day_behind = complete_hour().with_reading("N", tuesday + 45m, 5)
  with_inputs(a_day_behind, () => {
    shown = session("")
    expect shown.contains("1 waiting") and shown.contains("96 fell silent")

    _ = session("v\r")
    expect referred() == ["visit: fell silent"]
    rows = series().filter(row => row.meter == "M")
    expect rows.map(row => row.quality)
      == List<Text>.filled(4, "real") + List<Text>.filled(96, "missing")
    expect rows[99].start == "2026-03-03T00:45:00+00:00"

    write(a_day_behind.with_reading("N", next_monday, 5))
    expect not session("").contains("The data has changed")
    expect series().filter(row => row.meter == "M") == rows
    expect referred() == ["visit: fell silent"]
  })
}

test "a meter that has been silent for less than a day isn't queued" with scenarios {
  with_inputs(complete_hour().with_reading("N", tuesday + 30m, 5), () => {
    expect session("").contains("There are no gaps in 2 meters")
  })
}

test "a waiting gap is to be decided again once its meter falls silent" with scenarios {
  waiting = complete_hour().with_reading("M", monday + 75m, 5)
  with_inputs(waiting, () => {
    _ = session("v\r")

    write(waiting.with_reading("N", next_monday, 5))
    shown = session("")
    expect shown.contains("The data has changed for 1 gap ") and shown.contains("97 fell silent")
  })
}

test "an export with real, estimated and silent rows loads again" with scenarios {
  with_inputs(hours(["100", "120"]).with_reading("N", tuesday + 45m, 5), () => {
    expect session("\r").contains("fell silent") and estimates() == [5, 5]
    first_export = exported("series.csv")

    scenarios.write_file("r.csv", first_export)
    _ = session("")
    expect exported("series.csv") == first_export
  })
}

test "a meter that's still behind gets a second silent day when its export is loaded"
    with scenarios {
  late_on_friday = monday + 5 * 24h - 15m
  with_inputs(oak().with_reading("Pine", late_on_friday, 10), () => {
    _ = session("")
    expect series().count(row => row.meter == "Oak") == 288

    scenarios.write_file("r.csv", exported("series.csv"))
    expect session("").contains("192 fell silent")
    expect series().count(row => row.meter == "Oak") == 384
  })
}
