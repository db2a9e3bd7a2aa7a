// Meters that are replaced, with serial numbers that are given or blank.
import server/scenarios
import /src/fixtures { monday }
import /src/main { with_inputs }
import ./helpers/analyst { session }
import ./helpers/inputs {
  Inputs, Total, decisions_before_nearest_serials, hours, oak, tuesday, wednesday, write,
}
import ./helpers/outputs { decided, estimates, on_the_hour, referred, state_by_hour }

const first_total = Total { meter: "Oak", time: monday, wh: 1000, serial: "A" }
const last_total = Total { meter: "Oak", time: wednesday, wh: 3100 }

// B stands in for Oak's meter A for the last hour of Monday, and both are read at each change.
fn stand_in(first_count: Int) -> List<Total> {
  [
    Total { meter: "Oak", time: monday + 23h, wh: 1980, serial: "A" },
    Total { meter: "Oak", time: monday + 23h, wh: first_count, serial: "B" },
    Total { meter: "Oak", time: tuesday, wh: first_count + 40, serial: "B" },
    Total { meter: "Oak", time: tuesday, wh: 1980, serial: "A" },
  ]
}

test "a blank serial number doesn't hide a new meter" with scenarios {
  with_inputs(hours(["100 A", "9000", "9020 B"]), () => {
    _ = session("")
    expect referred() == ["investigate: serial changed", "investigate: serial changed"]
    _ = session("f\rnf\r")
    expect estimates() == [] and state_by_hour() == ["visit", "visit"]
    _ = session("m110\r8990\r\r")
    expect estimates() == [5, 5]

    write(hours(["100 A", "9000", "9020 B"], complete_hour: 1))
    _ = session("")
    expect state_by_hour() == ["filled", "sound"]
  })
}

test "a blank between two of one serial number counts as that one" with scenarios {
  with_inputs(hours(["100 A", "20", "40 A"]), () => {
    expect session("").contains("1 open  1 investigating")
    expect session("m").contains("doesn't fit these totals")
    _ = session("n\r")
    expect referred() == ["investigate: total went down"] and estimates() == [5, 5]
  })
}

test "a fill up to a blank is set aside only if the next serial number differs" with scenarios {
  with_inputs(hours(["100 A", "120"]), () => {
    _ = session("\r")

    write(hours(["100 A", "120", "140 A"]))
    expect not session("").contains("The data has changed")
    expect estimates() == [5, 5]

    write(hours(["100 A", "120", "140 B"]))
    expect session("").contains("The data has changed for 1 gap ")
    expect estimates() == [] and state_by_hour() == ["investigating", "investigating"]
  })
}

test "a replacement is set aside if the serial number behind it is corrected" with scenarios {
  with_inputs(hours(["100 A", "9000", "9020 B"]), () => {
    _ = session("m110\r8990\r\r")

    write(hours(["100 A", "9000", each("9020 A", "9020")]))
    expect session("").contains("The data has changed for 1 gap ")
    expect estimates() == [] and state_by_hour() == ["open", "open"]
  })
}

test "blanks before the first serial number or after the last aren't judged" with scenarios {
  with_inputs(hours(["100", "20", "40 A", "60", "20"]), () => {
    _ = session("nn\rnm60\r0\r\r")
    expect state_by_hour() == ["investigating", "open", "filled", "filled"]
  })
}

test "an earlier version's visits and allowed fills are kept" with scenarios {
  with_inputs(hours(["100 A", "20", "40 A", "9000", "9020 B"]), () => {
    scenarios.write_file("work/decisions.json", decisions_before_nearest_serials)
    expect session("").contains("The data has changed for 2 gaps")
    expect state_by_hour() == ["investigating", "filled", "investigating", "visit"]
    expect on_the_hour().map(row => row.decided) == ["", "hand", "", "hand"]
    expect estimates() == [5, 5]
  })
}

test "a meter that comes back is filled from its own total, told earlier or later" with scenarios {
  told_earlier = [first_total] + stand_in(1990) + [last_total]
  told_later = stand_in(1990) + [Total { ..last_total, serial: "A" }]
  var totals = if each(true, false) { told_earlier } else { told_later }
  if each(false, true) { totals.reverse() }
  with_inputs(Inputs { ..oak(), totals }, () => {
    expect session("a\r").contains("1 of 1 gap listed")
    expect decided() == ["Oak batch 20 40 60 80"] and referred() == []
  })
}

test "a gap in a stand-in's hour is open, though no total follows" with scenarios {
  readings = oak().readings.filter(row => row.start < tuesday and row.start != monday + 23h + 15m)
  with_inputs(Inputs { readings, totals: [first_total] + stand_in(500_000) }, () => {
    expect session("").lines()[0].trim().ends_with("not exported  1 open")
    _ = session("f\r")
    expect decided() == ["Oak hand 10"] and referred() == []
  })
}

test "if nothing tells the old meter, the order that counts less is taken" with scenarios {
  (lower, higher) = each(("A", "B"), ("B", "A"))
  totals_only = Inputs {}
    .with_total("M", monday, 500)
    .with_total("M", monday + 15m, 510, lower)
    .with_total("M", monday + 15m, 520, higher)
    .with_total("M", monday + 30m, 540)
  with_inputs(totals_only, () => {
    _ = session("\rn\r")
    expect estimates() == [10, 20]
  })
}

test "meters that report side by side are taken in turns only once a total names one"
    with scenarios {
  var side_by_side = Inputs {}
  for step in 1..=3 {
    side_by_side = side_by_side
      .with_total("M", monday + 15m * step, 100 + step, "A")
      .with_total("M", monday + 15m * step, 500 + 10 * step, "B")
  }

  with_inputs(side_by_side, () => {
    expect session("").lines()[0].trim().ends_with("not exported  2 investigating")

    write(side_by_side.with_total("M", monday, 100, "A"))
    expect session("").contains("3 open")
    _ = session("\rn\rn\r")
    expect estimates() == [1, 10, 1]
  })
}
