// Totals that are out of line with the ones on either side.
import server/scenarios
import /src/main { with_inputs }
import ./helpers/analyst { session }
import ./helpers/inputs { hours, write }
import ./helpers/outputs { estimates, referred, state_by_hour }

test "nothing fills or explains a gap at a total that's wrongly 0" with scenarios {
  with_inputs(hours(["95000000", "0", "0", "95000060", "95000080"]), () => {
    _ = session("nnn\r")
    expect estimates() == [5, 5]
    expect referred() == [
      "investigate: total went down",
      "investigate: readings over total",
      "investigate: suspect total",
    ]

    gap = each(0..3)
    _ = session("n".repeat(gap) + each("f", "s", "r", "m") + "\r")
    expect estimates() == [5, 5] and state_by_hour()[gap] == "visit"
  })
}

test "a rollover makes no total suspect" with scenarios {
  with_inputs(hours(["970", "990", "10", "30"]), () => {
    _ = session("nr\r")
    expect estimates() == [5, 5] and state_by_hour() == ["open", "filled", "open"]
  })
}

test "a fill is set aside once a later total makes its own suspect" with scenarios {
  with_inputs(hours(["100", "900000"]), () => {
    _ = session("\r")
    expect estimates() == [449945, 449945]

    write(hours(["100", "900000", "140"]))
    expect session("").contains("The data has changed for 1 gap ")
    expect referred() == ["investigate: suspect total", "investigate: total went down"]
    expect estimates() == []
  })
}

test "a visit stands when its total becomes suspect" with scenarios {
  with_inputs(hours(["100", "900000"]), () => {
    _ = session("v\r")

    write(hours(["100", "900000", "140"]))
    expect not session("").contains("The data has changed")
    expect referred() == ["visit: suspect total", "investigate: total went down"]
  })
}

test "the screen says which total is suspect, and that it's why a key is refused" with scenarios {
  with_inputs(hours(["61000000", "0", "61000040"]), () => {
    expect session("").contains("The closing total, 0 Wh, is suspect")
    expect session("n").contains("The opening total, 0 Wh, is suspect")
    expect session(each("f", "s", "r", "m")).contains("suspect total can't be filled or explained")

    write(hours(["100", "0", "900", "140"]))
    expect session("n").contains("Both totals are suspect, 0 Wh and 900 Wh")
  })
}

test "totals aren't compared across a change of serial number" with scenarios {
  with_inputs(hours(["100 A", "900 A", each("140 B", "140"), "160 B"]), () => {
    _ = session("\r")
    expect estimates() == [395, 395]
  })
}

test "a sound span stays sound beside a suspect total" with scenarios {
  with_inputs(hours(["100", "120", "110"], complete_hour: 0), () => {
    expect session("").contains("The opening total, 120 Wh, is suspect")
    expect state_by_hour() == ["sound", "investigating"]
  })
}
