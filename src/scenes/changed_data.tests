// What becomes of a decision when a later download of the files differs.
import server/scenarios
import /src/main { with_inputs }
import ./helpers/analyst { press, screen, session, start }
import ./helpers/inputs { oak, tuesday, wednesday, write }
import ./helpers/outputs { decided, estimates, line_at, referred }

test "a correction that keeps the sum of the real readings keeps the fill" with scenarios {
  with_inputs(oak(), () => {
    _ = session("\r")
    noon = tuesday + 12h
    write(oak().with_reading("Oak", noon, 5).with_reading("Oak", noon + 15m, 15))
    expect not session("").contains("The data has changed")
    expect line_at("2026-03-03T12:00").contains(",5,real,")
    expect line_at("2026-03-03T12:15").contains(",15,real,")
    expect estimates() == [20, 40, 60, 80]
  })
}

test "a saved fill doesn't follow a new usual until it's shaped again" with scenarios {
  with_inputs(oak(), () => {
    _ = session("\r")
    write(oak(first_four: [40, 30, 20, 10]))
    expect not session("").contains("The data has changed")
    _ = session("\r")
    expect estimates() == [20, 40, 60, 80]
    _ = session("s\r")
    expect estimates() == [80, 60, 40, 20]
  })
}

test "a new total splits a filled gap, and deciding one part drops the whole fill" with scenarios {
  with_inputs(oak(), () => {
    _ = session("\r")
    write(oak().with_total("Oak", tuesday + 30m, 2110))
    split = session("")
    expect split.contains("2 open") and split.contains("The data has changed for 2 gaps")
    _ = session("\r")
    expect estimates() == [30, 60]

    write(oak())
    joined = session("")
    expect joined.contains("1 open") and joined.contains("The data has changed for 1 gap ")
    expect estimates() == []
  })
}

test "a fill that was replaced doesn't come back with its data" with scenarios {
  with_inputs(oak(), () => {
    _ = session("\r")
    write(oak(counts: [1000, 2020, 3150]))
    _ = session("v\r")

    write(oak())
    shown = session("")
    expect shown.contains("1 open") and shown.contains("The data has changed for 1 gap ")
    expect estimates() == []

    write(oak(counts: [1000, 2020, 3150]))
    expect not session("").contains("The data has changed")
    expect referred() == ["visit: readings missing"]
  })
}

test "undoing a decision doesn't bring back the one that it replaced" with scenarios {
  with_inputs(oak(), () => {
    _ = session("\r")
    write(oak(counts: [1000, 2020, 3150]))
    _ = session("\ru")
    process = start("1 open")
    expect not screen(process).contains("The data has changed")
    press(process, "a", "1 routine gap, with 210 Wh")
    process.signal(:kill)

    write(oak())
    expect session("").contains("1 open")
  })
}

test "u on a gap that shows no decision leaves the one that's set aside" with scenarios {
  with_inputs(oak(), () => {
    _ = session("\r")
    write(oak().with_total("Oak", wednesday + 24h, 3000))
    expect session("u").contains("The closing total, 3,140 Wh, is suspect")

    write(oak())
    expect session("").contains("1 filled") and decided() == ["Oak hand 20 40 60 80"]
  })
}
