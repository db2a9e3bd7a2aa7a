// What becomes of a decision when a later download of the files differs.
import server/scenarios
import /src/main { with_inputs }
import ./helpers/analyst { press, screen, session, start }
import ./helpers/inputs { oak, wednesday, write }
import ./helpers/outputs { decided, estimates, referred }

test "a fill that was replaced doesn't come back with its data" with scenarios {
  with_inputs(oak(), () => {
    _ = session("\r")
    write(oak(counts: [1000, 2020, 3150]))
    _ = session("v\r")

    write(oak())
    shown = session("")
    expect shown.contains("1 open") and shown.contains("The data has changed for 1 gap ")
    expect estimates() == []

    write(oak(counts: [1000, 2020, 3150]))
    expect not session("").contains("The data has changed")
    expect referred() == ["visit: readings missing"]
  })
}

test "undoing a decision doesn't bring back the one that it replaced" with scenarios {
  with_inputs(oak(), () => {
    _ = session("\r")
    write(oak(counts: [1000, 2020, 3150]))
    _ = session("\ru")
    process = start("1 open")
    expect not screen(process).contains("The data has changed")
    press(process, "a", "1 routine gap, with 210 Wh")
    process.signal(:kill)

    write(oak())
    expect session("").contains("1 open")
  })
}

test "u on a gap that shows no decision leaves the one that's set aside" with scenarios {
  with_inputs(oak(), () => {
    _ = session("\r")
    write(oak().with_total("Oak", wednesday + 24h, 3000))
    expect session("u").contains("The closing total, 3,140 Wh, is suspect")

    write(oak())
    expect session("").contains("1 filled") and decided() == ["Oak hand 20 40 60 80"]
  })
}
