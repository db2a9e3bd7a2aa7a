// Keeping new estimates within --max-wh.
import server/scenarios { run_command }
import /src/main { with_inputs }
import ./helpers/analyst { arguments, export_now, press, screen, session, start }
import ./helpers/inputs { a_and_b, oak, tuesday }
import ./helpers/outputs { decided, estimates, line_at, referred }

test "a fill with no share above the maximum is unchanged" with scenarios {
  with_inputs(oak(), () => {
    options = each("", "--max-wh 80", "--max-wh 999999")
    expect not session("", options).contains("capped")
    _ = session("\r", options)
    expect decided() == ["Oak hand 20 40 60 80"]
  })
}

test "a capped fill is exported as shaped, and a flat one is still even" with scenarios {
  with_inputs(oak(), () => {
    shown = session("", "--max-wh 74")
    expect shown.contains("at most 74 Wh. 1 quarter-hour is capped.")
    expect shown.contains("200 Wh over 4 quarter-hours. The usual is 100 Wh.")
    _ = session("\r", "--max-wh 74")
    expect decided() == ["Oak hand 21 42 63 74"]
    expect line_at("2026-03-03T00:45")
      == "Oak,2026-03-03T00:45:00+00:00,74,estimated,shaped,,filled,hand"
    _ = session("f\r", "--max-wh 74")
    expect decided() == ["Oak hand 50 50 50 50"]
  })
}

test "quarter-hours that are lifted above the maximum are capped in turn" with scenarios {
  with_inputs(oak(), () => {
    expect session("", "--max-wh 55").contains("3 quarter-hours are capped")
    _ = session("\r", "--max-wh 55")
    expect decided() == ["Oak hand 35 55 55 55"]
  })
}

test "what's lost goes evenly to quarter-hours whose usual is all zero" with scenarios {
  with_inputs(oak(first_four: [0, 0, 50, 50]), () => {
    expect session("", "--max-wh 70").contains("2 quarter-hours are capped")
    _ = session("\r", "--max-wh 70")
    expect decided() == ["Oak hand 30 30 70 70"]
  })
}

test "a batch's fill is capped" with scenarios {
  with_inputs(oak(), () => {
    process = start(options: "--max-wh 74")
    press(process, "a", "1 routine gap, with 200 Wh")
    expect screen(process).contains("│ 1 quarter-hour is capped")
    press(process, "\r", "Filled 1 gap.")
    export_now(process)
    expect decided() == ["Oak batch 21 42 63 74"]
  })
}

test "a fill under an explanation is capped" with scenarios {
  with_inputs(oak(counts: [8800, 9820, 940]), () => {
    (keys, explanation) = each(("r", "rolled over"), ("m10000\r0\r", "meter replaced"))
    _ = session("{keys}\r", "--max-wh 74")
    expect decided() == ["Oak hand 21 42 63 74"]
    expect line_at("2026-03-03T00:45").ends_with(",shaped,{explanation},filled,hand")
  })
}

test "a saved fill keeps its numbers until another is tried and accepted" with scenarios {
  with_inputs(oak(), () => {
    _ = session("\r")
    expect not session(each("", "\r", "s"), "--max-wh 74").contains("The data has changed")
    expect decided() == ["Oak hand 20 40 60 80"]
    _ = session("s\r", "--max-wh 74")
    expect decided() == ["Oak hand 21 42 63 74"]
    _ = session("", each("", "--max-wh 55"))
    expect decided() == ["Oak hand 21 42 63 74"]
  })
}

test "a real reading above the maximum is exported as it is" with scenarios {
  with_inputs(oak(counts: [1000, 2020, 3630]).with_reading("Oak", tuesday + 12h, 500), () => {
    _ = session("\r", "--max-wh 74")
    expect decided() == ["Oak hand 21 42 63 74"]
    expect line_at("2026-03-03T12:00").starts_with("Oak,2026-03-03T12:00:00+00:00,500,real,")
  })
}

test "a gap with too much left for the maximum stays open, and Enter orders a visit"
    with scenarios {
  with_inputs(oak(), () => {
    expect session("", "--max-wh 49").contains("would need estimates above --max-wh")
    expect line_at("2026-03-03T00:45").ends_with(",,missing,,,open,")
    _ = session("{each("", "f", "s")}\r", "--max-wh 49")
    expect estimates() == [] and referred() == ["visit: readings missing"]
  })
}

test "a saved fill stands even if the maximum leaves no room for a new one" with scenarios {
  with_inputs(oak(), () => {
    _ = session("\r")
    shown = session(each("", "f\r", "s\r"), "--max-wh 49")
    expect shown.contains("200 Wh over 4 quarter-hours") and not shown.contains("can't be filled")
    expect decided() == ["Oak hand 20 40 60 80"]
  })
}

test "a maximum that isn't a whole number from 1 to 999999 stops the program" with scenarios {
  with_inputs(a_and_b(), () => {
    given = each("0", "-5", "7.5", "lots", "1000000", "1e3", "0x10", "1,000", "9".repeat(30), "")
    stopped = run_command(arguments(options: "--max-wh {given}"))
    expect stopped.exit_code == 2 and stopped.stderr.lines()[0].contains("--max-wh")
  })
}

test "the help describes the maximum" with scenarios {
  with_inputs(a_and_b(), () => {
    expect run_command("--help").stdout.contains("--max-wh N   the most that")
  })
}
