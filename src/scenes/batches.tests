// Filling the routine gaps together, and taking that back.
import server/scenarios { HostProcess }
import /src/main { with_inputs }
import ./helpers/analyst { escape, export_now, press, quit, screen, session, start }
import ./helpers/inputs { decisions_before_batches, grove, write }
import ./helpers/outputs { decided, exported, line_at, series }

const ash_in_batch = "Ash batch 20 60"
const birch_in_batch = "Birch batch 10 30 10 10 10 10 10 10"
const dash_in_batch = "Dash batch 30 90"

// The meters in the rows of the list that are in sight.
fn listed(process: HostProcess) -> List<Text> {
  rows = screen(process).lines().filter(line => line.contains(" Tue  3 Mar 2026 00:00  "))
  rows.map(line => "{line.cut(' ').0}")
}

test "a batch fills the routine gaps, and says why the others are left out" with scenarios {
  with_inputs(grove(), () => {
    process = start("6 open  1 investigating")
    press(process, "a", "3 routine gaps, with 300 Wh")
    expect screen(process).contains("0 changed, 1 too long, 1 no usual, 1 unusual")
    press(process, "\r", "Filled 3 gaps.")
    expect screen(process).contains("3 open  1 investigating  3 filled")

    export_now(process)
    expect decided() == [ash_in_batch, birch_in_batch, dash_in_batch]
    rows = series()
    expect line_at("2026-03-03T00:00")
      == "Ash,2026-03-03T00:00:00+00:00,20,estimated,shaped,,filled,batch"
    expect rows[..96].all(row => row.decided == "")
      and rows[96..192].all(row => row.decided == "batch")
    expect rows.filter(row => row.start.starts_with("2026-03-03T00:00")).map(row => row.state)
      == ["filled", "filled", "open", "filled", "open", "open", "investigating"]
  })
}

test "the counts follow the limit, and a refused or canceled batch decides nothing" with scenarios {
  with_inputs(grove(), () => {
    process = start("6 open")
    press(process, "a\x7f9", "4 routine gaps, with 410 Wh")
    press(process, "\x7f1", "0 routine gaps, with 0 Wh")
    expect screen(process).contains("0 changed, 6 too long, 0 no usual, 0 unusual")
    press(process, "\r", "There's no routine gap to fill.")
    press(process, "\x7f{each("0", "")}\r", "has to be a whole number from 1 to 9999")
    escape(process)
    export_now(process)
    expect decided() == []

    quit(process)
    expect session("").contains("6 open  1 investigating") and decided() == []
  })
}

test "a batch keeps to the listed names, and the counts and the export don't" with scenarios {
  with_inputs(grove(), () => {
    process = start("7 of 7 gaps listed")
    press(process, "/ASH\r", "2 of 7 gaps listed")
    expect listed(process) == ["Ash", "Dash"]
    press(process, "a", "2 routine gaps, with 200 Wh")
    expect screen(process).contains("0 changed, 0 too long, 0 no usual, 0 unusual")
    press(process, "\r", "4 open  1 investigating  2 filled")
    export_now(process)
    expect decided() == [ash_in_batch, dash_in_batch]
    expect Set.of(series().map(row => row.meter)).size == 7

    saved = scenarios.read_file("work/decisions.json")
    scenarios.write_file("work/series.csv", "untouched")
    press(process, "/queue\r", "the list is empty")
    process.type_text("\ru")
    escape(process)
    expect screen(process).contains("7 of 7 gaps listed") and screen(process).contains("2 filled")
    expect scenarios.read_file("work/decisions.json") == saved
    expect scenarios.read_file("work/series.csv") == "untouched"
  })
}

test "a batch passes over a gap that was decided by hand, and lists afresh" with scenarios {
  with_inputs(grove(), () => {
    process = start("6 open")
    press(process, "t", "6 of 7 gaps listed: open")
    press(process, "v\r\r", "5 open  1 investigating  1 visit")
    expect listed(process)[..2] == ["Ash", "Birch"] and screen(process).contains("Ash, ")
    press(process, "a", "2 routine gaps, with 220 Wh")
    press(process, "\r", "Filled 2 gaps.")
    expect listed(process) == ["Cedar", "Elm", "Fir"] and screen(process).contains("Cedar, ")
    press(process, "t", "1 of 7 gaps listed: investigating")
    expect listed(process) == ["Gum"]
    export_now(process)
    expect decided() == ["Ash hand", birch_in_batch, dash_in_batch]
  })
}

test "a gap whose data changed is left out, even once it's decided and reopened" with scenarios {
  with_inputs(grove(), () => {
    _ = session("\r")
    write(grove(ash_total: 3004))
    process = start("The data has changed for 1 gap")
    press(process, "{each("", "\ru")}a", "2 routine gaps, with 220 Wh")
    expect screen(process).contains("1 changed, 1 too long")
  })
}

test "U takes back each batch in turn after a restart, and no decision by hand" with scenarios {
  with_inputs(grove(), () => {
    first = start("6 open")
    press(first, "a\r", "Filled 3 gaps.")
    press(first, "a\x7f9\r", "Filled 1 gap.")
    first.type_text("\r")
    export_now(first)
    expect decided()[0] == "Ash hand 20 60" and decided()[2].starts_with("Cedar batch")
    quit(first)

    second = start("4 filled")
    press(second, "U", "This reopens 1 gap,")
    press(second, "\r", "Reopened 1 gap.")
    export_now(second)
    expect decided() == ["Ash hand 20 60", birch_in_batch, dash_in_batch]
    press(second, "/Elm\rU", "This reopens 2 gaps")
    press(second, "\r", "Reopened 2 gaps.")
    press(second, "U", "There's no batch to undo.")
    export_now(second)
    expect decided() == ["Ash hand 20 60"]
    quit(second)
    expect session("").contains("5 open") and decided() == ["Ash hand 20 60"]
  })
}

test "U leaves a fill that's set aside, which comes back in its batch" with scenarios {
  with_inputs(grove(), () => {
    _ = session("a\r")
    write(grove(ash_total: 3004))
    second = start("The data has changed for 1 gap")
    press(second, "U", "This reopens 2 gaps")
    press(second, "\r", "6 open")
    press(second, "a", "2 routine gaps, with 220 Wh")
    expect screen(second).contains("1 changed")
    escape(second)
    quit(second)

    write(grove())
    third = start("1 filled")
    export_now(third)
    expect decided() == [ash_in_batch]
    press(third, "U", "This reopens 1 gap,")
  })
}

test "a fill that comes back doesn't join a batch that was made while it was away" with scenarios {
  with_inputs(grove(), () => {
    _ = session("/ash\ra\x7f2\r")
    write(grove().without_meters(["Ash", "Dash"]))
    expect session("U").contains("There's no batch to undo.")
    _ = session("a\r")
    write(grove())
    _ = session("U\r")
    expect decided() == [ash_in_batch, dash_in_batch]
  })
}

test "an earlier version's fill is by hand, and the new export loads again" with scenarios {
  with_inputs(grove(), () => {
    scenarios.write_file("work/decisions.json", decisions_before_batches)
    _ = session("a\r")
    expect decided() == ["Ash hand 40 40", birch_in_batch, dash_in_batch]

    first_export = exported("series.csv")
    scenarios.write_file("r.csv", first_export)
    _ = session("")
    expect exported("series.csv") == first_export

    _ = session("U\r")
    expect decided() == ["Ash hand 40 40"]
  })
}

test "a batch on a full disk says so, fills nothing, and can be tried again" with scenarios {
  with_inputs(grove(), () => {
    process = start("6 open")
    scenarios.main_host().edit_disk((edit disk) => { disk.free_bytes = 0 })
    press(process, "a\r", "Not saved")
    expect screen(process).contains("6 open")
    scenarios.main_host().edit_disk((edit disk) => { disk.free_bytes = 1 << 30 })
    press(process, "a\r", "Filled 3 gaps.")
  })
}

test "whatever fails, a batch is saved or undone whole, as the screen says" with scenarios {
  set_time_limit(120s)
  with_inputs(grove(), () => {
    process = start("6 open")
    press(process, "/elm\r\r", "5 open")
    escape(process)
    var before: List<Text> = ["Elm hand 30 91"]
    var after: List<Text> = [ash_in_batch, birch_in_batch, dash_in_batch] + before
    var confirmation = "Filled 3 gaps."
    press(process, "a", "3 routine gaps")
    if each(false, true) {
      press(process, "\rU", "This reopens 3 gaps")
      (before, after, confirmation) = (after, before, "Reopened 3 gaps.")
    }

    counts = screen(process).lines()[0].trim()
    simulate(() => {
      process.type_text("\r")
      scenarios.wait(5s)
    })

    shown = screen(process)
    (is_confirmed, is_refused) = (shown.contains(confirmation), shown.contains("Not saved"))
    if is_refused { expect shown.lines()[0].trim() == counts }
    if each(false, true) { scenarios.power_loss() } else { process.signal(:kill) }
    _ = session("")
    expect decided() == after and not is_refused or decided() == before and not is_confirmed
  })
}
