// These tests run the real main on a simulated machine.
import io
import server/scenarios { CommandResult, HostProcess, becomes_true, run_command }
import ./fixtures { monday }
import ./scenes/analyst {
  arguments, escape, export_now, launch, press, quit, screen, session, start,
}
import ./scenes/inputs { Inputs, Total, a_and_b, grove, hours, oak, tuesday, wednesday, write }
import ./scenes/outputs {
  decided, estimates, exported, line_at, on_the_hour, referred, series, state_by_hour,
}

// Runs the scene on a machine that has these inputs as r.csv and t.csv.
fn with_inputs(given: Inputs, scene: fn()) {
  (readings, totals) = (given.readings_csv(), given.totals_csv())
  scenarios.run(main, autostart: false, files: [("r.csv", readings), ("t.csv", totals)], scene)
}

fn refusal(message: Str) -> CommandResult {
  CommandResult { exit_code: 1, stderr: "metergaps: {message}\n" }
}

test "gaps are shown in the customers' time, q quits, and Ctrl-C isn't a success" with scenarios {
  with_inputs(a_and_b(), () => {
    (key, exit_code) = each(("q", 0), ("\x03", 130))
    process = start("Mon  2 Mar 2026 01:15", "Europe/Berlin")
    process.type_text(key)
    expect process.wait_for_exit(5s) == exit_code
  })
}

test "it says why it can't start" with scenarios {
  with_inputs(a_and_b(), () => {
    expect run_command(arguments()).stderr.contains("can't use the terminal")
    expect run_command(arguments().replace("r.csv", "x.csv"))
      == refusal("x.csv: no such file or folder")
    expect run_command(arguments().replace("r.csv", "t.csv"))
      == refusal("t.csv, line 1: there's no column named start")
    expect run_command(arguments("Europe/Berlinx"))
      == refusal("there's no time zone named Europe/Berlinx")
  })
}

test "a decision survives a power cut, until the data changes" with scenarios {
  with_inputs(a_and_b(), () => {
    press(start("1 open"), "\r", "1 filled")
    scenarios.power_loss()
    start("1 filled").signal(:kill)

    write(a_and_b().with_reading("A", monday + 15m, 1))
    press(start("1 open"), "", "The data has changed for 1 gap")
  })
}

test "whatever fails during a save, no decision that the screen confirmed is lost" with scenarios {
  set_time_limit(120s)
  with_inputs(a_and_b(), () => {
    process = start("1 open")
    press(process, "\r", "1 filled")
    is_confirmed = simulate(() => {
      process.type_text("n\r")
      becomes_true(5s, () => screen(process).contains("1 visit"))
    })

    scenarios.power_loss()
    restarted = start("1 filled")
    if is_confirmed { expect screen(restarted).contains("1 visit") }
  })
}

test "whatever fails during an export, series.csv is the old one or the new one" with scenarios {
  set_time_limit(120s)
  with_inputs(a_and_b(), () => {
    process = start("1 open")
    export_now(process)
    unfilled = scenarios.read_file("work/series.csv")
    press(process, "\r", "1 filled")
    is_confirmed = simulate(() => {
      process.type_text("e")
      becomes_true(5s, () => screen(process).contains("Wrote series.csv"))
    })

    scenarios.power_loss()
    left = scenarios.read_file("work/series.csv")
    export_now(start("1 filled"))
    filled = scenarios.read_file("work/series.csv")
    expect filled != unfilled
    expect left == filled or left == unfilled and not is_confirmed
  })
}

test "of two sessions that start at once in one folder, one is refused" with scenarios {
  with_inputs(a_and_b(), () => {
    both = [launch(), launch()]
    expect becomes_true(5s, () => both.count(process => screen(process).contains("1 open")) == 1)
    expect becomes_true(5s, () => both.count(process => process.exit_code() == 1) == 1)
    expect both.any(process => screen(process).contains("work is open in another session"))
  })
}

test "a damaged file of decisions is left alone" with scenarios {
  with_inputs(a_and_b(), () => {
    scenarios.write_file("work/decisions.json", "shopping list")
    expect run_command(arguments()).stderr.starts_with("metergaps: work/decisions.json is damaged")
    expect scenarios.read_file("work/decisions.json") == "shopping list"
  })
}

test "the export marks each estimate, and refers the negative gap unasked" with scenarios {
  with_inputs(a_and_b(), () => {
    press(start("1 open", "Europe/Berlin"), "\re", "Wrote series.csv")
    expect scenarios.read_file("work/series.csv") == """
      meter,start,wh,quality,method,explanation,state,decided
      A,2026-03-02T01:00:00+01:00,10,real,,,filled,hand
      A,2026-03-02T01:15:00+01:00,2,estimated,flat,,filled,hand
      A,2026-03-02T01:30:00+01:00,3,estimated,flat,,filled,hand
      B,2026-03-02T01:00:00+01:00,10,real,,,investigating,
      B,2026-03-02T01:15:00+01:00,,missing,,,investigating,

      """
    expect scenarios.read_file("work/referrals.csv") == """
      meter,from,to,action,problem,missing,opening_wh,closing_wh,real_wh
      B,2026-03-02T01:00:00+01:00,2026-03-02T01:30:00+01:00,investigate,readings over total,1,100,109,10

      """
  })
}

test "a visit is referred, and a fill that was only looked at isn't exported" with scenarios {
  with_inputs(a_and_b(), () => {
    press(start("1 open", "Europe/Berlin"), "v\rfe", "Wrote series.csv")
    expect scenarios.holds(scenarios.read_file("work/referrals.csv"), ",visit,readings missing,2,")
    expect scenarios.holds(
      scenarios.read_file("work/series.csv"),
      "01:15:00+01:00,,missing,,,visit,hand",
    )
  })
}

test "an input that the export would overwrite is refused" with scenarios {
  with_inputs(a_and_b(), () => {
    scenarios.write_file("work/series.csv", a_and_b().readings_csv())
    expect run_command(arguments().replace("r.csv", "work/series.csv"))
      == refusal("an export would overwrite work/series.csv, so use another folder")
  })
}

test "a u that was typed while the files were loading doesn't undo a decision" with scenarios {
  with_inputs(a_and_b(), () => {
    first = start("1 open")
    press(first, "\r", "1 filled")
    first.signal(:kill)

    second = launch()
    second.type_text("u")
    press(second, "", "Meter gaps")
    export_now(second)
    expect screen(second).contains("1 filled")
  })
}

test "whatever is typed before the screen appears changes nothing" with scenarios {
  set_time_limit(120s)
  with_inputs(a_and_b(), () => {
    // A has a decision, and B's is open again, which the first screen has to say.
    first = start("1 open")
    press(first, "\rn\r", "1 visit")
    first.signal(:kill)
    write(a_and_b().without_reading("B", monday))
    saved = scenarios.read_file("work/decisions.json")
    untouched = start("The data has changed for 1 gap")
    first_screen = screen(untouched)
    untouched.signal(:kill)

    impatient = launch()
    key = each(
      "\r",
      "\n",
      "\x1b[B",
      "n",
      "f",
      "s",
      "r",
      "m",
      "v",
      "u",
      "e",
      "q",
      "x",
      "t",
      "/",
      "a",
      "U",
    )
    impatient.type_text(each(key, "{key}\r", key.repeat(5000)))
    press(impatient, "", "Meter gaps")
    expect not becomes_true(1s, () => screen(impatient) != first_screen)
    expect impatient.exit_code() is none
    expect scenarios.read_file("work/decisions.json") == saved
    expect scenarios.read_file("work/series.csv") is none
  })
}

test "after a restart, an export that has an undone fill isn't taken for current" with scenarios {
  with_inputs(a_and_b(), () => {
    first = start("1 open")
    press(first, "\re", "Wrote series.csv")
    press(first, "u", "not exported")
    first.signal(:kill)
    expect screen(start("1 open")).contains("not exported")
  })
}

test "a blank serial number doesn't hide a new meter" with scenarios {
  with_inputs(hours(["100 A", "9000", "9020 B"]), () => {
    _ = session("")
    expect referred() == ["investigate: serial changed", "investigate: serial changed"]
    _ = session("f\rnf\r")
    expect estimates() == [] and state_by_hour() == ["visit", "visit"]
    _ = session("m110\r8990\r\r")
    expect estimates() == [5, 5]

    write(hours(["100 A", "9000", "9020 B"], complete_hour: 1))
    _ = session("")
    expect state_by_hour() == ["filled", "sound"]
  })
}

test "a blank between two of one serial number counts as that one" with scenarios {
  with_inputs(hours(["100 A", "20", "40 A"]), () => {
    expect session("").contains("1 open  1 investigating")
    expect session("m").contains("doesn't fit these totals")
    _ = session("n\r")
    expect referred() == ["investigate: total went down"] and estimates() == [5, 5]
  })
}

test "a fill up to a blank is set aside only if the next serial number differs" with scenarios {
  with_inputs(hours(["100 A", "120"]), () => {
    _ = session("\r")

    write(hours(["100 A", "120", "140 A"]))
    expect not session("").contains("The data has changed")
    expect estimates() == [5, 5]

    write(hours(["100 A", "120", "140 B"]))
    expect session("").contains("The data has changed for 1 gap ")
    expect estimates() == [] and state_by_hour() == ["investigating", "investigating"]
  })
}

test "a replacement is set aside if the serial number behind it is corrected" with scenarios {
  with_inputs(hours(["100 A", "9000", "9020 B"]), () => {
    _ = session("m110\r8990\r\r")

    write(hours(["100 A", "9000", each("9020 A", "9020")]))
    expect session("").contains("The data has changed for 1 gap ")
    expect estimates() == [] and state_by_hour() == ["open", "open"]
  })
}

test "blanks before the first serial number or after the last aren't judged" with scenarios {
  with_inputs(hours(["100", "20", "40 A", "60", "20"]), () => {
    _ = session("nn\rnm60\r0\r\r")
    expect state_by_hour() == ["investigating", "open", "filled", "filled"]
  })
}

// This was saved by a version that judged each span alone. It has a replacement, two fills and a
// visit.
const earlier_decisions: [u8] = embed "golden/decisions.json"

test "an earlier version's visits and allowed fills are kept" with scenarios {
  with_inputs(hours(["100 A", "20", "40 A", "9000", "9020 B"]), () => {
    scenarios.write_file("work/decisions.json", earlier_decisions)
    expect session("").contains("The data has changed for 2 gaps")
    expect state_by_hour() == ["investigating", "filled", "investigating", "visit"]
    expect on_the_hour().map(row => row.decided) == ["", "hand", "", "hand"]
    expect estimates() == [5, 5]
  })
}

test "nothing fills or explains a gap at a total that's wrongly 0" with scenarios {
  with_inputs(hours(["95000000", "0", "0", "95000060", "95000080"]), () => {
    _ = session("nnn\r")
    expect estimates() == [5, 5]
    expect referred() == [
      "investigate: total went down",
      "investigate: readings over total",
      "investigate: suspect total",
    ]

    gap = each(0..3)
    _ = session("n".repeat(gap) + each("f", "s", "r", "m") + "\r")
    expect estimates() == [5, 5] and state_by_hour()[gap] == "visit"
  })
}

test "a rollover makes no total suspect" with scenarios {
  with_inputs(hours(["970", "990", "10", "30"]), () => {
    _ = session("nr\r")
    expect estimates() == [5, 5] and state_by_hour() == ["open", "filled", "open"]
  })
}

test "a fill is set aside once a later total makes its own suspect" with scenarios {
  with_inputs(hours(["100", "900000"]), () => {
    _ = session("\r")
    expect estimates() == [449945, 449945]

    write(hours(["100", "900000", "140"]))
    expect session("").contains("The data has changed for 1 gap ")
    expect referred() == ["investigate: suspect total", "investigate: total went down"]
    expect estimates() == []
  })
}

test "a visit stands when its total becomes suspect" with scenarios {
  with_inputs(hours(["100", "900000"]), () => {
    _ = session("v\r")

    write(hours(["100", "900000", "140"]))
    expect not session("").contains("The data has changed")
    expect referred() == ["visit: suspect total", "investigate: total went down"]
  })
}

test "the screen says which total is suspect, and that it's why a key is refused" with scenarios {
  with_inputs(hours(["61000000", "0", "61000040"]), () => {
    expect session("").contains("The closing total, 0 Wh, is suspect")
    expect session("n").contains("The opening total, 0 Wh, is suspect")
    expect session(each("f", "s", "r", "m")).contains("suspect total can't be filled or explained")

    write(hours(["100", "0", "900", "140"]))
    expect session("n").contains("Both totals are suspect, 0 Wh and 900 Wh")
  })
}

test "totals aren't compared across a change of serial number" with scenarios {
  with_inputs(hours(["100 A", "900 A", each("140 B", "140"), "160 B"]), () => {
    _ = session("\r")
    expect estimates() == [395, 395]
  })
}

test "a sound span stays sound beside a suspect total" with scenarios {
  with_inputs(hours(["100", "120", "110"], complete_hour: 0), () => {
    expect session("").contains("The opening total, 120 Wh, is suspect")
    expect state_by_hour() == ["sound", "investigating"]
  })
}

const next_monday = monday + 7 * 24h

fn complete_hour() -> Inputs { hours(["100", "120"], complete_hour: 0) }

test "a meter that has been silent for a day is queued, and its visit lasts" with scenarios {
  a_day_behind = complete_hour().with_reading("N", tuesday + 45m, 5)
  with_inputs(a_day_behind, () => {
    shown = session("")
    expect shown.contains("1 waiting") and shown.contains("96 fell silent")

    _ = session("v\r")
    expect referred() == ["visit: fell silent"]
    rows = series().filter(row => row.meter == "M")
    expect rows.map(row => row.quality)
      == List<Text>.filled(4, "real") + List<Text>.filled(96, "missing")
    expect rows[99].start == "2026-03-03T00:45:00+00:00"

    write(a_day_behind.with_reading("N", next_monday, 5))
    expect not session("").contains("The data has changed")
    expect series().filter(row => row.meter == "M") == rows
    expect referred() == ["visit: fell silent"]
  })
}

test "a meter that has been silent for less than a day isn't queued" with scenarios {
  with_inputs(complete_hour().with_reading("N", tuesday + 30m, 5), () => {
    expect session("").contains("There are no gaps in 2 meters")
  })
}

test "a waiting gap is to be decided again once its meter falls silent" with scenarios {
  waiting = complete_hour().with_reading("M", monday + 75m, 5)
  with_inputs(waiting, () => {
    _ = session("v\r")

    write(waiting.with_reading("N", next_monday, 5))
    shown = session("")
    expect shown.contains("The data has changed for 1 gap ") and shown.contains("97 fell silent")
  })
}

test "an export with real, estimated and silent rows loads again" with scenarios {
  with_inputs(hours(["100", "120"]).with_reading("N", tuesday + 45m, 5), () => {
    expect session("\r").contains("fell silent") and estimates() == [5, 5]
    first_export = exported("series.csv")

    scenarios.write_file("r.csv", first_export)
    _ = session("")
    expect exported("series.csv") == first_export
  })
}

// The meters in the rows of the list that are in sight.
fn listed(process: HostProcess) -> List<Text> {
  rows = screen(process).lines().filter(line => line.contains(" Tue  3 Mar 2026 00:00  "))
  rows.map(line => "{line.cut(' ').0}")
}

const ash_in_batch = "Ash batch 20 60"
const birch_in_batch = "Birch batch 10 30 10 10 10 10 10 10"
const dash_in_batch = "Dash batch 30 90"

test "a batch fills the routine gaps, and says why the others are left out" with scenarios {
  with_inputs(grove(), () => {
    process = start("6 open  1 investigating")
    press(process, "a", "3 routine gaps, with 300 Wh")
    expect screen(process).contains("0 changed, 1 too long, 1 no usual, 1 unusual")
    press(process, "\r", "Filled 3 gaps.")
    expect screen(process).contains("3 open  1 investigating  3 filled")

    export_now(process)
    expect decided() == [ash_in_batch, birch_in_batch, dash_in_batch]
    rows = series()
    expect line_at("2026-03-03T00:00")
      == "Ash,2026-03-03T00:00:00+00:00,20,estimated,shaped,,filled,batch"
    expect rows[..96].all(row => row.decided == "")
      and rows[96..192].all(row => row.decided == "batch")
    expect rows.filter(row => row.start.starts_with("2026-03-03T00:00")).map(row => row.state)
      == ["filled", "filled", "open", "filled", "open", "open", "investigating"]
  })
}

test "the counts follow the limit, and a refused or canceled batch decides nothing" with scenarios {
  with_inputs(grove(), () => {
    process = start("6 open")
    press(process, "a\x7f9", "4 routine gaps, with 410 Wh")
    press(process, "\x7f1", "0 routine gaps, with 0 Wh")
    expect screen(process).contains("0 changed, 6 too long, 0 no usual, 0 unusual")
    press(process, "\r", "There's no routine gap to fill.")
    press(process, "\x7f{each("0", "")}\r", "has to be a whole number from 1 to 9999")
    escape(process)
    export_now(process)
    expect decided() == []

    quit(process)
    expect session("").contains("6 open  1 investigating") and decided() == []
  })
}

test "a batch keeps to the listed names, and the counts and the export don't" with scenarios {
  with_inputs(grove(), () => {
    process = start("7 of 7 gaps listed")
    press(process, "/ASH\r", "2 of 7 gaps listed")
    expect listed(process) == ["Ash", "Dash"]
    press(process, "a", "2 routine gaps, with 200 Wh")
    expect screen(process).contains("0 changed, 0 too long, 0 no usual, 0 unusual")
    press(process, "\r", "4 open  1 investigating  2 filled")
    export_now(process)
    expect decided() == [ash_in_batch, dash_in_batch]
    expect Set.of(series().map(row => row.meter)).size == 7

    saved = scenarios.read_file("work/decisions.json")
    scenarios.write_file("work/series.csv", "untouched")
    press(process, "/queue\r", "the list is empty")
    process.type_text("\ru")
    escape(process)
    expect screen(process).contains("7 of 7 gaps listed") and screen(process).contains("2 filled")
    expect scenarios.read_file("work/decisions.json") == saved
    expect scenarios.read_file("work/series.csv") == "untouched"
  })
}

test "a batch passes over a gap that was decided by hand, and lists afresh" with scenarios {
  with_inputs(grove(), () => {
    process = start("6 open")
    press(process, "t", "6 of 7 gaps listed: open")
    press(process, "v\r\r", "5 open  1 investigating  1 visit")
    expect listed(process)[..2] == ["Ash", "Birch"] and screen(process).contains("Ash, ")
    press(process, "a", "2 routine gaps, with 220 Wh")
    press(process, "\r", "Filled 2 gaps.")
    expect listed(process) == ["Cedar", "Elm", "Fir"] and screen(process).contains("Cedar, ")
    press(process, "t", "1 of 7 gaps listed: investigating")
    expect listed(process) == ["Gum"]
    export_now(process)
    expect decided() == ["Ash hand", birch_in_batch, dash_in_batch]
  })
}

test "a gap whose data changed is left out, even once it's decided and reopened" with scenarios {
  with_inputs(grove(), () => {
    _ = session("\r")
    write(grove(ash_total: 3004))
    process = start("The data has changed for 1 gap")
    press(process, "{each("", "\ru")}a", "2 routine gaps, with 220 Wh")
    expect screen(process).contains("1 changed, 1 too long")
  })
}

test "U takes back each batch in turn after a restart, and no decision by hand" with scenarios {
  with_inputs(grove(), () => {
    first = start("6 open")
    press(first, "a\r", "Filled 3 gaps.")
    press(first, "a\x7f9\r", "Filled 1 gap.")
    first.type_text("\r")
    export_now(first)
    expect decided()[0] == "Ash hand 20 60" and decided()[2].starts_with("Cedar batch")
    quit(first)

    second = start("4 filled")
    press(second, "U", "This reopens 1 gap,")
    press(second, "\r", "Reopened 1 gap.")
    export_now(second)
    expect decided() == ["Ash hand 20 60", birch_in_batch, dash_in_batch]
    press(second, "/Elm\rU", "This reopens 2 gaps")
    press(second, "\r", "Reopened 2 gaps.")
    press(second, "U", "There's no batch to undo.")
    export_now(second)
    expect decided() == ["Ash hand 20 60"]
    quit(second)
    expect session("").contains("5 open") and decided() == ["Ash hand 20 60"]
  })
}

test "U leaves a fill that's set aside, which comes back in its batch" with scenarios {
  with_inputs(grove(), () => {
    _ = session("a\r")
    write(grove(ash_total: 3004))
    second = start("The data has changed for 1 gap")
    press(second, "U", "This reopens 2 gaps")
    press(second, "\r", "6 open")
    press(second, "a", "2 routine gaps, with 220 Wh")
    expect screen(second).contains("1 changed")
    escape(second)
    quit(second)

    write(grove())
    third = start("1 filled")
    export_now(third)
    expect decided() == [ash_in_batch]
    press(third, "U", "This reopens 1 gap,")
  })
}

test "a fill that comes back doesn't join a batch that was made while it was away" with scenarios {
  with_inputs(grove(), () => {
    _ = session("/ash\ra\x7f2\r")
    write(grove().without_meters(["Ash", "Dash"]))
    expect session("U").contains("There's no batch to undo.")
    _ = session("a\r")
    write(grove())
    _ = session("U\r")
    expect decided() == [ash_in_batch, dash_in_batch]
  })
}

// The version before batches saved this, for a flat fill of Ash.
const decisions_before_batches: [u8] = embed "golden/before_batches.json"

test "an earlier version's fill is by hand, and the new export loads again" with scenarios {
  with_inputs(grove(), () => {
    scenarios.write_file("work/decisions.json", decisions_before_batches)
    _ = session("a\r")
    expect decided() == ["Ash hand 40 40", birch_in_batch, dash_in_batch]

    first_export = exported("series.csv")
    scenarios.write_file("r.csv", first_export)
    _ = session("")
    expect exported("series.csv") == first_export

    _ = session("U\r")
    expect decided() == ["Ash hand 40 40"]
  })
}

test "a batch on a full disk says so, fills nothing, and can be tried again" with scenarios {
  with_inputs(grove(), () => {
    process = start("6 open")
    scenarios.main_host().edit_disk((edit disk) => { disk.free_bytes = 0 })
    press(process, "a\r", "Not saved")
    expect screen(process).contains("6 open")
    scenarios.main_host().edit_disk((edit disk) => { disk.free_bytes = 1 << 30 })
    press(process, "a\r", "Filled 3 gaps.")
  })
}

test "whatever fails, a batch is saved or undone whole, as the screen says" with scenarios {
  set_time_limit(120s)
  with_inputs(grove(), () => {
    process = start("6 open")
    press(process, "/elm\r\r", "5 open")
    escape(process)
    var before: List<Text> = ["Elm hand 30 91"]
    var after: List<Text> = [ash_in_batch, birch_in_batch, dash_in_batch] + before
    var confirmation = "Filled 3 gaps."
    press(process, "a", "3 routine gaps")
    if each(false, true) {
      press(process, "\rU", "This reopens 3 gaps")
      (before, after, confirmation) = (after, before, "Reopened 3 gaps.")
    }

    counts = screen(process).lines()[0].trim()
    simulate(() => {
      process.type_text("\r")
      scenarios.wait(5s)
    })

    shown = screen(process)
    (is_confirmed, is_refused) = (shown.contains(confirmation), shown.contains("Not saved"))
    if is_refused { expect shown.lines()[0].trim() == counts }
    if each(false, true) { scenarios.power_loss() } else { process.signal(:kill) }
    _ = session("")
    expect decided() == after and not is_refused or decided() == before and not is_confirmed
  })
}

test "a fill with no share above the maximum is unchanged" with scenarios {
  with_inputs(oak(), () => {
    options = each("", "--max-wh 80", "--max-wh 999999")
    expect not session("", options).contains("capped")
    _ = session("\r", options)
    expect decided() == ["Oak hand 20 40 60 80"]
  })
}

test "a capped fill is exported as shaped, and a flat one is still even" with scenarios {
  with_inputs(oak(), () => {
    shown = session("", "--max-wh 74")
    expect shown.contains("at most 74 Wh. 1 quarter-hour is capped.")
    expect shown.contains("200 Wh over 4 quarter-hours. The usual is 100 Wh.")
    _ = session("\r", "--max-wh 74")
    expect decided() == ["Oak hand 21 42 63 74"]
    expect line_at("2026-03-03T00:45")
      == "Oak,2026-03-03T00:45:00+00:00,74,estimated,shaped,,filled,hand"
    _ = session("f\r", "--max-wh 74")
    expect decided() == ["Oak hand 50 50 50 50"]
  })
}

test "quarter-hours that are lifted above the maximum are capped in turn" with scenarios {
  with_inputs(oak(), () => {
    expect session("", "--max-wh 55").contains("3 quarter-hours are capped")
    _ = session("\r", "--max-wh 55")
    expect decided() == ["Oak hand 35 55 55 55"]
  })
}

test "what's lost goes evenly to quarter-hours whose usual is all zero" with scenarios {
  with_inputs(oak(first_four: [0, 0, 50, 50]), () => {
    expect session("", "--max-wh 70").contains("2 quarter-hours are capped")
    _ = session("\r", "--max-wh 70")
    expect decided() == ["Oak hand 30 30 70 70"]
  })
}

test "a batch's fill is capped" with scenarios {
  with_inputs(oak(), () => {
    process = start(options: "--max-wh 74")
    press(process, "a", "1 routine gap, with 200 Wh")
    expect screen(process).contains("│ 1 quarter-hour is capped")
    press(process, "\r", "Filled 1 gap.")
    export_now(process)
    expect decided() == ["Oak batch 21 42 63 74"]
  })
}

test "a fill under an explanation is capped" with scenarios {
  with_inputs(oak(counts: [8800, 9820, 940]), () => {
    (keys, explanation) = each(("r", "rolled over"), ("m10000\r0\r", "meter replaced"))
    _ = session("{keys}\r", "--max-wh 74")
    expect decided() == ["Oak hand 21 42 63 74"]
    expect line_at("2026-03-03T00:45").ends_with(",shaped,{explanation},filled,hand")
  })
}

test "a saved fill keeps its numbers until another is tried and accepted" with scenarios {
  with_inputs(oak(), () => {
    _ = session("\r")
    expect not session(each("", "\r", "s"), "--max-wh 74").contains("The data has changed")
    expect decided() == ["Oak hand 20 40 60 80"]
    _ = session("s\r", "--max-wh 74")
    expect decided() == ["Oak hand 21 42 63 74"]
    _ = session("", each("", "--max-wh 55"))
    expect decided() == ["Oak hand 21 42 63 74"]
  })
}

test "a real reading above the maximum is exported as it is" with scenarios {
  with_inputs(oak(counts: [1000, 2020, 3630]).with_reading("Oak", tuesday + 12h, 500), () => {
    _ = session("\r", "--max-wh 74")
    expect decided() == ["Oak hand 21 42 63 74"]
    expect line_at("2026-03-03T12:00").starts_with("Oak,2026-03-03T12:00:00+00:00,500,real,")
  })
}

test "a gap with too much left for the maximum stays open, and Enter orders a visit"
    with scenarios {
  with_inputs(oak(), () => {
    expect session("", "--max-wh 49").contains("would need estimates above --max-wh")
    expect line_at("2026-03-03T00:45").ends_with(",,missing,,,open,")
    _ = session("{each("", "f", "s")}\r", "--max-wh 49")
    expect estimates() == [] and referred() == ["visit: readings missing"]
  })
}

test "a saved fill stands even if the maximum leaves no room for a new one" with scenarios {
  with_inputs(oak(), () => {
    _ = session("\r")
    shown = session(each("", "f\r", "s\r"), "--max-wh 49")
    expect shown.contains("200 Wh over 4 quarter-hours") and not shown.contains("can't be filled")
    expect decided() == ["Oak hand 20 40 60 80"]
  })
}

test "a maximum that isn't a whole number from 1 to 999999 stops the program" with scenarios {
  with_inputs(a_and_b(), () => {
    given = each("0", "-5", "7.5", "lots", "1000000", "1e3", "0x10", "1,000", "9".repeat(30), "")
    stopped = run_command(arguments(options: "--max-wh {given}"))
    expect stopped.exit_code == 2 and stopped.stderr.lines()[0].contains("--max-wh")
  })
}

test "the help describes the maximum" with scenarios {
  with_inputs(a_and_b(), () => {
    expect run_command("--help").stdout.contains("--max-wh N   the most that")
  })
}

// B stands in for Oak's meter A for the last hour of Monday, and both are read at each change.
fn stand_in(first_count: Int) -> List<Total> {
  [
    Total { meter: "Oak", time: monday + 23h, wh: 1980, serial: "A" },
    Total { meter: "Oak", time: monday + 23h, wh: first_count, serial: "B" },
    Total { meter: "Oak", time: tuesday, wh: first_count + 40, serial: "B" },
    Total { meter: "Oak", time: tuesday, wh: 1980, serial: "A" },
  ]
}

const first_total = Total { meter: "Oak", time: monday, wh: 1000, serial: "A" }
const last_total = Total { meter: "Oak", time: wednesday, wh: 3100 }

test "a meter that comes back is filled from its own total, told earlier or later" with scenarios {
  told_earlier = [first_total] + stand_in(1990) + [last_total]
  told_later = stand_in(1990) + [Total { ..last_total, serial: "A" }]
  var totals = if each(true, false) { told_earlier } else { told_later }
  if each(false, true) { totals.reverse() }
  with_inputs(Inputs { ..oak(), totals }, () => {
    expect session("a\r").contains("1 of 1 gap listed")
    expect decided() == ["Oak batch 20 40 60 80"] and referred() == []
  })
}

test "a gap in a stand-in's hour is open, though no total follows" with scenarios {
  readings = oak().readings.filter(row => row.start < tuesday and row.start != monday + 23h + 15m)
  with_inputs(Inputs { readings, totals: [first_total] + stand_in(500_000) }, () => {
    expect session("").lines()[0].trim().ends_with("not exported  1 open")
    _ = session("f\r")
    expect decided() == ["Oak hand 10"] and referred() == []
  })
}

// The name and the contents of each file in the folder.
fn files_in_work() -> List<(Text, Text?)> {
  io.list_names("work").map(name => (name, scenarios.read_file("work/{name}")))
}

const start_again = "the saved decisions changed outside this session, so start again."
const pine_by_hand = "Pine hand 20 40 60 80"

test "a session whose folder was moved doesn't save or export over another's" with scenarios {
  with_inputs(oak().plus(oak(meter: "Pine")), () => {
    first = start("2 open")
    io.rename("work", "old")
    _ = session("n\r")
    before = files_in_work()
    (keys, refused) = each(("\r", "Not saved"), ("a\r", "Not saved"), ("e", "Not exported"))
    press(first, keys, "{refused}: {start_again}")
    expect screen(first).contains("2 open") and files_in_work() == before
    first.signal(:kill)
    expect session("").contains("1 open  1 filled") and decided() == [pine_by_hand]
  })
}

test "a session doesn't save over a backup that's restored while it's open" with scenarios {
  with_inputs(oak().plus(oak(meter: "Pine")), () => {
    _ = session("n\r")
    io.rename("work", "backup")
    process = start("2 open")
    io.copy_file("backup/decisions.json", "work/decisions.json")
    press(process, "a\r", "Not saved: {start_again}")
    quit(process)
    expect session("").contains("1 open  1 filled") and decided() == [pine_by_hand]
  })
}

test "a fill that was replaced doesn't come back with its data" with scenarios {
  with_inputs(oak(), () => {
    _ = session("\r")
    write(oak(counts: [1000, 2020, 3150]))
    _ = session("v\r")

    write(oak())
    shown = session("")
    expect shown.contains("1 open") and shown.contains("The data has changed for 1 gap ")
    expect estimates() == []

    write(oak(counts: [1000, 2020, 3150]))
    expect not session("").contains("The data has changed")
    expect referred() == ["visit: readings missing"]
  })
}

test "undoing a decision doesn't bring back the one that it replaced" with scenarios {
  with_inputs(oak(), () => {
    _ = session("\r")
    write(oak(counts: [1000, 2020, 3150]))
    _ = session("\ru")
    process = start("1 open")
    expect not screen(process).contains("The data has changed")
    press(process, "a", "1 routine gap, with 210 Wh")
    process.signal(:kill)

    write(oak())
    expect session("").contains("1 open")
  })
}

test "u on a gap that shows no decision leaves the one that's set aside" with scenarios {
  with_inputs(oak(), () => {
    _ = session("\r")
    write(oak().with_total("Oak", wednesday + 24h, 3000))
    expect session("u").contains("The closing total, 3,140 Wh, is suspect")

    write(oak())
    expect session("").contains("1 filled") and decided() == ["Oak hand 20 40 60 80"]
  })
}

// Returns the exit status, and what was written to the terminal once the screen had closed.
fn last_words(process: HostProcess) -> (Int?, Text) {
  status = process.wait_for_exit(5s)
  (_, after) = process.terminal_output().cut_text("\x1b[?1049l")
  (status, (after else panic("the screen didn't close")).trim())
}

const series_is_folder = "metergaps: the export failed: \"work/series.csv\": it's a folder"

test "quitting right after an export that fails says so" with scenarios {
  with_inputs(oak(), () => {
    io.make_folders("work/series.csv")
    (key, status) = each(("q", 1), ("\x03", 130))
    process = start("1 open")
    process.type_text("e{key}")
    expect last_words(process) == (status, series_is_folder)
  })
}

test "quitting is silent once a later export has succeeded" with scenarios {
  with_inputs(oak(), () => {
    io.make_folders("work/series.csv")
    process = start("1 open")
    press(process, "e", "Not exported")
    io.remove("work/series.csv")
    process.type_text("eq")
    expect last_words(process) == (0, "")
  })
}

type Obstacle = nothing | series_is_folder | referrals_is_folder | backup_restored
type Doing = export(Obstacle) | accept | undo | look_around
type Leaving = quit | ctrl_c | terminated

// Exports with the obstacle in place, and returns why that has to fail.
fn export_despite(process: HostProcess, obstacle: Obstacle) -> Text? {
  (path, reason): (Path, Text?) = match obstacle {
    :nothing => ("work/other", none)
    :series_is_folder => ("work/series.csv", "\"work/series.csv\": it's a folder")
    :referrals_is_folder => ("work/referrals.csv", "\"work/referrals.csv\": it's a folder")
    :backup_restored => ("work/decisions.json", start_again)
  }

  io.remove(path)
  if obstacle is :backup_restored {
    io.save(path, earlier_decisions)
  } else {
    io.make_folders(path)
  }

  process.type_text("e")
  scenarios.wait(1s)
  io.remove(path)
  reason
}

test "however a session ends, it says why its latest export failed, and nothing if it didn't" (
  doings: List<Doing>,
  leaving: Leaving,
) with scenarios {
  set_time_limit(120s)
  with_inputs(a_and_b(), () => {
    process = start("1 open")
    var reason: Text? = none
    for doing in doings {
      match doing {
        :export(obstacle) => reason = export_despite(process, obstacle)
        :accept => process.type_text("\r")
        :undo => process.type_text("u")
        :look_around => process.type_text("nt")
      }

      scenarios.wait(1s)
    }

    status = match leaving {
      :quit => {
        process.type_text("q")
        if reason is none { 0 } else { 1 }
      }
      :ctrl_c => {
        process.type_text("\x03")
        130
      }
      :terminated => {
        process.signal(:term)
        143
      }
    }

    said: Text = if reason is some(why) { "metergaps: the export failed: {why}" } else { "" }
    expect last_words(process) == (status, said)
  })
}
