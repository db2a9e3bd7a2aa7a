// These tests run the real main on a simulated machine.
import io
import server/scenarios { CommandResult, HostProcess, becomes_true, run_command }
import ./fixtures { monday }
import ./scenes/helpers/analyst {
  arguments, export_now, launch, press, quit, screen, session, start,
}
import ./scenes/helpers/inputs { Inputs, a_and_b, earlier_decisions, oak, wednesday, write }
import ./scenes/helpers/outputs { decided, estimates, referred }

// Runs the scene on a machine that has these inputs as r.csv and t.csv.
pub fn with_inputs(given: Inputs, scene: fn()) {
  (readings, totals) = (given.readings_csv(), given.totals_csv())
  scenarios.run(main, autostart: false, files: [("r.csv", readings), ("t.csv", totals)], scene)
}

fn refusal(message: Str) -> CommandResult {
  CommandResult { exit_code: 1, stderr: "metergaps: {message}\n" }
}

test "gaps are shown in the customers' time, q quits, and Ctrl-C isn't a success" with scenarios {
  with_inputs(a_and_b(), () => {
    (key, exit_code) = each(("q", 0), ("\x03", 130))
    process = start("Mon  2 Mar 2026 01:15", "Europe/Berlin")
    process.type_text(key)
    expect process.wait_for_exit(5s) == exit_code
  })
}

test "it says why it can't start" with scenarios {
  with_inputs(a_and_b(), () => {
    expect run_command(arguments()).stderr.contains("can't use the terminal")
    expect run_command(arguments().replace("r.csv", "x.csv"))
      == refusal("x.csv: no such file or folder")
    expect run_command(arguments().replace("r.csv", "t.csv"))
      == refusal("t.csv, line 1: there's no column named start")
    expect run_command(arguments("Europe/Berlinx"))
      == refusal("there's no time zone named Europe/Berlinx")
  })
}

test "a decision survives a power cut, until the data changes" with scenarios {
  with_inputs(a_and_b(), () => {
    press(start("1 open"), "\r", "1 filled")
    scenarios.power_loss()
    start("1 filled").signal(:kill)

    write(a_and_b().with_reading("A", monday + 15m, 1))
    press(start("1 open"), "", "The data has changed for 1 gap")
  })
}

test "whatever fails during a save, no decision that the screen confirmed is lost" with scenarios {
  set_time_limit(120s)
  with_inputs(a_and_b(), () => {
    process = start("1 open")
    press(process, "\r", "1 filled")
    is_confirmed = simulate(() => {
      process.type_text("n\r")
      becomes_true(5s, () => screen(process).contains("1 visit"))
    })

    scenarios.power_loss()
    restarted = start("1 filled")
    if is_confirmed { expect screen(restarted).contains("1 visit") }
  })
}

test "whatever fails during an export, series.csv is the old one or the new one" with scenarios {
  set_time_limit(120s)
  with_inputs(a_and_b(), () => {
    process = start("1 open")
    export_now(process)
    unfilled = scenarios.read_file("work/series.csv")
    press(process, "\r", "1 filled")
    is_confirmed = simulate(() => {
      process.type_text("e")
      becomes_true(5s, () => screen(process).contains("Wrote series.csv"))
    })

    scenarios.power_loss()
    left = scenarios.read_file("work/series.csv")
    export_now(start("1 filled"))
    filled = scenarios.read_file("work/series.csv")
    expect filled != unfilled
    expect left == filled or left == unfilled and not is_confirmed
  })
}

test "of two sessions that start at once in one folder, one is refused" with scenarios {
  with_inputs(a_and_b(), () => {
    both = [launch(), launch()]
    expect becomes_true(5s, () => both.count(process => screen(process).contains("1 open")) == 1)
    expect becomes_true(5s, () => both.count(process => process.exit_code() == 1) == 1)
    expect both.any(process => screen(process).contains("work is open in another session"))
  })
}

test "a damaged file of decisions is left alone" with scenarios {
  with_inputs(a_and_b(), () => {
    scenarios.write_file("work/decisions.json", "shopping list")
    expect run_command(arguments()).stderr.starts_with("metergaps: work/decisions.json is damaged")
    expect scenarios.read_file("work/decisions.json") == "shopping list"
  })
}

test "the export marks each estimate, and refers the negative gap unasked" with scenarios {
  with_inputs(a_and_b(), () => {
    press(start("1 open", "Europe/Berlin"), "\re", "Wrote series.csv")
    expect scenarios.read_file("work/series.csv") == """
      meter,start,wh,quality,method,explanation,state,decided
      A,2026-03-02T01:00:00+01:00,10,real,,,filled,hand
      A,2026-03-02T01:15:00+01:00,2,estimated,flat,,filled,hand
      A,2026-03-02T01:30:00+01:00,3,estimated,flat,,filled,hand
      B,2026-03-02T01:00:00+01:00,10,real,,,investigating,
      B,2026-03-02T01:15:00+01:00,,missing,,,investigating,

      """
    expect scenarios.read_file("work/referrals.csv") == """
      meter,from,to,action,problem,missing,opening_wh,closing_wh,real_wh
      B,2026-03-02T01:00:00+01:00,2026-03-02T01:30:00+01:00,investigate,readings over total,1,100,109,10

      """
  })
}

test "a visit is referred, and a fill that was only looked at isn't exported" with scenarios {
  with_inputs(a_and_b(), () => {
    press(start("1 open", "Europe/Berlin"), "v\rfe", "Wrote series.csv")
    expect scenarios.holds(scenarios.read_file("work/referrals.csv"), ",visit,readings missing,2,")
    expect scenarios.holds(
      scenarios.read_file("work/series.csv"),
      "01:15:00+01:00,,missing,,,visit,hand",
    )
  })
}

test "an input that the export would overwrite is refused" with scenarios {
  with_inputs(a_and_b(), () => {
    scenarios.write_file("work/series.csv", a_and_b().readings_csv())
    expect run_command(arguments().replace("r.csv", "work/series.csv"))
      == refusal("an export would overwrite work/series.csv, so use another folder")
  })
}

test "a u that was typed while the files were loading doesn't undo a decision" with scenarios {
  with_inputs(a_and_b(), () => {
    first = start("1 open")
    press(first, "\r", "1 filled")
    first.signal(:kill)

    second = launch()
    second.type_text("u")
    press(second, "", "Meter gaps")
    export_now(second)
    expect screen(second).contains("1 filled")
  })
}

test "whatever is typed before the screen appears changes nothing" with scenarios {
  set_time_limit(120s)
  with_inputs(a_and_b(), () => {
    // A has a decision, and B's is open again, which the first screen has to say.
    first = start("1 open")
    press(first, "\rn\r", "1 visit")
    first.signal(:kill)
    write(a_and_b().without_reading("B", monday))
    saved = scenarios.read_file("work/decisions.json")
    untouched = start("The data has changed for 1 gap")
    first_screen = screen(untouched)
    untouched.signal(:kill)

    impatient = launch()
    key = each(
      "\r",
      "\n",
      "\x1b[B",
      "n",
      "f",
      "s",
      "r",
      "m",
      "v",
      "u",
      "e",
      "q",
      "x",
      "t",
      "/",
      "a",
      "U",
    )
    impatient.type_text(each(key, "{key}\r", key.repeat(5000)))
    press(impatient, "", "Meter gaps")
    expect not becomes_true(1s, () => screen(impatient) != first_screen)
    expect impatient.exit_code() is none
    expect scenarios.read_file("work/decisions.json") == saved
    expect scenarios.read_file("work/series.csv") is none
  })
}

test "after a restart, an export that has an undone fill isn't taken for current" with scenarios {
  with_inputs(a_and_b(), () => {
    first = start("1 open")
    press(first, "\re", "Wrote series.csv")
    press(first, "u", "not exported")
    first.signal(:kill)
    expect screen(start("1 open")).contains("not exported")
  })
}

// The name and the contents of each file in the folder.
fn files_in_work() -> List<(Text, Text?)> {
  io.list_names("work").map(name => (name, scenarios.read_file("work/{name}")))
}

const start_again = "the saved decisions changed outside this session, so start again."
const pine_by_hand = "Pine hand 20 40 60 80"

test "a session whose folder was moved doesn't save or export over another's" with scenarios {
  with_inputs(oak().plus(oak(meter: "Pine")), () => {
    first = start("2 open")
    io.rename("work", "old")
    _ = session("n\r")
    before = files_in_work()
    (keys, refused) = each(("\r", "Not saved"), ("a\r", "Not saved"), ("e", "Not exported"))
    press(first, keys, "{refused}: {start_again}")
    expect screen(first).contains("2 open") and files_in_work() == before
    first.signal(:kill)
    expect session("").contains("1 open  1 filled") and decided() == [pine_by_hand]
  })
}

test "a session doesn't save over a backup that's restored while it's open" with scenarios {
  with_inputs(oak().plus(oak(meter: "Pine")), () => {
    _ = session("n\r")
    io.rename("work", "backup")
    process = start("2 open")
    io.copy_file("backup/decisions.json", "work/decisions.json")
    press(process, "a\r", "Not saved: {start_again}")
    quit(process)
    expect session("").contains("1 open  1 filled") and decided() == [pine_by_hand]
  })
}

test "a fill that was replaced doesn't come back with its data" with scenarios {
  with_inputs(oak(), () => {
    _ = session("\r")
    write(oak(counts: [1000, 2020, 3150]))
    _ = session("v\r")

    write(oak())
    shown = session("")
    expect shown.contains("1 open") and shown.contains("The data has changed for 1 gap ")
    expect estimates() == []

    write(oak(counts: [1000, 2020, 3150]))
    expect not session("").contains("The data has changed")
    expect referred() == ["visit: readings missing"]
  })
}

test "undoing a decision doesn't bring back the one that it replaced" with scenarios {
  with_inputs(oak(), () => {
    _ = session("\r")
    write(oak(counts: [1000, 2020, 3150]))
    _ = session("\ru")
    process = start("1 open")
    expect not screen(process).contains("The data has changed")
    press(process, "a", "1 routine gap, with 210 Wh")
    process.signal(:kill)

    write(oak())
    expect session("").contains("1 open")
  })
}

test "u on a gap that shows no decision leaves the one that's set aside" with scenarios {
  with_inputs(oak(), () => {
    _ = session("\r")
    write(oak().with_total("Oak", wednesday + 24h, 3000))
    expect session("u").contains("The closing total, 3,140 Wh, is suspect")

    write(oak())
    expect session("").contains("1 filled") and decided() == ["Oak hand 20 40 60 80"]
  })
}

// Returns the exit status, and what was written to the terminal once the screen had closed.
fn last_words(process: HostProcess) -> (Int?, Text) {
  status = process.wait_for_exit(5s)
  (_, after) = process.terminal_output().cut_text("\x1b[?1049l")
  (status, (after else panic("the screen didn't close")).trim())
}

const series_is_folder = "metergaps: the export failed: \"work/series.csv\": it's a folder"

test "quitting right after an export that fails says so" with scenarios {
  with_inputs(oak(), () => {
    io.make_folders("work/series.csv")
    (key, status) = each(("q", 1), ("\x03", 130))
    process = start("1 open")
    process.type_text("e{key}")
    expect last_words(process) == (status, series_is_folder)
  })
}

test "quitting is silent once a later export has succeeded" with scenarios {
  with_inputs(oak(), () => {
    io.make_folders("work/series.csv")
    process = start("1 open")
    press(process, "e", "Not exported")
    io.remove("work/series.csv")
    process.type_text("eq")
    expect last_words(process) == (0, "")
  })
}

type Obstacle = nothing | series_is_folder | referrals_is_folder | backup_restored
type Doing = export(Obstacle) | accept | undo | look_around
type Leaving = quit | ctrl_c | terminated

// Exports with the obstacle in place, and returns why that has to fail.
fn export_despite(process: HostProcess, obstacle: Obstacle) -> Text? {
  (path, reason): (Path, Text?) = match obstacle {
    :nothing => ("work/other", none)
    :series_is_folder => ("work/series.csv", "\"work/series.csv\": it's a folder")
    :referrals_is_folder => ("work/referrals.csv", "\"work/referrals.csv\": it's a folder")
    :backup_restored => ("work/decisions.json", start_again)
  }

  io.remove(path)
  if obstacle is :backup_restored {
    io.save(path, earlier_decisions)
  } else {
    io.make_folders(path)
  }

  process.type_text("e")
  scenarios.wait(1s)
  io.remove(path)
  reason
}

test "however a session ends, it says why its latest export failed, and nothing if it didn't" (
  doings: List<Doing>,
  leaving: Leaving,
) with scenarios {
  set_time_limit(120s)
  with_inputs(a_and_b(), () => {
    process = start("1 open")
    var reason: Text? = none
    for doing in doings {
      match doing {
        :export(obstacle) => reason = export_despite(process, obstacle)
        :accept => process.type_text("\r")
        :undo => process.type_text("u")
        :look_around => process.type_text("nt")
      }

      scenarios.wait(1s)
    }

    status = match leaving {
      :quit => {
        process.type_text("q")
        if reason is none { 0 } else { 1 }
      }
      :ctrl_c => {
        process.type_text("\x03")
        130
      }
      :terminated => {
        process.signal(:term)
        143
      }
    }

    said: Text = if reason is some(why) { "metergaps: the export failed: {why}" } else { "" }
    expect last_words(process) == (status, said)
  })
}
