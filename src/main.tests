// Starts the real main on a simulated machine. The tests here are about starting and quitting, and
// scenes/ has a file for each other subject.
import server/scenarios { CommandResult, becomes_true, run_command }
import ./fixtures { monday }
import ./scenes/helpers/analyst { arguments, export_now, launch, press, screen, start }
import ./scenes/helpers/inputs { Inputs, a_and_b, write }

// Runs the scene on a machine that has these inputs as r.csv and t.csv.
pub fn with_inputs(given: Inputs, scene: fn()) {
  (readings, totals) = (given.readings_csv(), given.totals_csv())
  scenarios.run(main, autostart: false, files: [("r.csv", readings), ("t.csv", totals)], scene)
}

fn refusal(message: Str) -> CommandResult {
  CommandResult { exit_code: 1, stderr: "metergaps: {message}\n" }
}

test "gaps are shown in the customers' time, q quits, and Ctrl-C isn't a success" with scenarios {
  with_inputs(a_and_b(), () => {
    (key, exit_code) = each(("q", 0), ("\x03", 130))
    process = start("Mon  2 Mar 2026 01:15", "Europe/Berlin")
    process.type_text(key)
    expect process.wait_for_exit(5s) == exit_code
  })
}

test "it says why it can't start" with scenarios {
  with_inputs(a_and_b(), () => {
    expect run_command(arguments()).stderr.contains("can't use the terminal")
    expect run_command(arguments().replace("r.csv", "x.csv"))
      == refusal("x.csv: no such file or folder")
    expect run_command(arguments().replace("r.csv", "t.csv"))
      == refusal("t.csv, line 1: there's no column named start")
    expect run_command(arguments("Europe/Berlinx"))
      == refusal("there's no time zone named Europe/Berlinx")
  })
}

test "a damaged file of decisions is left alone" with scenarios {
  with_inputs(a_and_b(), () => {
    scenarios.write_file("work/decisions.json", "shopping list")
    expect run_command(arguments()).stderr.starts_with("metergaps: work/decisions.json is damaged")
    expect scenarios.read_file("work/decisions.json") == "shopping list"
  })
}

test "an input that the export would overwrite is refused" with scenarios {
  with_inputs(a_and_b(), () => {
    scenarios.write_file("work/series.csv", a_and_b().readings_csv())
    expect run_command(arguments().replace("r.csv", "work/series.csv"))
      == refusal("an export would overwrite work/series.csv, so use another folder")
  })
}

test "a u that was typed while the files were loading doesn't undo a decision" with scenarios {
  with_inputs(a_and_b(), () => {
    first = start("1 open")
    press(first, "\r", "1 filled")
    first.signal(:kill)

    second = launch()
    second.type_text("u")
    press(second, "", "Meter gaps")
    export_now(second)
    expect screen(second).contains("1 filled")
  })
}

test "whatever is typed before the screen appears changes nothing" with scenarios {
  set_time_limit(120s)
  with_inputs(a_and_b(), () => {
    // A has a decision, and B's is open again, which the first screen has to say.
    first = start("1 open")
    press(first, "\rn\r", "1 visit")
    first.signal(:kill)
    write(a_and_b().without_reading("B", monday))
    saved = scenarios.read_file("work/decisions.json")
    untouched = start("The data has changed for 1 gap")
    first_screen = screen(untouched)
    untouched.signal(:kill)

    impatient = launch()
    key = each(
      "\r",
      "\n",
      "\x1b[B",
      "n",
      "f",
      "s",
      "r",
      "m",
      "v",
      "u",
      "e",
      "q",
      "x",
      "t",
      "/",
      "a",
      "U",
    )
    impatient.type_text(each(key, "{key}\r", key.repeat(5000)))
    press(impatient, "", "Meter gaps")
    expect not becomes_true(1s, () => screen(impatient) != first_screen)
    expect impatient.exit_code() is none
    expect scenarios.read_file("work/decisions.json") == saved
    expect scenarios.read_file("work/series.csv") is none
  })
}
