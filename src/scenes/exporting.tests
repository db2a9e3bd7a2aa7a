// What an export holds, and what's said when one fails.
import io
import server/scenarios { HostProcess, becomes_true }
import /src/main { with_inputs }
import ./helpers/analyst { export_now, press, screen, session, start, start_again }
import ./helpers/inputs { Inputs, a_and_b, decisions_before_nearest_serials, oak }
import ./helpers/outputs { referrals, series }

const series_is_folder = "metergaps: the export failed: \"work/series.csv\": it's a folder"

type Obstacle = nothing | series_is_folder | referrals_is_folder | backup_restored
type Doing = export(Obstacle) | accept | undo | look_around
type Leaving = quit | ctrl_c | terminated

// Returns the exit status, and what was written to the terminal once the screen had closed.
fn last_words(process: HostProcess) -> (Int?, Text) {
  status = process.wait_for_exit(5s)
  (_, after) = process.terminal_output().cut_text("\x1b[?1049l")
  (status, (after else panic("the screen didn't close")).trim())
}

// Exports with the obstacle in place, and returns why that has to fail.
fn export_despite(process: HostProcess, obstacle: Obstacle) -> Text? {
  (path, reason): (Path, Text?) = match obstacle {
    :nothing => ("work/other", none)
    :series_is_folder => ("work/series.csv", "\"work/series.csv\": it's a folder")
    :referrals_is_folder => ("work/referrals.csv", "\"work/referrals.csv\": it's a folder")
    :backup_restored => ("work/decisions.json", start_again)
  }

  io.remove(path)
  if obstacle is :backup_restored {
    io.save(path, decisions_before_nearest_serials)
  } else {
    io.make_folders(path)
  }

  process.type_text("e")
  scenarios.wait(1s)
  io.remove(path)
  reason
}

test "the export marks each estimate, and refers the negative gap unasked" with scenarios {
  with_inputs(a_and_b(), () => {
    press(start("1 open", "Europe/Berlin"), "\re", "Wrote series.csv")
    expect scenarios.read_file("work/series.csv") == """
      meter,start,wh,quality,method,explanation,state,decided
      A,2026-03-02T01:00:00+01:00,10,real,,,filled,hand
      A,2026-03-02T01:15:00+01:00,2,estimated,flat,,filled,hand
      A,2026-03-02T01:30:00+01:00,3,estimated,flat,,filled,hand
      B,2026-03-02T01:00:00+01:00,10,real,,,investigating,
      B,2026-03-02T01:15:00+01:00,,missing,,,investigating,

      """
    expect scenarios.read_file("work/referrals.csv") == """
      meter,from,to,action,problem,missing,opening_wh,closing_wh,real_wh
      B,2026-03-02T01:00:00+01:00,2026-03-02T01:30:00+01:00,investigate,readings over total,1,100,109,10

      """
  })
}

test "a visit is referred, and a fill that was only looked at isn't exported" with scenarios {
  with_inputs(a_and_b(), () => {
    press(start("1 open", "Europe/Berlin"), "v\rfe", "Wrote series.csv")
    expect scenarios.holds(scenarios.read_file("work/referrals.csv"), ",visit,readings missing,2,")
    expect scenarios.holds(
      scenarios.read_file("work/series.csv"),
      "01:15:00+01:00,,missing,,,visit,hand",
    )
  })
}

test "a name loses its spaces, and only referrals.csv keeps it from being a formula"
    with scenarios {
  with_inputs(Inputs { ..oak(meter: "=Oak"), readings: oak(meter: " =Oak ").readings }, () => {
    expect session("v\r").contains("1 of 1 gap listed")
    expect series().map(row => row.meter) == List<Text>.filled(2 * 96, "=Oak")
    expect referrals().map(row => row.meter) == ["'=Oak"]
  })
}

test "after a restart, an export that has an undone fill isn't taken for current" with scenarios {
  with_inputs(a_and_b(), () => {
    first = start("1 open")
    press(first, "\re", "Wrote series.csv")
    press(first, "u", "not exported")
    first.signal(:kill)
    expect screen(start("1 open")).contains("not exported")
  })
}

test "whatever fails during an export, series.csv is the old one or the new one" with scenarios {
  set_time_limit(120s)
  with_inputs(a_and_b(), () => {
    process = start("1 open")
    export_now(process)
    unfilled = scenarios.read_file("work/series.csv")
    press(process, "\r", "1 filled")
    is_confirmed = simulate(() => {
      process.type_text("e")
      becomes_true(5s, () => screen(process).contains("Wrote series.csv"))
    })

    scenarios.power_loss()
    left = scenarios.read_file("work/series.csv")
    export_now(start("1 filled"))
    filled = scenarios.read_file("work/series.csv")
    expect filled != unfilled
    expect left == filled or left == unfilled and not is_confirmed
  })
}

test "quitting right after an export that fails says so" with scenarios {
  with_inputs(oak(), () => {
    io.make_folders("work/series.csv")
    (key, status) = each(("q", 1), ("\x03", 130))
    process = start("1 open")
    process.type_text("e{key}")
    expect last_words(process) == (status, series_is_folder)
  })
}

test "a failed export is reported after SIGHUP too, and leaves no series.csv" with scenarios {
  with_inputs(oak(), () => {
    io.make_folders("work/referrals.csv")
    process = start("1 open")
    press(process, "e", "Not exported")
    process.signal(:hup)
    expect last_words(process)
      == (129, "metergaps: the export failed: \"work/referrals.csv\": it's a folder")
    expect scenarios.read_file("work/series.csv") is none
  })
}

test "quitting is silent once a later export has succeeded" with scenarios {
  with_inputs(oak(), () => {
    io.make_folders("work/series.csv")
    process = start("1 open")
    press(process, "e", "Not exported")
    io.remove("work/series.csv")
    process.type_text("eq")
    expect last_words(process) == (0, "")
  })
}

test "however a session ends, it says why its latest export failed, and nothing if it didn't" (
  doings: List<Doing>,
  leaving: Leaving,
) with scenarios {
  set_time_limit(120s)
  with_inputs(a_and_b(), () => {
    process = start("1 open")
    var reason: Text? = none
    for doing in doings {
      match doing {
        :export(obstacle) => reason = export_despite(process, obstacle)
        :accept => process.type_text("\r")
        :undo => process.type_text("u")
        :look_around => process.type_text("nt")
      }

      scenarios.wait(1s)
    }

    status = match leaving {
      :quit => {
        process.type_text("q")
        if reason is none { 0 } else { 1 }
      }
      :ctrl_c => {
        process.type_text("\x03")
        130
      }
      :terminated => {
        process.signal(:term)
        143
      }
    }

    said: Text = if reason is some(why) { "metergaps: the export failed: {why}" } else { "" }
    expect last_words(process) == (status, said)
  })
}
