// metergaps READINGS TOTALS FOLDER
//
// A repair queue for missing electricity readings.
import cli
import file_changes { Snapshot }
import io
import screen_io { ScreenIo }
import system
import tasks
import terminal
import tzdata
import zone { Zone }
import extra/term_ui as ui
import ./app { App }
import ./decisions { Decisions }
import ./decisions_file { DecisionsFile }
import ./export
import ./load
import ./repair { MaxWh }
import ./review
import ./view

// A span gets a decision only from the file, from the screen once it's saved, or in a preview.
claim never uses repair.Repair.decide except [
  Decisions.restore,
  App.decide,
  App.decide_all,
  review.Review.show,
]

claim never uses App.decide except [view.show]
claim never uses App.decide_all except [view.show]

// Nothing else writes a file, so nothing goes round the claims on saving and exporting.
claim never uses files except [files.read, io.make_folders, io.lock, Decisions.record, export.save]

// The decisions are replaced only if the file is as it was when it was found to be this session's.
claim never uses io.save except [export.save]

claim before Snapshot.replace_if_unchanged(expected, _, _) {
  last DecisionsFile.check_unchanged returned found and found.bytes == expected.bytes
}

// Shows the gaps in quarter-hour meter readings, and fills them to match the running totals.
data Options {
  readings: cli.File,  // a CSV file with the columns meter, start and wh
  totals: cli.File,  // a CSV file with meter, time, total_wh and perhaps serial
  folder: cli.File,  // where your decisions and the export are kept
  zone: Text?,  // the customers' time zone, such as Europe/Berlin, if it isn't this computer's
  max_wh: MaxWh?,  // the most that a new estimate may be, in Wh a quarter-hour
}

Options is cli.Cli {
  readings as "READINGS",
  totals as "TOTALS",
  folder as "FOLDER",
  zone as "--zone NAME",
  max_wh as "--max-wh N"
}

// How long the program has to finish after a signal such as SIGTERM.
const time_to_stop = 5s

// A key that's held down repeats faster than this.
const pause_in_typing = 100ms

type Failure { message: Text }

fn customers_zone(name: Text?) -> Zone {
  if name is some(given) {
    return tzdata.load(given) else fail Failure { message: "there's no time zone named {given}" }
  }

  zone.local(system.time_zone()) catch e { fail Failure { message: "{e}" } }
}

// Loading can take seconds, and a key that's typed meanwhile would act on a gap that nobody has
// seen.
fn discard_early_keys() {
  while tasks.limit_waits(pause_in_typing, () => ScreenIo.read(4096)) is :bytes(_) {}
}

// The screen said so too, but a key that was typed ahead may have taken that away unread.
fn report_failed_export(app: App) {
  reason = app.export_failure else return
  Log.line("metergaps: the export failed: {system.unquoted_line(reason)}")
}

// The view edits the app in place, since the readings are too large to copy at each key.
fn run_on_screen(edit app: App, edit saved: Decisions) -> ui.Ending {
  (ending, received) = terminal.full_screen(time_to_stop, screen => with ScreenIo = screen.io() {
    discard_early_keys()
    ui.run_without_undo((edit provider) => with ui.View = edit provider {
      view.show(edit app, edit saved)
    })
  }) catch e {
    report_failed_export(app)
    fail Failure { message: "can't use the terminal: {e}" }
  }

  report_failed_export(app)

  // If a signal stopped the program, it exits by that signal once main has returned.
  if received is some(signal) { Signals.exit_with_signal(signal) }
  ending
}

fn check_not_exported_over(input: Path, folder: Path) {
  for name in [export.series_name, export.referrals_name] {
    if io.is_same_file(input, "{folder}/{name}") {
      fail Failure { message: "an export would overwrite {input.display()}, so use another folder" }
    }
  }
}

// Returns the exit status.
fn run(options: Options) -> u8 {
  local = customers_zone(options.zone)
  meters = load.meters(options.readings.path(), options.totals.path())
  folder = options.folder.path()
  io.make_folders(folder)
  check_not_exported_over(options.readings.path(), folder)
  check_not_exported_over(options.totals.path(), folder)

  // Two sessions would overwrite each other's decisions.
  _lock = io.lock("{folder}/", 0s) catch io.Error { reason: :busy, .. } {
    fail Failure { message: "{folder.display()} is open in another session" }
  }

  var saved = decisions.open(folder)
  var app = App.resume(meters, saved, local, options.max_wh)
  match run_on_screen(edit app, edit saved) {
    :quit => if app.export_failure is none { 0 } else { 1 }
    :interrupted => 130  // as a shell reports Ctrl-C
  }
}

fn main() -> u8 {
  options = cli.read<Options>("metergaps") catch e { return cli.report(e) }
  run(options) catch e {
    message: Text = match e {
      Failure(failure) => failure.message
      load.BadInput(bad) => bad.message
      decisions.Damaged(damaged) => damaged.message
      io.Error(problem) => problem.unquoted()
    }

    io.report(1, "metergaps: {system.unquoted_line(message)}")
  }
}
