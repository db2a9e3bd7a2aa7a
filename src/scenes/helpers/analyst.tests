// Starts the program on a simulated terminal, types into it and reads its screen.
import extra/tui
import server/scenarios { HostProcess, becomes_true, start_command }

pub const start_again = "the saved decisions changed outside this session, so start again."

pub fn arguments(zone_name: Str = "UTC", options: Str = "") -> Text {
  "r.csv t.csv work --zone {zone_name} {options}".trim()
}

// Returns while the files are still loading.
pub fn launch(zone_name: Str = "UTC", options: Str = "") -> HostProcess {
  start_command(arguments(zone_name, options), has_terminal: true)
}

// Returns once the first screen shows `expected`.
pub fn start(
  expected: Str = "Meter gaps",
  zone_name: Str = "UTC",
  options: Str = "",
) -> HostProcess {
  process = launch(zone_name, options)
  press(process, "", expected)
  process
}

pub fn screen(process: HostProcess) -> Text {
  var pane = tui.Pane.new(80, 24, 0)
  _ = pane.push(process.terminal_output().bytes)
  pane.frame(0).text()
}

// Types the keys, and waits for the screen to show the text.
pub fn press(process: HostProcess, keys: Str, expected: Str) {
  process.type_text(keys)
  expect becomes_true(5s, () => screen(process).contains(expected))
}

// It waits, since a key that followed at once would be read as typed with Alt.
pub fn escape(process: HostProcess) {
  process.type_text("\x1b")
  scenarios.wait(1s)
}

pub fn export_now(process: HostProcess) { press(process, "e", "Wrote series.csv") }

pub fn quit(process: HostProcess) {
  process.type_text("q")
  expect process.wait_for_exit(5s) == 0
}

// Starts, types the keys, exports and quits. Returns the screen as it was after the keys.
pub fn session(keys: Str, options: Str = "") -> Text {
  process = start(options: options)
  process.type_text(keys)
  scenarios.wait(1s)
  shown = screen(process)
  export_now(process)
  quit(process)
  shown
}
