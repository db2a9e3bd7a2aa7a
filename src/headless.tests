// Runs the program with no terminal, which is quick enough for tests that generate their keys.
import io
import zone { Zone }
import extra/term_ui as ui
import ./app { App }
import ./decisions { Decisions }
import ./meter { Meter }
import ./repair { MaxWh }
import ./view

pub type Headless { pub readonly app: App, saved: Decisions, session: ui.Session }

// Starts as main does once it has loaded the meters, on the folder `work`.
pub fn Headless.start(
  take meters: List<Meter>,
  size: (Int, Int),
  local: Zone = Zone.new_utc(),
  max_wh: MaxWh? = none,
) -> Headless {
  io.make_folders("work")
  saved = decisions.open("work")
  Headless { app: App.resume(meters, saved, local, max_wh), saved, session: ui.Session.new(size) }
}

// Returns the text on the screen after these keys.
pub fn Headless.press(edit self, keys: Str) -> Text {
  @session.send_keys(keys)
  frame = @session.render((edit provider) => with ui.View = edit provider {
    view.show(edit @app, edit @saved)
  })

  frame.text()
}
