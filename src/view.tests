// A Session runs the view with no terminal.
import zone { Zone }
import ./fixtures { street }

const down = "\x1b[B"

fn render(edit session: ui.Session, edit app: App) -> Text {
  session.render((edit provider) => with ui.View = edit provider { show(edit app) }).text()
}

// Returns the text on the screen after these keys are typed.
fn screen_after(keys: Str) -> Text {
  var app = App.new(street(), Zone.new_utc()), session = ui.Session.new((80, 24))
  session.send_keys(keys)
  render(edit session, edit app)
}

test "the queue lists each gap, and negative ones are already under investigation" {
  screen = screen_after("")
  expect screen.contains("1 open  2 investigating")
  expect screen.contains("Wed  4 Mar 2026 07:00")
  expect screen.contains("10,200 Wh counted - 9,400 Wh in real readings = 800 Wh left")
}

test "the arrows select a gap" { expect screen_after(down).contains("= -1 Wh left") }

test "it says so when there are no gaps" {
  var app = App.new([], Zone.new_utc()), session = ui.Session.new((80, 24))
  expect render(edit session, edit app).contains("There are no gaps")
}
