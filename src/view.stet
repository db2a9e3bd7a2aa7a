// What the screen shows, and what each key does.
import extra/term_ui as ui
import extra/tui { Color, Run, Style }
import ./app { App }
import ./repair { State }
import ./wording

const queue_columns = [
  ui.TableColumn { title: "Meter" },
  ui.TableColumn { title: "From", width: :fixed(21) },
  ui.TableColumn { title: "Missing", width: :fixed(7), align: :right },
  ui.TableColumn { title: "Problem", width: :fixed(20) },
  ui.TableColumn { title: "State", width: :fixed(13) },
]

table state_color(state: State) -> Color {
  :open                           => :yellow
  :investigating                  => :red
  :waiting                        => :usual
  :visit                          => :magenta
  :filled or :explained or :sound => :green
}

pub fn show(edit app: App) {
  summary(app)
  if app.queue.is_empty() {
    ui.text("There are no gaps in {app.meters.size.with_noun("meter", "meters")}.")
    ui.spacer()
  } else {
    queue(edit app)
    ui.separator()
    facts(app)
    ui.spacer()
  }

  if ui.is_pressed(:char('q'), help: "quit") { ui.quit() }
  ui.key_help()
}

fn summary(app: App) {
  var runs: List<Run> = [Run { text: "Meter gaps ", style: Style { bold: true } }]
  for state in State.all {
    count = app.count(state)
    style = Style { color: state_color(state) }
    if count > 0 { runs.push(Run { text: " {count} {state.name} ", style }) }
  }

  ui.styled_text(runs, wraps: false)
}

fn queue(edit app: App) {
  selected = ui.table_list(
    "queue",
    queue_columns,
    app.queue.size,
    app.selected,
    height: :percent(21),
    (row, column) => queue_cell(app, row, column),
  )
  if selected != app.selected { app.select(selected) }
}

fn queue_cell(app: App, row: Size, column: Size) {
  span = app.repair(row).span
  state = app.queue[row].state
  match column {
    0 => ui.label(app.meter(row).name)
    1 => ui.label(wording.time(span.start + (span.first_missing() else 0), app.local))
    2 => ui.label(span.missing().with_commas(), align: :right)
    3 => ui.label((span.problem() else panic("only spans with a problem are queued")).title)
    else => ui.label(state.name, style: Style { color: state_color(state) })
  }
}

fn facts(app: App) {
  span = app.repair(app.selected).span
  period = "{wording.time(span.start, app.local)} to {wording.time(span.end(), app.local)}"
  ui.label("{app.meter(app.selected).name}, {period}", style: Style { bold: true })
  ui.label(wording.counter(span, :as_read))
  ui.label(wording.balance(span, :as_read))
}
