// What the screen shows, and what each key does.
import extra/term_ui as ui
import extra/tui { Color, Run, Style }
import ./app { App }
import ./batch
import ./chart { Chart }
import ./decisions { Decisions }
import ./decisions_file { DecisionsFile }
import ./export
import ./meter { Meter }
import ./narrowing { Narrowing }
import ./question { BatchForm }
import ./repair { Decision, State }
import ./replacement_form
import ./review { Review }
import ./wording
import ./place { Change }

const queue_columns = [
  ui.TableColumn { title: "Meter" },
  ui.TableColumn { title: "From", width: :fixed(21) },
  ui.TableColumn { title: "Missing", width: :fixed(7), align: :right },
  ui.TableColumn { title: "Problem", width: :fixed(20) },
  ui.TableColumn { title: "State", width: :fixed(13) },
]

table state_color(state: State) -> Color {
  :open                           => :yellow
  :investigating                  => :red
  :waiting                        => :usual
  :visit                          => :magenta
  :filled or :explained or :sound => :green
}

pub fn show(edit app: App, edit saved: Decisions) {
  // The screen shows a decision only once it's on the disk, for that meter and that gap.
  claim before App.decide(current, shown) {
    last Decisions.record(_, meters, changes) returned _
      and changes
        == [Change { place: current.queue[current.selected].place, decision: shown, batch: none }]
      and meters == current.meters
  }

  // So it is with a batch, or its undoing.
  claim before App.decide_all(current, shown) {
    last Decisions.record(_, meters, changes) returned _
      and changes == shown
      and meters == current.meters
  }

  // Every save goes through one of these two, each of which has a claim on what it may undo.
  claim never uses Decisions.record except [commit_by_hand, commit_batch]

  // Nothing is exported until the saved decisions have been found to be this session's.
  claim before export.save(_, _, _) { last DecisionsFile.check_unchanged returned _ }

  // A notice lasts until the next key.
  ui.intercept_keys(_ => {
    app.notice = none
    false
  })

  summary(app)
  listing(app)
  if app.queue.is_empty() {
    ui.text("There are no gaps in {app.meters.size.with_noun("meter", "meters")}.")
    ui.spacer()
  } else if app.listed.is_empty() {
    ui.text("No gaps match, so the list is empty.")
    ui.spacer()
  } else {
    queue(edit app)
    details(app)
    gap_keys(edit app, edit saved)
  }

  maximum(app)
  list_keys(edit app)
  if ui.is_pressed(:char('e'), help: "export") { export_all(edit app, saved) }
  if ui.is_pressed(:char('q'), help: "quit") { ui.quit() }
  status_line(app)
  if edit app.form is some(form) and edit app.review is some(current) and form.show(edit current) {
    app.form = none
  }

  ask(edit app, edit saved)
}

fn summary(app: App) {
  var runs: List<Run> = [Run { text: "Meter gaps ", style: Style { bold: true } }]
  if app.is_export_behind {
    runs.push(Run { text: " not exported ", style: Style { dim: true } })
  }

  for state in State.all {
    count = app.count(state)
    style = Style { color: state_color(state) }
    if count > 0 { runs.push(Run { text: " {count} {state.name} ", style }) }
  }

  ui.styled_text(runs)
}

fn listing(app: App) {
  gaps = app.queue.size.with_noun("gap", "gaps")
  style = if app.narrowing.is_clear() { Style { dim: true } } else { Style { color: :cyan } }
  ui.label("{app.listed.size} of {gaps} listed: {app.narrowing.description()}", style: style)
}

fn queue(edit app: App) {
  position = ui.table_list(
    "queue",
    queue_columns,
    app.listed.size,
    app.position(),
    height: :percent(21),
    (at, column) => queue_cell(app, app.listed[at], column),
  )
  if app.listed[position] != app.selected { app.select(app.listed[position]) }
}

fn queue_cell(app: App, row: Size, column: Size) {
  span = app.repair(row).span
  state = app.queue[row].state
  match column {
    0 => ui.label(app.meter(row).name)
    1 => ui.label(wording.time(span.start + (span.first_missing() else 0), app.local))
    2 => ui.label(span.missing().with_commas(), align: :right)
    3 => ui.label((span.problem() else panic("only spans with a problem are queued")).title)
    else => ui.label(state.name, style: Style { color: state_color(state) })
  }
}

fn details(app: App) {
  current = app.review else panic("a gap is selected")
  facts(app, current)
  chart =
    Chart.new(app.meter(app.selected), current.preview, current.days[current.shown_day], app.local)
  ui.canvas((edit frame) => chart.draw(edit frame))
  choices(current, app.repair(app.selected).decision)
}

fn facts(app: App, current: Review) {
  span = current.preview.span
  period = "{wording.time(span.start, app.local)} to {wording.time(span.end(), app.local)}"
  var title = "{app.meter(app.selected).name}, {period}"
  if current.days.size > 1 {
    title.add(", day {current.shown_day + 1} of {current.days.size}")
  }

  ui.canvas(height: :fixed(1), (edit frame) => {
    frame.put(0, 0, "─".repeat(frame.columns), Style { dim: true })
    frame.put(0, 0, "{title} ", Style { bold: true })
  })

  ui.label(wording.counter(span, current.explanation))
  ui.label(wording.balance(span, current.explanation))
  outlook = current.outlook()
  is_warning = outlook is :blocked(_) or outlook.is_unusual()
  ui.label(wording.outlook(span, outlook), style: Style {
    color: if is_warning { :red } else { :usual },
  })
}

// Lists what can be chosen for this gap, and marks what Enter would accept.
fn choices(current: Review, accepted: Decision) {
  span = current.preview.span
  decision = current.preview.decision
  method = if decision is :fill(fill) { some(fill.method) } else { none }
  var runs = List<Run>()

  // A saved fill is marked even if the maximum leaves no room for a new one.
  if span.missing() > 0 {
    can_fill = current.can_fill(current.explanation)
    if can_fill or method == :flat { runs.push(choice("f flat", method == :flat)) }
    if current.offers_shape() and (can_fill or method == :shaped) {
      runs.push(choice("s shaped", method == :shaped))
    }
  }

  runs.push(choice("v visit", decision is :visit))
  is_rolled_over = decision is :fill(_) and current.explanation is :rolled_over
  if current.can_fill(:rolled_over) or is_rolled_over {
    runs.push(choice("r rolled over", is_rolled_over))
  }

  if review.replacement_obstacle(span) is none {
    is_chosen = decision is :fill(_) and current.explanation is :replaced(_, _)
    runs.push(choice("m meter replaced", is_chosen))
  }

  runs.push(
    if decision == accepted {
      Run { text: "  saved", style: Style { color: :green } }
    } else {
      Run { text: "  not accepted", style: Style { dim: true } }
    }
  )
  ui.styled_text(runs, wraps: false)
}

fn choice(title: Str, is_chosen: Bool) -> Run {
  Run {
    text: if is_chosen { "[{title}]" } else { " {title} " },
    style: Style { reverse: is_chosen },
  }
}

fn maximum(app: App) {
  most = app.max_wh else return
  var text = "New estimates are at most {wording.wh(most)}."
  if app.review is some(current) and current.capped > 0 {
    text.add(" {wording.capped(current.capped)}.")
  }

  ui.label(text, style: Style { color: :cyan })
}

fn commit_by_hand(edit app: App, edit saved: Decisions, decision: Decision) {
  // Only a decision that the gap shows is undone, and never one that's set aside.
  spec shown = (old app).repair((old app).selected).decision
  claim if decision is :undecided and shown is :undecided { Decisions.record never called }

  if decision is :undecided and app.repair(app.selected).decision is :undecided {
    return app.select(app.selected)
  }

  change = Change { place: app.queue[app.selected].place, decision, batch: none }
  saved.record(app.meters, [change]) catch e {
    app.notice = :refused("Not saved: {e}")
    return
  }

  app.decide(decision)
}

spec fn spares_hand_decisions(meters: [Meter], changes: [Change]) -> Bool {
  every change in changes {
    if change.decision is :undecided { batch.batch_at(meters, change.place) is not none }
  }
}

fn commit_batch(edit app: App, edit saved: Decisions, changes: [Change], verb: Str) {
  // Whatever keys came before, undoing a batch never reopens a gap that was decided by hand.
  proved require spares_hand_decisions(app.meters, changes)
  claim before Decisions.record(_, meters, recorded) { spares_hand_decisions(meters, recorded) }

  saved.record(app.meters, changes) catch e {
    app.notice = :refused("Not saved: {e}")
    return
  }

  app.decide_all(changes)
  app.notice = :done("{verb} {changes.size.with_noun("gap", "gaps")}.")
}

fn export_all(edit app: App, saved: Decisions) {
  folder = saved.file.folder
  {
    _ = saved.file.check_unchanged()
    export.save(folder, app.meters, app.local)
  } catch e {
    app.export_failure = "{e}"
    app.notice = :refused("Not exported: {e}")
    return
  }

  app.is_export_behind = false
  app.export_failure = none
  app.notice =
    :done("Wrote {export.series_name} and {export.referrals_name} in {folder.display()}.")
}

fn gap_keys(edit app: App, edit saved: Decisions) {
  if ui.is_pressed(:char('f')) { app.try_out((edit current) => current.try_method(:flat)) }
  if ui.is_pressed(:char('s')) { app.try_out((edit current) => current.try_method(:shaped)) }
  if ui.is_pressed(:char('v')) { app.try_out((edit current) => current.try_visit()) }
  if ui.is_pressed(:char('r')) {
    app.try_out((edit current) => current.try_explanation(:rolled_over))
  }

  if ui.is_pressed(:char('m')) and app.review is some(current) {
    app.form = replacement_form.open(current) catch refusal {
      app.notice = :refused(refusal.message)
      none
    }
  }

  if ui.is_pressed(:enter, help: "accept") and app.review is some(current) {
    commit_by_hand(edit app, edit saved, current.preview.decision)
  }

  if ui.is_pressed(:char('u'), help: "undo") { commit_by_hand(edit app, edit saved, :undecided) }
  if ui.is_pressed(:char('n'), help: "next") { app.select_next() }
  if edit app.review is some(current) and current.days.size > 1 {
    if ui.is_pressed(:left, help: "earlier") { current.turn_day(-1) }
    if ui.is_pressed(:right, help: "later") { current.turn_day(1) }
  }
}

fn list_keys(edit app: App) {
  if ui.is_pressed(:char('t'), help: "state") { app.narrow(app.narrowing.with_next_state()) }
  if ui.is_pressed(:char('/'), help: "meter name") { app.question = :name("") }
  if ui.is_pressed(:char('a'), help: "batch") {
    app.question = :batch(BatchForm.new(app.candidates(), app.max_wh is not none))
  }

  if ui.is_pressed(:char('U'), help: "undo batch") {
    count = batch.undo_latest(app.meters).size
    if count == 0 {
      app.notice = :refused("There's no batch to undo.")
    } else {
      app.question = :undo(count)
    }
  }

  if not app.narrowing.is_clear() and ui.is_pressed(:escape, help: "clear the narrowing") {
    app.narrow(Narrowing {})
  }
}

fn ask(edit app: App, edit saved: Decisions) {
  edit asking = app.question else return
  answer = asking.ask()
  if answer is :pending { return }
  answered = app.question.take() else panic("it was just asked")
  if answer is :canceled { return }
  match answered {
    :name(text) => app.narrow(Narrowing { ..app.narrowing, text })
    :batch(form) => commit_batch(edit app, edit saved, form.fills(saved.next_batch()), "Filled")
    :undo(_) => commit_batch(edit app, edit saved, batch.undo_latest(app.meters), "Reopened")
  }
}

fn status_line(app: App) {
  match app.notice {
    none => ui.key_help()
    some(:done(message)) => ui.text(message, style: Style { color: :green })
    some(:refused(message)) => ui.text(message, style: Style { color: :red, bold: true })
  }
}
