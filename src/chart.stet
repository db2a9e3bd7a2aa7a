// Draws one day of a gap above the usual day and the comparable days, all to one scale.
import time { Date }
import zone { Zone }
import extra/tui { Frame, Style }
import ./history { GapDay }
import ./meter { Meter }
import ./quarters { Slot, slots_per_day }
import ./repair { Repair, Value }
import ./totals { Wh }
import ./wording

const label_width = 11
const amount_width = 13
const eighths: [Str; 9] = [" ", "▁", "▂", "▃", "▄", "▅", "▆", "▇", "█"]

const muted = Style { dim: true }
const estimated = Style { color: :yellow }
const compared = Style { color: :cyan }

type Point { slot: Slot, value: Value, is_in_gap: Bool }

// One day's row of bars.
type Band { label: Text, points: List<Point> }

// A bar stands for several points on a narrow screen, and shows their average.
type Bar { wh: Size, look: Look }
type Look = blank | real | compared | estimate | missing

pub type Chart { bands: List<Band> }

// `preview` is drawn in place of the meter's own repair of that span.
pub fn Chart.new(meter: Meter, preview: Repair, day: GapDay, local: Zone) -> Chart {
  var bands: List<Band> = [gap_band(meter, preview, day.date, local)]
  if not day.comparable.is_empty() { bands.push(past_band("Usual", day, slot => day.usual(slot))) }

  for past in day.comparable {
    bands.push(past_band(label(past.date), day, slot => past.readings[slot]))
  }

  Chart { bands }
}

fn label(date: Date) -> Text { zone.format("%a %e %b", date.start_of_day()) }

fn gap_band(meter: Meter, preview: Repair, date: Date, local: Zone) -> Band {
  first = quarters.containing(local.start_of_day(date))
  end = quarters.containing(local.start_of_day(date.plus_days(1) else panic("it's before 2101")))
  var points = List<Point>()
  for stored in meter.repairs {
    span = stored.span
    if span.end() <= first or end <= span.start { continue }
    is_selected = span.start == preview.span.start
    series = if is_selected { preview.series() } else { stored.series() }
    for at in max(first, span.start)..min(end, span.end()) {
      value = series[at - span.start]
      slot = quarters.on_the_clock(at, local).1
      points.push(Point { slot, value, is_in_gap: is_selected and value is not :real(_) })
    }
  }

  Band { label: label(date), points }
}

fn past_band(title: Str, day: GapDay, reading: fn(Slot) -> Wh?) -> Band {
  var points = List<Point>()
  for slot in 0..slots_per_day {
    value: Value = if reading(slot) is some(wh) { :real(wh) } else { :missing }

    // The gap may have a slot twice on the night that the clocks go back.
    repeats = day.slots.count(each => each == slot)
    points.grow_by(max(repeats, 1), Point { slot, value, is_in_gap: repeats > 0 })
  }

  Band { label: title, points }
}

fn Band.bar(self, column: Int, slots_per_bar: Int) -> Bar {
  points = @points.filter(point => point.slot / slots_per_bar == column)
  if points.is_empty() { return Bar { wh: 0, look: :blank } }
  if points.any(point => point.value is :missing) { return Bar { wh: 0, look: :missing } }
  wh = points.sum(point => point.value.wh()) / points.size
  if points.any(point => point.value is :estimate(_)) { return Bar { wh, look: :estimate } }
  Bar { wh, look: if points.any(point => point.is_in_gap) { :compared } else { :real } }
}

// What this day has in the gap's quarter-hours.
fn Band.amount(self) -> Text {
  in_gap = @points.filter(point => point.is_in_gap)
  if in_gap.is_empty() { return "" }
  if in_gap.any(point => point.value is :missing) { return "missing" }
  wording.wh(in_gap.sum(point => point.value.wh()))
}

// The oldest days are left out if there's no room for them.
pub fn Chart.draw(self, edit frame: Frame) {
  room = frame.columns - label_width - amount_width
  slots_per_bar = if room >= 96 { 1 } else if room >= 48 { 2 } else { 4 }
  width = slots_per_day / slots_per_bar
  rows = frame.rows - 2  // The legend and the hours take one each.
  height = (rows / @bands.size).clamp(2, 6)
  shown = @bands.first_items(max(rows / height, 1))
  peak = shown.flat_map(band => band.points.map(point => point.value.wh())).max() else 0

  for index, band in shown {
    bottom = (index + 1) * height + if index == 0 { 0 } else { 1 }
    frame.put(0, bottom, band.label, Style { bold: index == 0 })
    for column in 0..width {
      bar = band.bar(column, slots_per_bar)
      draw_bar(edit frame, label_width + column, bottom, height, bar, peak)
    }

    style = if index == 0 { estimated } else { compared }
    frame.put(label_width + width, bottom, band.amount().pad_start(amount_width), style)
  }

  draw_legend(edit frame, peak, @bands.size - shown.size)
  draw_hours(edit frame, height + 1, @bands[0], slots_per_bar)
}

fn draw_bar(edit frame: Frame, column: Int, bottom: Int, height: Int, bar: Bar, peak: Size) {
  style = match bar.look {
    :blank => return
    :missing => return frame.put(column, bottom, "?", Style { color: :red })
    :real => muted
    :compared => compared
    :estimate => estimated
  }

  if bar.wh == 0 { return frame.put(column, bottom, "_", style) }
  size = (bar.wh * height * 8).ceil_div(peak)
  for level in 0..height {
    frame.put(column, bottom - level, eighths[(size - 8 * level).clamp(0, 8)], style)
  }
}

fn draw_legend(edit frame: Frame, peak: Size, days_left_out: Int) {
  var note = "  peak {wording.wh(peak)} a quarter-hour"
  if days_left_out > 0 {
    note.add(", {days_left_out.with_noun("day", "days")} not shown")
  }

  frame.put(label_width, 0, "^ the gap", estimated)
  frame.append(note, muted)
}

// The marks show where the gap is even on a terminal with no colors.
fn draw_hours(edit frame: Frame, row: Int, day: Band, slots_per_bar: Int) {
  marked = day.points.filter(point => point.is_in_gap).map(point => point.slot / slots_per_bar)
  for hour in 0..24 by 3 {
    column = hour * 4 / slots_per_bar
    if marked.has(column) or marked.has(column + 1) { continue }
    frame.put(label_width + column, row, hour.zero_pad(2), muted)
  }

  for column in marked { frame.put(label_width + column, row, "^", estimated) }
}
