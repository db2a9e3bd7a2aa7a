// The readings from one running total to the next, and what's wrong with them.
import ./neighbors { Context }
import ./quarters { Quarter }
import ./totals { Explanation, Total, Wh }

// There's a reading for each quarter-hour from `start`, which is none if the meter didn't report.
// The span before a meter's first total has no `opening`, and the one after its last no `closing`.
// Those two are as the file gave them, since a saved decision is found by them.
pub data Span {
  start: Quarter,
  readings: List<Wh?>,
  opening: Total?,
  closing: Total?,
  context: Context = Context {},
  // It ends with the first day after the meter's last report.
  fell_silent: Bool = false,
}

pub table Problem | title: Str             | needs_investigation: Bool {
  missing         | "readings missing"     | false
  unpinned        | "no total to pin to"   | false
  fell_silent     | "fell silent"          | false
  another_meter   | "serial changed"       | true
  total_fell      | "total went down"      | true
  over_total      | "readings over total"  | true
  under_total     | "readings under total" | true
  suspect_total   | "suspect total"        | true
}

// A run of missing readings, `offset` quarter-hours into its span.
pub data Hole { offset: Size, size: Size }

pub fn Span.end(self) -> Int { @start + @readings.size }

pub fn Span.missing(self) -> Size { @readings.count(reading => reading is none) }

pub fn Span.first_missing(self) -> Size? { @readings.find_where(reading => reading is none) }

pub fn Span.measured(self) -> Size { @readings.sum(reading => Size(reading else 0)) }

// The holes cover the missing readings, and no others.
pub spec fn mark_missing(holes: [Hole], readings: [Wh?]) -> Bool {
  every at, reading in readings {
    (reading is none) == any hole in holes { hole.offset <= at < hole.offset + hole.size }
  }
}

pub fn Span.holes(self) -> List<Hole> {
  claim mark_missing(result, @readings)

  var holes = List<Hole>()
  for offset, reading in @readings {
    if reading is not none { continue }
    if edit holes.last() is some(last) and last.offset + last.size == offset {
      last.size += 1
    } else {
      holes.push(Hole { offset, size: 1 })
    }
  }

  holes
}

// Returns both totals, with the nearest serial number on its side in place of a blank one.
pub fn Span.judged_totals(self) -> (Total, Total)? {
  (opening, closing) = (try @opening, try @closing)
  (
    Total { wh: opening.wh, serial: opening.serial else @context.serial_before },
    Total { wh: closing.wh, serial: closing.serial else @context.serial_after },
  )
}

// The serial number changed, but blanks hide whether that was in this span or in one near it.
pub fn Span.may_hide_new_meter(self) -> Bool {
  (opening, closing) = @judged_totals() else return false
  totals.is_another_meter(opening, closing)
    and (@opening?.serial is none or @closing?.serial is none)
}

pub fn Span.counted(self, explanation: Explanation) -> Size? {
  if @context.has_suspect() { return none }
  (opening, closing) = try @judged_totals()
  totals.counted(opening, closing, explanation)
}

// Returns what the estimates have to add up to, or none if the span can't be balanced.
pub fn Span.left_to_fill(self, explanation: Explanation) -> Size? {
  left = try Size.of(try @counted(explanation) - @measured())
  if left > 0 and @missing() == 0 { none } else { left }
}

// Returns none if the span is complete, and agrees with any totals that it has.
pub fn Span.problem(self) -> Problem? {
  (opening, closing) = @judged_totals() else {
    if @missing() == 0 { return none }
    return if @fell_silent { :fell_silent } else { :unpinned }
  }

  left = closing.wh - opening.wh - @measured()
  if totals.is_another_meter(opening, closing) {
    is_ruled_out = @may_hide_new_meter() and left == 0 and @missing() == 0
    return if is_ruled_out { none } else { :another_meter }
  }

  if closing.wh < opening.wh { return :total_fell }
  if left < 0 { return :over_total }
  if @missing() > 0 {
    return if @context.has_suspect() { :suspect_total } else { :missing }
  }

  if left > 0 { :under_total } else { none }
}
