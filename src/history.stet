// Finds the past days that a gap can be compared with, and the customer's usual day from those.
// People live by the clock on the wall, so days are lined up by local time.
import time { Date }
import zone { Zone }
import ./meter { Meter }
import ./quarters { Slot, slots_per_day }
import ./span { Span }
import ./totals { Wh }

const max_comparable_days = 5

// A day's real readings, one for each slot. Estimates never count as history.
pub data Day { date: Date, readings: List<Wh?> }

// A meter's weekdays or its weekend days, in order. `with_reading` has, for each slot, the
// positions of those that have a reading there.
type DaysOfKind {
  days: List<Frozen<Day>> = [],
  with_reading: List<List<Size>> = List.filled(slots_per_day, []),
}

pub type Past { weekdays: DaysOfKind = DaysOfKind {}, weekends: DaysOfKind = DaysOfKind {} }

// A day that a gap falls on. `slots` has the slot of each of the gap's missing readings on that
// day, and `comparable` begins with the most recent day.
pub data GapDay { date: Date, slots: List<Slot>, comparable: List<Frozen<Day>> = [] }

// Returns the days on which the span has missing readings, or all of its days if it has none.
// `past` is its meter's `real_days`, up to the span's end or any later time.
pub fn gap_days(past: Past, span: Span, local: Zone) -> List<GapDay> {
  is_complete = span.missing() == 0
  var days = List<GapDay>()
  for offset, reading in span.readings {
    if reading is not none and not is_complete { continue }
    (date, slot) = quarters.on_the_clock(span.start + offset, local)
    if days.last()?.date != date { days.push(GapDay { date, slots: [] }) }
    if reading is none { days[days.size - 1].slots.push(slot) }
  }

  for edit day in days {
    of_its_kind = if is_weekend(day.date) { past.weekends } else { past.weekdays }
    day.comparable = of_its_kind.comparable(day)
  }

  days
}

// Returns the meter's days that have any real reading. With `until`, it saves time by leaving out
// the spans that start then or later.
pub fn real_days(meter: Meter, local: Zone, until: Int? = none) -> Past {
  var days = List<Day>()
  for repair in meter.repairs {
    if until is some(end) and repair.span.start >= end { break }
    for offset, reading in repair.span.readings {
      wh = reading else continue
      (date, slot) = quarters.on_the_clock(repair.span.start + offset, local)
      if days.last()?.date != date {
        days.push(Day { date, readings: List<Wh?>.filled(slots_per_day, none) })
      }

      // When the clocks go back an hour comes twice, and the later one stands for both.
      days[days.size - 1].readings[slot] = wh
    }
  }

  var past = Past {}
  for day in take days {
    edit of_its_kind = if is_weekend(day.date) { past.weekends } else { past.weekdays }
    of_its_kind.add(day)
  }

  past
}

fn DaysOfKind.add(edit self, take day: Day) {
  for slot, reading in day.readings {
    if reading is not none { @with_reading[slot].push(@days.size) }
  }

  @days.push(Frozen.of(day))
}

// A batch asks this for each gap, so it looks only at days that have the gap's rarest reading.
fn DaysOfKind.comparable(self, day: GapDay) -> List<Frozen<Day>> {
  rarest = day.slots.min_by(slot => @with_reading[slot].size)
    else return @latest_comparable(List.filled_by(@days.size, at => at), day)
  @latest_comparable(@with_reading[rarest], day)
}

fn DaysOfKind.latest_comparable(self, positions: [Size], day: GapDay) -> List<Frozen<Day>> {
  // Dates are out of order where a clock goes back across midnight, but only by a day. So no day
  // that's before the gap's comes after one that's past it.
  later = positions.partition_point(at => @days[at].date <= day.date)
  var found = List<Frozen<Day>>()
  for at in reverse positions[..later] {
    if found.size == max_comparable_days { break }
    if is_comparable(@days[at].value, day) { found.push(@days[at]) }
  }

  found
}

fn is_weekend(date: Date) -> Bool { date.weekday() >= 6 }

fn is_comparable(candidate: Day, day: GapDay) -> Bool {
  candidate.date < day.date and day.slots.all(slot => candidate.readings[slot] is not none)
}

// Returns the median of the comparable days, so that one odd day doesn't shape the fill.
pub fn GapDay.usual(self, slot: Slot) -> Wh? {
  seen = @comparable.filter_map(day => day.readings[slot]).sorted()
  if seen.is_empty() { return none }
  (Int(seen[(seen.size - 1) / 2]) + seen[seen.size / 2]).ceil_div(2)
}

// Returns the usual reading for each missing one, or none if a day has nothing to compare with.
pub fn usual_readings(days: [GapDay]) -> List<Size>? {
  var usual = List<Size>()
  for day in days {
    for slot in day.slots { usual.push(try day.usual(slot)) }
  }

  usual
}
