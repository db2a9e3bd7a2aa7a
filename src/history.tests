import random
import tzdata
import ./fixtures { quarter }
import ./reports { Reading, TimedTotal }
import ./totals { Total }

const berlin: Zone = tzdata.load("Europe/Berlin") else panic("that's a zone")

// The gap days of a meter that has a reading for each quarter-hour of `month` in 2026, which
// `reading` gives for the local day of the month and the slot.
fn days_in(month: Int, reading: fn(Int, Slot) -> Wh?) -> List<GapDay> {
  var readings = List<Reading>()
  for at in quarter("2026-01-01T00:00:00Z")..quarter("2027-01-01T00:00:00Z") {
    (date, slot) = quarters.on_the_clock(at, berlin)
    if date.month == month { readings.push(Reading { at, wh: reading(date.day, slot) }) }
  }

  one = Meter.new("M", readings, []) catch _ { panic("nothing conflicts") }
  only = one.repairs[0].span
  gap_days(real_days(one, berlin, until: only.end()), only, berlin)
}

fn compared(day: GapDay) -> List<Int> { day.comparable.map(each => Int(each.date.day)) }

// In March 2026 the 2nd is a Monday, and Berlin's clocks go forward on Sunday the 29th.
test "a weekday is compared with the five weekdays before it, and a weekend with weekends" {
  days = days_in(3, (day, slot) => if day is 15 | 18 and slot == 30 { none } else { 10 })
  expect days.map(day => compared(day)) == [[14, 8, 7, 1], [17, 16, 13, 12, 11]]
}

test "a past day is passed over only if it lacks a reading that the gap needs" {
  days =
    days_in(3, (day, slot) => if (day, slot) is (2, 31) | (3, 30) | (4, 30) { none } else { 10 })
  expect compared(days[2]) == [2]
}

test "later days are never used, so a gap on the first day has no usual shape" {
  expect usual_readings(days_in(3, (day, slot) => if day == 2 and slot == 0 { none } else { 10 }))
    is none
}

test "the usual reading is the median, which ignores one odd day" {
  days = days_in(3, (day, slot) => match day {
    18 if slot is 30 | 31 => none
    17 => 9000
    else => day + slot
  })

  expect usual_readings(days) == [43, 44]
}

test "seven o'clock is compared with seven o'clock after the clocks go forward" {
  days = days_in(3, (day, slot) => if day == 30 and slot == 28 { none } else { slot })
  expect usual_readings(days) == [28]
}

test "the hour that comes twice when the clocks go back gets its usual readings twice" {
  days = days_in(10, (day, slot) => if day == 25 and 7 <= slot <= 12 { none } else { slot })
  expect usual_readings(days) == [7, 8, 9, 10, 11, 8, 9, 10, 11, 12]
}

// On Sunday 7 November 2010, the clocks there went back from 00:01 to 23:01 on Saturday.
const st_johns: Zone = tzdata.load("America/St_Johns") else panic("that's a zone")

test "the comparable days are the ones that going through every day would find" (seed: Int) {
  var rng = random.new(seed), readings = List<Reading>(), days = List<Day>()
  start = quarter("2010-10-28T00:00:00Z")
  one_in = 2 + rng.below(30)
  for at in start..start + 21 * 96 {
    if rng.below(one_in) == 0 { continue }
    readings.push(Reading { at, wh: at - start })
    (date, slot) = quarters.on_the_clock(at, st_johns)
    if days.last()?.date != date {
      days.push(Day { date, readings: List<Wh?>.filled(96, none) })
    }

    days[days.size - 1].readings[slot] = at - start
  }

  apart = 1 + rng.below(30)
  timed = List.filled_by(21 * 96 / apart, at => TimedTotal {
    at: start + at * apart,
    total: Total { wh: 0 },
  })

  one = Meter.new("M", readings, timed)
  past = real_days(one, st_johns)
  for day in one.repairs.flat_map(repair => gap_days(past, repair.span, st_johns)) {
    fitting = days.filter(other => {
      other.date < day.date
        and (other.date.weekday() >= 6) == (day.date.weekday() >= 6)
        and day.slots.all(slot => other.readings[slot] is not none)
    })

    expect day.comparable.map(each => each.value) == fitting.last_items(5).reversed()
  }
}
