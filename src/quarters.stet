// Time as meters report it, in quarter-hours since the start of 1970 in UTC.
import time
import zone { Zone }

const quarter_hour = 15m

// The years 2000 to 2099. A date outside those comes from a broken clock or is a placeholder.
pub type Quarter = Int where 1_051_872 <= it <= 4_558_272

pub const slots_per_day = 96

// A quarter-hour on the face of a clock, from 00:00 to 23:45.
pub type Slot = Int where 0 <= it < slots_per_day

pub table BadTime | message: Str {
  malformed       | "must be a time with its offset, such as 2026-03-24T07:15:00+01:00"
  off_the_grid    | "must be on a quarter-hour"
  out_of_range    | "must be in the years 2000 to 2099"
}

pub fn parse(text: Str) -> Quarter {
  claim if succeeds {
    time.parse(text) is some(at) and at.micros() == result * 900_000_000
  }

  at = time.parse(text) else fail BadTime.malformed
  if at.micros() % quarter_hour.micros() != 0 { fail BadTime.off_the_grid }
  Quarter.of(containing(at)) else fail BadTime.out_of_range
}

pub fn moment(quarter: Int) -> Moment {
  claim if 0 <= quarter <= 5_000_000 { result.micros() == quarter * 900_000_000 }

  Moment.epoch() + quarter_hour * quarter
}

pub fn containing(at: Moment) -> Int { at.micros() / quarter_hour.micros() }

pub fn on_the_clock(quarter: Int, local: Zone) -> (time.Date, Slot) {
  wall = local.to_local(moment(quarter))
  (wall.date, wall.time.hour * 4 + wall.time.minute / 15)
}

expect "{moment(parse("2026-03-24T07:15:00+01:00"))}" == "2026-03-24T06:15:00.000Z"
expect parse("2000-01-01T00:00:00Z") == 1_051_872 and parse("2100-01-01T00:00:00Z") == 4_558_272
expect parse("2026-03-24T07:15:00") fails :malformed
expect parse("2026-03-24T07:15:01Z") fails :off_the_grid
expect parse("1970-01-01T00:00:00Z") fails :out_of_range
expect parse("9999-12-31T00:00:00Z") fails :out_of_range
