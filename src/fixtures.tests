// Values that the tests of several modules share.
import time
import ./meter { Meter }
import ./quarters { Quarter }
import ./reports { Reading, TimedTotal }
import ./span { Span }
import ./totals { Total, Wh }

// Most tests' readings begin at midnight UTC on Monday 2 March 2026.
pub const monday: Moment = time.parse("2026-03-02T00:00:00Z") else panic("that's a time")

pub fn quarter(text: Str) -> Quarter {
  quarters.parse(text) catch _ { panic("that isn't a time") }
}

// A span that starts at `monday`.
pub fn span_of(opening: Wh?, readings: [Wh?], closing: Wh?) -> Span {
  Span {
    start: quarter("{monday}"),
    readings,
    opening: opening.map(wh => Total { wh }),
    closing: closing.map(wh => Total { wh }),
  }
}

// A meter with a total at each midnight from Monday 2 March to Thursday 5 March 2026. It reads 100
// Wh a quarter-hour, but 300 at 07:00, and on Wednesday it misses 07:00 and 07:15.
pub fn household(name: Str, wednesday_total: Wh, thursday_total: Wh) -> Meter {
  start = quarter("{monday}")
  readings = List.filled_by(3 * 96, offset => Reading {
    at: start + offset,
    wh: if offset - 2 * 96 is 28 | 29 { none } else if offset % 96 == 28 { 300 } else { 100 },
  })

  counts: List<Wh> = [
    wednesday_total - 2 * 9800,
    wednesday_total - 9800,
    wednesday_total,
    thursday_total,
  ]
  timed =
    List.filled_by(4, day => TimedTotal { at: start + day * 96, total: Total { wh: counts[day] } })
  Meter.new(name, readings, timed) catch _ { panic("nothing conflicts") }
}

// Wednesday's real readings come to 9,400 Wh.
pub fn street() -> List<Meter> {
  [
    household("Plain", 50_000, 60_200),  // 800 Wh are left for the gap.
    household("Negative", 50_000, 59_399),
    household("Fell", 99_000, 8800),  // 400 Wh are left if it rolled over.
  ]
}
