// Values that the tests of several modules share.
import ./quarters { Quarter }
import ./span { Span }
import ./totals { Total, Wh }

pub fn quarter(time: Str) -> Quarter {
  quarters.parse(time) catch _ { panic("that isn't a time") }
}

// A span that starts at midnight UTC on Monday 2 March 2026.
pub fn span_of(opening: Wh?, readings: [Wh?], closing: Wh?) -> Span {
  Span {
    start: quarter("2026-03-02T00:00:00Z"),
    readings,
    opening: opening.map(wh => Total { wh }),
    closing: closing.map(wh => Total { wh }),
  }
}
