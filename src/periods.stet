// Tells whether any of many periods overlaps another, without going through them all.

pub data Period { start: Moment, end: Moment }

// Two periods that only meet don't overlap.
pub spec fn overlap(a: Period, b: Period) -> Bool { a.start < b.end and b.start < a.end }

// `reach` has the latest end so far, at each of `by_start`.
pub type Periods { pub readonly by_start: List<Period>, reach: List<Moment> }
  claim every later in 0..@by_start.size {
    every earlier in 0..later { @by_start[earlier].start <= @by_start[later].start }
  }
  claim are_latest_ends(@reach, @by_start)

spec fn are_latest_ends(reach: [Moment], periods: [Period]) -> Bool {
  reach.size == periods.size and every at, end in reach {
    (every earlier in 0..at + 1 { periods[earlier].end <= end })
      and any earlier in 0..at + 1 { periods[earlier].end == end }
  }
}

pub fn Periods.new(take periods: List<Period>) -> Periods {
  claim is_permutation(result.by_start, old periods)

  periods.sort_by(period => period.start)
  var reach = List<Moment>()
  for period in periods { reach.push(max(period.end, reach.last() else period.end)) }

  Periods { by_start: periods, reach }
}

pub fn Periods.overlaps(self, other: Period) -> Bool {
  claim result == any period in @by_start { overlap(period, other) }

  begun = @by_start.partition_point(period => period.start < other.end)
  begun > 0 and other.start < @reach[begun - 1]
}
