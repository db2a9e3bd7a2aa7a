// Which gaps are routine, and so can be filled together, and which are reopened to take that back.
import zone { Zone }
import ./history
import ./meter { Meter }
import ./repair { BatchNumber, MaxWh, Offer }
import ./review { Review }
import ./place { Change, Place }

// The most missing readings that a routine gap may have.
pub type Limit = Int where 1 <= it <= 9999

pub table Reason | title: Str {
  changed        | "changed"
  too_long       | "too long"
  over_max       | "over max"
  no_usual       | "no usual"
  unusual        | "unusual"
}

// What comes of trying a shaped fill. An offer is what `s` and Enter would decide.
pub type Shaping = over_max | no_usual | unusual(Offer) | ordinary(Offer)

// An open gap, with all that's needed to judge it under any limit.
pub data Candidate { place: Place, has_changed: Bool, missing: Size, shaping: Shaping }

fn Shaping.offer(self) -> read Offer? {
  match self {
    :unusual(offer) | :ordinary(offer) => offer
    :over_max | :no_usual => none
  }
}

// The candidate has the facts of the gap at its place, and any fill in it is within the maximum.
spec fn is_true_to_gap(
  gap: Candidate,
  meters: [Meter],
  changed: Set<Place>,
  max_wh: MaxWh?,
) -> Bool {
  gap.has_changed == changed.has(gap.place)
    and meters.get(gap.place.meter_index) is some(meter)
    and meter.repairs.get(gap.place.repair_index) is some(current)
    and gap.missing == current.span.readings.count(reading => reading is none)
    and if gap.shaping is :unusual(offer) | :ordinary(offer) {
      repair.is_within(offer.fill, max_wh)
    }
}

// `places` are the open gaps to judge, in the order of the queue.
pub fn candidates(
  meters: [Meter],
  places: [Place],
  changed: Set<Place>,
  local: Zone,
  max_wh: MaxWh?,
) -> List<Candidate> {
  claim result.map(gap => gap.place) == places
  claim every gap in result { is_true_to_gap(gap, meters, changed, max_wh) }

  var found = List<Candidate>()
  by_meter = places.chunks_by(place => place.meter_index)
  for index, on_one_meter in by_meter {
    invariant found.map(gap => gap.place) == by_meter[..index].flat_map(done => done)

    // Sorting a year into days takes far longer than one fill, so a meter's gaps share them.
    past = history.real_days(meters[on_one_meter[0].meter_index], local)
    found.append(on_one_meter.map(place => {
      gap = meters[place.meter_index].repairs[place.repair_index]
      Candidate {
        place,
        has_changed: changed.has(place),
        missing: gap.span.missing(),
        shaping: try_shape(Review.with_past(past, gap, local, max_wh)),
      }
    }))
  }

  found
}

fn try_shape(take current: Review) -> Shaping {
  claim if result is :unusual(offer) | :ordinary(offer) {
    repair.is_within(offer.fill, (old current).max_wh)
  }

  current.try_method(:shaped) catch refusal {
    return if refusal is :over_max { :over_max } else { :no_usual }
  }

  :fill(fill) = current.preview.decision else panic("a fill is being tried")
  offer = Offer { fill, capped: current.capped }
  if current.outlook().is_unusual() { :unusual(offer) } else { :ordinary(offer) }
}

// Returns why the gap is left out, or none if it's routine.
pub fn Candidate.reason(self, limit: Limit) -> Reason? {
  if @has_changed { return :changed }
  if @missing > limit { return :too_long }
  match @shaping {
    :over_max => :over_max
    :no_usual => :no_usual
    :unusual(_) => :unusual
    :ordinary(_) => none
  }
}

// Returns the fill that a batch gives the gap, or none if it's left out.
fn Candidate.routine_offer(self, limit: Limit) -> read Offer? {
  if @reason(limit) is none { @shaping.offer() } else { none }
}

pub fn count(gaps: [Candidate], limit: Limit, reason: Reason?) -> Size {
  gaps.count(gap => gap.reason(limit) == reason)
}

pub fn estimated_wh(gaps: [Candidate], limit: Limit) -> Int {
  gaps.sum(gap => Int(gap.routine_offer(limit)?.fill.estimates.sum() else 0))
}

pub fn capped(gaps: [Candidate], limit: Limit) -> Size {
  gaps.sum(gap => gap.routine_offer(limit)?.capped else 0)
}

spec fn is_routine(gap: Candidate, limit: Int) -> Bool {
  not gap.has_changed and gap.missing <= limit and gap.shaping is :ordinary(_)
}

spec fn gives_shaped_fill(change: Change, gap: Candidate, number: Int) -> Bool {
  change.place == gap.place
    and change.decision is :fill(fill)
    and gap.shaping is :ordinary(offer)
    and offer.fill == fill
    and change.batch is some(given)
    and given == number
}

// Returns the changes that fill the routine gaps.
pub fn fills(gaps: [Candidate], limit: Limit, number: BatchNumber) -> List<Change> {
  // There are as many as the screen counted.
  claim result.size == count(gaps, limit, none)

  // Each gives a routine gap its own shaped fill, and no routine gap is left out.
  claim every change in result {
    any gap in gaps {
      is_routine(gap, limit) and gives_shaped_fill(change, gap, number)
    }
  }

  claim every gap in gaps {
    if is_routine(gap, limit) {
      any change in result { gives_shaped_fill(change, gap, number) }
    }
  }

  gaps.filter(gap => gap.reason(limit) is none).map(gap => Change {
    place: gap.place,
    decision: :fill(gap.shaping.offer()?.fill else panic("a routine gap has a shaped fill")),
    batch: number,
  })
}

pub spec fn batch_at(meters: [Meter], place: Place) -> BatchNumber? {
  (try (try meters.get(place.meter_index)).repairs.get(place.repair_index)).batch
}

// Returns the latest batch that has a fill in force. No span has a fill that's set aside.
fn latest_batch(meters: [Meter]) -> BatchNumber? {
  claim every meter in meters {
    every repair in meter.repairs {
      if repair.batch is some(number) { result is some(latest) and number <= latest }
    }
  }

  claim result is none or any meter in meters {
    any repair in meter.repairs { repair.batch == result }
  }

  var latest: BatchNumber? = none
  for meter in meters {
    for repair in meter.repairs {
      if repair.batch is some(number) { latest = max(number, latest else number) }
    }
  }

  latest
}

// Returns the changes that reopen the latest batch's gaps.
pub fn undo_latest(meters: [Meter]) -> List<Change> {
  // It only reopens gaps, and never one that was decided by hand.
  claim every change in result {
    change.decision is :undecided and batch_at(meters, change.place) is not none
  }

  // They're all the gaps of the latest batch, and no others.
  claim every change in result { batch_at(meters, change.place) == latest_batch(meters) }
  claim every meter_index, meter in meters {
    every at, repair in meter.repairs {
      if repair.batch is not none and repair.batch == latest_batch(meters) {
        any change in result {
          change.place.meter_index == meter_index and change.place.repair_index == at
        }
      }
    }
  }

  latest = latest_batch(meters) else return []
  var changes = List<Change>()
  for meter_index, meter in meters {
    for repair_index, repair in meter.repairs {
      if repair.batch != latest { continue }
      changes.push(Change {
        place: Place { meter_index, repair_index },
        decision: :undecided,
        batch: none,
      })
    }
  }

  changes
}
