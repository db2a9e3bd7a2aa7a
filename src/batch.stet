// Which gaps are routine, and so can be filled together, and which are reopened to take that back.
import zone { Zone }
import ./history
import ./meter { Change, Meter, Place }
import ./repair { BatchNumber, Decision }
import ./review { Review }
import ./wording

// The most missing readings that a routine gap may have.
pub type Limit = Int where 1 <= it <= 9999

pub table Reason | title: Str {
  changed        | "changed"
  too_long       | "too long"
  no_usual       | "no usual"
  unusual        | "unusual"
}

// An open gap, with all that's needed to judge it under any limit.
pub data Candidate {
  place: Place,
  has_changed: Bool,
  missing: Size,
  // What `s` and Enter would decide. It's none if there's no shaped fill.
  shaped: Decision?,
  has_warning: Bool,
}

// `places` are the open gaps to judge, in the order of the queue.
pub fn candidates(
  meters: [Meter],
  places: [Place],
  changed: Set<Place>,
  local: Zone,
) -> List<Candidate> {
  var found = List<Candidate>()
  for of_meter in places.chunks_by(place => place.meter_index) {
    last = of_meter[of_meter.size - 1]
    meter = meters[last.meter_index]

    // Sorting a year into days takes far longer than one fill, so a meter's gaps share them.
    past = history.real_days(meter, meter.repairs[last.repair_index].span.end(), local)
    for place in of_meter {
      current = Review.with_past(past, meter.repairs[place.repair_index], local)
      found.push(candidate(place, changed.has(place), current))
    }
  }

  found
}

fn candidate(place: Place, has_changed: Bool, take current: Review) -> Candidate {
  missing = current.preview.span.missing()
  current.try_method(:shaped) catch _ {
    return Candidate { place, has_changed, missing, shaped: none, has_warning: false }
  }

  (_, has_warning) = wording.verdict(current)
  Candidate { place, has_changed, missing, shaped: current.preview.decision, has_warning }
}

// Returns why the gap is left out, or none if it's routine.
pub fn Candidate.reason(self, limit: Limit) -> Reason? {
  if @has_changed { return :changed }
  if @missing > limit { return :too_long }
  if @shaped is none { return :no_usual }
  if @has_warning { :unusual } else { none }
}

pub fn count(gaps: [Candidate], limit: Limit, reason: Reason?) -> Size {
  gaps.count(gap => gap.reason(limit) == reason)
}

pub fn estimated_wh(gaps: [Candidate], limit: Limit) -> Int {
  gaps.sum(gap => if gap.reason(limit) is none and gap.shaped is some(:fill(fill)) {
    Int(fill.estimates.sum())
  } else {
    0
  })
}

// Returns the changes that fill the routine gaps.
pub fn fills(gaps: [Candidate], limit: Limit, number: BatchNumber) -> List<Change> {
  gaps.filter(gap => gap.reason(limit) is none).map(gap => Change {
    place: gap.place,
    decision: gap.shaped else panic("a routine gap has a shaped fill"),
    batch: number,
  })
}

// Returns the changes that reopen the latest batch's gaps. A saved fill that isn't in force is on
// no span, so it's left alone.
pub fn undo_latest(meters: [Meter]) -> List<Change> {
  var latest: BatchNumber = 0, changes = List<Change>()
  for meter_index, meter in meters {
    for repair_index, repair in meter.repairs {
      number = repair.batch else continue
      if number < latest { continue }
      if number > latest { (latest, changes) = (number, []) }
      changes.push(Change {
        place: Place { meter_index, repair_index },
        decision: :undecided,
        batch: none,
      })
    }
  }

  changes
}
