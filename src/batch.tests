import random
import tzdata
import ./fixtures { household, quarter }
import ./meter_generator { pick }
import ./repair { Decision }
import ./reports { Reading, TimedTotal }
import ./totals { Total, Wh }

const wednesday = Place { meter_index: 0, repair_index: 2 }

// The usual for this gap is 400 Wh.
fn leaving(wh: Wh, changed: Set<Place> = Set(), max_wh: MaxWh? = none) -> Candidate {
  candidates([household("M", 50_000, 59_400 + wh)], [wednesday], changed, Zone.new_utc(), max_wh)[0]
}

test "a gap is routine from a third of the usual to three times it" {
  expect leaving(each(134, 400, 1200)).reason(2) is none
  expect leaving(each(0, 133, 1201)).reason(2) == :unusual
}

test "a gap is left out for the first reason that applies" {
  expect leaving(0, Set.of([wednesday])).reason(1) == :changed
  expect leaving(0).reason(1) == :too_long
  expect Candidate { ..leaving(0), shaping: :no_usual }.reason(1) == :too_long
  expect Candidate { ..leaving(0), shaping: :no_usual }.reason(2) == :no_usual
}

test "a capped gap is routine, and one with too much left for the maximum is over max" {
  expect leaving(800, max_wh: 400).reason(2) is none
  expect leaving(each(801, 1201), max_wh: 400).reason(2) == :over_max
  expect leaving(801, max_wh: 400).reason(1) == :too_long
}

test "only the routine gaps' capped quarter-hours are counted" {
  gaps = [800, 1200, 1201].map(wh => leaving(wh, max_wh: 601))
  expect gaps.map(gap => gap.shaping.offer()?.capped) == [0, 1, 1] and capped(gaps, 2) == 1
}

// Ten days across a change of the clocks. Its totals come at any time, and are often a little high.
fn random_meter(edit rng: random.Rng, start: Int) -> Meter {
  var readings = List<Reading>(), totals = List<TimedTotal>(), counter: Wh = 0, outage = 0
  peak = pick(edit rng, [1, 3, 500])
  for at in start..start + 10 * 96 {
    if rng.below(40) == 0 {
      counter += pick(edit rng, [0, 0, 2000])
      totals.push(TimedTotal { at, total: Total { wh: counter } })
    }

    if outage == 0 and rng.below(50) == 0 { outage = pick(edit rng, [1, 2, 8, 9, 30]) }
    wh = rng.below(peak)
    counter += wh
    readings.push(Reading { at, wh: if outage > 0 { none } else { wh } })
    if outage > 0 { outage -= 1 }
  }

  Meter.new("M", readings, totals) catch _ { panic("nothing conflicts") }
}

test "each gap is judged as it would be if it were selected alone" (seed: Int) {
  set_time_limit(120s)
  var rng = random.new(seed)

  // In St John's the clocks went back across midnight.
  (zone_name, start) = pick(edit rng, [
    ("Europe/Berlin", "2026-03-24T00:00:00Z"),
    ("Europe/Berlin", "2026-10-20T00:00:00Z"),
    ("America/St_Johns", "2010-10-30T00:00:00Z"),
  ])
  local = tzdata.load(zone_name) else panic("that's a zone")
  meters = List.filled_by(2, _ => random_meter(edit rng, quarter(start)))
  var places = List<Place>()
  for meter_index, meter in meters {
    for repair_index, repair in meter.repairs {
      if repair.state() is :open and rng.below(4) > 0 {
        places.push(Place { meter_index, repair_index })
      }
    }
  }

  max_wh = MaxWh.of(pick(edit rng, [0, 0, 1, 2, 300]))
  found = candidates(meters, places, Set(), local, max_wh)
  expect found.map(gap => gap.place) == places
  for gap in found {
    meter = meters[gap.place.meter_index]
    var alone = Review.new(meter, meter.repairs[gap.place.repair_index], local, max_wh)
    if not alone.can_fill(:as_read) {
      expect gap.shaping is :over_max
    } else if not alone.offers_shape() {
      expect gap.shaping is :no_usual
    } else {
      alone.try_method(:shaped)
      expect gap.shaping.offer().map(offer => Decision.fill(offer.fill)) == alone.preview.decision
      expect gap.shaping.offer()?.capped == alone.capped
      expect (gap.shaping is :unusual(_)) == alone.outlook().is_unusual()
    }
  }
}
