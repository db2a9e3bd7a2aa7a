// Decides which is the old meter when several are read at one time. The serial numbers at other
// times tell that if they can, and only what they leave open is guessed.
import ./quarters { Quarter }
import ./reports { TimedTotal }
import ./totals { Total }

// What the serial numbers tell about one time. A change is unexplained if the first meter at one
// time isn't the last one at the time before. Each field is none unless all the orders with the
// fewest unexplained changes agree on it.
data Handover { outgoing: Text?, incoming: Text? }

// The first and last time that each serial number was seen.
type Service = Map<Text?, (Quarter, Quarter)>

// How badly an order for two meters' totals fits. The earlier fields matter more.
data Misfit { serial_changes: Int, is_out_of_service: Bool, falls: Int, counted: Int }
Misfit is Ordered

// They're the same totals, and only those of one time have changed places.
spec fn is_reordering(ordered: [TimedTotal], sorted: [TimedTotal]) -> Bool {
  is_permutation(ordered, sorted)
    and ordered.size == sorted.size
    and every index, timed in ordered { timed.at == sorted[index].at }
}

// `sorted` is in time order, and totals that share a time have different serial numbers.
pub fn old_meters_first(take sorted: List<TimedTotal>) -> List<TimedTotal> {
  claim is_reordering(result, old sorted)

  times = sorted.chunks_by(timed => timed.at)
  if times.size == sorted.size { return sorted }
  (handovers, service) = (handovers_at(times), times_of_service(sorted))
  var ordered = List<TimedTotal>()
  for index, together in times {
    invariant is_reordering(ordered, times[..index].flat_map(done => done))

    if together.size == 1 {
      ordered.extend(together)
    } else {
      (earlier, later) = (lone_total(times, index - 1), lone_total(times, index + 1))
      ordered.append(order(together, handovers[together[0].at], earlier, later, service))
    }
  }

  ordered
}

// Orders the totals of one time. The sort is stable, so the guess counts only among the meters
// that the serial numbers don't put first or last.
fn order(
  together: [TimedTotal],
  told: Handover,
  earlier: Total?,
  later: Total?,
  service: Service,
) -> List<TimedTotal> {
  proved require every timed in together { timed.at == together[0].at }
  claim is_reordering(result, together)

  guess(together, earlier, later, service).sorted_by(timed => {
    (timed.total.serial != told.outgoing, timed.total.serial == told.incoming)
  })
}

// Has an entry for each time whose totals have serial numbers.
fn handovers_at(times: [[TimedTotal]]) -> Map<Quarter, Handover> {
  named = times.filter(together => together[0].total.serial is not none)
  serials = named.map(together => Set.of(together.filter_map(timed => timed.total.serial)))

  // Earlier times tell which meter can come first, and later ones, read backward, which can be
  // last.
  firsts = best_firsts(serials)
  lasts = best_firsts(serials.reversed()).reversed()
  var handovers = Map<Quarter, Handover>()
  for at, together in named {
    handovers[together[0].at] = Handover {
      outgoing: only(at_other_end(firsts[at], lasts[at])),
      incoming: only(at_other_end(lasts[at], firsts[at])),
    }
  }

  handovers
}

// Returns the meters that can come first at each time, with the fewest unexplained changes so far.
fn best_firsts(read_together: [Set<Text>]) -> List<Set<Text>> {
  var found = List<Set<Text>>(), in_service = Set<Text>()
  for serials in read_together {
    carried_on = serials.intersection(in_service)
    firsts = if carried_on.is_empty() { serials } else { carried_on }
    in_service = if serials.size == 1 { serials } else { at_other_end(serials, firsts) }
    found.push(firsts)
  }

  found
}

// One meter can't both go out and come in, so one that has to be at this end isn't at the other.
fn at_other_end(choices: Set<Text>, this_end: Set<Text>) -> Set<Text> {
  if this_end.size == 1 { choices.difference(this_end) } else { choices }
}

fn only(choices: Set<Text>) -> Text? {
  if choices.size == 1 { choices.keys()[0] } else { none }
}

// Begins with the meters' times of service. Those mislead if a meter comes back, or if only the
// replacement has serial numbers, so each pair in turn changes places if it then fits better.
fn guess(
  together: [TimedTotal],
  earlier: Total?,
  later: Total?,
  service: Service,
) -> List<TimedTotal> {
  claim is_permutation(result, together)

  var guessed = together.sorted_by(timed => service[timed.total.serial])
  for index in 1..guessed.size {
    // Among three or more, only the outer ones are next to another time's total.
    before = if index == 1 { earlier } else { none }
    after = if index == guessed.size - 1 { later } else { none }
    (first, second) = (guessed[index - 1].total, guessed[index].total)
    if misfit(before, second, first, after, service)
        < misfit(before, first, second, after, service) {
      guessed.swap(index - 1, index)
    }
  }

  guessed
}

fn misfit(
  earlier: Total?,
  outgoing: Total,
  incoming: Total,
  later: Total?,
  service: Service,
) -> Misfit {
  var steps = List<(Total, Total)>()
  if earlier is some(total) { steps.push((total, outgoing)) }
  if later is some(total) { steps.push((incoming, total)) }
  Misfit {
    serial_changes: steps.count(((from, to)) => totals.is_another_meter(from, to)),
    is_out_of_service: service[outgoing.serial].1 > service[incoming.serial].0,
    falls: steps.count(((from, to)) => to.wh < from.wh),
    counted: steps.sum(((from, to)) => to.wh - from.wh),
  }
}

fn times_of_service(sorted: [TimedTotal]) -> Service {
  var service = Service()
  for timed in sorted {
    service.get_or_insert(timed.total.serial, (timed.at, timed.at)).1 = timed.at
  }

  service
}

// Returns that time's total, unless it has several, whose own order would be a guess.
fn lone_total(times: [[TimedTotal]], index: Int) -> Total? {
  [timed] = try times.get(index) else return none
  timed.total
}
