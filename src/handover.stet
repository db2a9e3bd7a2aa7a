// When several meters are read at one time, the serial numbers at other times may tell which went
// out and which came in. A change is unexplained if the first meter at one time isn't the last one
// at the time before.

// Each is none unless all the orders with the fewest unexplained changes agree on it.
pub data Handover { outgoing: Text?, incoming: Text? }

// `read_together` has the serial numbers at each time that has any, in time order.
pub fn settle(read_together: [Set<Text>]) -> List<Handover> {
  firsts = best_firsts(read_together)
  lasts = best_firsts(read_together.reversed()).reversed()
  List.filled_by(read_together.size, at => Handover {
    outgoing: only(at_other_end(firsts[at], lasts[at])),
    incoming: only(at_other_end(lasts[at], firsts[at])),
  })
}

// Returns the meters that can come first at each time, with the fewest unexplained changes so far.
fn best_firsts(read_together: [Set<Text>]) -> List<Set<Text>> {
  var found = List<Set<Text>>(), in_service = Set<Text>()
  for serials in read_together {
    carried_on = serials.intersection(in_service)
    firsts = if carried_on.is_empty() { serials } else { carried_on }
    in_service = if serials.size == 1 { serials } else { at_other_end(serials, firsts) }
    found.push(firsts)
  }

  found
}

// One meter can't both go out and come in, so one that has to be at this end isn't at the other.
fn at_other_end(choices: Set<Text>, this_end: Set<Text>) -> Set<Text> {
  if this_end.size == 1 { choices.difference(this_end) } else { choices }
}

fn only(choices: Set<Text>) -> Text? {
  if choices.size == 1 { choices.keys()[0] } else { none }
}
