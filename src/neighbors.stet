// What a meter's other totals say about two consecutive ones. Every list of totals here is one
// meter's, in order, and step `at` is the one that ends at the total with that index.
import ./totals { Total, Wh }

// The serial numbers are the nearest on each side of the step, counting its own two totals'.
pub data Context {
  serial_before: Text? = none,
  serial_after: Text? = none,
  is_opening_suspect: Bool = false,
  is_closing_suspect: Bool = false,
}

pub fn Context.has_suspect(self) -> Bool { @is_opening_suspect or @is_closing_suspect }

spec fn nearest_before(ordered: [Total], at: Int) -> Text? {
  if not 0 <= at <= ordered.size { return none }
  ordered[..at].last_where(total => total.serial is not none)?.serial
}

spec fn nearest_after(ordered: [Total], at: Int) -> Text? {
  if not 0 <= at <= ordered.size { return none }
  ordered[at..].first_where(total => total.serial is not none)?.serial
}

spec fn changes_serial(ordered: [Total], at: Int) -> Bool {
  (before, after) = (nearest_before(ordered, at), nearest_after(ordered, at))
  before is not none and after is not none and before != after
}

// The totals between `before` and `after` all equal the one at `at`, and those two cast doubt on
// it.
spec fn is_suspect_between(ordered: [Total], before: Int, at: Int, after: Int) -> Bool {
  0 <= before < at < after < ordered.size
    and ordered[before].wh <= ordered[after].wh
    and (ordered[at].wh < ordered[before].wh or ordered[at].wh > ordered[after].wh)
    and (every other in before + 1..after { ordered[other].wh == ordered[at].wh })
    and every step in before + 1..after + 1 { not changes_serial(ordered, step) }
}

spec fn is_suspect(ordered: [Total], at: Int) -> Bool {
  any before in 0..at {
    any after in at + 1..ordered.size { is_suspect_between(ordered, before, at, after) }
  }
}

// The context of a step, as NOTES.md has it. This calls none of the code that decides.
pub spec fn describes(context: Context, ordered: [Total], at: Int) -> Bool {
  context.serial_before == nearest_before(ordered, at)
    and context.serial_after == nearest_after(ordered, at)
    and context.is_opening_suspect == is_suspect(ordered, at - 1)
    and context.is_closing_suspect == is_suspect(ordered, at)
}

// Returns the context of each step.
pub fn contexts(ordered: [Total]) -> List<Context> {
  claim result.size == ordered.size
  claim every at, context in result { describes(context, ordered, at) }

  // A counter that never goes down is never doubted.
  claim if every at in 1..ordered.size { ordered[at - 1].wh <= ordered[at].wh } {
    every context in result {
      not context.is_opening_suspect and not context.is_closing_suspect
    }
  }

  (before, after) = (serials_before(ordered), serials_after(ordered))
  serial_changes = List.filled_by(ordered.size, at => totals.serials_differ(before[at], after[at]))
  suspect = suspects(ordered, serial_changes)
  List.filled_by(ordered.size, at => Context {
    serial_before: before[at],
    serial_after: after[at],
    is_opening_suspect: at > 0 and suspect[at - 1],
    is_closing_suspect: suspect[at],
  })
}

fn serials_before(ordered: [Total]) -> List<Text?> {
  claim result.size == ordered.size
  claim every at, serial in result { serial == nearest_before(ordered, at) }

  var serials = List<Text?>.filled(ordered.size, none)
  for at in 1..ordered.size { serials[at] = ordered[at - 1].serial else serials[at - 1] }
  serials
}

fn serials_after(ordered: [Total]) -> List<Text?> {
  claim result.size == ordered.size
  claim every at, serial in result { serial == nearest_after(ordered, at) }

  var serials = ordered.map(total => total.serial)
  for at in reverse 1..ordered.size {
    invariant every index, serial in serials {
      serial == if index < at - 1 { ordered[index].serial } else { nearest_after(ordered, index) }
    }

    if serials[at - 1] is none { serials[at - 1] = serials[at] }
  }

  serials
}

fn is_out_of_line(before: Wh, wh: Wh, after: Wh) -> Bool {
  before <= after and not (before <= wh <= after)
}

// Returns whether each total is suspect. A run of equal totals from `first` is judged at its end.
fn suspects(ordered: [Total], serial_changes: [Bool]) -> List<Bool> {
  proved require serial_changes.size == ordered.size
  proved require every at, changes in serial_changes { changes == changes_serial(ordered, at) }
  claim result.size == ordered.size
  claim every at, found in result { found == is_suspect(ordered, at) }

  var suspect = List.filled(ordered.size, false), first = 0
  for after in 1..ordered.size {
    invariant 0 <= first < after and suspect.size == ordered.size
    invariant first == 0 or serial_changes[first] or ordered[first - 1].wh != ordered[first].wh
    invariant every at in first + 1..after {
      ordered[at].wh == ordered[first].wh and not serial_changes[at]
    }

    invariant every at, found in suspect { found == (at < first and is_suspect(ordered, at)) }

    if not serial_changes[after] {
      if ordered[after].wh == ordered[first].wh { continue }
      if first > 0
          and not serial_changes[first]
          and is_out_of_line(ordered[first - 1].wh, ordered[first].wh, ordered[after].wh) {
        for at in first..after { suspect[at] = true }
      }
    }

    first = after
  }

  suspect
}
