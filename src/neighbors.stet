// What a meter's other totals say about two consecutive ones. Every list of totals here is one
// meter's, in order, and step `at` is the one that ends at the total with that index.
import ./totals { Total, Wh }

// The serial numbers are the nearest on each side of the step, counting its own two totals'.
pub data Context {
  serial_before: Text? = none,
  serial_after: Text? = none,
  is_opening_suspect: Bool = false,
  is_closing_suspect: Bool = false,
}

pub fn Context.has_suspect(self) -> Bool { @is_opening_suspect or @is_closing_suspect }

// Returns the context of each step.
pub fn contexts(ordered: [Total]) -> List<Context> {
  (before, after) = (serials_before(ordered), serials_after(ordered))
  serial_changes = List.filled_by(ordered.size, at => totals.serials_differ(before[at], after[at]))
  suspect = suspects(ordered, serial_changes)
  List.filled_by(ordered.size, at => Context {
    serial_before: before[at],
    serial_after: after[at],
    is_opening_suspect: at > 0 and suspect[at - 1],
    is_closing_suspect: suspect[at],
  })
}

fn serials_before(ordered: [Total]) -> List<Text?> {
  var serials = List<Text?>.filled(ordered.size, none)
  for at in 1..ordered.size { serials[at] = ordered[at - 1].serial else serials[at - 1] }
  serials
}

fn serials_after(ordered: [Total]) -> List<Text?> {
  var serials = ordered.map(total => total.serial)
  for at in reverse 1..ordered.size {
    if serials[at - 1] is none { serials[at - 1] = serials[at] }
  }

  serials
}

fn is_out_of_line(before: Wh, wh: Wh, after: Wh) -> Bool {
  before <= after and not (before <= wh <= after)
}

// Returns whether each total is suspect. A run of equal totals from `first` is judged at its end.
fn suspects(ordered: [Total], serial_changes: [Bool]) -> List<Bool> {
  var suspect = List.filled(ordered.size, false), first = 0
  for after in 1..ordered.size {
    if not serial_changes[after] {
      if ordered[after].wh == ordered[first].wh { continue }
      if first > 0
          and not serial_changes[first]
          and is_out_of_line(ordered[first - 1].wh, ordered[first].wh, ordered[after].wh) {
        for at in first..after { suspect[at] = true }
      }
    }

    first = after
  }

  suspect
}
