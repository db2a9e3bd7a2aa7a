// What a meter's other totals say about two consecutive ones. Every list of totals here is one
// meter's, in order, and step `at` is the one that ends at the total with that index.
import ./totals { Total }

// The serial numbers are the nearest on each side of the step, counting its own two totals'.
pub data Context { serial_before: Text? = none, serial_after: Text? = none }

// Returns the context of each step.
pub fn contexts(ordered: [Total]) -> List<Context> {
  (before, after) = (serials_before(ordered), serials_after(ordered))
  List.filled_by(ordered.size, at => Context { serial_before: before[at], serial_after: after[at] })
}

fn serials_before(ordered: [Total]) -> List<Text?> {
  var serials = List<Text?>.filled(ordered.size, none)
  for at in 1..ordered.size { serials[at] = ordered[at - 1].serial else serials[at - 1] }
  serials
}

fn serials_after(ordered: [Total]) -> List<Text?> {
  var serials = ordered.map(total => total.serial)
  for at in reverse 1..ordered.size {
    if serials[at - 1] is none { serials[at - 1] = serials[at] }
  }

  serials
}
