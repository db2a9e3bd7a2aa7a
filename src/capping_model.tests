// A slow model of capping, which the tests of shares and of whole sessions compare with.
import ./share { Shares }

// Each exact share is kept as a fraction of `scale`. It caps the first
// part that's too large, hands on what that loses, and looks again.
pub fn one_at_a_time(amount: Int, weights: [Size], most: Int) -> Shares {
  var scale = i128(weights.sum()), exact = weights.map(weight => i128(amount) * weight)
  var is_capped = List.filled(weights.size, false)
  while exact.find_where(share => share > most * scale) is some(over) {
    lost = exact[over] - most * scale
    exact[over] -= lost
    is_capped[over] = true
    var takes = List.filled_by(weights.size, at => if is_capped[at] { 0 } else { Int(weights[at]) })
    if takes.sum() == 0 {
      takes = is_capped.map(is_full => if is_full { 0 } else { 1 })
    }

    exact = List.filled_by(exact.size, at => exact[at] * takes.sum() + lost * takes[at])
    scale *= takes.sum()
  }

  parts = List.filled_by(exact.size, at => {
    Size(exact[..at + 1].sum() / scale - exact[..at].sum() / scale)
  })

  Shares { parts, capped: is_capped.count(is_full => is_full) }
}
