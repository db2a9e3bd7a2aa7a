// Asks for the two totals that the fitter wrote down when a meter was replaced.
import extra/term_ui as ui
import extra/tui { Style }
import ./review { Review }
import ./totals { Explanation, Total }

pub type Form {
  opening: Total,
  closing: Total,
  old_final: Text = "",
  new_first: Text = "",
  complaint: Text = "",
}

type Mistake { message: Text }

// Fails with the refusal if no replacement can explain this gap.
pub fn open(current: Review) -> Form {
  span = current.preview.span
  if review.replacement_obstacle(span) is some(refusal) { fail refusal }
  (opening, closing) = span.judged_totals() else panic("nothing stands in its way")
  var form = Form { opening, closing }
  if current.explanation is :replaced(old_final, new_first) {
    (form.old_final, form.new_first) = ("{old_final}", "{new_first}")
  }

  form
}

fn Form.explanation(self) -> Explanation {
  (some(old_final), some(new_first)) = (
    totals.parse_wh(@old_final.trim()),
    totals.parse_wh(@new_first.trim()),
  ) else fail Mistake { message: "Type both totals in whole watt-hours, with digits only." }
  if old_final < @opening.wh {
    fail Mistake { message: "The old meter can't have run backward." }
  }

  if new_first > @closing.wh {
    fail Mistake { message: "The new meter can't have run backward." }
  }

  :replaced(old_final, new_first)
}

// Returns true if the review took the explanation.
fn Form.submit(edit self, edit current: Review) -> Bool {
  current.try_explanation(@explanation()) catch e {
    @complaint = match e {
      Mistake(mistake) => mistake.message
      review.Refusal(refusal) => refusal.message
    }

    return false
  }

  true
}

// Returns true when the form should close.
pub fn Form.show(edit self, edit current: Review) -> Bool {
  var is_finished = false
  ui.dialog("replacement", "Meter replaced", width: :fixed(64), () => {
    ui.label("The old meter's final total (at least {@opening.wh} Wh)")
    if ui.text_input("old", edit @old_final) { ui.focus("new") }
    ui.label("The new meter's first total (at most {@closing.wh} Wh)")
    if ui.text_input("new", edit @new_first) { is_finished = @submit(edit current) }
    ui.text(@complaint, style: Style { color: :red })
    if ui.is_pressed(:escape, help: "cancel") { is_finished = true }
    ui.key_help()
  })

  is_finished
}
