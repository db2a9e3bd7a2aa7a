// What a key asks before it acts on the list. No other key works until it's answered or canceled.
import extra/term_ui as ui
import extra/tui { Style }
import ./batch { Candidate, Limit, Reason }
import ./repair { BatchNumber }
import ./wording
import ./place { Change }

pub type Question = name(Text) | batch(BatchForm) | undo(count: Size)

pub type Answer = pending | canceled | confirmed

// The candidates can't go stale, since nothing is decided while a question is asked.
pub type BatchForm {
  candidates: List<Candidate>,
  has_max: Bool,
  typed: Text = "8",
  complaint: Text = "",
}

const width: ui.Length = :fixed(72)

pub fn Question.ask(edit self) -> Answer {
  match edit self {
    :name(text) => ask_for_name(edit text)
    :batch(form) => dialog("Fill the routine gaps with Enter", () => form.show())
    :undo(count) => ask_to_undo(count)
  }
}

// `contents` returns true when the analyst confirms.
fn dialog(title: Str, contents: fn() -> Bool) -> Answer {
  var answer: Answer = :pending
  ui.dialog("question", title, width: width, () => {
    if contents() { answer = :confirmed }
    if ui.is_pressed(:escape, help: "cancel") { answer = :canceled }
    ui.key_help()
  })

  answer
}

fn ask_for_name(edit text: Text) -> Answer {
  dialog("Narrow by name", () => {
    ui.label("List only the meters whose names contain this")
    ui.text_input("name", edit text)
  })
}

fn ask_to_undo(count: Size) -> Answer {
  dialog("Undo the latest batch", () => {
    ui.label("This reopens {count.with_noun("gap", "gaps")}, listed or not.")
    ui.is_pressed(:enter, help: "reopen")
  })
}

pub fn BatchForm.new(take candidates: List<Candidate>, has_max: Bool) -> BatchForm {
  BatchForm { candidates, has_max }
}

fn BatchForm.limit(self) -> Limit? { Limit.of(try @typed.trim().parse_digits(10)) }

fn BatchForm.refusal(self) -> Text? {
  limit = @limit() else return "The limit has to be a whole number from 1 to 9999."
  if batch.count(@candidates, limit, none) == 0 { return "There's no routine gap to fill." }
  none
}

// Returns true when Enter is pressed, unless that's refused.
fn BatchForm.show(edit self) -> Bool {
  ui.label("The most missing readings that a gap may have, from 1 to 9999")
  is_entered = ui.text_input("limit", edit @typed)
  if ui.has_changed("typed", @typed) { @complaint = "" }
  if is_entered { @complaint = @refusal() else "" }

  // A maximum adds a line, and a reason that may not fit beside the others.
  ui.column(height: :fixed(if @has_max { 4 } else { 2 }), () => {
    if @limit() is some(limit) { ui.text(tally(@candidates, limit, @has_max)) }
  })

  ui.label(@complaint, style: Style { color: :red })
  is_entered and @complaint.is_empty()
}

fn tally(candidates: [Candidate], limit: Limit, has_max: Bool) -> Text {
  routine = batch.count(candidates, limit, none).with_noun("routine gap", "routine gaps")
  estimated = wording.wh(batch.estimated_wh(candidates, limit))
  capped = if has_max { "\n{wording.capped(batch.capped(candidates, limit))}" } else { "" }
  reasons = Reason.all.filter(reason => has_max or reason is not :over_max)
  left_out = reasons.map(reason => "{batch.count(candidates, limit, reason)} {reason.title}")
  "{routine}, with {estimated} to be estimated{capped}\nLeft out: {left_out.join(", ")}"
}

// Returns the changes that a confirmed form stands for.
pub fn BatchForm.fills(self, number: BatchNumber) -> List<Change> {
  batch.fills(@candidates, @limit() else panic("a bad limit is refused"), number)
}
