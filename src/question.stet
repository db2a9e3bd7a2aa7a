// What a key asks before it acts on the list. No other key works until it's answered or canceled.
import extra/term_ui as ui

pub type Question = name(Text)

pub type Answer = pending | canceled | confirmed

const width: ui.Length = :fixed(64)

pub fn Question.ask(edit self) -> Answer {
  match edit self {
    :name(text) => ask_for_name(edit text)
  }
}

// `contents` returns true when the analyst confirms.
fn dialog(title: Str, contents: fn() -> Bool) -> Answer {
  var answer: Answer = :pending
  ui.dialog("question", title, width: width, () => {
    if contents() { answer = :confirmed }
    if ui.is_pressed(:escape, help: "cancel") { answer = :canceled }
    ui.key_help()
  })

  answer
}

fn ask_for_name(edit text: Text) -> Answer {
  dialog("Narrow by name", () => {
    ui.label("List only the meters whose names contain this")
    ui.text_input("name", edit text)
  })
}
