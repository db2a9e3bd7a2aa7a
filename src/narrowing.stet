// Which gaps the analyst wants listed.
import ./repair { State }

// A `state` of none stands for all of them. `text` has to be in the meter's name.
pub data Narrowing { state: State? = none, text: Text = "" }

const listable_states: List<State> = [:open, :investigating, :waiting, :filled, :explained, :visit]

pub fn Narrowing.with_next_state(self) -> Narrowing {
  next = if @state is some(state) {
    (listable_states.find(state) else panic("it came from that list")) + 1
  } else {
    0
  }

  Narrowing { ..self, state: listable_states.get(next) }
}

pub fn Narrowing.is_clear(self) -> Bool { self == Narrowing {} }

pub fn Narrowing.admits(self, meter_name: Str, state: State) -> Bool {
  (@state is none or @state == state) and meter_name.lower_ascii().contains(@text.lower_ascii())
}

pub fn Narrowing.description(self) -> Text {
  meters: Text = if @text.is_empty() { "all meters" } else { "names with \"{@text}\"" }
  "{@state?.name else "all states"}, {meters}"
}
