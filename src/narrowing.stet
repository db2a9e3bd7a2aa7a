// Which gaps the analyst wants listed.
import ./repair { State }

// A `state` of none stands for all of them.
pub data Narrowing { state: State? = none }

const listable_states: List<State> = [:open, :investigating, :waiting, :filled, :explained, :visit]

pub fn Narrowing.with_next_state(self) -> Narrowing {
  next = if @state is some(state) {
    (listable_states.find(state) else panic("it came from that list")) + 1
  } else {
    0
  }

  Narrowing { ..self, state: listable_states.get(next) }
}

pub fn Narrowing.is_clear(self) -> Bool { self == Narrowing {} }

pub fn Narrowing.admits(self, state: State) -> Bool { @state is none or @state == state }

pub fn Narrowing.description(self) -> Text { @state?.name else "all states" }
