// The queue of gaps, and where the analyst is in it. This knows nothing of the screen or of files.
import zone { Zone }
import ./meter { Meter }
import ./repair { Repair, State }

// A gap in the queue. Its state is kept here, since working that out reads the whole span.
pub data Gap { meter_index: Size, repair_index: Size, state: State }

pub type App {
  pub readonly meters: List<Meter>,
  pub readonly local: Zone,
  pub readonly queue: List<Gap>,
  pub readonly selected: Size = 0,
}

pub fn App.new(take meters: List<Meter>, take local: Zone) -> App {
  var queue = List<Gap>()
  for meter_index, meter in meters {
    for repair_index, repair in meter.repairs {
      state = repair.state()
      if state is not :sound { queue.push(Gap { meter_index, repair_index, state }) }
    }
  }

  App { meters, local, queue }
}

pub fn App.meter(self, row: Size) -> read Meter { @meters[@queue[row].meter_index] }

pub fn App.repair(self, row: Size) -> read Repair { @meter(row).repairs[@queue[row].repair_index] }

pub fn App.count(self, state: State) -> Size { @queue.count(gap => gap.state == state) }

pub fn App.select(edit self, row: Size) {
  require row < @queue.size

  @selected = row
}
