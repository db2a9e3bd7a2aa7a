// How the queue, batches and saves refer to one span of the loaded meters.
import ./repair { BatchNumber, Decision }

// A place holds only for this start, so it's never saved.
pub data Place { meter_index: Size, repair_index: Size }

// A new decision for one span. `batch` is none if it's made by hand, or is an undo.
pub data Change { place: Place, decision: Decision, batch: BatchNumber? }
