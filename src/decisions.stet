// The file of decisions. Each is saved with the facts that it was made on, and with its estimates,
// so that what's exported later is just what the analyst saw and accepted.
import io
import json { Json }
import ./meter { Meter }
import ./quarters
import ./repair { Decision }
import ./span { Hole, Span }
import ./totals { Total }

const file_name = "decisions.json"

data Facts {
  start: Moment,
  end: Moment,
  opening: Total?,
  closing: Total?,
  real_wh: Size,
  holes: List<Hole>,
}

data Entry { facts: Facts, decision: Decision }

// This keeps decisions about gaps that aren't in today's files, too.
data Saved { by_meter: Map<Text, List<Entry>> = Map() }
Saved is Json { is_saved = true }

pub data Damaged { message: Text }

pub type Decisions { pub readonly folder: Path, saved: Saved }

fn file_in(folder: Path) -> Path { "{folder}/{file_name}" }

fn facts_of(span: Span) -> Facts {
  Facts {
    start: quarters.moment(span.start),
    end: quarters.moment(span.end()),
    opening: span.opening,
    closing: span.closing,
    real_wh: span.measured(),
    holes: span.holes(),
  }
}

pub fn open(folder: Path) -> Decisions {
  path = file_in(folder)
  contents = io.read(path) catch io.Error { reason: :missing, .. } {
    return Decisions { folder, saved: Saved {} }
  }

  saved = json.decode_saved<Saved>(contents) catch e {
    fail Damaged { message: "{path.display()} is damaged: {e}" }
  }

  Decisions { folder, saved }
}

// Gives each gap the decision that was made on its present facts. Returns how many gaps are left
// without one because their facts have changed.
pub fn Decisions.restore(self, edit meters: List<Meter>) -> Size {
  var changed: Size = 0
  for edit meter in meters {
    entries = @saved.by_meter.get(meter.name) else continue
    for edit repair in meter.repairs {
      if repair.span.problem() is none { continue }
      facts = facts_of(repair.span)
      if entries.first_where(entry => entry.facts == facts) is some(entry) {
        repair.decide(entry.decision) catch _ {
          fail Damaged {
            message: "{file_in(@folder).display()} is damaged: a fill for meter {meter.name} doesn't add up",
          }
        }
      } else if entries.any(
        entry => entry.facts.start < facts.end and facts.start < entry.facts.end
      ) {
        changed += 1
      }
    }
  }

  changed
}

// The decision is on the disk when this returns. If it fails, it's left out of later saves too.
pub fn Decisions.record(edit self, meter_name: Str, span: Span, decision: Decision) {
  claim if succeeds { io.save returned _ }

  facts = facts_of(span)
  var updated = @saved
  edit entries = updated.by_meter.get_or_insert(meter_name, [])
  entries.retain(entry => entry.facts != facts)
  if decision is not :undecided { entries.push(Entry { facts, decision }) }
  io.save(file_in(@folder), json.encode(updated))
  @saved = updated
}
