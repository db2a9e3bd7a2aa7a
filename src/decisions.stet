// The file of decisions. Each is saved with the facts that it was made on, and with its estimates,
// so that what's exported later is just what the analyst saw and accepted.
import file_changes { Snapshot }
import io
import json { Json }
import ./decisions_file { DecisionsFile, file_in }
import ./meter { Meter }
import ./neighbors { Context }
import ./periods { Period, Periods }
import ./quarters
import ./repair { BatchNumber, Decision, Repair }
import ./span { Hole, Span }
import ./totals { Total }

part decisions/recording

import ./place { Change, Place }

data Facts {
  start: Moment,
  end: Moment,
  opening: Total?,
  closing: Total?,
  real_wh: Size,
  holes: List<Hole>,
}

data Entry { facts: Facts, decision: Decision, batch: BatchNumber? = none }

// This keeps decisions about gaps that aren't in today's files, too.
data Saved { by_meter: Map<Text, List<Entry>> = Map() }
Saved is Json { is_saved = true }

pub data Damaged { message: Text }

// `saved` is what this session last read from the file or wrote to it.
pub type Decisions { pub readonly file: DecisionsFile, saved: Saved }

fn facts_of(span: Span) -> Facts {
  Facts {
    start: quarters.moment(span.start),
    end: quarters.moment(span.end()),
    opening: span.opening,
    closing: span.closing,
    real_wh: span.measured(),
    holes: span.holes(),
  }
}

fn Facts.period(self) -> Period { Period { start: @start, end: @end } }

// Two spans have the same facts only if they have the same times, totals, missing readings and sum
// of real readings. So a decision that was saved for one never comes back for another that differs.
// Quarter-hour 5,000,000 is in 2112, after any time that can be loaded.
pub proof fn same_facts_mean_same_gap(a: Span, b: Span) {
  claim if facts_of(a) returns facts
      and facts_of(b) returns other
      and facts == other
      and a.end() <= 5_000_000 {
    a.start == b.start
      and a.readings.size == b.readings.size
      and a.opening == b.opening
      and a.closing == b.closing
      and a.measured() == b.measured()
      and every at, reading in a.readings { (reading is none) == (b.readings[at] is none) }
  }
}

spec fn entry_for(entries: [Entry], facts: Facts) -> Entry? {
  entries.first_where(entry => entry.facts == facts)
}

// What's saved for a meter's gap with these facts.
spec fn Saved.entry_on(self, meter_name: Str, facts: Facts) -> Entry? {
  entry_for(try @by_meter.get(meter_name), facts)
}

pub fn open(folder: Path) -> Decisions {
  // It holds whatever was saved in the file. It starts empty only if there's no file.
  claim if succeeds {
    result.file.folder == folder
      and ((any io.read(path, _) returned contents {
        path == file_in(folder) and every saved: Saved {
          if json.spells(contents, saved) { result.saved == saved }
        }
      })
        or (result.saved.by_meter.is_empty() and any io.read(path, _) failed io.Error(e) {
          path == file_in(folder) and e.reason is :missing
        }))
  }

  path = file_in(folder)
  contents = io.read(path) catch io.Error { reason: :missing, .. } {
    return Decisions {
      file: DecisionsFile.new(folder, json.encode(Saved {}).into_bytes()),
      saved: Saved {},
    }
  }

  saved = json.decode_saved<Saved>(contents) catch e {
    fail Damaged { message: "{path.display()} is damaged: {e}" }
  }

  Decisions { file: DecisionsFile.new(folder, contents), saved }
}

// The span is as it was loaded. A gap has the decision that's saved for its meter and its facts,
// with its batch, unless that's a fill which the span doesn't allow.
spec fn Saved.restores(self, meter_name: Str, loaded: Repair, now: Repair) -> Bool {
  if now.span != loaded.span { return false }
  if not @by_meter.has(meter_name) or loaded.span.problem() is none { return now == loaded }
  entry = @entry_on(meter_name, facts_of(loaded.span))
  decision = entry?.decision else :undecided
  if decision is :fill(fill) and not repair.balances(loaded.span, fill) { return now == loaded }
  (loaded.decision is not :undecided or now.decision == decision)
    and (loaded.batch is not none or now.batch == entry?.batch)
}

spec fn Saved.restores_meter(self, loaded: Meter, now: Meter) -> Bool {
  now.name == loaded.name
    and now.repairs.size == loaded.repairs.size
    and every at, repair in now.repairs { @restores(now.name, loaded.repairs[at], repair) }
}

// A fill may have been saved when the totals around its span were different. It's damaged only if
// it fits neither the span alone, nor the span with a new meter behind any blank serial number.
fn could_have_been_accepted(span: Span, decision: Decision) -> Bool {
  // No serial number in a file begins with a space.
  new_meter = Context { serial_before: " old", serial_after: " new" }
  repair.allows(Span { ..span, context: Context {} }, decision)
    or repair.allows(Span { ..span, context: new_meter }, decision)
}

fn positions_by_facts(entries: [Entry]) -> Map<Facts, Size> {
  claim every facts: Facts {
    result.get(facts) == entries.find_where(entry => entry.facts == facts)
  }

  var positions = Map<Facts, Size>()
  for at, entry in entries { _ = positions.get_or_insert(entry.facts, at) }

  positions
}

// Gives each gap the decision that was made on its present facts. Returns the gaps that are left
// without one because their facts have changed, or because the totals around them now forbid it.
pub fn Decisions.restore(self, edit meters: List<Meter>) -> Set<Place> {
  claim meters.size == (old meters).size
  claim if succeeds {
    every at, meter in meters { @saved.restores_meter((old meters)[at], meter) }
  }

  var changed = Set<Place>()
  for meter_index, edit meter in meters {
    invariant every at in meter_index..meters.size { meters[at] == (old meters)[at] }

    entries = @saved.by_meter.get(meter.name) else continue
    positions = positions_by_facts(entries)
    decided = Periods.new(entries.map(entry => entry.facts.period()))
    spec loaded = meter
    for index, edit repair in meter.repairs {
      invariant every at in 0..index {
        @saved.restores(meter.name, loaded.repairs[at], meter.repairs[at])
      }

      invariant every at in index..meter.repairs.size { meter.repairs[at] == loaded.repairs[at] }

      if repair.span.problem() is none { continue }
      facts = facts_of(repair.span)
      if positions.get(facts) is some(position) {
        entry = entries[position]
        repair.decide(entry.decision, entry.batch) catch _ {
          if not could_have_been_accepted(repair.span, entry.decision) {
            fail Damaged {
              message: "{file_in(@file.folder).display()} is damaged: a fill for meter {meter.name} doesn't add up",
            }
          }

          changed.add(Place { meter_index, repair_index: index })
        }
      } else if decided.overlaps(facts.period()) {
        changed.add(Place { meter_index, repair_index: index })
      }
    }
  }

  changed
}

// Fills that are set aside count too, since they may come back, and mustn't join a later batch.
pub fn Decisions.next_batch(self) -> BatchNumber {
  claim every _, entries in @saved.by_meter {
    every entry in entries {
      if entry.batch is some(number) { number < result }
    }
  }

  var latest: BatchNumber = 0
  for _, entries in @saved.by_meter {
    for entry in entries {
      if entry.batch is some(number) { latest = max(latest, number) }
    }
  }

  latest + 1
}
