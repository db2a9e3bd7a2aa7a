// The saved decisions. Each is saved with the facts that it was made on, and with its estimates,
// so that what's exported later is just what the analyst saw and accepted.
//
// decisions/restoring.stet finds each gap's decision, decisions/recording.stet merges new ones in,
// and decisions_file.stet guards the file against other writers.
import file_changes { Snapshot }
import io
import json { Json }
import ./decisions_file { DecisionsFile, file_in }
import ./meter { Meter }
import ./neighbors { Context }
import ./periods { Period, Periods }
import ./place { Change, Place }
import ./quarters
import ./repair { BatchNumber, Decision, Repair }
import ./span { Hole, Span }
import ./totals { Total }

part decisions/recording, decisions/restoring

// What a decision was made on. It holds for a gap only while all of this is the same.
data Facts {
  start: Moment,
  end: Moment,
  opening: Total?,
  closing: Total?,
  real_wh: Size,
  holes: List<Hole>,
}

// A decision as it's saved. `batch` is none if it was made by hand.
data Entry { facts: Facts, decision: Decision, batch: BatchNumber? = none }

// This keeps decisions about gaps that aren't in today's files, too.
data Saved { by_meter: Map<Text, List<Entry>> = Map() }
Saved is Json { is_saved = true }

pub data Damaged { message: Text }

// `saved` is what this session last read from the file or wrote to it.
pub type Decisions { pub readonly file: DecisionsFile, saved: Saved }

fn facts_of(span: Span) -> Facts {
  Facts {
    start: quarters.moment(span.start),
    end: quarters.moment(span.end()),
    opening: span.opening,
    closing: span.closing,
    real_wh: span.measured(),
    holes: span.holes(),
  }
}

fn Facts.period(self) -> Period { Period { start: @start, end: @end } }

// Two spans have the same facts only if they have the same times, totals, missing readings and sum
// of real readings. So a decision that was saved for one never comes back for another that differs.
// Quarter-hour 5,000,000 is in 2112, after any time that can be loaded.
pub proof fn same_facts_mean_same_gap(a: Span, b: Span) {
  claim if facts_of(a) returns facts
      and facts_of(b) returns other
      and facts == other
      and a.end() <= 5_000_000 {
    a.start == b.start
      and a.readings.size == b.readings.size
      and a.opening == b.opening
      and a.closing == b.closing
      and a.measured() == b.measured()
      and every at, reading in a.readings { (reading is none) == (b.readings[at] is none) }
  }
}

spec fn entry_for(entries: [Entry], facts: Facts) -> Entry? {
  entries.first_where(entry => entry.facts == facts)
}

// What's saved for a meter's gap with these facts.
spec fn Saved.entry_on(self, meter_name: Str, facts: Facts) -> Entry? {
  entry_for(try @by_meter.get(meter_name), facts)
}

pub fn open(folder: Path) -> Decisions {
  // It holds whatever was saved in the file. It starts empty only if there's no file.
  claim if succeeds {
    result.file.folder == folder
      and ((any io.read(path, _) returned contents {
        path == file_in(folder) and every saved: Saved {
          if json.spells(contents, saved) { result.saved == saved }
        }
      })
        or (result.saved.by_meter.is_empty() and any io.read(path, _) failed io.Error(e) {
          path == file_in(folder) and e.reason is :missing
        }))
  }

  path = file_in(folder)
  contents = io.read(path) catch io.Error { reason: :missing, .. } {
    return Decisions {
      file: DecisionsFile.new(folder, json.encode(Saved {}).into_bytes()),
      saved: Saved {},
    }
  }

  saved = json.decode_saved<Saved>(contents) catch e {
    fail Damaged { message: "{path.display()} is damaged: {e}" }
  }

  Decisions { file: DecisionsFile.new(folder, contents), saved }
}

// Fills that are set aside count too, since they may come back, and mustn't join a later batch.
pub fn Decisions.next_batch(self) -> BatchNumber {
  claim every _, entries in @saved.by_meter {
    every entry in entries {
      if entry.batch is some(number) { number < result }
    }
  }

  var latest: BatchNumber = 0
  for _, entries in @saved.by_meter {
    for entry in entries {
      if entry.batch is some(number) { latest = max(latest, number) }
    }
  }

  latest + 1
}
