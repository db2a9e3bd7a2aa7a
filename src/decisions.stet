// The file of decisions. Each is saved with the facts that it was made on, and with its estimates,
// so that what's exported later is just what the analyst saw and accepted.
import file_changes { Snapshot }
import io
import json { Json }
import ./decisions_file { DecisionsFile, file_in }
import ./meter { Meter }
import ./neighbors { Context }
import ./periods { Period, Periods }
import ./quarters
import ./repair { BatchNumber, Decision, Repair }
import ./span { Hole, Span }
import ./totals { Total }
import ./place { Change, Place }

data Facts {
  start: Moment,
  end: Moment,
  opening: Total?,
  closing: Total?,
  real_wh: Size,
  holes: List<Hole>,
}

data Entry { facts: Facts, decision: Decision, batch: BatchNumber? = none }

data Verdict { decision: Decision, batch: BatchNumber? }

// What one save decides or undoes for a meter's gaps, and the times of those that it decides.
data News { verdicts: Map<Facts, Verdict> = Map(), accepted: List<Period> = [] }

// This keeps decisions about gaps that aren't in today's files, too.
data Saved { by_meter: Map<Text, List<Entry>> = Map() }
Saved is Json { is_saved = true }

pub data Damaged { message: Text }

// `saved` is what this session last read from the file or wrote to it.
pub type Decisions { pub readonly file: DecisionsFile, saved: Saved }

fn facts_of(span: Span) -> Facts {
  Facts {
    start: quarters.moment(span.start),
    end: quarters.moment(span.end()),
    opening: span.opening,
    closing: span.closing,
    real_wh: span.measured(),
    holes: span.holes(),
  }
}

fn Facts.period(self) -> Period { Period { start: @start, end: @end } }

// Two spans have the same facts only if they have the same times, totals, missing readings and sum
// of real readings. So a decision that was saved for one never comes back for another that differs.
// Quarter-hour 5,000,000 is in 2112, after any time that can be loaded.
pub proof fn same_facts_mean_same_gap(a: Span, b: Span) {
  claim if facts_of(a) returns facts
      and facts_of(b) returns other
      and facts == other
      and a.end() <= 5_000_000 {
    a.start == b.start
      and a.readings.size == b.readings.size
      and a.opening == b.opening
      and a.closing == b.closing
      and a.measured() == b.measured()
      and every at, reading in a.readings { (reading is none) == (b.readings[at] is none) }
  }
}

// The decision that's saved for a meter's gap with these facts.
spec fn Saved.decision_on(self, meter_name: Str, facts: Facts) -> Decision {
  entries = @by_meter.get(meter_name) else return :undecided
  entries.first_where(entry => entry.facts == facts)?.decision else :undecided
}

// The batch that made that decision.
spec fn Saved.batch_on(self, meter_name: Str, facts: Facts) -> BatchNumber? {
  entries = try @by_meter.get(meter_name)
  (try entries.first_where(entry => entry.facts == facts)).batch
}

spec fn share_time(a: Facts, b: Facts) -> Bool { a.start < b.end and b.start < a.end }

// A gap that wasn't itself decided or undone has what it had, unless that was replaced.
spec fn Saved.keeps(self, was: Saved, name: Str, facts: Facts, is_replaced: Bool) -> Bool {
  (decision, batch) = (@decision_on(name, facts), @batch_on(name, facts))
  if is_replaced { return decision is :undecided and batch is none }
  decision == was.decision_on(name, facts) and batch == was.batch_on(name, facts)
}

pub fn open(folder: Path) -> Decisions {
  // It holds whatever was saved in the file. It starts empty only if there's no file.
  claim if succeeds {
    result.file.folder == folder
      and ((any io.read(path, _) returned contents {
        path == file_in(folder) and every saved: Saved {
          if json.spells(contents, saved) { result.saved == saved }
        }
      })
        or (result.saved.by_meter.is_empty() and any io.read(path, _) failed io.Error(e) {
          path == file_in(folder) and e.reason is :missing
        }))
  }

  path = file_in(folder)
  contents = io.read(path) catch io.Error { reason: :missing, .. } {
    return Decisions {
      file: DecisionsFile.new(folder, json.encode(Saved {}).into_bytes()),
      saved: Saved {},
    }
  }

  saved = json.decode_saved<Saved>(contents) catch e {
    fail Damaged { message: "{path.display()} is damaged: {e}" }
  }

  Decisions { file: DecisionsFile.new(folder, contents), saved }
}

// The span is as it was loaded. A gap has the decision that's saved for its meter and its facts,
// with its batch, unless that's a fill which the span doesn't allow.
spec fn Saved.restores(self, meter_name: Str, loaded: Repair, now: Repair) -> Bool {
  if now.span != loaded.span { return false }
  if not @by_meter.has(meter_name) or loaded.span.problem() is none { return now == loaded }
  decision = @decision_on(meter_name, facts_of(loaded.span))
  if decision is :fill(fill) and not repair.balances(loaded.span, fill) { return now == loaded }
  (loaded.decision is not :undecided or now.decision == decision)
    and (loaded.batch is not none or now.batch == @batch_on(meter_name, facts_of(loaded.span)))
}

spec fn Saved.restores_meter(self, loaded: Meter, now: Meter) -> Bool {
  now.name == loaded.name
    and now.repairs.size == loaded.repairs.size
    and every at, repair in now.repairs { @restores(now.name, loaded.repairs[at], repair) }
}

// A fill may have been saved when the totals around its span were different. It's damaged only if
// it fits neither the span alone, nor the span with a new meter behind any blank serial number.
fn could_have_been_accepted(span: Span, decision: Decision) -> Bool {
  // No serial number in a file begins with a space.
  new_meter = Context { serial_before: " old", serial_after: " new" }
  repair.allows(Span { ..span, context: Context {} }, decision)
    or repair.allows(Span { ..span, context: new_meter }, decision)
}

fn positions_by_facts(entries: [Entry]) -> Map<Facts, Size> {
  claim every facts: Facts {
    result.get(facts) == entries.find_where(entry => entry.facts == facts)
  }

  var positions = Map<Facts, Size>()
  for at, entry in entries { _ = positions.get_or_insert(entry.facts, at) }

  positions
}

// Gives each gap the decision that was made on its present facts. Returns the gaps that are left
// without one because their facts have changed, or because the totals around them now forbid it.
pub fn Decisions.restore(self, edit meters: List<Meter>) -> Set<Place> {
  claim meters.size == (old meters).size
  claim if succeeds {
    every at, meter in meters { @saved.restores_meter((old meters)[at], meter) }
  }

  var changed = Set<Place>()
  for meter_index, edit meter in meters {
    invariant every at in meter_index..meters.size { meters[at] == (old meters)[at] }

    entries = @saved.by_meter.get(meter.name) else continue
    positions = positions_by_facts(entries)
    decided = Periods.new(entries.map(entry => entry.facts.period()))
    spec loaded = meter
    for index, edit repair in meter.repairs {
      invariant every at in 0..index {
        @saved.restores(meter.name, loaded.repairs[at], meter.repairs[at])
      }

      invariant every at in index..meter.repairs.size { meter.repairs[at] == loaded.repairs[at] }

      if repair.span.problem() is none { continue }
      facts = facts_of(repair.span)
      if positions.get(facts) is some(position) {
        entry = entries[position]
        repair.decide(entry.decision, entry.batch) catch _ {
          if not could_have_been_accepted(repair.span, entry.decision) {
            fail Damaged {
              message: "{file_in(@file.folder).display()} is damaged: a fill for meter {meter.name} doesn't add up",
            }
          }

          changed.add(Place { meter_index, repair_index: index })
        }
      } else if decided.overlaps(facts.period()) {
        changed.add(Place { meter_index, repair_index: index })
      }
    }
  }

  changed
}

// The decision is on the disk when this returns. If it fails, it's left out of later saves too.
pub fn Decisions.record(edit self, meter_name: Str, span: Span, decision: Decision) {
  // The file was replaced, durably, by one that has all the decisions.
  claim if succeeds {
    last Snapshot.replace_if_unchanged(_, path, contents) returned _
      and path == file_in(@file.folder)
      and json.spells(contents, @saved)
  }

  // This gap now has this decision, by hand. Unless it's an undo, that replaces any other of this
  // meter's for part of the same time. Every other gap has the one that it had.
  claim if succeeds { @saved.decision_on(meter_name, facts_of(span)) == decision }
  claim if succeeds { @saved.batch_on(meter_name, facts_of(span)) is none }
  claim every name: Text {
    every other: Facts {
      if succeeds and (name != meter_name or other != facts_of(span)) {
        is_replaced =
          decision is not :undecided and name == meter_name and share_time(other, facts_of(span))
        @saved.keeps(old @saved, name, other, is_replaced)
      }
    }
  }

  claim @file.folder == old @file.folder
  claim if fails { identical(@saved, old @saved) }

  var updated = @saved
  var news = News {}
  news.add(facts_of(span), Verdict { decision, batch: none })
  updated.put(meter_name, news)
  @save(updated)
}

// The change is saved under this meter's name and these facts.
spec fn is_about(change: Change, meters: [Meter], meter_name: Str, facts: Facts) -> Bool {
  meters.get(change.place.meter_index) is some(meter)
    and meter.name == meter_name
    and meter.repairs.get(change.place.repair_index) is some(repair)
    and facts_of(repair.span) == facts
}

// The change accepts a decision for this meter, and for part of the time of these facts.
spec fn replaces(change: Change, meters: [Meter], meter_name: Str, facts: Facts) -> Bool {
  change.decision is not :undecided
    and meters.get(change.place.meter_index) is some(meter)
    and meter.name == meter_name
    and meter.repairs.get(change.place.repair_index) is some(repair)
    and share_time(facts, facts_of(repair.span))
}

// Each gap has what the last of the changes about it says, or if there's none, what it had, unless
// one of them replaces that.
spec fn Saved.follows(
  self,
  was: Saved,
  meters: [Meter],
  changes: [Change],
  name: Str,
  facts: Facts,
) -> Bool {
  change = changes.last_where(each => is_about(each, meters, name, facts))
    else return @keeps(was, name, facts, any each in changes {
      replaces(each, meters, name, facts)
    })

  @decision_on(name, facts) == change.decision
    and (change.decision is :undecided or @batch_on(name, facts) == change.batch)
}

// Like `record`, for many gaps. They go in one save, so the file has all of them or none.
pub fn Decisions.record_all(edit self, meters: [Meter], changes: [Change]) {
  claim if succeeds {
    last Snapshot.replace_if_unchanged(_, path, contents) returned _
      and path == file_in(@file.folder)
      and json.spells(contents, @saved)
  }

  // That was the only save, and it has every change and nothing else new.
  claim if succeeds { Snapshot.replace_if_unchanged.calls.size == 1 }
  claim if succeeds {
    every name: Text {
      every facts: Facts { @saved.follows(old @saved, meters, changes, name, facts) }
    }
  }

  claim @file.folder == old @file.folder
  claim if fails { identical(@saved, old @saved) }

  var updated = @saved
  by_meter = news_by_meter(meters, changes)
  for meter_name, news in by_meter {
    invariant every name: Text {
      every facts: Facts {
        if by_meter.get(name) is some(done) and not _rest.has(name) {
          updated.has_taken(@saved, name, done, facts)
        } else {
          updated.keeps(@saved, name, facts, false)
        }
      }
    }

    updated.put(meter_name, news)
  }

  @save(updated)
}

fn News.add(edit self, take facts: Facts, take verdict: Verdict) {
  if verdict.decision is not :undecided { @accepted.push(facts.period()) }
  @verdicts[facts] = verdict
}

spec fn News.replaces(self, facts: Facts) -> Bool {
  any period in @accepted { facts.start < period.end and period.start < facts.end }
}

// A meter's news says of these facts just what the changes do.
spec fn sums_up(news: News?, meters: [Meter], changes: [Change], name: Str, facts: Facts) -> Bool {
  verdict = news?.verdicts.get(facts)
  (news is some(known) and known.replaces(facts))
      == (any each in changes { replaces(each, meters, name, facts) })
    and match changes.last_where(each => is_about(each, meters, name, facts)) {
      some(change) =>
        verdict is some(given) and given.decision == change.decision and given.batch == change.batch
      none => verdict is none
    }
}

fn news_by_meter(meters: [Meter], changes: [Change]) -> Map<Text, News> {
  claim every name: Text {
    every facts: Facts { sums_up(result.get(name), meters, changes, name, facts) }
  }

  var by_meter = Map<Text, News>()
  for at, change in changes {
    invariant every name: Text {
      every facts: Facts {
        sums_up(by_meter.get(name), meters, changes[..at], name, facts)
      }
    }

    meter = meters[change.place.meter_index]
    facts = facts_of(meter.repairs[change.place.repair_index].span)
    edit news = by_meter.get_or_insert(meter.name, News {})
    news.add(facts, Verdict { decision: change.decision, batch: change.batch })
  }

  by_meter
}

spec fn Saved.has_taken(self, was: Saved, name: Str, news: News, facts: Facts) -> Bool {
  verdict = news.verdicts.get(facts) else return @keeps(was, name, facts, news.replaces(facts))
  @decision_on(name, facts) == verdict.decision
    and @batch_on(name, facts) == if verdict.decision is :undecided { none } else { verdict.batch }
}

// It goes through the meter's entries just once, however many gaps are decided.
fn Saved.put(edit self, meter_name: Str, news: News) {
  claim every facts: Facts { @has_taken(old self, meter_name, news, facts) }
  claim every name: Text {
    every facts: Facts {
      if name != meter_name { @keeps(old self, name, facts, false) }
    }
  }

  edit entries = @by_meter.get_or_insert(meter_name, [])
  drop_outdated(edit entries, news)
  add_accepted(edit entries, news)
}

spec fn entry_for(entries: [Entry], facts: Facts) -> Entry? {
  entries.first_where(entry => entry.facts == facts)
}

fn drop_outdated(edit entries: List<Entry>, news: News) {
  claim every facts: Facts {
    if news.verdicts.has(facts) or news.replaces(facts) {
      entry_for(entries, facts) is none
    } else {
      entry_for(entries, facts) == entry_for(old entries, facts)
    }
  }

  replaced = Periods.new(news.accepted)
  entries.retain(
    entry => not news.verdicts.has(entry.facts) and not replaced.overlaps(entry.facts.period())
  )
}

spec fn gains(entries: [Entry], was: [Entry], facts: Facts, verdict: Verdict?) -> Bool {
  if entry_for(was, facts) is none and verdict is some(given) and given.decision is not :undecided {
    entry_for(entries, facts) is some(entry)
      and entry.decision == given.decision
      and entry.batch == given.batch
  } else {
    entry_for(entries, facts) == entry_for(was, facts)
  }
}

fn add_accepted(edit entries: List<Entry>, news: News) {
  claim every facts: Facts { gains(entries, old entries, facts, news.verdicts.get(facts)) }

  for facts, verdict in news.verdicts {
    invariant every each: Facts {
      gains(
        entries,
        old entries,
        each,
        if _rest.has(each) { none } else { news.verdicts.get(each) },
      )
    }

    if verdict.decision is :undecided { continue }
    entries.push(Entry { facts, decision: verdict.decision, batch: verdict.batch })
  }
}

fn Decisions.save(edit self, take updated: Saved) {
  @file.replace(json.encode(updated).into_bytes())
  @saved = updated
}

// Fills that are set aside count too, since they may come back, and mustn't join a later batch.
pub fn Decisions.next_batch(self) -> BatchNumber {
  claim every _, entries in @saved.by_meter {
    every entry in entries {
      if entry.batch is some(number) { number < result }
    }
  }

  var latest: BatchNumber = 0
  for _, entries in @saved.by_meter {
    for entry in entries {
      if entry.batch is some(number) { latest = max(latest, number) }
    }
  }

  latest + 1
}
