// Merges new decisions into the saved ones. An *update* is the entry that a change comes to, and
// one that's :undecided is an undo.
part of decisions

// What a save promises, for any one gap of a meter. `before` is the entry that the gap had, and
// `updates` are the save's for that meter.
spec fn after_save(facts: Facts, before: Entry?, updates: [Entry]) -> Entry? {
  // A gap that's decided gets that decision, and one that's undone is left with none.
  if updates.last_where(update => update.facts == facts) is some(update) {
    return if update.decision is :undecided { none } else { update }
  }

  // Any other keeps what it had, unless a new decision takes part of its time.
  is_replaced = any update in updates {
    update.decision is not :undecided
      and periods.overlap(
        Period { start: update.facts.start, end: update.facts.end },
        Period { start: facts.start, end: facts.end },
      )
  }

  if is_replaced { none } else { before }
}

// The changes to the meter with this name, in order, each with its span's facts.
spec fn updates_for(meter_name: Str, meters: [Meter], changes: [Change]) -> [Entry] {
  changes.filter_map(change => {
    meter = try meters.get(change.place.meter_index)
    if meter.name != meter_name { return none }
    span = (try meter.repairs.get(change.place.repair_index)).span
    Entry { facts: facts_of(span), decision: change.decision, batch: change.batch }
  })
}

// The changes go in one save, so the file has all of them or none. They're on the disk when this
// returns. If it fails, they're left out of later saves too.
pub fn Decisions.record(edit self, meters: [Meter], changes: [Change]) {
  // The file was replaced just once, durably, by one that has all the decisions.
  claim if succeeds {
    Snapshot.replace_if_unchanged.calls.size == 1
      and last Snapshot.replace_if_unchanged(_, path, contents) returned _
      and path == file_in(@file.folder)
      and json.spells(contents, @saved)
  }

  claim if succeeds {
    every name: Text {
      every facts: Facts {
        @saved.entry_on(name, facts) == after_save(
          facts,
          (old @saved).entry_on(name, facts),
          updates_for(name, meters, changes),
        )
      }
    }
  }

  claim @file.folder == old @file.folder
  claim if fails { identical(@saved, old @saved) }

  var updated = @saved
  by_meter = updates_by_meter(meters, changes)
  for meter_name, updates in by_meter {
    invariant every name: Text {
      every facts: Facts {
        before = @saved.entry_on(name, facts)
        updated.entry_on(name, facts)
          == if by_meter.get(name) is some(done) and not _rest.has(name) {
            after_save(facts, before, done)
          } else {
            before
          }
      }
    }

    merge(edit updated.by_meter.get_or_insert(meter_name, []), updates)
  }

  @file.replace(json.encode(updated).into_bytes())
  @saved = updated
}

fn updates_by_meter(meters: [Meter], changes: [Change]) -> Map<Text, List<Entry>> {
  claim every name: Text {
    (result.get(name) else []) == updates_for(name, meters, changes)
  }

  var by_meter = Map<Text, List<Entry>>()
  for at, change in changes {
    invariant every name: Text {
      (by_meter.get(name) else []) == updates_for(name, meters, changes[..at])
    }

    meter = meters[change.place.meter_index]
    facts = facts_of(meter.repairs[change.place.repair_index].span)
    update = Entry { facts, decision: change.decision, batch: change.batch }
    by_meter.get_or_insert(meter.name, []).push(update)
  }

  by_meter
}

// It goes through the meter's entries just once, however many gaps are decided.
fn merge(edit entries: List<Entry>, updates: [Entry]) {
  claim every facts: Facts {
    entry_for(entries, facts) == after_save(facts, entry_for(old entries, facts), updates)
  }

  latest = last_positions(updates)
  accepted = updates.filter_map(update => if update.decision is :undecided {
    none
  } else {
    update.facts.period()
  })

  replaced = Periods.new(accepted)
  entries.retain(
    entry => not latest.has(entry.facts) and not replaced.overlaps(entry.facts.period())
  )
  for _, at in latest {
    // The gaps that are still to come have no entry, and every other has its final one.
    invariant every facts: Facts {
      entry_for(entries, facts)
        == if _rest.has(facts) {
          none
        } else {
          after_save(facts, entry_for(old entries, facts), updates)
        }
    }

    if updates[at].decision is not :undecided { entries.push(updates[at]) }
  }
}

fn last_positions(updates: [Entry]) -> Map<Facts, Size> {
  claim every facts: Facts {
    result.get(facts) == updates.find_last_where(update => update.facts == facts)
  }

  var positions = Map<Facts, Size>()
  for at, update in updates { positions[update.facts] = at }

  positions
}
