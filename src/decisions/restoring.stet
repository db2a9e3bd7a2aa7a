// Finds the saved decision for each gap in the files that were just loaded.
part of decisions

// The span is as it was loaded. A gap has the decision that's saved for its meter and its facts,
// with its batch, unless that's a fill which the span doesn't allow.
spec fn Saved.restores(self, meter_name: Str, loaded: Repair, now: Repair) -> Bool {
  if now.span != loaded.span { return false }
  if not @by_meter.has(meter_name) or loaded.span.problem() is none { return now == loaded }
  entry = @entry_on(meter_name, facts_of(loaded.span))
  decision = entry?.decision else :undecided
  if decision is :fill(fill) and not repair.balances(loaded.span, fill) { return now == loaded }
  (loaded.decision is not :undecided or now.decision == decision)
    and (loaded.batch is not none or now.batch == entry?.batch)
}

spec fn Saved.restores_meter(self, loaded: Meter, now: Meter) -> Bool {
  now.name == loaded.name
    and now.repairs.size == loaded.repairs.size
    and every at, repair in now.repairs { @restores(now.name, loaded.repairs[at], repair) }
}

// Gives each gap the decision that was made on its present facts. Returns the gaps that are left
// without one because their facts have changed, or because the totals around them now forbid it.
pub fn Decisions.restore(self, edit meters: List<Meter>) -> Set<Place> {
  claim meters.size == (old meters).size
  claim if succeeds {
    every at, meter in meters { @saved.restores_meter((old meters)[at], meter) }
  }

  var changed = Set<Place>()
  for meter_index, edit meter in meters {
    invariant every at in meter_index..meters.size { meters[at] == (old meters)[at] }

    entries = @saved.by_meter.get(meter.name) else continue
    positions = positions_by_facts(entries)
    decided = Periods.new(entries.map(entry => entry.facts.period()))
    spec loaded = meter
    for index, edit repair in meter.repairs {
      invariant every at in 0..index {
        @saved.restores(meter.name, loaded.repairs[at], meter.repairs[at])
      }

      invariant every at in index..meter.repairs.size { meter.repairs[at] == loaded.repairs[at] }

      if repair.span.problem() is none { continue }
      facts = facts_of(repair.span)
      if positions.get(facts) is some(position) {
        entry = entries[position]
        repair.decide(entry.decision, entry.batch) catch _ {
          if not could_have_been_accepted(repair.span, entry.decision) {
            fail Damaged {
              message: "{file_in(@file.folder).display()} is damaged: a fill for meter {meter.name} doesn't add up",
            }
          }

          changed.add(Place { meter_index, repair_index: index })
        }
      } else if decided.overlaps(facts.period()) {
        changed.add(Place { meter_index, repair_index: index })
      }
    }
  }

  changed
}

// A fill may have been saved when the totals around its span were different. It's damaged only if
// it fits neither the span alone, nor the span with a new meter behind any blank serial number.
fn could_have_been_accepted(span: Span, decision: Decision) -> Bool {
  // No serial number in a file begins with a space.
  new_meter = Context { serial_before: " old", serial_after: " new" }
  repair.allows(Span { ..span, context: Context {} }, decision)
    or repair.allows(Span { ..span, context: new_meter }, decision)
}

fn positions_by_facts(entries: [Entry]) -> Map<Facts, Size> {
  claim every facts: Facts {
    result.get(facts) == entries.find_where(entry => entry.facts == facts)
  }

  var positions = Map<Facts, Size>()
  for at, entry in entries { _ = positions.get_or_insert(entry.facts, at) }

  positions
}
