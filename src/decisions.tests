import random
import system { FakeDisk }
import tasks
import ./fixtures { span_of }
import ./repair { Fill, Repair }
import ./totals { Wh }

with Fs, Disk, FileInfo, FileControl = FakeDisk.new()

const fill: Decision = :fill(Fill { explanation: :as_read, method: :shaped, estimates: [4, 6] })

fn gap() -> Span { span_of(100, [10, none, none], 120) }

fn first_gap_of(meter_index: Size) -> Place { Place { meter_index, repair_index: 0 } }

fn record(meter_name: Str, decision: Decision) {
  io.make_folders("work")
  var decisions = open("work")
  meter = Meter { name: meter_name, repairs: [Repair.new(gap())] }
  decisions.record([meter], [Change { place: first_gap_of(0), decision, batch: none }])
}

// Returns the decision that meter M's span gets on the next run, and the count of changed gaps.
fn restored(span: Span) -> (Decision, Size) {
  var meters: List<Meter> = [Meter { name: "M", repairs: [Repair.new(span)] }]
  changed = open("work").restore(edit meters)
  (meters[0].repairs[0].decision, changed.size)
}

test "the last decision about a gap comes back, and one about another meter doesn't disturb it" {
  record("M", :visit)
  record("M", fill)
  record("Other", :visit)
  expect restored(gap()) == (fill, 0)
  record("M", :undecided)
  expect restored(gap()) == (:undecided, 0)
}

test "a gap is open again if its readings or totals have changed" {
  record("M", fill)
  changed = each(
    span_of(100, [10, 3, none], 120),
    span_of(100, [11, none, none], 120),
    span_of(100, [none, 10, none], 120),
    span_of(101, [10, none, none], 121),
  )
  expect restored(changed) == (:undecided, 1)
}

test "late readings that close a gap replace its estimates" {
  record("M", fill)
  expect restored(span_of(100, [10, 5, 5], 120)) == (:undecided, 0)
}

test "a file that was edited or cut short is refused" {
  record("M", fill)
  saved = io.read_text("work/decisions.json")
  io.save(
    "work/decisions.json",
    each(
      saved.replace("[4,6]", "[4,7]"),
      saved.replace("[4,6]", "[-4,14]"),
      saved.replace("as_read", "rolled_over"),
      "\{",
    ),
  )
  expect restored(gap()) fails Damaged { .. }
}

fn three_meters() -> List<Meter> {
  ["L", "M", "N"].map(name => Meter { name, repairs: [Repair.new(gap())] })
}

fn record_batch(meter_indexes: [Size]) {
  io.make_folders("work")
  var decisions = open("work")
  batch = decisions.next_batch()
  changes = meter_indexes.map(meter_index => Change {
    place: first_gap_of(meter_index),
    decision: fill,
    batch,
  })

  decisions.record(three_meters(), changes)
}

fn restored_batches() -> List<BatchNumber?> {
  var meters = three_meters()
  _ = open("work").restore(edit meters)
  meters.map(meter => meter.repairs[0].batch)
}

test "each fill comes back with its batch, until it's decided by hand" {
  record_batch([0, 1])
  record_batch([2])
  expect restored(gap()) == (fill, 0) and restored_batches() == [1, 1, 2]
  record("M", each(fill, :visit, :undecided))
  expect restored_batches() == [1, none, 2]
}

type Analyst = Int where 0 <= it <= 1
type MeterIndex = Int where 0 <= it <= 2
type Choice = fill | visit | undo

// Nothing here takes the lock, which doesn't stop a copy, or a session whose folder was moved.
type Deed =
  | by_hand(Analyst, MeterIndex, Choice)
  | in_batch(Analyst, MeterIndex, Choice)
  | start_again(Analyst)
  | back_up
  | restore_backup

table decision_of(choice: Choice) -> Decision {
  :fill  => fill
  :visit => :visit
  :undo  => :undecided
}

fn at_next_start() -> List<Decision> {
  var meters = three_meters()
  _ = open("work").restore(edit meters)
  meters.map(meter => meter.repairs[0].decision)
}

fn saved_file() -> List<u8>? { Fs.files.get("work/decisions.json") }

// Returns whether it was saved.
fn Decisions.try_to_decide(
  edit self,
  meter_index: Size,
  decision: Decision,
  by_hand: Bool,
) -> Bool {
  batch = if by_hand { none } else { some(@next_batch()) }
  change = Change { place: first_gap_of(meter_index), decision, batch }
  @record(three_meters(), [change]) catch _ { return false }
  true
}

test "whoever else has written the file, a save changes just its own gap, or nothing" (
  deeds: List<Deed>,
) {
  record("L", :visit)
  var sessions = [open("work"), open("work")], last_seen = [saved_file(), saved_file()]
  io.copy_file("work/decisions.json", "backup")
  for deed in deeds {
    match deed {
      :by_hand(who, at, choice) | :in_batch(who, at, choice) => {
        var expected = at_next_start()
        before = saved_file()
        if sessions[who].try_to_decide(at, decision_of(choice), deed is :by_hand(_, _, _)) {
          expected[at] = decision_of(choice)
          expect at_next_start() == expected
          last_seen[who] = saved_file()
        } else {
          expect saved_file() == before and before != last_seen[who]
        }
      }
      :start_again(who) => (sessions[who], last_seen[who]) = (open("work"), saved_file())
      :back_up => io.copy_file("work/decisions.json", "backup")
      :restore_backup => io.copy_file("backup", "work/decisions.json")
    }
  }
}

test "whatever fails, sessions that save at once keep each other's confirmed decisions" {
  io.make_folders("work")
  meter_indexes: List<Size> = [0, 1, 2]
  confirmed = simulate(() => tasks.map(meter_indexes, at => {
    var session = open("work") catch _ { return false }
    session.try_to_decide(at, fill, true)
  }))

  for at, decision in at_next_start() {
    if confirmed[at] { expect decision == fill }
  }
}

test "a session whose file was removed saves all its decisions again" {
  record("L", :visit)
  var session = open("work")
  io.remove("work/decisions.json")
  expect session.try_to_decide(1, fill, true) and at_next_start() == [:visit, fill, :undecided]
}

test "a session doesn't take what its own failed saves left for somebody else's" {
  if each(false, true) { record("L", :visit) } else { io.make_folders("work") }
  var session = open("work"), expected = at_next_start()
  for at in [1, 2] {
    Fs.syncs_before_failure = each(0..2)
    expect not session.try_to_decide(at, :visit, true)
  }

  Fs.syncs_before_failure = none
  expected[2] = fill
  expect session.try_to_decide(2, fill, true) and at_next_start() == expected
}

// A gap of up to three missing readings. Two at the same time may have different totals.
data Sketch { offset: Int, size: Int, closing: Wh }

fn span_for(sketch: Sketch) -> Span {
  span = span_of(0, List<Wh?>.filled(sketch.size, none), sketch.closing)
  Span { ..span, start: span.start + sketch.offset }
}

fn quarters_of(sketch: Sketch) -> Set<Int> {
  Set.of(List.filled_by(sketch.size, at => sketch.offset + at))
}

fn any_sketch(edit rng: random.Rng, offset: Int) -> Sketch {
  Sketch { offset, size: 1 + rng.below(3), closing: rng.below(2) }
}

fn meter_of(name: Str, sketches: [Sketch]) -> Meter {
  Meter { name, repairs: sketches.map(sketch => Repair.new(span_for(sketch))) }
}

// Returns whether the gap has its visit at the next start, and whether it's counted as changed.
fn fate(name: Str, sketch: Sketch) -> (Bool, Bool) {
  var meters: List<Meter> = [meter_of(name, [sketch])]
  changed = open("work").restore(edit meters)
  (meters[0].repairs[0].decision is :visit, changed.size == 1)
}

fn expect_visits(name: Str, visits: [Sketch], on: [Sketch]) {
  for sketch in on {
    is_near = visits.any(visit => quarters_of(visit).has_any(quarters_of(sketch)))
    expect fate(name, sketch) == (visits.has(sketch), is_near and not visits.has(sketch))
  }
}

// An earlier version kept what was replaced, so its decisions may overlap, in any order.
test "in any folder, a decision lasts just until it's undone, or another takes part of its time" (
  seed: Int,
  by_hand: Bool,
) {
  var rng = random.new(seed), earlier = List<Sketch>(), today = List<Sketch>(), end = 0
  for _ in 0..rng.below(8) { earlier.push_unique(any_sketch(edit rng, rng.below(8))) }
  while end < 9 {
    today.push(any_sketch(edit rng, end))
    end += today[today.size - 1].size
  }

  entries = earlier.map(sketch => Entry { facts: facts_of(span_for(sketch)), decision: :visit })
  io.make_folders("work")
  io.save("work/decisions.json", json.encode(Saved {
    by_meter: Map.of_pairs([("L", entries), ("M", entries)]),
  }))

  expect_visits("M", earlier, earlier + today)

  var session = open("work"), changes = List<Change>(), visits = copy earlier
  for repair_index, sketch in today {
    if rng.below(2) == 0 { continue }
    decision: Decision = if rng.below(2) == 0 { :visit } else { :undecided }
    change = Change { place: Place { meter_index: 0, repair_index }, decision, batch: none }
    if by_hand { session.record([meter_of("M", today)], [change]) } else { changes.push(change) }
    visits.retain(visit => visit != sketch)
    if decision is :visit {
      visits =
        visits.filter(visit => not quarters_of(visit).has_any(quarters_of(sketch))) + [sketch]
    }
  }

  if not by_hand { session.record([meter_of("M", today)], changes) }
  expect_visits("M", visits, earlier + today)
  expect_visits("L", earlier, earlier + today)
}

// The file may already hold these very bytes, though nothing has made them last.
test "a decision that's confirmed at the second try survives a power cut" {
  if each(false, true) { record("L", :visit) } else { io.make_folders("work") }
  var session = open("work")
  Fs.syncs_before_failure = each(0..2)
  expect not session.try_to_decide(1, fill, true)
  Fs.syncs_before_failure = none
  expect session.try_to_decide(1, fill, true)
  Disk.restart(each(0..10))
  expect at_next_start()[1] == fill
}
