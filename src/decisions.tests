import system { FakeDisk }
import ./fixtures { span_of }
import ./repair { Fill, Repair }

with Fs, Disk, FileInfo, FileControl = FakeDisk.new()

const fill: Decision = :fill(Fill { explanation: :as_read, method: :shaped, estimates: [4, 6] })

fn gap() -> Span { span_of(100, [10, none, none], 120) }

fn record(meter_name: Str, decision: Decision) {
  io.make_folders("work")
  var decisions = open("work")
  decisions.record(meter_name, gap(), decision)
}

// Returns the decision that meter M's span gets on the next run, and the count of changed gaps.
fn restored(span: Span) -> (Decision, Size) {
  var meters: List<Meter> = [Meter { name: "M", repairs: [Repair.new(span)] }]
  changed = open("work").restore(edit meters)
  (meters[0].repairs[0].decision, changed.size)
}

test "the last decision about a gap comes back, and one about another meter doesn't disturb it" {
  record("M", :visit)
  record("M", fill)
  record("Other", :visit)
  expect restored(gap()) == (fill, 0)
  record("M", :undecided)
  expect restored(gap()) == (:undecided, 0)
}

test "a gap is open again if its readings or totals have changed" {
  record("M", fill)
  changed = each(
    span_of(100, [10, 3, none], 120),
    span_of(100, [11, none, none], 120),
    span_of(100, [none, 10, none], 120),
    span_of(101, [10, none, none], 121),
  )
  expect restored(changed) == (:undecided, 1)
}

test "late readings that close a gap replace its estimates" {
  record("M", fill)
  expect restored(span_of(100, [10, 5, 5], 120)) == (:undecided, 0)
}

test "a file that was edited or cut short is refused" {
  record("M", fill)
  saved = io.read_text("work/decisions.json")
  io.save(
    "work/decisions.json",
    each(
      saved.replace("[4,6]", "[4,7]"),
      saved.replace("[4,6]", "[-4,14]"),
      saved.replace("as_read", "rolled_over"),
      "\{",
    ),
  )
  expect restored(gap()) fails Damaged { .. }
}

fn three_meters() -> List<Meter> {
  ["L", "M", "N"].map(name => Meter { name, repairs: [Repair.new(gap())] })
}

fn record_batch(meter_indexes: [Size]) {
  io.make_folders("work")
  var decisions = open("work")
  batch = decisions.next_batch()
  changes = meter_indexes.map(meter_index => Change {
    place: Place { meter_index, repair_index: 0 },
    decision: fill,
    batch,
  })

  decisions.record_all(three_meters(), changes)
}

fn restored_batches() -> List<BatchNumber?> {
  var meters = three_meters()
  _ = open("work").restore(edit meters)
  meters.map(meter => meter.repairs[0].batch)
}

test "each fill comes back with its batch, until it's decided by hand" {
  record_batch([0, 1])
  record_batch([2])
  expect restored(gap()) == (fill, 0) and restored_batches() == [1, 1, 2]
  record("M", each(fill, :visit, :undecided))
  expect restored_batches() == [1, none, 2]
}
