// Makes up what happened to a few meters, and the two files that report it. It also works out their
// spans, with none of the program's code.
import csv
import io
import random { Rng }
import zone

// How a reading appears in the file.
type Report = given | blank | absent | estimated

// What's known of the counter at the end of a quarter-hour.
type Event =
  | no_total
  | total
  | total_too_high
  | total_too_low
  | total_zero
  | replaced
  | replaced_and_both_read

type Serials = complete | several | omitted

// `misread` is added to the reading, but the counter doesn't count it.
data Step { used: Int, report: Report, misread: Int, event: Event, has_serial: Bool }

// Its counter has two digits. If it has history, that's a day of readings before the first total.
pub data Customer {
  name: Text,
  start: Int = 0,
  has_history: Bool,
  serials: Serials,
  first: Int,
  steps: List<Step>,
}

pub data Count { wh: Int, serial: Text? }

// The totals at one time, which differ only if both meters were read at a replacement.
data Mark { at: Int, closing: Count, opening: Count }

// Whether two totals in a row are from one meter.
pub type Meters = unknown | same | different

// What a stretch's totals look like among all of the meter's.
pub data Judgment { meters: Meters = :unknown, has_suspect: Bool = false }

// Times are in quarter-hours from `instant(0)`.
pub data Stretch {
  meter: Text,
  from: Int,
  readings: List<Int?>,
  opening: Count?,
  closing: Count?,
  judgment: Judgment = Judgment {},
}

pub fn Stretch.unjudged(self) -> Stretch { Stretch { ..self, judgment: Judgment {} } }

pub fn Stretch.to(self) -> Int { @from + @readings.size }

// It starts on Sunday 25 October 2026, an hour before Europe's clocks go back.
pub fn instant(at: Int) -> Moment { Moment.from_ms(1_792_886_400_000) + 15m * at }

pub fn pick<T: Copy>(edit rng: Rng, choices: [T]) -> T { choices[rng.below(choices.size)] }

fn any_step(edit rng: Rng) -> Step {
  Step {
    used: rng.below(10),
    report: if rng.below(2) == 0 { :given } else { pick(edit rng, Report.all) },
    misread: 0,
    event: if rng.below(2) == 0 {
      pick(edit rng, [Event.no_total, :total])
    } else {
      pick(edit rng, Event.all)
    },
    has_serial: rng.below(2) == 0,
  }
}

// They're in order of name. B and C begin as twins, so only the name tells their gaps apart. If
// there's a D, it starts a day later, so that the others may or may not have fallen silent.
pub fn customers(edit rng: Rng) -> List<Customer> {
  var made = ["A", "B, \"rear\""].map(name => Customer {
    name,
    has_history: name == "A",
    serials: pick(edit rng, Serials.all),
    first: pick(edit rng, [0, 40, 90, 97]),
    steps: List.filled_by(1 + rng.below(8), _ => any_step(edit rng)),
  })

  made.push(Customer { ..made[1], name: "C" })
  if rng.below(3) == 0 { made.push(Customer { ..made[1], name: "D", start: 96 }) }
  made
}

// Changes one thing, or nothing, as a later download of the files might.
pub fn Customer.revise(edit self, edit rng: Rng) {
  fresh = any_step(edit rng)
  at = rng.below(@steps.size)
  match rng.below(8) {
    0 => @steps[at].report = if @steps[at].report is :given { :absent } else { :given }
    1 => @steps[at].misread += 1
    2 => @steps[at].event = fresh.event
    3 => @steps[at].has_serial = not @steps[at].has_serial
    4 => @steps.swap(at, max(at - 1, 0))
    5 => @steps.push(fresh)
    6 => @first += 1
    else => {}
  }
}

fn Customer.count(self, wh: Int, meter_number: Int, has_serial: Bool) -> Count {
  is_given = @serials is :complete or @serials is :several and has_serial

  // A later meter's serial number comes earlier in the alphabet.
  Count { wh: wh.floor_mod(100), serial: if is_given { "S{99 - meter_number}" } else { none } }
}

fn Customer.marks(self) -> List<Mark> {
  first = @count(@first, 0, true)
  var marks: List<Mark> = [Mark { at: 0, closing: first, opening: first }]
  var counter = @first, meter_number = 0
  for index, step in @steps {
    counter += step.used
    outgoing = @count(counter, meter_number, step.has_serial)
    if step.event is :replaced | :replaced_and_both_read {
      // Every other new meter happens to carry on from the old one's count.
      meter_number += 1
      if meter_number % 2 == 1 { counter = step.used }
    }

    error = match step.event {
      :no_total => continue
      :total_too_high => 3
      :total_too_low => -3
      :total_zero => -counter
      :total | :replaced | :replaced_and_both_read => 0
    }

    opening = @count(counter + error, meter_number, step.has_serial)
    has_both = step.event is :replaced_and_both_read and @serials is :complete
    marks.push(Mark { at: index + 1, closing: if has_both { outgoing } else { opening }, opening })
  }

  marks
}

// Each total once, with an old meter's before the new one's.
fn counts_of(marks: [Mark]) -> List<Count> {
  var counts = List<Count>()
  for mark in marks {
    counts.push(mark.closing)
    if mark.opening != mark.closing { counts.push(mark.opening) }
  }

  counts
}

// Goes by the nearest serial number on each side of the step to `counts[at]`.
fn meters_up_to(counts: [Count], at: Int) -> Meters {
  earlier = counts[..at].filter_map(count => count.serial)
  later = counts[at..].filter_map(count => count.serial)
  if earlier.is_empty() or later.is_empty() { return :unknown }
  if earlier.last() == later.first() { :same } else { :different }
}

fn is_suspect(counts: [Count], at: Int) -> Bool {
  wh = counts.get(at)?.wh else return false
  before = counts[..at].find_last_where(count => count.wh != wh) else return false
  after = at + (counts[at..].find_where(count => count.wh != wh) else return false)
  for step in before + 1..=after {
    if meters_up_to(counts, step) is :different { return false }
  }

  counts[before].wh <= counts[after].wh and not (counts[before].wh <= wh <= counts[after].wh)
}

// Judges the stretch that begins at `marks[index]`.
fn judgment_from(marks: [Mark], index: Int) -> Judgment {
  (counts, closing) = (counts_of(marks), counts_of(marks[..index + 1]).size)
  Judgment {
    meters: meters_up_to(counts, closing),
    has_suspect: is_suspect(counts, closing - 1) or is_suspect(counts, closing),
  }
}

fn history() -> List<Int?> { List.filled_by(96, offset => some(1 + offset % 5)) }

// How many quarter-hours its rows cover, from its first total.
fn Customer.reported(self) -> Int {
  1
    + (@steps.find_last_where(step => step.report is not :absent or step.event is not :no_total)
      else -1)
}

pub fn stretches_of(everyone: [Customer]) -> List<Stretch> {
  everyone.flat_map(customer => {
    end = customer.start + customer.reported()
    customer.stretches(everyone.any(other => other.start + other.reported() - end >= 96))
  })
}

fn Customer.stretches(self, is_silent: Bool) -> List<Stretch> {
  var readings =
    @steps.map(step => if step.report is :given { some(step.used + step.misread) } else { none })
  readings.truncate(@reported())
  if is_silent { readings.grow_by(96, none) }
  marks = @marks()
  var found = List<Stretch>()
  if @has_history {
    found.push(Stretch {
      meter: @name,
      from: -96,
      readings: history(),
      opening: none,
      closing: marks[0].closing,
    })
  }

  for index, mark in marks {
    next = marks.get(index + 1)
    to = next?.at else readings.size
    if to <= mark.at { continue }
    found.push(Stretch {
      meter: @name,
      from: @start + mark.at,
      readings: readings[mark.at..to],
      opening: mark.opening,
      closing: next?.closing,
      judgment: judgment_from(marks, index),
    })
  }

  found
}

fn with_any_offset(edit rng: Rng, at: Int) -> Text {
  (offset, suffix) = pick(edit rng, [(0m, "Z"), (2h, "+02:00"), (0m - 210m, "-03:30")])
  zone.format("%FT%T{suffix}", instant(at) + offset)
}

// The rows go in any order, and some go in twice.
fn save_rows(edit rng: Rng, path: Path, header: [Text], rows: [List<Text>]) {
  var mixed = rows + rows.filter(_ => rng.below(4) == 0)
  rng.shuffle(edit mixed)
  var out = csv.Writer.for_programs(',')
  out.write_row(header)
  for row in mixed { out.write_row(row) }
  io.save(path, out.take_text())
}

// Writes r.csv and t.csv.
pub fn write_files(edit rng: Rng, everyone: [Customer]) {
  var readings = List<List<Text>>(), totals = List<List<Text>>()
  for customer in everyone {
    if customer.has_history {
      for offset, wh in history() {
        readings.push([customer.name, with_any_offset(edit rng, offset - 96), "{wh else 0}", ""])
      }
    }

    for at, step in customer.steps {
      (wh, quality): (Text, Text) = match step.report {
        :given => ("{step.used + step.misread}", "real")
        :blank => ("", "")
        :estimated => ("{step.used}", "estimated")
        :absent => continue
      }

      readings.push([customer.name, with_any_offset(edit rng, customer.start + at), wh, quality])
    }

    for mark in customer.marks() {
      for count in [mark.closing, mark.opening] {
        totals.push([
          customer.name,
          with_any_offset(edit rng, customer.start + mark.at),
          "{count.wh}",
          count.serial else "",
        ])

        // Another system may report the same total, and leave out the serial number.
        if rng.below(4) == 0 {
          totals.push([
            customer.name,
            with_any_offset(edit rng, customer.start + mark.at),
            "{count.wh}",
            "",
          ])
        }
      }
    }
  }

  save_rows(edit rng, "r.csv", ["meter", "start", "wh", "quality"], readings)
  save_rows(edit rng, "t.csv", ["meter", "time", "total_wh", "serial"], totals)
}
