// Runs the program several times on generated files, which change between runs. A plain model
// follows each key, and says what every row of the export has to be.
import csv
import io
import random { Rng }
import system { FakeDisk }
import tzdata
import zone
import ./capping_model
import ./headless { Headless }
import ./load
import ./meter_generator { Customer, Stretch, instant, pick }
import ./repair { MaxWh }
import ./share { Shares }

with Fs, Disk, FileInfo, FileControl = FakeDisk.new()

// The offsets before and after 01:00 UTC on the day of the generated readings.
table Place | zone_name: Str   | earlier: (Duration, Str) | later: (Duration, Str) {
  utc       | "UTC"            | (0m, "+00:00")           | (0m, "+00:00")
  berlin    | "Europe/Berlin"  | (2h, "+02:00")           | (1h, "+01:00")
  kathmandu | "Asia/Kathmandu" | (345m, "+05:45")         | (345m, "+05:45")
}

table Key  | typed: Str {
  up       | "\x1b[A"
  down     | "\x1b[B"
  flat     | "f"
  shaped   | "s"
  rollover | "r"
  replaced | "m"
  visit    | "v"
  accept   | "\r"
  undo     | "u"
  state    | "t"
  by_name  | "/"
  list_all | "\x1b"
  batch    | "a"
  unbatch  | "U"
}

// At a replacement, the analyst says that the old meter counted this much more, and the new one
// began at 0.
const last_count = 12

// The model expects whole rows, so that it checks the order of the columns too.
const wh_column = 2       // in series.csv
const problem_column = 4  // in referrals.csv

// `explanation` and `method` are as the export words them.
type Choice = visit | fill(explanation: Text, method: Text)

// All that a decision rests on: the gap with its real readings blanked to 0, and their sum.
data Grounds { outline: Stretch, real: Int }

// A fill's estimates are noted when they're first exported, and mustn't move after that.
// `max_wh` is the maximum that it was offered under.
data Accepted {
  choice: Choice,
  estimates: List<Int>? = none,
  batch: Int? = none,
  max_wh: MaxWh? = none,
}

// What to type, and what the screen then has to show.
data Typing { keys: Text, shown: List<Text> = [] }

const states_to_list: List<Text> = [
  "all", "open", "investigating", "waiting", "filled", "explained", "visit",
]

data Model {
  accepted: Map<Grounds, Accepted> = Map(),
  queue: List<Stretch> = [],
  changed: List<Stretch> = [],
  batches: Int = 0,
  max_wh: MaxWh? = none,
  state_to_list: Int = 0,
  text: Text = "",
  // These are rows of the queue.
  listed: List<Int> = [],
  selected: Int? = none,
  preview: Accepted = Accepted { choice: :visit },
  explanation: Text = "",
}

fn real(gap: Stretch) -> Int { gap.readings.sum(reading => reading else 0) }

fn missing(gap: Stretch) -> Int { gap.readings.count(reading => reading is none) }

fn grounds(gap: Stretch) -> Grounds {
  readings = gap.readings.map(reading => reading.map(_ => 0))
  Grounds { outline: Stretch { ..gap.unjudged(), readings }, real: real(gap) }
}

// Returns none if NOTES.md doesn't allow that explanation.
fn counted(gap: Stretch, explanation: Str) -> Int? {
  (opening, closing) = (try gap.opening, try gap.closing)
  if gap.judgment.has_suspect { return none }
  has_serials = gap.judgment.meters is not :unknown
  is_new_serial = gap.judgment.meters is :different
  wraps = opening.wh >= 90 and closing.wh < 10 or opening.wh == 9 and closing.wh == 0
  match explanation {
    "" if not is_new_serial => closing.wh - opening.wh
    "rolled over" if wraps and not is_new_serial =>
      10.pow("{opening.wh}".size) - opening.wh + closing.wh
    "meter replaced" if is_new_serial or not has_serials and closing.wh < opening.wh =>
      last_count + closing.wh
    else => none
  }
}

fn can_fill(gap: Stretch, explanation: Str) -> Bool {
  counted(gap, explanation) is some(wh) and (wh == real(gap) or wh > real(gap) and missing(gap) > 0)
}

fn Model.can_offer(self, gap: Stretch, explanation: Str) -> Bool {
  most = @max_wh else return can_fill(gap, explanation)
  can_fill(gap, explanation)
    and counted(gap, explanation) is some(wh)
    and wh <= real(gap) + most * missing(gap)
}

// Only meter A has a past day.
fn best_method(gap: Stretch) -> Text {
  if gap.meter == "A" and missing(gap) > 0 { "shaped" } else { "flat" }
}

fn undecided_state(gap: Stretch) -> Str {
  (some(opening), some(closing)) = (gap.opening, gap.closing)
    else return if missing(gap) > 0 { "waiting" } else { "sound" }

  shows_no_change =
    opening.serial is none or closing.serial is none or opening.serial == closing.serial
  if shows_no_change and missing(gap) == 0 and opening.wh + real(gap) == closing.wh {
    return "sound"
  }

  if not can_fill(gap, "") { return "investigating" }
  if missing(gap) > 0 { "open" } else { "sound" }
}

// What was accepted for the gap, unless it's no longer a gap or that's now forbidden.
fn Model.standing(self, gap: Stretch) -> Accepted? {
  accepted = try @accepted.get(grounds(gap))
  if undecided_state(gap) == "sound" { return none }
  if accepted.choice is :fill(explanation, _) and not can_fill(gap, explanation) { return none }
  accepted
}

fn share_time(a: Stretch, b: Stretch) -> Bool {
  a.meter == b.meter and a.from < b.to() and b.from < a.to()
}

fn Model.accept(edit self, gap: Stretch, take decision: Accepted) {
  @accepted.retain((was, _) => not share_time(was.outline, gap))
  @accepted[grounds(gap)] = decision
}

fn Model.state(self, gap: Stretch) -> Str {
  accepted = @standing(gap) else return undecided_state(gap)
  if accepted.choice is :visit {
    "visit"
  } else if missing(gap) > 0 {
    "filled"
  } else {
    "explained"
  }
}

fn Model.try_fill(edit self, explanation: Text, method: Str) {
  gap = @queue[@selected else panic("a gap is selected")]
  if @can_offer(gap, explanation) and (method == "flat" or best_method(gap) == "shaped") {
    @preview = Accepted { choice: :fill(explanation, method), max_wh: @max_wh }
    @explanation = explanation
  }
}

fn Model.select(edit self, row: Int) {
  @selected = row
  (@preview, @explanation) = (Accepted { choice: :visit }, "")
  accepted = @standing(@queue[row]) else return @try_fill("", best_method(@queue[row]))
  @preview = accepted
  if accepted.choice is :fill(explanation, _) { @explanation = explanation }
}

fn Model.list_afresh(edit self) {
  state = states_to_list[@state_to_list]
  @listed = List.filled_by(@queue.size, row => row).filter(row => {
    gap = @queue[row]
    (state == "all" or @state(gap) == state)
      and gap.meter.upper_ascii().contains(@text.upper_ascii())
  })

  if @selected is some(row) and @listed.has(row) { return }
  if @listed.is_empty() { @selected = none } else { @select(@listed[0]) }
}

fn Model.narrow(edit self, state_to_list: Int, text: Text) {
  if (state_to_list, text) == (@state_to_list, @text) { return }
  (@state_to_list, @text) = (state_to_list, text)
  @list_afresh()
}

// What A used on its past day at the local times that the gap lacks. Berlin has an hour twice.
fn usual(gap: Stretch, place: Place) -> List<Int> {
  var found = List<Int>()
  for offset, reading in gap.readings {
    at = gap.from + offset
    if reading is none {
      found.push(1 + (if place is :berlin and at >= 4 { at - 4 } else { at }) % 5)
    }
  }

  found
}

fn left(gap: Stretch) -> Int { (counted(gap, "") else panic("it's open")) - real(gap) }

fn capped_shape(gap: Stretch, explanation: Str, most: Int, place: Place) -> Shares {
  amount = (counted(gap, explanation) else panic("it can be filled")) - real(gap)
  capping_model.one_at_a_time(amount, usual(gap, place).map(wh => Size(wh)), most)
}

fn Model.judge(self, gap: Stretch, limit: Int, place: Place) -> Str {
  if @changed.has(gap) { return "changed" }
  if missing(gap) > limit { return "too long" }
  if not @can_offer(gap, "") { return "over max" }
  if best_method(gap) != "shaped" { return "no usual" }
  expected = usual(gap, place).sum()
  if left(gap) > 3 * expected or 3 * left(gap) < expected { "unusual" } else { "routine" }
}

fn Model.fill_batch(edit self, limit: Int, place: Place) -> List<Typing> {
  open = @listed.map(row => @queue[row]).filter(gap => @state(gap) == "open")
  routine = open.filter(gap => @judge(gap, limit, place) == "routine")
  var reasons: List<Text> = ["changed", "too long", "no usual", "unusual"]
  if @max_wh is not none { reasons.insert(2, "over max") }
  left_out = reasons.map(reason => {
    "{open.count(gap => @judge(gap, limit, place) == reason)} {reason}"
  })

  var question = Typing {
    keys: "a\x15{limit}",
    shown: [" {routine.size} routine gap", "with {routine.sum(left)} Wh", left_out.join(", ")],
  }

  if @max_wh is some(most) {
    question.shown.push(
      "│ {routine.sum(gap => capped_shape(gap, "", most, place).capped)} quarter-hour"
    )
  }

  if routine.is_empty() {
    return [question, Typing { keys: "\r", shown: ["no routine gap"] }, Typing { keys: "\x1b" }]
  }

  @batches += 1
  for gap in routine {
    @accept(gap, Accepted { choice: :fill("", "shaped"), batch: @batches, max_wh: @max_wh })
  }

  @follow_batch(routine)
  [question, Typing { keys: "\r", shown: ["Filled {routine.size} gap"] }]
}

fn Model.undo_batch(edit self) -> List<Typing> {
  latest = @queue.filter_map(gap => @standing(gap)?.batch).max()
    else return [Typing { keys: "U", shown: ["no batch"] }]

  gaps = @queue.filter(gap => @standing(gap)?.batch == latest)
  for gap in gaps { _ = @accepted.swap_remove(grounds(gap)) }
  @follow_batch(gaps)
  [Typing { keys: "U", shown: ["reopens {gaps.size} gap"] }, Typing { keys: "\r" }]
}

fn Model.follow_batch(edit self, gaps: [Stretch]) {
  @list_afresh()
  if @selected is some(row) and gaps.has(@queue[row]) { @select(row) }
}

// Follows the key, and returns what to type for it.
fn Model.press(edit self, edit rng: Rng, key: Key, place: Place) -> List<Typing> {
  var typed: List<Text> = [key.typed]
  match key {
    :batch => return @fill_batch(pick(edit rng, [1, 2, 8]), place)
    :unbatch => return @undo_batch()
    :state => @narrow((@state_to_list + 1) % states_to_list.size, @text)
    :by_name => {
      @narrow(@state_to_list, pick(edit rng, ["", "a", "A", "REAR", "c", "queue"]))
      typed.push("{@text}\r")
    }
    :list_all => @narrow(0, "")
    else => if @selected is some(row) { typed = @press_on_gap(key, row) }
  }

  listing = "{@listed.size} of {@queue.size} gap"
  typed.map(keys => Typing { keys }) + [Typing { keys: "", shown: [listing] }]
}

fn Model.press_on_gap(edit self, key: Key, row: Int) -> List<Text> {
  gap = @queue[row]
  match key {
    :up => if @listed.last_where(other => other < row) is some(other) { @select(other) }
    :down => if @listed.first_where(other => other > row) is some(other) { @select(other) }
    :flat | :shaped => @try_fill(@explanation, key.name)
    :rollover => @try_fill("rolled over", best_method(gap))
    :replaced => if counted(gap, "meter replaced") is not none and gap.opening is some(opening) {
      @try_fill("meter replaced", best_method(gap))

      // Ctrl-U clears what was typed the last time, and Escape closes a form that refuses.
      keys = "m\x15{opening.wh + last_count}\r\x150\r"
      return if @can_offer(gap, "meter replaced") { [keys] } else { [keys, "\x1b"] }
    }
    :visit => @preview = Accepted { choice: :visit }
    :accept => {
      @accept(gap, Accepted { ..@preview, batch: none })
      @select(row)
    }
    :undo => {
      if @standing(gap) is not none { _ = @accepted.swap_remove(grounds(gap)) }
      @select(row)
    }
    else => panic("that key is for the list")
  }

  [key.typed]
}

// The gaps that have no decision, but overlap one that was decided.
fn Model.reopened(self) -> List<Stretch> {
  @queue.filter(
    gap => @standing(gap) is none and @accepted.keys().any(was => share_time(was.outline, gap))
  )
}

fn local_time(at: Int, place: Place) -> Text {
  (offset, suffix) = if at < 4 { place.earlier } else { place.later }
  zone.format("%FT%T{suffix}", instant(at) + offset)
}

// Only a gap whose fill was accepted has estimates, and they make up what its meter counted.
fn Model.check_rows(edit self, gap: Stretch, rows: [List<Text>], place: Place) {
  state: Text = @state(gap)
  choice = @standing(gap)?.choice
  explanation = if choice is some(:fill(name, _)) { name } else { "" }
  decided: Text = if choice is none {
    ""
  } else if @standing(gap)?.batch is none {
    "hand"
  } else {
    "batch"
  }

  var estimates = List<Int>()
  for offset, reading in gap.readings {
    var cells: List<Text> = ["", "missing", ""]
    if reading is some(wh) {
      cells = ["{wh}", "real", ""]
    } else if choice is some(:fill(_, method)) {
      wh = rows[offset][wh_column].parse_digits(10) else panic("an estimate is missing or negative")
      estimates.push(wh)
      cells = ["{wh}", "estimated", method]
    }

    start = local_time(gap.from + offset, place)
    expect rows[offset] == [gap.meter, start] + cells + [explanation, state, decided]
  }

  if choice is some(:fill(_, method)) and edit @accepted.get(grounds(gap)) is some(accepted) {
    expect estimates.sum() + real(gap) == counted(gap, explanation)
    if method == "flat" {
      expect (estimates.max() else 0) - (estimates.min() else 0) <= 1
    }

    if accepted.max_wh is some(most) {
      expect estimates.all(wh => wh <= most)
      if method == "shaped" {
        expect estimates == capped_shape(gap, explanation, most, place).parts.map(wh => Int(wh))
      }
    } else if accepted.batch is not none {
      weights = usual(gap, place)
      for at, wh in estimates {
        expect (wh * weights.sum() - left(gap) * weights[at]).abs() < weights.sum()
      }
    }

    if accepted.estimates is some(earlier) { expect estimates == earlier }
    accepted.estimates = estimates
  }
}

fn Model.check_export(edit self, stretches: [Stretch], place: Place) {
  series = csv.rows(io.read_text("work/series.csv"), ',')
  expect series.size == 1 + stretches.sum(gap => gap.readings.size)
  var next = 1
  for gap in stretches {
    @check_rows(gap, series[next..next + gap.readings.size], place)
    next += gap.readings.size
  }

  var referred = List<List<Text>>()
  for gap in stretches {
    if @state(gap) is not "investigating" | "visit" { continue }
    referred.push([
      gap.meter,
      local_time(gap.from, place),
      local_time(gap.to(), place),
      if @state(gap) == "visit" { "visit" } else { "investigate" },
      "{missing(gap)}",
      gap.opening.map(count => "{count.wh}") else "",
      gap.closing.map(count => "{count.wh}") else "",
      "{real(gap)}",
    ])
  }

  // How the problem is worded is left out.
  referrals = csv.rows(io.read_text("work/referrals.csv"), ',')
  expect referrals[1..].map(row => row[..problem_column] + row[problem_column + 1..]) == referred
}

// Starts the program, types some keys and exports.
fn Model.run(edit self, edit rng: Rng, everyone: [Customer], place: Place, maxima: [MaxWh?]) {
  @max_wh = pick(edit rng, maxima)
  meter_generator.write_files(edit rng, everyone)
  stretches = meter_generator.stretches_of(everyone)
  @queue = stretches.filter(gap => undecided_state(gap) != "sound")

  @changed = @reopened()
  (@state_to_list, @text, @selected) = (0, "", none)
  @list_afresh()

  local = tzdata.load(place.zone_name) else panic("that zone exists")
  size = if @max_wh is none { (64, 12) } else { (80, 14) }
  var program = Headless.start(load.meters("r.csv", "t.csv"), size, local, @max_wh)
  expect program.app.changed.size == @changed.size

  var typed = List<Typing>()
  for _ in 0..rng.below(45) {
    key = pick(
      edit rng,
      Key.all[..] + [Key.down, :down, :accept, :accept, :list_all, :list_all, :batch],
    )
    typed.append(@press(edit rng, key, place))
  }

  for typing in typed + [Typing { keys: "e" }] {
    screen = program.press(typing.keys)
    for text in typing.shown { expect screen.contains(text) }
  }

  @check_export(stretches, place)
}

// Each run starts with one of `maxima`.
fn run_on_changing_files(seed: Int, place: Place, maxima: [MaxWh?]) {
  var rng = random.new(seed), model = Model {}
  original = meter_generator.customers(edit rng)
  model.run(edit rng, original, place, maxima)

  var everyone = copy original
  for _ in 0..3 {
    for edit customer in everyone { customer.revise(edit rng) }
    model.run(edit rng, everyone, place, maxima)
  }

  // Decisions on the first files hold again, unless they've been replaced.
  model.run(edit rng, original, place, maxima)
}

test "over runs on changing files, the export has just the fills that were accepted for them" (
  seed: Int,
  place: Place,
) {
  set_time_limit(120s)
  run_on_changing_files(seed, place, [none])
}

test "over runs with changing maxima, new fills keep within them, and saved ones stay" (
  seed: Int,
  place: Place,
) {
  set_time_limit(120s)
  run_on_changing_files(seed, place, [none, 2, 4, 5, 6, 7, 9])
}
