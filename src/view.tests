// A Session runs the view with no terminal.
import io
import system { FakeDisk }
import zone { Zone }
import ./fixtures { household, span_of, street }
import ./headless { Headless }
import ./meter { Meter }
import ./repair { MaxWh, Repair }
import ./span { Span }
import ./totals { Wh }

with Fs, Disk, FileInfo, FileControl = FakeDisk.new()

const up = "\x1b[A"
const down = "\x1b[B"

fn render(edit session: ui.Session, edit app: App) -> Text {
  io.make_folders("work")
  var saved = decisions.open("work")
  session
    .render((edit provider) => with ui.View = edit provider { show(edit app, edit saved) })
    .text()
}

// Returns the text on the screen after these keys are typed.
fn screen_after(keys: Str, max_wh: MaxWh? = none) -> Text {
  var app = App.new(street(), Zone.new_utc(), max_wh: max_wh), session = ui.Session.new((80, 24))
  session.send_keys(keys)
  render(edit session, edit app)
}

// What the screen says about filling the meter's first gap.
fn outlook_for(take meter: Meter) -> Text {
  current = App.new([meter], Zone.new_utc()).review else panic("it has a gap")
  wording.outlook(current.preview.span, current.outlook())
}

test "the queue lists each gap, and negative ones are already under investigation" {
  screen = screen_after("")
  expect screen.contains("1 open  2 investigating")
  expect screen.contains("Wed  4 Mar 2026 07:00")
  expect screen.contains("10,200 Wh counted - 9,400 Wh in real readings = 800 Wh left")
}

test "the arrows select a gap" { expect screen_after(down).contains("= -1 Wh left") }

test "it says so when there are no gaps" {
  var app = App.new([], Zone.new_utc()), session = ui.Session.new((80, 24))
  expect render(edit session, edit app).contains("There are no gaps")
}

test "trying a fill decides nothing until Enter, and u takes the decision back" {
  expect screen_after("").contains(" f flat [s shaped] v visit")
  expect screen_after("f").contains("[f flat]") and screen_after("f").contains("1 open")
  expect screen_after("f\r").contains("1 filled")
  expect screen_after("f\r{down}{up}").contains("[f flat]")
  expect screen_after("f\ru").contains("1 open")
}

test "a fill is compared with the usual" {
  expect screen_after("").contains("800 Wh over 2 quarter-hours. The usual is 400 Wh.")
  expect outlook_for(household("M", 50_000, 60_601)).ends_with("Far more than the usual 400 Wh.")
  expect outlook_for(household("M", 50_000, 59_533)).ends_with("Far less than the usual 400 Wh.")
}

test "the usual of a long gap is added up, even from the largest readings" {
  past = Repair.new(span_of(none, List<Wh?>.filled(7 * 96, 999_999_999_999), 0))
  gap = Span { ..span_of(0, List<Wh?>.filled(100_000, none), 5), start: past.span.end() }
  meter = Meter { name: "M", repairs: [past, Repair.new(gap)] }
  expect outlook_for(meter).ends_with("Far less than the usual 99,999,999,999,900,000 Wh.")
}

test "no key fills a negative gap, and Enter orders a visit" {
  screen = screen_after("n{each("f", "s", "r")}\r")
  expect screen.contains("1 visit") and not screen.contains("1 filled")
}

test "a refusal is shown until the next key" {
  expect screen_after("r").contains("doesn't fit these totals")
  expect not screen_after("rf").contains("doesn't fit these totals")
}

test "a rollover is offered only where it fits, and lets the gap be filled" {
  expect not screen_after("n").contains("rolled over")
  expect screen_after("nn").contains("[v visit] r rolled over")
  expect screen_after("nnr").contains("99,000 → rolled over → 8,800")
  expect screen_after("nnr\r").contains("1 investigating  1 filled")
}

test "n passes over gaps that have a decision" {
  expect screen_after("\rnnn").contains("Negative, ")
  expect screen_after("\rn\rn\rn").contains("Every gap has a decision.")
}

test "a replaced meter's two totals pin the fill" {
  expect screen_after("nnm").contains("at least 99000 Wh")
  screen = screen_after("nnm100000\r0\r\r")
  expect screen.contains("99,000 → 100,000, new meter 0 → 8,800")
    and screen.contains("= 400 Wh left")
  expect screen.contains("1 filled")
}

test "the form stays open for totals that can't be right" {
  expect screen_after("nnm1e5\r0\r").contains("digits only")
  expect screen_after("nnm98999\r0\r").contains("old meter can't have run backward")
  expect screen_after("nnm99000\r8801\r").contains("new meter can't have run backward")
  expect screen_after("nnm99599\r0\r").contains("at least 99000 Wh")
  expect not screen_after("nnm\x1b").contains("at least")
}

test "a replacement can't explain away a total that rose too little" {
  expect screen_after("nm").contains("doesn't fit these totals")
}

test "the arrows turn through the days of a long gap, and stop at its ends" {
  long = Repair.new(span_of(0, List<Wh?>.filled(2 * 96, none), 1920))
  var app = App.new([Meter { name: "M", repairs: [long] }], Zone.new_utc())
  var session = ui.Session.new((80, 24))
  session.send_keys("\x1b[D\x1b[C\x1b[C")
  screen = render(edit session, edit app)
  expect screen.contains("day 2 of 2") and screen.contains("Tue  3 Mar ██")
}

test "a screen of any size can be drawn" (columns: u8, rows: u8) {
  var app = App.new(street(), Zone.new_utc()), session = ui.Session.new((Int(columns), Int(rows)))
  _ = render(edit session, edit app)
}

test "the screen says whether what it shows has been saved" {
  expect screen_after("\r").contains("v visit   saved")
  expect screen_after("\rf").contains("v visit   not accepted")
}

test "a decision that can't be saved isn't made" {
  io.make_folders("work")
  Fs.free_bytes = 0
  screen = screen_after("\r")
  expect screen.contains("Not saved") and screen.contains("1 open")
}

test "the screen says when decisions haven't been exported" {
  expect screen_after("\r").contains("not exported")
  expect not screen_after("e").contains("not exported")
  expect not screen_after("\re").contains("not exported")
}

test "an export that fails says so" {
  io.make_folders("work/series.csv")
  screen = screen_after("\re")
  expect screen.contains("Not exported: ") and screen.contains("not exported")
}

test "a meter's name can't send codes to the terminal" {
  var app = App.new([household("\x1b[2J\x07", 50_000, 60_200)], Zone.new_utc())
  var session = ui.Session.new((80, 24))
  screen = render(edit session, edit app)
  expect not screen.contains("\x1b") and not screen.contains("\x07")
}

test "a long queue's counts don't push the reminder to export off the screen" {
  waiting = Meter { name: "W", repairs: [Repair.new(span_of(0, [none], none))] }
  meters = List.filled(150, street()).flat_map(three => three) + [waiting]
  var app = App.new(meters, Zone.new_utc()), session = ui.Session.new((80, 24))
  session.send_keys("\rn\r")
  expect render(edit session, edit app).contains("not exported")
}

test "t turns through the states, and round again" {
  listings = [
    "3 of 3 gaps listed: all states",
    "1 of 3 gaps listed: open",
    "2 of 3 gaps listed: investigating",
    "0 of 3 gaps listed: waiting",
    "0 of 3 gaps listed: filled",
    "0 of 3 gaps listed: explained",
    "0 of 3 gaps listed: visit",
  ]
  presses = each(0..9)
  screen = screen_after("t".repeat(presses))
  expect screen.contains(listings[presses % 7]) and screen.contains("1 open  2 investigating")
}

test "the selection stays if it's still listed, and otherwise goes to the first" {
  expect screen_after("tt{down}\x1b").contains("Fell, ")
  expect screen_after("{down}{down}t").contains("Plain, ")
  expect screen_after("tt{down}t\x1b").contains("Plain, ")
  expect screen_after("ft").contains("[f flat]")
}

test "moving and n keep to the list" {
  expect screen_after("tt{each(up, "nn", "\x1b[F\x1b[H")}").contains("Negative, ")
  expect screen_after("t{each(down, "n", "\x1b[F")}").contains("Plain, ")
  expect screen_after("t\rn").contains("Every listed gap has a decision.")
  expect screen_after("{"t".repeat(9)}{down}").contains("Fell, ")
}

test "a gap that's decided by hand stays listed until the narrowing changes" {
  expect screen_after("t\r").contains("1 of 3 gaps listed: open")
  expect screen_after("t\r{"t".repeat(7)}").contains("0 of 3 gaps listed: open")
}

test "an empty list says so, and keys for a single gap do nothing" {
  empty = screen_after("\rttt")
  expect empty.contains("the list is empty") and empty.contains("1 filled")
  saved = Fs.files.get("work/decisions.json")
  expect screen_after("\rttt{each("\r", "u", "n", "f", "s", "v\r", "r", "m", down)}") == empty
  expect Fs.files.get("work/decisions.json") == saved
}

test "Escape closes the form for a replacement, and leaves the narrowing" {
  screen = screen_after("ttnm\x1b")
  expect screen.contains("listed: investigating") and not screen.contains("at least")
}

test "a narrowing far down a long queue shows its selected gap" {
  var meters = List.filled_by(30, at => household("M{at}", 50_000, 60_200))
  meters.push(household("Last", 50_000, 59_399))
  var app = App.new(meters, Zone.new_utc()), session = ui.Session.new((80, 24))
  for (keys, name) in [("\x1b[F", "Last"), ("t", "M0"), ("t", "Last"), ("\x1b", "Last")] {
    session.send_keys(keys)
    expect render(edit session, edit app).lines().any(line => line.starts_with("{name} "))
  }
}

test "/ lists the meters whose names contain the text, whatever its capitals" {
  screen = screen_after("/{each("A", "a")}\r")
  expect screen.contains("2 of 3 gaps listed: all states, names with")
    and not screen.contains("Fell")
  expect screen_after("/fELL\r").contains("Fell, ")
  expect screen_after("/fell \r").contains("0 of 3 gaps listed")
  expect screen_after("/fell\r/\r").contains("3 of 3 gaps listed: all states, all meters")
}

test "only the capitals A to Z are ignored" {
  expect Narrowing { text: "MüHLE" }.admits("Alte Mühle", :open)
  expect not Narrowing { text: "MÜHLE" }.admits("Alte Mühle", :open)
}

test "the state and the text apply together, and Escape clears both" {
  keys = each("tt/a\r", "/a\rtt")
  screen = screen_after(keys)
  expect screen.contains("1 of 3 gaps listed: investigating, names with \"a\"")
  expect screen.contains("Negative, ")
  expect screen_after("{keys}\x1b").contains("3 of 3 gaps listed: all states, all meters")
}

test "the same text again doesn't change the list, but another does" {
  expect screen_after("t/a\r\r/a\r").contains("1 of 3 gaps listed")
  expect screen_after("t/a\r\r/ai\r").contains("0 of 3 gaps listed")
}

test "while / is asking, no key acts on the queue, and Escape only cancels" {
  typed = each("", "u", "e", "q", "n", "t", "f", down, "\t{down}", "\x1b[6~")
  expect screen_after("/a\r\r/{typed}\x1b") == screen_after("/a\r\r")
}

test "a batch's fill is shown as saved, in place of what was being tried" {
  expect screen_after("{each("", "f", "v")}a\r").contains("[s shaped] v visit   saved")
  expect screen_after("a\rs").contains("[s shaped] v visit   saved")
}

test "a batch leaves what's being tried on another gap" {
  screen = screen_after("nnra\r")
  expect screen.contains("Filled 1 gap.") and screen.contains("[r rolled over]")
}

test "the limit is from 1 to 9999, and starts at 8 each time" {
  expect screen_after("a\x15{each("2", "9999", " 08 ")}\r").contains("Filled 1 gap.")
  refused = screen_after("a\x15{each("", "0", "10000", "-2", "2.5", "x", "9".repeat(30))}\r")
  expect refused.contains("has to be a whole number") and refused.contains("1 open")
  expect not screen_after("a\x15\r2").contains("has to be a whole number")

  var app = App.new(street(), Zone.new_utc()), session = ui.Session.new((80, 24))
  session.send_keys("a\x151\x1ba\r", uses_alt: false)
  expect render(edit session, edit app).contains("Filled 1 gap.")
}

test "while a is asking, no key acts on the queue, and Escape only cancels" {
  typed = each("", "u", "e", "q", "n", "t", "/", "f", down, "\t{down}", "\x1b[6~")
  expect screen_after("/a\r\ra{typed}\x1b") == screen_after("/a\r\r")
}

test "a batch that can't be saved fills nothing" {
  io.make_folders("work")
  Fs.free_bytes = 0
  screen = screen_after("a\r")
  expect screen.contains("Not saved") and screen.contains("1 open")
}

test "U reopens a batch's gap, and lists afresh" {
  expect screen_after("ta\r").contains("the list is empty")
  screen = screen_after("ta\rU\r")
  expect screen.contains("Reopened 1 gap.") and screen.contains("1 of 3 gaps listed: open")
  expect screen_after("a\rU\r").contains("[s shaped] v visit   not accepted")
}

test "a gap that's accepted or undone by hand has left its batch" {
  expect screen_after("a\r{each("\r", "s\r", "f\r", "v\r", "u", "u\r")}U")
    .contains("no batch to undo")
  expect screen_after("a\rfU").contains("This reopens 1 gap")
}

test "while U is asking, no key acts on the queue, and Escape only cancels" {
  typed = each("", "u", "e", "q", "n", "t", "/", "a", "f", down, "\t{down}", "\x1b[6~")
  expect screen_after("/a\ra\rU{typed}\x1b") == screen_after("/a\ra\rx")
}

test "an undo that can't be saved reopens nothing" {
  var app = App.new(street(), Zone.new_utc()), session = ui.Session.new((80, 24))
  session.send_keys("a\r")
  _ = render(edit session, edit app)
  Fs.free_bytes = 0
  session.send_keys("U\r")
  screen = render(edit session, edit app)
  expect screen.contains("Not saved") and screen.contains("1 filled")
}

test "every key is in the help at 80 by 24, even for a long gap in a narrowed list" {
  long = Repair.new(span_of(0, List<Wh?>.filled(2 * 96, none), 1920))
  var app = App.new([Meter { name: "M", repairs: [long] }], Zone.new_utc())
  var session = ui.Session.new((80, 24))
  session.send_keys("t")
  expect render(edit session, edit app).lines().last_items(2).map(line => "{line.trim()}") == [
    "enter accept  u undo  n next  left earlier  right later  t state  / meter name",
    "a batch  shift+u undo batch  escape clear the narrowing  e export  q quit",
  ]
}

test "the mouse doesn't move the selection while a question is asked" {
  click_or_wheel = each("\x1b[<0;3;5M\x1b[<0;3;5m", "\x1b[<65;3;5M")
  expect not screen_after("a\r{click_or_wheel}").contains("Plain, ")
  expect screen_after("a\r{each("/", "a", "U")}{click_or_wheel}\x1b").contains("Plain, ")
}

test "the question for a batch holds still while the limit is retyped" {
  rows = ["a", "a\x15"].map(keys => {
    screen_after(keys).lines().find_where(line => line.contains("│ escape cancel"))
  })

  expect rows[0] is not none and rows[0] == rows[1]
}

test "the maximum is shown if there is one, even with an empty list" {
  keys = each("", "n", "ttt")
  expect screen_after(keys, 1500).contains("New estimates are at most 1,500 Wh.")
  expect not screen_after(keys).contains("at most")
}

test "the screen says how many quarter-hours are capped just while that fill is on offer" {
  expect screen_after(each("", "fs", "\rs"), 500).contains("500 Wh. 1 quarter-hour is capped.")
  expect not screen_after(each("f", "v", "n", "\r"), 500).contains("capped")
  expect screen_after("nnr", 250).contains("1 quarter-hour is capped")
}

test "no fill or explanation is listed that the maximum leaves no room for" {
  plain = screen_after("", 399)
  expect plain.contains("would need estimates above --max-wh, so it can't be filled.")
  expect plain.lines().any(line => line.trim() == "[v visit]  not accepted")
  expect not screen_after("nn", 199).contains("r rolled over")
  expect screen_after(each("nnr", "nnm100000\r0\r"), 199).contains("estimates above --max-wh")
}

test "a saved fill is marked as the choice, whatever the maximum" {
  (keys, choices) = each(
    ("nnrf\r", "[f flat] v visit [r rolled over] m meter replaced   saved"),
    ("nnr\r", "[s shaped] v visit [r rolled over] m meter replaced   saved"),
  )
  _ = screen_after(keys)
  var program = Headless.start(street(), (80, 24), max_wh: 1)
  expect program.press("\x1b[F").lines().any(line => line.trim() == choices)
}

test "the largest maximum, a long capped fill, its chart and the help fit 80 by 24" {
  week = List<Wh?>.filled_by(7 * 96, at => if at % 2 == 0 { 999_999 } else { 1 })
  past = Repair.new(span_of(none, week, 0))
  gap = Span {
    ..span_of(0, List<Wh?>.filled(28 * 96, none), 2_000_000_000),
    start: past.span.end(),
  }

  meter = Meter { name: "M", repairs: [past, Repair.new(gap)] }
  var app = App.new([meter], Zone.new_utc(), max_wh: 999_999), session = ui.Session.new((80, 24))
  session.send_keys("t")
  screen = render(edit session, edit app)
  expect screen.contains("New estimates are at most 999,999 Wh. 1,344 quarter-hours are capped.")
  expect screen.contains("Mon  9 Mar █") and screen.contains("Usual") and screen.contains("q quit")
}

test "a batch says nothing of a maximum unless there is one" {
  expect not screen_after("a").contains("capped") and not screen_after("a").contains("over max")
}

test "a batch leaves out a gap that has too much left for the maximum, and says so" {
  screen = screen_after("a\r", 399)
  expect screen.contains("0 changed, 0 too long, 1 over max, 0 no usual, 0 unusual")
  expect screen.contains("There's no routine gap to fill.") and screen.contains("1 open")
}

test "with a maximum, a batch's long counts and the maximum are all in sight" {
  meters =
    [60_200, 60_601, 61_000].flat_map(total => List.filled(100, household("M", 50_000, total)))
  var app = App.new(meters, Zone.new_utc(), max_wh: 599), session = ui.Session.new((80, 24))
  session.send_keys("a")
  screen = render(edit session, edit app)
  expect screen.contains("100 quarter-hours are capped") and screen.contains("200 over max")
  expect screen.contains("0 unusual") and screen.contains("at most 599 Wh")
}

table Move               | keys: Str {
  accept                 | "\r"
  batch                  | "a\r\x1b"  // Escape closes the question if it was refused.
  undo_batch             | "U\r"
  visit                  | "v\r"
  undo                   | "u"
  next                   | "n"
  export                 | "e"
  restart                | ""
  restart_on_other_files | ""
}

// `extra` changes what's left for the first gap. The screen is narrow, since a long queue's counts
// leave as little room on a wide one.
fn start(extra: Wh) -> Headless {
  var meters = street()
  meters[0] = household("Plain", 50_000, 60_200 + extra)
  Headless.start(meters, (40, 12))
}

fn exported(folder: Str) -> List<List<u8>?> {
  [export.series_name, export.referrals_name].map(name => Fs.files.get("{folder}/{name}"))
}

test "unless the screen says not exported, the export is what e would write now" (
  moves: List<Move>,
) {
  set_time_limit(120s)
  var extra: Wh = 0, program = start(extra)
  io.make_folders("fresh")
  for move in [Move.export] + moves {
    if move is :restart_on_other_files { extra += 1 }
    if move is :restart | :restart_on_other_files { program = start(extra) }
    if program.press(move.keys).contains("not exported") {
      expect move is not :export
    } else {
      export.save("fresh", program.app.meters, program.app.local)
      expect exported("work") == exported("fresh")
    }
  }
}
