# Fill the Meter Gaps

A repair queue for missing electricity readings, in the terminal. It draws each gap above comparable
past days, and offers estimates that are pinned to the meter's running totals.

    stet build
    python3 sample/make.py tmp/sample
    tmp/main tmp/sample/readings.csv tmp/sample/totals.csv tmp/sample/work --zone Europe/Berlin

The third argument is a folder for your decisions and the export. `--zone` is the customers' time
zone, and defaults to this computer's. The screen needs 80 by 24, and at 120 columns it has a bar
for every quarter-hour.

| Key | What it does |
|-|-|
| Up, Down, `n` | Select a gap, or go to the next one that has no decision |
| Left, Right | Turn through the days of a long gap |
| `f`, `s` | Try a flat fill, or one shaped like the customer's usual day |
| `r`, `m` | Try an explanation: the counter rolled over, or the meter was replaced |
| `v` | Choose a visit |
| Enter, `u` | Accept and save what's shown, or undo the selected gap's decision |
| `t` | List one state: `open`, `investigating`, `waiting`, `filled`, `explained`, `visit`, and then all again |
| `/` | List only the meters whose names contain some text |
| Escape | List every gap again, or cancel a question |
| `a` | Fill the listed routine gaps together, as a batch |
| `U` (Shift and `u`) | Undo the latest batch, even after a restart, and then the one before |
| `e`, `q` | Export, or quit |

In the sample, Cedar Court's counter rolled over, and Elm Farm would need negative consumption.
Dock Street's meter was replaced: press `m`, and type 7500000 and 0, each followed by Enter.

A gap is *routine* if it's `open`, has no more missing readings than the limit that you give, and has a
shaped fill that gets no warning. One that the notice of changed data counted at this start never is.
`a` shows how many there are, and why the others are left out, and Enter gives each its shaped fill.
If you then accept or undo one of them by hand, it leaves the batch, and `U` won't touch it.

`--max-wh N` keeps new estimates within what a connection can carry. N is in Wh a quarter-hour, from 1
to 999999, and applies to every meter, for this start only. In a shaped fill, a quarter-hour whose share
would be above N is *capped*: it gets N, and the gap's others share what it loses, by their usual. With
74, a fill of 20, 40, 60 and 80 becomes 21, 42, 63 and 74. The screen shows N, and how many are capped.
- A gap that has more left than N for each missing reading can't be filled, since the totals have to add
  up. The screen says so and offers a visit, and a batch leaves it out as `over max`.
- Real readings and saved fills may be above N. To bring a saved fill down, press `s` and then Enter.

## Files
The inputs are CSV, with rows in any order. Times are on a quarter-hour and have an offset. A reading
is what was used in the quarter-hour that begins at `start`, and is missing if its row is absent or
`wh` is blank. The `serial` column is optional, and so is a reading's `quality`. On a row with a
number, that has to be blank, `real`, or `estimated`, which is loaded as missing.

    meter,start,wh
    Bakery,2026-03-02T00:00:00+01:00,153

    meter,time,total_wh,serial
    Bakery,2026-03-02T00:00:00+01:00,61004200,B-0420

The export writes two files in the folder:
- **series.csv** has a row for every quarter-hour from each meter's first report to its last, and for
  one more day if it fell silent. Its `quality` is `real`, `estimated` or `missing`, and `method`,
  `explanation` and `state` say what was decided about its gap. The last column, `decided`, is `batch`
  or `hand` on every row of a decided gap, and is otherwise blank.
- **referrals.csv** lists the gaps that are under investigation, and the visits that were ordered.

If a session's latest export failed or was refused, the program says why on standard error once the
screen has closed, however you leave it. `q` then exits with 1 and not 0. Ctrl-C always exits with 130.

## Limits
- A total is *suspect* if its neighbors are in order and it isn't between them, and no gap beside it
  can be filled. That won't find every wrong total. It misses a meter's first and last, one next to a
  change of serial number, one that's still between its neighbors, and some that are beside a rollover
  or another wrong one: after 61,000,000, 0, 20 and 61,000,060, the last gap offers the whole counter.
- A meter is queued as `fell silent` if its reports end 24 hours or more before the latest of any
  meter's. Only its first silent day is listed, and a closed account looks the same.
- A blank or `estimated` row counts as a report. So a meter that sends only those has `no total to pin
  to`, and not `fell silent`. And if an export is loaded again, a meter that's still a day behind gets
  a second silent day.
- If two meters were read at one time and no other serial number tells them apart, which is the old
  one is a guess that isn't shown. With 500, then 510 and 520 at once, then 540, it takes the order
  that counts less: 30 Wh and not 50.
- Two meters that go on reporting side by side look like one change after another. If a total before or
  after them names one, and so leaves an order with no unexplained change, they're taken in turns.
- A file needn't end with a line break, so one that's cut inside its last number isn't noticed. It
  gives 15 for 153, as a real reading.
- After a failed save, the old decisions are written back. If the disk fails again then, or the program
  is killed first, the next start may have the whole of the decision or batch that failed.
- If another session or a restored backup changes the saved decisions, an open session refuses to save
  or export, and you have to start again. It looks just before it writes, so it can miss a backup that's
  copied in at that very instant, or a change that comes while an export is being written.

## How far it's checked
A *span* is the quarter-hours from one of a meter's totals to the next. The proofs are about calls
that return, so they don't rule out a crash.

**Proved, from a meter's parsed rows to its spans** (src/meter.stet, src/neighbors.stet):
- A span's totals were reported for its start and its end, and none was reported in between. The
  spans follow each other, and cover every report's time.
- The last span ends with the reports, or exactly 24 hours later if the meter fell silent.
- Each reading is at its own time, and none is dropped or made up.
- Each span between two totals has the nearest serial number on each side, and its totals are marked
  as suspect just when the rule in NOTES.md says so. None is if the counter never goes down.
- The rows are refused just when they give two numbers for one time, other than two meters' totals.

Where two meters were read at the same time, which of them is the old one is only tested, against made-up
histories and a search of every order. Finding the latest end of any meter's reports is only tested too.

**Proved, for each span** (src/repair.stet, src/totals.stet):
- Once it's filled, its estimates and real readings add up to the difference between the totals,
  allowing for the rollover or replacement that was chosen. No estimate is negative.
- When a fill is worked out, rounding moves each estimate by less than 1 Wh from its exact share, after
  any capping.
- Each real reading comes out unchanged and in its place. Every other value is marked as an estimate
  if a fill was accepted, and is otherwise missing.
- If the total fell, or rose by less than the real readings, or the two totals have different serial
  numbers, it's under investigation until the analyst decides something.
- It's never filled or explained if a total is suspect. Across a change of serial number, even one
  that blanks hide, only a replacement fills it.
- Otherwise a fill can be worked out just when the explanation fits the totals, by the rules in
  NOTES.md, leaves room for the real readings, and leaves no more than `--max-wh` for each missing one.
- If one meter's total rose by less than its real readings, nothing lets the span be filled. If it fell
  under one serial number, only a rollover can, and that counts less than a quarter of the fall.
- It's `open` just when it's undecided, and has missing readings that need no explanation to be filled.
  That takes no account of `--max-wh`.
- It's left out of the queue only if it's complete and, if it has two totals, they agree with the
  readings and don't have two different serial numbers of their own.

These are only tested:
- That the screen offers every fill that can be worked out.
- That a flat fill is shared evenly, and a shaped one by the gap's own usual.
- That the export has the fill's own estimates, each at its own quarter-hour. The proof says only that
  they're marked and add up. So the rounding, and the maximum below, are proved of the fill and not of
  series.csv.

Nothing can check the two totals that the analyst types for a replacement, except that neither meter
ran backward.

**Proved, for `--max-wh`** (src/share.stet, src/repair.stet, src/review.stet, src/batch.stet):
- No estimate is above the maximum in the fill that's first offered for an undecided gap, in any new
  one that's tried on a gap, or in those that are worked out for a batch.
- A quarter-hour is capped just when its share, in proportion to the uncapped ones', would be above the
  maximum. It gets exactly that, and is counted. The others share the rest by their usual, or evenly if
  that's all zero. If no share is above the maximum, the fill is the same as without one.
- Starting with a maximum changes no gap's decision, and a decided gap is first offered as it was saved.

These are only tested: reading the option, that the selected gap is given that maximum, that Enter saves
the fill on offer, and what the screen says.

**Proved, for decisions** (src/decisions.stet, src/app.stet, src/view.stet, src/main.stet):
- The screen makes a decision only after a durable save of it has succeeded, for that meter and that
  gap. The decision changes no other gap on the screen, and no reading or total.
- The saved file has that decision, as one by hand. Unless it's an undo, the file has no other of that
  meter's that overlaps it in time. Every other decision is as this session last read or saved it. The
  file reads back as it was written.
- An undo by hand saves nothing if its gap shows no decision.
- Before each save and each export, the file is read, and has to be missing or hold bytes that the session
  keeps as its own. A save is then made on condition that the file is still the same.
- A gap gets back the decision that was saved for its meter, with its batch, and only if its times, its
  totals with their serial numbers, its missing times and the sum of its real readings are all the
  same. A fill that the gap no longer allows is left out.

These are only tested: which key makes a decision, that it's the one on the screen, the count of decisions
that were set aside, that an intact file is never refused as damaged, and that the bytes which a session
keeps as its own are just those that it read or tried to write.

**Proved, for batches and the list** (src/batch.stet, and the same three files):
- The screen fills or reopens a batch's gaps only after one durable save of them all has succeeded.
  No other gap's decision changes on the screen, and no reading or total does. The file loses the earlier
  decisions that the fills overlap, on their own meters, and no other changes there.
- The gaps that are judged for a batch are just the listed `open` ones. The batch has a fill for each
  that isn't `changed`, is within the limit and was found to have a shaped fill with no warning, and
  for no other. That's as many as are counted as routine.
- A new batch's number is higher than any saved one's, even one that's set aside.
- Undoing reopens all the gaps that have a fill of the latest batch, and no others. Whatever keys came
  before, it never reopens one that was decided by hand.
- When the list is worked out, it has just the gaps that match the narrowing. The selection stays if
  it's listed, and otherwise goes to the first.

These are only tested: that a batch's fills and warnings are the ones that `s` would give, which gaps
count as `changed`, the Wh and the counts by reason, that the screen passes on the gaps, the limit and
the batch's number as above, what matches a narrowing, and when the list is worked out.

**Proved, for the export** (src/export.stet): the text of series.csv is its header and then one row for
each value of each span, in order, with that value's meter, time, number and mark, and its span's
state and `decided`. The proof stops where the text is handed over to be saved. How a time is spelled
in the customers' zone, the `method` and `explanation` columns and all of referrals.csv are only tested.

**Checked at run time:** a fill is tested against its totals whenever it's accepted or read from the
folder, and is refused if it doesn't balance. The proofs about a filled span rest on that test. The
fills that the program offers are proved to pass it.

**Also only tested:** reading the CSV files, refusing unknown marks and names that differ in capitals,
grouping the rows by meter, naming each gap's problem, finding comparable days and the usual shape,
drawing the screen, the reminder to export, saying on quitting that an export failed, ignoring keys that
are typed during the load, keeping a second session out, and the code in main that joins the proved parts.
- Generated sessions run from the input files to the export. Those in src/sessions.tests have up to
  four meters, three time zones, a clock change, shuffled and repeated rows, blank serial numbers, wrong
  totals, silent meters, narrowing, batches, and files and maxima that change between runs. A model says
  which gaps may have estimates, what they add up to, how they're capped, and what each batch fills or
  reopens.
- Simulated kills, power cuts and disk faults during a save or an export check that no confirmed
  decision is lost, that a batch is saved or undone whole, and that series.csv is never left half
  written. Sessions that share a file, with backups restored into it, check that a save changes only its
  own gap.

A year of readings for 500 meters loads in about 4 seconds and 430 MB, and exports in about 8. A batch
of 5,100 gaps from a year for 300 meters takes under a second, and one of 177,500 for 500 meters about 2.
For 104,448 gaps on one meter, the batch, the next start and the undo each take under a second, and so
does capping a gap of a hundred years.
