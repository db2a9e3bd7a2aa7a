# Fill the Meter Gaps

Smart meters sometimes miss their quarter-hour readings, although their running totals keep counting.
This terminal program lists those gaps for an analyst, and draws each one above comparable past days.
She accepts a set of estimates or orders a visit, and then exports a series with every estimate marked.

A *span* is the quarter-hours from one of a meter's totals to the next. It's a *gap* if it has missing
readings, or doesn't agree with its totals. Estimates are *pinned* to those two totals, which means that
they and the real readings add up to exactly what the meter counted. If the total rose by 1,000 Wh and
the real readings come to 800, the estimates share the other 200. A *flat* fill shares that evenly, and
a *shaped* one follows the customer's usual day.

## An example
These commands build the program, make three weeks of data for five customers, and open it.

    stet build
    python3 sample/make.py tmp/sample
    tmp/main tmp/sample/readings.csv tmp/sample/totals.csv tmp/sample/work --zone Europe/Berlin

The third argument is a folder for your decisions and the export. `--zone` is the customers' time
zone, and defaults to this computer's. The screen needs 80 by 24, and at 120 columns it has a bar
for every quarter-hour.

1. The first of seven gaps is selected. Alder Road 4 has 6,391 Wh left for 22 missing readings, and a
   shaped fill is on offer. Press Enter to accept it, which also saves it.
2. Press `a` to fill the other open gaps as a batch. Both have more missing readings than the limit of 8,
   so press Backspace and type `99`. The screen now counts 2 routine gaps. Press Enter to fill them.
3. Press `e` to export, and `q` to quit.

These rows of tmp/sample/work/series.csv show where the first two fills begin:

    meter,start,wh,quality,method,explanation,state,decided
    Alder Road 4,2026-03-17T16:15:00+01:00,146,real,,,filled,hand
    Alder Road 4,2026-03-17T16:30:00+01:00,165,estimated,shaped,,filled,hand
    Alder Road 4,2026-03-21T07:45:00+01:00,99,real,,,filled,batch
    Alder Road 4,2026-03-21T08:00:00+01:00,148,estimated,shaped,,filled,batch

Beside it, referrals.csv lists three gaps that are under investigation. Elm Farm's can't be filled,
since its total rose by only 9,205 Wh, and its real readings come to 11,843:

    meter,from,to,action,problem,missing,opening_wh,closing_wh,real_wh
    Elm Farm,2026-03-20T00:00:00+01:00,2026-03-21T00:00:00+01:00,investigate,readings over total,8,1108702,1117907,11843

The other two can be explained if you start again and select them. Cedar Court's counter rolled over,
so press `r` and then Enter. Dock Street's meter was replaced, so press `m`, and type the old meter's
final total, 7500000, and the new one's first, 0, each followed by Enter. Another Enter accepts the fill.

## Working through the queue
| State | What it means |
|-|-|
| `open` | Readings are missing, and the totals leave room for them without an explanation. |
| `investigating` | The totals are in doubt. They fell, disagree with the readings by even 1 Wh, come from different meters or are suspect. Only an explanation that fits lets the gap be filled. |
| `waiting` | Readings are missing before the meter's first total or after its last, so there's nothing to pin them to. You can only order a visit. |
| `filled` | You accepted estimates, by hand or in a batch. |
| `explained` | Nothing was missing, and you accepted an explanation under which the totals match exactly. |
| `visit` | You ordered a visit, and nothing is estimated. |
| `sound` | The span is complete and agrees with any totals that it has, so it isn't in the queue. |

| Key | What it does |
|-|-|
| Up, Down, `n` | Select a gap, or go to the next one that has no decision |
| Left, Right | Turn through the days of a long gap |
| `f`, `s` | Try a flat fill, or one shaped like the customer's usual day |
| `r`, `m` | Try an explanation: the counter rolled over, or the meter was replaced |
| `v` | Choose a visit |
| Enter, `u` | Accept and save what's shown, or undo the selected gap's decision |
| `t` | List one state: `open`, `investigating`, `waiting`, `filled`, `explained`, `visit`, and then all again |
| `/` | List only the meters whose names contain some text |
| Escape | List every gap again, or cancel a question |
| `a` | Fill the listed routine gaps together, as a batch |
| `U` (Shift and `u`) | Undo the latest batch, even after a restart, and then the one before |
| `e`, `q` | Export, or quit |

Your decisions come back at the next start. If newer files change a gap that you decided, its decision is
set aside, and a *notice of changed data* on the first screen says how many gaps need deciding again.

A gap is *routine* if it's `open`, wasn't counted in that notice, has no more missing readings than the
limit that you give, and has a shaped fill that isn't *unusual*. That's a fill of more than three times
the usual or less than a third, which gets a warning but can be accepted by hand. `a` shows how many
listed gaps are routine, and why the others are left out, and Enter gives each its shaped fill.
If you then accept or undo one of them by hand, it leaves the batch, and `U` won't touch it.

`--max-wh N` keeps new estimates within what a connection can carry. N is in Wh a quarter-hour, from 1
to 999999, and applies to every meter, for this start only. In a shaped fill, a quarter-hour whose share
would be above N is *capped*: it gets N, and the gap's others share what it loses, by their usual. With
74, a fill of 20, 40, 60 and 80 becomes 21, 42, 63 and 74. The screen shows N, and how many are capped.
- A gap that has more left than N for each missing reading can't be filled, since the totals have to add
  up. The screen says so and offers a visit, and a batch leaves it out as `over max`.
- Real readings and saved fills may be above N. To bring a saved fill down, press `s` and then Enter.

## Files
The inputs are CSV, with rows in any order. Times are on a quarter-hour and have an offset. A reading
is what was used in the quarter-hour that begins at `start`, and is missing if its row is absent or
`wh` is blank. The `serial` column is optional, and so is a reading's `quality`. On a row with a
number, that has to be blank, `real`, or `estimated`, which is loaded as missing.

    meter,start,wh
    Bakery,2026-03-02T00:00:00+01:00,153

    meter,time,total_wh,serial
    Bakery,2026-03-02T00:00:00+01:00,61004200,B-0420

The export writes two files in the folder:
- **series.csv** has a row for every quarter-hour from each meter's first report to its last, and for
  one more day if it fell silent. Its `quality` is `real`, `estimated` or `missing`, and `method`,
  `explanation` and `state` say what was decided about its gap. The last column, `decided`, is `batch`
  or `hand` on every row of a decided gap, and is otherwise blank.
- **referrals.csv** lists the gaps that are under investigation, and the visits that were ordered.

If a session's latest export failed or was refused, the program says why on standard error once the
screen has closed, however you leave it. `q` then exits with 1 and not 0. Ctrl-C always exits with 130.

## Limits
- A total is *suspect* if its neighbors are in order and it isn't between them, and no gap beside it
  can be filled. That won't find every wrong total. It misses a meter's first and last, one next to a
  change of serial number, one that's still between its neighbors, and some that are beside a rollover
  or another wrong one: after 61,000,000, 0, 20 and 61,000,060, the last gap offers the whole counter.
- Totals that are rounded to kWh put most complete spans under investigation.
- A meter is queued as `fell silent` if its reports end 24 hours or more before the latest of any
  meter's. Only its first silent day is listed, and a closed account looks the same.
- One mistyped year can make every other meter silent, or export decades of missing rows.
- A blank or `estimated` row counts as a report. So a meter that sends only those has `no total to pin
  to`, and not `fell silent`. And if an export is loaded again, a meter that's still a day behind gets
  a second silent day.
- If two meters were read at one time and no other serial number tells them apart, which is the old
  one is a guess that isn't shown. With 500, then 510 and 520 at once, then 540, it takes the order
  that counts less: 30 Wh and not 50.
- Two meters that go on reporting side by side look like one change after another. If a total before or
  after them names one, and so leaves an order with no unexplained change, they're taken in turns.
- `007` and `7` are two meters, and a renamed meter's decisions don't follow it.
- 72,058 readings of 999,999,999,999 Wh in one span stop the program.
- A file needn't end with a line break, so one that's cut inside its last number isn't noticed. It
  gives 15 for 153, as a real reading.
- In a list of `open` gaps, a second Enter after a batch accepts the next gap, even an `unusual` one.
- Nothing marks which gaps the notice of changed data means.
- A rollover that leaves too much for `--max-wh` isn't listed as a choice.
- At 80 columns the list cuts long names.
- After a failed save, the old decisions are written back. If the disk fails again then, or the program
  is killed first, the next start may have the whole of the decision or batch that failed.
- If another session or a restored backup changes the saved decisions, an open session refuses to save
  or export, and you have to start again. It looks just before it writes, so it can miss a backup that's
  copied in at that very instant, or a change that comes while an export is being written.

A year of readings for 500 meters takes about 4 seconds to load and 8 to export, and a batch of 177,500
gaps takes about 2. Such a session needs about half a gigabyte of memory.

## What's proved
`stet prove` proves these of every call that returns, so it doesn't rule out a crash. NOTES.md has the
rules in detail.
- **Spans** (src/meter.stet). Each parsed reading is at its own time, and none is dropped or made up.
  A span's totals are the ones that were reported for its ends, and the nearest serial numbers and suspect
  totals are found by the rules. Rows are refused as a conflict just when they contradict each other.
- **Fills** (src/repair.stet). A filled span adds up to what its meter counted, under the explanation
  that was chosen. No estimate is negative, and no real reading changes. A fill for missing readings can
  be worked out just when the explanation fits the totals, neither is suspect, and what's left is neither
  negative nor too much for `--max-wh`. An undecided gap that would need negative consumption is under
  investigation.
- **Shares** (src/share.stet, src/review.stet). In a new fill, rounding moves an estimate by less than
  1 Wh, capping works as described above, and no estimate is above the maximum. A decided gap is first
  offered as it was saved, whatever the maximum.
- **Decisions** (src/decisions/, src/view.stet). The screen makes a decision, or a whole batch, only after
  one durable save of it. That save drops only the decisions that it undoes or overlaps, and first checks
  that the file holds nothing but what the session keeps as its own. A gap gets a saved decision back only
  if its times, totals, missing times and sum of real readings are the same.
- **Batches** (src/batch.stet). A batch has a fill for each gap that was found to be routine, and for no
  other. Undoing reopens just the latest batch's gaps, and never one that was decided by hand.
- **The export** (src/export.stet). The text for series.csv has one row for each quarter-hour of each
  span, in order. It has each real reading unchanged, and marks every other row as estimated or missing.

That a fill balances is also checked whenever one is accepted or read from the folder, and the proofs
about a filled span rest on that check. The fills that the program offers are proved to pass it.

## What's only tested
`stet test --scripts` tests the rest, including the code that joins the proved parts. That covers:
- reading the files and options, finding the latest end of any reports, and telling which of two meters
  is the old one;
- finding comparable days, sharing by the gap's own usual, and judging a fill unusual or a gap changed;
- all that the screen says and offers, what each key does, and that Enter saves the fill on offer;
- that a batch's fills are the ones that `s` would give;
- that the export has the fill's own estimates, each at its own quarter-hour, as well as the spelling of
  times, the `method` and `explanation` columns, and all of referrals.csv;
- keeping a second session out, which contents a session keeps as its own, and reporting a failed export.

The tests in src/scenes/ run the whole program on a simulated machine, some with kills, power cuts and
disk faults. Those in src/sessions.tests compare generated sessions with a plain model. The scripts in
test/ run the built program on the example above and on large inputs.

Nothing can check the two totals that you type for a replacement, except that neither meter ran backward.
