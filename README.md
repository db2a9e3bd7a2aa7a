# Fill the Meter Gaps

A repair queue for missing electricity readings, in the terminal. It draws each gap above comparable
past days, and offers estimates that are pinned to the meter's running totals.

    stet build
    python3 sample/make.py tmp/sample
    tmp/main tmp/sample/readings.csv tmp/sample/totals.csv tmp/sample/work --zone Europe/Berlin

The third argument is a folder for your decisions and the export. `--zone` is the customers' time
zone, and defaults to this computer's. The screen needs 80 by 24, and at 120 columns it has a bar
for every quarter-hour.

| Key | What it does |
|-|-|
| Up, Down, `n` | Select a gap, or go to the next one that has no decision |
| Left, Right | Turn through the days of a long gap |
| `f`, `s` | Try a flat fill, or one shaped like the customer's usual day |
| `r`, `m` | Try an explanation: the counter rolled over, or the meter was replaced |
| `v` | Choose a visit |
| Enter, `u` | Accept and save what's shown, or undo the selected gap's decision |
| `e`, `q` | Export, or quit |

In the sample, Cedar Court's counter rolled over, and Elm Farm would need negative consumption.
Dock Street's meter was replaced: press `m`, and type 7500000 and 0, each followed by Enter.

## Files
The inputs are CSV, with rows in any order. Times are on a quarter-hour and have an offset. A reading
is what was used in the quarter-hour that begins at `start`, and is missing if its row is absent or
`wh` is blank. The `serial` column is optional.

    meter,start,wh
    Bakery,2026-03-02T00:00:00+01:00,153

    meter,time,total_wh,serial
    Bakery,2026-03-02T00:00:00+01:00,61004200,B-0420

The export writes two files in the folder:
- **series.csv** has a row for every quarter-hour. Its `quality` is `real`, `estimated` or `missing`,
  and `method`, `explanation` and `state` say what was decided about its gap.
- **referrals.csv** lists the gaps that are under investigation, and the visits that were ordered.

## How far it's checked
**Proved,** for the series that's made from the readings between two totals:
- Once it's filled, its estimates and real readings add up to the difference between the totals,
  allowing for the rollover or replacement that was chosen. No estimate is negative.
- Each real reading comes out unchanged and in its place. Every other value is marked as an estimate
  if a fill was accepted, and is otherwise missing.
- If the total rose by less than the real readings, or fell, the gap is under investigation until the
  analyst decides something. If it's one meter and the total didn't fall, no explanation lets it be
  filled.
- It counts as sound, with nothing to repair, only if it's complete and adds up.

It's also proved that rounding moves an estimate by less than 1 Wh from its exact share, and that
the screen makes a decision only after saving it has succeeded.

**Checked at run time:** a fill is tested against its totals whenever it's accepted or read from the
folder, and is refused if it doesn't balance. The first proof rests on that test. The fills that the
program offers are proved to pass it.

**Only tested:** reading and writing the CSV files, pairing readings with their totals, when a fallen
total may count as a rollover or a replacement, finding comparable days and the usual shape, the
screen and its keys, and restoring decisions. Generated sessions check the rules from the input files
through to the export.

A year of readings for 500 meters loads in about 4 seconds and 430 MB, and exports in about 8.
