# Reviews

## 2027-01-07, at 7ae0138
*Oak* below is the data of the `--max-wh` ticket: Monday 2 and Tuesday 3 March 2026 in UTC, with every
reading 10, except that Monday's first four are 10, 20, 30 and 40, and Tuesday's first four are
missing. The totals at the three midnights are 1,000, 2,020 and 3,140.

### Bugs, worst first
**1. A confirmed decision is lost if the folder is moved aside while a session is open.** It's rare,
but nothing warns of it.
- Input: Oak, and a second meter, Pine, with the same data. Start on the folder `work`, and leave that
  session open. Run `mv work old`, as one might to start afresh, and start a second session on `work`.
  There, fill Pine with Down and Enter, and quit. Then press Enter on Oak in the first session.
- Right: Pine's fill survives, and the first session may refuse its save. NOTES.md says that a
  confirmed decision is never lost (rule 6), and that one session at a time may use a folder.
- Seen: both sessions saved in the new `work`. Pine's fill was shown as `saved` and was in
  decisions.json, and the first session's Enter erased it. At the next start Pine is `open`, with no
  notice, and `old` is empty.

**2. Undoing a batch takes minutes when a meter has many gaps.** Accepting it is slow too, and so is
each later start. It takes totals that come as often as readings, which makes each missing one a gap.
- Input: 10 meters, each with a total at every quarter-hour of a year (0, 10, 20 and so on), and
  readings of 10 for the first week only. Press `a` and Enter, quit, start again, and press `U` and Enter.
- Right: a few seconds each. These files load in 0.4 s, and README.md gives about 2 s for a batch of
  177,500 gaps.
- Seen: the undo took 115 s, with the question still on the screen. Ctrl-C had to wait for it. The
  time grows with the square of one meter's gaps:

  | Meters, each with a total every quarter-hour | Gaps | Accept | Next start | Undo |
  |-|-|-|-|-|
  | 1, for a year, with a week of readings | 34,368 | 1.5 s | 1.2 s | 10 s |
  | 1, for three years, with a week of readings | 104,448 | 21 s | 17 s | 93 s |
  | 10, for a year, with a week of readings | 343,680 | 14 s | 12 s | 115 s |
  | 100, for a year, with a tenth of the readings missing | 351,300 | 2 s | 4 s | 13 s |
  | 500, for a year, with a tenth of the readings missing | 1,756,500 | 11 s | 19 s | 60 s |

### For the owner to decide
Each of these was tried. None breaks a written rule, and the first five are named in README.md or NOTES.md.
- **A wrong total that's still between its neighbors gets into a batch.** Make Oak's middle total 1,940.
  Monday is under investigation as `readings over total`, by 80 Wh. Tuesday is routine all the same,
  and a batch gives it 280 Wh for 200, with no warning, so those 80 Wh are in series.csv twice. Should a
  batch leave out a gap that shares a total with one under investigation?
- **Two wrong totals in a row offer the whole counter.** After 61,000,000, 0, 20 and 61,000,060, Enter
  exports two estimates of 30,500,015 Wh. With no comparable day, it gets no warning. A wrong last
  total does the same. Should a fill with no usual to compare get a warning?
- **A gap that's too large for `--max-wh` isn't referred** (NOTES.md's open question). With 49, Oak stays
  `open`, and referrals.csv is empty. And with the totals 8,800, 9,820 and 940, the screen says `negative
  consumption` and doesn't list `r`, so the rollover shows only if she presses it anyway.
- **A file that's cut inside its last number changes a real reading.** With 153 cut to 15, the export
  has 15 as `real`, and the gap's estimates take the other 138 Wh. Should a last line with no line
  break get a notice?
- **The order of two meters that were read at once may be a guess.** With 500, then 510 (A) and 520 (B)
  at once, then 540, both gaps are plainly `open`, on 30 Wh and not 50. Should the screen say so?
- **An old decision outlives the one that replaced it.** Fill Oak, change its last total to 3,150,
  start again and order a visit. Put 3,140 back: the old fill is exported and the visit has left
  referrals.csv, with no notice. Or, with 3,150, accept the new fill and undo it: each later start
  says again that the data has changed, and a batch leaves the gap out. Should deciding again drop
  the old decision?
- **One mistyped year makes every other meter silent.** A reading for Pine in 2062 queues Oak as `fell
  silent`, and the export of two days grows to 64 MB. Should a time in the future stop the load?
- **A meter whose name changes only in capitals loses its decisions from view.** Fill Oak, and load
  it as OAK: the gap is `open`, with no notice.

### Also seen
72,058 readings of 999,999,999,999 between two totals stop the program at its start, with a panic (`not
a valid Size`, src/span.stet:39). 72,057 load. The limits allow that input, but no real meter would send
it, so it isn't counted as a bug.

### Tried, with no fault found
All of this was on the built program, in a terminal.
- 48 generated runs of 8 meters, against a separate model of the usual day, capping and batches, in
  exact fractions. They had six zones, clock changes at midnight and of half an hour, a skipped day,
  shuffled rows, and maxima from 1 up or none. All 8,212 fills, the counts on the screen and the real
  readings agreed, after a restart with another maximum.
- Odd files: a BOM, CRLF, bare CRs, Latin-1, UTF-16, short and long rows, repeated headings, stray
  quotes, impossible dates, and names with formulas, line breaks and escape codes. Odd values of `--max-wh`.
- Pipes as inputs, an export loaded again, a second session through a link, a decisions.json that's
  empty, cut, edited or a link out of the folder, and an export that can't be written.
- Keys in bursts, pasted text, and resizing from 1 by 1 to 300 by 100.

Power cuts and disk faults weren't tried, nor README.md's limit on a save that fails twice.
