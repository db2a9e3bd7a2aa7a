# Reviews

## 2027-01-07, at 7ae0138
*Oak* below is the data of the `--max-wh` ticket: Monday 2 and Tuesday 3 March 2026 in UTC, with every
reading 10, except that Monday's first four are 10, 20, 30 and 40, and Tuesday's first four are
missing. The totals at the three midnights are 1,000, 2,020 and 3,140.

### Bugs, worst first
**1. A confirmed decision is lost if the folder is moved aside while a session is open.** It's rare,
but nothing warns of it.
- Input: Oak, and a second meter, Pine, with the same data. Start on the folder `work`, and leave that
  session open. Run `mv work old`, as one might to start afresh, and start a second session on `work`.
  There, fill Pine with Down and Enter, and quit. Then press Enter on Oak in the first session.
- Right: Pine's fill survives, and the first session may refuse its save. NOTES.md says that a
  confirmed decision is never lost (rule 6), and that one session at a time may use a folder.
- Seen: both sessions saved in the new `work`. Pine's fill was shown as `saved` and was in
  decisions.json, and the first session's Enter erased it. At the next start Pine is `open`, with no
  notice, and `old` is empty.

**2. Undoing a batch takes minutes when a meter has many gaps.** Accepting it is slow too, and so is
each later start. It takes totals that come as often as readings, which makes each missing one a gap.
- Input: 10 meters, each with a total at every quarter-hour of a year (0, 10, 20 and so on), and
  readings of 10 for the first week only. Press `a` and Enter, quit, start again, and press `U` and Enter.
- Right: a few seconds each. These files load in 0.4 s, and README.md gives about 2 s for a batch of
  177,500 gaps.
- Seen: the undo took 115 s, with the question still on the screen. Ctrl-C had to wait for it. The
  time grows with the square of one meter's gaps:

  | Meters, each with a total every quarter-hour | Gaps | Accept | Next start | Undo |
  |-|-|-|-|-|
  | 1, for a year, with a week of readings | 34,368 | 1.5 s | 1.2 s | 10 s |
  | 1, for three years, with a week of readings | 104,448 | 21 s | 17 s | 93 s |
  | 10, for a year, with a week of readings | 343,680 | 14 s | 12 s | 115 s |
  | 100, for a year, with a tenth of the readings missing | 351,300 | 2 s | 4 s | 13 s |
  | 500, for a year, with a tenth of the readings missing | 1,756,500 | 11 s | 19 s | 60 s |

### For the owner to decide
Each of these was tried. None breaks a written rule, and the first five are named in README.md or NOTES.md.
- **A wrong total that's still between its neighbors gets into a batch.** Make Oak's middle total 1,940.
  Monday is under investigation as `readings over total`, by 80 Wh. Tuesday is routine all the same,
  and a batch gives it 280 Wh for 200, with no warning, so those 80 Wh are in series.csv twice. Should a
  batch leave out a gap that shares a total with one under investigation?
- **Two wrong totals in a row offer the whole counter.** After 61,000,000, 0, 20 and 61,000,060, Enter
  exports two estimates of 30,500,015 Wh. With no comparable day, it gets no warning. A wrong last
  total does the same. Should a fill with no usual to compare get a warning?
- **A gap that's too large for `--max-wh` isn't referred** (NOTES.md's open question). With 49, Oak stays
  `open`, and referrals.csv is empty. And with the totals 8,800, 9,820 and 940, the screen says `negative
  consumption` and doesn't list `r`, so the rollover shows only if she presses it anyway.
- **A file that's cut inside its last number changes a real reading.** With 153 cut to 15, the export
  has 15 as `real`, and the gap's estimates take the other 138 Wh. Should a last line with no line
  break get a notice?
- **The order of two meters that were read at once may be a guess.** With 500, then 510 (A) and 520 (B)
  at once, then 540, both gaps are plainly `open`, on 30 Wh and not 50. Should the screen say so?
- **An old decision outlives the one that replaced it.** Fill Oak, change its last total to 3,150,
  start again and order a visit. Put 3,140 back: the old fill is exported and the visit has left
  referrals.csv, with no notice. Or, with 3,150, accept the new fill and undo it: each later start
  says again that the data has changed, and a batch leaves the gap out. Should deciding again drop
  the old decision?
- **One mistyped year makes every other meter silent.** A reading for Pine in 2062 queues Oak as `fell
  silent`, and the export of two days grows to 64 MB. Should a time in the future stop the load?
- **A meter whose name changes only in capitals loses its decisions from view.** Fill Oak, and load
  it as OAK: the gap is `open`, with no notice.

### Also seen
72,058 readings of 999,999,999,999 between two totals stop the program at its start, with a panic (`not
a valid Size`, src/span.stet:39). 72,057 load. The limits allow that input, but no real meter would send
it, so it isn't counted as a bug.

### Tried, with no fault found
All of this was on the built program, in a terminal.
- 48 generated runs of 8 meters, against a separate model of the usual day, capping and batches, in
  exact fractions. They had six zones, clock changes at midnight and of half an hour, a skipped day,
  shuffled rows, and maxima from 1 up or none. All 8,212 fills, the counts on the screen and the real
  readings agreed, after a restart with another maximum.
- Odd files: a BOM, CRLF, bare CRs, Latin-1, UTF-16, short and long rows, repeated headings, stray
  quotes, impossible dates, and names with formulas, line breaks and escape codes. Odd values of `--max-wh`.
- Pipes as inputs, an export loaded again, a second session through a link, a decisions.json that's
  empty, cut, edited or a link out of the folder, and an export that can't be written.
- Keys in bursts, pasted text, and resizing from 1 by 1 to 300 by 100.

Power cuts and disk faults weren't tried, nor README.md's limit on a save that fails twice.

## 2027-01-07, a second review, at 348fa5d
The code is the same as above, and so is *Oak*. The bugs above weren't tried again.

### Bugs
**1. When a meter comes back after a stand-in, the two can be taken in the wrong order, though the
serial numbers tell it.** It's rare. It was seen where both meters are read at each change, no total
falls between the changes, and the next total is blank in `serial`, absent, or another such pair.
- Input: Oak's readings, with these totals. B stands in for A for the last hour of Monday.

      meter,time,total_wh,serial
      Oak,2026-03-02T00:00:00Z,1000,A
      Oak,2026-03-02T23:00:00Z,1980,A
      Oak,2026-03-02T23:00:00Z,1990,B
      Oak,2026-03-03T00:00:00Z,2030,B
      Oak,2026-03-03T00:00:00Z,1980,A
      Oak,2026-03-04T00:00:00Z,3100,

  Press `a`, Enter and `e`.
- Right: Monday is sound, and Tuesday runs from A's 1,980 to 3,100, so it gets 20, 40, 60 and 80. B went
  in at 23:00, so it's the old meter at midnight. NOTES.md says that such a change needs no explanation,
  and that the old meter is told by the serial numbers at other times. So this isn't the guess in
  README.md's limits. With `A` on the last row, the program does find those 200 Wh.
- Seen: Tuesday runs from B's 2,030 and is routine, with no warning. The export has 15, 30, 45 and 60,
  which is 50 Wh short (rules 1 and 7). Monday's last hour is referred as `serial changed`.
- The wrong fill needs two counters that are close, but the wrong referral doesn't. Keep only Monday's
  readings, drop the last total, and make B's totals 500,000 and 500,040. Every span adds up, yet the
  last hour is under investigation, as `500,000 (B) → 1,980 (A)`. With its 23:15 reading missing, `f`
  is refused, where 10 Wh should be offered (rule 8).

### For the owner to decide
Each of these was tried. None plainly breaks a written rule.
- **A second Enter after a batch accepts a gap that the batch left out.** Add Pine, like Oak but with a
  last total of 93,140. Press `t` and `a`, and then Enter twice. The batch leaves Pine out as `unusual`,
  the selection moves to it, and the second Enter saves 90,200 Wh against a usual of 100, as `hand`,
  which `U` won't undo. Should keys that are typed before a batch's result appears be ignored, as they
  are at the start?
- **A failed export goes unseen if `q` is typed right after `e`.** Fill Oak and export. Start again
  with too little room for series.csv (`ulimit -f 8`), undo the fill, and type `eq`. The program exits
  with 0 and no message. referrals.csv is new, and series.csv still has the undone fill. A large export
  takes 8 s, so typing ahead is likely. Should quitting say that the export failed or is behind?
- **One meter under two spellings is counted twice, unless they differ only in A to Z.** Call Oak `007`
  in the readings and `7` in the totals, as a spreadsheet would. Both days of `7` are `open`, with a
  flat fill and no warning, and accepting them exports 2,140 Wh of estimates beside 1,940 real. `Müller`
  and `MÜLLER` split in the same way. So do names that look alike on the screen: one with a no-break
  space at its end, or `Café` in Unicode's two forms. Should a meter with totals and no readings get a
  warning?
- **Nothing shows which gaps the notice of changed data means.** Fill a gap, change its last total and
  start again. The notice says to decide 1 gap again, and goes at the first key. That gap looks like any
  other open one, and no narrowing finds it. Should such gaps be marked, or listed by `t`?
- **`u` erases a fill that's set aside, which the screen doesn't show.** Fill Oak, add a total of 3,000
  at Thursday's start, which makes 3,140 suspect, and press `u` on Tuesday's gap. Nothing seems to
  change. Take that total out again, and the gap is `open`, with no notice. Should `u` do nothing on a
  gap that shows no decision?
- **A batch that the screen calls `Not saved` can be in force at the next start,** as README.md's limits
  say. With every sync failing from the one after the rename, both of its fills came back, with no
  notice. Should the message say so when the old file couldn't be put back?
- **A meter whose clock resets to 2000 gets 26 years of rows.** One reading at 2000-01-01T00:00:00Z
  gives two days of data a `waiting` gap of 917,471 readings, and an export of 50 MB. With 100 such meters,
  the load takes about 870 MB. Should so long a silence before the first total stop the load?

### Also seen
- At 80 columns the list has 13 characters of a long name, so metering point numbers that differ at
  the end look the same there. The title has the whole name.
- SIGTERM early in an 8 s export ends the program after 5 s. The old series.csv is intact, and a hidden
  part of the new one, 578 MB here, is left in the folder.

### Tried, with no other fault found
All of this was on the built program, in a terminal.
- 6,000 generated meters with known true use, up to three physical meters each, both read at every
  change, and some blank serial numbers. Of the 3,770 where no meter came back, 15 were wrongly referred,
  all by the guess that README.md names. Of the 2,230 where one did, 835 were, and 782 of those had two
  changes with no total between. Of 1,500 meters whose 6,369 open gaps were filled by hand, 11 got a
  wrong estimate: 2 by that guess, and 9 where a meter came back.
- Failed writes, syncs and renames, once or from then on, and kills at each of those, in a save by hand
  and in a batch. No confirmed decision was lost, and no batch was saved in part.
- Five signals with a question open, closing the terminal, and Ctrl-Z with a second session meanwhile.
- A folder that's `.`, a file, a link, or deleted while in use. A linked input, and a dangling link as
  decisions.json. Thirteen values of `TZ`, and the night in 2010 when St John's went back across midnight.
- A year for 500 meters, two days for 100,000, and 20 years for one. A decision by hand after a batch of
  177,500 took 0.2 s, and no load, batch or export took over 9 s.

Real power cuts weren't tried, nor folders that are shared between users or over a network.
