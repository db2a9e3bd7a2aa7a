# Notes

## Open questions
None.

## Rules that must always hold
1. The estimates and real readings between two running totals add up to what the meter counted
   between them, to the watt-hour.
2. A real reading is never altered, dropped or replaced by an estimate.
3. A gap that would need negative consumption is sent for investigation and never filled, and no
   estimate is negative.
4. Every estimate in the export is marked as one.
5. Nothing is estimated unless the analyst picked it, by hand or in a batch, for the readings and
   totals as they are now.
6. A decision that the screen has confirmed is lost only when the analyst undoes or replaces it, and one
   that she replaced never comes back.
7. No estimate rests on a suspect total, or on an unexplained change of serial number, even one that
   blanks hide.
8. A fill that the rules here don't forbid is offered.
9. A batch fills exactly the routine gaps that the screen counted, each with the numbers that `s` and
   Enter would give it, and changes no other gap.
10. A batch is saved or undone whole or not at all, even if the power fails.
11. Undoing a batch never changes a decision made by hand.
12. With `--max-wh`, no newly offered estimate is above it.
13. Starting with another `--max-wh`, or with none, never changes a saved fill.
14. Where the serial numbers tell which meter was in service, estimates add up to what that meter counted.
15. The program never quits in silence after its latest export failed.

## Other rules
- A gap is everything between two consecutive totals, so all the missing readings there share one
  remainder and one decision.
- Complete readings that don't match their totals are under investigation too, even by 1 Wh, and so
  is a change of serial number. A rollover or a replacement that makes them match exactly settles it.
- A blank serial number is judged by the nearest one on each side. If they're the same, it counts as
  that one. If they differ, every span between them is `serial changed`, except that a complete one
  that matches its totals is `sound`. A blank before the first or after the last stays unknown.
- A total is suspect if the one before it is no greater than the one after it, and it's below the
  former or above the latter. Equal totals in a row are judged as one. Totals are never compared across
  a change of serial number, or across any span, even a sound one, where blanks may hide that change.
- A span that starts or ends at a suspect total can't be filled or explained, but a visit can be
  ordered. If it would be `open`, it's `investigating`, with `suspect total`. Other problems keep their
  names, and a sound span stays so. The screen says which total it is.
- Missing readings before a meter's first total or after its last are `waiting`. They can't be
  filled, but a visit can be ordered. Complete readings there count as `sound`.
- If a meter's reports end 24 hours or more before the latest end of any meter's, its series goes on
  for exactly 96 missing quarter-hours, even if all it sent was one total. They belong to the span after
  its last total, or to its only span. That gap is `waiting`, with `fell silent`.
- A visit on a `waiting` gap after the last total is set aside when its meter falls silent, with the
  usual notice, since the silent day changes that gap's missing times.
- A blank or `estimated` row counts as a report.
- A gap whose total went down is under investigation, and is filled only under an explanation that
  leaves its consumption non-negative.
- Counters roll over at a power of ten. A rollover is offered only if the counter went from the top
  tenth of its range to the bottom tenth.
- A replacement is offered if the serial number changed or, where one is unknown, if the total fell.
  If the totals file has both meters' totals for the same time, it needs no explanation. The old meter
  is told by the serial numbers at other times, earlier or later, however many changes come in a row:
  it's the one that all the orders with the fewest unexplained changes agree on. Failing that, it's the
  one that the total next to it names, or whose times of service come first, or with which the totals
  on either side fall least often, and then count least.
- A day's comparable days are the five latest earlier ones of its kind, weekday or weekend, that have
  real readings at the local times that it lacks. Holidays aren't known.
- The usual day is the median of those. A shaped fill isn't offered if any day of the gap has no
  comparable day, or if the usual is zero throughout the gap.
- A fill of more than three times the usual, or less than a third, gets a warning but is allowed.
- `--max-wh` is from 1 to 999999, and applies to every meter, for that start only. In a shaped fill, a
  quarter-hour whose exact share would be above it is capped, and gets exactly the maximum. One whose
  share equals it isn't capped. What's lost goes to the others by their usual, or evenly if that's all
  zero, which may cap them in turn. Only then are shares rounded. Capping gives no warning.
- If a gap has more left than the maximum times its missing readings, no fill is offered, flat or
  shaped. An explanation that would leave it that much is refused too. The gap keeps its state, since the
  maximum is for one start, so an `open` one is in referrals.csv only if a visit is ordered.
- The screen shows the maximum, and how many quarter-hours are capped in the fill or the batch that's
  on offer. That count isn't saved, so a saved fill is shown without it.
- The maximum doesn't apply to real readings or to saved fills. Enter on a saved fill keeps its
  numbers, unless another fill was tried first.
- Accepted estimates are saved as numbers, and don't move when more history is loaded. If the gap's
  totals, its missing times or the sum of its real readings change, it's open again, even if a visit
  was ordered, and the program says so when it starts. If late readings leave it complete and
  balanced, it leaves the queue and its decision lapses, with no message. A correction that keeps the
  sum keeps the decision.
- A saved fill or explanation that the totals around its gap now forbid is set aside, and counted in
  that notice. It stays in the folder until the gap is decided again, and holds if they allow it again.
- Accepting a decision, by hand or in a batch, drops in the same save every earlier one of that meter
  that overlaps its gap in time. Gaps that only meet don't overlap. If the old data returns, its gap is
  undecided, and counted in that notice while the new decision is saved. Undoing the new one doesn't
  bring the old one back. A decision that was only set aside holds again when its data returns.
- `u` drops only the decision that its gap shows. If that's none, it saves nothing, and only goes back to
  what was first on offer.
- A folder from an earlier version may hold decisions that overlap. Each holds for its own data, until a
  decision that overlaps it is accepted.
- The list can be narrowed to one state, and to the meters whose names contain some text, ignoring the
  capitals A to Z. The two apply together. `/` starts empty each time, and spaces in its text count.
  The counts by state and the export cover every gap, listed or not.
- The list is worked out afresh only when the narrowing changes, or a batch is accepted or undone, so a
  gap that's decided by hand stays listed until then. Entering the same text again is no change.
- The selection stays if it's still listed, and otherwise goes to the first, as it does after an empty
  list. Moving and `n` keep to the list. With an empty list, keys for a single gap do nothing.
- A batch's limit is from 1 to 9999 missing readings, and starts at 8 each time. A listed `open` gap is
  routine, unless it's left out for the first of these that applies:
  1. `changed`: it was counted in this start's notice of changed data, even if it has been decided and
     reopened since.
  2. `too long`: it has more missing readings than the limit.
  3. `over max`: it has too much left for `--max-wh`. This count is shown only with that option.
  4. `no usual`: no shaped fill is offered.
  5. `unusual`: its fill gets a warning.
- A batch with a bad limit or no routine gap is refused with the reason, and the question stays. If its
  save fails, the screen says so and nothing is filled.
- `U` undoes the fills in force of the latest batch that has any, listed or not, even after a restart.
  Saved fills that are set aside, or whose gaps aren't in today's files, stay in their batch. A gap
  that has been accepted or undone by hand has left its batch, even if the fill is the same.
- While `/`, `a` or `U` is asking, Escape only cancels the question, and no key acts on the queue.
- Every row of a decided gap, even a real reading's or a visit's, has `batch` or `hand` in series.csv's
  `decided`. What was saved before there were batches is `hand`.
- Keys that are typed before the first screen appears are ignored.
- One session at a time may use a folder.
- A session refuses to save or export while decisions.json differs in any way from what it last read or
  wrote there, even if it's an older backup. The screen says so, and to start again, and nothing changes
  in the queue or the folder. If the file is just gone, the next save writes all its decisions again.
- The files hold consumption only, so a negative reading stops the load.
- A bad row stops the load, as do two different values for one time. Repeated rows are fine, even
  if one leaves out the serial number. Times have to be in the years 2000 to 2099, and amounts have
  at most twelve digits.
- A row whose `quality` is `estimated`, in any case, is loaded as missing, so an export can be loaded
  again. A number with any mark but that, `real` or a blank stops the load. A row with a blank `wh` is
  missing, whatever its mark.
- Two meter names that differ only in the capitals A to Z stop the load, in one file or across both.
- Other columns are ignored, but a heading that differs from `quality` or `serial` only in capitals or
  spaces stops the load.
- The screen says `not exported` until this session has exported, and again after each decision, and
  each batch that's accepted or undone.
- series.csv is for programs, and has meter names as given, less any spaces around them.
  referrals.csv is for a spreadsheet, so a name that could run as a formula gets an apostrophe.
