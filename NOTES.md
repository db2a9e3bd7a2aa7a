# Notes

## Open questions
None.

## Rules that must always hold
1. The estimates and real readings between two running totals add up to what the meter counted
   between them, to the watt-hour. Where the serial numbers tell which meter was in service, it's
   that meter's count.
2. A real reading is never altered, dropped or replaced by an estimate.
3. A gap that would need negative consumption is sent for investigation and never filled, and no
   estimate is negative.
4. Every estimate in the export is marked as one.
5. Nothing is estimated unless the analyst picked it, by hand or in a batch, for the readings and
   totals as they are now.
6. A decision that the screen has confirmed is lost only when the analyst undoes or replaces it, and one
   that she replaced never comes back.
7. No estimate rests on a suspect total, or on an unexplained change of serial number, even one that
   blanks hide.
8. A fill that the rules here and in README.md don't forbid is offered.
9. A batch fills exactly the routine gaps that the screen counted, each with the numbers that `s` and
   Enter would give it, and changes no other gap.
10. A batch is saved or undone whole or not at all, even if the power fails. Undoing it never changes a
    decision made by hand.
11. With `--max-wh`, no newly offered estimate is above it. Starting with another maximum, or with none,
    never changes a saved fill.
12. The program never quits in silence after its latest export failed.

## Other rules
### Loading
- A bad row stops the load, as do two different values for one time. Repeated rows are fine, even if one
  leaves out the serial number. Times have to be in the years 2000 to 2099, and amounts can't be negative
  or have more than twelve digits.
- A `quality` may be in any case. A row with a blank `wh` is missing, whatever its `quality`.
- Spaces around a meter's name are dropped. Two names that differ only in the capitals A to Z stop the
  load, in one file or across both.
- Other columns are ignored, but a heading that differs from `quality` or `serial` only in capitals or
  spaces stops the load.
- Keys that are typed before the first screen appears are ignored.

### Gaps and totals
- All of a gap's missing readings share one remainder and one decision.
- A meter that fell silent gets exactly 96 more missing quarter-hours, even if all it sent was one total.
  They belong to the span after its last total, or to its only span, which is `waiting`.
- A blank serial number is judged by the nearest one on each side. If they're the same, it counts as
  that one. If they differ, every span between them is `serial changed`, except that a complete one
  that matches its totals is `sound`. A blank before the first or after the last stays unknown.
- A total is suspect if the one before it is no greater than the one after it, and it's below the
  former or above the latter. Equal totals in a row are judged as one. Totals are never compared across
  a change of serial number, or across any span, even a sound one, where blanks may hide that change.
  A gap at a suspect total can only be given a visit, and the screen says which total it is. If the gap
  would otherwise be `open`, it's `investigating`, with `suspect total`.
- Counters roll over at a power of ten. A rollover is offered only if the counter went from the top
  tenth of its range to the bottom tenth.
- A replacement is offered if the serial number changed or, where one is unknown, if the total fell.
- If the totals file has both meters' totals for the same time, the replacement needs no explanation.
  The serial numbers at other times, earlier or later, tell the old meter: it's the one that all the
  orders with the fewest unexplained changes agree on. Where they don't agree, it's the one that the total
  next to it names, or whose times of service come first, or with which the totals on either side fall
  least often, and then count least.

### Fills
- A day's comparable days are the five latest earlier ones of its kind, weekday or weekend, that have
  real readings at the local times that it lacks. Holidays aren't known.
- The usual day is the median of those. A shaped fill isn't offered if any day of the gap has no
  comparable day, or if the usual is zero throughout the gap.
- `--max-wh` goes by exact shares, before rounding, and a share that equals it isn't capped. What's lost
  goes evenly to the others if their usual is all zero, and may cap them in turn. The count of capped
  quarter-hours isn't saved, so it's shown only for a new fill or batch. A gap with too much left gets no
  flat fill either, and an explanation that would leave it that much is refused. If such a gap is `open`,
  it's in referrals.csv only once a visit is ordered.

### Saved decisions
- Accepted estimates are saved as numbers. They don't move when more history is loaded, or on Enter,
  unless another fill was tried first.
- A decision is *set aside* while its gap's totals, missing times or sum of real readings differ from
  those that it was made on, as when its meter falls silent. So is a fill or an explanation that the
  totals around its gap now forbid. The gap is then undecided, and is counted in the notice of changed
  data at each start, unless late readings have left it complete and balanced. The decision stays in the
  folder and in its batch, out of reach of `u` and `U`, and holds again if its data returns.
- Accepting a decision, by hand or in a batch, drops for good every earlier one of that meter that
  overlaps its gap in time. Gaps that only meet don't overlap. Until then, overlapping decisions in a
  folder from an earlier version each hold for their own data.
- On a gap that shows no decision, `u` saves nothing, and only goes back to what was first on offer.
- One session at a time may use a folder. It refuses to save or export while decisions.json differs in
  any way from what it last read or wrote there, even if it's an older backup. If the file is just gone,
  the next save writes all its decisions again.
- If a save fails or is refused, the screen says so, and nothing changes in the queue.

### The list and batches
- `t` and `/` apply together. `/` starts empty each time, ignores the capitals A to Z, and counts spaces.
  The counts by state and the export cover every gap, listed or not.
- The list is worked out afresh only when the narrowing changes, or a batch is accepted or undone, so a
  gap that's decided by hand stays listed until then. Entering the same text again is no change.
- The selection stays if it's still listed, and otherwise goes to the first, as it does after an empty
  list. Moving and `n` keep to the list. With an empty list, keys for a single gap do nothing.
- A batch's limit is from 1 to 9999 missing readings, and starts at 8 each time. A listed `open` gap is
  left out for the first of these that applies:
  1. `changed`: it was counted in this start's notice of changed data, even if it has been decided and
     reopened since.
  2. `too long`: it has more missing readings than the limit.
  3. `over max`: it has too much left for `--max-wh`. This count is shown only with that option.
  4. `no usual`: no shaped fill is offered.
  5. `unusual`: its fill gets a warning.
- A batch with a bad limit or no routine gap is refused with the reason, and the question stays.
- `U` undoes the fills in force of the latest batch that has any, listed or not. Those whose gaps aren't
  in today's files stay in their batch.
- While `/`, `a` or `U` is asking, Escape only cancels the question, and no key acts on the queue.

### The export
- The screen says `not exported` until this session has exported, and again after each decision, and
  each batch that's accepted or undone.
- A decision that was saved before there were batches is exported as `hand`.
- series.csv is for programs, and has meter names as they were loaded. referrals.csv is for a
  spreadsheet, so a name that could run as a formula gets an apostrophe.
