# Notes

## Open questions
- **May a gap whose total went down ever be filled?** SPEC.md says that negative consumption is
  never filled, and also that a rollover or a replaced meter may explain a gap. Such a gap starts
  under investigation. It can be filled only once the analyst picks an explanation under which the
  consumption is no longer negative.
- **Do any customers feed power back?** We assume that the files hold consumption only, so a negative
  reading is refused when it's loaded.
- **Where does a counter roll over?** We assume at a power of ten. A binary counter that rolls over
  stays under investigation.
- **Should a correction that keeps a gap's sum reopen it?** If real readings of 10 and 20 become 20 and
  10, the accepted fill still balances, and it's kept. Rule 5 could be read as asking for it again.
- **Can `serial` be blank on only some of a meter's totals?** Only consecutive totals are compared, so
  in A, blank, B the change is noticed only if the numbers look wrong.

## Rules that must always hold
1. The estimates and real readings between two running totals add up to what the meter counted
   between them, to the watt-hour.
2. A real reading is never altered, dropped or replaced by an estimate.
3. A gap that would need negative consumption is sent for investigation and never filled, and no
   estimate is negative.
4. Every estimate in the export is marked as one.
5. Nothing is estimated unless the analyst picked it, for the readings and totals as they are now.
6. A decision that the screen has confirmed is never lost.

## Other rules
- A gap is everything between two consecutive totals, so all the missing readings there share one
  remainder and one decision.
- Complete readings that don't match their totals are under investigation too, even by 1 Wh, and so
  is a change of serial number. A rollover or a replacement that makes them match exactly settles it.
- Missing readings before a meter's first total or after its last are `waiting`. They can't be
  filled, but a visit can be ordered. Complete readings there count as `sound`.
- A rollover is offered only if the counter went from the top tenth of its range to the bottom tenth.
- A replacement is offered if the serial number changed or, where one isn't given, if the total fell.
  If the totals file has both meters' totals for the same time, it needs no explanation. The old meter
  is told by the serial numbers at other times. Failing that, it's the one with which the totals on
  either side fall least often, and then count least.
- A day's comparable days are the five latest earlier ones of its kind, weekday or weekend, that have
  real readings at the local times that it lacks. Holidays aren't known.
- The usual day is the median of those. A shaped fill isn't offered if any day of the gap has no
  comparable day, or if the usual is zero throughout the gap.
- A fill of more than three times the usual, or less than a third, gets a warning but is allowed.
- Accepted estimates are saved as numbers, and don't move when more history is loaded. If the gap's
  totals, its missing times or the sum of its real readings change, it's open again, even if a visit
  was ordered, and the program says so when it starts.
- Keys that are typed before the first screen appears are ignored.
- One session at a time may use a folder.
- A bad row stops the load, as do two different values for one time. Repeated rows are fine, even
  if one leaves out the serial number. Times have to be in the years 2000 to 2099, and amounts have
  at most twelve digits.
- A row whose `quality` is `estimated`, in any case, is loaded as missing, so an export can be loaded
  again.
- Other columns are ignored, but a heading that differs from `quality` or `serial` only in capitals or
  spaces stops the load.
- The screen says `not exported` until this session has exported, and again after each decision.
- series.csv is for programs, and has meter names exactly as given. referrals.csv is for a
  spreadsheet, so a name that could run as a formula gets an apostrophe.
