# Notes

## Open questions
- **May a gap whose total went down ever be filled?** SPEC.md says that negative consumption is
  never filled, and also that a rollover or a replaced meter may explain a gap. Such a gap starts
  under investigation. It can be filled only once the analyst picks an explanation under which the
  consumption is no longer negative.
- **Do any customers feed power back?** We assume that the files hold consumption only, so a negative
  reading is refused when it's loaded.
- **Where does a counter roll over?** We assume at a power of ten. A binary counter that rolls over
  stays under investigation.

## Rules that must always hold
1. The estimates and real readings between two running totals add up to what the meter counted
   between them, to the watt-hour.
2. A real reading is never altered, dropped or replaced by an estimate.
3. A gap that would need negative consumption is sent for investigation and never filled, and no
   estimate is negative.
4. Every estimate in the export is marked as one.
5. Nothing is estimated unless the analyst picked it, for the readings and totals as they are now.
6. A decision that the screen has confirmed is never lost.
