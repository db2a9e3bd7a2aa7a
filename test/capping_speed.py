#!/usr/bin/env python3
"""Caps a gap of a hundred years by hand, and a year of daily gaps for each meter in a batch.

Set METERS for a larger run.
"""
import os

from on_terminal import press, session
from program_files import (
    DAY, QUARTER, WEEK, meter_names, midnight, saved_estimates, times_from, write_readings,
    write_totals,
)

METERS = int(os.environ.get("METERS", 20))
DAYS = 365
MAX_WH = 74
START = midnight(2000, 1, 3)
END = midnight(2100, 1, 1)

# A week comes before the long gap. Each of its readings is different, so capping takes many turns.
FIRST_WEEK = times_from(START, WEEK)
LONG_READINGS = [(FIRST_WEEK[at], 1 + at**4) for at in range(WEEK)]
LONG_MISSING = (END - START) // QUARTER - WEEK
LONG_LEFT = LONG_MISSING * (MAX_WH - 1)
LONG_TOTALS = [(FIRST_WEEK[-1], 0), (END.isoformat(), LONG_LEFT)]

# The other meters' year is the last one. From its second week they miss an hour a day, which is
# 10, 20, 30 and 40 in the first. It repeats by the hour, so the clock changes don't matter.
TIMES = times_from(END - QUARTER * DAYS * DAY, DAYS * DAY)
MISSING = {day * DAY + at for day in range(7, DAYS) for at in range(48, 52)}

# Each takes a second or two. Sharing afresh for each quarter-hour that's capped would take hours.
MOST_SECONDS = 10

readings = [(TIMES[at], 10 + at % 4 * 10) for at in range(DAYS * DAY) if at not in MISSING]
totals = [(TIMES[day * DAY], day * 2400 + max(day - 7, 0) * 100) for day in range(DAYS + 1)]
write_readings({"Long": LONG_READINGS} | {name: readings for name in meter_names(METERS)})
write_totals({"Long": LONG_TOTALS} | {name: totals for name in meter_names(METERS)})

count = METERS * (DAYS - 7)
with session("--max-wh", str(MAX_WH)) as terminal:
    press(terminal, b"f", b"[f flat]")
    assert press(terminal, b"s", b"capped") < MOST_SECONDS
    press(terminal, b"\r", b"saved")
    assert press(terminal, b"a\r", b"Filled") < MOST_SECONDS

long, *others = saved_estimates()
assert len(long) == LONG_MISSING and sum(long) == LONG_LEFT and max(long) == MAX_WH
assert others == [[21, 42, 63, 74]] * count
