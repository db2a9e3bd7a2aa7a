#!/usr/bin/env python3
"""Accepts a batch of 5,100 gaps from a year for 300 meters, and undoes it after a restart.

Set METERS, or GAPS for each meter, for a larger run.
"""
import os

from on_terminal import press, session
from program_files import (
    DAY, meter_names, midnight, saved_estimates, times_from, write_readings, write_totals,
)

METERS = int(os.environ.get("METERS", 300))
GAPS = int(os.environ.get("GAPS", 17))
DAYS = 365
TIMES = times_from(midnight(2026, 1, 1), DAYS * DAY)

# Each gap is four quarter-hours at noon. They're late in the year, so they have the longest past.
MISSING = {day * DAY + at for day in range(DAYS - GAPS, DAYS) for at in range(48, 52)}

# It takes about a second. Going through the meter's year again for each gap would take far longer.
MOST_SECONDS = 10

readings = [(TIMES[at], 20) for at in range(DAYS * DAY) if at not in MISSING]
totals = [(TIMES[at], 20 * at) for at in range(0, len(TIMES), DAY)]
write_readings({name: readings for name in meter_names(METERS)})
write_totals({name: totals for name in meter_names(METERS)})

count = METERS * GAPS
with session() as terminal:
    seconds = press(terminal, b"a", f"{count * 80:,} Wh to be estimated".encode())
    seconds += press(terminal, b"\r", b"Filled")
    assert seconds < MOST_SECONDS
assert saved_estimates() == [[20] * 4] * count

with session() as terminal:
    assert press(terminal, b"U\r", b"Reopened") < MOST_SECONDS
assert saved_estimates() == []
