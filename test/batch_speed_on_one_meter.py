#!/usr/bin/env python3
"""Fills one meter's 104,448 gaps in a batch, starts again, and undoes it.

The meter has a total at every quarter-hour for three years, and readings for the first week only.
"""
import time

from on_terminal import press, session
from program_files import (
    DAY, WEEK, midnight, saved_estimates, times_from, write_readings, write_totals,
)

TIMES = times_from(midnight(2026, 3, 2), 1095 * DAY)

# Each takes under a second.
MOST_SECONDS = 10

write_readings({"M": [(start, 10) for start in TIMES[:WEEK]]})
write_totals({"M": [(TIMES[at], 10 * at) for at in range(len(TIMES))]})

with session() as terminal:
    assert press(terminal, b"a\r", b"Filled") < MOST_SECONDS
assert saved_estimates() == [[10]] * 104_448

began = time.monotonic()
with session() as terminal:
    assert time.monotonic() - began < MOST_SECONDS
    assert press(terminal, b"U\r", b"Reopened") < MOST_SECONDS
assert saved_estimates() == []
