#!/usr/bin/env python3
"""Fills one meter's 104,448 gaps in a batch, starts again, and undoes it.

The meter has a total at every quarter-hour for three years, and readings for the first week only.
"""
import json
import time
from datetime import datetime, timedelta, timezone

from on_terminal import press, session

QUARTERS = 1095 * 96
WEEK = 7 * 96
START = datetime(2026, 3, 2, tzinfo=timezone.utc)
TIMES = [(START + timedelta(minutes=15 * q)).isoformat() for q in range(QUARTERS + 1)]

# Each takes under a second.
MOST_SECONDS = 10


def saved_estimates():
    with open("work/decisions.json") as file:
        entries = json.load(file)["by_meter"]["M"]
    return [entry["decision"]["fill"]["estimates"] for entry in entries]


with open("r.csv", "w") as readings, open("t.csv", "w") as totals:
    readings.write("meter,start,wh\n" + "".join(f"M,{at},10\n" for at in TIMES[:WEEK]))
    totals.write("meter,time,total_wh\n")
    totals.writelines(f"M,{at},{10 * q}\n" for q, at in enumerate(TIMES))

with session() as terminal:
    assert press(terminal, b"a\r", b"Filled") < MOST_SECONDS
assert saved_estimates() == [[10]] * 104_448

began = time.monotonic()
with session() as terminal:
    assert time.monotonic() - began < MOST_SECONDS
    assert press(terminal, b"U\r", b"Reopened") < MOST_SECONDS
assert saved_estimates() == []
