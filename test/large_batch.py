#!/usr/bin/env python3
"""Accepts a batch of 5,100 gaps from a year for 300 meters, and undoes it after a restart.

Set METERS, or GAPS for each meter, for a larger run.
"""
import json
import os
from datetime import datetime, timedelta, timezone

from on_terminal import press, session

METERS = int(os.environ.get("METERS", 300))
GAPS = int(os.environ.get("GAPS", 17))
DAYS = 365
START = datetime(2026, 1, 1, tzinfo=timezone.utc)
TIMES = [(START + timedelta(minutes=15 * q)).isoformat() for q in range(DAYS * 96 + 1)]

# Each gap is four quarter-hours at noon. They're late in the year, so they have the longest past.
MISSING = {day * 96 + at for day in range(DAYS - GAPS, DAYS) for at in range(48, 52)}

# It takes about a second. Going through the meter's year again for each gap would take far longer.
MOST_SECONDS = 10


def write_inputs():
    readings = "".join(f"@,{TIMES[q]},20\n" for q in range(DAYS * 96) if q not in MISSING)
    totals = "".join(f"@,{TIMES[day * 96]},{day * 96 * 20}\n" for day in range(DAYS + 1))
    for name, header, rows in [("r.csv", "start,wh", readings), ("t.csv", "time,total_wh", totals)]:
        with open(name, "w") as file:
            file.write(f"meter,{header}\n")
            for meter in range(METERS):
                file.write(rows.replace("@", f"M{meter:04}"))


def saved_estimates():
    with open("work/decisions.json") as file:
        by_meter = json.load(file)["by_meter"]
    return [entry["decision"]["fill"]["estimates"] for gaps in by_meter.values() for entry in gaps]


write_inputs()
count = METERS * GAPS
with session() as terminal:
    seconds = press(terminal, b"a", f"{count * 80:,} Wh to be estimated".encode())
    seconds += press(terminal, b"\r", b"Filled")
    assert seconds < MOST_SECONDS
assert saved_estimates() == [[20] * 4] * count

with session() as terminal:
    assert press(terminal, b"U\r", b"Reopened") < MOST_SECONDS
assert saved_estimates() == []
