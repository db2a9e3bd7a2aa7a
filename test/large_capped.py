#!/usr/bin/env python3
"""Caps a gap of a hundred years by hand, and a year of daily gaps for each meter in a batch.

Set METERS for a larger run.
"""
import json
import os
from datetime import datetime, timedelta, timezone

from on_terminal import press, session

METERS = int(os.environ.get("METERS", 20))
DAYS = 365
MAX_WH = 74
START = datetime(2000, 1, 3, tzinfo=timezone.utc)
END = datetime(2100, 1, 1, tzinfo=timezone.utc)
QUARTER = timedelta(minutes=15)

# A week comes before the long gap. Each of its readings is different, so capping takes many turns.
WEEK = [1 + at**4 for at in range(7 * 96)]
LONG_MISSING = (END - START) // QUARTER - len(WEEK)
LONG_LEFT = LONG_MISSING * (MAX_WH - 1)

# The other meters' year is the last one. From its second week they miss an hour a day, which is
# 10, 20, 30 and 40 in the first. It repeats by the hour, so the clock changes don't matter.
TIMES = [(END - QUARTER * (DAYS * 96 - at)).isoformat() for at in range(DAYS * 96 + 1)]
MISSING = {day * 96 + at for day in range(7, DAYS) for at in range(48, 52)}

# Each takes a second or two. Sharing afresh for each quarter-hour that's capped would take hours.
MOST_SECONDS = 10


def write_inputs():
    readings = "".join(
        f"@,{TIMES[at]},{10 + at % 4 * 10}\n" for at in range(DAYS * 96) if at not in MISSING
    )
    totals = "".join(
        f"@,{TIMES[day * 96]},{day * 2400 + max(day - 7, 0) * 100}\n" for day in range(DAYS + 1)
    )
    week = "".join(f"Long,{(START + QUARTER * at).isoformat()},{wh}\n" for at, wh in enumerate(WEEK))
    ends = f"Long,{(START + QUARTER * len(WEEK)).isoformat()},0\nLong,{END.isoformat()},{LONG_LEFT}\n"
    for name, header, long, rows in [
        ("r.csv", "start,wh", week, readings),
        ("t.csv", "time,total_wh", ends, totals),
    ]:
        with open(name, "w") as file:
            file.write(f"meter,{header}\n{long}")
            for meter in range(METERS):
                file.write(rows.replace("@", f"M{meter:04}"))


write_inputs()
count = METERS * (DAYS - 7)
with session("--max-wh", str(MAX_WH)) as terminal:
    press(terminal, b"f", b"[f flat]")
    assert press(terminal, b"s", b"capped") < MOST_SECONDS
    press(terminal, b"\r", b"saved")
    assert press(terminal, b"a\r", b"Filled") < MOST_SECONDS

with open("work/decisions.json") as file:
    by_meter = json.load(file)["by_meter"]
[long], *others = [[gap["decision"]["fill"]["estimates"] for gap in gaps] for gaps in by_meter.values()]
assert len(long) == LONG_MISSING and sum(long) == LONG_LEFT and max(long) == MAX_WH
assert [fill for fills in others for fill in fills] == [[21, 42, 63, 74]] * count
