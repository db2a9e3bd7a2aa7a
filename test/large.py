#!/usr/bin/env python3
"""Runs the built program on a year of readings, across both clock changes, and checks its export.

One meter is silent for decades, as when its clock is reset, and then falls silent for good.
Set METERS for a larger run.
"""
import csv
import os
from datetime import datetime, timedelta, timezone

from on_terminal import press, session

METERS = int(os.environ.get("METERS", 20))
QUARTERS = 365 * 96
ACCEPTED = 400
START = datetime(2026, 1, 1, tzinfo=timezone.utc)
TIMES = [(START + timedelta(minutes=15 * q)).isoformat() for q in range(QUARTERS + 1)]


def used(meter, quarter):
    return 20 + quarter % 96 * 3 + (quarter * 7919 + meter) % 41


def is_missing(quarter):
    return quarter % 1000 < 13


def write_inputs():
    with open("r.csv", "w") as readings, open("t.csv", "w") as totals:
        readings.write("meter,start,wh\n")
        totals.write("meter,time,total_wh\n")
        for meter in range(METERS):
            counter = 0
            for quarter in range(QUARTERS + 1):
                if quarter % 96 == 0:
                    totals.write(f"M{meter:04},{TIMES[quarter]},{counter}\n")
                if quarter < QUARTERS and not is_missing(quarter):
                    readings.write(f"M{meter:04},{TIMES[quarter]},{used(meter, quarter)}\n")
                counter += used(meter, quarter)
        totals.write(f"Silent,2000-01-01T00:00:00Z,0\nSilent,{TIMES[0]},999999999999\n")


def run_program():
    with session() as terminal:
        press(terminal, b"\rn" * ACCEPTED + b"r", b"doesn't fit")
        press(terminal, b"a\x159999\r", b"Filled")
        press(terminal, b"\x1b[F\x1b[A\r", b"saved")
        press(terminal, b"e", b"Wrote")


def check_export():
    exported, filled, silent, count = {}, {}, 0, 0
    silent_day = []
    with open("work/series.csv") as series:
        for row in csv.DictReader(series):
            if row["meter"] == "Silent" and row["state"] == "waiting":
                assert row["quality"] == "missing"
                silent_day.append(datetime.fromisoformat(row["start"]))
                continue
            if row["meter"] == "Silent":
                assert row["quality"] == "estimated"
                silent += int(row["wh"])
                continue
            meter, quarter = divmod(count, QUARTERS)
            count += 1
            assert row["meter"] == f"M{meter:04}"
            assert datetime.fromisoformat(row["start"]) == START + timedelta(minutes=15 * quarter)
            assert (row["quality"] != "real") == is_missing(quarter)
            if row["quality"] == "real":
                assert int(row["wh"]) == used(meter, quarter)
            day = (meter, quarter // 96)
            exported[day] = exported.get(day, 0) + int(row["wh"] or 0)
            if row["quality"] == "estimated":
                filled[day] = row["decided"]

    assert count == METERS * QUARTERS and silent == 999999999999

    # The batch takes every other gap, except that a meter's first day has no usual.
    days = sorted({quarter // 96 for quarter in range(QUARTERS) if is_missing(quarter)})
    gaps = [(meter, day) for meter in range(METERS) for day in days]
    by_hand = {gap: "hand" for gap in gaps[:ACCEPTED]}
    assert filled == by_hand | {gap: "batch" for gap in gaps[ACCEPTED:] if gap[1] > 0}
    assert silent_day == [START + timedelta(minutes=15 * q) for q in range(96)]
    for meter, day in filled:
        assert exported[meter, day] == sum(used(meter, q) for q in range(day * 96, day * 96 + 96))


write_inputs()
run_program()
check_export()
