#!/usr/bin/env python3
"""Runs the built program on a year of readings, across both clock changes, and checks its export.

One meter is silent for decades, as when its clock is reset, and then falls silent for good.
Set METERS for a larger run.
"""
import csv
import os
from datetime import datetime
from itertools import accumulate

from on_terminal import press, session
from program_files import DAY, QUARTER, meter_names, midnight, times_from, write_readings, write_totals

NAMES = meter_names(int(os.environ.get("METERS", 20)))
QUARTERS = 365 * DAY
ACCEPTED = 400
START = midnight(2026, 1, 1)
TIMES = times_from(START, QUARTERS)


def used(meter, quarter):
    return 20 + quarter % DAY * 3 + (quarter * 7919 + meter) % 41


def is_missing(quarter):
    return quarter % 1000 < 13


def readings_of(meter):
    return ((TIMES[at], used(meter, at)) for at in range(QUARTERS) if not is_missing(at))


def totals_of(meter):
    counter = list(accumulate((used(meter, at) for at in range(QUARTERS)), initial=0))
    return zip(TIMES[::DAY], counter[::DAY])


def write_inputs():
    write_readings({name: readings_of(meter) for meter, name in enumerate(NAMES)})
    silent = {"Silent": [("2000-01-01T00:00:00Z", 0), (TIMES[0], 999999999999)]}
    write_totals({name: totals_of(meter) for meter, name in enumerate(NAMES)} | silent)


def run_program():
    with session() as terminal:
        press(terminal, b"\rn" * ACCEPTED + b"r", b"doesn't fit")
        press(terminal, b"a\x159999\r", b"Filled")
        press(terminal, b"\x1b[F\x1b[A\r", b"saved")
        press(terminal, b"e", b"Wrote")


def check_export():
    exported, filled, silent, count = {}, {}, 0, 0
    silent_day = []
    with open("work/series.csv") as series:
        for row in csv.DictReader(series):
            if row["meter"] == "Silent" and row["state"] == "waiting":
                assert row["quality"] == "missing"
                silent_day.append(datetime.fromisoformat(row["start"]))
                continue
            if row["meter"] == "Silent":
                assert row["quality"] == "estimated"
                silent += int(row["wh"])
                continue
            meter, quarter = divmod(count, QUARTERS)
            count += 1
            assert row["meter"] == NAMES[meter]
            assert datetime.fromisoformat(row["start"]) == START + QUARTER * quarter
            assert (row["quality"] != "real") == is_missing(quarter)
            if row["quality"] == "real":
                assert int(row["wh"]) == used(meter, quarter)
            day = (meter, quarter // DAY)
            exported[day] = exported.get(day, 0) + int(row["wh"] or 0)
            if row["quality"] == "estimated":
                filled[day] = row["decided"]

    assert count == len(NAMES) * QUARTERS and silent == 999999999999

    # The batch takes every other gap, except that a meter's first day has no usual.
    days = sorted({quarter // DAY for quarter in range(QUARTERS) if is_missing(quarter)})
    gaps = [(meter, day) for meter in range(len(NAMES)) for day in days]
    by_hand = {gap: "hand" for gap in gaps[:ACCEPTED]}
    assert filled == by_hand | {gap: "batch" for gap in gaps[ACCEPTED:] if gap[1] > 0}
    assert silent_day == [START + QUARTER * q for q in range(DAY)]
    for meter, day in filled:
        assert exported[meter, day] == sum(used(meter, q) for q in range(day * DAY, (day + 1) * DAY))


write_inputs()
run_program()
check_export()
