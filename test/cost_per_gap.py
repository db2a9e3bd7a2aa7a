#!/usr/bin/env python3
"""Checks that gaps cost about the same on one meter as they do spread over many.

Each pattern of gaps is laid over one meter's years, and over as many days cut into 40 meters. Work
that goes through a meter's gaps or days for each gap would take 40 times as long on the one.
Set DAYS for a larger run.
"""
import os
import random
import resource
import shutil

from on_terminal import press, session
from program_files import DAY, WEEK, meter_names, midnight, times_from, write_readings, write_totals

DAYS = int(os.environ.get("DAYS", 6000))
TIMES = times_from(midnight(2026, 3, 2), DAYS * DAY)

# Whether a reading after the first week is missing, and how many quarter-hours apart the totals are.
PATTERNS = {
    "silent after a week": (lambda quarter: True, 8),
    "scattered": (lambda quarter: random.random() < 0.1, 4),
    "the same times each day": (lambda quarter: quarter % 4 == 1, 4),
}


def readings_of(meters, is_missing):
    random.seed(1)
    quarters = range(DAYS // meters * DAY)
    return {
        name: [(TIMES[at], 10) for at in quarters if at < WEEK or not is_missing(at)]
        for name in meter_names(meters)
    }


def totals_of(meters, apart, first):
    rows = [(TIMES[at], first + 10 * at) for at in range(0, DAYS // meters * DAY + 1, apart)]
    return {name: rows for name in meter_names(meters)}


def cpu_seconds(keys, expected):
    """Runs a whole session. Its own CPU time depends little on what else the machine is doing."""
    before = resource.getrusage(resource.RUSAGE_CHILDREN).ru_utime
    with session() as terminal:
        press(terminal, keys, expected)
    return resource.getrusage(resource.RUSAGE_CHILDREN).ru_utime - before


def costs(meters, is_missing, apart):
    shutil.rmtree("work", ignore_errors=True)
    write_readings(readings_of(meters, is_missing))
    write_totals(totals_of(meters, apart, 0))
    found = {"accept": cpu_seconds(b"a\r", b"Filled"), "start": cpu_seconds(b"", b"")}
    write_totals(totals_of(meters, apart, 1))
    found["start on changed data"] = cpu_seconds(b"", b"")
    write_totals(totals_of(meters, apart, 0))
    found["undo"] = cpu_seconds(b"U\r", b"Reopened")
    return found


for name, pattern in PATTERNS.items():
    many, one = costs(40, *pattern), costs(1, *pattern)
    for job in one:
        print(f"{name}, {job}: {one[job]:.2f} s on one meter, and {many[job]:.2f} s on 40")
    assert all(one[job] < 3 * many[job] + 0.5 for job in one)
