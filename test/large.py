#!/usr/bin/env python3
"""Runs the built program on a year of readings, across both clock changes, and checks its export.

One meter is silent for decades, as when its clock is reset, and then falls silent for good.
Set METERS for a larger run.
"""
import csv
import fcntl
import os
import pty
import select
import struct
import subprocess
import termios
import time
from datetime import datetime, timedelta, timezone

METERS = int(os.environ.get("METERS", 20))
QUARTERS = 365 * 96
ACCEPTED = 400
START = datetime(2026, 1, 1, tzinfo=timezone.utc)
TIMES = [(START + timedelta(minutes=15 * q)).isoformat() for q in range(QUARTERS + 1)]


def used(meter, quarter):
    return 20 + quarter % 96 * 3 + (quarter * 7919 + meter) % 41


def is_missing(quarter):
    return quarter % 1000 < 13


def write_inputs():
    with open("r.csv", "w") as readings, open("t.csv", "w") as totals:
        readings.write("meter,start,wh\n")
        totals.write("meter,time,total_wh\n")
        for meter in range(METERS):
            counter = 0
            for quarter in range(QUARTERS + 1):
                if quarter % 96 == 0:
                    totals.write(f"M{meter:04},{TIMES[quarter]},{counter}\n")
                if quarter < QUARTERS and not is_missing(quarter):
                    readings.write(f"M{meter:04},{TIMES[quarter]},{used(meter, quarter)}\n")
                counter += used(meter, quarter)
        totals.write(f"Silent,2000-01-01T00:00:00Z,0\nSilent,{TIMES[0]},999999999999\n")


def press(terminal, keys, expected):
    began, seen = time.monotonic(), b""
    os.write(terminal, keys)
    while expected not in seen:
        assert select.select([terminal], [], [], 120)[0], f"it never showed {expected}"
        seen += os.read(terminal, 1 << 16)
    print(f"{time.monotonic() - began:.2f} s until {expected.decode()}")


def run_program():
    terminal, its_end = pty.openpty()
    fcntl.ioctl(terminal, termios.TIOCSWINSZ, struct.pack("4H", 40, 120, 0, 0))
    command = [os.environ["PROGRAM"], "r.csv", "t.csv", "work", "--zone", "Europe/Berlin"]
    child = subprocess.Popen(command, stdin=its_end, stdout=its_end, stderr=its_end)
    try:
        press(terminal, b"", b"quit")
        press(terminal, b"\rn" * ACCEPTED + b"r", b"doesn't fit")
        press(terminal, b"\x1b[F\x1b[A\r", b"saved")
        press(terminal, b"e", b"Wrote")
        os.write(terminal, b"q")
        while child.poll() is None:
            if select.select([terminal], [], [], 0.1)[0]:
                os.read(terminal, 1 << 16)
        assert child.returncode == 0
    finally:
        child.kill()


def check_export():
    exported, filled, silent, count = {}, set(), 0, 0
    silent_day = []
    with open("work/series.csv") as series:
        for row in csv.DictReader(series):
            if row["meter"] == "Silent" and row["state"] == "waiting":
                assert row["quality"] == "missing"
                silent_day.append(datetime.fromisoformat(row["start"]))
                continue
            if row["meter"] == "Silent":
                assert row["quality"] == "estimated"
                silent += int(row["wh"])
                continue
            meter, quarter = divmod(count, QUARTERS)
            count += 1
            assert row["meter"] == f"M{meter:04}"
            assert datetime.fromisoformat(row["start"]) == START + timedelta(minutes=15 * quarter)
            assert (row["quality"] != "real") == is_missing(quarter)
            if row["quality"] == "real":
                assert int(row["wh"]) == used(meter, quarter)
            day = (meter, quarter // 96)
            exported[day] = exported.get(day, 0) + int(row["wh"] or 0)
            if row["quality"] == "estimated":
                filled.add(day)

    assert count == METERS * QUARTERS and len(filled) == ACCEPTED and silent == 999999999999
    assert silent_day == [START + timedelta(minutes=15 * q) for q in range(96)]
    for meter, day in filled:
        assert exported[meter, day] == sum(used(meter, q) for q in range(day * 96, day * 96 + 96))


write_inputs()
run_program()
check_export()
