"""Writes the program's input files and reads its saved decisions, for the scripts in this folder."""
import json
from datetime import datetime, timedelta, timezone

QUARTER = timedelta(minutes=15)

# These count quarter-hours.
DAY = 96
WEEK = 7 * DAY


def midnight(year, month, day):
    return datetime(year, month, day, tzinfo=timezone.utc)


def times_from(start, quarters):
    """Returns the time at which each quarter-hour starts, and at which the last one ends."""
    return [(start + QUARTER * at).isoformat() for at in range(quarters + 1)]


def meter_names(count):
    return [f"M{number:04}" for number in range(count)]


def write_csv(path, header, rows_by_meter):
    with open(path, "w") as file:
        file.write(f"{header}\n")
        for meter, rows in rows_by_meter.items():
            file.write("".join([f"{meter},{time},{wh}\n" for time, wh in rows]))


def write_readings(rows_by_meter):
    """Takes each meter's name, with a time and an amount for each of its rows."""
    write_csv("r.csv", "meter,start,wh", rows_by_meter)


def write_totals(rows_by_meter):
    write_csv("t.csv", "meter,time,total_wh", rows_by_meter)


def saved_estimates():
    """Returns each saved fill's estimates, a meter at a time."""
    with open("work/decisions.json") as file:
        by_meter = json.load(file)["by_meter"]
    return [entry["decision"]["fill"]["estimates"] for gaps in by_meter.values() for entry in gaps]
