"""Writes readings.csv and totals.csv for five made-up customers, with each kind of gap.

Usage: python3 make.py FOLDER
"""
import math
import pathlib
import random
import sys
from datetime import datetime, timedelta, timezone

START = datetime(2026, 3, 2, tzinfo=timezone(timedelta(hours=1)))
DAYS = 21


def at(day, hour=0):
    """Returns the quarter-hour, counted from START, for a day of March."""
    return (day - START.day) * 96 + int(hour * 4)


def time(quarter):
    return (START + timedelta(minutes=15 * quarter)).isoformat()


def usage(base, weekday_peaks, weekend_peaks):
    """Returns what's really used in each quarter-hour. A peak is its hour, width and height."""
    used = []
    for quarter in range(DAYS * 96):
        peaks = weekend_peaks if quarter // 96 % 7 >= 5 else weekday_peaks
        hour = quarter % 96 / 4
        shape = base + sum(wh * math.exp(-(((hour - mid) / width) ** 2)) for mid, width, wh in peaks)
        used.append(round(shape * random.uniform(0.8, 1.2)))
    return used


def home():
    return usage(45, [(7, 1, 260), (19, 2.2, 380)], [(10, 2, 240), (13, 1, 200), (19.5, 2.5, 330)])


def shop():
    return usage(150, [(5, 2, 1900), (12, 3, 700)], [(6, 1.5, 1200)])


readings, totals = ["meter,start,wh"], ["meter,time,total_wh,serial"]


def report(name, used, holes, counter):
    """`counter` gives the total and the serial from the quarter-hour and all that's been used."""
    for quarter, wh in enumerate(used):
        if not any(first <= quarter < end for first, end in holes):
            readings.append(f"{name},{time(quarter)},{wh}")
    for quarter in range(0, len(used) + 1, 96):
        if shown := counter(quarter, sum(used[:quarter])):
            totals.append(f"{name},{time(quarter)},{shown[0]},{shown[1]}")


def main(folder):
    random.seed(1)
    holes = [(at(17, 16.5), at(17, 22)), (at(21, 8), at(21, 9)), (at(21, 12), at(21, 14.5))]
    report("Alder Road 4", home(), holes, lambda _, wh: (4_210_500 + wh, "A-1187"))

    # An outage takes a midnight total with it, and the last total hasn't come in yet.
    holes = [(at(18, 11), at(19, 9)), (at(22, 5), at(22, 7))]
    report("Bakery", shop(), holes,
           lambda quarter, wh: quarter not in (at(19), at(23)) and (61_004_200 + wh, "B-0420"))

    # The counter rolls over at noon on the 19th.
    used = home()
    report("Cedar Court 9", used, [(at(19, 6), at(19, 13))],
           lambda _, wh: ((wh - sum(used[:at(19, 12)])) % 10**8, "C-3301"))

    # At 10:00 on the 18th the old meter comes out at 7,500,000 Wh, and the new one starts at 0.
    used = home()
    swap = sum(used[:at(18, 10)])
    report("Dock Street 2", used, [(at(18, 9), at(18, 11.5))],
           lambda _, wh: (7_500_000 + wh - swap, "D-0077") if wh < swap else (wh - swap, "D-9150"))

    # From the 21st the totals are 3,000 Wh too low.
    report("Elm Farm", home(), [(at(20, 13), at(20, 15))],
           lambda quarter, wh: (880_000 + wh - (3000 if quarter >= at(21) else 0), "E-5512"))

    folder.mkdir(parents=True, exist_ok=True)
    (folder / "readings.csv").write_text("\n".join(readings) + "\n")
    (folder / "totals.csv").write_text("\n".join(totals) + "\n")


main(pathlib.Path(sys.argv[1]))
