#!/usr/bin/env python3
"""Follows README.md's example, and checks that the export has the rows that it shows."""
import os
import subprocess
import sys
from pathlib import Path

from on_terminal import press, session

PROJECT = Path(__file__).resolve().parent.parent

subprocess.run([sys.executable, PROJECT / "sample/make.py", "."], check=True)
os.rename("readings.csv", "r.csv")
os.rename("totals.csv", "t.csv")
with session() as terminal:
    press(terminal, b"\r", b"saved")
    press(terminal, b"a\x7f99\r", b"Filled")
    press(terminal, b"e", b"referrals.csv")  # Only changed cells are drawn, which splits "Wrote".

example = (PROJECT / "README.md").read_text().split("## An example")[1].split("\n## ")[0]
shown = {line.strip() for line in example.splitlines() if line.startswith("    ") and "," in line}
exported = Path("work/series.csv").read_text() + Path("work/referrals.csv").read_text()
assert shown and shown <= set(exported.splitlines())
