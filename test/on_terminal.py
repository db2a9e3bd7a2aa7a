"""Runs the built program on a terminal of its own, for the scripts in this folder."""
import contextlib
import fcntl
import os
import pty
import select
import struct
import subprocess
import termios
import time


def press(terminal, keys, expected):
    """Types the keys, and returns how many seconds it takes for `expected` to be drawn."""
    began, seen = time.monotonic(), b""
    os.write(terminal, keys)
    while expected not in seen:
        assert select.select([terminal], [], [], 120)[0], f"it never showed {expected}"
        seen += os.read(terminal, 1 << 16)
    seconds = time.monotonic() - began
    print(f"{seconds:.2f} s until {expected.decode()}")
    return seconds


@contextlib.contextmanager
def session(*options):
    """Starts the program on r.csv and t.csv, gives its terminal, and quits at the end."""
    terminal, its_end = pty.openpty()
    fcntl.ioctl(terminal, termios.TIOCSWINSZ, struct.pack("4H", 40, 120, 0, 0))
    command = [os.environ["PROGRAM"], *options, "r.csv", "t.csv", "work", "--zone", "Europe/Berlin"]
    child = subprocess.Popen(command, stdin=its_end, stdout=its_end, stderr=its_end)
    try:
        press(terminal, b"", b"listed")
        yield terminal
        os.write(terminal, b"q")
        while child.poll() is None:
            if select.select([terminal], [], [], 0.1)[0]:
                os.read(terminal, 1 << 16)
        assert child.returncode == 0
    finally:
        child.kill()
