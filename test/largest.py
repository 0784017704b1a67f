#!/usr/bin/env python3
"""Opens a worksheet with a reading at every metre in $PROGRAM, edits it and saves its briefing."""
import fcntl
import json
import os
import pty
import select
import struct
import subprocess
import termios
import time

# The air is so cold that every bubble has to be followed through most of the readings.
levels = [
    {"height": height, "temperature": -100, "dew_point": -100, "wind_from": 270, "wind_speed": 20}
    for height in range(-500, 20_001)
]
# Only the last one has a wind that's over the limit, so the cap has to be looked for in them all.
levels[-1]["wind_speed"] = 80
os.mkdir("days")
with open("days/2027-06-12.json", "w") as file:
    json.dump({"levels": levels, "ground_temperatures": [60] * 24}, file)

keyboard, terminal = pty.openpty()
fcntl.ioctl(terminal, termios.TIOCSWINSZ, struct.pack("4H", 24, 80, 0, 0))
mode = termios.tcgetattr(terminal)
command = [os.environ["PROGRAM"], "days", "--date", "2027-06-12"]
program = subprocess.Popen(command, stdin=terminal, stdout=terminal)


def press(keys, expected):
    started, output = time.monotonic(), b""
    os.write(keyboard, keys)
    while expected not in output:
        assert select.select([keyboard], [], [], 50)[0], f"it didn't show {expected}"
        output += os.read(keyboard, 65536)
    print(f"{keys}: {time.monotonic() - started:.2f} s")


try:
    press(b"", b"usable to 15826 m")
    press(b"\x1b[A9000\r", b"9000  9000")
    press(b"\x1b[A\x1b[C19\r", b"windy")
    press(b"z", b"9000  9000")
    press(b"s", b"Saved the briefing")
    press(b"b", b"THERMAL BRIEFING")
    press(b"q", b"\x1b[?1049l")
    assert program.wait(50) == 0
finally:
    program.kill()

assert termios.tcgetattr(terminal) == mode, "the terminal wasn't put back"
with open("days/2027-06-12.json") as file:
    saved = json.load(file)
assert saved["ceiling"] == 9000 and saved["levels"] == levels
with open("days/2027-06-12.txt", encoding="utf-8") as file:
    briefing = file.read()
assert "usable to 9000 m" in briefing and "Best climb: 5.0 m/s expected" in briefing
assert "The wind limit is 50 km/h, which is passed at 19999 m." in briefing
