#!/usr/bin/env python3
"""Edits a worksheet in $PROGRAM, suspends it with Ctrl-Z as under a shell, and brings it back."""
import fcntl
import json
import os
import pty
import select
import signal
import struct
import subprocess
import sys
import termios
import time

# Job control needs a session of its own, which only a new process is sure to be able to start.
if shell := os.fork():
    sys.exit(os.waitstatus_to_exitcode(os.waitpid(shell, 0)[1]))

os.setsid()
keyboard, terminal = pty.openpty()
fcntl.ioctl(terminal, termios.TIOCSCTTY, 0)
fcntl.ioctl(terminal, termios.TIOCSWINSZ, struct.pack("4H", 24, 80, 0, 0))
signal.signal(signal.SIGTTOU, signal.SIG_IGN)

os.mkdir("paused")
sheet_path = "paused/2027-06-12.json"


def start_job():
    os.setpgid(0, 0)
    os.tcsetpgrp(terminal, os.getpid())
    signal.signal(signal.SIGTTOU, signal.SIG_DFL)


def start():
    write_sheet(json.dumps({"levels": [{"height": 150}]}))
    command = [os.environ["PROGRAM"], "paused", "--date", "2027-06-12"]
    return subprocess.Popen(command, stdin=terminal, stdout=terminal, preexec_fn=start_job)


def wait_for(*expected):
    output = b""
    while not all(text in output for text in expected):
        assert select.select([keyboard], [], [], 20)[0], f"it didn't show {expected}"
        output += os.read(keyboard, 65536)


def suspend(program, keys=b""):
    os.write(keyboard, keys + b"\x1a")
    wait_for(b"\x1b[?1049l")
    assert os.WIFSTOPPED(os.waitpid(program.pid, os.WUNTRACED)[1]), "it didn't stop"


def leave(program):
    os.write(keyboard, b"q")
    wait_for(b"\x1b[?1049l")
    assert program.wait(20) == 0


def write_sheet(text):
    with open(sheet_path, "w") as file:
        file.write(text)


def read_sheet():
    with open(sheet_path) as file:
        return file.read()


def saved_ground():
    return json.loads(read_sheet())["levels"][0]


def saves_before_it_stops(program):
    os.write(keyboard, b"140\r1")
    time.sleep(0.1)
    suspend(program)
    assert saved_ground() == {"height": 140}, f"the file has {saved_ground()}"

    # The number that was half typed is still there to be finished.
    program.send_signal(signal.SIGCONT)
    wait_for(b"140")
    os.write(keyboard, b"3\r")
    leave(program)
    assert saved_ground() == {"height": 140, "temperature": 13}


def stops_even_if_it_cannot_save(program):
    write_sheet("junk")
    suspend(program, b"140\r")
    assert read_sheet() == "junk"

    program.send_signal(signal.SIGCONT)
    wait_for(b"140", b"Not saved: 2027-06-12.json was changed by something else")

    # The save is tried again with no key pressed.
    os.remove(sheet_path)
    deadline = time.monotonic() + 20
    while not os.path.exists(sheet_path):
        assert time.monotonic() < deadline, "the file didn't come back"
        time.sleep(0.05)
    assert saved_ground() == {"height": 140}
    leave(program)


try:
    for check in [saves_before_it_stops, stops_even_if_it_cannot_save]:
        program = start()
        try:
            wait_for(b"q quit")
            check(program)
        finally:
            program.kill()
finally:
    signal.signal(signal.SIGHUP, signal.SIG_IGN)  # Closing the terminal sends it.
