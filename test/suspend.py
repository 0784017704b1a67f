#!/usr/bin/env python3
"""Edits a worksheet in $PROGRAM, suspends it with Ctrl-Z as under a shell, and brings it back."""
import fcntl
import json
import os
import pty
import select
import signal
import struct
import subprocess
import sys
import termios
import time

# Job control needs a session of its own, which only a new process is sure to be able to start.
if shell := os.fork():
    sys.exit(os.waitstatus_to_exitcode(os.waitpid(shell, 0)[1]))

os.setsid()
keyboard, terminal = pty.openpty()
fcntl.ioctl(terminal, termios.TIOCSCTTY, 0)
fcntl.ioctl(terminal, termios.TIOCSWINSZ, struct.pack("4H", 24, 80, 0, 0))
signal.signal(signal.SIGTTOU, signal.SIG_IGN)

os.mkdir("paused")
with open("paused/2027-06-12.json", "w") as file:
    json.dump({"levels": [{"height": 150}]}, file)


def start_job():
    os.setpgid(0, 0)
    os.tcsetpgrp(terminal, os.getpid())
    signal.signal(signal.SIGTTOU, signal.SIG_DFL)


def wait_for(expected):
    output = b""
    while expected not in output:
        assert select.select([keyboard], [], [], 20)[0], f"it didn't show {expected}"
        output += os.read(keyboard, 65536)


def saved_ground():
    with open("paused/2027-06-12.json") as file:
        return json.load(file)["levels"][0]


command = [os.environ["PROGRAM"], "paused", "--date", "2027-06-12"]
program = subprocess.Popen(command, stdin=terminal, stdout=terminal, preexec_fn=start_job)
try:
    wait_for(b"q quit")
    os.write(keyboard, b"140\r1")
    time.sleep(0.1)
    os.write(keyboard, b"\x1a")
    wait_for(b"\x1b[?1049l")
    assert os.WIFSTOPPED(os.waitpid(program.pid, os.WUNTRACED)[1]), "it didn't stop"
    assert saved_ground() == {"height": 140}, f"the file has {saved_ground()}"

    # The number that was half typed is still there to be finished.
    program.send_signal(signal.SIGCONT)
    wait_for(b"140")
    os.write(keyboard, b"3\rq")
    wait_for(b"\x1b[?1049l")
    assert program.wait(20) == 0 and saved_ground() == {"height": 140, "temperature": 13}
finally:
    program.kill()
    signal.signal(signal.SIGHUP, signal.SIG_IGN)  # Closing the terminal sends it.
