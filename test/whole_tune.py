#!/usr/bin/env python3
"""Plays the most crowded tune to its end on the built program, in real time, and reads the report."""
import fcntl
import os
import pty
import re
import select
import struct
import subprocess
import tempfile
import termios
import time

keyboard, terminal = pty.openpty()
fcntl.ioctl(terminal, termios.TIOCSWINSZ, struct.pack("4H", 24, 80, 0, 0))

folder = tempfile.TemporaryDirectory()
book = os.path.join(folder.name, "book")

# This fair has no gap at the start, so the first step has a wait to report.
command = [os.environ["PROGRAM"], "--fair", "3", "--tune", "6", "--book", book]
program = subprocess.Popen(command, stdin=terminal, stdout=terminal)


def drain(seconds):
    output, deadline = b"", time.monotonic() + seconds
    while select.select([keyboard], [], [], max(deadline - time.monotonic(), 0))[0]:
        output += os.read(keyboard, 65536)
    return output


def wait_for(pattern):
    """Only changes are sent to a terminal, so this asks for the whole screen with Ctrl-L."""
    for _ in range(200):
        output = drain(0.5).decode(errors="replace")
        text = re.sub(r"\x1b\[[0-9;?]*[A-Za-z]| ", "", output)
        if re.search(pattern, text, re.DOTALL):
            return
        os.write(keyboard, b"\x0c")
    raise AssertionError(f"it never showed {pattern}, but {text}")


try:
    wait_for("Fares0of32")
    os.write(keyboard, b"\x1b[A")
    wait_for(r"Thetuneisover.*Youcollected\d+fares.*\d\.\dsatthe\d+o'clockgap.*Gondolas.*Gallopers")
    assert os.listdir(folder.name) == ["book"]
    os.write(keyboard, b"q")
    drain(1)
    assert program.wait(10) == 0
finally:
    program.kill()
