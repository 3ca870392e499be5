"""Plays the built program, PROGRAM, on a terminal of its own and in real time."""
import fcntl
import os
import pty
import re
import select
import struct
import subprocess
import termios
import time
from concurrent.futures import ThreadPoolExecutor
from pathlib import Path

PROGRAM = os.environ["PROGRAM"]
UP = "\x1b[A"

# With Up and nothing else this level ends with 14 fares, and with Space, 7.
GALOP = ["--fair", "4", "--tune", "6"]


def matches(pattern, drawn):
    """Finds a pattern in what `Game.read` returned. That has no spaces, so the pattern's go too."""
    return re.findall(pattern.replace(" ", ""), drawn, re.DOTALL)


class Game:
    """`home` is the player's home and working folder. Standard error goes to a pipe."""

    def __init__(self, home, arguments, program=PROGRAM, **variables):
        self.keyboard, terminal = pty.openpty()
        fcntl.ioctl(terminal, termios.TIOCSWINSZ, struct.pack("4H", 22, 76, 0, 0))
        self.process = subprocess.Popen(
            [program, *arguments],
            cwd=home,
            env={"HOME": str(home), "TERM": "xterm", **variables},
            stdin=terminal,
            stdout=terminal,
            stderr=subprocess.PIPE,
            start_new_session=True,
            preexec_fn=lambda: fcntl.ioctl(0, termios.TIOCSCTTY, 0),
        )
        os.close(terminal)

    def press(self, keys):
        os.write(self.keyboard, keys.encode())

    def read(self, seconds):
        """Returns what's drawn in that time, to be searched with `matches`.

        A space may be drawn by moving the cursor, so spaces go along with the escape sequences.
        """
        output, deadline = b"", time.monotonic() + seconds
        while select.select([self.keyboard], [], [], max(deadline - time.monotonic(), 0))[0]:
            try:
                chunk = os.read(self.keyboard, 65536)
            except OSError:  # The program has ended.
                break
            if not chunk:
                break
            output += chunk
        return re.sub(r"\x1b\[[0-9;?]*[A-Za-z]| ", "", output.decode(errors="replace"))

    def wait_for(self, pattern):
        """Only changes are sent to a terminal, so this asks for the whole screen with Ctrl-L."""
        for _ in range(200):
            text = self.read(0.5)
            if matches(pattern, text):
                return text
            assert self.process.poll() is None, f"it ended before {pattern}: {self.end()}"
            self.press("\x0c")
        raise AssertionError(f"it never showed {pattern}, but {text}")

    def play(self, key, report):
        self.wait_for("start the organ")
        self.press(key)
        return self.wait_for(report + ".*q quit")

    def close_window(self):
        os.close(self.keyboard)
        self.keyboard = None

    def end(self):
        """Returns the exit status, which is negative for a signal, and standard error."""
        if self.keyboard is not None:
            self.read(10)
        _, errors = self.process.communicate(timeout=10)
        return self.process.returncode, errors.decode()

    def quit(self):
        self.press("q")
        assert (ending := self.end()) == (0, ""), ending


def expect_best(home, arguments, best, **variables):
    game = Game(home, arguments, **variables)
    game.wait_for(f"Best {best}")
    game.quit()


def run_together(cases):
    """A round takes over half a minute, so the cases run side by side, each in its own home.

    A game that a failed case leaves behind ends with the script, as its terminal closes.
    """
    homes = [Path(f"home{number}").absolute() for number in range(len(cases))]
    for home in homes:
        home.mkdir()
    with ThreadPoolExecutor(len(cases)) as pool:
        list(pool.map(lambda case, home: case(home), cases, homes))
