#!/usr/bin/env python3
"""Suspends the built game under a real shell, which the simulated machine only imitates."""
import os
import shlex
import signal
from functools import partial

from game import GALOP, PROGRAM, UP, Game, matches, run_together


def suspend(stop, home):
    shell = Game(home, ["-i"], program="/bin/sh")
    shell.press(shlex.join([PROGRAM, *GALOP]) + "\n")
    shell.wait_for("start the organ")
    shell.press(UP)
    shell.wait_for("Riding the Gondolas")
    stop(shell)
    shell.read(3)
    shell.press("fg\n")

    held = matches(r"Organ ([\d.]+) s", shell.wait_for("Organ.*Paused"))[-1]
    shell.read(2)
    shell.press("\x0c")
    shell.wait_for(f"Organ {held} s.*Paused")
    shell.press("p")
    shell.wait_for("You collected 14 fares.*1.0 s at the 1 o'clock gap")
    shell.close_window()
    shell.end()


def ctrl_z(shell):
    shell.press("\x1a")


def sigstop(shell):
    os.killpg(os.tcgetpgrp(shell.keyboard), signal.SIGSTOP)


run_together([partial(suspend, ctrl_z), partial(suspend, sigstop)])
