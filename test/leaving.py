#!/usr/bin/env python3
"""Leaves the built game with an unsaved best, in the ways that need a real terminal or signal."""
import signal
from functools import partial

from game import GALOP, UP, Game, expect_best, run_together

ARGUMENTS = [*GALOP, "--book", "m/book"]
EXITS = [
    (lambda game: game.press("\x03\x03"), 130),
    (lambda game: game.process.terminate(), -signal.SIGTERM),
    (Game.close_window, -signal.SIGHUP),
]


def leave(way, status, can_save, home):
    game = Game(home, ARGUMENTS)
    game.play(UP, "The book couldn't be saved")
    if can_save:
        (home / "m").mkdir()
    way(game)
    message = "" if can_save else "carousel: the book couldn't be saved\n"
    assert (ending := game.end()) == (status, message), ending
    expect_best(home, ARGUMENTS, "14 of 32" if can_save else "none yet")


run_together([partial(leave, *exit, can_save) for exit in EXITS for can_save in [True, False]])
