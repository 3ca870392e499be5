#!/usr/bin/env python3
"""Plays the most crowded tune to its end on the built program, in real time, and reads the report."""
import os
import tempfile

from game import UP, Game

with tempfile.TemporaryDirectory() as folder:
    # This fair has no gap at the start, so the first step has a wait to report.
    game = Game(folder, ["--fair", "3", "--tune", "6", "--book", "book"])
    game.wait_for("Fares 0 of 32")
    game.play(
        UP,
        r"The tune is over.*You collected \d+ fares.*\d\.\d s at the \d+ o'clock gap"
        ".*Gondolas.*Gallopers",
    )
    assert os.listdir(folder) == ["book"]
    game.quit()
