#!/usr/bin/env python3
"""Checks that the built game finds the book. Only it is held to the limits in package.stet."""
from game import GALOP, Game, expect_best, run_together

USUAL = ".local/state/carousel/book"
GLADIATORS = ["--fair", "4", "--tune", "5"]

# The game of January 2027 wrote this. Its one best is 14 fares, at GALOP.
BOOK = bytes.fromhex(
    "072ed7678286281ff904626204c0938584020ac35b2bb663ec0e001820a20297c5a5f700c0b0400be0"
)


def write(path, contents):
    path.parent.mkdir(parents=True, exist_ok=True)
    path.write_bytes(contents)


def link(path, target):
    path.parent.mkdir(parents=True, exist_ok=True)
    path.symlink_to(target)


def expect_no_new_best(game):
    report = game.play(" ", "Best 14 of 32.*You collected 7 fares")
    assert "Anewbest" not in report and "couldn't" not in report, report
    game.quit()


def moved_book(home):
    write(home / "book", BOOK)
    link(home / USUAL, home / "book")
    expect_best(home, GALOP, "14 of 32")
    expect_best(home, [*GALOP, "--book", home / USUAL], "14 of 32")
    expect_no_new_best(Game(home, GALOP))


def new_best_in_moved_book(home):
    write(home / "book", BOOK)
    link(home / USUAL, home / "book")
    game = Game(home, GLADIATORS)
    game.play(" ", "You collected 6 fares.*A new best!")
    game.quit()
    assert (home / USUAL).is_symlink()
    expect_best(home, [*GLADIATORS, "--book", home / "book"], "6 of 26")


def link_made_during_game(home):
    write(home / "book", BOOK)
    game = Game(home, GALOP)
    game.wait_for("Best none yet")
    link(home / USUAL, home / "book")
    expect_no_new_best(game)


run_together([moved_book, new_best_in_moved_book, link_made_during_game])
