#!/usr/bin/env python3
"""Checks that the built game finds the book. Only it is held to the limits in package.stet."""
import os
from functools import partial

from game import GALOP, UP, Game, expect_best, matches, run_together

USUAL = ".local/state/carousel/book"
GLADIATORS = ["--fair", "4", "--tune", "5"]
OTHER_GALOP = ["--fair", "226", "--tune", "6"]  # Up takes 19 fares here.
LEFT = "\x1b[D"

# The game of January 2027 wrote this. Its one best is 14 fares, at GALOP.
BOOK = bytes.fromhex(
    "072ed7678286281ff904626204c0938584020ac35b2bb663ec0e001820a20297c5a5f700c0b0400be0"
)


def write(path, contents):
    path.parent.mkdir(parents=True, exist_ok=True)
    path.write_bytes(contents)


def link(path, target):
    path.parent.mkdir(parents=True, exist_ok=True)
    path.symlink_to(target)


def expect_no_new_best(game):
    report = game.play(" ", "Best 14 of 32.*You collected 7 fares")
    assert not matches("A new best|couldn't be saved", report), report
    game.quit()


def moved_book(home):
    write(home / "book", BOOK)
    link(home / USUAL, home / "book")
    expect_best(home, GALOP, "14 of 32")
    expect_best(home, [*GALOP, "--book", home / USUAL], "14 of 32")
    expect_no_new_best(Game(home, GALOP))


def new_best_in_moved_book(home):
    write(home / "book", BOOK)
    link(home / USUAL, home / "book")
    game = Game(home, GLADIATORS)
    game.play(" ", "You collected 6 fares.*A new best!")
    game.quit()
    assert (home / USUAL).is_symlink()
    expect_best(home, [*GLADIATORS, "--book", home / "book"], "6 of 26")


def link_made_during_game(home):
    write(home / "book", BOOK)
    game = Game(home, GALOP)
    game.wait_for("Best none yet")
    link(home / USUAL, home / "book")
    expect_no_new_best(game)


def link_to_missing_book(home):
    (home / "synced").mkdir()
    link(home / USUAL, home / "synced/book")
    game = Game(home, GALOP)
    game.wait_for("Best none yet")
    report = game.play(UP, "A new best!")
    assert not matches("couldn't be saved", report), report
    game.quit()
    assert (home / USUAL).is_symlink()
    expect_best(home, [*GALOP, "--book", home / "synced/book"], "14 of 32")


def windows_folder_on_linux(home):
    write(home / USUAL, BOOK)
    (home / "w").mkdir()
    expect_best(home, GALOP, "14 of 32", LOCALAPPDATA=str(home / "w"))
    expect_no_new_best(Game(home, GALOP, LOCALAPPDATA=str(home / "w")))
    assert os.listdir(home / "w") == []


def second_book_on_linux(home):
    second = home / "w/carousel/book"
    write(second, BOOK)
    expect_best(home, GALOP, "none yet", LOCALAPPDATA=str(home / "w"))
    expect_best(home, [*GALOP, "--book", second], "14 of 32", LOCALAPPDATA=str(home / "w"))


# Each of these makes `place` lead to the file `real`.
def link_to_book(place, real):
    link(place, real)


def link_to_folder(place, real):
    link(place.parent, real.parent)


def relative_link(place, real):
    link(place, os.path.relpath(real, place.parent))


def link_in_linked_folder(place, real):
    link(real.parent.with_name("between") / "book", real)
    link(place.parent, real.parent.with_name("between"))


def link_to_link(place, real):
    link(place.with_name("other"), real)
    link(place, "other")


def links_in(home):
    return {path: os.readlink(path) for path in home.rglob("*") if path.is_symlink()}


def any_link(setting, make_link, is_made_late, home):
    """The book is read and saved where its place leads, and nothing else is touched."""
    place = home / (USUAL if setting == "HOME" else "state/carousel/book")
    arguments = ["--book", place] if setting == "--book" else []
    variables = {setting: str(home / "state")} if setting == "XDG_STATE_HOME" else {}
    real, diary = home / "synced/book", home / "synced/diary"
    write(real, BOOK)
    write(diary, b"Dear diary")

    if not is_made_late:
        make_link(place, real)
    game = Game(home, [*OTHER_GALOP, *arguments], **variables)
    game.wait_for("start the organ")
    if is_made_late:
        make_link(place, real)
    links = links_in(home)
    game.play(UP, "A new best!")
    game.press("b")
    game.press(LEFT)
    game.wait_for("Fair 4 .*14 of 32")
    game.quit()

    expect_best(home, [*GALOP, "--book", real], "14 of 32")
    expect_best(home, [*OTHER_GALOP, "--book", real], "19 of 32")
    assert links_in(home) == links and diary.read_bytes() == b"Dear diary"
    assert sorted(os.listdir(real.parent)) == ["book", "diary"]


def link_to_other_file(home):
    write(home / "diary", b"Dear diary")
    game = Game(home, GALOP)
    game.wait_for("start the organ")
    link(home / USUAL, home / "diary")
    game.play(UP, "The book couldn't be saved")
    game.press("q")
    assert (ending := game.end()) == (1, "carousel: the book couldn't be saved\n"), ending

    status, errors = Game(home, GALOP).end()
    assert status == 1 and errors.endswith("it's damaged, or isn't a takings book\n"), errors
    assert (home / "diary").read_bytes() == b"Dear diary"


def no_book(has_folder, home):
    """The folder is made if need be, and one that's open to others is used without a word."""
    if has_folder:
        (home / USUAL).parent.mkdir(mode=0o755, parents=True)
    game = Game(home, GALOP)
    game.play(UP, "A new best!")
    game.quit()
    expect_best(home, [*GALOP, "--book", home / USUAL], "14 of 32")


def named_book(home):
    """A whole tune ends with its report, and writes nothing but the file that --book names."""
    game = Game(home, [*GALOP, "--book", "book"])
    game.wait_for("Fares 0 of 32")
    game.play(
        UP,
        "The tune is over.*You collected 14 fares.*1.0 s at the 1 o'clock gap.*Gondolas.*Gallopers",
    )
    assert os.listdir(home) == ["book"]
    game.quit()


run_together(
    [moved_book, new_best_in_moved_book, link_made_during_game, link_to_other_file]
    + [link_to_missing_book, windows_folder_on_linux, second_book_on_linux, named_book]
    + [partial(no_book, has_folder) for has_folder in [False, True]]
    + [
        partial(any_link, setting, make_link, is_made_late)
        for setting in ["HOME", "XDG_STATE_HOME", "--book"]
        for make_link in [
            link_to_book, link_to_folder, relative_link, link_in_linked_folder, link_to_link
        ]
        for is_made_late in [False, True]
    ]
)
