# Carousel Ticket Collector
This is a game for the terminal. Six carousels turn, one inside another, each against its neighbors, and you're the ticket collector. You can only step inward or outward through the gaps in the railings, and the rides do all your other traveling. Riders pay as they pass alongside you. Try to take every fare before the band organ stops.

Each numbered *fair* has six *tunes*, and each tune is a level with more riders and less time to spare than the one before. One try at a level is a *round*. Afterward, a report shows the fares that you collected and the crossing where you lost the most time waiting. You can then watch an old hand win the same level, or watch your own best round, and take over from either at any point.

## Running it
You need Stet to build the game, and a terminal of at least 76 columns by 22 rows, with Unicode, to play it. It looks best in 256 colors, and grows with the window.

    stet build
    tmp/main                       # where you left off, or else a random fair
    tmp/main --fair 42 --tune 6    # the same numbers always give the same level
    tmp/main --book FILE           # keep your best rounds in another file

With neither `--fair` nor `--tune`, you start at the fair of your last finished round, at its first tune that you haven't won. If you've won all six, or haven't finished a round yet, it's a random fair.

## A first round
Once the game is built, run this command. It uses a book of its own, so it won't touch your best rounds.

    tmp/main --fair 4 --tune 6 --book tmp/example-book

Press ↑ once, and then nothing else. The organ starts, you step in at the next gap, and the Gondolas carry you around. After 35 seconds, this report appears beside the picture:

    Fares  14 of 32
    Organ  0.0 s
    ····························
    Best   14 of 32
    The tune is over.
    You collected 14 fares.
    A new best!

    Most time lost waiting
    1.0 s at the 1 o'clock gap
    between the Gondolas and the
    Gallopers, marked ◆.

"A new best!" appears only the first time. Now press `v` to watch the old hand take all 32 fares, `r` to try again, or `q` to quit.

## Playing
You are `@`. A `$` is a rider who hasn't paid, an `o` is one who has, and a `◇` is a gap. An `&` is you and an unpaid rider in the same cell, which takes no fare by itself.

A round starts paused, so that you can look the fair over, and any of the steering keys in the first three rows below starts it. It ends when the tune does, or as soon as you win by taking the last fare.

| Key | What it does |
|-|-|
| ↑, `w` or `i` | Step inward at the next gap, which lights up as `◆` |
| ↓, `s` or `o` | Step outward at the next gap |
| Space | Stay on this ring after all |
| `p` | Pause, or go on |
| `r` | Restart the level |
| `q` | Quit |
| Ctrl-Z | Suspend the game. Whatever was playing comes back paused, and waits for `p` or a steering key |
| `v` | After a round, watch the old hand win the same level |
| `y` | After a round, watch your best at this level. While you watch either, `v` or `y` goes back to your report |
| `t` | While you watch either, take over. The round on the screen replaces your last one, just as it stands, and waits for `p` or a steering key |
| `b` | Open the book at this fair's page, which pauses the game. There, ← and → turn to another fair, `1` to `6` set up that tune of it, `b` closes it and `q` quits |
| `n` or Enter | After a round, go on to the next tune |

A capital does the same as its small letter.

The riders on your own ring travel with you, so you have to meet them from the ring next door. Leave too early and you'll have to come back for someone. Leave too late and you'll wait for another gap.

## The takings book
The takings book keeps your best round at each tune of each fair. A round is entered and saved as soon as it ends, won or not. More fares is better, then more time to spare, and a tie keeps the older round.

A best is your own steering from start to end. So a round that you take over from your best can beat it, but if the old hand played any part of a round, it counts as *helped* and never becomes a best.

The book is the file `$XDG_STATE_HOME/carousel/book`. If that variable isn't set, it's `%LOCALAPPDATA%\carousel\book` on Windows, and otherwise `~/.local/state/carousel/book`. Several games may share it. The book or its folder may be a symbolic link, such as to a synced folder. The game reads and saves through it, and leaves it a link.

If the book is unreadable or damaged at the start, the game names it and exits with status 1, and it never overwrites such a file. Move it away to begin a new one. If a save fails, the report says so, and the best is saved with the next round that can be.

If you leave with a best still unsaved, by `q`, Ctrl-C, SIGTERM or closing the window, the game tries once more. If that fails too, it prints `carousel: the book couldn't be saved` on standard error, and `q` exits with status 1.

## What's proved
Stet's compiler proves the rules below for every level and every way of playing. The proofs stop at the game's state, so they don't cover what's drawn, which key does what, or the book's file. Nor do they rule out a crash.

- **Moving.** Each ring turns at its own speed, against its neighbors, and keeps its riders in order. You leave a ring only by a step that you asked for, straight through the first gap that you come to.
- **Fares.** During a round, each rider who comes alongside pays once, nobody else pays, and nobody on the next ring can slip past you. The fares are counted correctly.
- **Levels.** Every level has a route that takes every fare before the tune ends, even if each key is pressed half a second early. The old hand follows it and wins, however you pause it.
- **Lost time.** Each wait is charged to its crossing, no time is counted twice, and the crossing that's picked as the worst has the largest total.
- **Pausing and watching.** A pause holds your round, and a restart gives the same level with nobody paid. Watching or reading the book changes neither your round nor the game's copy of the book.
- **Taking over.** The watched round becomes yours just as it stands. If you then steer as it did, you get its steps, fares and time to spare.
- **Bests.** Your round is entered once, as it ends, and a helped round is never entered as a best. In the book that it's compared with, it replaces the best exactly when it's better. A kept round plays again with the same steps, fares and end.
- **Saving.** The book that a save prepares can be read back, and has each best that the save found, or a better one. A new best that couldn't be saved is kept for the next save. If it's still unsaved when you leave, the game says so, and doesn't exit with status 0.

`stet prove --list-claims` prints the exact claims.

## What's only tested
- **The measurements** are taken as given by the proofs. They are where a gap is and how wide, how fast things move, and how near "alongside" is.
- **A level's quality** is tested on generated fairs, and on some hard ones. Each has its whole crowd and the right time to spare. That isn't certain for every fair, since a rider is left out if no route is found that meets them all.
- **The screen and the controls** are tested by playing the game and reading the screen back. That covers the picture, the sidebar, the report, the book's page, the keys, the options, coming back to your last fair, and the pause after Ctrl-Z or in a small window.
- **Watching your best** is tested to play the best of the level that you're on, with the waits that it had.
- **Comparing and saving a round** are tested to use the book as the file has it, so that "A new best!" is right, and to put your new best in the file. So is the last try at saving, for each way of leaving.
- **The book's file** is tested to be in the right place, to be reached through links, and to be quick with 1,000 full fairs. Damage is noticed and left alone, and no saved best is lost to a full or failing disk, a power cut, a kill or another game. Windows is only imitated, and the file's checksum wouldn't stop a forger.
- **Freedom from crashes** is tested with generated fairs, keys and window sizes.

## The code
NOTES.md has the rules that a change has to keep. To check one, run `stet prove --thorough` and then `stet test --thorough --scripts`.

| File in src/ | What it has |
|-|-|
| fair.stet | The rings, railings and gaps, and how things move |
| level.stet | A level, which can only hold riders who can be reached |
| designer.stet | The tunes, and making up a level from a seed |
| round.stet, waits.stet | Playing a level: fares, the end of the tune, and lost time |
| takings.stet, book.stet | What's kept of a round, and the best of them at each level |
| shelf.stet | The book's file |
| app.stet | Pausing, restarting, watching, taking over, entering a round, and going from tune to tune |
| view.stet | The keys, and the layout of the screen |
| picture.stet, sidebar.stet, page.stet | The fairground, the words beside it, and the book's page |
| wording.stet | The wording and styles that the sidebar and the page share |
| main.stet | The options and the terminal |

A module's tests are in the .tests file of the same name. Those that play the game at its screen are grouped by subject, in keys, drawing, sidebar, report, watching, taking_over, bests, page and view, and their helpers are in player.tests. samples.tests and situations.tests set up rounds and games for other tests, and games.tests runs whole games on a simulated machine. The scripts in test/ run the built game on a real terminal.
