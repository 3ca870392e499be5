# Carousel Ticket Collector
Six carousels turn, one inside another, each against its neighbors. You're the ticket collector. You can only step inward or outward through the gaps in the railings, and the rides do all your other traveling. Riders pay as they pass alongside you. Take every fare before the band organ stops.

Afterward you see the fares that you collected and the crossing where you lost the most time waiting, and you can watch an old hand win the same level. A takings book keeps your best round at each tune of each fair. While you watch the old hand or your best, you can take over and go on from there.

## Running it
It needs a terminal of at least 76 by 22, with Unicode. It looks best in 256 colors, and grows with the window.

    stet build
    tmp/main                       # where you left off, or else a random fair
    tmp/main --fair 42 --tune 6    # the same numbers always give the same level
    tmp/main --book FILE           # another takings book

With neither `--fair` nor `--tune`, you start at the fair of your last finished round, at its first tune that you haven't won. If you've won all six, or the book is empty, it's a random fair.

## Playing
You are `@`. A `$` is a rider who hasn't paid, an `o` is one who has, and a `◇` is a gap. An `&` is you and an unpaid rider in the same cell, which takes no fare by itself.

| Key | What it does |
|-|-|
| ↑, `w` or `i` | Step inward at the next gap, which lights up as `◆` |
| ↓, `s` or `o` | Step outward at the next gap |
| Space | Stay on this ring after all |
| `p`, `r`, `q` | Pause, restart the level, quit |
| Ctrl-Z | Suspend the game. Whatever was playing comes back paused, and waits for `p` or a steering key |
| `v` | After a round, watch the old hand. `p` pauses it, and `p` or a steering key lets it go on |
| `y` | After a round, watch your best in the same way. While you watch either, `v` or `y` goes back to your report |
| `t` | While you watch either, take over. The round on the screen replaces your last one, just as it stands, and waits for `p` or a steering key |
| `b` | Open the book, which pauses the game. There, ← and → turn to another fair, `1` to `6` set up that tune of it, `b` closes it and `q` quits |
| `n` or Enter | After a round, go on to the next tune |

A capital does the same as its small letter.

The riders on your own ring travel with you, so you have to meet them from the ring next door. Leave too early and you'll have to come back for someone. Leave too late and you'll wait for another gap. There are six tunes, and each has more riders and less time to spare.

## The takings book
A round is entered and saved as soon as it ends, won or not. More fares is better, then more time to spare, and a tie keeps the older round.

A best is your own steering from start to end. So a round that you take over from your best can beat it, but one of which the old hand played any beat never becomes a best.

The book is `$XDG_STATE_HOME/carousel/book`. If that variable isn't set, it's `%LOCALAPPDATA%\carousel\book` on Windows, and otherwise `~/.local/state/carousel/book`. Several games may share it. The book or its folder may be a symbolic link, such as to a synced folder. The game reads and saves through it, and leaves it a link.

If the book is unreadable or damaged at the start, the game names it and exits with status 1, and it never overwrites such a file. Move it away to begin a new one. If a save fails, the report says so, and the best is saved with the next round that can be.

If you leave with a best still unsaved, by `q`, Ctrl-C, SIGTERM or closing the window, the game tries once more. If that fails too, it prints `carousel: the book couldn't be saved` on standard error, and `q` exits with status 1.

## What's proved
A *beat* is a tenth of a second. You're *leaning* from when you ask for a step until you take it or change your mind.

The proofs stop at the game's state: they don't cover what's drawn, which key does what, or the book's file. Nor do they rule out a panic.

### Moving and fares
- In each beat, either your ring carries you, or you step one ring the way that you're leaning, straight through a gap.
- One asking is good for one step. It's taken at the first gap that your ride comes to, and a gap always lets you through.
- Each ring has a speed of its own, and turns against its neighbors. Its places divide its circle evenly, and always keep their order.
- At the end of each beat, the riders who are alongside and haven't paid do pay. Nobody else does, and nobody pays twice.
- Nobody on the next ring can slip past between two beats, whether you ride or step.
- The counts of fares, and of riders still to pay on each ring, are right.
- A round lasts until the tune ends or everyone has paid, and then nothing changes it. Within a round, only a beat can move you or take a fare.

### Levels
- You start at the top of the outermost ring, with nobody alongside.
- No two riders have the same place, so nobody can count as two fares.
- Every level has a route from the start that takes every fare before the tune ends. The search for it can't go on forever.
- A person can copy that route: the key for each of its steps can be pressed up to half a second early, and gives the very same step.

### Lost time
- A wait begins when you asked for the step, or at your last fare or step if that's earlier. So a fare that you take while leaning doesn't shorten it.
- Asking again for the same way changes nothing. Any other steering withdraws your asking.
- The time lost at a crossing is the sum of the waits before your steps through it. If the tune ends while you're leaning toward it, that wait counts too. No beat counts twice.
- The crossing that's picked as the worst has the largest sum. In a tie, it's the one that you waited for first.

### Pausing, watching and taking over
- A pause holds the round, and without one each beat plays it on.
- A restart gives the same level from its start, with nobody paid and no time lost.
- You can only go on to the next tune after a round, and the tunes come in order. The book's page is the one other way to change tune.
- You can only watch after your round, on the same level, and it always starts from the beginning, running.
- However the old hand is paused, it keeps to the level's route and ends with every fare.
- Taking over makes the watched round yours, and pauses it. Its time, your place, its fares, its waits and any step that's been asked for all stay as they are.
- Taking over does nothing if you aren't watching, the watched round has ended or the book is open.
- Once you've taken over, only you steer. If you steer as the watched round did, you get its steps, fares and time to spare.
- Watching, or opening, turning and closing the book, changes neither your round and its report nor the game's copy of the book.

### The takings book
- Your round is entered once, as it ends, under its own fair and tune. Nothing else is entered, and nor is a round of which the old hand played any beat.
- A round that's entered in a book becomes the best exactly when it's the first, has more fares, or has as many and more time to spare. No other best changes. That it's compared with the book as the file has it, and so that "A new best!" is right, is only tested.
- What's kept of a round has its fares and its time to spare. Playing it again on the same level gives the same steps, the same fares at the same beats, and the same end.
- The book that a save prepares can be read back, and has each best of the book that the save found, or a better one. That it also has your new best is only tested.
- A new best that couldn't be saved is kept for the next save, and so is your last fair. If a best is still unsaved when you've left, the game says so, and doesn't exit with status 0. That every way of leaving first tries to save it is only tested.
- Opening the book pauses the game at the present fair's page, and choosing a tune there sets it up for the fair shown.
- The tune that's picked for you to come back to at a fair is the first whose best isn't a win.

## What's only tested
- Where an hour's gap is, how wide it is, how far a ring carries things in a beat, and how near "alongside" is. The proofs take those as given.
- That a designed level is a good one: it seats its whole crowd, and its tune has the right time to spare. This is tested on generated fairs, and on some that are known to be hard. It isn't certain for every fair, since the designer would leave out a rider if even its longest routes never met them all.
- The picture. It's read back at four sizes and compared with where you, the riders and the gaps really are. The arrows, railings and stripes are checked at one size each. That every unpaid rider can be seen, except under the report's mark, is tested on generated fairs, plays and windows.
- The sidebar and the report, which are compared with the round as it's played.
- The keys. Every printable key, the arrows and Enter are tried before, during and after a round, and while the old hand plays or is paused, while your best plays, just after you take over, and on the book's page.
- The book's file: where it is on each system, that a new best reaches it, that damage is noticed and left alone, and that no saved best is lost to a full or failing disk, a power cut, a kill or other games that save at the same time. The file has a checksum against damage, which wouldn't stop a forger.
- That the built game follows a link to the book or its folder, even one that's made during a game, and changes no other file.
- Leaving by `q`, Ctrl-C or a signal, after generated rounds and troubles with the disk: each best and your last fair are in the book, or you're told. With no unsaved best, nothing is written or said. Closing the window is tried on the built game.
- That a best plays again with the waits that it had, so that they're right in your report after you take over.
- That `y` plays the best of the level that you're on, the page's words, totals and turning, and coming back to your last fair.
- That a book of 1,000 full fairs is quick to open, read and save.
- Freedom from panics. The tests play generated fairs, keys and window sizes, and fail at any panic.
- That the game comes back paused, with nothing moved, after Ctrl-Z or being stopped by another program.
- The options, the length of a beat, and the pause in a window that's too small.

## The code
| File in src/ | What it has |
|-|-|
| fair.stet | The rings, railings and gaps, and how things move |
| level.stet | A level, which can only hold riders who can be reached |
| designer.stet | The tunes, and making up a level from a seed |
| round.stet, waits.stet | Playing a level: fares, the end of the tune, and lost time |
| takings.stet, book.stet | What's kept of a round, and the best of them at each level |
| shelf.stet | The book's file |
| app.stet | Pausing, restarting, watching, taking over, entering a round, and going from tune to tune |
| view.stet, picture.stet, sidebar.stet, page.stet | The keys and the screen |
| main.stet | The options and the terminal |
