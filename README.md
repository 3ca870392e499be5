# Carousel Ticket Collector
Six carousels turn, one inside another, each against its neighbors. You're the ticket collector. You can only step inward or outward through the gaps in the railings, and the rides do all your other traveling. Riders pay as they pass alongside you. Take every fare before the band organ stops.

Afterward you see the fares that you collected and the crossing where you lost the most time waiting, and you can watch an old hand win the same level. A takings book keeps your best round at each tune of each fair. While you watch the old hand or your best, you can take over and go on from there.

## Running it
It needs a terminal of at least 76 by 22, with Unicode. It looks best in 256 colors, and grows with the window.

    stet build
    tmp/main                       # where you left off, or else a random fair
    tmp/main --fair 42 --tune 6    # the same numbers always give the same level
    tmp/main --book FILE           # another takings book

With neither `--fair` nor `--tune`, you start at the fair of your last finished round, at its first tune that you haven't won. If you've won all six, or the book is empty, it's a random fair.

## Playing
You are `@`. A `$` is a rider who hasn't paid, an `o` is one who has, and a `◇` is a gap. An `&` is you and an unpaid rider in the same cell, which takes no fare by itself.

| Key | What it does |
|-|-|
| ↑, `w` or `i` | Step inward at the next gap, which lights up as `◆` |
| ↓, `s` or `o` | Step outward at the next gap |
| Space | Stay on this ring after all |
| `p`, `r`, `q` | Pause, restart the level, quit |
| `v` | After a round, watch the old hand. `p` pauses it, and `p` or a steering key lets it go on |
| `y` | After a round, watch your best in the same way. While you watch either, `v` or `y` goes back to your report |
| `t` | While you watch either, take over. The round on the screen replaces your last one, just as it stands, and waits for `p` or a steering key |
| `b` | Open the book, which pauses the game. There, ← and → turn to another fair, `1` to `6` set up that tune of it, `b` closes it and `q` quits |
| `n` or Enter | After a round, go on to the next tune |

A capital does the same as its small letter.

The riders on your own ring travel with you, so you have to meet them from the ring next door. Leave too early and you'll have to come back for someone. Leave too late and you'll wait for another gap. There are six tunes, and each has more riders and less time to spare.

## The takings book
A round is entered and saved as soon as it ends, won or not. More fares is better, then more time to spare, and a tie keeps the older round.

A best is your own steering from start to end. So a round that you take over from your best can beat it, but one of which the old hand played any beat never becomes a best.

The book is `$XDG_STATE_HOME/carousel/book`. If that variable isn't set, it's `%LOCALAPPDATA%\carousel\book` on Windows, and otherwise `~/.local/state/carousel/book`. Several games may share it.

If the book is unreadable or damaged at the start, the game names it and exits with status 1, and it never overwrites such a file. Move it away to begin a new one. If a save fails, the report says so, and the best is saved with the next round that can be.

## What's proved
- In each beat, either your ring carries you, or you step one ring the way that you're leaning, straight through a gap. An open gap always lets you through, and a lean is good for one step. The gap that you're heading for is the first that your ride comes to.
- Each ring has a speed of its own, and turns against its neighbors. A ring's places divide its circle evenly, and keep their order at every beat.
- You start at the top of the outermost ring, with nobody alongside.
- No level lists a place twice, so nobody can count as two fares.
- Every level has a route from the start that takes every fare before the tune ends, when it's played by the game's own rules. The search for that route can't go on forever.
- A person can copy that route: the key for each of its steps can be pressed up to half a second early, and gives the very same step.
- At the end of each beat, the riders who are alongside and haven't paid do pay. Nobody else does, and nobody pays twice. Nobody on the next ring can slip past between two beats, whether you ride or step. The counts of fares, and of riders still to pay on each ring, are right.
- A round lasts until the tune ends or everyone has paid, and after that neither a beat nor a lean changes it. Only a beat can move you or take a fare.
- The time lost at each crossing is exactly the waits before your steps through it, with any wait that the tune cuts short. A wait begins when you asked for the step, or at your last fare or step if that's earlier, so all the time that you lean for a step that you take is charged, fares or not. Asking again for the same way changes nothing, and any other steering withdraws your asking. No beat is blamed twice. The crossing that's picked as the worst has the largest total, and in a tie it's the one that you waited for first.
- A pause holds the round, and without one each beat plays it on. A restart gives the same level from its start, with nobody paid and no time lost. Apart from choosing one on the book's page, you can only go on to the next tune after a round, and the tunes come in order.
- The old hand only plays after your round, on the same level, and always starts from the beginning, running. A pause holds it, and however it's paused, it keeps to the level's route and ends with every fare. Watching leaves your round and its waits as they were.
- Taking over makes the watched round yours exactly as it stands, with its time, your place, its fares, its waits and any step that's been asked for, and pauses it. It changes nothing if you aren't watching, the watched round has ended or the book is open. From then on each beat is played with your own lean, and two rounds of a level with the same leans have the same steps, fares and end.
- What's kept of any finished round has its fares and its time to spare, and playing it again on the same level gives the same steps, the same fares at the same beats, and the same end.
- Your own round is entered once, on the beat that ends it, under its own fair and tune. If the old hand played any beat of it, the book is only told its fair. No other beat enters anything. Watching, or opening, turning and closing the book, changes neither the game's copy of the book nor your round and its report.
- A round entered in a book becomes the best exactly when it's the first, has more fares, or has as many and more time to spare. No other best changes.
- The bytes that a save makes from a book read back as one with each of that book's bests, or a better one. Getting the book from the file, and those bytes into it, is only tested.
- Opening the book pauses the game at the present fair's page, and choosing a tune there sets it up for the fair shown. The first tune to win at a fair is the first whose best isn't a win.

The proofs stop at the game's state: they don't cover what's drawn, or which key does what. They're also about calls that return, so they don't rule out a panic. An index or a sum that isn't proved safe is checked at run time.

## What's only tested
- Where an hour's gap is, how wide it is, how far a ring carries things in a beat, and how near "alongside" is. The proofs take those as given.
- That a designed level is a good one: it seats its whole crowd, and its tune has the right time to spare. This is tested on generated fairs, and on some that are known to be hard. It isn't certain for every fair, since the designer would leave out a rider if even its longest routes never met them all.
- The picture. It's read back at four sizes and compared with where you, the riders and the gaps really are. The arrows, railings and stripes are checked at one size each. That every unpaid rider can be seen, except under the report's mark, is tested on generated fairs, plays and windows.
- The sidebar and the report, which are compared with the round as it's played.
- The keys. Every printable key, the arrows and Enter are tried before, during and after a round, and while the old hand plays or is paused, while your best plays, just after you take over, and on the book's page.
- The book's file: where it is, that damage is noticed and left alone, and that no saved best is lost to a full or failing disk, a power cut, a kill or other games that save at the same time. The file has a checksum against damage, which wouldn't stop a forger.
- That a best plays again with the waits that it had, so that they're right in your report after you take over.
- That `y` plays the best of the level that you're on, the page's words, totals and turning, and coming back to your last fair.
- That a book of 1,000 full fairs is quick to open, read and save.
- Freedom from panics. The tests play generated fairs, keys and window sizes, and fail at any panic.
- The options, the length of a beat, and the pause in a window that's too small.

## The code
| File in src/ | What it has |
|-|-|
| fair.stet | The rings, railings and gaps, and how things move |
| level.stet | A level, which can only hold riders who can be reached |
| designer.stet | The tunes, and making up a level from a seed |
| round.stet, waits.stet | Playing a level: fares, the end of the tune, and lost time |
| takings.stet, book.stet | What's kept of a round, and the best of them at each level |
| shelf.stet | The book's file |
| app.stet | Pausing, restarting, watching, taking over, entering a round, and going from tune to tune |
| view.stet, picture.stet, sidebar.stet, page.stet | The keys and the screen |
| main.stet | The options and the terminal |
