# Reviews

## 2027-01-07, at commit 8058924
I found two small bugs. Neither loses a best or gives a wrong score.

### What I tried
- **Taking over, in the built game:** from my best and from the old hand, early and just before the last fare, `t` twice, through the book's page, and then `r`. The ticket's case 2 gave its numbers. A book from before there was a `t` opened, and its best could be taken over, with the same report.
- **2,400 generated rounds,** nearly all taken over from the best so far or from the old hand, with askings that were withdrawn and renewed within a beat. Every best played again with its steps, fares and waits, and no line of a report was cut short at 76 by 22.
- **Every tune of fairs 0 to 999.** Each seated its whole crowd, and the slowest took 0.14 s to design.
- **The book:** four games ending on one book, three of them together; a book cut short or deleted during a round; links to it and to its folder; a missing folder; odd names; and 1,000 full fairs.
- **The rest:** fair 4294967295 and the one after it, options out of range, a held key in windows up to 500 by 140, and piping the game into itself.

### Bugs
**1. The game won't start if the book in its usual place is a link to a file elsewhere.** That's how someone would keep the book in a synced folder.
- Input: play a round, so that there's a book. Then run `mv ~/.local/state/carousel/book ~/book`, `ln -s ~/book ~/.local/state/carousel/book` and `tmp/main`.
- Right answer: it opens the book. README.md only refuses one that's unreadable or damaged, and this is neither: `--book` opens it by the very same path. A link to the whole folder works too.
- What it did: it exited with status 1 and `can't read the book: "…/carousel/book": access is denied`. Before that it printed a paragraph that begins `Limits: denied a read`, and tells the player to edit package.stet. If the link is made during a game, the report says "A new best!" for 7 fares although the linked book has 14, and "The book couldn't be saved."

**2. The closing screen of my best can hide a rider who hasn't paid.** It's rare, at one of about 24,000 plays that I generated in the smallest window.
- Input: in a window of 76 by 22, with no book, run `tmp/main --fair 402 --tune 6`. Press ↑ to start, ↑ at 35.0, 30.0, 20.0 and 15.0, and ↓ at 1.0. At the report, press `y` and let it finish.
- Right answer: six `$`. Rule 12 in NOTES.md lets only the report's mark hide a rider, and otherwise "anyone hides a gap". This screen isn't the report, and its `◆` is the gap that I was heading for.
- What it did: it drew five. The list says `Teacups ↺ 1 to pay`, but the `◆` covers that rider. In this round the report marks the same gap, and hides them too, as the rule allows.

### For the owner to decide
1. **A round that I take over from the old hand never becomes a best,** though the ticket says that it "goes into the book like any other round". At fair 4, tune 6, with a best of 14, I took over at 1.3 and won with all 32. The report said "Helped, so it isn't a best.", and the best stayed at 14. Taking over after only 0.2 s counts as help too, and nothing says so until the report. This is the open question in NOTES.md.
2. **Quitting drops a best that couldn't be saved, even if it could be by then.** With `--book` in a missing folder, the report said "The book couldn't be saved." I made the folder and pressed `q`. The game wrote nothing, said nothing and exited with status 0. README.md only promises to save it with the next round.
3. **A book that's edited, with its checksum redone, is believed,** as README.md warns. I changed a best from 14 fares to 23. The screen then said `Best   23 of 32` above "Your best took 14 fares." It only matters if a book is shared with someone who would cheat.

## 2027-01-07, a second look, at commit 4c78188
I found one small bug, which loses nothing. The code hasn't changed since the review above, so its bugs and questions still stand, and I didn't try them again.

### What I tried
- **Every tune of fairs 1000 to 9999,** which are the rest of the random fairs. All 54,000 seated their whole crowds and had the right time to spare, and none was won by standing still. The slowest took 0.18 s to design.
- **The ticket's cases 1, 4, 5 and 6, and most of 7,** in the built game under tmux, and taking over with 0.1 s left. The cases gave their numbers.
- **A save that's under way:** `q`, `r`, Ctrl-C, SIGTERM, a hangup and a kill while the disk was slow, and a second game that waited too long for its turn. Also a write that failed, a sync that failed, and a book that was damaged and then put back before a helped round ended. No saved best was lost, and each that couldn't be saved went in with the next round.
- **Where the book is:** a home folder that's unset, empty, missing, a link or not UTF-8; an `XDG_STATE_HOME` that's empty, relative or missing; and a `--book` that's a dangling link, a device, a named pipe or a name of 250 letters. The pipe holds the game up before it starts, which I don't count as a bug.
- **The terminal:** Ctrl-Z and `fg`, signals, closing the window, resizing during a round from 1 by 1 to 300 columns or 150 rows, other values of `TERM`, function keys, the mouse, a paste, and bytes that aren't UTF-8. Memory didn't grow in 200 s of waiting.
- **Not tried:** a book or a folder that the player has no permission for, since I ran as root.

### Bugs
**1. On Linux, the game silently uses another book if `LOCALAPPDATA` is set.** Few players will have it set, but a shell under WSL can inherit it from Windows.
- Input: on Linux, with no book and no `XDG_STATE_HOME`, run `tmp/main --fair 4 --tune 6`. Press ↑, let it end with 14 fares, and quit. Then run `LOCALAPPDATA=$PWD/w tmp/main --fair 4 --tune 6`, press Space and let it end.
- Right answer: `Best   14 of 32`, and no new best. README.md says that `LOCALAPPDATA` is used "on Windows, and otherwise `~/.local/state/carousel/book`".
- What it did: it showed `Best   none yet`, called 7 fares "A new best!", and began a second book in `w/carousel`. The first book was unharmed, and came back once the variable was unset. With a value like `C:\Users\a\AppData\Local`, it made a folder of that name in the working folder and kept the book there.

### For the owner to decide
1. **One key at the very end can charge most of the tune to a gap that I never waited at.** At fair 4, tune 6, press Space and nothing else, and the report says "No time was lost waiting at a crossing." Press ↑ at 0.1 as well, and it says "29.9 s at the 5 o'clock gap", though I leaned for 0.1 s. That follows NOTES.md, where a wait goes back to the last fare or step, even if the tune ends before the step.
2. **Coming back from Ctrl-Z doesn't pause the round.** No time is used while the game is suspended, but the organ plays on as soon as `fg` is entered. After the book's page or a window that's too small, it waits for a key.
