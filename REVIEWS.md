# Reviews

## 2027-01-07, at commit 8058924
I found two small bugs. Neither loses a best or gives a wrong score.

### What I tried
- **Taking over, in the built game:** from my best and from the old hand, early and just before the last fare, `t` twice, through the book's page, and then `r`. The ticket's case 2 gave its numbers. A book from before there was a `t` opened, and its best could be taken over, with the same report.
- **2,400 generated rounds,** nearly all taken over from the best so far or from the old hand, with askings that were withdrawn and renewed within a beat. Every best played again with its steps, fares and waits, and no line of a report was cut short at 76 by 22.
- **Every tune of fairs 0 to 999.** Each seated its whole crowd, and the slowest took 0.14 s to design.
- **The book:** four games ending on one book, three of them together; a book cut short or deleted during a round; links to it and to its folder; a missing folder; odd names; and 1,000 full fairs.
- **The rest:** fair 4294967295 and the one after it, options out of range, a held key in windows up to 500 by 140, and piping the game into itself.

### Bugs
**1. The game won't start if the book in its usual place is a link to a file elsewhere.** That's how someone would keep the book in a synced folder.
- Input: play a round, so that there's a book. Then run `mv ~/.local/state/carousel/book ~/book`, `ln -s ~/book ~/.local/state/carousel/book` and `tmp/main`.
- Right answer: it opens the book. README.md only refuses one that's unreadable or damaged, and this is neither: `--book` opens it by the very same path. A link to the whole folder works too.
- What it did: it exited with status 1 and `can't read the book: "…/carousel/book": access is denied`. Before that it printed a paragraph that begins `Limits: denied a read`, and tells the player to edit package.stet. If the link is made during a game, the report says "A new best!" for 7 fares although the linked book has 14, and "The book couldn't be saved."

**2. The closing screen of my best can hide a rider who hasn't paid.** It's rare, at one of about 24,000 plays that I generated in the smallest window.
- Input: in a window of 76 by 22, with no book, run `tmp/main --fair 402 --tune 6`. Press ↑ to start, ↑ at 35.0, 30.0, 20.0 and 15.0, and ↓ at 1.0. At the report, press `y` and let it finish.
- Right answer: six `$`. Rule 12 in NOTES.md lets only the report's mark hide a rider, and otherwise "anyone hides a gap". This screen isn't the report, and its `◆` is the gap that I was heading for.
- What it did: it drew five. The list says `Teacups ↺ 1 to pay`, but the `◆` covers that rider. In this round the report marks the same gap, and hides them too, as the rule allows.

### For the owner to decide
1. **A round that I take over from the old hand never becomes a best,** though the ticket says that it "goes into the book like any other round". At fair 4, tune 6, with a best of 14, I took over at 1.3 and won with all 32. The report said "Helped, so it isn't a best.", and the best stayed at 14. Taking over after only 0.2 s counts as help too, and nothing says so until the report. This is the open question in NOTES.md.
2. **Quitting drops a best that couldn't be saved, even if it could be by then.** With `--book` in a missing folder, the report said "The book couldn't be saved." I made the folder and pressed `q`. The game wrote nothing, said nothing and exited with status 0. README.md only promises to save it with the next round.
3. **A book that's edited, with its checksum redone, is believed,** as README.md warns. I changed a best from 14 fares to 23. The screen then said `Best   23 of 32` above "Your best took 14 fares." It only matters if a book is shared with someone who would cheat.
