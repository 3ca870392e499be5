# Notes

## Open questions
There are none.

## Rules that must always hold
1. I only ever step to the next ring, straight through a gap. The rides do all my other traveling.
2. Every ring has a whole number of places, and its riders keep their order forever.
3. I can reach every rider in a level, from the start, before the tune ends.
4. Every rider who passes alongside me pays, and nobody else does. Nobody pays twice or counts as two fares, and when the tune ends, so does the collecting.
5. The report shows the fares that I took, and the crossing where I lost the most time. All the time that I spend leaning for a step that I then take is charged to its crossing, fares or not, and no beat is charged twice.
6. The screen shows things where they are, and going the way that they go. I can see every rider who hasn't paid, except under the report's mark.
7. A pause holds my round. Suspending the game costs me no time either, and nothing moves again until I press a key.
8. A restart gives me the same level with nobody paid.
9. Watching the old hand or my best, or reading the book, changes neither the book nor my round and its report. However I pause the old hand, it takes the same route and every fare.
10. Taking over moves nobody, takes no fare, and neither adds time nor uses any. If I then steer just as the watched round would have, I get its steps, fares and time to spare.
11. Every best is a round that I played myself from start to end, and watching it gives the same steps, fares and time to spare.
12. A saved best is never lost or made worse, even by a crash or a second game, and a book that's unreadable or damaged is never overwritten.
13. When I quit, each best that I've earned is in the book, or I'm told that it couldn't be saved.

## Other rules
These are the rules that neither SPEC.md nor README.md gives. The owner has decided those that are marked *Settled*.

### Moving and fares
- A *beat* is a tenth of a second. A step takes one beat, in which no ride carries me.
- I'm *leaning* from when I ask for a step until I take it or withdraw it. A key is good for one step. Asking again for the same way changes nothing, and Space or the opposite key withdraws the asking. Leaning past the innermost or outermost ring is the same as staying.
- *Settled:* The railings don't turn. They stand on the ground, so a gap stays put and a ride brings me to it.
- *Settled:* A rider is *alongside* when they're level with me, on my ring or on one next to it, within 2.5° to each side. A fare can be handed over a railing, so it needs no gap.
- Places are for riders. I can stand anywhere on a ring, and a rider never blocks a step.

### Levels
- I start at the top of the outermost ring, with nobody alongside.
- A ring's size is the same at every fair. Its speed, its direction and the gaps change with each level.
- *Settled:* One route must reach all of a level's riders together.
- The designer looks for a route of up to a minute that meets the whole crowd. If it finds none, it tries two minutes, and then four. Only then does it leave a rider out.
- A tune lasts as long as the quickest route that the designer found and a person could copy, plus from 30 seconds for the first tune down to 1 for the last. I may find a quicker one.
- I can go on to the next tune whether or not I took every fare. After the sixth comes the first tune of the next fair, and after the highest fair comes fair 0.

### Waits
- A wait begins when I asked for the step, or at my last fare or step (or else the start of the round) if that's earlier. It ends at the step. An asking that I withdrew, paused time and the step's own beat don't count.
- If the tune ends while I'm leaning, that wait is charged to the gap that I was heading for. If I wasn't leaning, or my last fare ended the round before the tune's last beat, nothing is charged.
- *Settled:* A wait goes back to my last fare or step, even if I ask for the step on the tune's last beat.
- Waits are added up for each gap, which is what SPEC.md calls a crossing. If two cost the same, the report names the one that I waited for first.
- After I take over, the waits so far are those that the watched round had. But a best that was saved before there was a `t` doesn't record an asking that was withdrawn and renewed within one beat, so that wait runs from the first asking.

### Pauses
- A pause holds the organ and whatever is playing, whether that's my round, the old hand or my best. Every key works as usual meanwhile, and a steering key ends the pause just as `p` does.
- Closing the book's page leaves the game paused.
- A window that's too small pauses the game, and takes no key but `q`.
- Being stopped by another program is the same as Ctrl-Z, which pauses even where it can't suspend. A step that's been asked for, a report and the book's page all come back as they were.

### Watching and taking over
- Every watching starts from the beginning, and running, and no key steers it. Once it has finished, its closing line stays, whatever `p` does, and it can't be taken over.
- Watching my best shows my leans too, including those that I withdrew.
- When I take over, a step stands only if its gap is already lit. One that my best asked for at 40.0 lights up at 39.9.
- "Your turn." shows until I first let the round go on, even after the book's page, a window that's too small or a suspension. Before the first beat, it replaces the advice on starting.
- *Settled:* It's enough that only the report says that a helped round isn't a best.
- The report says "Helped, so it isn't a best." only where the round would have been one. In every other way a helped round is a finished round: it becomes my last fair, reads the book again and saves any unsaved bests. If the book has lost this level's best by then, `y` does nothing and isn't listed.

### The screen
- The organ makes no sound. Its bar turns red for the last five seconds.
- A rider who has just paid is a `*` for six beats.
- Where two things share a cell, I hide a rider who has paid, and anyone hides a gap, lit or not. Only the report's mark hides whoever stopped in its cell.
- The book's page fills the window. ← and → stop at the lowest and highest of the book's fairs and the present one. Choosing a tune always sets it up afresh, even the one that I'm playing.
- The evening's total adds up the fares of the fair's bests. Once all six are won, it reads like `Evening: 122 fares, 60.0 s to spare`.

### The book
- The report adds "A new best!" if its round became the best, as a first one does. It adds "The book couldn't be saved." whenever the save fails, best or not.
- *Settled:* A game sees another game's bests at its start, and whenever one of its own rounds ends. `b` and `y` don't read the file again.
- *Settled:* If the book is deleted or replaced during a game, the next round is compared with the file as it then stands. The game adds the bests that it has yet to save, and doesn't bring back the ones that were removed.
- A save fails if another game holds the book for more than two seconds, or if the book has become unreadable or damaged. If it can't be read, the round is compared with the book as this game last knew it.
- A best counts as unsaved until one of this game's saves works, even if another game has beaten it.
- *Settled:* If a best that couldn't be saved ties with one that another game has saved since, the saved one stays.
- The try at leaving saves my last fair along with the bests, by the rules of any save. With no unsaved best, leaving writes nothing and says nothing, even if my last fair is unsaved.
- An empty file is a damaged book, but a link to a missing file is an empty book, and the first save makes that file.
- The game makes its usual folder at the first save, but makes no folder for `--book` or for a link's file.
- *Settled:* If the book is a link into a missing folder, Stet's library may print a line of its own before the game's.
- *Settled:* With no home folder and no `--book`, the game plays with an empty book, and every report says that it couldn't be saved. So leaving after any finished round gives that message, and `q` exits with status 1.
- *Settled:* An edited book with a correct checksum is believed.
