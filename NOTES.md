# Notes

## Open questions
There are none.

## Rules that must always hold
1. I only ever step to the next ring, straight through a gap. The rides do all my other traveling.
2. Every ring has a whole number of places, and its riders keep their order forever.
3. I can reach every rider in a level, from the start, before the tune ends.
4. Every rider who passes alongside me pays, and nobody else does.
5. Nobody pays twice, or counts as two fares.
6. When the tune ends, so does the collecting.
7. The report shows the fares that I took, and the crossing where I lost the most time.
8. A pause holds my round, watching the old hand leaves it and its report alone, and a restart gives me the same level with nobody paid.
9. The screen shows things where they are, and going the way that they go.
10. However I pause the old hand, it takes the same route and every fare, and leaves my report alone.
11. All the time that I spend leaning for a step that I then take is charged to its crossing, fares or not, and no beat is charged twice.
12. I can see every rider who hasn't paid, except under the report's mark.
13. Every best is a round that I played myself from start to end, and watching it gives the same steps, fares and time to spare.
14. A saved best is never lost or made worse, even by a crash or a second game.
15. Reading the book or watching my best changes neither the book nor my round and its report.
16. A book that's unreadable or damaged is never overwritten.
17. Taking over moves nobody, takes no fare, and neither adds time nor uses any.
18. If I take over and then steer just as the watched round would have, I get its steps, fares and time to spare.
19. When I quit, each best that I've earned is in the book, or I'm told that it couldn't be saved.
20. Suspending the game costs me no time, and nothing moves again until I press a key.

## Other rules
The owner has settled these:
- The railings don't turn. They stand on the ground, so a gap stays put and a ride brings you to it.
- A rider is "alongside" when they're level with you, on your ring or on one next to it, within a reach of 2.5° to each side. A fare can be handed over a railing, so it needs no gap.
- One route must reach all of a level's riders together.
- It's enough that a whole crowd and freedom from panics are tested and not proved, so long as README.md says so.
- If the book is deleted or replaced during a game, the next round is compared with the file as it then stands. The game adds the bests that it has yet to save, and doesn't bring back the ones that were removed.
- If a best that couldn't be saved ties with one that another game has saved since, the saved one stays.
- A game sees another game's bests at its start, and whenever one of its own rounds ends. `b` and `y` don't read the file again.
- With no home folder and no `--book`, the game plays with an empty book, and every report says that it couldn't be saved.
- A round of which the old hand played any beat is a *helped* round. It never becomes a best, and it's enough that the report says so.
- A wait goes back to my last fare or step, even if I ask for the step on the tune's last beat.
- An edited book with a correct checksum is believed.

The rest:
- A beat is a tenth of a second. A step takes one beat, in which no ride carries you.
- Places are for riders. The collector can stand anywhere on a ring, and a rider never blocks a step.
- The collector starts at the top of the outermost ring, with nobody alongside.
- A round starts paused. Any steering key starts it, or ends a pause.
- A key is good for one step, and a later key replaces it. Leaning past the innermost or outermost ring is the same as staying.
- A ring's size is the same at every fair. Its speed, its direction and the gaps change with each level.
- A tune lasts as long as the quickest route that the designer found and a person could copy, plus from 30 seconds for the first tune down to 1 for the last. The player may find a quicker one.
- The designer looks for a route of up to a minute that meets the whole crowd. If it finds none, it tries two minutes, and then four. Only then does it leave a rider out.
- The organ's bar turns red for the last five seconds.
- A rider who has just paid is a `*` for six beats.
- The last fare ends a round early, and a lean that's still pending then costs nothing. But a last fare on the tune's very last beat doesn't end it early, so that lean is charged.
- A wait ends at the step. It begins when you asked for that step, or at your last fare or step (or else the start of the round) if that's earlier. Paused time and the step's own beat never count. Waits are added up for each gap, and a gap is what SPEC.md calls a crossing.
- Asking again for the way that you're already leaning changes nothing. Space or the opposite key withdraws your asking, and it no longer counts.
- If the tune ends while you're leaning, that wait is charged by the same rule, to the gap that you were heading for. If you weren't, it's charged to none.
- If two crossings cost the same, the report names the one that you waited for first.
- You can go on to the next tune whether or not you took every fare. After the sixth comes the first tune of the next fair.
- Where two things share a cell, the collector hides a rider who has paid, and anyone hides a gap, lit or not. Only the report's mark hides whoever stopped in its cell.
- While you watch, `p` holds the old hand, or your best, and the organ. Another `p` or any steering key lets it go on, and no key steers it. `t`, `v`, `y`, `b`, `r`, `n` and `q` work during the pause.
- Every watching starts from the beginning, and running. Once it has finished, its closing line stays, whatever `p` does.
- A window that's too small pauses whatever is playing, and takes no key but `q`.
- A step that's been asked for outlasts a suspension, and a report, the book's page or "Your turn." comes back as it was. Being stopped by another program is the same as Ctrl-Z, which pauses even where it can't suspend.
- The organ makes no sound.

The book:
- The report adds "A new best!" if its round became the best, as a first one does. It adds "The book couldn't be saved." whenever the save fails, best or not.
- A save fails if another game holds the book for more than two seconds, or if the book has become unreadable or damaged. If it can't be read, the round is compared with the book as this game last knew it.
- The try at leaving saves my last fair along with the bests, by the rules of any save. With no unsaved best, leaving writes nothing and says nothing, even if my last fair is unsaved. A best counts as unsaved until one of this game's saves works, even if another game has beaten it.
- An empty file is a damaged book. The game makes its usual folder at the first save, but makes no folder for `--book`.
- Only Windows looks at `LOCALAPPDATA`. A book that was begun there on another system is neither moved nor merged, and `--book` opens it.
- A link to a missing file is an empty book. The first save makes that file, but no folder for it.
- Watching your best shows your leans too, including those that you withdrew.
- The page fills the window. ← and → stop at the lowest and highest of the book's fairs and the present one. Closing it leaves the game paused.
- Choosing a tune on the page always sets it up afresh, even the one that you're playing.
- The evening's total adds up the fares of the fair's bests. Once all six are won, it reads like `Evening: 122 fares, 60.0 s to spare`.

Taking over:
- A step stands only if its gap is already lit. One that my best asked for at 40.0 lights up at 39.9.
- "Your turn." outlasts the book's page and a window that's too small. Before the first beat, it replaces the advice on starting.
- The waits from before I took over are those that the watched round had. But a best that was saved before there was a `t` doesn't record an asking that was withdrawn and renewed within one beat, so that wait runs from the first asking.
- Where a helped round would have been a best, its report says "Helped, so it isn't a best." In every other way it's a finished round: it becomes my last fair, reads the book again and saves any unsaved bests.
- If the book has lost this level's best by the end of a helped round, `y` does nothing and isn't listed.
