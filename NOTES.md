# Notes

## Open questions
SPEC.md is silent on these, so each is a decision that the owner may want to change.

- **Do the railings turn?** No. They stand on the ground, so a gap stays put and a ride brings you to it.
- **Who is "alongside"?** A rider who is level with you, on your ring or on one next to it. A fare can be handed over a railing, so it needs no gap.
- **What time is "lost waiting"?** The time before a step in which you took no fare: from your last fare or step until this one. It's added up for each gap, and a gap is what SPEC.md calls a crossing. Pressing the key late doesn't hide a wait.
- **Must the riders be reachable one at a time, or all together?** All together, which is the stronger reading. Each level has a route that takes every fare.

## Rules that must always hold
1. I only ever step to the next ring, straight through a gap. The rides do all my other traveling.
2. Every ring has a whole number of places, and its riders keep their order forever.
3. I can reach every rider in a level, from the start, before the tune ends.
4. Every rider who passes alongside me pays, and nobody else does.
5. Nobody pays twice.
6. When the tune ends, so does the collecting.
7. The report shows the fares that I took, and the crossing where I lost the most time.
