# Notes

## Open questions
SPEC.md is silent on these. Each says what was decided.

- **What if two guarantees fall due on one roll?** One item can't keep both promises, so that roll makes a draw for each of them. The odds are for its first draw, and list every guarantee that's due.
- **Which rolls count toward a guarantee in a nested table?** Every roll that could have reached its entry, and not only those that happened to enter its table. Otherwise a rare table would make the promise worthless.
- **Where does the chance of an entry go when the player can't have it?** To the other entries of its table, in proportion to their weights. The same goes for an entry that leads to a table with nothing left for the player.

## Rules that must always hold
1. A guaranteed item comes no later than the roll that I was promised, as long as I'm eligible, however deep its table is and whatever else is due.
2. I never get a unique item that I already have, even twice in one call.
3. The odds of my next draw, including getting nothing, add up to exactly one.
4. The odds that I'm shown are the odds that I get.
5. I never get something that's meant for another level, and the path says truly where my drop came from.
6. The same seed, tables and player always give the same drops.
