# Notes

## Open questions
None.

## Rules that must always hold
1. While I'm eligible, a guaranteed item comes no later than the roll that I was promised, however deep its table is and whatever else is due. So does an item from a guaranteed table, unless another draw of that roll takes its last item.
2. A guarantee never forces a draw before its promised roll, and a draw that it forces never gives me nothing.
3. A kill adds at most one miss to a counter, however many draws it has, and getting nothing never sets a counter back.
4. Giving an entry a guarantee never silently drops its promise under another counter.
5. I never get a unique item that I already have, even twice in one call.
6. An entry never gives me its substitute while I lack its own item. If every entry for an item has a substitute, then owning it makes no item but those substitutes likelier on an ordinary draw.
7. I never get something that's meant for another level, and the path says truly where my drop came from.
8. Each open pool gives me exactly its number of draws, unless it has more guarantees to keep than that.
9. The odds that I'm shown are the odds that I get, for every draw of a kill, and on a guaranteed draw too. With the chance of nothing, they add up to exactly one.
10. The same seed, tables and player always give the same drops, counters and odds, whichever module of the game asks for them, and in whatever order the tables are listed. A table that the rolled one doesn't lead to makes no difference.

## Other rules
These add to README.md, and to GUIDE.md, which it links to.

### Tables and hoards
- An entry of weight 0 that has no guarantee also switches off the guarantees below it. If it has one, only guarantees send a draw through it, so it never gives its substitute.
- A table that has only `nothing` left for the player keeps its share of an ordinary draw.
- Tables that lead back to themselves are refused even if weights or levels would keep a player from going round.
- A hoard may have no pools. It may share its name with an item, but not with a table or another hoard.
- A draw's pool is its position among all of the hoard's pools, open or not.
- A substitute belongs to its entry, so substitutes don't chain. Another entry for the same item may have a different one, or none. If an entry is given two, it keeps the last.

### Counters
- Whether a roll counts toward a guarantee is settled as it begins, and only the entry with that guarantee can make it count. One that gives the same item, even as a substitute, can't. For a hoard, any open pool can make it count, and then a draw from any pool can keep it.
- If a draw from elsewhere takes a guaranteed table's last item, that roll counts as a miss for the table.
- A counter that's at or past its promise, as after a patch that shortens one, is due on the next eligible roll.
- Entries with the same target may share a counter, even across tables. The shortest promise that a roll is eligible for then applies, so misses on an easy kill can earn a hard kill's promise.

### Order
- The tables' order is by the longest chain of tables below each, at any level or weight, longest first, and then by name. A guaranteed draw takes one fixed path from its pool's table to its entry, which enters each table by the first entry that it can, in that order.
- When several guarantees are due in one pool, they go in the reverse of the tables' order, so an inner table's are first. One table's go in the order listed.
- The odds' `due` lists each counter once, pool by pool. One that forces the draw comes first, but an ordinary draw may have some waiting in later pools. A guarantee is listed as long as its target has an item left, even if a draw before its turn is sure to take that.

### Messages
- A name that isn't UTF-8 is refused ahead of a second guarantee on its entry. That entry isn't in a table yet, so both messages name it by its item or table. Those two kinds of message write a zero byte as `\x00`, since it would end the message.
