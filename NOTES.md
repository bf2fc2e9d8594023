# Notes

## Open questions
None.

## Rules that must always hold
1. A guaranteed item comes no later than the roll that I was promised, as long as I'm eligible, however deep its table is and whatever else is due.
2. I never get a unique item that I already have, even twice in one call.
3. The odds of my next draw, including getting nothing, add up to exactly one.
4. The odds that I'm shown are the odds that I get, for every draw of a kill, and on a guaranteed draw too.
5. I never get something that's meant for another level, and the path says truly where my drop came from.
6. A guarantee never forces a draw before its promised roll. While I'm eligible, I get an item from a guaranteed table by that roll, unless another draw of the roll takes its last item.
7. The same seed, tables and player always give the same drops, in whatever order the tables are listed. A table that the rolled one doesn't lead to makes no difference.
8. A guaranteed draw never gives me nothing, and getting nothing never sets a counter back.
9. A kill adds at most one miss to a counter, however many draws it has.
10. Each open pool gives me exactly its number of draws, unless it has more guarantees to keep than that.
11. If every entry for an item has a substitute, then owning it makes no item but those substitutes likelier on an ordinary draw.
12. An entry never gives me its substitute while I lack its own item.
13. My drops, counters and odds are the same whichever module of the game asks for them.
14. Giving an entry a guarantee never silently drops its promise under another counter.

## Other rules
- A roll of a hoard makes the draws of each pool that's open at the player's level, in the order listed. With none open, it's one draw of nothing, with no pool and an empty path. A hoard may have no pools at all.
- A draw's pool is its position among all of the hoard's pools, open or not. A table's draws have no pool, but it's otherwise rolled as a hoard of one pool of one draw.
- A roll counts toward a guarantee if, as it begins, a roll of any open pool's table would. Any draw of the roll can keep it, even one from a pool whose own table doesn't count toward it.
- Each pool begins with a draw for each guarantee that was due on its own table when the roll began. Those use up the pool's draws, and each gets one even if the pool has too few.
- The odds are for the draw after those that the game passes. They list each due guarantee that the roll hasn't kept, once, pool by pool. One that forces the draw comes first, but an ordinary draw may have some waiting in later pools. The roll "still can" keep one as long as its target has an item left, even if a draw before its turn is sure to take that.
- The odds are refused unless the draws passed are just as a roll would give them, with their pools, paths and guarantees, and that roll has a draw left.
- Every roll that could have reached a guarantee in a nested table counts toward it, and not only those that happened to enter its table.
- The chance of an entry that the player can't have goes to the other entries of its table, in proportion to their weights. The same goes for an entry that leads to a table with no entry left for the player. An entry with a substitute keeps its chance whatever the player owns.
- A draw that's forced through a table, on its way to another guarantee, keeps that table's guarantee. The promise is "this or better".
- A counter goes back to 0 when its target arrives on an eligible roll, by any entry. A roll that isn't eligible leaves it alone, even if it gives the same item.
- A counter that's at or past its promise, as after a patch that shortens one, is due on the next eligible roll. Counters that the tables don't name are passed back unchanged.
- Entries with the same target may share a counter, even across tables. A roll then counts one miss, and the shortest promise that it's eligible for applies.
- Only `guaranteed` refuses a second counter. Assigning to an entry's `guarantee` member replaces or clears it, as it does for any member.
- The tables' order is by the longest chain of tables below each, at any level or weight, longest first, and then by name.
- A guaranteed draw takes one fixed path from its pool's table to its entry, and leaves it to chance which item below that drops. That path enters each table by the first entry that it can, in the tables' order.
- When several guarantees are due in one pool, they go in the reverse of the tables' order, so an inner table's are first. One table's go in the order listed. One that an earlier draw of the roll has kept, or left with no item, gets no draw of its own.
- A guarantee on a table is kept only by a draw that chooses from that table and ends in an item. The same item by a path that avoids the table doesn't keep it. It waits while chance can't lead from there to an item for the player. If an earlier draw of the roll takes the last one, the roll counts as a miss.
- A table that has only `nothing` left for the player keeps its share of an ordinary draw.
- An entry of weight 0 is switched off, along with the guarantees below it, unless it has a guarantee of its own. Then only guarantees send a draw through it, so it never gives its substitute.
- A draw from a table that has no entry left for the player gives nothing, with an empty path.
- Tables that lead back to themselves are refused even if weights or levels would keep a player from going round.
- A substitute may be unique. For a player who has both items, the entry works as a `nothing` entry: an ordinary draw's path may end there, and a guaranteed draw leaves it out.
- A substitute belongs to its entry, so substitutes don't chain. Another entry for the same item may have a different one, or none.
- An entry whose substitute is its own item is refused, since a substitute is another item.
- An entry that gives a substitute doesn't make a roll count toward the substitute's guarantee. Only the entry with that guarantee does.
- A hoard may share its name with an item, but not with a table or another hoard.
- Owned items that aren't unique, or aren't known, are ignored, so long as they're UTF-8.
- A name that isn't UTF-8 is refused ahead of a second guarantee on its entry. That entry isn't in a table yet, so the message names it by its item or table.
- The messages for a name that isn't UTF-8, and for a second guarantee, write a zero byte as `\x00`, since it would end the message.
