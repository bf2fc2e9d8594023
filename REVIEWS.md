# Reviews

## 2027-01-07, after substitutes (d965338)
**No bug found.**

### What was tried
All of it went through loot.hpp and a release build, from callers that aren't committed.
- **A separate model,** written from README.md and NOTES.md, on 73,000 random games: 1.7 million draws, with 97,000 forced and 280,000 at an entry whose substitute was in use. Every draw, counter, `due` list and odds agreed, and so did each acceptance or refusal of an altered draw. The games had unique and mutual substitutes, shared counters, ties, weights of 0, numbers at the ends of their types, and odd names (empty, with a NUL, an emoji, or shared by an item and a table).
- **The build from before substitutes** gave the same answers on 3,800 games that have none.
- **Large odds.** Fractions of up to 4,900 digits, and their `double`s down to underflow, matched Python's. The slowest was 4 s, for 3,000 tables of 30 to 60 entries that share their items and inner tables. A roll with 20,000 guarantees due took 0.5 s.
- **The host.** Eight threads on one `Loot`, 20,000 short-lived threads, 100,000 reloads, 600,000 refused calls, a global `Loot`, small stacks, another rounding mode, seeds that differ only in high bits, and README.md's examples. Memory didn't grow from call to call. One call of 2 million rolls peaks at 1.8 GB.

### For the owner to decide
Each of these follows README.md or NOTES.md, but could surprise a designer or a player. The worst is first.
1. **A unique substitute brings back the ticket's problem, if the table is guaranteed.** Take the ticket's dragon, guarantee its legend table within 20, and let a unique Title be the substitute for the Crown and the Sunblade. For a player with those three, the guaranteed draw is Mount 1/1, and 2,000 of 2,000 players had the Mount within 20 kills. With the shard it's 1/21, and 90 did. This belongs with the open question in NOTES.md. Should loading refuse a unique substitute?
2. **A table's name can decide whether an item drops.** The rolled table has gold (10^9), a table `a` (1) and a table `m` (1, within 5). Both lead to a table of a gem (1, within 5), and `m` also has a ruby (10^9). 100 rolls give 20 gems and 20 rubies. Rename `a` to `z`, and they give 20 gems and no ruby, since the gem's forced path now goes through `m` and keeps its guarantee. Should a name break that tie?
3. **An inner guarantee can shut out a table's other items,** and **an item among blanks gains on a guaranteed draw.** Both of README.md's examples are as it says: 200 gems and no ruby in 1,000 rolls, and a crown for every 3 rubies where there was one for every 30.
4. **A guarantee that can never be kept loads without a word.** A vault guaranteed within 3 gave nothing in 49 rolls, and its counter never began, both when it was empty and when its only item had weight 0 and a guarantee of its own, within 50.
5. **A shared counter lets easy kills earn a hard kill's promise.** With the Crown within 1,000 on a rat and within 10 on a boss, under one counter, nine rats make the first boss give it.
6. **A substitute keeps a guarantee on itself only if the roll counts toward that guarantee.** With "ruby" at 4 of 5 on another table, a ruby given in place of the Crown leaves it at 4. Any other drop does the same, but the ticket doesn't mention this limit.
7. **A misspelled owned item is ignored.** A player who owns "crown" gets the unique "Crown" again, so renaming an item without changing saved games gives second copies.
