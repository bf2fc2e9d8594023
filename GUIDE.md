# Guide
README.md shows how to build the library and make a roll. This page is for later, when you design a game's tables or ship it. NOTES.md has the finer rules.

## Draws and odds
- **A draw** goes down through the tables by weight, and ends in one item or in nothing. It leaves out entries for other levels, unique items that the player has (unless the entry has a substitute), and tables with no entry left. Their chance goes to the table's other entries, in proportion to their weights, and if there are none, the draw gives nothing. A weight of 0 switches an entry off, unless it has a guarantee. Owning an item that isn't unique changes nothing.
- **A roll** of a table is one draw. If guarantees are due, it's a draw for each of them instead. A fourth argument makes several rolls in one call.
- **Odds** are for one draw, which is the first of the next roll unless you pass earlier ones. They're fractions in lowest terms, given as digits because they outgrow 64 bits, with the nearest `double` beside each.

## Guarantees
- **A guarantee** names its counter and its promised roll. A roll counts if the player is *eligible*: entries for their level lead from the rolled table to this one, and it isn't for a unique item that they have. On an entry that leads to a table, it promises an item from that table, and counts only while chance could lead from there to an item for the player. A draw that enters the table and ends in nothing is a miss.
- **A guaranteed draw** always gives an item. In the guaranteed table, and in each table that it comes to below that, it leaves out `nothing` entries and tables that have no item for the player. The other entries of that table share the chance in proportion to their weights.
- **An entry has one guarantee.** Calling `guaranteed` again with the same counter replaces the promise, as when you shorten one for an event. With another counter, that call throws. For both promises, use a second entry of weight 0, as in `item("Crown", 1).guaranteed("a", 5), item("Crown", 0).guaranteed("b", 50)`. Assigning to an entry's `guarantee` member replaces or clears it, and never throws.

## Substitutes
An entry for a unique item may name another item, which it gives instead while the player owns its own. It keeps its weight and its levels, so the rest of its table gets no likelier on an ordinary draw.
```cpp
using loot::item;
loot::Loot realm(
    {{"shard"}, {"Crown", true}, {"Mount", true}},
    {{"legend", {item("Crown", 20).with_substitute("shard").guaranteed("crown", 50), item("Mount", 1)}}});

loot::Odds before = realm.next_odds("legend", {10});            // Crown 20/21, Mount 1/21
loot::Odds after = realm.next_odds("legend", {10, {"Crown"}});  // shard 20/21, Mount 1/21
```
- **It begins with the draw after the item drops,** even in the same kill. The draw's item is the substitute, and its path ends at that entry. The odds list it once, adding up all the ways to get it.
- **It's a drop like any other.** It keeps a guarantee on a table that the draw chose from, and one on the substitute itself, if the roll counts toward those. A table that can give it still has an item left.
- **The entry's own guarantee is only for its own item.** It never forces the substitute, and its counter stands still once the item is owned.
- **A substitute may be unique too.** For a player who has both items, the entry keeps its weight and works as a `nothing` entry. So a guaranteed draw leaves it out, and the rest of its table does get likelier there, or even certain.

## Hoards
A hoard gives several draws for one kill, which still counts as one roll. Hoards load after the tables, and are rolled by name in the same way.
```cpp
using loot::item, loot::nothing, loot::pool;
loot::Loot realm(
    {{"gold"}, {"potion"}, {"Crown", true}},
    {{"purse", {item("gold", 1)}},
     {"treasure", {item("potion", 8), item("Crown", 1).guaranteed("crown", 50), nothing(1)}}},
    {{"dragon", {pool("purse", 1), pool("treasure", 3).from_level(10)}}});

// A chest shows each draw's odds before it reveals the draw. Update the hero only afterward.
loot::Player hero{12};
loot::Haul haul = realm.roll("dragon", hero, 2027);
std::vector<loot::Draw> revealed;
for (const loot::Draw &draw : haul.rolls[0]) {
  loot::Odds odds = realm.next_odds("dragon", hero, revealed);
  std::cout << "pool " << *odds.pool << ": " << odds.outcomes.size() << " outcomes\n";
  revealed.push_back(draw);
}
```
- **A roll** makes the draws of each pool that's open at the player's level, in order. A draw's `pool` is that pool's position, from 0. It's empty for a table's draws, and for the one draw of nothing that a hoard gives when no pool is open.
- **A kill adds one miss at most** to a counter, and any of its draws can keep a guarantee. Tables and hoards share their counters.
- **Each pool begins with the guarantees that are due on its table,** but for those that an earlier draw has kept or left with no item. They use up its draws, and each gets one even if the pool has too few.
- **The odds of a later draw** take the draws so far, just as `roll` gave them, and the player as they were before the roll. That works for a table's guaranteed draws too. They give the draw's `pool` and `guarantee`, and `due` lists the due guarantees that the roll hasn't yet kept and still can. If no roll could begin with those draws and then make another, the call throws `std::invalid_argument`.

## Warnings for designers
These all follow from the rules, but may not be what you meant.

**An item among blanks in an inner table becomes likelier on a guaranteed draw** than its neighbors outside. Take a rare table of a ruby (3), a legend table (1) and nothing (4), where the legend table is a crown (1) and nothing (9). An ordinary draw gives one crown for every 30 rubies, and a guaranteed draw one for every 3.

**A shorter guarantee inside a table can crowd out the table's other items.** A draw that's forced through a table keeps that table's guarantee too, since the promise is "this or better". Take a vault of weight 0 that's guaranteed within 10 rolls, with a ruby of weight 99 and a gem of weight 1 that's guaranteed within 5. In 1,000 rolls it gives 200 gems and no ruby.

**Renaming a table can change the drops,** since its name can decide a guaranteed draw's path. Where tables with equally long chains below them lead to one guarantee, the draw goes through the one whose name sorts first, and keeps any guarantee on that table too. Take a boss of gold (10^9), a table `a` (1) and a table `m` (1, within 5). Both lead to a table of a gem (1, within 5), and `m` also has a ruby (10^9). 100 rolls give 20 gems and 20 rubies. Rename `a` to `z`, and they give 20 gems and no ruby.

**Owned names must match exactly,** byte for byte, and one that matches no item is ignored. A player who owns "crown" gets the "Crown" again. So if you rename a unique item, rename it in saved games too.

**A guarantee on a table that has no item to give loads and waits,** even if the table has only `nothing`, or no entries at all.

## Mistakes
These throw `std::invalid_argument`, with a message for the designer. No other guarantee is refused.
- A name is unknown or repeated.
- Tables lead back to themselves, or an entry or a pool leads to a hoard.
- A range of levels is empty.
- A weight, a promise, a level limit or a count of rolls isn't a whole number in its type's range.
- A guarantee is on `nothing`, or within 0 rolls.
- One counter has two different targets, or one entry has two counters.
- A substitute is its entry's own item, or is on an entry that isn't for a unique item.
- A pool has fewer than 1 or more than 1,000 draws.

**Names are UTF-8,** and any other throws `std::runtime_error`, even among a player's owned items or counters. The message says what the name was given as and shows its bad bytes, as in `an owned item isn't UTF-8: '\xE9p\xE9e'`. For an entry, a pool or an earlier draw, it also says which.

## Costs
A call of one roll on 10 tables takes about 5 µs, and the odds of 20,000 items in 2,000 tables take about 70 ms. Each draw may take a pass over all that the rolled table leads to. So one roll on which 2,000 unique items fall due takes about 60 ms, and one with 20,000 takes seconds. Each open pool takes about the time and memory of a roll of its table, and the odds go over the earlier draws again on every call. A kill of 100,000 draws on those 2,000 tables takes about half a second, and so do the odds of its last draw.

**The odds can take seconds** in these two cases, which were timed on a release build:
- **Many tables with large weights lead to the same items.** The fractions are exact, so each table with a different total weight can add digits to the chance of every item below it. For a table of 5,000 monsters that share four tables, with 5,000 items in all and weights up to a million, one call took 5 s, and gave fractions of 15,000 digits. With weights up to 100 it took 50 ms, and for one of the monsters 8 ms.
- **You show each draw's odds for a long kill.** Each call works out all of the odds anew. It also goes over the earlier draws again, with a pass over the tables for each unique item among them, so the total grows with the square of the number of draws. Those passes get longer as the player owns more. For a kill of 1,000 draws among 5,000 unique items in 250 tables, the calls took 9 s in all for a player who owned none, and 73 s for one who owned 3,000. The rolls themselves took under 0.2 s.

## In a C++ program
Threads may share a `Loot`. Leave 1 MB of stack for a call of `next_odds`.

A structured binding of a `Draw` takes `[item, path, guarantee]`, one of `Odds` takes `[outcomes, due]`, and one of an `Entry` takes all but `substitute`. Read their other members by name.

### Plugins
A game and its plugins may each link their own copy of the library, built from the same sources. For a plugin, add `-fPIC -shared` to README.md's `c++` line. They may pass a `Loot` either way, and a call gives the same answer or the same refusal whichever of them makes it.

**A `Loot` lasts only while the module that made it is loaded,** since it runs that module's code. So the game's tables stay good when a plugin is unloaded, but a plugin's don't. Before you unload a plugin, destroy or replace every copy of a `Loot` that it made. Afterward, even destroying one can crash the game.
