# Loot with bad luck protection
A library that rolls nested loot tables, and hoards of several draws from them, for a game in C++, with unique items, substitutes for them and guaranteed drops, and works out the exact odds of a player's next draw. It keeps nothing about players. You pass a seed, a level, an inventory and the counters, and get back the drops, the path to each, and the counters to save.

## Build it
The rules are written in Stet, and cpp/loot.hpp is the C++17 interface. This builds the library and plays the demo:
```sh
stet release loot.stet --lib c -o out
(cd out && cc -O2 -fPIC -c loot_rt.c loot_try.c)
c++ -std=c++17 -O2 -Icpp -Iout cpp/demo.cpp cpp/loot.cpp out/loot_rt.o out/loot_try.o out/libloot.a -pthread -o out/demo
out/demo
```
Put your own files in place of cpp/demo.cpp. `sh test/hosts.sh` and `sh test/modules.sh` run the C++ tests.

### Plugins
A game and its plugins may each link their own copy of the library, built from the same sources. For a plugin, add `-fPIC -shared` to the `c++` line. They may pass a `Loot` either way, and a call gives the same answer or the same refusal whichever of them makes it.

**A `Loot` lasts only while the module that made it is loaded,** since it runs that module's code. So the game's tables stay good when a plugin is unloaded, but a plugin's don't. Before you unload a plugin, destroy or replace every copy of a `Loot` that it made. Afterward, even destroying one can crash the game.

## Use it
```cpp
#include <iostream>
#include "loot.hpp"

int main() {
  using loot::item, loot::nothing, loot::table;
  loot::Loot dungeon(
      {{"gold"}, {"ruby"}, {"Sunblade", /* is_unique */ true}},
      {{"dragon", {item("gold", 7), table("rare", 1).from_level(10), nothing(2)}},
       {"rare", {item("ruby", 4), item("Sunblade", 1).guaranteed("sunblade", 30)}}});

  loot::Player hero{/* level */ 12};
  for (const auto &[name, chance] : dungeon.next_odds("dragon", hero).outcomes) {
    // gold 7/10, ruby 2/25, Sunblade 1/50, nothing 1/5
    std::cout << name.value_or("nothing") << " " << chance.numerator << "/" << chance.denominator << "\n";
  }

  hero.counters["sunblade"] = 29;  // From a saved game: 29 misses, so this roll is the promised one.
  loot::Haul haul = dungeon.roll("dragon", hero, /* a new seed each time */ 2027);
  hero.counters = haul.counters;
  for (const loot::Draw &draw : haul.rolls[0]) {
    if (draw.item) hero.owned.insert(*draw.item);
    for (const loot::Step &step : draw.path) std::cout << step.table << " > ";
    std::cout << draw.item.value_or("nothing") << "\n";  // dragon > rare > Sunblade
  }
}
```
- **A draw** goes down through the tables by weight, and ends in one item or in nothing. It leaves out entries for other levels, unique items that the player has (unless the entry has a substitute), and tables with no entry left. A weight of 0 switches an entry off, unless it has a guarantee.
- **A roll** of a table is one draw. If guarantees are due, it's a draw for each of them instead. A fourth argument makes several rolls in one call.
- **A guarantee** names its counter and its promised roll. A roll counts if the player is *eligible*: entries for their level lead from the rolled table to this one, and it isn't for a unique item that they have. On an entry that leads to a table, it promises an item from that table, and counts only while chance could lead from there to an item for the player. A draw that enters the table and ends in nothing is a miss.
- **An entry has one guarantee.** Calling `guaranteed` again with the same counter replaces the promise, as when you shorten one for an event. With another counter, that call throws. For both promises, use a second entry of weight 0, as in `item("Crown", 1).guaranteed("a", 5), item("Crown", 0).guaranteed("b", 50)`. Assigning to an entry's `guarantee` member replaces or clears it, and never throws.
- **A guaranteed draw** always gives an item. In the guaranteed table, and in each table that it comes to below that, it leaves out `nothing` entries and tables that have no item for the player. The other entries of that table share the chance in proportion to their weights.
- **An item among blanks in an inner table becomes likelier on a guaranteed draw** than its neighbors outside. Take a rare table of a ruby (3), a legend table (1) and nothing (4), where the legend table is a crown (1) and nothing (9). An ordinary draw gives one crown for every 30 rubies, and a guaranteed draw one for every 3.
- **A shorter guarantee inside a table can crowd out the table's other items.** A draw that's forced through a table keeps that table's guarantee too, since the promise is "this or better". Take a vault of weight 0 that's guaranteed within 10 rolls, with a ruby of weight 99 and a gem of weight 1 that's guaranteed within 5. In 1,000 rolls it gives 200 gems and no ruby.
- **Renaming a table can change the drops,** since its name can decide a guaranteed draw's path. Where tables with equally long chains below them lead to one guarantee, the draw goes through the one whose name sorts first, and keeps any guarantee on that table too. Take a boss of gold (10^9), a table `a` (1) and a table `m` (1, within 5). Both lead to a table of a gem (1, within 5), and `m` also has a ruby (10^9). 100 rolls give 20 gems and 20 rubies. Rename `a` to `z`, and they give 20 gems and no ruby.
- **Owned names must match exactly,** byte for byte, and one that matches no item is ignored. A player who owns "crown" gets the "Crown" again. So if you rename a unique item, rename it in saved games too.
- **Odds** are for one draw, which is the first of the next roll unless you pass earlier ones. They're fractions in lowest terms, given as digits because they outgrow 64 bits, with the nearest `double` beside each.
- **Mistakes** throw `std::invalid_argument`, with a message for the designer: an unknown or repeated name, tables that lead back to themselves, an empty range of levels, a weight, promise, level limit or count of rolls that isn't a whole number in its type's range, a guarantee on `nothing` or within 0 rolls, one counter for two different targets, two counters on one entry, a substitute that's the entry's own item or is on an entry that isn't for a unique item, a pool with fewer than 1 or more than 1,000 draws, or an entry or pool that leads to a hoard. No other guarantee is refused. One on a table that has no item to give loads and waits, even if the table has only `nothing`, or no entries at all.
- **Names are UTF-8,** and any other throws `std::runtime_error`, even among a player's owned items or counters. The message says what the name was given as and shows its bad bytes, as in `an owned item isn't UTF-8: '\xE9p\xE9e'`. For an entry, a pool or an earlier draw, it also says which.

### Substitutes
An entry for a unique item may name another item, which it gives instead while the player owns its own. It keeps its weight and its levels, so the rest of its table gets no likelier on an ordinary draw.
```cpp
using loot::item;
loot::Loot realm(
    {{"shard"}, {"Crown", true}, {"Mount", true}},
    {{"legend", {item("Crown", 20).with_substitute("shard").guaranteed("crown", 50), item("Mount", 1)}}});

loot::Odds before = realm.next_odds("legend", {10});            // Crown 20/21, Mount 1/21
loot::Odds after = realm.next_odds("legend", {10, {"Crown"}});  // shard 20/21, Mount 1/21
```
- **It begins with the draw after the item drops,** even in the same kill. The draw's item is the substitute, and its path ends at that entry. The odds list it once, adding up all the ways to get it.
- **It's a drop like any other.** It keeps a guarantee on a table that the draw chose from, and one on the substitute itself, if the roll counts toward those. A table that can give it still has an item left.
- **The entry's own guarantee is only for its own item.** It never forces the substitute, and its counter stands still once the item is owned.
- **A substitute may be unique too.** For a player who has both items, the entry keeps its weight and works as a `nothing` entry. So a guaranteed draw leaves it out, and the rest of its table does get likelier there, or even certain.

### Hoards
A hoard gives several draws for one kill, which still counts as one roll. Hoards load after the tables, and are rolled by name in the same way.
```cpp
using loot::item, loot::nothing, loot::pool;
loot::Loot realm(
    {{"gold"}, {"potion"}, {"Crown", true}},
    {{"purse", {item("gold", 1)}},
     {"treasure", {item("potion", 8), item("Crown", 1).guaranteed("crown", 50), nothing(1)}}},
    {{"dragon", {pool("purse", 1), pool("treasure", 3).from_level(10)}}});

// A chest shows each draw's odds before it reveals the draw. Update the hero only afterward.
loot::Player hero{12};
loot::Haul haul = realm.roll("dragon", hero, 2027);
std::vector<loot::Draw> revealed;
for (const loot::Draw &draw : haul.rolls[0]) {
  loot::Odds odds = realm.next_odds("dragon", hero, revealed);
  std::cout << "pool " << *odds.pool << ": " << odds.outcomes.size() << " outcomes\n";
  revealed.push_back(draw);
}
```
- **A roll** makes the draws of each pool that's open at the player's level, in order. A draw's `pool` is that pool's position, from 0. It's empty for a table's draws, and for the one draw of nothing that a hoard gives when no pool is open.
- **A kill adds one miss at most** to a counter, and any of its draws can keep a guarantee. Tables and hoards share their counters.
- **Each pool begins with the guarantees that are due on its table,** but for those that an earlier draw has kept or left with no item. They use up its draws, and each gets one even if the pool has too few.
- **The odds of a later draw** take the draws so far, just as `roll` gave them, and the player as they were before the roll. That works for a table's guaranteed draws too. They give the draw's `pool` and `guarantee`, and `due` lists the due guarantees that the roll hasn't yet kept and still can. If no roll could begin with those draws and then make another, the call throws `std::invalid_argument`.

A structured binding of a `Draw` takes `[item, path, guarantee]`, one of `Odds` takes `[outcomes, due]`, and one of an `Entry` takes all but `substitute`. Read their other members by name.

### Costs
Threads may share a `Loot`. Leave 1 MB of stack for a call of `next_odds`. A call of one roll on 10 tables takes about 5 µs, and the odds of 20,000 items in 2,000 tables take about 70 ms. Each draw may take a pass over all that the rolled table leads to. So one roll on which 2,000 unique items fall due takes about 60 ms, and one with 20,000 takes seconds. Each open pool takes about the time and memory of a roll of its table, and the odds go over the earlier draws again on every call. A kill of 100,000 draws on those 2,000 tables takes about half a second, and so do the odds of its last draw.

**The odds can take seconds** in these two cases, which were timed on a release build:
- **Many tables with large weights lead to the same items.** The fractions are exact, so each table with a different total weight can add digits to the chance of every item below it. For a table of 5,000 monsters that share four tables, with 5,000 items in all and weights up to a million, one call took 5 s, and gave fractions of 15,000 digits. With weights up to 100 it took 50 ms, and for one of the monsters 8 ms.
- **You show each draw's odds for a long kill.** Each call works out all of the odds anew. It also goes over the earlier draws again, with a pass over the tables for each unique item among them, so the total grows with the square of the number of draws. Those passes get longer as the player owns more. For a kill of 1,000 draws among 5,000 unique items in 250 tables, the calls took 9 s in all for a player who owned none, and 73 s for one who owned 3,000. The rolls themselves took under 0.2 s.

NOTES.md has the finer rules.

## What's proved
These hold for any tables and hoards that load, any player and any seed. *Eligible* is as defined under "Use it", and an *ordinary* draw is one that no guarantee forces.
- **A guaranteed item is never late.** For an eligible player it drops no later than its promised roll, however deep it is and whatever else is due. That holds within a call, and across a game of single rolls that passes the counters on, whatever is rolled in between.
- **A guarantee on a table is kept.** An eligible player gets an item from that table no later than the promised roll, unless another draw of that roll takes the last item in it. Across a game, that's proved for a table with an item that the player can't use up.
- **A guaranteed draw never gives nothing,** wherever it comes in its roll. Its odds don't list nothing either.
- **Getting nothing never sets a counter back.** A table's counter only goes back to 0 when a draw chooses from that table and ends in an item.
- **No guarantee comes early.** A draw is only forced by a guarantee that's due on its own pool's table, and that its roll hasn't yet kept. With none due, every draw is ordinary.
- **A kill adds at most one miss to a counter,** however many draws it has. An eligible roll resets the counter if any draw brings its target, and otherwise adds one miss, up to 2^32 - 1. No other counter changes.
- **Each open pool gives exactly its number of draws,** unless it needs more guaranteed draws than that, and then it gives just those. The pools go in order, and each one's guaranteed draws come first. There are no other draws, except one draw of nothing if no pool is open. A table is one pool of one draw.
- **A unique item never drops for a player who has it,** nor twice in one call.
- **An entry never gives its substitute while the player lacks its own item.** Once they have that, even from the draw before, a draw that ends at the entry gives the substitute, or nothing if that's unique and they have it too.
- **On an ordinary draw, substitutes leave other items' chances alone.** If every entry for the Crown has a substitute, then owning the Crown changes only its own chance and its substitutes'. Every other item's chance from that table or pool stays exactly the same. This doesn't cover guaranteed draws, where a unique substitute can make other items likelier.
- **A path is true, and keeps to the player's level.** It leads from the rolled table, or the pool's, to the drop, by entries that are in use at that level, and through the guarantee that the draw names. It's only empty if that table has nothing left for the player, or no pool is open.
- **The odds that you're shown are the odds of the next draw, for every draw of a kill.** They list just the outcomes that can happen, each with the exact chance that the weights give it for this player. The draw goes by the same weights, and has the pool and the guarantee that the odds named. `due` lists just the due guarantees that aren't yet kept and have an item left.
- **The odds are never refused partway through a real kill.** For a table or hoard that exists, they're refused only if the draws that you pass break the rules of a roll, or already make a whole roll. Those are always refused.
- **The odds add up to exactly one,** counting the chance of nothing.

The claims are on `roll` and `next_odds` in loot.stet, and spec/standings.stet has the rules of a roll that they refer to. Those about several calls, or two players' odds, are in proved.stet.

### Where the proofs stop
- They cover the calls that return. Indexes and sums are checked at run time, and so are two answers from Stet's own libraries that the proofs rely on: the order of the tables, on loading, and that a common divisor leaves no remainder, on every call for odds. If such a check failed, the call would throw.
- The odds suppose that the random numbers are even and independent, and that each call has a new seed. That isn't proved.
- That the draws follow their odds is proved for a call's first roll. For its later rolls that's only tested, though the other rules are proved for them too.
- They end at the Stet functions. None of the C++ is proved, nor the digits and the `double` that it gets for a fraction.

## What's only tested
- **The generator.** Statistical tests compare draws with their odds, at tiny weights and at those that add up to more than 32 bits. Examples check a seed's drops against a separate implementation.
- **That a call's later rolls get new random numbers,** and so follow their odds. The model below checks each of their draws.
- **That the order in which tables are listed makes no difference,** and nor does a table that the rolled one doesn't lead to.
- **Some finer rules:**
  - Fractions are in lowest terms.
  - The order of the outcomes, and of `due` after the guarantee that forces the draw.
  - The order of the tables, which decides between two tables' guarantees, and between two paths to one guarantee.
  - A hoard of one draw gives its table's drops.
  - A path names the right one of two entries that give the same thing.
- **That a game and its plugin get the same answers** from each other's tables, on random games. That's tried with GCC on Linux, with the plugin's symbols hidden and not, and after the plugin has been unloaded.
- **What loading accepts and refuses,** and its messages.
- **The message for a name that isn't UTF-8,** in each place where a name is given.
- **That a second guarantee on an entry never drops a promise under another counter,** on entries that are built in random ways.
- **The C++ code.** Weights, levels, promises, counters and seeds are tried at both ends of their types and around each power of two, and counts of rolls and positions of entries past 16 bits. Other tests use numbers that don't fit, odd names, several threads and very large tables.

A plain model that follows every path is also compared with the library on random games with hoards and substitutes, and so are the odds before every draw. It shares no code with the claims, so it can catch a slip in how they state a rule.
