# Loot with bad luck protection
This library decides what a kill drops, in a game that's written in C++. Designers describe treasure as weighted tables that lead to other tables. An item can depend on the player's level, drop only once, or become certain after a run of misses. The library also works out the exact odds of a player's next draw.

It keeps nothing about players. You pass a seed, a level, an inventory and some counters of misses. You get back the drops, the path to each, and the counters to save.

## Build it
The library is written in Stet, and cpp/loot.hpp is its C++17 interface. These commands build it and play the demo:
```sh
stet release loot.stet --lib c -o out
(cd out && cc -O2 -fPIC -c loot_rt.c loot_try.c)
c++ -std=c++17 -O2 -Icpp -Iout cpp/demo.cpp cpp/loot.cpp out/loot_rt.o out/loot_try.o out/libloot.a -pthread -o out/demo
out/demo
```

## Make a roll
Save this as game.cpp, and build it in place of cpp/demo.cpp.
```cpp
#include <iostream>
#include "loot.hpp"

int main() {
  using loot::item, loot::nothing, loot::table;

  // First the items, and then the tables. Each entry's number is its weight.
  loot::Loot dungeon(
      {{"gold"}, {"ruby"}, {"Sunblade", /* is_unique */ true}},
      {{"dragon", {item("gold", 7), table("rare", 1).from_level(10), nothing(2)}},
       {"rare", {item("ruby", 4), item("Sunblade", 1).guaranteed("sunblade", 30)}}});

  loot::Player hero{/* level */ 12};
  for (const auto &[name, chance] : dungeon.next_odds("dragon", hero).outcomes) {
    std::cout << name.value_or("nothing") << " " << chance.numerator << "/" << chance.denominator << "\n";
  }

  hero.counters["sunblade"] = 29;  // From a saved game: 29 misses, so this roll is the promised one.
  loot::Haul haul = dungeon.roll("dragon", hero, /* a new seed each time */ 2027);
  hero.counters = haul.counters;
  for (const loot::Draw &draw : haul.rolls[0]) {
    if (draw.item) hero.owned.insert(*draw.item);
    for (const loot::Step &step : draw.path) std::cout << step.table << " > ";
    std::cout << draw.item.value_or("nothing") << "\n";
  }
}
```
It prints a new hero's odds, and then the drop of one who has missed 29 times:
```text
gold 7/10
ruby 2/25
Sunblade 1/50
nothing 1/5
dragon > rare > Sunblade
```
A *draw* goes down through the tables by weight, and ends in one item or in nothing. A *roll* is one kill. For a table, that's one draw, or one for each guarantee that's due. After a roll, save its counters and add its drops to the player's items, as the example does.

A *guarantee* promises an item, or some item from a table, within a number of rolls. A roll only counts toward it if the player is *eligible*. That means that entries for their level lead to the guaranteed one, and that it still has an item for them.

A *hoard* gives several draws for one kill, in *pools* that each draw from one table. A *substitute* is an item that an entry gives in place of a unique one that the player already has.

[GUIDE.md](GUIDE.md) explains all of these, and what the library refuses. Read its [warnings](GUIDE.md#warnings-for-designers) before you design a game's tables, its [costs](GUIDE.md#costs) if they're large, and its section on [plugins](GUIDE.md#plugins) before you share them with one.

## What's proved
These hold for any tables and hoards that load, any player and any seed. An *ordinary* draw is one that no guarantee forces.
- **A guaranteed item is never late.** For an eligible player it drops no later than its promised roll, however deep it is and whatever else is due. That holds within a call, and across a game of single rolls that passes the counters on, whatever is rolled in between.
- **A guarantee on a table is kept.** An eligible player gets an item from that table no later than the promised roll, unless another draw of that roll takes the last item in it. Across a game, that's proved for a table with an item that the player can't use up.
- **A guaranteed draw never gives nothing,** wherever it comes in its roll. Its odds don't list nothing either.
- **Getting nothing never sets a counter back.** A table's counter only goes back to 0 when a draw chooses from that table and ends in an item.
- **No guarantee comes early.** A draw is only forced by a guarantee that's due on its own pool's table, and that its roll hasn't yet kept. With none due, every draw is ordinary.
- **A kill adds at most one miss to a counter,** however many draws it has. An eligible roll resets the counter if any draw brings its target, and otherwise adds one miss, up to 2^32 - 1. No other counter changes.
- **Each open pool gives exactly its number of draws,** unless it needs more guaranteed draws than that, and then it gives just those. The pools go in order, and each one's guaranteed draws come first. There are no other draws, except one draw of nothing if no pool is open. A table is one pool of one draw.
- **A unique item never drops for a player who has it,** nor twice in one call.
- **An entry never gives its substitute while the player lacks its own item.** Once they have that, even from the draw before, a draw that ends at the entry gives the substitute, or nothing if that's unique and they have it too.
- **On an ordinary draw, substitutes leave other items' chances alone.** If every entry for the Crown has a substitute, then owning the Crown changes only its own chance and its substitutes'. Every other item's chance from that table or pool stays exactly the same. This doesn't cover guaranteed draws, where a unique substitute can make other items likelier.
- **A path is true, and keeps to the player's level.** It leads from the rolled table, or the pool's, to the drop, by entries that are in use at that level, and through the guarantee that the draw names. It's only empty if that table has nothing left for the player, or no pool is open.
- **The odds that you're shown are the odds of the next draw, for every draw of a kill.** They list just the outcomes that can happen, each with the exact chance that the weights give it for this player. The draw goes by the same weights, and has the pool and the guarantee that the odds named. `due` lists just the due guarantees that aren't yet kept and have an item left.
- **The odds are never refused partway through a real kill.** For a table or hoard that exists, they're refused only if the draws that you pass break the rules of a roll, or already make a whole roll. Those are always refused.
- **The odds add up to exactly one,** counting the chance of nothing.

### Where the proofs stop
- They cover the calls that return. Indexes and sums are checked at run time, and so are two answers from Stet's own libraries that the proofs rely on: the order of the tables, on loading, and that a common divisor leaves no remainder, on every call for odds. If such a check failed, the call would throw.
- The odds suppose that the random numbers are even and independent, and that each call has a new seed. That isn't proved.
- That the draws follow their odds is proved for a call's first roll. For its later rolls that's only tested, though the other rules are proved for them too.
- They end at the Stet functions. None of the C++ is proved, nor the digits and the `double` that it gets for a fraction.

## What's only tested
- **The generator** is tested by comparing many draws with their odds, at tiny weights and at those that add up to more than 32 bits. Examples check a seed's drops against a separate implementation.
- **A call's later rolls get new random numbers,** and so follow their odds.
- **The order in which tables are listed makes no difference,** and nor does a table that the rolled one doesn't lead to.
- **Some finer rules hold.** Fractions are in lowest terms. Outcomes come in order, and so does `due` after the guarantee that forces the draw. The tables' order decides between two tables' guarantees, and between two paths to one. A hoard of one draw gives its table's drops. A path names the right one of two entries that give the same thing.
- **Loading refuses just the mistakes that GUIDE.md lists,** with the right messages. A name that isn't UTF-8 is reported wherever it's given.
- **A second guarantee on an entry never drops a promise under another counter.** That's tried on entries that are built in random ways.
- **A game and its plugin get the same answers** from each other's tables. That's tried on random games with GCC on Linux, with the plugin's symbols hidden and not, and after the plugin has been unloaded.
- **The C++ passes values on unchanged.** Numbers are tried at both ends of their types and around each power of two, and counts of rolls and positions of entries past 16 bits. Other tests use numbers that don't fit, odd names, several threads and very large tables.

A plain model that follows every path is also compared with the library on random games with hoards and substitutes, and so are the odds before every draw. It shares no code with the claims, so it can catch a slip in how they state a rule.

## Change it
`stet prove --thorough` proves the claims, and `stet test --thorough --scripts` runs the Stet and C++ tests. SPEC.md is the brief, and NOTES.md has the rules to keep.

| Where | What's there |
|-|-|
| loot.stet | `roll` and `next_odds`, with the claims about one call. Start here. |
| tables.stet | Tables and hoards, and their checks on loading. |
| visits.stet | What the tables offer one player, from pools.stet, routes.stet, offers.stet and stock.stet. |
| rolls.stet | One roll, which uses guarantees.stet and turns.stet. drawing.stet makes each `Draw` of draws.stet. |
| odds.stet | The odds, in chances.stet and fractions.stet. replays.stet checks the earlier draws. |
| proved.stet | The claims about several calls, or two players' odds. |
| spec/ | The terms that claims use, none of which runs. rules.stet has the rules of a call, and fairness.stet those of a roll. |
| *.tests | The Stet tests, by subject. model.tests has the plain model. |
| cpp/ | The C++ interface, its parts/, the demo, and the tests/ that the scripts in test/ run. |
