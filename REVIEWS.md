# Reviews

## 2027-01-07, a second look, at the game around the library (142361b)
**One bug found.**

### Bug: a `Loot` that's passed to another module of the game gives second copies of unique items
The game loads its tables, and passes the `Loot` to a shared library of its own, such as a gameplay plugin. Each is linked with the library by README.md's recipe, plus `-fPIC`.
```cpp
// game.cpp
#include <dlfcn.h>
#include <iostream>
#include "loot.hpp"
using namespace loot;
int main() {
  std::vector<Item> items = {{"gold"}, {"Crown", true}};
  for (int i = 0; i < 8; i++) items.push_back({"relic " + std::to_string(i), true});
  Loot realm(items, {{"boss", {item("gold", 1), item("Crown", 1)}}});
  auto crowns = (int (*)(const Loot &))dlsym(dlopen("out/module.so", RTLD_NOW), "crowns");
  std::cout << crowns(realm) << "\n";
}
```
```cpp
// module.cpp
#include "loot.hpp"
extern "C" int crowns(const loot::Loot &realm) {
  int count = 0;
  for (int seed = 0; seed < 1000; seed++) {
    count += realm.roll("boss", {10, {"Crown"}}, seed).rolls[0][0].item == "Crown";
  }
  return count;
}
```
```sh
stet release loot.stet --lib c -o out
(cd out && cc -O2 -fPIC -c loot_rt.c loot_try.c)
lib="-std=c++17 -O2 -Icpp -Iout cpp/loot.cpp out/loot_rt.o out/loot_try.o out/libloot.a -pthread"
c++ -fPIC -shared module.cpp $lib -o out/module.so
c++ game.cpp $lib -o out/game
out/game
```
**The right answer is 0,** which the same calls give in game.cpp. The player owns the Crown, and SPEC.md says that a unique item never drops for someone who has it. loot.hpp offers a `Loot` as a value to copy and share, and neither it nor README.md says that one has to stay in the module that made it.

**It prints 484,** on every run, with no warning or exception. With 8 unique items in place of 9 it prints 0, so a small trial passes and the real game doesn't. Other games go wrong in the module too:
- **With 9 guaranteed items,** each of weight 1 and within 5 in one table, a drop doesn't reset its counter. The fifth roll then used all the memory that I allowed it, 3.5 GB in 6 s, and threw `std::bad_alloc`.
- **With 9 items,** `next_odds` throws `std::runtime_error`, "MissingKey at odds.stet:123".
- **With 9 tables,** `roll` throws "there's no table called 'boss'", though there is one.

It also happens without `dlopen`, if the module is built with `-fvisibility=hidden`. A module's `Loot` fails in the game in the same way, and the build from before hoards prints 484 too. The answers were right when the `Loot` stayed in its module, and when both used one shared build of the library.

### What else was tried
All of it went through loot.hpp, from callers that aren't committed, and found nothing wrong.
- **The host.** Fibers with stacks of 64 KB and 2 MB, a fork, timer signals, floating-point traps and flush-to-zero, a `Loot` that outlives the thread that made it, and three threads racing to make a process's first call, 3,000 times. C++20 builds with LTO, `-ffast-math`, `-static`, and the address, undefined and thread sanitizers gave the same answers.
- **A lack of memory.** Each of 1,142 allocations in a load, a roll and its odds was made to fail in turn. Each threw `std::bad_alloc`, leaked nothing and left the `Loot` usable.
- **Seeds that games use.** Counters, a clock, a player's id with a kill count, and multiples of common hash constants showed no link between the draws of nearby calls.
- **The ticket's aims.** At three draws a kill, 25% of 20,000 players had the Mount within 200 kills with substitutes, and 99.8% without. A mix of rolls and odds with no substitutes takes no more instructions than it did before substitutes or hoards.

### For the owner to decide
These follow README.md, and add to the seven below.
1. **One name that isn't UTF-8 stops all of a player's rolls.** With "épée" in Latin-1 in `owned`, every roll throws, though an unknown item is otherwise ignored. A counter's name does the same. The message is "Where at the boundary: the host's value isn't of its type", on loading too, and doesn't say which name is wrong or why.
2. **README.md's chest is slow for a large kill of unique items.** Take 5,000 of them in 250 tables, and a player who owns 3,000. A kill of 1,000 draws rolls in 0.1 to 0.2 s, but showing each draw's odds takes 48 to 79 s in all. For 100 draws, with 4,800 owned, it takes 0.7 s.
3. **Odds can take far longer than README.md's 70 ms,** when many tables with large weights lead to the same items. With weights up to a million, 5,000 monsters that share four tables of 5,000 items took 29 s, and a chain of 1,000 tables of the same 100 items took 16 s.
4. **A second guarantee on an entry replaces the first, without a word.** With `.guaranteed("a", 5).guaranteed("b", 50)`, a rare Crown came on roll 50.

## 2027-01-07, after substitutes (d965338)
**No bug found.**

### What was tried
All of it went through loot.hpp and a release build, from callers that aren't committed.
- **A separate model,** written from README.md and NOTES.md, on 73,000 random games: 1.7 million draws, with 97,000 forced and 280,000 at an entry whose substitute was in use. Every draw, counter, `due` list and odds agreed, and so did each acceptance or refusal of an altered draw. The games had unique and mutual substitutes, shared counters, ties, weights of 0, numbers at the ends of their types, and odd names (empty, with a NUL, an emoji, or shared by an item and a table).
- **The build from before substitutes** gave the same answers on 3,800 games that have none.
- **Large odds.** Fractions of up to 4,900 digits, and their `double`s down to underflow, matched Python's. The slowest was 4 s, for 3,000 tables of 30 to 60 entries that share their items and inner tables. A roll with 20,000 guarantees due took 0.5 s.
- **The host.** Eight threads on one `Loot`, 20,000 short-lived threads, 100,000 reloads, 600,000 refused calls, a global `Loot`, small stacks, another rounding mode, seeds that differ only in high bits, and README.md's examples. Memory didn't grow from call to call. One call of 2 million rolls peaks at 1.8 GB.

### For the owner to decide
Each of these follows README.md or NOTES.md, but could surprise a designer or a player. The worst is first.
1. **A unique substitute brings back the ticket's problem, if the table is guaranteed.** Take the ticket's dragon, guarantee its legend table within 20, and let a unique Title be the substitute for the Crown and the Sunblade. For a player with those three, the guaranteed draw is Mount 1/1, and 2,000 of 2,000 players had the Mount within 20 kills. With the shard it's 1/21, and 90 did. This belongs with the open question in NOTES.md. Should loading refuse a unique substitute?
2. **A table's name can decide whether an item drops.** The rolled table has gold (10^9), a table `a` (1) and a table `m` (1, within 5). Both lead to a table of a gem (1, within 5), and `m` also has a ruby (10^9). 100 rolls give 20 gems and 20 rubies. Rename `a` to `z`, and they give 20 gems and no ruby, since the gem's forced path now goes through `m` and keeps its guarantee. Should a name break that tie?
3. **An inner guarantee can shut out a table's other items,** and **an item among blanks gains on a guaranteed draw.** Both of README.md's examples are as it says: 200 gems and no ruby in 1,000 rolls, and a crown for every 3 rubies where there was one for every 30.
4. **A guarantee that can never be kept loads without a word.** A vault guaranteed within 3 gave nothing in 49 rolls, and its counter never began, both when it was empty and when its only item had weight 0 and a guarantee of its own, within 50.
5. **A shared counter lets easy kills earn a hard kill's promise.** With the Crown within 1,000 on a rat and within 10 on a boss, under one counter, nine rats make the first boss give it.
6. **A substitute keeps a guarantee on itself only if the roll counts toward that guarantee.** With "ruby" at 4 of 5 on another table, a ruby given in place of the Crown leaves it at 4. Any other drop does the same, but the ticket doesn't mention this limit.
7. **A misspelled owned item is ignored.** A player who owns "crown" gets the unique "Crown" again, so renaming an item without changing saved games gives second copies.
