// Tests tables that one module of a game loads and another uses. Its argument is the plugin's path.
#include <dlfcn.h>

#include <future>
#include <random>

#include "helpers.hpp"
#include "module.hpp"

using namespace loot;
using std::string, std::to_string;

namespace {

class Plugin {
 public:
  explicit Plugin(const char *path) : path_(path), handle_(dlopen(path, RTLD_NOW)) { CHECK(handle_); }
  Plugin(const Plugin &) = delete;

  // The system may keep a closed plugin in memory, and then a test of unloading would show nothing.
  ~Plugin() { CHECK(dlclose(handle_) == 0 && !dlopen(path_, RTLD_NOW | RTLD_NOLOAD)); }

  const Module &module() const { return **static_cast<const Module *const *>(dlsym(handle_, "plugin_module")); }

 private:
  const char *path_;
  void *handle_;
};

void an_owned_crown_never_drops(const Module &loader, const Module &caller, int relics) {
  std::vector<Item> items = {{"gold"}, {"Crown", true}};
  for (int i = 0; i < relics; i++) items.push_back({"relic " + to_string(i), true});
  Loot loot = loader.load(items, {{"boss", {item("gold", 1), item("Crown", 1)}}}, {});

  Player king{10, {"Crown"}}, newcomer{10};
  for (uint64_t seed = 0; seed < 1000; seed++) {
    CHECK(text(caller.roll(loot, "boss", king, seed, 1)) == "boss0 gold,;");
    CHECK(text(caller.roll(loot, "boss", newcomer, seed, 1)) == text(loader.roll(loot, "boss", newcomer, seed, 1)));
  }
  CHECK(text(caller.next_odds(loot, "boss", king, {})) == "gold 1/1");
  CHECK(text(caller.next_odds(loot, "boss", newcomer, {})) == "gold 1/2, Crown 1/2");
}

void nine_guarantees_are_counted_and_kept(const Module &loader, const Module &caller) {
  std::vector<Item> gems;
  std::vector<Entry> entries;
  Player unlucky{10};
  for (int i = 0; i < 9; i++) {
    string name = "gem " + to_string(i);
    gems.push_back({name});
    entries.push_back(item(name, 1).guaranteed(name, 5));
    unlucky.counters[name] = 4;
  }
  Loot loot = loader.load(gems, {{"mine", entries}}, {});

  Haul first = caller.roll(loot, "mine", {10}, 0, 1);
  CHECK(first.rolls[0].size() == 1);
  for (const Item &gem : gems) CHECK(first.counters.at(gem.name) == (first.rolls[0][0].item == gem.name ? 0 : 1));

  Haul due = caller.roll(loot, "mine", unlucky, 0, 1);
  CHECK(due.rolls[0].size() == 9);
  for (size_t i = 0; i < 9; i++) {
    const string &name = gems[i].name;
    CHECK(due.rolls[0][i].item == name && due.rolls[0][i].guarantee == name && due.counters.at(name) == 0);
  }
}

Loot caves(const Module &loader) {
  std::vector<Table> tables = {{"boss", {item("gold", 1)}}};
  for (int i = 0; i < 8; i++) tables.push_back({"cave " + to_string(i), {item("gold", 1)}});
  return loader.load({{"gold"}}, tables, {{"chest", {pool("boss", 3)}}});
}

void nine_tables_are_found(const Loot &caves, const Module &caller) {
  CHECK(text(caller.roll(caves, "boss", {10}, 0, 1)) == "boss0 gold,;");
  Haul chest = caller.roll(caves, "chest", {10}, 0, 1);
  CHECK(text(chest) == "0:boss0 gold,0:boss0 gold,0:boss0 gold,;");
  CHECK(text(caller.next_odds(caves, "chest", {10}, {chest.rolls[0][0], chest.rolls[0][1]})) == "0: gold 1/1");
  CHECK(error_of([&] { return caller.roll(caves, "bosss", {10}, 0, 1); }) == "refused: there's no table called 'bosss'");
}

// A game with every feature, and with from a few to a few hundred of each kind of name.
class RandomGame {
 public:
  explicit RandomGame(uint32_t seed) : random_(seed) {
    for (size_t i = size(); i > 0; i--) items_.push_back({"item " + to_string(i), below(2) == 0});
    for (size_t i = size(); i > 0; i--) {
      Table made{"table " + to_string(i), {}};
      for (size_t left = below(8); left > 0; left--) made.entries.push_back(entry());
      tables_.push_back(made);
    }
    for (size_t i = size(); i > 0; i--) {
      Hoard made{"hoard " + to_string(i), {}};
      for (size_t left = below(4); left > 0; left--) {
        made.pools.push_back(pool(one_of(tables_).name, 1 + below(3)).from_level(below(3)));
      }
      hoards_.push_back(made);
    }
  }

  Loot load(const Module &loader) const { return loader.load(items_, tables_, hoards_); }

  // Makes some random calls, which are the same each time, and returns their answers and refusals.
  string answers(const Loot &loot, const Module &caller) const { return RandomGame(*this).play(loot, caller); }

 private:
  size_t below(size_t limit) { return random_() % limit; }
  size_t size() { return 2 + below(size_t(1) << below(9)); }

  template <class Value>
  const Value &one_of(const std::vector<Value> &values) {
    return values[below(values.size())];
  }

  // An entry only leads to an earlier table, so there are no cycles. A counter has its target's name.
  Entry entry() {
    if (below(8) == 0) return nothing(below(4));
    const Item &own = one_of(items_), &other = one_of(items_);
    bool is_table = !tables_.empty() && below(3) == 0;
    Entry made = is_table ? table(one_of(tables_).name, below(4)) : item(own.name, below(4));
    if (!is_table && own.is_unique && other.name != own.name && below(2) == 0) made = made.with_substitute(other.name);
    if (below(3) == 0) made = made.guaranteed(made.name, 1 + below(6));
    return below(4) == 0 ? made.from_level(below(3)) : made;
  }

  Player player() {
    Player made{int64_t(below(3))};
    for (size_t left = size() - 2; left > 0; left--) made.owned.insert(one_of(items_).name);
    for (size_t left = size() - 2; left > 0; left--) {
      made.counters[below(2) == 0 ? one_of(items_).name : one_of(tables_).name] = below(6);
    }
    return made;
  }

  string play(const Loot &loot, const Module &caller) {
    string all;
    for (int call = 0; call < 10; call++) {
      string name = below(2) == 0 ? one_of(tables_).name : one_of(hoards_).name;
      if (below(10) == 0) name += below(2) == 0 ? "?" : "\xE9";
      Player hero = player();
      std::vector<Draw> earlier;
      string drops, odds;
      all += error_of([&] {
        Haul haul = caller.roll(loot, name, hero, call, 1 + below(3));
        earlier = haul.rolls[0];
        drops = text(haul);
      });

      // The odds are refused after all of the roll's draws, and now and then after an altered one.
      earlier.resize(below(earlier.size() + 1));
      if (!earlier.empty() && below(5) == 0) earlier.back().item = one_of(items_).name;
      all += error_of([&] { odds = text(caller.next_odds(loot, name, hero, earlier)); });
      all += drops + odds;
    }
    return all;
  }

  std::mt19937 random_;
  std::vector<Item> items_;
  std::vector<Table> tables_;
  std::vector<Hoard> hoards_;
};

// Whichever module loads a game, both call it at once, and get what a game with no plugin would.
void every_module_gives_the_same_answers(const Module &plugin) {
  for (uint32_t seed = 0; seed < 300; seed++) {
    RandomGame game(seed);
    string alone = game.answers(game.load(this_module), this_module);
    for (const Module *loader : {&this_module, &plugin}) {
      Loot loot = game.load(*loader);
      std::vector<std::future<string>> threads;
      for (const Module *caller : {&this_module, &plugin}) {
        threads.push_back(std::async(std::launch::async, [&, caller] { return game.answers(loot, *caller); }));
      }
      for (auto &thread : threads) CHECK(thread.get() == alone);
    }
  }
}

void one_loads_and_the_other_calls(const Module &loader, const Module &caller) {
  for (int relics : {8, 1000}) an_owned_crown_never_drops(loader, caller, relics);
  nine_guarantees_are_counted_and_kept(loader, caller);
  nine_tables_are_found(caves(loader), caller);
}

void the_games_tables_outlast_a_plugin(const char *path) {
  Loot loot = caves(this_module);
  for (int load = 0; load < 3; load++) {
    nine_tables_are_found(loot, Plugin(path).module());
    nine_tables_are_found(loot, this_module);
  }
}

}  // namespace

int main(int count, char **arguments) {
  CHECK(count == 2);
  const char *path = arguments[1];
  every_module_gives_the_same_answers(Plugin(path).module());
  one_loads_and_the_other_calls(this_module, Plugin(path).module());
  one_loads_and_the_other_calls(Plugin(path).module(), this_module);
  the_games_tables_outlast_a_plugin(path);
}
