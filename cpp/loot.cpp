// Carries each call of a Loot to the module that loaded its tables.
//
// This is the one file that a game compiles, so it also includes the rest of the C++, from parts/.
// Nothing else may include those. Their helpers are in unnamed namespaces, so that one module's
// can't stand in for another's.
#include "loot.hpp"

#include <functional>

#include "parts/entries.hpp"
#include "parts/loaded.hpp"
#include "parts/names.hpp"

namespace loot {

// Each module of a game may link its own copy of the library, and each copy hashes names with its own
// random seed. So only the copy that loaded some tables can read them, and a Loot reaches its tables
// only by these closures, which run that copy's code. Virtual methods wouldn't do, since a compiler
// that sees just one class with them may call its own module's directly.
struct Loot::State {
  std::function<Haul(const std::string &, const Player &, uint64_t, uint32_t)> roll;
  std::function<Odds(const std::string &, const Player &, const std::vector<Draw> &)> next_odds;
};

Loot::Loot(const std::vector<Item> &items, const std::vector<Table> &tables, const std::vector<Hoard> &hoards) try {
  auto loaded = std::make_shared<const Loaded>(items, tables, hoards);
  state_ = std::make_shared<const State>(State{
      [loaded](const auto &...arguments) { return loaded->roll(arguments...); },
      [loaded](const auto &...arguments) { return loaded->next_odds(arguments...); },
  });
} catch (const std::runtime_error &) {
  check_loaded_names(items, tables, hoards);
  throw;
}

Haul Loot::roll(const std::string &table, const Player &player, uint64_t seed, Whole<uint32_t> count) const try {
  return state_->roll(table, player, seed, count);
} catch (const std::runtime_error &) {
  check_call_names(table, player, {});
  throw;
}

Odds Loot::next_odds(const std::string &table, const Player &player, const std::vector<Draw> &earlier) const try {
  return state_->next_odds(table, player, earlier);
} catch (const std::runtime_error &) {
  check_call_names(table, player, earlier);
  throw;
}

}  // namespace loot
