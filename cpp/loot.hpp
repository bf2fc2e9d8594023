// The loot library for C++17, in ordinary C++ values. The Stet code checks the tables, and decides the
// drops and the odds. The C++ only refuses what can't be passed on to it, such as a number that doesn't
// fit or a second counter on one entry.
#pragma once

#include <cmath>
#include <cstdint>
#include <limits>
#include <map>
#include <memory>
#include <optional>
#include <set>
#include <sstream>
#include <stdexcept>
#include <string>
#include <tuple>
#include <type_traits>
#include <utility>
#include <vector>

namespace loot {

// A parameter that takes any number which an Integer holds exactly, and throws std::invalid_argument
// for the rest. Left to itself, C++ would turn a weight of -1 into four billion, and 0.5 into 0.
template <class Integer>
class Whole {
 public:
  template <class Number>
  Whole(Number given) {
    auto number = +given;  // This makes an enum a plain number.
    if (!fits(number)) {
      std::ostringstream message;
      message.precision(std::numeric_limits<decltype(number)>::max_digits10);
      message << number << " isn't a whole number from " << Limits::min() << " to " << Limits::max();
      throw std::invalid_argument(message.str());
    }
    value_ = static_cast<Integer>(number);
  }

  operator Integer() const { return value_; }

 private:
  using Limits = std::numeric_limits<Integer>;

  template <class Number>
  static bool fits(Number number) {
    if constexpr (std::is_floating_point_v<Number>) {
      // The largest Integer may round up as a float, so this uses the power of two after it.
      bool is_in_range = number >= Number(Limits::min()) && number < std::ldexp(Number(1), Limits::digits);
      return is_in_range && number == std::trunc(number);
    } else if (number < Number(0)) {
      return intmax_t(number) >= intmax_t(Limits::min());
    } else {
      return uintmax_t(number) <= uintmax_t(Limits::max());
    }
  }

  Integer value_;
};

// A unique item never drops for a player who has it, whichever entry offers it.
struct Item {
  std::string name;
  bool is_unique = false;
};

struct Guarantee {
  std::string counter;  // The name under which a player's misses are kept.
  uint32_t within;      // With 10, the tenth roll is certain after nine misses.
};

// Make one with item(), table() or nothing().
struct Entry {
  enum class Kind { nothing, item, table };

  Kind kind;
  std::string name;
  uint32_t weight;
  std::optional<int64_t> min_level = {}, max_level = {};
  std::optional<Guarantee> guarantee = {};
  // Another item, which an entry for a unique item gives instead while the player owns that.
  std::optional<std::string> substitute = {};

  // Each of these returns a changed copy. Both ends of a range of levels are included.
  [[nodiscard]] Entry from_level(Whole<int64_t> level) const;
  [[nodiscard]] Entry up_to_level(Whole<int64_t> level) const;
  [[nodiscard]] Entry with_substitute(std::string other) const;

  // An entry has one guarantee. A second under the same counter replaces it, and one under another
  // counter throws std::invalid_argument. For both promises, use a second entry of weight 0.
  [[nodiscard]] Entry guaranteed(std::string counter, Whole<uint32_t> within) const;
};

inline Entry item(std::string name, Whole<uint32_t> weight) { return {Entry::Kind::item, std::move(name), weight}; }
inline Entry table(std::string name, Whole<uint32_t> weight) { return {Entry::Kind::table, std::move(name), weight}; }
inline Entry nothing(Whole<uint32_t> weight) { return {Entry::Kind::nothing, "", weight}; }

struct Table {
  std::string name;
  std::vector<Entry> entries;
};

// Some draws from one table. Make one with pool().
struct Pool {
  std::string table;
  int64_t draws;  // From 1 to 1,000.
  std::optional<int64_t> min_level = {}, max_level = {};

  // These work as an Entry's do.
  [[nodiscard]] Pool from_level(Whole<int64_t> level) const;
  [[nodiscard]] Pool up_to_level(Whole<int64_t> level) const;
};

inline Pool pool(std::string table, Whole<int64_t> draws) { return {std::move(table), draws}; }

// What one kill gives. It's rolled by name, as a table is, but nothing may lead to it.
struct Hoard {
  std::string name;
  std::vector<Pool> pools;
};

// The number of misses in a row, by the name of a guarantee's counter. One that's absent is 0.
using Counters = std::map<std::string, uint32_t>;

struct Player {
  int64_t level;
  std::set<std::string> owned = {};  // Only the unique items matter.
  Counters counters = {};
};

// An entry that a draw took, by its position in its table, counting from 0.
struct Step {
  std::string table;
  size_t entry;
};

struct Draw {
  std::optional<std::string> item;       // Empty if the player got nothing.
  std::vector<Step> path;                // It begins in the table that was rolled, or in the pool's table.
  std::optional<std::string> guarantee;  // The counter of the guarantee that forced this draw.
  std::optional<size_t> pool = {};       // Its position in the hoard, from 0. A table has no pools.
};

struct Haul {
  // The draws of each roll. A table's roll has one, unless several guarantees fall due on it, and a
  // hoard's has those of each open pool.
  std::vector<std::vector<Draw>> rolls;
  Counters counters;  // All of the player's counters, to save in place of the old ones.
};

// A fraction in lowest terms. Its parts are decimal digits, since they can outgrow any integer type.
struct Chance {
  std::string numerator, denominator;
  double approximate;
};

struct Outcome {
  std::optional<std::string> item;  // Empty for getting nothing.
  Chance chance;
};

struct Odds {
  std::vector<Outcome> outcomes;  // Those that are possible, in the items' order, with nothing last.
  std::vector<std::string> due;   // The due guarantees that the roll hasn't yet kept, and still can.

  // These are what the draw itself will have.
  std::optional<std::string> guarantee = {};
  std::optional<size_t> pool = {};
};

// A game may write `auto [item, path, guarantee] = draw` or `auto [outcomes, due] = odds`, or unpack an
// entry as far as its guarantee. These three, and the specializations at the end of this file, keep
// that compiling beside the other members.

template <size_t at, class Value, std::enable_if_t<std::is_same_v<std::decay_t<Value>, Entry>, int> = 0>
auto &&get(Value &&entry) {
  return std::forward<Value>(entry).*std::get<at>(std::tuple(&Entry::kind, &Entry::name, &Entry::weight,
                                                             &Entry::min_level, &Entry::max_level, &Entry::guarantee));
}

template <size_t at, class Value, std::enable_if_t<std::is_same_v<std::decay_t<Value>, Draw>, int> = 0>
auto &&get(Value &&draw) {
  return std::forward<Value>(draw).*std::get<at>(std::tuple(&Draw::item, &Draw::path, &Draw::guarantee));
}

template <size_t at, class Value, std::enable_if_t<std::is_same_v<std::decay_t<Value>, Odds>, int> = 0>
auto &&get(Value &&odds) {
  return std::forward<Value>(odds).*std::get<at>(std::tuple(&Odds::outcomes, &Odds::due));
}

// A game's items, tables and hoards. It never changes, so copies are cheap and threads may share it.
//
// Any module of the game may use it, such as a plugin with its own copy of the library. It runs the
// code of the module that made it, so destroy every copy of it before that module is unloaded.
//
// Bad tables and unknown names throw std::invalid_argument. A name that isn't UTF-8 throws
// std::runtime_error, with a message that shows it. So does any other call that the library has to
// stop, but a lack of memory throws std::bad_alloc. The Loot can still be used afterward.
class Loot {
 public:
  Loot(const std::vector<Item> &items, const std::vector<Table> &tables, const std::vector<Hoard> &hoards = {});

  // Declaring these makes a move a copy too, so that no Loot is ever left without its tables.
  Loot(const Loot &) = default;
  Loot &operator=(const Loot &) = default;

  // Rolls a table or a hoard. The same arguments always give the same haul, so pass a new seed to
  // each call.
  [[nodiscard]] Haul roll(const std::string &table, const Player &player, uint64_t seed,
                          Whole<uint32_t> count = 1) const;

  // Returns the exact odds of the draw that a roll would make after the `earlier` ones. Pass those as
  // roll() gave them, and the player as they were before the roll. It throws std::invalid_argument
  // if no roll by this player could begin with them and then make another.
  [[nodiscard]] Odds next_odds(const std::string &table, const Player &player,
                               const std::vector<Draw> &earlier = {}) const;

 private:
  struct State;
  std::shared_ptr<const State> state_;
};

}  // namespace loot

template <>
struct std::tuple_size<loot::Entry> : std::integral_constant<size_t, 6> {};
template <size_t at>
struct std::tuple_element<at, loot::Entry> : std::remove_reference<decltype(loot::get<at>(loot::Entry()))> {};

template <>
struct std::tuple_size<loot::Draw> : std::integral_constant<size_t, 3> {};
template <size_t at>
struct std::tuple_element<at, loot::Draw> : std::remove_reference<decltype(loot::get<at>(loot::Draw()))> {};

template <>
struct std::tuple_size<loot::Odds> : std::integral_constant<size_t, 2> {};
template <size_t at>
struct std::tuple_element<at, loot::Odds> : std::remove_reference<decltype(loot::get<at>(loot::Odds()))> {};
