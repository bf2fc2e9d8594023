// Copies values between C++ and the library's generated C interface.
#include "loot.hpp"

#include <functional>
#include <new>

#include "loot.h"

namespace loot {
namespace {

// Owns all that the library allocates in the calls that are made with it. A call that stops loses
// its whole heap, so each roll has its own, apart from the one that holds the tables.
class Heap {
 public:
  Heap() = default;
  Heap(const Heap &) = delete;
  Heap &operator=(const Heap &) = delete;
  ~Heap() { loot_free_heap(&heap_); }

  // Calls one of the loot_try_ functions, and throws if the call stops.
  template <class Result, class Function, class... Arguments>
  Result call(Function function, Arguments... arguments) {
    Result result;
    loot_TryStatus status = function(&heap_, arguments..., &result);
    if (status == loot_OUT_OF_MEMORY) throw std::bad_alloc();
    if (status != loot_RETURNED) throw std::runtime_error(loot_stopped());
    return result;
  }

 private:
  loot_Heap heap_{};
};

// What goes in points at the caller's strings. A capacity of 0 tells the library that it's a loan.

loot_Str lend_str(const std::string &text) { return {text.data(), text.size()}; }
loot_Text lend(const std::string &text) { return {text.data(), text.size(), 0}; }
loot_IntOrNone lend(std::optional<int64_t> level) { return {level.has_value(), level.value_or(0)}; }

loot_TextOrNone lend_optional(const std::optional<std::string> &text) {
  return text ? loot_TextOrNone{true, lend(*text)} : loot_TextOrNone{};
}

loot_Entry lend(const Entry &entry) {
  loot_Entry lent{};
  switch (entry.kind) {
    case Entry::Kind::nothing:
      lent.target.kind = loot_Target_nothing;
      break;
    case Entry::Kind::item:
      lent.target.kind = loot_Target_item;
      lent.target.item = lend(entry.name);
      break;
    case Entry::Kind::table:
      lent.target.kind = loot_Target_table;
      lent.target.table = lend(entry.name);
      break;
  }
  lent.weight = entry.weight;
  lent.min_level = lend(entry.min_level);
  lent.max_level = lend(entry.max_level);
  if (entry.guarantee) lent.guarantee = {true, {lend(entry.guarantee->counter), entry.guarantee->within}};
  lent.substitute = lend_optional(entry.substitute);
  return lent;
}

loot_Pool lend(const Pool &pool) { return {lend(pool.table), pool.draws, lend(pool.min_level), lend(pool.max_level)}; }

// The library would stop at a position that no list can have, but it's only another wrong draw.
int64_t lend_position(size_t position) {
  if (position > uint64_t(1) << 56) throw std::invalid_argument("no draw has the position " + std::to_string(position));
  return static_cast<int64_t>(position);
}

// The draw's steps are kept in `path`, which has to outlive it.
loot_Draw lend(const Draw &draw, std::vector<loot_Step> &path) {
  for (const Step &step : draw.path) path.push_back({lend(step.table), lend_position(step.entry)});
  loot_IntOrNone pool{draw.pool.has_value(), lend_position(draw.pool.value_or(0))};
  return {lend_optional(draw.item), {path.data(), path.size(), 0}, lend_optional(draw.guarantee), pool};
}

loot_Player build_player(Heap &heap, const Player &player) {
  std::vector<loot_Text> owned;
  owned.reserve(player.owned.size());
  for (const std::string &name : player.owned) owned.push_back(lend(name));
  std::vector<loot_TextU32Tuple> counters;
  counters.reserve(player.counters.size());
  for (const auto &[name, misses] : player.counters) counters.push_back({lend(name), misses});

  return {
      player.level,
      heap.call<loot_SetText>(loot_try_SetText_of, loot_TextList{owned.data(), owned.size(), 0}),
      heap.call<loot_MapTextU32>(loot_try_MapTextU32_of, loot_TextU32TupleList{counters.data(), counters.size(), 0}),
  };
}

// What comes out is copied, since its heap is freed when the call ends.

std::string copy_text(const loot_Text &text) { return {text.data, text.size}; }

std::optional<std::string> copy_optional(const loot_TextOrNone &text) {
  if (!text.is_some) return std::nullopt;
  return copy_text(text.value);
}

std::optional<size_t> copy_pool(const loot_IntOrNone &pool) {
  if (!pool.is_some) return std::nullopt;
  return static_cast<size_t>(pool.value);
}

template <class List, class Copy>
auto copy_list(const List &list, Copy copy) {
  std::vector<decltype(copy(*list.data))> copied;
  copied.reserve(list.size);
  for (size_t i = 0; i < list.size; i++) copied.push_back(copy(list.data[i]));
  return copied;
}

Step copy_step(const loot_Step &step) { return {copy_text(step.table), static_cast<size_t>(step.entry)}; }

Draw copy_draw(const loot_Draw &draw) {
  return {copy_optional(draw.item), copy_list(draw.path, copy_step), copy_optional(draw.guarantee), copy_pool(draw.pool)};
}

Chance copy_chance(Heap &heap, const loot_Fraction &chance) {
  return {
      copy_text(heap.call<loot_Text>(loot_try_digits, &chance.numerator)),
      copy_text(heap.call<loot_Text>(loot_try_digits, &chance.denominator)),
      heap.call<double>(loot_try_approximate, &chance),
  };
}

std::invalid_argument refusal(Heap &heap, const loot_BadTables &problem) {
  return std::invalid_argument(copy_text(heap.call<loot_Text>(loot_try_describe_bad_tables, &problem)));
}

std::invalid_argument refusal(Heap &heap, const loot_UnknownTable &problem) {
  return std::invalid_argument(copy_text(heap.call<loot_Text>(loot_try_describe_unknown_table, &problem)));
}

std::invalid_argument refusal(Heap &heap, const loot_BadDrawsOrUnknownTable &problem) {
  if (problem.kind == loot_BadDrawsOrUnknownTable_UnknownTable) return refusal(heap, problem.UnknownTable);
  return std::invalid_argument(copy_text(heap.call<loot_Text>(loot_try_describe_bad_draws, &problem.BadDraws)));
}

// The library tests that each name is UTF-8, but stops the call without saying which one isn't. These
// look for it afterward, so that they cost a good call nothing.

loot_Bytes lend_bytes(const std::string &name) { return {reinterpret_cast<const uint8_t *>(name.data()), name.size()}; }

std::string quote(const std::string &name) {
  Heap heap;
  return "'" + copy_text(heap.call<loot_Text>(loot_try_show_name, lend_bytes(name))) + "'";
}

void check_name(const std::string &name, const std::string &given_as) {
  if (!Heap().call<bool>(loot_try_is_name, lend_bytes(name))) {
    throw std::runtime_error(given_as + " isn't UTF-8: " + quote(name));
  }
}

void check_names(const Entry &entry, const std::string &place) {
  if (entry.kind == Entry::Kind::item) check_name(entry.name, place + ": its item");
  if (entry.kind == Entry::Kind::table) check_name(entry.name, place + ": its table");
  if (entry.guarantee) check_name(entry.guarantee->counter, place + ": its counter");
  if (entry.substitute) check_name(*entry.substitute, place + ": its substitute");
}

void check_names(const std::vector<Item> &items, const std::vector<Table> &tables, const std::vector<Hoard> &hoards) {
  for (const Item &item : items) check_name(item.name, "an item's name");
  for (const auto &[name, entries] : tables) {
    check_name(name, "a table's name");
    std::string of_table = " of table " + quote(name);
    for (size_t i = 0; i < entries.size(); i++) check_names(entries[i], "entry " + std::to_string(i) + of_table);
  }
  for (const auto &[name, pools] : hoards) {
    check_name(name, "a hoard's name");
    std::string of_hoard = " of hoard " + quote(name);
    for (size_t i = 0; i < pools.size(); i++) {
      check_name(pools[i].table, "pool " + std::to_string(i) + of_hoard + ": its table");
    }
  }
}

void check_names(const std::string &table, const Player &player, const std::vector<Draw> &earlier) {
  check_name(table, "the table or hoard to roll");
  for (const std::string &name : player.owned) check_name(name, "an owned item");
  for (const auto &[name, misses] : player.counters) check_name(name, "a player's counter");
  for (size_t i = 0; i < earlier.size(); i++) {
    const Draw &draw = earlier[i];
    std::string place = "earlier draw " + std::to_string(i);
    if (draw.item) check_name(*draw.item, place + ": its item");
    if (draw.guarantee) check_name(*draw.guarantee, place + ": its guarantee's counter");
    for (const Step &step : draw.path) check_name(step.table, place + ": a table in its path");
  }
}

// An entry has no position until it's in a table, so this names it by what it gives.
std::string describe(const Entry &entry) {
  if (entry.kind == Entry::Kind::nothing) return "the entry for nothing";
  return (entry.kind == Entry::Kind::item ? "the entry for item " : "the entry for table ") + quote(entry.name);
}

}  // namespace

Entry Entry::from_level(Whole<int64_t> level) const {
  Entry changed = *this;
  changed.min_level = level;
  return changed;
}

Entry Entry::up_to_level(Whole<int64_t> level) const {
  Entry changed = *this;
  changed.max_level = level;
  return changed;
}

Entry Entry::guaranteed(std::string counter, Whole<uint32_t> within) const {
  if (guarantee && guarantee->counter != counter) {
    std::string place = describe(*this);
    check_names(*this, place);
    check_name(counter, place + ": its counter");
    throw std::invalid_argument(place + ": it's guaranteed under " + quote(guarantee->counter) + ", and can't also be under " +
                                quote(counter) + ". For both, use a second entry of weight 0");
  }

  Entry changed = *this;
  changed.guarantee = Guarantee{std::move(counter), within};
  return changed;
}

Entry Entry::with_substitute(std::string other) const {
  Entry changed = *this;
  changed.substitute = std::move(other);
  return changed;
}

Pool Pool::from_level(Whole<int64_t> level) const {
  Pool changed = *this;
  changed.min_level = level;
  return changed;
}

Pool Pool::up_to_level(Whole<int64_t> level) const {
  Pool changed = *this;
  changed.max_level = level;
  return changed;
}

namespace {

// Tables that this copy of the library has loaded.
class Loaded {
 public:
  Loaded(const std::vector<Item> &items, const std::vector<Table> &tables, const std::vector<Hoard> &hoards);
  Haul roll(const std::string &table, const Player &player, uint64_t seed, uint32_t count) const;
  Odds next_odds(const std::string &table, const Player &player, const std::vector<Draw> &earlier) const;

 private:
  Heap heap_;
  loot_Loot loot_;
};

Loaded::Loaded(const std::vector<Item> &items, const std::vector<Table> &tables, const std::vector<Hoard> &hoards) {
  std::vector<loot_Item> lent_items;
  for (const Item &item : items) lent_items.push_back({lend(item.name), item.is_unique});

  std::vector<std::vector<loot_Entry>> entries(tables.size());
  std::vector<loot_Table> lent_tables;
  for (size_t i = 0; i < tables.size(); i++) {
    for (const Entry &entry : tables[i].entries) entries[i].push_back(lend(entry));
    lent_tables.push_back({lend(tables[i].name), {entries[i].data(), entries[i].size(), 0}});
  }

  std::vector<std::vector<loot_Pool>> pools(hoards.size());
  std::vector<loot_Hoard> lent_hoards;
  for (size_t i = 0; i < hoards.size(); i++) {
    for (const Pool &pool : hoards[i].pools) pools[i].push_back(lend(pool));
    lent_hoards.push_back({lend(hoards[i].name), {pools[i].data(), pools[i].size(), 0}});
  }

  auto result = heap_.call<loot_LootOrBadTables>(loot_try_Loot_new,
                                                 loot_ItemSlice{lent_items.data(), lent_items.size()},
                                                 loot_TableSlice{lent_tables.data(), lent_tables.size()},
                                                 loot_HoardSlice{lent_hoards.data(), lent_hoards.size()});
  if (result.kind == loot_LootOrBadTables_failed) throw refusal(heap_, result.failed);
  loot_ = result.ok;
}

Haul Loaded::roll(const std::string &table, const Player &player, uint64_t seed, uint32_t count) const {
  Heap heap;
  loot_Player built = build_player(heap, player);
  auto result = heap.call<loot_HaulOrUnknownTable>(loot_try_roll, &loot_, lend_str(table), &built, seed, count);
  if (result.kind == loot_HaulOrUnknownTable_failed) throw refusal(heap, result.failed);

  Haul haul;
  haul.rolls = copy_list(result.ok.rolls, [](const loot_DrawList &draws) { return copy_list(draws, copy_draw); });
  for (size_t i = 0; i < result.ok.counters.size; i++) {
    const loot_MapTextU32_Entry &counter = result.ok.counters.data[i];
    haul.counters.emplace(copy_text(counter.key), counter.value);
  }
  return haul;
}

Odds Loaded::next_odds(const std::string &table, const Player &player, const std::vector<Draw> &earlier) const {
  std::vector<std::vector<loot_Step>> paths(earlier.size());
  std::vector<loot_Draw> draws;
  for (size_t i = 0; i < earlier.size(); i++) draws.push_back(lend(earlier[i], paths[i]));

  Heap heap;
  loot_Player built = build_player(heap, player);
  auto result = heap.call<loot_OddsOrBadDrawsOrUnknownTable>(loot_try_next_odds, &loot_, lend_str(table),
                                                             &built, loot_DrawSlice{draws.data(), draws.size()});
  if (result.kind == loot_OddsOrBadDrawsOrUnknownTable_failed) throw refusal(heap, result.failed);

  auto copy_outcome = [&](const loot_Outcome &outcome) {
    return Outcome{copy_optional(outcome.item), copy_chance(heap, outcome.chance)};
  };
  return {copy_list(result.ok.outcomes, copy_outcome), copy_list(result.ok.due, copy_text),
          copy_optional(result.ok.guarantee), copy_pool(result.ok.pool)};
}

}  // namespace

// Each module of a game may link its own copy of the library, and each copy hashes names with its own
// random seed. So only the copy that loaded some tables can read them, and a Loot reaches its tables
// only by these closures, which run that copy's code. Virtual methods wouldn't do, since a compiler
// that sees just one class with them may call its own module's directly.
struct Loot::State {
  std::function<Haul(const std::string &, const Player &, uint64_t, uint32_t)> roll;
  std::function<Odds(const std::string &, const Player &, const std::vector<Draw> &)> next_odds;
};

Loot::Loot(const std::vector<Item> &items, const std::vector<Table> &tables, const std::vector<Hoard> &hoards) try {
  auto loaded = std::make_shared<const Loaded>(items, tables, hoards);
  state_ = std::make_shared<const State>(State{
      [loaded](const auto &...arguments) { return loaded->roll(arguments...); },
      [loaded](const auto &...arguments) { return loaded->next_odds(arguments...); },
  });
} catch (const std::runtime_error &) {
  check_names(items, tables, hoards);
  throw;
}

Haul Loot::roll(const std::string &table, const Player &player, uint64_t seed, Whole<uint32_t> count) const try {
  return state_->roll(table, player, seed, count);
} catch (const std::runtime_error &) {
  check_names(table, player, {});
  throw;
}

Odds Loot::next_odds(const std::string &table, const Player &player, const std::vector<Draw> &earlier) const try {
  return state_->next_odds(table, player, earlier);
} catch (const std::runtime_error &) {
  check_names(table, player, earlier);
  throw;
}

}  // namespace loot
