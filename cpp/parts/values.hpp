// Copies values between C++ and the library's generated C interface.
#pragma once

#include "../loot.hpp"
#include "heap.hpp"

namespace loot {
namespace {

// What goes in points at the caller's strings. A capacity of 0 tells the library that it's a loan.

loot_Str lend_str(const std::string &text) { return {text.data(), text.size()}; }
loot_Text lend(const std::string &text) { return {text.data(), text.size(), 0}; }
loot_IntOrNone lend(std::optional<int64_t> level) { return {level.has_value(), level.value_or(0)}; }

loot_TextOrNone lend_optional(const std::optional<std::string> &text) {
  return text ? loot_TextOrNone{true, lend(*text)} : loot_TextOrNone{};
}

loot_Entry lend(const Entry &entry) {
  loot_Entry lent{};
  switch (entry.kind) {
    case Entry::Kind::nothing:
      lent.target.kind = loot_Target_nothing;
      break;
    case Entry::Kind::item:
      lent.target.kind = loot_Target_item;
      lent.target.item = lend(entry.name);
      break;
    case Entry::Kind::table:
      lent.target.kind = loot_Target_table;
      lent.target.table = lend(entry.name);
      break;
  }
  lent.weight = entry.weight;
  lent.min_level = lend(entry.min_level);
  lent.max_level = lend(entry.max_level);
  if (entry.guarantee) lent.guarantee = {true, {lend(entry.guarantee->counter), entry.guarantee->within}};
  lent.substitute = lend_optional(entry.substitute);
  return lent;
}

loot_Pool lend(const Pool &pool) { return {lend(pool.table), pool.draws, lend(pool.min_level), lend(pool.max_level)}; }

// The library would stop at a position that no list can have, but it's only another wrong draw.
int64_t lend_position(size_t position) {
  if (position > uint64_t(1) << 56) throw std::invalid_argument("no draw has the position " + std::to_string(position));
  return static_cast<int64_t>(position);
}

// The draw's steps are kept in `path`, which has to outlive it.
loot_Draw lend(const Draw &draw, std::vector<loot_Step> &path) {
  for (const Step &step : draw.path) path.push_back({lend(step.table), lend_position(step.entry)});
  loot_IntOrNone pool{draw.pool.has_value(), lend_position(draw.pool.value_or(0))};
  return {lend_optional(draw.item), {path.data(), path.size(), 0}, lend_optional(draw.guarantee), pool};
}

loot_Player build_player(Heap &heap, const Player &player) {
  std::vector<loot_Text> owned;
  owned.reserve(player.owned.size());
  for (const std::string &name : player.owned) owned.push_back(lend(name));
  std::vector<loot_TextU32Tuple> counters;
  counters.reserve(player.counters.size());
  for (const auto &[name, misses] : player.counters) counters.push_back({lend(name), misses});

  return {
      player.level,
      heap.call<loot_SetText>(loot_try_SetText_of, loot_TextList{owned.data(), owned.size(), 0}),
      heap.call<loot_MapTextU32>(loot_try_MapTextU32_of, loot_TextU32TupleList{counters.data(), counters.size(), 0}),
  };
}

// What comes out is copied, since its heap is freed when the call ends.

std::string copy_text(const loot_Text &text) { return {text.data, text.size}; }

std::optional<std::string> copy_optional(const loot_TextOrNone &text) {
  if (!text.is_some) return std::nullopt;
  return copy_text(text.value);
}

std::optional<size_t> copy_pool(const loot_IntOrNone &pool) {
  if (!pool.is_some) return std::nullopt;
  return static_cast<size_t>(pool.value);
}

template <class List, class Copy>
auto copy_list(const List &list, Copy copy) {
  std::vector<decltype(copy(*list.data))> copied;
  copied.reserve(list.size);
  for (size_t i = 0; i < list.size; i++) copied.push_back(copy(list.data[i]));
  return copied;
}

Step copy_step(const loot_Step &step) { return {copy_text(step.table), static_cast<size_t>(step.entry)}; }

Draw copy_draw(const loot_Draw &draw) {
  return {copy_optional(draw.item), copy_list(draw.path, copy_step), copy_optional(draw.guarantee), copy_pool(draw.pool)};
}

Chance copy_chance(Heap &heap, const loot_Fraction &chance) {
  return {
      copy_text(heap.call<loot_Text>(loot_try_digits, &chance.numerator)),
      copy_text(heap.call<loot_Text>(loot_try_digits, &chance.denominator)),
      heap.call<double>(loot_try_approximate, &chance),
  };
}

std::invalid_argument refusal(Heap &heap, const loot_BadTables &problem) {
  return std::invalid_argument(copy_text(heap.call<loot_Text>(loot_try_describe_bad_tables, &problem)));
}

std::invalid_argument refusal(Heap &heap, const loot_UnknownTable &problem) {
  return std::invalid_argument(copy_text(heap.call<loot_Text>(loot_try_describe_unknown_table, &problem)));
}

std::invalid_argument refusal(Heap &heap, const loot_BadDrawsOrUnknownTable &problem) {
  if (problem.kind == loot_BadDrawsOrUnknownTable_UnknownTable) return refusal(heap, problem.UnknownTable);
  return std::invalid_argument(copy_text(heap.call<loot_Text>(loot_try_describe_bad_draws, &problem.BadDraws)));
}

}  // namespace
}  // namespace loot
