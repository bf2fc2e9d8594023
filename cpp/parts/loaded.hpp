// Loads some tables into this module's copy of the library, and rolls them there.
#pragma once

#include "values.hpp"

namespace loot {
namespace {

// Tables that this copy of the library has loaded.
class Loaded {
 public:
  Loaded(const std::vector<Item> &items, const std::vector<Table> &tables, const std::vector<Hoard> &hoards);
  Haul roll(const std::string &table, const Player &player, uint64_t seed, uint32_t count) const;
  Odds next_odds(const std::string &table, const Player &player, const std::vector<Draw> &earlier) const;

 private:
  Heap heap_;
  loot_Loot loot_;
};

Loaded::Loaded(const std::vector<Item> &items, const std::vector<Table> &tables, const std::vector<Hoard> &hoards) {
  std::vector<loot_Item> lent_items;
  for (const Item &item : items) lent_items.push_back({lend(item.name), item.is_unique});

  std::vector<std::vector<loot_Entry>> entries(tables.size());
  std::vector<loot_Table> lent_tables;
  for (size_t i = 0; i < tables.size(); i++) {
    for (const Entry &entry : tables[i].entries) entries[i].push_back(lend(entry));
    lent_tables.push_back({lend(tables[i].name), {entries[i].data(), entries[i].size(), 0}});
  }

  std::vector<std::vector<loot_Pool>> pools(hoards.size());
  std::vector<loot_Hoard> lent_hoards;
  for (size_t i = 0; i < hoards.size(); i++) {
    for (const Pool &pool : hoards[i].pools) pools[i].push_back(lend(pool));
    lent_hoards.push_back({lend(hoards[i].name), {pools[i].data(), pools[i].size(), 0}});
  }

  auto result = heap_.call<loot_LootOrBadTables>(loot_try_Loot_new,
                                                 loot_ItemSlice{lent_items.data(), lent_items.size()},
                                                 loot_TableSlice{lent_tables.data(), lent_tables.size()},
                                                 loot_HoardSlice{lent_hoards.data(), lent_hoards.size()});
  if (result.kind == loot_LootOrBadTables_failed) throw refusal(heap_, result.failed);
  loot_ = result.ok;
}

Haul Loaded::roll(const std::string &table, const Player &player, uint64_t seed, uint32_t count) const {
  Heap heap;
  loot_Player built = build_player(heap, player);
  auto result = heap.call<loot_HaulOrUnknownTable>(loot_try_roll, &loot_, lend_str(table), &built, seed, count);
  if (result.kind == loot_HaulOrUnknownTable_failed) throw refusal(heap, result.failed);

  Haul haul;
  haul.rolls = copy_list(result.ok.rolls, [](const loot_DrawList &draws) { return copy_list(draws, copy_draw); });
  for (size_t i = 0; i < result.ok.counters.size; i++) {
    const loot_MapTextU32_Entry &counter = result.ok.counters.data[i];
    haul.counters.emplace(copy_text(counter.key), counter.value);
  }
  return haul;
}

Odds Loaded::next_odds(const std::string &table, const Player &player, const std::vector<Draw> &earlier) const {
  std::vector<std::vector<loot_Step>> paths(earlier.size());
  std::vector<loot_Draw> draws;
  for (size_t i = 0; i < earlier.size(); i++) draws.push_back(lend(earlier[i], paths[i]));

  Heap heap;
  loot_Player built = build_player(heap, player);
  auto result = heap.call<loot_OddsOrBadDrawsOrUnknownTable>(loot_try_next_odds, &loot_, lend_str(table),
                                                             &built, loot_DrawSlice{draws.data(), draws.size()});
  if (result.kind == loot_OddsOrBadDrawsOrUnknownTable_failed) throw refusal(heap, result.failed);

  auto copy_outcome = [&](const loot_Outcome &outcome) {
    return Outcome{copy_optional(outcome.item), copy_chance(heap, outcome.chance)};
  };
  return {copy_list(result.ok.outcomes, copy_outcome), copy_list(result.ok.due, copy_text),
          copy_optional(result.ok.guarantee), copy_pool(result.ok.pool)};
}

}  // namespace
}  // namespace loot
