// Finds a name that isn't UTF-8. The library tests each name, but stops the call without saying which
// one is bad. These look for it afterward, so that they cost a good call nothing.
#pragma once

#include "values.hpp"

namespace loot {
namespace {

loot_Bytes lend_bytes(const std::string &name) { return {reinterpret_cast<const uint8_t *>(name.data()), name.size()}; }

std::string quote(const std::string &name) {
  Heap heap;
  return "'" + copy_text(heap.call<loot_Text>(loot_try_show_name, lend_bytes(name))) + "'";
}

void check_name(const std::string &name, const std::string &given_as) {
  if (!Heap().call<bool>(loot_try_is_name, lend_bytes(name))) {
    throw std::runtime_error(given_as + " isn't UTF-8: " + quote(name));
  }
}

void check_entry_names(const Entry &entry, const std::string &place) {
  if (entry.kind == Entry::Kind::item) check_name(entry.name, place + ": its item");
  if (entry.kind == Entry::Kind::table) check_name(entry.name, place + ": its table");
  if (entry.guarantee) check_name(entry.guarantee->counter, place + ": its counter");
  if (entry.substitute) check_name(*entry.substitute, place + ": its substitute");
}

void check_loaded_names(const std::vector<Item> &items, const std::vector<Table> &tables,
                        const std::vector<Hoard> &hoards) {
  for (const Item &item : items) check_name(item.name, "an item's name");
  for (const auto &[name, entries] : tables) {
    check_name(name, "a table's name");
    std::string of_table = " of table " + quote(name);
    for (size_t i = 0; i < entries.size(); i++) check_entry_names(entries[i], "entry " + std::to_string(i) + of_table);
  }
  for (const auto &[name, pools] : hoards) {
    check_name(name, "a hoard's name");
    std::string of_hoard = " of hoard " + quote(name);
    for (size_t i = 0; i < pools.size(); i++) {
      check_name(pools[i].table, "pool " + std::to_string(i) + of_hoard + ": its table");
    }
  }
}

void check_call_names(const std::string &table, const Player &player, const std::vector<Draw> &earlier) {
  check_name(table, "the table or hoard to roll");
  for (const std::string &name : player.owned) check_name(name, "an owned item");
  for (const auto &[name, misses] : player.counters) check_name(name, "a player's counter");
  for (size_t i = 0; i < earlier.size(); i++) {
    const Draw &draw = earlier[i];
    std::string place = "earlier draw " + std::to_string(i);
    if (draw.item) check_name(*draw.item, place + ": its item");
    if (draw.guarantee) check_name(*draw.guarantee, place + ": its guarantee's counter");
    for (const Step &step : draw.path) check_name(step.table, place + ": a table in its path");
  }
}

}  // namespace
}  // namespace loot
