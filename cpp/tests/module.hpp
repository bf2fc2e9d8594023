// Lets a test choose which module of a game makes a call.
#pragma once

#include "loot.hpp"

struct Module {
  loot::Loot (*load)(const std::vector<loot::Item> &, const std::vector<loot::Table> &, const std::vector<loot::Hoard> &);
  loot::Haul (*roll)(const loot::Loot &, const std::string &, const loot::Player &, uint64_t seed, uint32_t count);
  loot::Odds (*next_odds)(const loot::Loot &, const std::string &, const loot::Player &, const std::vector<loot::Draw> &);
};

// Each module that includes this file has its own.
static const Module this_module = {
    [](const auto &items, const auto &tables, const auto &hoards) { return loot::Loot(items, tables, hoards); },
    [](const auto &loot, const auto &table, const auto &player, uint64_t seed, uint32_t count) {
      return loot.roll(table, player, seed, count);
    },
    [](const auto &loot, const auto &table, const auto &player, const auto &earlier) {
      return loot.next_odds(table, player, earlier);
    },
};
