// Runs far larger tables than a game is likely to have, and prints how long each job takes.
#include <chrono>
#include <cmath>
#include <random>

#include "helpers.hpp"

using namespace loot;
using std::to_string;

namespace {

template <class Job>
auto timed(const char *name, Job job) {
  auto start = std::chrono::steady_clock::now();
  auto result = job();
  std::chrono::duration<double, std::milli> taken = std::chrono::steady_clock::now() - start;
  std::printf("%8.1f ms  %s\n", taken.count(), name);
  return result;
}

// Each table has ten items of its own, and shares gold and nothing with all the others. Its weights
// are random, so the chance of gold has a denominator of thousands of digits.
Loot world(int table_count, const std::vector<Hoard> &hoards = {}) {
  std::mt19937 random(1);
  auto weight = [&] { return uint32_t(1 + random() % 1'000'000); };
  std::vector<Item> items = {{"gold"}};
  std::vector<Table> tables;
  for (int t = 0; t < table_count; t++) {
    std::vector<Entry> entries = {item("gold", weight()), nothing(weight())};
    for (int i = 0; i < 10; i++) {
      std::string name = "item " + to_string(t * 10 + i);
      items.push_back({name, i == 0});
      entries.push_back(i == 0 ? item(name, 1).guaranteed(name, 500) : item(name, weight()));
      if (int inner = t * 10 + i + 1; inner < table_count) entries.push_back(table(to_string(inner), weight()));
    }
    tables.push_back({to_string(t), entries});
  }
  return Loot(items, tables, hoards);
}

void a_wide_world() {
  Loot loot = timed("load 2,000 tables with 20,000 items", [] { return world(2000); });

  Odds odds = timed("  their odds", [&] { return loot.next_odds("0", {1}); });
  double sum = 0;
  for (const Outcome &outcome : odds.outcomes) sum += outcome.chance.approximate;
  CHECK(odds.outcomes.size() == 20'002 && std::abs(sum - 1) < 1e-9);
  CHECK(odds.outcomes[0].chance.denominator.size() > 1000);

  Haul haul = timed("  500 rolls, with 2,000 guarantees due on the last", [&] { return loot.roll("0", {1}, 1, 500); });
  std::multiset<std::string> got;
  for (const auto &draws : haul.rolls) {
    for (const Draw &draw : draws) got.insert(draw.item.value_or("-"));
  }
  for (int t = 0; t < 2000; t++) CHECK(got.count("item " + to_string(t * 10)) == 1);
}

void a_huge_hoard() {
  const size_t pools = 100, draws = 1000;
  Loot loot = world(2000, {{"hoard", std::vector<Pool>(pools, pool("0", draws))}});
  Player due{1};
  for (int t = 0; t < 2000; t++) due.counters["item " + to_string(t * 10)] = 499;

  Haul haul = timed("a kill of 100 pools of 1,000 draws, with 2,000 guarantees due", [&] { return loot.roll("hoard", due, 1); });
  std::vector<Draw> &made = haul.rolls[0];
  CHECK(made.size() == 2000 + (pools - 1) * draws && made[1999].guarantee && made[2000].pool == 1u);

  made.pop_back();
  Odds odds = timed("  the odds of its last draw", [&] { return loot.next_odds("hoard", due, made); });
  CHECK(odds.pool == pools - 1 && odds.outcomes.size() == 18'002 && odds.due.empty());
}

void a_deep_chain() {
  const size_t depth = 100'000;
  std::vector<Table> tables;
  for (size_t t = 1; t < depth; t++) tables.push_back({to_string(t), {table(to_string(t + 1), 1)}});
  tables.push_back({to_string(depth), {nothing(UINT32_MAX), item("gem", UINT32_MAX).guaranteed("gem", 9)}});

  Loot loot = timed("load a chain of 100,000 tables", [&] { return Loot({{"gem"}}, tables); });
  Odds odds = timed("  its odds", [&] { return loot.next_odds("1", {1}); });
  CHECK(odds.outcomes.size() == 2 && odds.outcomes[0].chance.denominator == "2");
  Haul haul = timed("  a guaranteed roll", [&] { return loot.roll("1", {1, {}, {{"gem", 8}}}, 1); });
  CHECK(haul.rolls[0][0].item == "gem" && haul.rolls[0][0].path.size() == depth);
}

void a_guaranteed_chain_of_blanks() {
  const size_t depth = 100'000;
  std::vector<Table> tables = {{"0", {nothing(1), table("1", 1).guaranteed("deep", 9)}}};
  for (size_t t = 1; t < depth; t++) tables.push_back({to_string(t), {nothing(UINT32_MAX), table(to_string(t + 1), 1)}});
  tables.push_back({to_string(depth), {nothing(UINT32_MAX), item("gem", 1)}});

  Loot loot = timed("load a guaranteed chain of 100,000 tables with blanks", [&] { return Loot({{"gem"}}, tables); });
  Player due{1, {}, {{"deep", 8}}};
  Odds odds = timed("  its odds when it's due", [&] { return loot.next_odds("0", due); });
  CHECK(odds.outcomes.size() == 1 && odds.outcomes[0].item == "gem");
  Haul haul = timed("  that roll", [&] { return loot.roll("0", due, 1); });
  CHECK(haul.rolls[0][0].item == "gem" && haul.rolls[0][0].path.size() == depth + 1);
}

void a_collector() {
  const size_t relics = 20'000, draws = 1000;
  std::vector<Item> items = {{"shard"}, {"gold"}};
  std::vector<Entry> entries = {item("gold", 1)};
  Player collector{1};
  for (size_t i = 0; i < relics; i++) {
    items.push_back({to_string(i), true});
    entries.push_back(item(to_string(i), 1).with_substitute("shard"));
    collector.owned.insert(to_string(i));
  }

  Loot loot(items, {{"relics", entries}}, {{"hoard", {pool("relics", draws)}}});
  Haul haul = timed("a kill of 1,000 draws from 20,000 substitutes", [&] { return loot.roll("hoard", collector, 1); });
  std::vector<Draw> &made = haul.rolls[0];
  CHECK(made.size() == draws);
  for (const Draw &draw : made) CHECK(draw.item == (draw.path[0].entry == 0 ? "gold" : "shard"));

  made.pop_back();
  Odds odds = timed("  the odds of its last draw", [&] { return loot.next_odds("hoard", collector, made); });
  CHECK(odds.outcomes.size() == 2 && odds.outcomes[0].chance.numerator == to_string(relics));
}

void many_calls() {
  Loot loot = world(10);
  Player player{1};
  timed("100,000 calls of one roll, on 10 tables with 100 items", [&] {
    for (uint64_t seed = 0; seed < 100'000; seed++) {
      Haul haul = loot.roll("0", player, seed);
      player.counters = std::move(haul.counters);
      for (const Draw &draw : haul.rolls[0]) {
        if (draw.item && draw.item->back() == '0') CHECK(player.owned.insert(*draw.item).second);
      }
    }
    return 0;
  });
  CHECK(player.owned.size() == 10);
}

}  // namespace

int main() {
  a_wide_world();
  a_huge_hoard();
  a_deep_chain();
  a_guaranteed_chain_of_blanks();
  a_collector();
  many_calls();
}
