// A hero kills a dragon twelve times, and then opens its hoard. The game keeps the inventory and the
// counters, as it would in a saved game, and the library decides the drops. Pass any word to play
// another game.
#include <cstdio>
#include <random>

#include "loot.hpp"

namespace {

loot::Loot dungeon() {
  using loot::item, loot::nothing, loot::pool, loot::table;
  return loot::Loot(
      {{"gold"}, {"potion"}, {"ruby"}, {"dragon scale"}, {"Ember Crown", true}, {"Sunblade", true}},
      {
          {"dragon", {table("common", 70), table("rare", 10).guaranteed("dragon.rare", 4), nothing(20)}},
          {"common", {item("gold", 3), item("potion", 1)}},
          {"rare", {item("ruby", 6), item("dragon scale", 3).from_level(15), table("legendary", 1)}},
          {"legendary", {item("Ember Crown", 2), item("Sunblade", 1).guaranteed("sunblade", 10)}},
      },
      {{"dragon hoard", {pool("common", 1), pool("dragon", 2), pool("rare", 1).from_level(15)}}});
}

void print_odds(const char *title, const loot::Odds &odds) {
  std::printf("%s\n", title);
  for (const auto &[item, chance] : odds.outcomes) {
    std::string fraction = chance.numerator + "/" + chance.denominator;
    std::printf("  %-13s %7s %6.2f%%\n", item.value_or("nothing").c_str(), fraction.c_str(), 100 * chance.approximate);
  }
}

void print_draw(const loot::Draw &draw) {
  for (const loot::Step &step : draw.path) std::printf("%s > ", step.table.c_str());
  std::printf("%s%s\n", draw.item.value_or("nothing").c_str(), draw.guarantee ? "  (guaranteed)" : "");
}

void print_counters(const loot::Counters &counters) {
  std::printf("Counters to save\n");
  for (const auto &[name, misses] : counters) std::printf("  %-13s %7u\n", name.c_str(), misses);
}

// The whole kill is rolled at once. The chest then shows each draw's odds before it reveals that
// draw, and the hero only changes when it has shown them all.
void open_hoard(const loot::Loot &loot, loot::Player &hero, uint64_t seed) {
  loot::Haul haul = loot.roll("dragon hoard", hero, seed);
  std::vector<loot::Draw> revealed;
  for (const loot::Draw &draw : haul.rolls[0]) {
    loot::Odds odds = loot.next_odds("dragon hoard", hero, revealed);
    std::printf("The hoard's draw %zu, from pool %zu. ", revealed.size() + 1, *odds.pool);
    print_odds("Its odds", odds);
    std::printf("  It gives ");
    print_draw(draw);
    revealed.push_back(draw);
  }

  hero.counters = haul.counters;
  for (const loot::Draw &draw : revealed) {
    if (draw.item) hero.owned.insert(*draw.item);
  }
}

}  // namespace

int main(int count, char **arguments) {
  std::string word = count > 1 ? arguments[1] : "1";
  std::seed_seq letters(word.begin(), word.end());
  std::mt19937_64 seeds(letters);

  loot::Loot loot = dungeon();
  loot::Player hero{12};
  print_odds("Odds for a new hero of level 12", loot.next_odds("dragon", hero));

  std::printf("Kills\n");
  for (int kill = 1; kill <= 12; kill++) {
    loot::Haul haul = loot.roll("dragon", hero, seeds());
    hero.counters = haul.counters;
    for (const loot::Draw &draw : haul.rolls[0]) {
      if (draw.item) hero.owned.insert(*draw.item);
      std::printf("  %2d  ", kill);
      print_draw(draw);
    }
  }

  print_counters(hero.counters);

  hero.level = 15;
  print_odds("Odds now, at level 15", loot.next_odds("dragon", hero));

  open_hoard(loot, hero, seeds());
  print_counters(hero.counters);
}
