// Tests how a game may build, unpack, move and share the values of loot.hpp's types.
#include <future>

#include "helpers.hpp"

using namespace loot;

namespace {

// Games rely on these two, so a new member mustn't break them.
void entries_are_built_and_unpacked_without_substitutes() {
  Entry entry{Entry::Kind::item, "gem", 3, 1, 9, Guarantee{"b", 2}};
  auto &[kind, name, weight, min_level, max_level, guarantee] = entry;
  CHECK(&kind == &entry.kind && &name == &entry.name && &weight == &entry.weight);
  CHECK(&min_level == &entry.min_level && &max_level == &entry.max_level && &guarantee == &entry.guarantee);
  CHECK(!entry.substitute);
}

void draws_and_odds_are_built_and_unpacked_without_pools(const Loot &loot) {
  Draw draw{"gem", {{"rat", 2}}, "b"};
  auto &[item, path, guarantee] = draw;
  CHECK(&item == &draw.item && &path == &draw.path && &guarantee == &draw.guarantee);

  auto [outcomes, due] = loot.next_odds("rat", {1, {}, {{"b", 1}}});
  const Odds odds{outcomes, due};
  const auto &[same_outcomes, same_due] = odds;
  CHECK(same_outcomes[0].item == "gem" && same_due == std::vector<std::string>{"b"});
}

void a_loot_still_works_after_a_move() {
  Loot first = dungeon(), second = std::move(first), third({}, {});
  third = std::move(second);
  for (const Loot *loot : {&first, &second, &third}) {
    CHECK(text(loot->roll("rat", {1}, 0)) == "rat0 -,; a=1 b=1");
    CHECK(text(loot->next_odds("rat", {1})) == "- 1/1");
  }
}

void threads_share_the_tables(const Loot &loot) {
  auto play = [&] {
    std::string all;
    for (uint64_t seed = 0; seed < 500; seed++) {
      all += text(loot.roll("boss", {10}, seed, 25)) + text(loot.next_odds("boss", {int64_t(seed % 40)}));
      Haul kill = loot.roll("dragon", {10}, seed);
      all += text(kill) + text(loot.next_odds("dragon", {10}, {kill.rolls[0][0]}));
    }
    return all;
  };
  std::string alone = play();
  std::vector<std::future<std::string>> threads;
  for (int i = 0; i < 4; i++) threads.push_back(std::async(std::launch::async, play));
  for (auto &thread : threads) CHECK(thread.get() == alone);
}

}  // namespace

int main() {
  Loot loot = dungeon();
  entries_are_built_and_unpacked_without_substitutes();
  draws_and_odds_are_built_and_unpacked_without_pools(loot);
  a_loot_still_works_after_a_move();
  threads_share_the_tables(loot);
}
