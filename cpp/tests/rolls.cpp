// Tests loading and rolling tables, and their odds, as a game would call them.
#include "helpers.hpp"

using namespace loot;

namespace {

void odds_follow_the_player(const Loot &loot) {
  CHECK(text(loot.next_odds("boss", {9})) == "coin 2/3, - 1/3");
  CHECK(text(loot.next_odds("boss", {10})) == "coin 3/5, gem 1/15, épée 1/30, - 3/10");
  CHECK(text(loot.next_odds("boss", {31, {"épée"}})) == "gem 1/4, - 3/4");
  CHECK(loot.next_odds("boss", {9}).outcomes[0].chance.approximate == 2.0 / 3.0);

  CHECK(text(loot.next_odds("boss", {10, {}, {{"sword", 19}}})) == "épée 1/1!sword; due sword");
}

void a_haul_has_drops_paths_and_counters(const Loot &loot) {
  Haul forced = loot.roll("boss", {10, {}, {{"sword", 19}, {"retired", UINT32_MAX}}}, UINT64_MAX);
  CHECK(text(forced) == "boss1 rare1 épée!sword,; retired=4294967295 sword=0");
  CHECK(text(loot.roll("rat", {1}, 0, 3)) == "rat0 -,;rat1 coin!a,rat2 gem!b,;rat0 -,; a=1 b=1");
  CHECK(loot.roll("rat", {1}, 0, 0).rolls.empty());
}

void mistakes_throw_and_lose_nothing(const Loot &loot) {
  CHECK(error_of([] { Loot({}, {{"rat", {item("con", 1)}}}); }) ==
        "refused: entry 0 of table 'rat': there's no item called 'con'");
  CHECK(error_of([] { Loot({}, {{"a", {table("b", 1)}}, {"b", {table("a", 1)}}}); }) ==
        "refused: these tables lead back to themselves: a, b");
  CHECK(error_of([&] { return loot.roll("bat", {1}, 0); }) == "refused: there's no table called 'bat'");
  CHECK(error_of([] { return Loot({}, {}).next_odds("", {1}); }) == "refused: there's no table called ''");
  CHECK(text(loot.roll("rat", {1}, 0)) == "rat0 -,; a=1 b=1");
}

void a_negative_or_fractional_weight_is_refused() {
  CHECK(error_of([] { item("gem", -1); }) == "refused: -1 isn't a whole number from 0 to 4294967295");
  CHECK(error_of([] { item("gem", 0.5); }) == "refused: 0.5 isn't a whole number from 0 to 4294967295");
}

}  // namespace

int main() {
  Loot loot = dungeon();
  odds_follow_the_player(loot);
  a_haul_has_drops_paths_and_counters(loot);
  mistakes_throw_and_lose_nothing(loot);
  a_negative_or_fractional_weight_is_refused();
}
