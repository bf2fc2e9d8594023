// Tests loading and rolling tables, and their odds, as a game would call them.
#include "helpers.hpp"

using namespace loot;

namespace {

void odds_follow_the_player(const Loot &loot) {
  CHECK(text(loot.next_odds("boss", {9})) == "coin 2/3, - 1/3");
  CHECK(text(loot.next_odds("boss", {10})) == "coin 3/5, gem 1/15, épée 1/30, - 3/10");
  CHECK(text(loot.next_odds("boss", {31, {"épée"}})) == "gem 1/4, - 3/4");
  CHECK(loot.next_odds("boss", {9}).outcomes[0].chance.approximate == 2.0 / 3.0);

  CHECK(text(loot.next_odds("boss", {10, {}, {{"sword", 19}}})) == "épée 1/1!sword; due sword");
}

void a_haul_has_drops_paths_and_counters(const Loot &loot) {
  Haul forced = loot.roll("boss", {10, {}, {{"sword", 19}, {"retired", UINT32_MAX}}}, UINT64_MAX);
  CHECK(text(forced) == "boss1 rare1 épée!sword,; retired=4294967295 sword=0");
  CHECK(text(loot.roll("rat", {1}, 0, 3)) == "rat0 -,;rat1 coin!a,rat2 gem!b,;rat0 -,; a=1 b=1");
  CHECK(loot.roll("rat", {1}, 0, 0).rolls.empty());
}

void a_call_for_no_rolls_keeps_the_counters_and_checks_the_name() {
  Loot loot({{"gold"}, {"Crown", true}}, {{"boss", {item("gold", 1), item("Crown", 0).guaranteed("crown", 10)}}});
  Player due{10, {}, {{"crown", 9}}};
  CHECK(text(loot.roll("boss", due, 0, 0)) == " crown=9");
  CHECK(error_of([&] { return loot.roll("bosss", due, 0, 0); }) == "refused: there's no table called 'bosss'");
}

void mistakes_throw_and_lose_nothing(const Loot &loot) {
  CHECK(error_of([] { Loot({}, {{"rat", {item("con", 1)}}}); }) ==
        "refused: entry 0 of table 'rat': there's no item called 'con'");
  CHECK(error_of([] { Loot({}, {{"a", {table("b", 1)}}, {"b", {table("a", 1)}}}); }) ==
        "refused: these tables lead back to themselves: a, b");
  CHECK(error_of([&] { return loot.roll("bat", {1}, 0); }) == "refused: there's no table called 'bat'");
  CHECK(error_of([] { return Loot({}, {}).next_odds("", {1}); }) == "refused: there's no table called ''");
  CHECK(text(loot.roll("rat", {1}, 0)) == "rat0 -,; a=1 b=1");
}

void a_repeated_name_is_refused() {
  CHECK(error_of([] { Loot({{"gold"}, {"gold"}}, {}); }) == "refused: there are two items called 'gold'");
  CHECK(error_of([] { Loot({}, {{"boss", {}}, {"boss", {}}}); }) == "refused: there are two tables called 'boss'");
}

void a_negative_or_fractional_weight_is_refused() {
  CHECK(error_of([] { item("gem", -1); }) == "refused: -1 isn't a whole number from 0 to 4294967295");
  CHECK(error_of([] { item("gem", 0.5); }) == "refused: 0.5 isn't a whole number from 0 to 4294967295");
}

}  // namespace

int main() {
  Loot loot = dungeon();
  odds_follow_the_player(loot);
  a_haul_has_drops_paths_and_counters(loot);
  a_call_for_no_rolls_keeps_the_counters_and_checks_the_name();
  mistakes_throw_and_lose_nothing(loot);
  a_repeated_name_is_refused();
  a_negative_or_fractional_weight_is_refused();
}
