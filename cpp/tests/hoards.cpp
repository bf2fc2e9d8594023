// Tests hoards, and the odds of each draw of a kill.
#include "helpers.hpp"

using namespace loot;

namespace {

void a_chest_shows_the_odds_before_each_draw(const Loot &loot) {
  Player due{5, {}, {{"sword", 19}}};
  for (uint64_t seed = 0; seed < 100; seed++) {
    Haul haul = loot.roll("dragon", due, seed);
    bool has_coin = haul.rolls[0][1].item || haul.rolls[0][2].item;  // That keeps the rat's guarantee too.
    CHECK(haul.counters == Counters{{"a", has_coin ? 0 : 1}, {"b", 1}, {"sword", 0}});

    std::vector<Draw> shown;
    std::vector<std::string> all;
    for (const Draw &draw : haul.rolls[0]) {
      Odds odds = loot.next_odds("dragon", due, shown);
      CHECK(odds.pool == draw.pool && odds.guarantee == draw.guarantee);
      all.push_back(text(odds));
      shown.push_back(draw);
    }
    CHECK(all == std::vector<std::string>{"0: - 1/1; due sword", "1: coin 2/3, - 1/3; due sword",
                                          "1: coin 2/3, - 1/3; due sword", "2: épée 1/1!sword; due sword"});
  }

  // Neither a table nor a hoard with no pool open gives a pool.
  Loot closed({}, {{"rat", {}}}, {{"ghost", {pool("rat", 1).from_level(2)}}});
  for (const char *name : {"rat", "ghost"}) {
    CHECK(!closed.roll(name, {1}, 0).rolls[0][0].pool && !closed.next_odds(name, {1}).pool);
  }
}

void odds_after_impossible_draws_are_refused(const Loot &loot) {
  auto refusal = [&](const std::vector<Draw> &earlier) {
    return error_of([&] { return loot.next_odds("dragon", {5}, earlier); });
  };
  Draw blank{std::nullopt, {{"rat", 0}}, std::nullopt, 0};
  CHECK(refusal({blank}) == "");
  CHECK(refusal({blank, blank}) == "refused: draw 1 isn't one that this player's roll could have made");
  CHECK(refusal(loot.roll("dragon", {5}, 0).rolls[0]) == "refused: the roll makes no draw after these");
}

void a_position_that_no_list_can_have_is_refused_too() {
  Loot loot({{"gold"}}, {{"boss", {item("gold", 1)}}}, {{"chest", {pool("boss", 2)}}});
  auto odds_after = [&](size_t entry) { return loot.next_odds("chest", {10}, {{"gold", {{"boss", entry}}, {}, 0}}); };
  const size_t largest = size_t(1) << 56;
  CHECK(text(odds_after(0)) == "0: gold 1/1");
  CHECK(error_of([&] { return odds_after(largest); }) == "refused: draw 0 isn't one that this player's roll could have made");
  CHECK(error_of([&] { return odds_after(largest + 1); }) == "refused: no draw has the position 72057594037927937");
}

void a_bad_hoard_is_refused_by_name() {
  auto refusal = [](const Hoard &hoard, const Entry &entry = nothing(1)) {
    return error_of([&] { Loot({}, {{"purse", {entry}}}, {hoard}); });
  };
  CHECK(refusal({"dragon", {pool("purse", 1), pool("purse", 1000).from_level(5).up_to_level(5)}}) == "");
  CHECK(refusal({"purse", {}}) == "refused: hoard 'purse' has the name of a table or of another hoard");
  CHECK(refusal({"dragon", {pool("purse", 1), pool("pouch", 1)}}) ==
        "refused: pool 1 of hoard 'dragon': there's no table called 'pouch'");
  CHECK(refusal({"dragon", {pool("purse", 1).from_level(5).up_to_level(4)}}) ==
        "refused: pool 0 of hoard 'dragon': its lowest level is above its highest");
  CHECK(refusal({"dragon", {pool("dragon", 1)}}) ==
        "refused: pool 0 of hoard 'dragon': it leads to 'dragon', which is a hoard and not a table");
  CHECK(refusal({"dragon", {}}, table("dragon", 1)) ==
        "refused: entry 0 of table 'purse': it leads to 'dragon', which is a hoard and not a table");
  for (int64_t draws : {int64_t(-1), int64_t(0), int64_t(1001), (int64_t(1) << 32) + 1}) {
    CHECK(refusal({"dragon", {pool("purse", draws)}}) ==
          "refused: pool 0 of hoard 'dragon': it has " + std::to_string(draws) + " draws, and may have from 1 to 1000");
  }
}

}  // namespace

int main() {
  Loot loot = dungeon();
  a_chest_shows_the_odds_before_each_draw(loot);
  odds_after_impossible_draws_are_refused(loot);
  a_position_that_no_list_can_have_is_refused_too();
  a_bad_hoard_is_refused_by_name();
}
