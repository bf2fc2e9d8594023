// Tests the built library as a game would call it.
#include <future>
#include <random>

#include "helpers.hpp"

using namespace loot;

namespace {

// The definitions are gone when this returns, so the library has to have kept its own copy.
Loot dungeon() {
  return Loot({{"coin"}, {"gem"}, {"épée", true}},
              {
                  {"rare", {item("gem", 2), item("épée", 1).guaranteed("sword", 20)}},
                  {"boss", {item("coin", 6).up_to_level(30), table("rare", 1).from_level(10), nothing(3)}},
                  {"rat", {nothing(1), item("coin", 0).guaranteed("a", 2), item("gem", 0).guaranteed("b", 2)}},
              },
              {{"dragon", {pool("rat", 1).up_to_level(5), pool("boss", 2).from_level(3), pool("rare", 1).from_level(3)}}});
}

void odds_follow_the_player(const Loot &loot) {
  CHECK(text(loot.next_odds("boss", {9})) == "coin 2/3, - 1/3");
  CHECK(text(loot.next_odds("boss", {10})) == "coin 3/5, gem 1/15, épée 1/30, - 3/10");
  CHECK(text(loot.next_odds("boss", {31, {"épée"}})) == "gem 1/4, - 3/4");
  CHECK(loot.next_odds("boss", {9}).outcomes[0].chance.approximate == 2.0 / 3.0);

  CHECK(text(loot.next_odds("boss", {10, {}, {{"sword", 19}}})) == "épée 1/1!sword; due sword");
}

void a_haul_has_drops_paths_and_counters(const Loot &loot) {
  Haul forced = loot.roll("boss", {10, {}, {{"sword", 19}, {"retired", UINT32_MAX}}}, UINT64_MAX);
  CHECK(text(forced) == "boss1 rare1 épée!sword,; retired=4294967295 sword=0");
  CHECK(text(loot.roll("rat", {1}, 0, 3)) == "rat0 -,;rat1 coin!a,rat2 gem!b,;rat0 -,; a=1 b=1");
  CHECK(loot.roll("rat", {1}, 0, 0).rolls.empty());
}

void every_player_gets_one_sword_in_time(const Loot &loot) {
  for (uint64_t career = 0; career < 300; career++) {
    Player player{10};
    for (int kill = 1; kill <= 40; kill++) {
      Haul haul = loot.roll("boss", player, career * 100 + kill);
      player.counters = haul.counters;
      if (haul.rolls[0][0].item == "épée") CHECK(player.owned.insert("épée").second);
      CHECK(kill < 20 || player.owned.count("épée"));
    }
  }
}

void a_guaranteed_table_gives_an_item() {
  Loot loot({{"gold"}, {"ruby"}}, {{"boss", {item("gold", 9), table("rare", 1).guaranteed("rare", 10)}},
                                   {"rare", {item("ruby", 1), nothing(3)}}});
  Player due{1, {}, {{"rare", 9}}};
  CHECK(text(loot.next_odds("boss", due)) == "ruby 1/1!rare; due rare");
  CHECK(text(loot.roll("boss", due, 0)) == "boss1 rare0 ruby!rare,; rare=0");
  CHECK(text(loot.roll("boss", {1, {}, {{"rare", 5}}}, 10)) == "boss1 rare1 -,; rare=6");
}

void a_chest_shows_the_odds_before_each_draw(const Loot &loot) {
  Player due{5, {}, {{"sword", 19}}};
  for (uint64_t seed = 0; seed < 100; seed++) {
    Haul haul = loot.roll("dragon", due, seed);
    bool has_coin = haul.rolls[0][1].item || haul.rolls[0][2].item;  // That keeps the rat's guarantee too.
    CHECK(haul.counters == Counters{{"a", has_coin ? 0 : 1}, {"b", 1}, {"sword", 0}});

    std::vector<Draw> shown;
    std::vector<std::string> all;
    for (const Draw &draw : haul.rolls[0]) {
      Odds odds = loot.next_odds("dragon", due, shown);
      CHECK(odds.pool == draw.pool && odds.guarantee == draw.guarantee);
      all.push_back(text(odds));
      shown.push_back(draw);
    }
    CHECK(all == std::vector<std::string>{"0: - 1/1; due sword", "1: coin 2/3, - 1/3; due sword",
                                          "1: coin 2/3, - 1/3; due sword", "2: épée 1/1!sword; due sword"});
  }

  // Neither a table nor a hoard with no pool open gives a pool.
  Loot closed({}, {{"rat", {}}}, {{"ghost", {pool("rat", 1).from_level(2)}}});
  for (const char *name : {"rat", "ghost"}) {
    CHECK(!closed.roll(name, {1}, 0).rolls[0][0].pool && !closed.next_odds(name, {1}).pool);
  }
}

void odds_after_impossible_draws_are_refused(const Loot &loot) {
  auto refusal = [&](const std::vector<Draw> &earlier) {
    return error_of([&] { return loot.next_odds("dragon", {5}, earlier); });
  };
  Draw blank{std::nullopt, {{"rat", 0}}, std::nullopt, 0};
  CHECK(refusal({blank}) == "");
  CHECK(refusal({blank, blank}) == "refused: draw 1 isn't one that this player's roll could have made");
  CHECK(refusal(loot.roll("dragon", {5}, 0).rolls[0]) == "refused: the roll makes no draw after these");
}

// These are ways in which a game could use a draw and its odds before there were hoards.
void draws_and_odds_are_built_and_unpacked_without_pools(const Loot &loot) {
  Draw draw{"gem", {{"rat", 2}}, "b"};
  auto &[item, path, guarantee] = draw;
  CHECK(&item == &draw.item && &path == &draw.path && &guarantee == &draw.guarantee);

  auto [outcomes, due] = loot.next_odds("rat", {1, {}, {{"b", 1}}});
  const Odds odds{outcomes, due};
  const auto &[same_outcomes, same_due] = odds;
  CHECK(same_outcomes[0].item == "gem" && same_due == std::vector<std::string>{"b"});
}

void an_owned_item_gives_way_to_its_substitute() {
  Entry crown = item("Crown", 1).with_substitute("shard").from_level(10).guaranteed("crown", 50);
  Loot loot({{"shard"}, {"Crown", true}}, {{"throne", {crown}}}, {{"king", {pool("throne", 3)}}});
  Haul haul = loot.roll("king", {10}, 0);
  CHECK(text(haul) == "0:throne0 Crown,0:throne0 shard,0:throne0 shard,; crown=0");
  CHECK(text(loot.next_odds("king", {10})) == "0: Crown 1/1");
  CHECK(text(loot.next_odds("king", {10}, {haul.rolls[0][0]})) == "0: shard 1/1");
  CHECK(error_of([&] { return loot.next_odds("king", {10}, {haul.rolls[0][1]}); }) ==
        "refused: draw 0 isn't one that this player's roll could have made");

  CHECK(text(loot.roll("throne", {10, {"Crown"}, {{"crown", 49}}}, 0)) == "throne0 shard,; crown=49");
}

void a_bad_substitute_is_refused_with_its_entry() {
  auto refusal = [](const Entry &entry) {
    return error_of(
        [&] { Loot({{"gold"}, {"shard"}, {"Crown", true}}, {{"dragon", {nothing(1), entry}}, {"legend", {}}}); });
  };
  const std::string where = "refused: entry 1 of table 'dragon': ";
  for (std::string name : {"shrad", "", "legend"}) {
    CHECK(refusal(item("Crown", 1).with_substitute(name)) ==
          where + "there's no item called '" + name + "' to be its substitute");
  }
  for (const Entry &entry : {item("gold", 1), table("legend", 1), nothing(1)}) {
    CHECK(refusal(entry.with_substitute("shard")) == where + "it has a substitute, but isn't for a unique item");
  }
  CHECK(refusal(item("Crown", 1).with_substitute("Crown")) == where + "its substitute is its own item");
}

Loot boss_with(std::vector<Entry> entries) {
  entries.insert(entries.begin(), item("gold", 1'000'000'000));
  return Loot({{"gold"}, {"Crown", true}}, {{"boss", entries}, {"vault", {item("Crown", 1)}}});
}

void a_second_guarantee_under_another_counter_is_refused() {
  auto refusal = [](const Entry &entry) {
    return error_of([&] { boss_with({entry.guaranteed("a", 5).guaranteed("b", 50)}); });
  };
  const std::string reason =
      ": it's guaranteed under 'a', and can't also be under 'b'. For both, use a second entry of weight 0";
  CHECK(refusal(item("Crown", 1)) == "refused: the entry for item 'Crown'" + reason);
  CHECK(refusal(table("vault", 1)) == "refused: the entry for table 'vault'" + reason);
  CHECK(refusal(nothing(1)) == "refused: the entry for nothing" + reason);
}

void a_promise_may_be_replaced_or_have_a_second_entry() {
  Loot shortened = boss_with({item("Crown", 1).guaranteed("a", 50).guaranteed("a", 5)});
  CHECK(text(shortened.next_odds("boss", {10, {}, {{"a", 4}}})) == "Crown 1/1!a; due a");

  Loot both = boss_with({item("Crown", 1).guaranteed("a", 5), item("Crown", 0).guaranteed("b", 50)});
  CHECK(text(both.roll("boss", {10, {}, {{"a", 4}, {"b", 20}}}, 0)) == "boss1 Crown!a,; a=0 b=0");
}

// However an entry is built, it's refused for having two counters, or else the last promise that it
// was given under each counter falls due on just that roll.
void no_way_of_building_an_entry_loses_a_promise() {
  const std::string counters[] = {"a", "b", "A", "", std::string("a\0b", 3)};
  std::mt19937 random(1);
  for (int trial = 0; trial < 5000; trial++) {
    bool is_item = random() % 2 == 0;
    Entry entry = is_item ? item("Crown", random() % 2) : table("vault", random() % 2);
    Counters promised;
    auto build = [&] {
      for (size_t steps = random() % 7; steps > 0; steps--) {
        size_t step = random() % 5;
        if (step == 0) entry = entry.from_level(random() % 11);
        if (step == 1) entry = entry.up_to_level(10 + random() % 11);
        if (step == 2 && is_item) entry = entry.with_substitute("gold");
        if (step < 3) continue;
        const std::string &counter = counters[random() % std::size(counters)];
        promised[counter] = uint32_t(2 + random() % 50);
        entry = entry.guaranteed(counter, promised[counter]);
      }

      Loot loot = boss_with({entry});
      for (const auto &[counter, within] : promised) {
        CHECK(loot.next_odds("boss", {10, {}, {{counter, within - 2}}}).due.empty());
        CHECK(loot.roll("boss", {10, {}, {{counter, within - 1}}}, 0).rolls[0][0].guarantee == counter);
      }
    };
    std::string error = error_of(build);
    CHECK(promised.size() > 1 ? is_refusal(error) : error.empty());
  }
}

// A game could do this before there were substitutes.
void entries_are_built_and_unpacked_without_substitutes() {
  Entry entry{Entry::Kind::item, "gem", 3, 1, 9, Guarantee{"b", 2}};
  auto &[kind, name, weight, min_level, max_level, guarantee] = entry;
  CHECK(&kind == &entry.kind && &name == &entry.name && &weight == &entry.weight);
  CHECK(&min_level == &entry.min_level && &max_level == &entry.max_level && &guarantee == &entry.guarantee);
  CHECK(!entry.substitute);
}

void mistakes_throw_and_lose_nothing(const Loot &loot) {
  CHECK(error_of([] { Loot({}, {{"rat", {item("con", 1)}}}); }) ==
        "refused: entry 0 of table 'rat': there's no item called 'con'");
  CHECK(error_of([] { Loot({}, {{"a", {table("b", 1)}}, {"b", {table("a", 1)}}}); }) ==
        "refused: these tables lead back to themselves: a, b");
  CHECK(error_of([&] { return loot.roll("bat", {1}, 0); }) == "refused: there's no table called 'bat'");
  CHECK(error_of([] { return Loot({}, {}).next_odds("", {1}); }) == "refused: there's no table called ''");
  CHECK(text(loot.roll("rat", {1}, 0)) == "rat0 -,; a=1 b=1");
}

void a_bad_hoard_is_refused_by_name() {
  auto refusal = [](const Hoard &hoard, const Entry &entry = nothing(1)) {
    return error_of([&] { Loot({}, {{"purse", {entry}}}, {hoard}); });
  };
  CHECK(refusal({"dragon", {pool("purse", 1), pool("purse", 1000).from_level(5).up_to_level(5)}}) == "");
  CHECK(refusal({"purse", {}}) == "refused: hoard 'purse' has the name of a table or of another hoard");
  CHECK(refusal({"dragon", {pool("purse", 1), pool("pouch", 1)}}) ==
        "refused: pool 1 of hoard 'dragon': there's no table called 'pouch'");
  CHECK(refusal({"dragon", {pool("purse", 1).from_level(5).up_to_level(4)}}) ==
        "refused: pool 0 of hoard 'dragon': its lowest level is above its highest");
  CHECK(refusal({"dragon", {pool("dragon", 1)}}) ==
        "refused: pool 0 of hoard 'dragon': it leads to 'dragon', which is a hoard and not a table");
  CHECK(refusal({"dragon", {}}, table("dragon", 1)) ==
        "refused: entry 0 of table 'purse': it leads to 'dragon', which is a hoard and not a table");
  for (int64_t draws : {int64_t(-1), int64_t(0), int64_t(1001), (int64_t(1) << 32) + 1}) {
    CHECK(refusal({"dragon", {pool("purse", draws)}}) ==
          "refused: pool 0 of hoard 'dragon': it has " + std::to_string(draws) + " draws, and may have from 1 to 1000");
  }
}

void a_negative_or_fractional_weight_is_refused() {
  CHECK(error_of([] { item("gem", -1); }) == "refused: -1 isn't a whole number from 0 to 4294967295");
  CHECK(error_of([] { item("gem", 0.5); }) == "refused: 0.5 isn't a whole number from 0 to 4294967295");
}

void a_loot_still_works_after_a_move() {
  Loot first = dungeon(), second = std::move(first), third({}, {});
  third = std::move(second);
  for (const Loot *loot : {&first, &second, &third}) {
    CHECK(text(loot->roll("rat", {1}, 0)) == "rat0 -,; a=1 b=1");
    CHECK(text(loot->next_odds("rat", {1})) == "- 1/1");
  }
}

void threads_share_the_tables(const Loot &loot) {
  auto play = [&] {
    std::string all;
    for (uint64_t seed = 0; seed < 500; seed++) {
      all += text(loot.roll("boss", {10}, seed, 25)) + text(loot.next_odds("boss", {int64_t(seed % 40)}));
      Haul kill = loot.roll("dragon", {10}, seed);
      all += text(kill) + text(loot.next_odds("dragon", {10}, {kill.rolls[0][0]}));
    }
    return all;
  };
  std::string alone = play();
  std::vector<std::future<std::string>> threads;
  for (int i = 0; i < 4; i++) threads.push_back(std::async(std::launch::async, play));
  for (auto &thread : threads) CHECK(thread.get() == alone);
}

}  // namespace

int main() {
  Loot loot = dungeon();
  odds_follow_the_player(loot);
  a_haul_has_drops_paths_and_counters(loot);
  every_player_gets_one_sword_in_time(loot);
  a_guaranteed_table_gives_an_item();
  a_chest_shows_the_odds_before_each_draw(loot);
  odds_after_impossible_draws_are_refused(loot);
  draws_and_odds_are_built_and_unpacked_without_pools(loot);
  an_owned_item_gives_way_to_its_substitute();
  a_bad_substitute_is_refused_with_its_entry();
  no_way_of_building_an_entry_loses_a_promise();
  a_second_guarantee_under_another_counter_is_refused();
  a_promise_may_be_replaced_or_have_a_second_entry();
  entries_are_built_and_unpacked_without_substitutes();
  mistakes_throw_and_lose_nothing(loot);
  a_bad_hoard_is_refused_by_name();
  a_negative_or_fractional_weight_is_refused();
  a_loot_still_works_after_a_move();
  threads_share_the_tables(loot);
}
