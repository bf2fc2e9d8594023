// Tests that guarantees are kept, and that building an entry never loses one.
#include <random>

#include "helpers.hpp"

using namespace loot;

namespace {

void every_player_gets_one_sword_in_time(const Loot &loot) {
  for (uint64_t career = 0; career < 300; career++) {
    Player player{10};
    for (int kill = 1; kill <= 40; kill++) {
      Haul haul = loot.roll("boss", player, career * 100 + kill);
      player.counters = haul.counters;
      if (haul.rolls[0][0].item == "épée") CHECK(player.owned.insert("épée").second);
      CHECK(kill < 20 || player.owned.count("épée"));
    }
  }
}

void a_guaranteed_table_gives_an_item() {
  Loot loot({{"gold"}, {"ruby"}}, {{"boss", {item("gold", 9), table("rare", 1).guaranteed("rare", 10)}},
                                   {"rare", {item("ruby", 1), nothing(3)}}});
  Player due{1, {}, {{"rare", 9}}};
  CHECK(text(loot.next_odds("boss", due)) == "ruby 1/1!rare; due rare");
  CHECK(text(loot.roll("boss", due, 0)) == "boss1 rare0 ruby!rare,; rare=0");
  CHECK(text(loot.roll("boss", {1, {}, {{"rare", 5}}}, 10)) == "boss1 rare1 -,; rare=6");
}

Loot boss_with(std::vector<Entry> entries) {
  entries.insert(entries.begin(), item("gold", 1'000'000'000));
  return Loot({{"gold"}, {"ruby"}, {"gem"}, {"Crown", true}}, {{"boss", entries}, {"vault", {item("Crown", 1)}}});
}

void a_bad_guarantee_is_refused_with_its_entry() {
  auto refusal = [](const std::vector<Entry> &entries) { return error_of([&] { boss_with(entries); }); };
  CHECK(refusal({nothing(1).guaranteed("a", 5)}) ==
        "refused: entry 1 of table 'boss': it has a guarantee, but gives nothing");
  CHECK(refusal({item("ruby", 1).guaranteed("a", 0)}) == "refused: entry 1 of table 'boss': it's guaranteed within 0 rolls");
  CHECK(refusal({item("ruby", 1).guaranteed("a", 5), item("gem", 1).guaranteed("a", 5)}) ==
        "refused: entry 2 of table 'boss': the counter 'a' already counts misses of something else");
}

void a_second_guarantee_under_another_counter_is_refused() {
  auto refusal = [](const Entry &entry) {
    return error_of([&] { boss_with({entry.guaranteed("a", 5).guaranteed("b", 50)}); });
  };
  const std::string reason =
      ": it's guaranteed under 'a', and can't also be under 'b'. For both, use a second entry of weight 0";
  CHECK(refusal(item("Crown", 1)) == "refused: the entry for item 'Crown'" + reason);
  CHECK(refusal(table("vault", 1)) == "refused: the entry for table 'vault'" + reason);
  CHECK(refusal(nothing(1)) == "refused: the entry for nothing" + reason);
}

void a_promise_may_be_replaced_or_have_a_second_entry() {
  Loot shortened = boss_with({item("Crown", 1).guaranteed("a", 50).guaranteed("a", 5)});
  CHECK(text(shortened.next_odds("boss", {10, {}, {{"a", 4}}})) == "Crown 1/1!a; due a");

  Loot both = boss_with({item("Crown", 1).guaranteed("a", 5), item("Crown", 0).guaranteed("b", 50)});
  CHECK(text(both.roll("boss", {10, {}, {{"a", 4}, {"b", 20}}}, 0)) == "boss1 Crown!a,; a=0 b=0");
}

void assigning_to_the_member_replaces_or_clears_a_guarantee() {
  Entry crown = item("Crown", 0).guaranteed("a", 5);
  crown.guarantee = Guarantee{"b", 50};
  Loot loot = boss_with({crown});
  CHECK(text(loot.next_odds("boss", {10, {}, {{"a", 4}}})) == "gold 1/1");
  CHECK(text(loot.next_odds("boss", {10, {}, {{"b", 49}}})) == "Crown 1/1!b; due b");

  crown.guarantee.reset();
  CHECK(text(boss_with({crown.guaranteed("c", 7)}).next_odds("boss", {10, {}, {{"c", 6}}})) == "Crown 1/1!c; due c");
}

// However an entry is built, it's refused for having two counters, or else the last promise that it
// was given under each counter falls due on just that roll.
void no_way_of_building_an_entry_loses_a_promise() {
  const std::string counters[] = {"a", "b", "A", "", std::string("a\0b", 3)};
  std::mt19937 random(1);
  for (int trial = 0; trial < 5000; trial++) {
    bool is_item = random() % 2 == 0;
    Entry entry = is_item ? item("Crown", random() % 2) : table("vault", random() % 2);
    Counters promised;
    auto build = [&] {
      for (size_t steps = random() % 7; steps > 0; steps--) {
        size_t step = random() % 5;
        if (step == 0) entry = entry.from_level(random() % 11);
        if (step == 1) entry = entry.up_to_level(10 + random() % 11);
        if (step == 2 && is_item) entry = entry.with_substitute("gold");
        if (step < 3) continue;
        const std::string &counter = counters[random() % std::size(counters)];
        promised[counter] = uint32_t(2 + random() % 50);
        entry = entry.guaranteed(counter, promised[counter]);
      }

      Loot loot = boss_with({entry});
      for (const auto &[counter, within] : promised) {
        CHECK(loot.next_odds("boss", {10, {}, {{counter, within - 2}}}).due.empty());
        CHECK(loot.roll("boss", {10, {}, {{counter, within - 1}}}, 0).rolls[0][0].guarantee == counter);
      }
    };
    std::string error = error_of(build);
    CHECK(promised.size() > 1 ? is_refusal(error) : error.empty());
  }
}

}  // namespace

int main() {
  Loot loot = dungeon();
  every_player_gets_one_sword_in_time(loot);
  a_guaranteed_table_gives_an_item();
  a_bad_guarantee_is_refused_with_its_entry();
  a_second_guarantee_under_another_counter_is_refused();
  a_promise_may_be_replaced_or_have_a_second_entry();
  assigning_to_the_member_replaces_or_clears_a_guarantee();
  no_way_of_building_an_entry_loses_a_promise();
}
