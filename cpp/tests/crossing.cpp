// Tests that every value crosses between C++ and the library unchanged. Each number is tried at
// both ends of its type and around each power of two, where the answer shows a difference of one.
#include <cmath>
#include <limits>

#include "helpers.hpp"

using namespace loot;
using std::string, std::to_string;

namespace {

template <class Number>
std::set<Number> edges() {
  using limits = std::numeric_limits<Number>;
  std::set<Number> all = {limits::min(), limits::min() + 1, limits::max() - 1, limits::max()};
  for (int bit = 0; bit < limits::digits; bit++) {
    Number power = Number(1) << bit;
    all.insert({power - 1, power, power + 1});
    if constexpr (limits::is_signed) all.insert({1 - power, -power, -1 - power});
  }
  return all;
}

Loot one_table(const std::vector<Entry> &entries) { return Loot({{"coin"}, {"gem"}}, {{"rat", entries}}); }

void weights() {
  for (uint32_t weight : edges<uint32_t>()) {
    for (const Entry &entry : {item("gem", weight), table("chest", weight), nothing(weight)}) {
      Loot loot({{"coin"}, {"gem"}}, {{"rat", {item("coin", 1), entry}}, {"chest", {item("gem", 1)}}});
      Odds odds = loot.next_odds("rat", {1});
      uint64_t total = uint64_t(weight) + 1;
      CHECK(odds.outcomes[0].chance.denominator == to_string(total));
      CHECK(odds.outcomes[0].chance.approximate == 1 / double(total));
      if (weight > 0) CHECK(odds.outcomes[1].chance.numerator == to_string(weight));
    }
  }
}

void levels() {
  for (int64_t limit : edges<int64_t>()) {
    Loot loot({{"gem"}}, {{"from", {item("gem", 1).from_level(limit)}}, {"up to", {item("gem", 1).up_to_level(limit)}}});
    Loot pools({}, {{"rat", {}}}, {{"from", {pool("rat", 1).from_level(limit)}}, {"up to", {pool("rat", 1).up_to_level(limit)}}});
    for (int64_t level : edges<int64_t>()) {
      for (const auto &[name, is_open] : {std::pair{"from", level >= limit}, {"up to", level <= limit}}) {
        CHECK(loot.roll(name, {level}, 0).rolls[0][0].item.has_value() == is_open);
        CHECK(loot.next_odds(name, {level}).outcomes[0].item.has_value() == is_open);
        CHECK(pools.roll(name, {level}, 0).rolls[0][0].pool.has_value() == is_open);
      }
    }
  }
}

void promises_and_counters() {
  for (uint32_t within : edges<uint32_t>()) {
    if (within == 0) continue;
    Loot loot = one_table({nothing(1), item("gem", 0).guaranteed("gem", within)});
    for (uint32_t misses : edges<uint32_t>()) {
      Player player{1, {}, {{"gem", misses}, {"retired", misses}}};
      bool is_due = misses >= within - 1;
      Haul haul = loot.roll("rat", player, 0);
      CHECK(haul.rolls[0][0].item.has_value() == is_due);
      CHECK(haul.counters == Counters{{"gem", is_due ? 0 : misses + 1}, {"retired", misses}});
      CHECK(loot.next_odds("rat", player).due.size() == (is_due ? 1 : 0));
    }
  }
}

void seeds() {
  Loot loot = one_table({item("coin", UINT32_MAX), item("gem", UINT32_MAX), nothing(UINT32_MAX)});
  auto entries_taken = [&](uint64_t seed) {
    string taken;
    for (const auto &draws : loot.roll("rat", {1}, seed, 24).rolls) taken += to_string(draws[0].path[0].entry);
    return taken;
  };
  CHECK(entries_taken(UINT64_MAX) == "121212121100110202110121");  // The same as in odds.tests.

  std::set<string> different;
  for (uint64_t seed : edges<uint64_t>()) CHECK(different.insert(entries_taken(seed)).second);
}

// These two take memory in proportion, so they only go past 16 bits.
void counts_and_positions() {
  const uint32_t many = 70'000;
  CHECK(one_table({nothing(1)}).roll("rat", {1}, 0, many).rolls.size() == many);

  std::vector<Entry> entries(many, nothing(0));
  entries.push_back(item("gem", 1));
  CHECK(one_table(entries).roll("rat", {1}, 0).rolls[0][0].path[0].entry == many);
}

// A draw that's passed back has to have just the positions that it came with.
void positions_in_earlier_draws() {
  const size_t many = 70'000;
  std::vector<Entry> entries(many, nothing(0));
  entries.push_back(nothing(1));
  std::vector<Pool> pools(many, pool("rat", 1).from_level(2));
  pools.push_back(pool("rat", 2));
  Loot loot({}, {{"rat", entries}}, {{"nest", pools}});

  Draw first = loot.roll("nest", {1}, 0).rolls[0][0];
  CHECK(first.pool == many && loot.next_odds("nest", {1}, {first}).pool == many);
  for (size_t offset : edges<size_t>()) {
    Draw other_pool = first, other_entry = first;
    *other_pool.pool += offset;
    other_entry.path[0].entry += offset;
    for (const Draw &draw : {other_pool, other_entry}) {
      string error = error_of([&] { return loot.next_odds("nest", {1}, {draw}); });
      CHECK(offset == 0 ? error.empty() : is_refusal(error));
    }
  }
}

// Each parameter takes the number exactly if its type can hold that, and otherwise refuses it.
template <class Number>
void exact_or_refused(Number number, bool fits_u32, bool fits_i64) {
  auto expect = [&](bool fits, auto call) { CHECK(fits ? Number(call()) == number : is_refusal(error_of(call))); };
  expect(fits_u32, [&] { return item("gem", number).weight; });
  expect(fits_u32, [&] { return table("rat", number).weight; });
  expect(fits_u32, [&] { return nothing(number).weight; });
  expect(fits_u32, [&] { return item("gem", 1).guaranteed("gem", number).guarantee->within; });
  expect(fits_i64, [&] { return *nothing(1).from_level(number).min_level; });
  expect(fits_i64, [&] { return *nothing(1).up_to_level(number).max_level; });
  expect(fits_i64, [&] { return pool("rat", number).draws; });
  expect(fits_i64, [&] { return *pool("rat", 1).from_level(number).min_level; });
  expect(fits_i64, [&] { return *pool("rat", 1).up_to_level(number).max_level; });

  // A large count that fits would take too much memory.
  if (!fits_u32 || number < 100) {
    expect(fits_u32, [&] { return one_table({}).roll("rat", {1}, 0, number).rolls.size(); });
  }
}

void numbers_of_other_types() {
  for (int32_t number : edges<int32_t>()) exact_or_refused(number, number >= 0, true);
  for (int64_t number : edges<int64_t>()) exact_or_refused(number, number >= 0 && number <= UINT32_MAX, true);
  for (uint64_t number : edges<uint64_t>()) exact_or_refused(number, number <= UINT32_MAX, number <= INT64_MAX);
  for (int bit = -3; bit < 70; bit++) {
    exact_or_refused(std::ldexp(1.0f, bit), bit >= 0 && bit < 32, bit >= 0 && bit < 63);
    exact_or_refused(std::ldexp(-1.0, bit), false, bit >= 0 && bit <= 63);
  }
  for (double number : {0.0, -0.0, 4294967295.0}) exact_or_refused(number, true, true);
  for (double number : {2.5, 4294967295.5, HUGE_VAL, -HUGE_VAL, std::nan("")}) exact_or_refused(number, false, false);

  enum Rarity { unset = -1, common = 70 };
  exact_or_refused(unset, false, true);
  exact_or_refused(common, true, true);
}

// An empty name isn't a missing one, and a name doesn't end at a zero byte.
void names() {
  for (const string &name : {string(), string("a\0b", 3), string("épée 🗡"), string(70'000, 'x')}) {
    Loot loot({{name, true}}, {{"boss", {table(name, 1)}}, {name, {item(name, 1).guaranteed(name, 9)}}});
    Player due{1, {}, {{name, 8}}};
    Haul haul = loot.roll("boss", due, 0);
    const Draw &draw = haul.rolls[0][0];
    CHECK(draw.item == name && draw.guarantee == name && draw.path[1].table == name);
    CHECK(haul.counters == Counters{{name, 0}});

    Odds odds = loot.next_odds(name, due);
    CHECK(odds.outcomes[0].item == name && odds.due == std::vector<string>{name});
    CHECK(!loot.roll(name, {1, {name}}, 0).rolls[0][0].item);

    Loot hoard({{name}}, {{name, {item(name, 1).guaranteed(name, 9)}}}, {{name + "s", {pool(name, 2)}}});
    CHECK(hoard.next_odds(name + "s", due).guarantee == name);
    CHECK(!hoard.next_odds(name + "s", due, {hoard.roll(name + "s", due, 0).rolls[0][0]}).guarantee);

    Loot spare({{"Crown", true}, {name}}, {{"boss", {item("Crown", 1).with_substitute(name)}}});
    CHECK(spare.roll("boss", {1, {"Crown"}}, 0).rolls[0][0].item == name);
  }
}

// Every member of a collection crosses, and not just the first few.
void collections() {
  std::vector<Item> items;
  std::vector<Entry> entries;
  Player collector{1}, unlucky{1};
  std::vector<string> names;
  for (int i = 0; i < 300; i++) {
    const string &name = names.emplace_back(to_string(i));
    items.push_back({name, true});
    entries.push_back(item(name, 1).guaranteed(name, 9));
    collector.owned.insert(name);
    unlucky.counters[name] = 8;
  }
  Loot loot(items, {{"boss", entries}});
  CHECK(!loot.roll("boss", collector, 0).rolls[0][0].item);
  CHECK(loot.next_odds("boss", unlucky).due == names);

  Haul haul = loot.roll("boss", unlucky, 0);
  CHECK(haul.rolls[0].size() == names.size() && haul.counters.size() == names.size());
}

}  // namespace

int main() {
  weights();
  levels();
  promises_and_counters();
  seeds();
  counts_and_positions();
  positions_in_earlier_draws();
  numbers_of_other_types();
  names();
  collections();
}
