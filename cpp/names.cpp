// Tests what a game is told about a name that isn't UTF-8.
#include "check.hpp"
#include "loot.hpp"

using namespace loot;
using std::string;

namespace {

template <class Call>
string error_of(Call call) {
  try {
    (void)call();
  } catch (const std::runtime_error &error) {
    return error.what();
  }
  return "";
}

const string latin_1 = "\xE9p\xE9" "e", complaint = R"( isn't UTF-8: '\xE9p\xE9e')";

void a_call_says_which_name_is_bad() {
  std::vector<Item> items = {{"gold"}, {"Crown", true}};
  for (int i = 0; i < 8; i++) items.push_back({"relic " + std::to_string(i), true});
  Loot loot(items, {{"boss", {item("gold", 1), item("Crown", 1)}}});

  auto both_say = [&](const string &table, const Player &player, const string &what) {
    CHECK(error_of([&] { return loot.roll(table, player, 0); }) == what + complaint);
    CHECK(error_of([&] { return loot.next_odds(table, player); }) == what + complaint);
  };
  both_say("boss", {10, {latin_1}}, "an owned item");
  both_say("boss", {10, {}, {{latin_1, 1}}}, "a player's counter");
  both_say(latin_1, {10}, "the table or hoard to roll");
  CHECK(error_of([&] { return loot.next_odds("boss", {10}, {{latin_1, {{"boss", 0}}, {}}}); }) ==
        "earlier draw 0: its item" + complaint);

  auto [outcomes, due] = loot.next_odds("boss", {10, {"épée"}});
  CHECK(outcomes.size() == 2 && outcomes[0].item == "gold" && outcomes[1].item == "Crown");
  for (const auto &[item, chance] : outcomes) CHECK(chance.numerator == "1" && chance.denominator == "2");
}

void loading_says_which_name_is_bad() {
  CHECK(error_of([] { return Loot({{latin_1}}, {}); }) == "an item's name" + complaint);
  CHECK(error_of([] { return Loot({}, {{latin_1, {}}}); }) == "a table's name" + complaint);
  CHECK(error_of([] { return Loot({}, {}, {{latin_1, {}}}); }) == "a hoard's name" + complaint);
  CHECK(error_of([] { return Loot({}, {}, {{"chest", {pool(latin_1, 3)}}}); }) ==
        "pool 0 of hoard 'chest': its table" + complaint);

  auto refusal = [](const Entry &entry) {
    return error_of([&] { return Loot({{"gold"}, {"Crown", true}}, {{"boss", {item("gold", 1), entry}}}); });
  };
  const string where = "entry 1 of table 'boss': ";
  CHECK(refusal(item(latin_1, 1)) == where + "its item" + complaint);
  CHECK(refusal(table(latin_1, 1)) == where + "its table" + complaint);
  CHECK(refusal(item("Crown", 1).guaranteed(latin_1, 5)) == where + "its counter" + complaint);
  CHECK(refusal(item("Crown", 1).with_substitute(latin_1)) == where + "its substitute" + complaint);
}

}  // namespace

int main() {
  a_call_says_which_name_is_bad();
  loading_says_which_name_is_bad();
}
