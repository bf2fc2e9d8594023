// Tests what a game is told about a name that isn't UTF-8.
#include <algorithm>
#include <random>

#include "helpers.hpp"

using namespace loot;
using std::string, std::to_string;

namespace {

const string latin_1 = "\xE9p\xE9" "e";

// The error for that name, when it's given as `what`.
string complaint(const string &what) { return "stopped: " + what + R"( isn't UTF-8: '\xE9p\xE9e')"; }

void a_call_says_which_name_is_bad() {
  std::vector<Item> items = {{"gold"}, {"Crown", true}};
  for (int i = 0; i < 8; i++) items.push_back({"relic " + to_string(i), true});
  Loot loot(items, {{"boss", {item("gold", 1), item("Crown", 1)}}});

  auto both_say = [&](const string &table, const Player &player, const string &what) {
    CHECK(error_of([&] { return loot.roll(table, player, 0); }) == complaint(what));
    CHECK(error_of([&] { return loot.next_odds(table, player); }) == complaint(what));
  };
  both_say("boss", {10, {latin_1}}, "an owned item");
  both_say("boss", {10, {}, {{latin_1, 1}}}, "a player's counter");
  both_say(latin_1, {10}, "the table or hoard to roll");
  CHECK(error_of([&] { return loot.next_odds("boss", {10}, {{latin_1, {{"boss", 0}}, {}}}); }) ==
        complaint("earlier draw 0: its item"));

  // The calls that stopped have lost nothing.
  CHECK(text(loot.next_odds("boss", {10, {"épée"}})) == "gold 1/2, Crown 1/2");
  CHECK(text(loot.roll("boss", {10, {"Crown"}}, 0)) == "boss0 gold,;");
}

void loading_says_which_name_is_bad() {
  CHECK(error_of([] { return Loot({{latin_1}}, {}); }) == complaint("an item's name"));
  CHECK(error_of([] { return Loot({}, {{latin_1, {}}}); }) == complaint("a table's name"));
  CHECK(error_of([] { return Loot({}, {}, {{latin_1, {}}}); }) == complaint("a hoard's name"));
  CHECK(error_of([] { return Loot({}, {}, {{"chest", {pool(latin_1, 3)}}}); }) ==
        complaint("pool 0 of hoard 'chest': its table"));

  auto refusal = [](const Entry &entry) {
    return error_of([&] { return Loot({{"gold"}, {"Crown", true}}, {{"boss", {item("gold", 1), entry}}}); });
  };
  const string where = "entry 1 of table 'boss': ";
  CHECK(refusal(item(latin_1, 1)) == complaint(where + "its item"));
  CHECK(refusal(table(latin_1, 1)) == complaint(where + "its table"));
  CHECK(refusal(item("Crown", 1).guaranteed(latin_1, 5)) == complaint(where + "its counter"));
  CHECK(refusal(item("Crown", 1).with_substitute(latin_1)) == complaint(where + "its substitute"));
}

struct Name {
  string bytes, shown;
};

// A zero byte is UTF-8, but it would end the message.
const Name good_pieces[] = {{"x", "x"}, {"é", "é"}, {"€", "€"}, {"🗡", "🗡"}, {"\uFFFD", "\uFFFD"}, {{'\0'}, R"(\x00)"}};

const Name bad_pieces[] = {
    {"\xE9", R"(\xE9)"},
    {"\x80", R"(\x80)"},
    {"\xFF\xFE", R"(\xFF\xFE)"},
    {"\xF0\x9F\x97", R"(\xF0\x9F\x97)"},          // cut short
    {"\xC0\xAF", R"(\xC0\xAF)"},                  // longer than it needs to be
    {"\xED\xA0\x80", R"(\xED\xA0\x80)"},          // a surrogate
    {"\xF4\x90\x80\x80", R"(\xF4\x90\x80\x80)"},  // past the last character
};

// Bad pieces are kept apart, since two of them could make a character.
Name random_bad_name(std::mt19937 &random) {
  Name name;
  auto add = [&](const auto &pieces, size_t count) {
    for (; count > 0; count--) {
      const Name &piece = pieces[random() % std::size(pieces)];
      name = {name.bytes + piece.bytes, name.shown + piece.shown};
    }
  };
  add(good_pieces, random() % 2 * (random() % 40));
  add(bad_pieces, 1);
  for (size_t more = random() % 3; more > 0; more--) {
    add(good_pieces, 1 + random() % 3);
    add(bad_pieces, 1);
  }
  add(good_pieces, random() % 3);
  return name;
}

// All that a game passes to load some tables, roll them and ask for odds. The last table's name has
// a zero byte, which mustn't cut short a message about its entries.
struct Game {
  std::vector<Item> items = {{"gold"}, {"épée", true}};
  std::vector<Table> tables = {
      {"boss", {nothing(0), table({'\0'}, 1).guaranteed("deep", 1)}},
      {{'\0'}, {item("gold", 1), item("épée", 1).guaranteed("sword", 9).with_substitute("gold").from_level(99)}},
  };
  std::vector<Hoard> hoards = {{"ghost", {}}, {"chest", {pool("boss", 3), pool("boss", 1).from_level(99)}}};
  string rolled = "chest", owned[2] = {"épée", "a house"}, counters[2] = {"deep", "retired"};
  std::vector<Draw> earlier = {{"gold", {{"boss", 1}, {{'\0'}, 0}}, "deep", 0}, {"gold", {{"boss", 1}, {{'\0'}, 0}}, {}, 0}};

  Player player() const { return {10, {owned[0], owned[1]}, {{counters[0], 1}, {counters[1], 1}}}; }
  Haul roll() const { return Loot(items, tables, hoards).roll(rolled, player(), 0); }
  Odds next_odds() const { return Loot(items, tables, hoards).next_odds(rolled, player(), earlier); }

  // Returns each name, with what a message should call it.
  std::vector<std::pair<string *, string>> names() {
    std::vector<std::pair<string *, string>> all = {{&rolled, "the table or hoard to roll"}};
    for (string &name : owned) all.push_back({&name, "an owned item"});
    for (string &name : counters) all.push_back({&name, "a player's counter"});
    for (Item &item : items) all.push_back({&item.name, "an item's name"});
    for (auto &[name, entries] : tables) {
      all.push_back({&name, "a table's name"});
      for (size_t at = 0; at < entries.size(); at++) {
        Entry &entry = entries[at];
        string its = "entry " + to_string(at) + " of table '" + (name == "boss" ? name : R"(\x00)") + "': its ";
        if (entry.kind == Entry::Kind::item) all.push_back({&entry.name, its + "item"});
        if (entry.kind == Entry::Kind::table) all.push_back({&entry.name, its + "table"});
        if (entry.guarantee) all.push_back({&entry.guarantee->counter, its + "counter"});
        if (entry.substitute) all.push_back({&*entry.substitute, its + "substitute"});
      }
    }
    for (auto &[name, pools] : hoards) {
      all.push_back({&name, "a hoard's name"});
      for (size_t at = 0; at < pools.size(); at++) {
        all.push_back({&pools[at].table, "pool " + to_string(at) + " of hoard '" + name + "': its table"});
      }
    }
    for (size_t at = 0; at < earlier.size(); at++) {
      string draw = "earlier draw " + to_string(at) + ": ";
      all.push_back({&*earlier[at].item, draw + "its item"});
      if (earlier[at].guarantee) all.push_back({&*earlier[at].guarantee, draw + "its guarantee's counter"});
      for (Step &step : earlier[at].path) all.push_back({&step.table, draw + "a table in its path"});
    }
    return all;
  }
};

// Whichever names are bad, and however, the message is about one of them.
void any_bad_name_is_found_and_shown() {
  CHECK(Game().next_odds().pool == 0u);
  std::mt19937 random(1);
  for (int trial = 0; trial < 5000; trial++) {
    Game game;
    auto names = game.names();
    std::shuffle(names.begin(), names.end(), random);
    names.resize(trial % 4 == 0 ? 3 : 1);

    std::set<string> for_odds, for_roll;
    for (const auto &[place, what] : names) {
      Name name = random_bad_name(random);
      *place = name.bytes;
      string message = "stopped: " + what + " isn't UTF-8: '" + name.shown + "'";
      for_odds.insert(message);
      if (what.find("earlier draw") == string::npos) for_roll.insert(message);
    }
    if (for_roll.empty()) for_roll.insert("");
    CHECK(for_odds.count(error_of([&] { return game.next_odds(); })));
    CHECK(for_roll.count(error_of([&] { return game.roll(); })));
  }
}

// This entry is refused before it's loaded, and a bad name mustn't spoil that message either.
void a_second_guarantee_says_which_name_is_bad() {
  auto refusal = [](const string &name, const string &first, const string &second) {
    return error_of([&] { return item(name, 1).guaranteed(first, 5).guaranteed(second, 50); });
  };
  CHECK(refusal(latin_1, "a", "b") == complaint(R"(the entry for item '\xE9p\xE9e': its item)"));
  CHECK(refusal("Crown", latin_1, "b") == complaint("the entry for item 'Crown': its counter"));
  CHECK(refusal("Crown", "a", latin_1) == complaint("the entry for item 'Crown': its counter"));
}

}  // namespace

int main() {
  any_bad_name_is_found_and_shown();
  a_second_guarantee_says_which_name_is_bad();
  a_call_says_which_name_is_bad();
  loading_says_which_name_is_bad();
}
