// Tests entries that give a substitute for a unique item that the player owns.
#include "helpers.hpp"

using namespace loot;

namespace {

void an_owned_item_gives_way_to_its_substitute() {
  Entry crown = item("Crown", 1).with_substitute("shard").from_level(10).guaranteed("crown", 50);
  Loot loot({{"shard"}, {"Crown", true}}, {{"throne", {crown}}}, {{"king", {pool("throne", 3)}}});
  Haul haul = loot.roll("king", {10}, 0);
  CHECK(text(haul) == "0:throne0 Crown,0:throne0 shard,0:throne0 shard,; crown=0");
  CHECK(text(loot.next_odds("king", {10})) == "0: Crown 1/1");
  CHECK(text(loot.next_odds("king", {10}, {haul.rolls[0][0]})) == "0: shard 1/1");
  CHECK(error_of([&] { return loot.next_odds("king", {10}, {haul.rolls[0][1]}); }) ==
        "refused: draw 0 isn't one that this player's roll could have made");

  CHECK(text(loot.roll("throne", {10, {"Crown"}, {{"crown", 49}}}, 0)) == "throne0 shard,; crown=49");
}

void a_second_substitute_replaces_the_first() {
  Entry crown = item("Crown", 1).with_substitute("gem").with_substitute("ruby");
  Loot loot({{"gold"}, {"ruby"}, {"gem"}, {"Crown", true}}, {{"boss", {item("gold", 1), crown}}});
  CHECK(text(loot.next_odds("boss", {10, {"Crown"}})) == "gold 1/2, ruby 1/2");
}

void a_bad_substitute_is_refused_with_its_entry() {
  auto refusal = [](const Entry &entry) {
    return error_of(
        [&] { Loot({{"gold"}, {"shard"}, {"Crown", true}}, {{"dragon", {nothing(1), entry}}, {"legend", {}}}); });
  };
  const std::string where = "refused: entry 1 of table 'dragon': ";
  for (std::string name : {"shrad", "", "legend"}) {
    CHECK(refusal(item("Crown", 1).with_substitute(name)) ==
          where + "there's no item called '" + name + "' to be its substitute");
  }
  for (const Entry &entry : {item("gold", 1), table("legend", 1), nothing(1)}) {
    CHECK(refusal(entry.with_substitute("shard")) == where + "it has a substitute, but isn't for a unique item");
  }
  CHECK(refusal(item("Crown", 1).with_substitute("Crown")) == where + "its substitute is its own item");
}

}  // namespace

int main() {
  an_owned_item_gives_way_to_its_substitute();
  a_second_substitute_replaces_the_first();
  a_bad_substitute_is_refused_with_its_entry();
}
