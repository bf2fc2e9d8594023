import ./helpers { blank, for_levels, gives, leads_to, load }
import ./tables { Step }

fn newcomer() -> Player { Player { level: 1 } }

// Returns what each draw gave, with "-" for nothing.
fn drops(haul: Haul) -> List<Text> {
  haul.rolls.flat_map(draws => draws.map(draw => draw.item else "-"))
}

test "a roll gives the item and the path to it" (seed: u64) {
  loot = load([("boss", [blank(0), leads_to("chest")]), ("chest", [gives("gem")])])
  path = [Step { table: "boss", entry: 1 }, Step { table: "chest", entry: 0 }]
  expect roll(loot, "boss", newcomer(), seed).rolls == [[Draw { item: "gem", path }]]
}

test "getting nothing has a path too, unless the table had no entry to take" {
  loot = load([("rat", [blank()]), ("empty", [])])
  path = [Step { table: "rat", entry: 0 }]
  expect roll(loot, "rat", newcomer(), 1).rolls == [[Draw { item: none, path }]]
  expect roll(loot, "empty", newcomer(), 1).rolls == [[Draw { item: none, path: [] }]]
}

test "an unknown table is refused" {
  expect roll(load([]), "bat", newcomer(), 1) fails UnknownTable { name: "bat" }
}

test "both ends of a range of levels are included" (seed: u64) {
  loot = load([("rat", [for_levels(5, 7, gives("gem"))])])
  expect drops(roll(loot, "rat", Player { level: each(5, 7) }, seed)) == ["gem"]
  expect drops(roll(loot, "rat", Player { level: each(4, 8) }, seed)) == ["-"]
}

test "owning an item only matters if it's unique" (seed: u64) {
  loot = load([("boss", [gives("sword", 1000), gives("gem")])])
  player = Player { level: 1, owned: Set.of(["sword", "gem", "a house"]) }
  expect drops(roll(loot, "boss", player, seed, 2)) == ["gem", "gem"]
}

test "a unique item drops once in a call, however many entries offer it" (seed: u64) {
  loot =
    load([("boss", [gives("sword"), leads_to("rare")]), ("rare", [gives("sword"), gives("crown")])])
  got = drops(roll(loot, "boss", newcomer(), seed, 4))
  expect got[..2].sorted() == ["crown", "sword"] and got[2..] == ["-", "-"]
}

test "a table with nothing left gives up its share" (seed: u64) {
  loot = load([
    ("boss", [leads_to("chest", 1000), gives("coin")]),
    ("chest", [leads_to("rare")]),
    ("rare", [gives("sword"), for_levels(50, none, gives("gem"))]),
  ])
  expect drops(roll(loot, "boss", Player { level: 1, owned: Set.of(["sword"]) }, seed)) == ["coin"]
}

test "a seed always gives the same drops" {
  loot = load([("rat", [gives("coin", 3), gives("gem"), blank(2)])])

  // A separate implementation of xoshiro256** gives the tickets 4, 1, 5, 5, 5, 5, 0 and 0.
  expect drops(roll(loot, "rat", newcomer(), 7, 8)).join(" ") == "- coin - - - - coin coin"
  expect roll(loot, "rat", newcomer(), 7, 50) != roll(loot, "rat", newcomer(), 8, 50)
}
