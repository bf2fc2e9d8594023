// Tests the odds of an ordinary draw from a table.

import ./helpers { blank, catalog, for_levels, gives, hero, leads_to, load, shown }
import ./loot { next_odds, roll }
import ./tables { Table }

fn dungeon() -> Loot {
  load([
    ("boss", [gives("coin", 5), leads_to("chest", 3), blank(2)]),
    ("chest", [gives("coin", 2), gives("gem"), for_levels(10, none, leads_to("rare"))]),
    ("rare", [gives("sword"), gives("crown", 2)]),
    ("empty", []),
  ])
}

test "the odds add up every path to an item" {
  expect shown(next_odds(dungeon(), "boss", hero(level: 1))) == "coin 7/10, gem 1/10, - 1/5"
  expect shown(next_odds(dungeon(), "boss", hero()))
    == "coin 13/20, gem 3/40, sword 1/40, crown 1/20, - 1/5"
}

test "the odds leave out what the player can't get" {
  knight = hero(owned: ["sword"])
  expect shown(next_odds(dungeon(), "boss", knight)) == "coin 13/20, gem 3/40, crown 3/40, - 1/5"

  king = hero(owned: ["sword", "crown"])
  expect shown(next_odds(dungeon(), "boss", king)) == "coin 7/10, gem 1/10, - 1/5"
  expect shown(next_odds(dungeon(), each("rare", "empty"), king)) == "- 1/1"
}

test "the odds stay exact through 200 tables that have 2^200 paths" {
  var floors = List.filled_by(200, depth => {
    below = leads_to("{depth + 1}")
    Table { name: "{depth}", entries: [below, below, blank(18)] }
  })

  floors.push(Table { name: "200", entries: [gives("gem")] })
  loot = Loot.new(catalog(), floors)
  power = "1" + "0".repeat(200)
  expect shown(next_odds(loot, "0", hero())) == "gem 1/{power}, - {"9".repeat(200)}/{power}"
}

test "three entries of the largest weight each have a third of the chance" {
  most = u32.max_value()
  loot = load([("rat", [gives("coin", most), gives("gem", most), blank(most)])])
  expect shown(next_odds(loot, "rat", hero())) == "coin 1/3, gem 1/3, - 1/3"

  // These are the entries that the tickets of a separate implementation of xoshiro256** fall in.
  haul = roll(loot, "rat", hero(), u64.max_value(), 24)
  expect haul.rolls.map(draws => "{draws[0].path[0].entry}").join("") == "121212121100110202110121"
}
