// Tests an ordinary roll of a table, and the other calls that loot.stet exports.

import ./helpers { blank, drops, for_levels, gives, hero, leads_to, load, promised, steps }

test "a roll gives the item and the path to it" (seed: u64) {
  loot = load([("boss", [blank(0), leads_to("chest")]), ("chest", [gives("gem")])])
  path = steps([("boss", 1), ("chest", 0)])
  expect roll(loot, "boss", hero(), seed).rolls == [[Draw { item: "gem", path }]]
}

test "getting nothing has a path too, unless the table had no entry to take" {
  loot = load([("rat", [blank()]), ("empty", [])])
  path = steps([("rat", 0)])
  expect roll(loot, "rat", hero(), 1).rolls == [[Draw { item: none, path }]]
  expect roll(loot, "empty", hero(), 1).rolls == [[Draw { item: none, path: [] }]]
}

test "a path names the entry that was taken, even if another gives the same" {
  loot = load([("rat", [gives("coin", 3), gives("coin", 2), gives("coin")])])

  // The tickets are the same as in the test of a seed's drops, below.
  taken = roll(loot, "rat", hero(), 7, 8).rolls.map(draws => "{draws[0].path[0].entry}")
  expect taken.join(" ") == "1 0 2 2 2 2 0 0"
}

test "an unknown table is refused" {
  expect roll(load([]), "bat", hero(), 1) fails UnknownTable { name: "bat" }
  expect next_odds(load([]), "bat", hero()) fails UnknownTable { name: "bat" }
}

test "both ends of a range of levels are included" (seed: u64) {
  loot = load([("rat", [for_levels(5, 7, gives("gem"))])])
  expect drops(roll(loot, "rat", hero(level: each(5, 7)), seed)) == ["gem"]
  expect drops(roll(loot, "rat", hero(level: each(4, 8)), seed)) == ["-"]
}

test "owning an item only matters if it's unique" (seed: u64) {
  loot = load([("boss", [gives("sword", 1000), gives("gem")])])
  player = hero(owned: ["sword", "gem", "a house"])
  expect drops(roll(loot, "boss", player, seed, 2)) == ["gem", "gem"]
}

test "an owned name has to match exactly" (seed: u64) {
  player = hero(owned: ["crown", "Crown "])
  expect drops(roll(load([("boss", [gives("Crown")])]), "boss", player, seed)) == ["Crown"]
}

test "a unique item drops once in a call, however many entries offer it" (seed: u64) {
  loot =
    load([("boss", [gives("sword"), leads_to("rare")]), ("rare", [gives("sword"), gives("crown")])])
  got = drops(roll(loot, "boss", hero(), seed, 4))
  expect got[..2].sorted() == ["crown", "sword"] and got[2..] == ["-", "-"]
}

test "a table with nothing left gives up its share" (seed: u64) {
  loot = load([
    ("boss", [leads_to("chest", 1000), gives("coin")]),
    ("chest", [leads_to("rare")]),
    ("rare", [gives("sword"), for_levels(50, none, gives("gem"))]),
  ])
  expect drops(roll(loot, "boss", hero(owned: ["sword"]), seed)) == ["coin"]
}

test "a seed always gives the same drops" {
  loot = load([("rat", [gives("coin", 3), gives("gem"), blank(2)])])

  // A separate implementation of xoshiro256** gives the tickets 4, 1, 5, 5, 5, 5, 0 and 0.
  expect drops(roll(loot, "rat", hero(), 7, 8)).join(" ") == "- coin - - - - coin coin"
  expect roll(loot, "rat", hero(), 7, 50) != roll(loot, "rat", hero(), 8, 50)
}

test "a seed keeps its drops where no blank is in or below a guaranteed table" {
  loot = load([
    ("boss", [gives("gold", 4), blank(4), promised("rare", 3, leads_to("rare"))]),
    ("rare", [gives("ruby", 2), leads_to("legend"), promised("gems", 7, leads_to("gems"))]),
    ("legend", [gives("Crown")]),
    ("gems", [gives("opal"), gives("gem")]),
  ])

  // Games rely on these, which an earlier version of the library gave.
  expect drops(roll(loot, "boss", hero(), 7, 20)).join(" ")
    == "- gold gem opal gold gold ruby - - gem - - ruby - gold ruby opal - - ruby"
}

test "a name is shown as it is, but for its bad bytes and zero bytes" (
  bytes: List<u8>,
  text: Text,
) {
  expect show_name([0xE9, 'p', 0xE9, 'e']) == `\xE9p\xE9e`
  expect is_name(text) and show_name(text) == text.replace("\0", `\x00`)
  expect (show_name(bytes).bytes == bytes) == (is_name(bytes) and not bytes.has(0))
}
