// Tests guarantees and their counters, on rolls of a table. hoards.tests has them in hoards.

import ./draws { Draw }
import ./helpers {
  blank, drops, for_levels, gives, hero, leads_to, load, promised, shown, steps, told,
}
import ./loot { Player, UnknownTable, next_odds, roll }
import ./tables { Entry, Loot }

// Guarantees on items

test "a guarantee is kept on its promised roll, and then starts again" (seed: u64) {
  loot = load([("rat", [blank(), promised("gem", 3, gives("gem", 0))])])
  haul = roll(loot, "rat", hero(), seed, 7)
  expect drops(haul).join(" ") == "- - gem - - gem -"
  expect haul.counters == Map.of_pairs([("gem", u32(1))])
}

test "a guarantee in a rare table counts every roll, and forces the way there" (seed: u64) {
  loot = load([
    ("boss", [blank(u32.max_value()), leads_to("chest")]),
    ("chest", [leads_to("rare"), blank(u32.max_value())]),
    ("rare", [gives("coin"), promised("sword", 50, gives("sword", 0))]),
  ])
  expect roll(loot, "boss", hero([("sword", 48)]), seed).counters["sword"] == 49

  haul = roll(loot, "boss", hero([("sword", each(49, 50, u32.max_value()))]), seed, 60)
  path = steps([("boss", 1), ("chest", 0), ("rare", 1)])
  expect haul.rolls[0] == [Draw { item: "sword", path, guarantee: "sword" }]
  expect drops(haul).count(item => item == "sword") == 1 and haul.counters["sword"] == 0
}

test "guarantees that fall due together all come on that roll" (seed: u64) {
  entries = [blank(), promised("a", 2, gives("gem", 0)), promised("b", 4, gives("crown", 0))]
  haul = roll(load([("rat", entries)]), "rat", hero(), seed, 4)
  expect haul.rolls.map(draws => draws.size) == [1, 1, 1, 2]
  expect drops(haul).join(" ") == "- gem - gem crown"
}

test "a lucky drop ends the dry spell, even from another entry" (seed: u64) {
  loot = load([("rat", [gives("gem"), promised("gem", 9, gives("gem", 0))])])
  expect roll(loot, "rat", hero([("gem", 5)]), seed).counters["gem"] == 0
}

test "a counter waits while the player isn't eligible" (seed: u64) {
  loot = load([
    ("rat", [gives("gem"), for_levels(2, none, leads_to("rare")), leads_to("rare", 0)]),
    ("rare", [promised("gem", 3, gives("gem"))]),
    ("boss", [blank(), promised("sword", 3, gives("sword"))]),
    ("bat", [blank(), for_levels(none, 0, promised("coin", 3, gives("coin")))]),
  ])
  player = hero([("gem", 2), ("sword", 2), ("coin", 2), ("retired", 7)], owned: ["sword"], level: 1)
  haul = roll(loot, each("rat", "boss", "bat"), player, seed)
  expect haul.counters == player.counters and haul.rolls[0][0].guarantee is none
}

test "entries that share a counter count one miss, and give one drop" (seed: u64) {
  entries = [blank(), promised("gem", 9, gives("gem", 0)), promised("gem", 3, gives("gem", 0))]
  loot = load([("rat", entries)])
  expect drops(roll(loot, "rat", hero(), seed, 3)) == ["-", "-", "gem"]
  expect drops(roll(loot, "rat", hero([("gem", 8)]), seed)) == ["gem"]
}

// The Crown is promised within 1,000 rats or 10 bosses, under one counter.
fn rat_and_boss() -> Loot {
  load([
    ("rat", [gives("gold"), promised("crown", 1000, gives("Crown", 0))]),
    ("boss", [gives("gold"), promised("crown", 10, gives("Crown", 0))]),
  ])
}

test "misses on one table earn the shorter promise of another with the same counter" (seed: u64) {
  loot = rat_and_boss()
  rats = roll(loot, "rat", hero(), seed, 9)
  expect drops(rats) == List.filled(9, "gold") and rats.counters == hero([("crown", 9)]).counters

  player = Player { ..hero(), counters: rats.counters }
  expect shown(next_odds(loot, "rat", player)) == "gold 1/1"
  expect shown(next_odds(loot, "boss", player)) == "Crown 1/1!crown; due crown"

  haul = roll(loot, "boss", player, seed)
  expect drops(haul) == ["Crown"] and haul.counters["crown"] == 0
}

test "a call for no rolls leaves a due counter alone, and still checks the name" (seed: u64) {
  player = hero([("crown", 9)])
  haul = roll(rat_and_boss(), "boss", player, seed, 0)
  expect haul.rolls.is_empty() and haul.counters == player.counters
  expect roll(rat_and_boss(), "bosss", player, seed, 0) fails UnknownTable { name: "bosss" }
}

// Guarantees on tables

// A boss whose table "rare" is guaranteed within 10 rolls.
fn boss() -> List<Entry> { [gives("gold", 9), promised("rare", 10, leads_to("rare"))] }

fn ruby_or_blank() -> List<Entry> { [gives("ruby"), blank(3)] }

test "a guaranteed draw leaves out its table's blanks" (seed: u64) {
  loot = load([("boss", boss()), ("rare", ruby_or_blank())])
  player = hero([("rare", 9)])
  haul = roll(loot, "boss", player, each(0, seed))
  path = steps([("boss", 1), ("rare", 0)])
  expect haul.rolls == [[Draw { item: "ruby", path, guarantee: "rare" }]]
  expect haul.counters["rare"] == 0
  expect shown(next_odds(loot, "boss", player)) == "ruby 1/1!rare; due rare"
}

test "it also leaves out inner tables' blanks, and the tables that have no item left" {
  loot = load([
    ("boss", boss()),
    ("rare", [gives("ruby", 3), leads_to("legend"), blank(4)]),
    ("legend", [gives("Crown"), blank(9)]),
  ])
  due = hero([("rare", 9)])
  expect shown(next_odds(loot, "boss", due)) == "ruby 3/4, Crown 1/4!rare; due rare"
  expect shown(next_odds(loot, "boss", hero([("rare", 9)], owned: ["Crown"])))
    == "ruby 1/1!rare; due rare"
  expect shown(next_odds(loot, "boss", hero([("rare", 0)], owned: ["Crown"])))
    == "gold 9/10, ruby 3/80, - 1/16"
}

test "a table's last item is certain when it's due, and then the guarantee waits" (seed: u64) {
  loot = load([("boss", boss()), ("rare", [gives("Crown"), blank(3)])])
  due = hero([("rare", 9)])
  expect shown(next_odds(loot, "boss", due)) == "Crown 1/1!rare; due rare"

  king = hero([("rare", 9)], owned: ["Crown"])
  expect shown(next_odds(loot, "boss", king)) == "gold 9/10, - 1/10"
  expect roll(loot, "boss", king, seed, 50).counters["rare"] == 9
}

test "two tables that fall due together each give an item" (seed: u64) {
  loot = load([
    ("boss", boss() + [promised("gems", 10, leads_to("gems"))]),
    ("rare", ruby_or_blank()),
    ("gems", [gives("opal"), blank()]),
  ])
  haul = roll(loot, "boss", hero([("rare", 9), ("gems", 9)]), seed)
  expect drops(haul) == ["ruby", "opal"] and haul.counters.values() == [0, 0]
}

test "an ordinary draw that enters a guaranteed table and gives nothing is a miss" (seed: u64) {
  loot = load([("boss", boss()), ("rare", ruby_or_blank())])
  player = hero([("rare", 5)])
  expect shown(next_odds(loot, "boss", player)) == "gold 9/10, ruby 1/40, - 3/40"
  expect drops(roll(loot, "boss", player, 10)) == ["-"]

  haul = roll(loot, "boss", player, each(10, seed))
  expect haul.counters["rare"] == if drops(haul) == ["ruby"] { 0 } else { 6 }
}

test "every ten rolls in a row hold a ruby, in one call or in single calls" (seed: u64) {
  loot = load([("boss", boss()), ("rare", ruby_or_blank())])
  var singles = List<Text>(), player = hero()
  for kill in 0..100 {
    haul = roll(loot, "boss", player, seed +% u64(kill))
    singles.append(drops(haul))
    player.counters = haul.counters
  }

  got = each(singles, drops(roll(loot, "boss", hero(), seed, 100)))
  expect got.size == 100
  for first in 0..=90 { expect got[first..first + 10].has("ruby") }
}

test "a table's item doesn't keep its guarantee if it comes by another path" (seed: u64) {
  loot = load([
    ("boss", [gives("ruby"), promised("rare", 10, leads_to("rare", 0))]),
    ("rare", ruby_or_blank()),
  ])
  haul = roll(loot, "boss", hero([("rare", 5)]), seed)
  expect drops(haul) == ["ruby"] and haul.counters["rare"] == 6
}

test "a guarantee on a table that could never give anything loads, and waits" (seed: u64) {
  loot = load([
    ("boss", [gives("coin"), promised("rare", 1, leads_to(each("empty", "switched off")))]),
    ("empty", []),
    ("switched off", [gives("gem", 0)]),
  ])
  player = hero([("rare", 5)])
  haul = roll(loot, "boss", player, seed, 2)
  expect drops(haul) == ["coin", "coin"] and haul.counters == player.counters
  expect next_odds(loot, "boss", player).due.is_empty()
}

test "a guarantee on a table waits while the table has only blanks for the player" (seed: u64) {
  loot = load([
    ("boss", [gives("coin"), promised("rare", 2, leads_to(each("rare", "chest"), 0))]),
    ("chest", [leads_to("rare")]),
    ("rare", [for_levels(10, none, gives("sword", 9)), blank()]),
  ])
  player = each(hero([("rare", 1)], level: 9), hero([("rare", 1)], owned: ["sword"]))
  expect shown(next_odds(loot, "boss", player)) == "coin 1/1"

  haul = roll(loot, "boss", player, seed, 3)
  expect drops(haul) == ["coin", "coin", "coin"] and haul.counters == player.counters
  expect shown(next_odds(loot, "boss", Player { level: 10, counters: haul.counters }))
    == "sword 1/1!rare; due rare"
}

test "a table that an earlier draw of the roll emptied isn't drawn from" (seed: u64) {
  loot = load([
    ("boss", [promised("sword", 1, gives("sword")), promised("rare", 1, leads_to("rare"))]),
    ("rare", [gives("sword"), blank(each(0, 1))]),
  ])
  haul = roll(loot, "boss", hero([("rare", u32.max_value())]), seed)
  expect drops(haul) == ["sword"] and haul.counters["rare"] == u32.max_value()
}

// Guarantees inside guaranteed tables

fn lair() -> Loot {
  load([
    ("boss", [blank(), promised("rare", 2, leads_to("rare", 0))]),
    ("rare", [gives("crown"), promised("sword", 100, gives("sword"))]),
  ])
}

test "a guarantee on a table gives an item from it, while it has any left" (seed: u64) {
  got = drops(roll(lair(), "boss", hero(), seed, 6))
  expect got.join(" ") is "- sword - crown - -" | "- crown - sword - -"
}

test "one draw keeps the promises of an item and of the table that it's in" (seed: u64) {
  haul = roll(lair(), "boss", hero([("rare", 1), ("sword", 99)]), seed)
  expect drops(haul) == ["sword"] and haul.counters.values() == [0, 0]
}

test "a guarantee that's due decides the odds" {
  expect shown(next_odds(lair(), "boss", hero([("sword", 98)]))) == "- 1/1"
  expect shown(next_odds(lair(), "boss", hero([("rare", 1)])))
    == "sword 1/2, crown 1/2!rare; due rare"

  both = hero([("rare", 1), ("sword", 99)])
  expect shown(next_odds(lair(), "boss", both)) == "sword 1/1!sword; due sword rare"
}

test "a shorter guarantee inside a table can crowd out its other items" (seed: u64) {
  loot = load([
    ("boss", [gives("gold"), promised("vault", 10, leads_to("vault", 0))]),
    ("vault", [gives("ruby", 99), promised("gem", 5, gives("gem"))]),
  ])
  got = drops(roll(loot, "boss", hero(), seed, 1000))
  expect got.size == 1000
  expect got.count(item => item == "gold") == 800 and got.count(item => item == "gem") == 200
}

test "a table whose only item is guaranteed, and of weight 0, has no counter" (seed: u64) {
  loot = load([
    ("boss", [gives("gold"), promised("vault", 3, leads_to("vault", 0))]),
    ("vault", [promised("gem", 50, gives("gem", 0))]),
  ])
  haul = roll(loot, "boss", hero(), seed, 50)
  expect haul.rolls.map(draws => told(draws)) == List<Text>.filled(49, "gold") + ["gem!gem"]
  expect haul.counters == hero([("gem", 0)]).counters
}

// Ties between guarantees, and between paths

// A gem can be reached through the chest or through the vault, and both have a guaranteed item too.
fn crossroads() -> List<(Str, List<Entry>)> {
  [
    ("boss", [blank(1000), leads_to("chest"), promised("vault", 10, leads_to("vault"))]),
    ("chest", [promised("sword", 50, gives("sword")), leads_to("gems")]),
    ("vault", [promised("crown", 50, gives("crown")), leads_to("gems")]),
    ("gems", [promised("gem", 5, gives("gem"))]),
  ]
}

test "a tie isn't decided by the order of the tables, or by one that the roll can't reach" {
  loot = load(crossroads())
  other = load(each(crossroads().reversed(), [("rat", [leads_to("vault")])] + crossroads()))
  expect drops(roll(other, "boss", hero(), 1, 20)) == drops(roll(loot, "boss", hero(), 1, 20))

  tied = hero([("sword", 49), ("crown", 49)])
  expect shown(next_odds(other, "boss", tied)) == shown(next_odds(loot, "boss", tied))
}

test "a table's name can decide a guaranteed draw's path" {
  (name, rubies) = each(("a", 20), ("z", 0))
  loot = load([
    ("boss", [gives("gold", 1_000_000_000), leads_to(name), promised("m", 5, leads_to("m"))]),
    (name, [leads_to("gems")]),
    ("m", [leads_to("gems"), gives("ruby", 1_000_000_000)]),
    ("gems", [promised("gem", 5, gives("gem"))]),
  ])
  got = drops(roll(loot, "boss", hero(), 1, 100))
  expect got.count(item => item == "gem") == 20 and got.count(item => item == "ruby") == rubies
}
