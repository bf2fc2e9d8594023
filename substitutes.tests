// Tests entries that give a substitute for a unique item that the player owns.

import ./draws { Draw }
import ./helpers {
  blank, draws_of, for_levels, gives, hero, leads_to, load, promised, shown, steps, told, took,
  with_substitute,
}
import ./loot { Player, next_odds, roll }
import ./tables { Entry, Loot, Pool }

fn realm() -> Loot {
  crown_or_shard = with_substitute("shard", gives("Crown"))
  crown_or_ruby = with_substitute("ruby", gives("Crown"))
  crown_or_sunblade = with_substitute("Sunblade", gives("Crown"))
  tables: List<(Str, List<Entry>)> = [
    ("dragon", [gives("gold", 99), leads_to("legend")]),
    (
      "legend",
      [
        promised("crown", 50, with_substitute("shard", gives("Crown", 10))),
        with_substitute("shard", gives("Sunblade", 10)),
        gives("Mount"),
      ],
    ),
    ("throne", [crown_or_shard]),
    ("cave", [gives("gold"), promised("vault", 3, leads_to("vault"))]),
    ("vault", [crown_or_ruby, blank(3)]),
    (
      "mine",
      [gives("gold", 2), promised("ruby", 5, gives("ruby")), for_levels(10, none, crown_or_ruby)],
    ),
    ("crowns", [crown_or_shard, crown_or_ruby, gives("Crown")]),
    ("shrine", [gives("gold"), promised("crown", 1, with_substitute("shard", gives("Crown", 0)))]),
    ("armory", [crown_or_sunblade, with_substitute("Crown", gives("Sunblade")), gives("Mount")]),
    (
      "castle",
      [
        gives("gold"),
        promised("rack", 3, leads_to("rack")),
        promised("armory", 3, leads_to("armory", 0)),
      ],
    ),
    ("rack", [crown_or_sunblade]),
  ]
  hoards: List<(Str, List<Pool>)> = [
    ("king", [draws_of("throne", 3)]),
    ("knight", [draws_of("rack", 4)]),
    ("priest", [draws_of("throne"), draws_of("shrine")]),
  ]
  load(tables, hoards)
}

test "a substitute takes its entry's chance, and leaves the Mount's as it was" {
  expect shown(next_odds(realm(), "dragon", hero()))
    == "gold 99/100, Crown 1/210, Sunblade 1/210, Mount 1/2100"
  expect shown(next_odds(realm(), "dragon", hero(owned: ["Crown"])))
    == "gold 99/100, shard 1/210, Sunblade 1/210, Mount 1/2100"
}

test "a substitute's path ends at its entry" {
  loot = realm()
  firsts = List.filled_by(
    2000,
    seed => roll(loot, "dragon", hero(owned: ["Crown"]), u64(seed)).rolls[0][0],
  )
  shards = Set.of(firsts.filter(draw => draw.item == "shard"))
  expect shards.keys() == [Draw { item: "shard", path: steps([("dragon", 1), ("legend", 0)]) }]
}

test "the odds list a substitute once, however many entries give it" {
  expect shown(next_odds(realm(), "dragon", hero(owned: ["Crown", "Sunblade"])))
    == "gold 99/100, shard 1/105, Mount 1/2100"
  expect shown(next_odds(realm(), "dragon", hero(owned: ["Crown", "Sunblade", "Mount"])))
    == "gold 99/100, shard 1/100"
}

test "an entry's guarantee forces its own item, and never its substitute" (seed: u64) {
  path = steps([("dragon", 1), ("legend", 0)])
  expect roll(realm(), "dragon", hero([("crown", 49)]), seed).rolls
    == [[Draw { item: "Crown", path, guarantee: "crown" }]]

  player = hero([("crown", 49)], owned: ["Crown"])
  expect shown(next_odds(realm(), "dragon", player))
    == "gold 99/100, shard 1/210, Sunblade 1/210, Mount 1/2100"
  haul = roll(realm(), each("dragon", "legend"), player, seed)
  expect haul.rolls[0][0].guarantee is none and haul.counters == player.counters
}

test "nor does one that was due, once an earlier pool has given its item" (seed: u64) {
  haul = roll(realm(), "priest", hero([("crown", 7)]), seed, 2)
  expect haul.rolls.flat_map(draws => draws.map(draw => draw.item else "-"))
    == ["Crown", "gold", "shard", "gold"]
  expect haul.counters["crown"] == 0
}

test "a substitute begins with the draw after its entry's item drops" (seed: u64) {
  (crown, shard) = (took(0, "throne", 0, "Crown"), took(0, "throne", 0, "shard"))
  expect roll(realm(), "king", hero(), seed).rolls == [[crown, shard, shard]]
  expect shown(next_odds(realm(), "king", hero())) == "0: Crown 1/1"
  expect shown(next_odds(realm(), "king", hero(), [crown])) == "0: shard 1/1"
  expect shown(next_odds(realm(), "king", hero(), [crown, shard])) == "0: shard 1/1"
  expect next_odds(realm(), "king", hero(), [shard]) fails :impossible(0)
  expect next_odds(realm(), "king", hero(), [
    crown,
    each(crown, took(0, "throne", 0, none)),
  ]) fails :impossible(1)
}

test "a table that can give a substitute has an item left, which keeps its guarantee" (seed: u64) {
  expect shown(next_odds(realm(), "cave", hero(owned: ["Crown"]))) == "gold 1/2, ruby 1/8, - 3/8"

  player = hero([("vault", 2)], owned: ["Crown"])
  expect shown(next_odds(realm(), "cave", player)) == "ruby 1/1!vault; due vault"
  haul = roll(realm(), "cave", player, seed)
  path = steps([("cave", 1), ("vault", 0)])
  expect haul.rolls == [[Draw { item: "ruby", path, guarantee: "vault" }]]
  expect haul.counters["vault"] == 0
}

test "a substitute keeps another entry's guarantee on it, and has its entry's levels" {
  player = hero([("ruby", 2)], owned: ["Crown"])
  expect shown(next_odds(realm(), "mine", player)) == "gold 1/2, ruby 1/2"
  expect shown(next_odds(realm(), "mine", Player { ..player, level: 9 })) == "gold 2/3, ruby 1/3"

  var seen = Set<Text>()
  for seed in 0..100 {
    haul = roll(realm(), "mine", player, u64(seed))
    draw = haul.rolls[0][0]
    seen.add("entry {draw.path[0].entry}: {draw.item else "-"} {haul.counters["ruby"]}")
  }

  expect seen.keys().sorted() == ["entry 0: gold 3", "entry 1: ruby 0", "entry 2: ruby 0"]
}

test "it keeps that guarantee only on a roll that counts toward it" (seed: u64) {
  loot = load(
    [
      ("tomb", [with_substitute("ruby", gives("Crown"))]),
      ("mine", [gives("gold"), promised("ruby", 5, gives("ruby", 0))]),
    ],
    [
      ("tomb first", [draws_of("tomb"), draws_of("mine")]),
      ("mine first", [draws_of("mine"), draws_of("tomb")]),
    ],
  )
  (name, draws, misses) = each(
    ("tomb", "ruby", 4),
    ("tomb first", "0: ruby, 1: gold", 0),
    ("mine first", "0: ruby!ruby, 1: ruby", 0),
  )
  haul = roll(loot, name, hero([("ruby", 4)], owned: ["Crown"]), seed)
  expect told(haul.rolls[0]) == draws and haul.counters["ruby"] == misses
}

test "each entry for an item has its own substitute, or none" {
  expect shown(next_odds(realm(), "crowns", hero())) == "Crown 1/1"
  expect shown(next_odds(realm(), "crowns", hero(owned: ["Crown", "shard"])))
    == "ruby 1/2, shard 1/2"
}

test "a unique substitute drops once, and then its entry gives nothing" (seed: u64) {
  items: List<Text?> = ["Crown", "Sunblade", none, none]
  draws = items.map(item => took(0, "rack", 0, item))
  expect roll(realm(), "knight", hero(), seed).rolls == [draws]
  expect shown(next_odds(realm(), "knight", hero(), draws[..3])) == "0: - 1/1"
  expect next_odds(realm(), "knight", hero(), [draws[0], draws[2]]) fails :impossible(1)
  expect next_odds(realm(), "knight", hero(), [draws[0], draws[1], draws[1]]) fails :impossible(2)
}

test "that entry keeps its weight, and doesn't go on to its substitute's substitute" {
  expect shown(next_odds(realm(), "armory", hero())) == "Crown 1/3, Sunblade 1/3, Mount 1/3"
  expect shown(next_odds(realm(), "armory", hero(owned: ["Sunblade"]))) == "Crown 2/3, Mount 1/3"
  expect shown(next_odds(realm(), "armory", hero(owned: ["Sunblade", "Crown"])))
    == "Mount 1/3, - 2/3"
  expect shown(next_odds(realm(), "castle", hero(owned: ["Sunblade", "Crown"])))
    == "gold 1/2, - 1/2"
}

test "a guaranteed draw leaves that entry out, and waits if there's no other" (seed: u64) {
  player = hero([("rack", 2), ("armory", 2)], owned: ["Crown", "Sunblade"])
  expect shown(next_odds(realm(), "castle", player)) == "Mount 1/1!armory; due armory"

  haul = roll(realm(), "castle", player, seed)
  path = steps([("castle", 2), ("armory", 2)])
  expect haul.rolls == [[Draw { item: "Mount", path, guarantee: "armory" }]]
  expect haul.counters["rack"] == 2 and haul.counters["armory"] == 0
}

test "entries that share an owned unique substitute give nothing, until a guarantee is due" {
  legends = ["Crown", "Sunblade"].map(name => with_substitute("Title", gives(name, 10)))
  loot = load([
    ("dragon", [gives("gold", 99), promised("legend", 20, leads_to("legend"))]),
    ("legend", legends + [gives("Mount")]),
  ])
  owned: List<Text> = ["Crown", "Sunblade", "Title"]
  expect shown(next_odds(loot, "dragon", hero([], owned))) == "gold 99/100, Mount 1/2100, - 1/105"
  expect shown(next_odds(loot, "dragon", hero([("legend", 19)], owned)))
    == "Mount 1/1!legend; due legend"
}
