// Tests hoards, and the odds of each draw in a roll that has several.

import ./draws { Draw }
import ./helpers { blank, draws_of, gives, hero, leads_to, load, promised, shown, told, took }
import ./loot { Haul, next_odds, roll }
import ./tables { Entry, Loot, Pool }

fn realm() -> Loot {
  crown = promised("crown", 5, gives("Crown"))
  sunblade = promised("sun", 5, gives("Sunblade"))
  tables: List<(Str, List<Entry>)> = [
    ("purse", [gives("gold")]),
    ("treasure", [gives("potion", 6), gives("ruby", 2), crown, blank()]),
    ("relics", [gives("Crown"), sunblade, blank(2)]),
    ("altar", [gives("gold", 8), crown, sunblade]),
    ("cave", [gives("gold"), promised("vault", 3, leads_to("vault", 0))]),
    ("vault", [gives("ruby"), blank(3)]),
    ("throne", [gives("Crown")]),
    ("tomb", [gives("gold"), promised("throne", 3, leads_to("throne", 0))]),
    ("crypt", [gives("gold"), promised("crown", 9, gives("Crown", 0))]),
  ]
  hoards: List<(Str, List<Pool>)> = [
    ("dragon", [draws_of("purse"), draws_of("treasure", 3), draws_of("relics", from_level: 10)]),
    ("lich", [draws_of("relics"), draws_of("treasure")]),
    ("priest", [draws_of("altar"), draws_of("purse")]),
    ("bishop", [draws_of("altar", 3)]),
    ("troll", [draws_of("cave", 2), draws_of("cave", 2)]),
    ("king", [draws_of("throne", 3, from_level: 10)]),
    ("mummy", [draws_of("throne"), draws_of("tomb")]),
    ("ghoul", [draws_of("crypt"), draws_of("treasure")]),
    ("miser", [draws_of("purse", from_level: 11), draws_of("treasure")]),
    ("ghost", []),
  ]
  load(tables, hoards)
}

// Rolling a hoard

fn pools_of(haul: Haul) -> List<Int> { haul.rolls[0].map(draw => draw.pool else -1) }
fn given(haul: Haul, item: Str) -> Int { haul.rolls[0].count(draw => draw.item == item) }

test "a kill makes the draws of each open pool, and counts as one roll" (seed: u64) {
  young = roll(realm(), "dragon", hero(level: 9), seed)
  expect pools_of(young) == [0, 1, 1, 1] and young.rolls[0][0].item == "gold"
  expect young.counters.keys() == ["crown"] and young.counters["crown"] == 1 - given(young, "Crown")

  haul = roll(realm(), "dragon", hero(), seed)
  expect pools_of(haul) == [0, 1, 1, 1, 2] and given(haul, "Crown") <= 1
  expect haul.rolls[0].map(draw => draw.path[0].table).join(" ")
    == "purse treasure treasure treasure relics"
  expect haul.counters["crown"] == 1 - given(haul, "Crown")
  expect haul.counters["sun"] == 1 - given(haul, "Sunblade")
}

test "a guarantee that's due takes the first draw of its own pool" (seed: u64) {
  player = hero([("crown", 4)])
  expect shown(next_odds(realm(), "dragon", player)) == "0: gold 1/1; due crown"

  haul = roll(realm(), "dragon", player, seed)
  expect pools_of(haul) == [0, 1, 1, 1, 2] and haul.counters["crown"] == 0
  expect told(haul.rolls[0][..2]) == "0: gold, 1: Crown!crown"
}

test "a lucky draw in an earlier pool keeps a later pool's guarantee" (seed: u64) {
  player = hero([("crown", 4)])
  expect shown(next_odds(realm(), "lich", player)) == "0: Crown 1/4, Sunblade 1/4, - 1/2; due crown"

  haul = roll(realm(), "lich", player, seed)
  [first, second] = haul.rolls[0] else panic("a lich gives two draws")
  expect first.guarantee is none and given(haul, "Crown") == 1 and haul.counters["crown"] == 0
  expect second.guarantee == if first.item == "Crown" { none } else { some("crown") }
}

test "guarantees use up their pool's draws, and other pools lose none" (seed: u64) {
  player = hero([("crown", 4), ("sun", 4)])
  expect told(roll(realm(), "priest", player, seed).rolls[0])
    == "0: Crown!crown, 0: Sunblade!sun, 1: gold"
  expect told(roll(realm(), "bishop", player, seed).rolls[0])
    == "0: Crown!crown, 0: Sunblade!sun, 0: gold"
  expect told(roll(realm(), "altar", player, seed).rolls[0]) == "Crown!crown, Sunblade!sun"
}

test "two pools of one table count one miss a kill, in one call or in single calls" (seed: u64) {
  var singles = List<List<Draw>>(), player = hero()
  for kill in 0..9 {
    haul = roll(realm(), "troll", player, seed +% u64(kill))
    singles.append(haul.rolls)
    player.counters = haul.counters
  }

  plain = "0: gold, 0: gold, 1: gold, 1: gold"
  rich = "0: ruby!vault, 0: gold, 1: gold, 1: gold"
  rolls = each(singles, roll(realm(), "troll", hero(), seed, 9).rolls)
  expect rolls.map(draws => told(draws))
    == [plain, plain, rich, plain, plain, rich, plain, plain, rich]
}

test "a pool still makes its draws once its table is empty" (seed: u64) {
  crown = took(0, "throne", 0, "Crown")
  nothing = Draw { item: none, path: [], pool: 0 }
  expect roll(realm(), "king", hero(), seed).rolls == [[crown, nothing, nothing]]
}

test "with no pool open, a roll is one draw of nothing" (seed: u64) {
  (name, player) = (each("king", "ghost"), hero([("crown", 4)], level: 9))
  haul = roll(realm(), name, player, seed)
  expect haul == Haul { rolls: [[Draw { item: none, path: [] }]], counters: player.counters }
  expect shown(next_odds(realm(), name, player)) == "- 1/1"
}

test "a table that an earlier pool empties gets no draw, and is kept only if it was drawn from" (
  seed: u64,
) {
  haul = roll(realm(), "mummy", hero([("throne", 2)]), seed)

  expect told(haul.rolls[0]) == "0: Crown, 1: gold" and haul.counters["throne"] == 0

  loot = load(
    [
      ("boss", [gives("coin"), promised("rare", 3, leads_to("rare", 0))]),
      ("rare", [gives("sword")]),
      ("rack", [gives("sword")]),
    ],
    [("knight", [draws_of("rack"), draws_of("boss")])],
  )
  missed = roll(loot, "knight", hero([("rare", 2)]), seed)
  expect told(missed.rolls[0]) == "0: sword, 1: coin" and missed.counters["rare"] == 3
}

test "pools that share a counter each go by their own table's promise" (seed: u64) {
  expect told(roll(realm(), "ghoul", hero([("crown", 4)]), seed).rolls[0])
    == "0: gold, 1: Crown!crown"
  expect told(roll(realm(), "ghoul", hero([("crown", 8)]), seed).rolls[0][..1]) == "0: Crown!crown"
}

test "a hoard of one open pool of one draw gives the same drops as its table" (seed: u64) {
  of_table = roll(realm(), "treasure", hero(), seed, 12)
  in_pool = of_table.rolls.map(draws => draws.map(draw => Draw { ..draw, pool: 1 }))
  expect roll(realm(), "miser", hero(), seed, 12) == Haul { ..of_table, rolls: in_pool }
}

// The odds partway through a roll

fn gold() -> Draw { took(0, "purse", 0, "gold") }
fn potion() -> Draw { took(1, "treasure", 0, "potion") }
fn crown() -> Draw { took(1, "treasure", 2, "Crown") }
fn forced(counter: Str, draw: Draw) -> Draw { Draw { ..draw, guarantee: counter } }

test "the odds follow a kill through its pools" {
  expect shown(next_odds(realm(), "dragon", hero())) == "0: gold 1/1"
  expect shown(next_odds(realm(), "dragon", hero(), [gold()]))
    == "1: potion 3/5, ruby 1/5, Crown 1/10, - 1/10"
  expect shown(next_odds(realm(), "dragon", hero(), [gold(), potion(), potion(), potion()]))
    == "2: Crown 1/4, Sunblade 1/4, - 1/2"
  expect shown(next_odds(realm(), "dragon", hero(), [gold(), crown(), potion(), potion()]))
    == "2: Sunblade 1/3, - 2/3"
}

test "the odds show a guarantee as due until a draw keeps it" {
  player = hero([("crown", 4)])
  crownless = "1: potion 2/3, ruby 2/9, - 1/9"
  expect shown(next_odds(realm(), "dragon", player, [gold()])) == "1: Crown 1/1!crown; due crown"
  expect shown(next_odds(realm(), "dragon", player, [gold(), forced("crown", crown())]))
    == crownless

  expect shown(next_odds(realm(), "lich", player, [took(0, "relics", 0, "Crown")])) == crownless
  unlucky = each(took(0, "relics", 1, "Sunblade"), took(0, "relics", 2, none))
  expect shown(next_odds(realm(), "lich", player, [unlucky])) == "1: Crown 1/1!crown; due crown"
}

test "a table has odds for each of its guaranteed draws" {
  player = hero([("crown", 4), ("sun", 4)])
  expect shown(next_odds(realm(), "altar", player)) == "Crown 1/1!crown; due crown sun"

  first = forced("crown", took(none, "altar", 1, "Crown"))
  expect shown(next_odds(realm(), "altar", player, [first])) == "Sunblade 1/1!sun; due sun"
}

test "the odds are of nothing once a pool's table is empty" {
  (first, nothing) = (took(0, "throne", 0, "Crown"), Draw { item: none, path: [], pool: 0 })
  expect shown(next_odds(realm(), "king", hero(), [first])) == "0: - 1/1"
  expect shown(next_odds(realm(), "king", hero(), [first, nothing])) == "0: - 1/1"
  expect next_odds(realm(), "king", hero(), [nothing]) fails :impossible(0)
}

test "the odds are refused after draws that no roll begins with" {
  expect next_odds(realm(), "dragon", hero(), [potion()]) fails :impossible(0)
  expect next_odds(realm(), "dragon", hero(), [gold(), crown(), crown()]) fails :impossible(2)
  expect next_odds(realm(), "dragon", hero([("crown", 4)]), [
    gold(),
    each(potion(), crown()),
  ]) fails :impossible(1)

  wrong = each(
    forced("crown", crown()),
    Draw { ..potion(), pool: none },
    Draw { ..potion(), item: "ruby" },
    Draw { ..potion(), path: [] },
    Draw { ..potion(), path: potion().path + potion().path },
    took(1, "treasure", 4, none),
    took(1, "no such table", 0, "potion"),
  )
  expect next_odds(realm(), "dragon", hero(), [gold(), wrong]) fails :impossible(1)
}

test "the odds are refused after all of a roll's draws" (seed: u64) {
  name = each("dragon", "treasure", "ghost")
  draws = roll(realm(), name, hero(), seed).rolls[0]
  expect next_odds(realm(), name, hero(), draws) fails :roll_is_over
  expect next_odds(realm(), name, hero(), draws + draws) fails :impossible(_)
}
