// Short ways to write tables, players and answers in tests.

import ./draws { Draw }
import ./loot { Haul, Odds, Player }
import ./tables { Entry, Guarantee, Hoard, Item, Loot, Pool, Step, Table }

pub fn gives(name: Str, weight: u32 = 1) -> Entry { Entry { target: :item(name), weight } }
pub fn leads_to(name: Str, weight: u32 = 1) -> Entry { Entry { target: :table(name), weight } }
pub fn blank(weight: u32 = 1) -> Entry { Entry { target: :nothing, weight } }

pub fn for_levels(low: Int?, high: Int?, entry: Entry) -> Entry {
  Entry { ..entry, min_level: low, max_level: high }
}

pub fn promised(counter: Str, within: u32, entry: Entry) -> Entry {
  Entry { ..entry, guarantee: Guarantee { counter, within } }
}

pub fn with_substitute(substitute: Str, entry: Entry) -> Entry { Entry { ..entry, substitute } }

pub fn draws_of(table: Str, draws: Int = 1, from_level: Int? = none) -> Pool {
  Pool { table, draws, min_level: from_level }
}

fn items_called(common: [Text], unique: [Text]) -> List<Item> {
  common.map(name => Item { name }) + unique.map(name => Item { name, is_unique: true })
}

// Two items of each kind, so that random tables often repeat one.
pub fn catalog() -> List<Item> { items_called(["coin", "gem"], ["sword", "crown"]) }

// Loads tables that may give the catalog's items or these others, of which the capitalized ones are
// unique.
pub fn load(tables: [(Str, List<Entry>)], hoards: [(Str, List<Pool>)] = []) -> Loot {
  others = items_called(
    ["gold", "potion", "ruby", "opal", "shard"],
    ["Crown", "Sunblade", "Mount", "Title"],
  )
  Loot.new(
    catalog() + others,
    tables.map(((name, entries)) => Table { name, entries }),
    hoards.map(((name, pools)) => Hoard { name, pools }),
  )
}

pub fn hero(counters: [(Text, u32)] = [], owned: [Text] = [], level: Int = 10) -> Player {
  Player { level, owned: Set.of(owned), counters: Map.of_pairs(counters) }
}

pub fn steps(path: [(Text, Size)]) -> List<Step> {
  path.map(((table, entry)) => Step { table, entry })
}

// An ordinary draw that takes one entry of a pool's table.
pub fn took(pool: Size?, table: Str, entry: Size, item: Text?) -> Draw {
  Draw { item, path: [Step { table, entry }], pool }
}

// Returns what each draw gave, with "-" for nothing.
pub fn drops(haul: Haul) -> List<Text> {
  haul.rolls.flat_map(draws => draws.map(draw => draw.item else "-"))
}

// Writes draws like "0: gold, 1: Crown!crown", which gives each one's pool if it has one, its item,
// and any guarantee that forced it.
pub fn told(draws: [Draw]) -> Text {
  draws.map(draw => labeled(draw.pool, draw.item else "-", draw.guarantee)).join(", ")
}

// Writes odds in the same way, like "1: Crown 1/1!crown", and then any guarantees that are due.
pub fn shown(odds: Odds) -> Text {
  chances = odds.outcomes.map(outcome => "{outcome.item else "-"} {outcome.chance}").join(", ")
  text = labeled(odds.pool, chances, odds.guarantee)
  if odds.due.is_empty() { text } else { "{text}; due {odds.due.join(" ")}" }
}

fn labeled(pool: Size?, what: Str, guarantee: Text?) -> Text {
  before: Text = if pool is some(at) { "{at}: " } else { "" }
  after: Text = if guarantee is some(counter) { "!{counter}" } else { "" }
  before + what + after
}
