import random

import ./helpers {
  blank, catalog, draws_of, for_levels, gives, leads_to, load, promised, with_substitute,
}

test "each table is put before those that it leads to" {
  loot = load([
    ("rare", [gives("sword")]),
    ("boss", [leads_to("rare"), leads_to("chest")]),
    ("chest", [leads_to("rare"), blank()]),
  ])
  expect loot.tables.map(each => each.name) == ["boss", "chest", "rare"]
  expect loot.table_positions["rare"] == 2
}

test "tables are in order of the longest chain below them, and then of their names" {
  loot = load([("b", []), ("z", [leads_to("b")]), ("a", []), ("y", [leads_to("a", 0)])])
  expect loot.tables.map(each => each.name) == ["y", "z", "a", "b"]
}

test "a game may have no tables, and a table no entries" {
  expect load([]).tables.is_empty()
  expect load([("empty", [])]).tables.size == 1
}

test "an item and a table may share a name, but two of one kind may not" {
  expect load([("coin", [gives("coin")])]).tables.size == 1
  expect load([("rat", []), ("rat", [])]) fails :duplicate_table("rat")

  twins = [Item { name: "gem" }, Item { name: "gem", is_unique: true }]
  expect Loot.new(twins, []) fails :duplicate_item("gem")
}

test "a misspelled name is refused, with the entry that has it" {
  expect load([("rat", [blank(), gives("con")])]) fails :bad_entry(
    Step { table: "rat", entry: 1 },
    :unknown_item("con"),
  )
  expect load([("rat", [leads_to("coin")])]) fails :bad_entry(
    Step { table: "rat", entry: 0 },
    :unknown_table("coin"),
  )
}

test "an entry has to be for at least one level" {
  expect load([("rat", [for_levels(5, 5, blank())])]).tables.size == 1
  expect load([("rat", [for_levels(6, 5, blank())])]) fails :bad_entry(_, :no_levels)
}

test "a guarantee on nothing, within 0 rolls or on another target's counter is refused" {
  expect load([("rat", [promised("a", 3, blank())])]) fails :bad_entry(_, :guarantees_nothing)
  expect load([("rat", [promised("a", 0, gives("gem"))])]) fails :bad_entry(_, :within_no_rolls)
  expect load([
    ("rat", [promised("a", 3, gives("gem"))]),
    ("bat", [promised("a", 3, gives("coin"))]),
  ]) fails :bad_entry(Step { table: "bat", entry: 0 }, :counter_taken("a"))
}

test "a substitute has to be another of the game's items, which may be unique" {
  expect load([("rat", [with_substitute(each("gem", "sword"), gives("crown"))])]).tables.size == 1
  expect load([("rat", [blank(), with_substitute("shrad", gives("crown"))])]) fails :bad_entry(
    Step { table: "rat", entry: 1 },
    :unknown_substitute("shrad"),
  )
  expect load([("rat", [with_substitute("crown", gives("crown"))])]) fails :bad_entry(
    Step { table: "rat", entry: 0 },
    :own_substitute,
  )
}

test "only an entry for a unique item may have a substitute" {
  entry = with_substitute("gem", each(gives("coin"), leads_to("crown"), blank()))
  expect load([("rat", [blank(), entry]), ("crown", [gives("crown")])]) fails :bad_entry(
    Step { table: "rat", entry: 1 },
    :needs_no_substitute,
  )
}

test "tables that lead back to themselves are refused" {
  expect load([("a", [leads_to("a", 0)])]) fails :cycle(["a"])
  expect load([
    ("top", [leads_to("a")]),
    ("a", [leads_to("b")]),
    ("b", [leads_to("a")]),
  ]) fails :cycle(["a", "b"])
}

test "a refusal says what's wrong, and where" {
  problem = BadTables.bad_entry(Step { table: "rat", entry: 1 }, :unknown_item("con"))
  expect "{problem}" == "entry 1 of table 'rat': there's no item called 'con'"
}

fn with_purse(hoards: [(Str, List<Pool>)]) -> Loot { load([("purse", [gives("coin")])], hoards) }

test "a hoard may have no pools, several of one table, or an item's name" {
  pools = [draws_of("purse"), draws_of("purse", 1000)]
  loot = with_purse([("coin", pools), ("ghost", [])])
  expect loot.hoards["coin"] == pools and loot.hoards["ghost"].is_empty()
}

test "a hoard may not have the name of a table or of another hoard" {
  expect with_purse([("purse", [draws_of("purse")])]) fails :hoard_name_taken("purse")
  expect with_purse([("dragon", []), ("dragon", [])]) fails :hoard_name_taken("dragon")
}

test "a pool needs a known table, some levels, and from 1 to 1,000 draws" {
  draws = each(Int.min_value(), -1, 0, 1001, Int.max_value())
  expect with_purse([("dragon", [draws_of("purse"), draws_of("purse", draws)])]) fails :bad_pool(
    PoolPlace { hoard: "dragon", pool: 1 },
    :draws_out_of_range(_),
  )
  expect with_purse([("dragon", [draws_of("coin")])]) fails :bad_pool(_, :unknown_table("coin"))

  from_five = draws_of("purse", from_level: 5)
  expect with_purse([("dragon", [Pool { ..from_five, max_level: 5 }])]).hoards.size == 1
  expect with_purse([("dragon", [Pool { ..from_five, max_level: 4 }])]) fails :bad_pool(
    _, :no_levels,
  )
}

test "neither an entry nor a pool may lead to a hoard" {
  expect load([("cave", [leads_to("dragon", each(0, 1))])], [("dragon", [])]) fails :bad_entry(
    Step { table: "cave", entry: 0 },
    :leads_to_hoard("dragon"),
  )
  expect with_purse([("lich", [draws_of("dragon")]), ("dragon", [])]) fails :bad_pool(
    PoolPlace { hoard: "lich", pool: 0 },
    :leads_to_hoard("dragon"),
  )
  expect with_purse([("lich", [draws_of("lich")])]) fails :bad_pool(_, :leads_to_hoard("lich"))
}

// Returns an entry for the table with this number, which now and then has a mistake.
fn careless_entry(table: Int, edit rng: random.Rng) -> Entry {
  weight = u32(rng.below(2))
  var entry = match rng.below(20) {
    0 => gives("0", weight)
    1..=2 => leads_to("{rng.below(5)}", weight)
    3..=5 => blank(weight)
    6..=11 if table < 3 => leads_to("{rng.between(table + 1, 3)}", weight)
    else => gives(catalog()[rng.below(4)].name, weight)
  }

  if rng.below(3) == 0 { entry.min_level = rng.between(-1, 1) }
  if rng.below(3) == 0 { entry.max_level = rng.between(-1, 1) }
  if rng.below(4) == 0 { entry = promised("{rng.below(4)}", u32(rng.below(8)), entry) }
  if rng.below(if entry.target is :item("sword" | "crown") { 3 } else { 30 }) == 0 {
    entry.substitute = catalog().get(rng.below(5))?.name else "0"
  }

  entry
}

// Whether some chain of this many tables begins at the target.
fn has_chain(tables: [Table], target: Target, length: Int) -> Bool {
  length == 0 or tables.any(each => {
    target == :table(each.name)
      and each.entries.any(entry => has_chain(tables, entry.target, length - 1))
  })
}

fn has_mistake(items: [Item], tables: [Table]) -> Bool {
  known = items.map(item => Target.item(item.name)) + tables.map(each => Target.table(each.name))
  if Set.of(known).size < known.size { return true }

  entries = tables.flat_map(each => each.entries)
  for entry in entries {
    if entry.target is not :nothing and not known.has(entry.target) { return true }
    if has_chain(tables, entry.target, tables.size + 1) { return true }
    if (entry.min_level else -1) > (entry.max_level else 1) { return true }
    if entry.substitute is some(name) {
      others = items.filter(item => item.is_unique and item.name != name)
      if not known.has(:item(name)) { return true }
      if not others.any(item => entry.target == :item(item.name)) { return true }
    }

    guarantee = entry.guarantee else continue
    if entry.target is :nothing or guarantee.within == 0 { return true }
    sharing = entries.filter(other => other.guarantee?.counter == guarantee.counter)
    if sharing.any(other => other.target != entry.target) { return true }
  }

  false
}

test "a game is refused for the mistakes that GUIDE.md lists, and for no others" (seed: u64) {
  var rng = random.new(seed)
  for _ in 0..20 {
    var items = catalog(), tables = List<Table>()
    for number in 0..4 {
      entries = List.filled_by(rng.below(4), _ => careless_entry(number, edit rng))
      tables.push(Table { name: "{number}", entries })
    }

    if rng.below(20) == 0 { items.push(catalog()[rng.below(4)]) }
    if rng.below(20) == 0 { tables.push(Table { name: "{rng.below(5)}", entries: [] }) }
    rng.shuffle(edit tables)

    if has_mistake(items, tables) {
      expect Loot.new(items, tables) fails _
    } else {
      expect Loot.new(items, tables).tables.size == tables.size
    }
  }
}
