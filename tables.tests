import ./helpers { blank, for_levels, gives, leads_to, load, promised }

test "each table is put before those that it leads to" {
  loot = load([
    ("rare", [gives("sword")]),
    ("boss", [leads_to("rare"), leads_to("chest")]),
    ("chest", [leads_to("rare"), blank()]),
  ])
  expect loot.tables.map(each => each.name) == ["boss", "chest", "rare"]
  expect loot.table_positions["rare"] == 2
}

test "tables are in order of the longest chain below them, and then of their names" {
  loot = load([("b", []), ("z", [leads_to("b")]), ("a", []), ("y", [leads_to("a", 0)])])
  expect loot.tables.map(each => each.name) == ["y", "z", "a", "b"]
}

test "a game may have no tables, and a table no entries" {
  expect load([]).tables.is_empty()
  expect load([("empty", [])]).tables.size == 1
}

test "an item and a table may share a name, but two of one kind may not" {
  expect load([("coin", [gives("coin")])]).tables.size == 1
  expect load([("rat", []), ("rat", [])]) fails :duplicate_table("rat")

  twins = [Item { name: "gem" }, Item { name: "gem", is_unique: true }]
  expect Loot.new(twins, []) fails :duplicate_item("gem")
}

test "a misspelled name is refused, with the entry that has it" {
  expect load([("rat", [blank(), gives("con")])]) fails :bad_entry(
    Step { table: "rat", entry: 1 },
    :unknown_item("con"),
  )
  expect load([("rat", [leads_to("coin")])]) fails :bad_entry(
    Step { table: "rat", entry: 0 },
    :unknown_table("coin"),
  )
}

test "an entry has to be for at least one level" {
  expect load([("rat", [for_levels(5, 5, blank())])]).tables.size == 1
  expect load([("rat", [for_levels(6, 5, blank())])]) fails :bad_entry(_, :no_levels)
}

test "a guarantee on nothing, within 0 rolls or on another target's counter is refused" {
  expect load([("rat", [promised("a", 3, blank())])]) fails :bad_entry(_, :guarantees_nothing)
  expect load([("rat", [promised("a", 0, gives("gem"))])]) fails :bad_entry(_, :within_no_rolls)
  expect load([
    ("rat", [promised("a", 3, gives("gem"))]),
    ("bat", [promised("a", 3, gives("coin"))]),
  ]) fails :bad_entry(Step { table: "bat", entry: 0 }, :counter_taken("a"))
}

test "tables that lead back to themselves are refused" {
  expect load([("a", [leads_to("a", 0)])]) fails :cycle(["a"])
  expect load([
    ("top", [leads_to("a")]),
    ("a", [leads_to("b")]),
    ("b", [leads_to("a")]),
  ]) fails :cycle(["a", "b"])
}

test "a refusal says what's wrong, and where" {
  problem = BadTables.bad_entry(Step { table: "rat", entry: 1 }, :unknown_item("con"))
  expect "{problem}" == "entry 1 of table 'rat': there's no item called 'con'"
}
