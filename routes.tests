import ./helpers { blank, for_levels, gives, leads_to, load }

fn dungeon() -> Loot {
  load([
    ("boss", [leads_to("closed", 0), for_levels(10, 19, leads_to("rare")), leads_to("chest")]),
    ("chest", [blank(), for_levels(15, none, leads_to("rare"))]),
    ("rare", [gives("gem"), gives("sword")]),
    ("closed", [gives("crown")]),
    ("rat", [leads_to("chest")]),
  ])
}

fn reached_from(root: Str, level: Int) -> List<Text> {
  loot = dungeon()
  Routes.new(loot, loot.table_positions[root], level).reached.map(at => loot.tables[at].name)
}

fn path_to_sword(level: Int) -> List<(Text, Size)> {
  loot = dungeon()
  routes = Routes.new(loot, loot.table_positions["boss"], level)
  path = routes.path_to(loot, Place { table: loot.table_positions["rare"], entry: 1 })
  path.map(step => (step.table, step.entry))
}

test "a table is reached only through entries that are open at the player's level" {
  expect reached_from("boss", 9) == ["boss", "chest"]
  expect reached_from("boss", each(10, 19, 20, Int.max_value())) == ["boss", "chest", "rare"]
  expect reached_from("rat", 14) == ["rat", "chest"]
  expect reached_from("rare", Int.min_value()) == ["rare"]
}

test "a path goes round an entry that's for other levels" {
  expect path_to_sword(19) == [("boss", 1), ("rare", 1)]
  expect path_to_sword(20) == [("boss", 2), ("chest", 1), ("rare", 1)]
}
