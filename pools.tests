import ./helpers { blank, draws_of, leads_to, load }

fn reached_by(pools: [Pool], level: Int) -> List<Text> {
  loot = load([
    ("boss", [leads_to("rare")]),
    ("chest", [leads_to("rare")]),
    ("purse", [blank()]),
    ("rare", [blank()]),
  ])
  plan = Plan.new(loot, Source { pools, is_hoard: true }, level)
  plan.reached.map(at => loot.tables[at].name)
}

test "each table that an open pool leads to is listed once, outermost first" {
  pools = [
    draws_of("purse"),
    draws_of("chest"),
    draws_of("boss", from_level: 10),
    draws_of("chest"),
  ]
  expect reached_by(pools, 9) == ["chest", "purse", "rare"]
  expect reached_by(pools, 10) == ["boss", "chest", "purse", "rare"]
  expect reached_by([], 10).is_empty()
}
