// Short ways to write tables in tests.

import ./tables { Entry, Guarantee, Hoard, Item, Loot, Pool, Table }

pub fn gives(name: Str, weight: u32 = 1) -> Entry { Entry { target: :item(name), weight } }
pub fn leads_to(name: Str, weight: u32 = 1) -> Entry { Entry { target: :table(name), weight } }
pub fn blank(weight: u32 = 1) -> Entry { Entry { target: :nothing, weight } }

pub fn for_levels(low: Int?, high: Int?, entry: Entry) -> Entry {
  Entry { ..entry, min_level: low, max_level: high }
}

pub fn promised(counter: Str, within: u32, entry: Entry) -> Entry {
  Entry { ..entry, guarantee: Guarantee { counter, within } }
}

pub fn with_substitute(substitute: Str, entry: Entry) -> Entry { Entry { ..entry, substitute } }

pub fn draws_of(table: Str, draws: Int = 1, from_level: Int? = none) -> Pool {
  Pool { table, draws, min_level: from_level }
}

pub fn catalog() -> List<Item> {
  [
    Item { name: "coin" },
    Item { name: "gem" },
    Item { name: "sword", is_unique: true },
    Item { name: "crown", is_unique: true },
  ]
}

pub fn load(
  tables: [(Str, List<Entry>)],
  hoards: [(Str, List<Pool>)] = [],
  items: [Item] = catalog(),
) -> Loot {
  Loot.new(
    items,
    tables.map(((name, entries)) => Table { name, entries }),
    hoards.map(((name, pools)) => Hoard { name, pools }),
  )
}
