// The loot tables and hoards as designers write them, and the checks that they pass when they're
// loaded.

import graph

// A unique item never drops for a player who has it, whichever entry offers it.
pub data Item { name: Text, is_unique: Bool = false }

// What an entry gives. Items and tables have separate names, so both may be called "gold".
pub type Target = nothing | item(Text) | table(Text)

// A promise that an entry's target arrives within some number of rolls. For a table, that means an
// item from it. Every roll that could reach the entry counts, from whichever table it begins.
pub data Guarantee {
  // The name under which a player's misses are kept. Entries with the same target may share one.
  counter: Text,
  // The promised roll. With 10, the tenth is certain after nine misses.
  within: u32,
}

pub data Entry {
  target: Target,
  // The entry's share of its table. An entry of weight 0 is never chosen by chance, and is switched
  // off unless it has a guarantee. Then those below it can also send a draw through it.
  weight: u32,
  // The lowest and highest levels that the entry is for. None means that there's no limit.
  min_level: Int? = none,
  max_level: Int? = none,
  guarantee: Guarantee? = none,
  // Another item, which an entry for a unique item gives instead while the player owns that.
  substitute: Text? = none,
}

// Returns whether a player of this level may ever be sent through the entry.
pub fn Entry.is_open(self, level: Int) -> Bool {
  is_between(level, @min_level, @max_level) and (@weight > 0 or @guarantee is not none)
}

fn is_between(level: Int, min_level: Int?, max_level: Int?) -> Bool {
  if min_level is some(low) and level < low { return false }
  if max_level is some(high) and level > high { return false }
  true
}

pub data Table { name: Text, entries: List<Entry> }

const max_draws = 1000

// Some draws from one table, for players in a range of levels.
pub data Pool { table: Text, draws: Int, min_level: Int? = none, max_level: Int? = none }

pub fn Pool.is_open(self, level: Int) -> Bool { is_between(level, @min_level, @max_level) }

// What one kill gives. It's rolled by name, as a table is, but nothing may lead to it.
pub data Hoard { name: Text, pools: List<Pool> }

// Identifies an entry by its table's name and its position there, counting from 0.
pub data Step { table: Text, entry: Size }

// Identifies a pool in the same way.
pub data PoolPlace { hoard: Text, pool: Size }

pub type BadTables =
  | duplicate_item(Text)
  | duplicate_table(Text)
  | bad_entry(Step, BadEntry)
  // Each of these tables leads to the next, and the last leads to the first.
  | cycle(List<Text>)
  // A table or another hoard has this hoard's name.
  | hoard_name_taken(Text)
  | bad_pool(PoolPlace, BadPool)

pub type BadEntry =
  | unknown_item(Text)
  | unknown_table(Text)
  | leads_to_hoard(Text)
  | no_levels
  | guarantees_nothing
  | within_no_rolls
  // An entry with another target uses this counter, and would end this one's dry spell.
  | counter_taken(Text)
  | unknown_substitute(Text)
  // It has a substitute, but isn't for a unique item.
  | needs_no_substitute
  | own_substitute

pub type BadPool = unknown_table(Text) | leads_to_hoard(Text) | no_levels | draws_out_of_range(Int)

BadTables is Shown {
  fn text(self) -> Text {
    match self {
      :duplicate_item(name) => "there are two items called '{name}'"
      :duplicate_table(name) => "there are two tables called '{name}'"
      :bad_entry(step, reason) => "entry {step.entry} of table '{step.table}': {reason}"
      :cycle(names) => "these tables lead back to themselves: {names.join(", ")}"
      :hoard_name_taken(name) => "hoard '{name}' has the name of a table or of another hoard"
      :bad_pool(place, reason) => "pool {place.pool} of hoard '{place.hoard}': {reason}"
    }
  }
}

BadEntry is Shown {
  fn text(self) -> Text {
    match self {
      :unknown_item(name) => "there's no item called '{name}'"
      :unknown_table(name) => "there's no table called '{name}'"
      :leads_to_hoard(name) => "it leads to '{name}', which is a hoard and not a table"
      :no_levels => "its lowest level is above its highest"
      :guarantees_nothing => "it has a guarantee, but gives nothing"
      :within_no_rolls => "it's guaranteed within 0 rolls"
      :counter_taken(name) => "the counter '{name}' already counts misses of something else"
      :unknown_substitute(name) => "there's no item called '{name}' to be its substitute"
      :needs_no_substitute => "it has a substitute, but isn't for a unique item"
      :own_substitute => "its substitute is its own item"
    }
  }
}

BadPool is Shown {
  fn text(self) -> Text {
    match self {
      :unknown_table(name) => "{BadEntry.unknown_table(name)}"
      :leads_to_hoard(name) => "{BadEntry.leads_to_hoard(name)}"
      :no_levels => "{BadEntry.no_levels}"
      :draws_out_of_range(draws) => "it has {draws} draws, and may have from 1 to {max_draws}"
    }
  }
}

// A game's items, tables and hoards, once they've been checked. It never changes.
pub type Loot {
  pub readonly items: List<Item>,
  // Each table comes before all of those that it leads to, so one pass can follow every path.
  pub readonly tables: List<Table>,
  pub readonly item_positions: Map<Text, Size>,
  pub readonly table_positions: Map<Text, Size>,
  unique_items: Set<Text>,
  // What each counter counts the misses of, and all of those targets.
  pub readonly counter_targets: Map<Text, Target>,
  pub readonly guaranteed: Set<Target>,
  // The pools of each hoard.
  pub readonly hoards: Map<Text, List<Pool>>,
}
  where every at, each in tables {
    every entry in each.entries {
      if entry.target is :table(name) { table_positions.get(name) is some(inner) and inner > at }
    }
  }
  claim every at, item in @items { @item_positions.get(item.name) == at }
  claim every name, at in @item_positions { at < @items.size and @items[at].name == name }
  claim every at, each in @tables { @table_positions.get(each.name) == at }
  claim every name, at in @table_positions { at < @tables.size and @tables[at].name == name }
  claim every each in @tables {
    every entry in each.entries {
      entry.is_counted_in(@counter_targets) and entry.is_sound(@item_positions)
    }
  }
  claim every _, target in @counter_targets { @guaranteed.has(target) }
  claim every _, pools in @hoards {
    every pool in pools { pool.draws >= 1 }
  }

pub spec fn Entry.is_counted_in(self, counter_targets: Map<Text, Target>) -> Bool {
  if @guarantee is some(guarantee) { counter_targets.get(guarantee.counter) == @target }
}

// Whether the entry's item is known, and any guarantee promises something.
pub spec fn Entry.is_sound(self, item_positions: Map<Text, Size>) -> Bool {
  is_known = if @target is :item(name) { item_positions.has(name) }
  is_known and (@guarantee is none or @target is not :nothing)
}

// Checks a game's items, tables and hoards, which may be in any order.
export fn Loot.new(items: [Item], tables: [Table], hoards: [Hoard] = []) -> Loot fails BadTables {
  claim if succeeds { result.items == items }
  claim if succeeds {
    every each in tables { result.tables.has(each) }
  }

  claim if succeeds {
    every each in result.tables { tables.has(each) }
  }

  claim if succeeds {
    every item in items { result.is_unique(item.name) == item.is_unique }
  }

  claim if succeeds {
    every hoard in hoards { result.hoards.get(hoard.name) == hoard.pools }
  }

  claim if succeeds {
    every name, _ in result.hoards {
      any hoard in hoards { hoard.name == name }
    }
  }

  item_positions = positions_of(items.map(item => item.name)) catch twice {
    fail :duplicate_item(twice.name)
  }

  given_positions = positions_of(tables.map(each => each.name)) catch twice {
    fail :duplicate_table(twice.name)
  }

  unique_items = Set.of(items.filter(item => item.is_unique).map(item => item.name))
  hoard_pools = pools_by_hoard(hoards, given_positions)
  for done, each in tables {
    invariant every earlier in tables[..done] {
      every other in earlier.entries { other.is_sound(item_positions) }
    }

    for at, entry in each.entries {
      invariant every other in each.entries[..at] { other.is_sound(item_positions) }

      if entry.fault(item_positions, unique_items, given_positions, hoard_pools) is some(reason) {
        fail :bad_entry(Step { table: each.name, entry: at }, reason)
      }
    }
  }

  counter_targets = targets_of_counters(tables)
  guaranteed = Set.of(counter_targets.values())
  ordered = outermost_first(tables, given_positions)
  table_positions = positions_of(ordered.map(each => each.name)) catch _ {
    panic("sorting repeats no table")
  }

  Loot {
    items,
    tables: ordered,
    item_positions,
    table_positions,
    unique_items,
    counter_targets,
    guaranteed,
    hoards: hoard_pools,
  }
}

// Returns false for a name that isn't an item's, since a player may own things that never drop.
pub fn Loot.is_unique(self, item: Str) -> Bool { @unique_items.has(item) }

type Duplicate { name: Text }

fn positions_of(names: [Text]) -> Map<Text, Size> {
  claim if succeeds {
    every at in 0..names.size { result.get(names[at]) == at }
  }

  claim if succeeds {
    every name, at in result { at < names.size and names[at] == name }
  }

  var positions = Map<Text, Size>()
  for at, name in names {
    if positions.has(name) { fail Duplicate { name } }
    positions[name] = at
  }

  positions
}

fn Entry.fault(
  self,
  items: Map<Text, Size>,
  unique_items: Set<Text>,
  tables: Map<Text, Size>,
  hoards: Map<Text, List<Pool>>,
) -> BadEntry? {
  if @target is :item(name) and not items.has(name) { return :unknown_item(name) }
  if @target is :table(name) and hoards.has(name) { return :leads_to_hoard(name) }
  if @target is :table(name) and not tables.has(name) { return :unknown_table(name) }
  if @min_level is some(low) and @max_level is some(high) and low > high { return :no_levels }
  if @substitute is some(substitute) {
    if not items.has(substitute) { return :unknown_substitute(substitute) }
    if not (@target is :item(name) and unique_items.has(name)) { return :needs_no_substitute }
    if @target == :item(substitute) { return :own_substitute }
  }

  guarantee = try @guarantee
  if @target is :nothing { return :guarantees_nothing }
  if guarantee.within == 0 { :within_no_rolls } else { none }
}

fn Pool.fault(self, tables: Map<Text, Size>, hoards: Map<Text, List<Pool>>) -> BadPool? {
  if hoards.has(@table) { return :leads_to_hoard(@table) }
  if not tables.has(@table) { return :unknown_table(@table) }
  if @min_level is some(low) and @max_level is some(high) and low > high { return :no_levels }
  if 1 <= @draws <= max_draws { none } else { :draws_out_of_range(@draws) }
}

fn pools_by_hoard(hoards: [Hoard], tables: Map<Text, Size>) -> Map<Text, List<Pool>>
    fails BadTables {
  claim if succeeds {
    every hoard in hoards { result.get(hoard.name) == hoard.pools }
  }

  claim if succeeds {
    every name, pools in result {
      any hoard in hoards { hoard.name == name and hoard.pools == pools }
    }
  }

  claim if succeeds {
    every hoard in hoards {
      every pool in hoard.pools { pool.draws >= 1 }
    }
  }

  var by_name = Map<Text, List<Pool>>()
  for hoard in hoards {
    if tables.has(hoard.name) or by_name.has(hoard.name) { fail :hoard_name_taken(hoard.name) }
    by_name[hoard.name] = hoard.pools
  }

  for hoard in hoards {
    for at, pool in hoard.pools {
      if pool.fault(tables, by_name) is some(reason) {
        fail :bad_pool(PoolPlace { hoard: hoard.name, pool: at }, reason)
      }
    }
  }

  by_name
}

fn targets_of_counters(tables: [Table]) -> Map<Text, Target> fails BadTables {
  claim if succeeds {
    every each in tables {
      every entry in each.entries { entry.is_counted_in(result) }
    }
  }

  var targets = Map<Text, Target>()
  for done, each in tables {
    for at, entry in each.entries {
      invariant every earlier in tables[..done] {
        every other in earlier.entries { other.is_counted_in(targets) }
      }

      invariant every other in each.entries[..at] { other.is_counted_in(targets) }

      guarantee = entry.guarantee else continue
      if targets.get_or_insert(guarantee.counter, entry.target) != entry.target {
        fail :bad_entry(Step { table: each.name, entry: at }, :counter_taken(guarantee.counter))
      }
    }
  }

  targets
}

// A cycle is refused even if no one level could go round it, so that one order suits every player.
fn outermost_first(tables: [Table], positions: Map<Text, Size>) -> List<Table> fails BadTables {
  claim if succeeds {
    every each in result { tables.has(each) }
  }

  claim if succeeds {
    every each in tables { result.has(each) }
  }

  links = graph.Graph.of(tables, (edit links, each) => {
    for entry in each.entries {
      if entry.target is :table(name) { links.add(positions[name]) }
    }
  })

  innermost_first = links.reverse_toposort() catch cycle {
    fail :cycle(cycle.nodes.map(at => tables[at].name))
  }

  // A table's height is the length of the longest chain of tables below it.
  var heights = List.filled(tables.size, 0)
  for at in innermost_first {
    for inner in links.successors(at) { heights[at] = max(heights[at], heights[inner] + 1) }
  }

  // This order breaks ties between guarantees and between paths. So it mustn't depend on how the
  // tables were listed, or on any that a roll can't reach.
  innermost_first.sorted_by(at => (-heights[at], tables[at].name[..])).map(at => tables[at])
}
