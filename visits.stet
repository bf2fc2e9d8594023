// What a roll's tables offer one player. Draws and their odds both take their weights from here.

import ./draws { DrawKind }
import ./pools { Plan, Source }
import ./routes { Routes, is_for_level }
import ./stock {
  Stock, is_stock_right, is_used_up, situation_of, stock_of, stock_of_entry, take_stock,
}
import ./tables { Entry, Loot, Target }
import ./spec/situations { Situation, has_same_items }

// One player's visit to what they roll, which may last for several rolls.
pub type Visit {
  pub readonly loot: read Loot,
  pub readonly plan: Plan,
  // What the player came with, and the unique items that have dropped since.
  pub readonly owned: Set<Text>,
  // What's left in each table that's reached.
  stock: List<Stock>,
}
  claim @plan.is_right(@loot)
  claim is_stock_right(@loot, @plan, @owned, @stock, @plan.reached)

pub fn Visit.routes_of(self, pool: Size) -> read Routes {
  proved require @is_open(pool)
  claim result.are_right(@loot) and result.level == @plan.level
  claim @root(pool) == :table(@loot.tables[result.root].name)

  @plan.routes[pool] else panic("an open pool has routes")
}

pub fn Visit.new(loot: Loot, take source: Source, level: Int, owned: Set<Text>) -> Visit {
  claim identical(result.loot, loot) and identical(result.owned, owned)
  claim result.plan.source == old source and result.plan.level == level

  plan = Plan.new(loot, source, level)
  var stock = List.filled(loot.tables.size, Stock.empty)
  take_stock(loot, plan, owned, edit stock)
  Visit { loot, plan, owned, stock }
}

// Returns what the entry gives in place of its target, or none if it gives that. A substitute
// that's unique can be used up too, and then the entry gives nothing.
pub fn Visit.replacement(self, entry: Entry) -> Target? {
  claim (result else entry.target) == @situation().target_of(entry)
  claim result is not some(:table(_))

  substitute = try entry.substitute
  if not (entry.target is :item(own) and is_used_up(own, @loot, @owned)) { return none }
  if is_used_up(substitute, @loot, @owned) { :nothing } else { :item(substitute) }
}

// Returns whether the entry is for this player, and still leads to what the draw may give.
fn Visit.offers(self, entry: Entry, kind: DrawKind) -> Bool {
  entry.is_open(@plan.level) and stock_of_entry(entry, @loot, @owned, @stock).suits(kind)
}

// Returns whether this kind of draw may come to the target.
pub fn Visit.may_choose(self, target: Target, kind: DrawKind) -> Bool {
  claim if @reaches(target) { result == @situation().for_draw(kind).may_choose(target) }

  proof has_same_items(@situation(), kind, target)
  stock_of(target, @loot, @owned, @stock).suits(kind)
}

// Returns whether a draw that has come to this target may end in an item.
pub fn Visit.has_item(self, target: Target) -> Bool {
  claim if @reaches(target) { result == @situation().has_item(target) }

  stock_of(target, @loot, @owned, @stock) is :items
}

// Returns the entry's weight for this player, which is 0 if it isn't offered.
pub fn Visit.weight(self, entry: Entry, kind: DrawKind) -> u32 {
  claim if @reaches(entry.target) or not is_for_level(entry, @plan.level) {
    result == @situation().for_draw(kind).weight(entry)
  }

  proof has_same_items(@situation(), kind, @situation().target_of(entry))
  if @offers(entry, kind) { entry.weight } else { 0 }
}

pub fn Visit.weights(self, at: Size, kind: DrawKind) -> List<Int> {
  claim if @reaches_table(at) {
    result == @loot.tables[at].entries.map(entry => @situation().for_draw(kind).weight(entry))
  }

  prove if @reaches_table(at) {
    every entry in @loot.tables[at].entries {
      @reaches(entry.target) or not is_for_level(entry, @plan.level)
    }
  }

  @loot.tables[at].entries.map(entry => Int(@weight(entry, kind)))
}

// A unique item is gone as soon as it drops, and that may leave some tables with nothing to give.
pub fn Visit.collect(edit self, item: Str) {
  claim identical(@loot, old @loot) and identical(@plan, old @plan)
  claim identical(@situation(), (old self).situation().with_drop(item))

  if not @loot.is_unique(item) { return }
  @owned.add(item)
  take_stock(@loot, @plan, @owned, edit @stock)
}

// The rest is for claims.

pub spec fn Visit.situation(self) -> Situation { situation_of(@loot, @plan, @owned) }

pub spec fn Visit.is_open(self, pool: Int) -> Bool { @plan.source.is_open(@plan.level, pool) }

// The table in which a pool's draws begin.
pub spec fn Visit.root(self, pool: Int) -> Target { @plan.source.table_of(pool) }

// Whether any open pool leads to the table `at`.
pub spec fn Visit.reaches_table(self, at: Int) -> Bool {
  @plan.source.reaches(@loot, @plan.level, at)
}

// Whether a draw could come to this target, as far as levels go. Stock is only kept for those.
pub spec fn Visit.reaches(self, target: Target) -> Bool {
  if target is :table(name) {
    @loot.table_positions.get(name) is some(at) and @reaches_table(at)
  }
}
