// What a roll's tables offer one player. Draws and their odds both take their weights from here.

import ./draws { Draw, DrawKind }
import ./offers { Offer }
import ./pools { Plan, Source }
import ./routes { Routes, is_for_level }
import ./stock { Stock, is_stock_right, situation_of, stock_of, take_stock }
import ./tables { Entry, Loot, Target }
import ./spec/situations { Situation, has_same_items }

// One player's visit to what they roll, which may last for several rolls.
pub type Visit {
  pub readonly loot: read Loot,
  pub readonly plan: Plan,
  // What the player came with, and the unique items that have dropped since.
  pub readonly owned: Set<Text>,
  // What's left in each table that's reached.
  stock: List<Stock>,
}
  claim @plan.is_right(@loot)
  claim is_stock_right(@loot, @plan, @owned, @stock, @plan.reached)

pub fn Visit.new(loot: Loot, take source: Source, level: Int, owned: Set<Text>) -> Visit {
  claim identical(result.loot, loot) and identical(result.owned, owned)
  claim result.plan.source == old source and result.plan.level == level

  plan = Plan.new(loot, source, level)
  var stock = List.filled(loot.tables.size, Stock.empty)
  take_stock(loot, plan, owned, edit stock)
  Visit { loot, plan, owned, stock }
}

pub fn Visit.routes_of(self, pool: Size) -> read Routes {
  proved require @is_open(pool)
  claim result.are_right(@loot) and result.level == @plan.level
  claim @root(pool) == :table(@loot.tables[result.root].name)

  @plan.routes[pool] else panic("an open pool has routes")
}

pub fn Visit.offer_of(self, target: Target) -> Offer {
  claim result.target() == target

  Offer.of(target, @loot, @owned)
}

// Returns what the entry gives this player.
pub inline fn Visit.offer_of_entry(self, entry: Entry) -> Offer {
  claim result.target() == @situation().target_of(entry)

  Offer.of_entry(entry, @loot, @owned)
}

// Returns whether this kind of draw may come to the target.
pub fn Visit.may_choose(self, target: Target, kind: DrawKind) -> Bool {
  claim if @reaches(target) { result == @situation().for_draw(kind).may_choose(target) }

  proof has_same_items(@situation(), kind, target)
  stock_of(@offer_of(target), @loot, @stock).suits(kind)
}

// Returns whether a draw that has come to this target may end in an item.
pub fn Visit.has_item(self, target: Target) -> Bool {
  claim if @reaches(target) { result == @situation().has_item(target) }

  stock_of(@offer_of(target), @loot, @stock) is :items
}

// Returns what the entry gives, or none if this kind of draw leaves the entry out. It's inline
// because a draw asks this of every entry in each table that it comes to.
pub inline fn Visit.choice(self, entry: Entry, kind: DrawKind) -> Offer? {
  claim if @reaches(entry.target) or not is_for_level(entry, @plan.level) {
    @situation().for_draw(kind).weight(entry) == if result is none { 0 } else { entry.weight }
  }

  claim if result is some(offer) {
    entry.weight > 0 and offer.target() == @situation().target_of(entry)
  }

  proof has_same_items(@situation(), kind, @situation().target_of(entry))
  if entry.weight == 0 or not entry.is_open(@plan.level) { return none }
  offer = @offer_of_entry(entry)
  if stock_of(offer, @loot, @stock).suits(kind) { offer } else { none }
}

pub fn Visit.weights(self, at: Size, kind: DrawKind) -> List<Int> {
  claim if @reaches_table(at) {
    result == @loot.tables[at].entries.map(entry => @situation().for_draw(kind).weight(entry))
  }

  prove if @reaches_table(at) {
    every entry in @loot.tables[at].entries {
      @reaches(entry.target) or not is_for_level(entry, @plan.level)
    }
  }

  entries = @loot.tables[at].entries
  entries.map(entry => if @choice(entry, kind) is none { 0 } else { Int(entry.weight) })
}

// A unique item is gone as soon as it drops, and that may leave some tables with nothing to give.
pub fn Visit.collect(edit self, item: Str) {
  claim identical(@loot, old @loot) and identical(@plan, old @plan)
  claim identical(@situation(), (old self).situation().with_drop(item))

  if not @loot.is_unique(item) { return }
  @owned.add(item)
  take_stock(@loot, @plan, @owned, edit @stock)
}

// The rest is for claims.

pub spec fn Visit.situation(self) -> Situation { situation_of(@loot, @plan, @owned) }

// Whether this is the same visit as `before`, once these draws have been made.
pub spec fn Visit.is_after(self, before: Visit, draws: [Draw]) -> Bool {
  identical(@loot, before.loot)
    and identical(@plan, before.plan)
    and identical(@situation(), before.situation().after(draws))
}

pub spec fn Visit.is_open(self, pool: Int) -> Bool { @plan.source.is_open(@plan.level, pool) }

// The table in which a pool's draws begin.
pub spec fn Visit.root(self, pool: Int) -> Target { @plan.source.table_of(pool) }

// Whether any open pool leads to the table `at`.
pub spec fn Visit.reaches_table(self, at: Int) -> Bool {
  @plan.source.reaches(@loot, @plan.level, at)
}

// Whether a draw could come to this target, as far as levels go. Stock is only kept for those.
pub spec fn Visit.reaches(self, target: Target) -> Bool {
  if target is :table(name) {
    @loot.table_positions.get(name) is some(at) and @reaches_table(at)
  }
}
