// What a roll's tables offer one player, and how a draw chooses from that. Draws and their odds
// both take their weights from here.

import random

import ./draws { Draw, DrawKind }
import ./pools { Plan, Source, draws_on }
import ./routes { Place, Routes, entry_of, is_for_level, way_through }
import ./stock {
  Stock, is_stock_right, is_used_up, situation_of, stock_of, stock_of_entry, take_stock,
}
import ./tables { Entry, Loot, Step, Target }
import ./spec/drops { brings, copies, ending }
import ./spec/lottery { drawn, holds_ticket, left_after, pick, total_weight }
import ./spec/paths { is_left_to_chance, is_path_for, is_possible, is_true }
import ./spec/situations { Situation, entries_of, has_same_items, position_of }

// One player's visit to what they roll, which may last for several rolls.
pub type Visit {
  pub readonly loot: read Loot,
  pub readonly plan: Plan,
  // What the player came with, and the unique items that have dropped since.
  pub readonly owned: Set<Text>,
  // What's left in each table that's reached.
  stock: List<Stock>,
}
  claim @plan.is_right(@loot)
  claim is_stock_right(@loot, @plan, @owned, @stock, @plan.reached)

pub spec fn Visit.situation(self) -> Situation { situation_of(@loot, @plan, @owned) }

pub spec fn Visit.is_open(self, pool: Int) -> Bool { @plan.source.is_open(@plan.level, pool) }

// The table in which a pool's draws begin.
pub spec fn Visit.root(self, pool: Int) -> Target { @plan.source.table_of(pool) }

// Whether any open pool leads to the table `at`.
pub spec fn Visit.reaches_table(self, at: Int) -> Bool {
  @plan.source.reaches(@loot, @plan.level, at)
}

pub fn Visit.routes_of(self, pool: Size) -> read Routes {
  proved require @is_open(pool)
  claim result.are_right(@loot) and result.level == @plan.level
  claim @root(pool) == :table(@loot.tables[result.root].name)

  @plan.routes[pool] else panic("an open pool has routes")
}

pub fn Visit.new(loot: Loot, take source: Source, level: Int, owned: Set<Text>) -> Visit {
  claim identical(result.loot, loot) and identical(result.owned, owned)
  claim result.plan.source == old source and result.plan.level == level

  plan = Plan.new(loot, source, level)
  var stock = List.filled(loot.tables.size, Stock.empty)
  take_stock(loot, plan, owned, edit stock)
  Visit { loot, plan, owned, stock }
}

// Returns what the entry gives in place of its target, or none if it gives that. A substitute
// that's unique can be used up too, and then the entry gives nothing.
pub fn Visit.replacement(self, entry: Entry) -> Target? {
  claim (result else entry.target) == @situation().target_of(entry)
  claim result is not some(:table(_))

  substitute = try entry.substitute
  if not (entry.target is :item(own) and is_used_up(own, @loot, @owned)) { return none }
  if is_used_up(substitute, @loot, @owned) { :nothing } else { :item(substitute) }
}

// Returns whether the entry is for this player, and still leads to what the draw may give.
fn Visit.offers(self, entry: Entry, kind: DrawKind) -> Bool {
  entry.is_open(@plan.level) and stock_of_entry(entry, @loot, @owned, @stock).suits(kind)
}

// Whether a draw could come to this target, as far as levels go. Stock is only kept for those.
pub spec fn Visit.reaches(self, target: Target) -> Bool {
  if target is :table(name) {
    @loot.table_positions.get(name) is some(at) and @reaches_table(at)
  }
}

fn Visit.may_choose(self, target: Target, kind: DrawKind) -> Bool {
  claim if @reaches(target) { result == @situation().for_draw(kind).may_choose(target) }

  proof has_same_items(@situation(), kind, target)
  stock_of(target, @loot, @owned, @stock).suits(kind)
}

// Returns whether a draw that has come to this target may end in an item.
pub fn Visit.has_item(self, target: Target) -> Bool {
  claim if @reaches(target) { result == @situation().has_item(target) }

  stock_of(target, @loot, @owned, @stock) is :items
}

// Returns the entry's weight for this player, which is 0 if it isn't offered.
pub fn Visit.weight(self, entry: Entry, kind: DrawKind) -> u32 {
  claim if @reaches(entry.target) or not is_for_level(entry, @plan.level) {
    result == @situation().for_draw(kind).weight(entry)
  }

  proof has_same_items(@situation(), kind, @situation().target_of(entry))
  if @offers(entry, kind) { entry.weight } else { 0 }
}

pub fn Visit.weights(self, at: Size, kind: DrawKind) -> List<Int> {
  claim if @reaches_table(at) {
    result == @loot.tables[at].entries.map(entry => @situation().for_draw(kind).weight(entry))
  }

  prove if @reaches_table(at) {
    every entry in @loot.tables[at].entries {
      @reaches(entry.target) or not is_for_level(entry, @plan.level)
    }
  }

  @loot.tables[at].entries.map(entry => Int(@weight(entry, kind)))
}

// A draw adds its item to what's owned if that's unique, and so it can't have been owned before.
pub spec fn is_collected(draw: Draw, before: Visit, after: Visit) -> Bool {
  identical(after.loot, before.loot)
    and identical(after.plan, before.plan)
    and identical(after.situation(), before.situation().with_drop(draw.item))
    and every item: Text {
      gained = if before.loot.is_unique(item) and draw.item == item { 1 } else { 0 }
      copies(after.owned.keys(), item) == copies(before.owned.keys(), item) + gained
    }
}

// Draws from a pool's table.
pub fn Visit.draw(edit self, pool: Size, edit rng: random.Rng) -> Draw {
  proved require @is_open(pool)
  claim is_collected(result, old self, self)
  claim is_true(result, @loot, @plan.level, @root(pool)) and result.guarantee is none
  claim result.path.is_empty() == not (old self).situation().has_left(@root(pool))
  claim result.item == drawn((old self).situation(), @root(pool), old rng)
  claim identical(rng, left_after((old self).situation(), @root(pool), old rng))
  claim is_possible(result, (old self).situation(), @root(pool), [])
  claim @plan.source.pool_of(result.pool) == pool

  var path = List<Step>()
  item = @descend(:table(@plan.source.pools[pool].table), :ordinary, edit path, edit rng)
  if item is some(name) { @collect(name) }
  Draw { item, path, pool: @plan.source.label(pool) }
}

fn Visit.entry_at(self, place: Place) -> read Entry {
  @loot.tables[place.table].entries[place.entry]
}

// Whether there's an entry at `place` that the pool leads to, with an item left for the player.
pub spec fn Visit.can_take(self, pool: Int, place: Place) -> Bool {
  @plan.source.leads_to(@loot, @plan.level, pool, place.table)
    and @loot.tables[place.table].entries.get(place.entry) is some(entry)
    and is_for_level(entry, @plan.level)
    and @situation().has_item(entry.target)
}

pub spec fn Visit.way_through(self, pool: Int, place: Place) -> [Step] {
  way_through(@loot, position_of(@loot, @root(pool)), @plan.level, place)
}

// Goes straight to the entry at `place`, and leaves it to chance which item below that drops.
pub fn Visit.draw_through(edit self, pool: Size, place: Place, edit rng: random.Rng) -> Draw {
  proved require @can_take(pool, place)
  claim is_true(result, @loot, @plan.level, @root(pool))
  spec goal = (old @loot).tables[place.table].entries[place.entry]
  claim result.item == drawn((old self).situation().for_draw(:guaranteed), goal.target, old rng)
  claim identical(
    rng,
    left_after((old self).situation().for_draw(:guaranteed), goal.target, old rng),
  )
  claim result.item is not none
  claim result.guarantee == goal.guarantee?.counter
  claim brings(result, goal.target)
  claim is_possible(
    result,
    (old self).situation().for_draw(:guaranteed),
    @root(pool),
    @way_through(pool, place),
  )
  claim @plan.source.pool_of(result.pool) == pool
  claim is_collected(result, old self, self)

  proof draws_on(@loot, @plan.source, @plan.level, place.table)
  entry = @entry_at(place)
  var path = @routes_of(pool).path_to(@loot, place)
  proof has_same_items(@situation(), :guaranteed, entry.target)
  item = @descend(entry.target, :guaranteed, edit path, edit rng)
  draw = Draw { item, path, guarantee: entry.guarantee?.counter, pool: @plan.source.label(pool) }
  if draw.item is some(name) { @collect(name) }
  draw
}

// Follows chance down from `start` to an item or to nothing, and adds each step to `path`.
fn Visit.descend(
  self,
  start: Target,
  kind: DrawKind,
  edit path: List<Step>,
  edit rng: random.Rng,
) -> Text? {
  // The table in which the path begins.
  spec root = if (old path).first() is some(step) { Target.table(step.table) } else { start }
  spec situation = @situation().for_draw(kind)
  proved require @reaches(start) and is_path_for(situation, root, path, start)
  claim if result is some(name) { start == :item(name) or situation.has_left(:item(name)) }
  claim if kind is :guaranteed and situation.has_item(start) { result is not none }
  claim result == drawn(situation, start, old rng)
  claim identical(rng, left_after(situation, start, old rng))
  claim (old path).is_prefix_of(path) and is_left_to_chance(situation, path, old path.size)
  claim if start is :table(_) and not situation.may_choose(start) {
    result is none and path == old path
  } else {
    is_path_for(situation, root, path, ending(result))
  }

  var target: read Target = start
  loop {
    invariant (target == start and path == old path)
      or (start is :table(_) and situation.may_choose(start) and situation.may_choose(target))
    invariant drawn(situation, target, rng) == drawn(situation, start, old rng)
    invariant identical(left_after(situation, target, rng), left_after(situation, start, old rng))
    invariant is_left_to_chance(situation, path, old path.size)
    invariant @reaches(target) and (old path).is_prefix_of(path)
    invariant is_path_for(situation, root, path, target)

    match target {
      :nothing => return none
      :item(name) => return name
      :table(name) => {
        at = @loot.table_positions[name]
        proof draws_on(@loot, @plan.source, @plan.level, at)
        weights = @weights(at, kind)
        total = weights.sum()
        prove (total > 0) == situation.may_choose(target)
        if total == 0 { return none }

        spec entries = entries_of(@loot, target)
        prove total == total_weight(situation, entries)
        spec picked = pick(rng, total)
        ticket = rng.below(total)
        prove ticket == picked.ticket and identical(rng, picked.rng)
        entry = holder_of(ticket, weights)
        prove weights[..entry].sum() == total_weight(situation, entries[..entry])
        proof holds_ticket(situation, entries, entry, ticket)
        path.push(Step { table: name, entry })
        chosen = @loot.tables[at].entries[entry]
        spec next = situation.target_of(chosen)
        prove is_path_for(situation, root, path, next)
        prove drawn(situation, next, rng) == drawn(situation, start, old rng)
        prove identical(left_after(situation, next, rng), left_after(situation, start, old rng))
        if @replacement(chosen) is some(other) {
          prove other == next and identical(left_after(situation, next, rng), rng)
          return if other is :item(substitute) { substitute } else { none }
        }

        target = chosen.target
      }
    }
  }
}

// Each entry holds as many tickets as its weight, numbered in order from 0. Returns the position of
// the one that holds this ticket.
fn holder_of(ticket: Int, weights: [Int]) -> Size {
  require 0 <= ticket < weights.sum()
  claim result < weights.size and 0 <= ticket - weights[..result].sum() < weights[result]

  var at = 0, left = ticket
  while left >= weights[at] {
    left -= weights[at]
    at += 1
  }

  at
}

// Returns whether a draw from this pool could give the item by this path, if it had to begin with
// the steps of `way`.
pub fn Visit.could_give(self, pool: Size, way: [Step], kind: DrawKind, draw: Draw) -> Bool {
  proved require @is_open(pool)
  spec situation = @situation().for_draw(kind)
  proved require every step in way {
    entry_of(@loot, step) is some(entry) and is_for_level(entry, @plan.level)
  }

  claim result == is_possible(draw, situation, @root(pool), way)

  if draw.path.size < way.size { return false }
  var target = Target.table(@plan.source.pools[pool].table)
  for at, step in draw.path {
    invariant @reaches(target) and is_path_for(situation, @root(pool), draw.path[..at], target)
    invariant every done in 0..min(at, way.size) { draw.path[done] == way[done] }
    invariant is_left_to_chance(situation, draw.path[..at], way.size)

    if target != :table(step.table) { return false }
    entry =
      @loot.tables[@loot.table_positions[step.table]].entries.get(step.entry) else return false
    proof draws_on(@loot, @plan.source, @plan.level, @loot.table_positions[step.table])
    is_allowed = if at < way.size { step == way[at] } else { @weight(entry, kind) > 0 }
    if not is_allowed { return false }
    target = @replacement(entry) else entry.target
  }

  match target {
    :nothing => draw.item is none
    :item(name) => draw.item == name
    :table(_) => draw.item is none and draw.path.is_empty() and not @may_choose(target, kind)
  }
}

// A unique item is gone as soon as it drops, and that may leave some tables with nothing to give.
pub fn Visit.collect(edit self, item: Str) {
  claim identical(@loot, old @loot) and identical(@plan, old @plan)
  claim identical(@situation(), (old self).situation().with_drop(item))

  if not @loot.is_unique(item) { return }
  @owned.add(item)
  take_stock(@loot, @plan, @owned, edit @stock)
}
