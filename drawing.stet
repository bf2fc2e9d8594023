// Makes one draw, by chance or for a guarantee.

import random

import ./draws { Draw, DrawKind }
import ./offers { Offer }
import ./pools { draws_on }
import ./routes { Place, is_for_level, way_through }
import ./tables { Step, Target }
import ./visits { Visit }
import ./spec/drops { brings, ending }
import ./spec/lottery { drawn, holds_ticket, left_after, pick, total_weight }
import ./spec/paths { is_left_to_chance, is_path_for, is_possible, is_true }
import ./spec/situations { has_same_items, position_of }

// Draws from a pool's table.
pub fn draw_by_chance(edit visit: Visit, pool: Size, edit rng: random.Rng) -> Draw {
  proved require visit.is_open(pool)
  claim visit.is_after(old visit, [result])
  claim if result.item is some(name) { (old visit).situation().can_have(name) }
  claim is_true(result, visit.loot, visit.plan.level, visit.root(pool)) and result.guarantee is none
  claim result.path.is_empty() == not (old visit).situation().has_left(visit.root(pool))
  claim result.item == drawn((old visit).situation(), visit.root(pool), old rng)
  claim identical(rng, left_after((old visit).situation(), visit.root(pool), old rng))
  claim is_possible(result, (old visit).situation(), visit.root(pool), [])
  claim visit.plan.source.pool_of(result.pool) == pool

  var path = List<Step>()
  item = descend(visit, :table(visit.plan.source.pools[pool].table), :ordinary, edit path, edit rng)
  if item is some(name) { visit.collect(name) }
  Draw { item, path, pool: visit.plan.source.label(pool) }
}

// Goes straight to the entry at `place`, and leaves it to chance which item below that drops.
pub fn draw_through(edit visit: Visit, pool: Size, place: Place, edit rng: random.Rng) -> Draw {
  proved require can_take(visit, pool, place)
  claim is_true(result, visit.loot, visit.plan.level, visit.root(pool))
  spec goal = (old visit.loot).tables[place.table].entries[place.entry]
  claim result.item == drawn((old visit).situation().for_draw(:guaranteed), goal.target, old rng)
  claim identical(
    rng,
    left_after((old visit).situation().for_draw(:guaranteed), goal.target, old rng),
  )
  claim result.item is not none
  claim result.guarantee == goal.guarantee?.counter
  claim brings(result, goal.target)
  claim is_possible(
    result,
    (old visit).situation().for_draw(:guaranteed),
    visit.root(pool),
    way_through(visit.loot, position_of(visit.loot, visit.root(pool)), visit.plan.level, place),
  )
  claim visit.plan.source.pool_of(result.pool) == pool
  claim visit.is_after(old visit, [result])
  claim if result.item is some(name) { (old visit).situation().can_have(name) }

  proof draws_on(visit.loot, visit.plan.source, visit.plan.level, place.table)
  entry = visit.loot.tables[place.table].entries[place.entry]
  var path = visit.routes_of(pool).path_to(visit.loot, place)
  proof has_same_items(visit.situation(), :guaranteed, entry.target)
  item = descend(visit, visit.offer_of(entry.target), :guaranteed, edit path, edit rng)
  draw = Draw {
    item,
    path,
    guarantee: entry.guarantee?.counter,
    pool: visit.plan.source.label(pool),
  }

  if draw.item is some(name) { visit.collect(name) }
  draw
}

// Follows chance down from `start` to an item or to nothing, and adds each step to `path`.
fn descend(
  visit: Visit,
  start: Offer,
  kind: DrawKind,
  edit path: List<Step>,
  edit rng: random.Rng,
) -> Text? {
  spec from = start.target()

  // The table in which the path begins.
  spec root = if (old path).first() is some(step) { Target.table(step.table) } else { from }
  spec situation = visit.situation().for_draw(kind)
  proved require visit.reaches(from) and is_path_for(situation, root, path, from)
  claim if result is some(name) { from == :item(name) or situation.has_left(:item(name)) }
  claim if kind is :guaranteed and situation.has_item(from) { result is not none }
  claim result == drawn(situation, from, old rng)
  claim identical(rng, left_after(situation, from, old rng))
  claim (old path).is_prefix_of(path) and is_left_to_chance(situation, path, old path.size)
  claim if from is :table(_) and not situation.may_choose(from) {
    result is none and path == old path
  } else {
    is_path_for(situation, root, path, ending(result))
  }

  var offer = start
  while offer is :table(name) {
    invariant (offer.target() == from and path == old path)
      or (from is :table(_) and situation.may_choose(from) and situation.may_choose(offer.target()))
    invariant drawn(situation, offer.target(), rng) == drawn(situation, from, old rng)
    invariant identical(
      left_after(situation, offer.target(), rng),
      left_after(situation, from, old rng),
    )
    invariant is_left_to_chance(situation, path, old path.size)
    invariant visit.reaches(offer.target()) and (old path).is_prefix_of(path)
    invariant is_path_for(situation, root, path, offer.target())

    at = visit.loot.table_positions[name]
    proof draws_on(visit.loot, visit.plan.source, visit.plan.level, at)
    entry = choose(visit, at, kind, edit rng) else break
    path.push(Step { table: name, entry })
    offer = visit.offer_of_entry(visit.loot.tables[at].entries[entry])
  }

  offer.item_name()
}

// Picks a ticket in the table `at`, and returns the position of the entry that holds it. Returns
// none if the table has no entry for this draw.
fn choose(visit: Visit, at: Size, kind: DrawKind, edit rng: random.Rng) -> Size? {
  require at < visit.loot.tables.size
  proved require visit.reaches_table(at)
  spec situation = visit.situation().for_draw(kind)
  spec table = Target.table(visit.loot.tables[at].name)
  spec entries = visit.loot.tables[at].entries
  claim (result is not none) == situation.may_choose(table)
  claim if result is some(chosen) {
    entries.get(chosen) is some(entry)
      and situation.weight(entry) > 0
      and drawn(situation, situation.target_of(entry), rng) == drawn(situation, table, old rng)
      and identical(
        left_after(situation, situation.target_of(entry), rng),
        left_after(situation, table, old rng),
      )
  } else {
    drawn(situation, table, old rng) is none
      and identical(rng, left_after(situation, table, old rng))
  }

  weights = visit.weights(at, kind)
  total = weights.sum()
  prove total == total_weight(situation, entries)
  prove (total > 0) == any entry in entries { situation.weight(entry) > 0 }
  prove (total > 0) == situation.may_choose(table)
  if total == 0 { return none }

  spec picked = pick(rng, total)
  ticket = rng.below(total)
  prove ticket == picked.ticket and identical(rng, picked.rng)
  chosen = holder_of(ticket, weights)
  prove weights[..chosen].sum() == total_weight(situation, entries[..chosen])
  proof holds_ticket(situation, entries, chosen, ticket)
  chosen
}

// Each entry holds as many tickets as its weight, numbered in order from 0. Returns the position of
// the one that holds this ticket.
fn holder_of(ticket: Int, weights: [Int]) -> Size {
  proved require 0 <= ticket < weights.sum()
  claim result < weights.size and 0 <= ticket - weights[..result].sum() < weights[result]

  var at = 0, left = ticket
  while left >= weights[at] {
    left -= weights[at]
    at += 1
  }

  at
}

// The rest is for claims.

// Whether there's an entry at `place` that the pool leads to, with an item left for the player.
pub spec fn can_take(visit: Visit, pool: Int, place: Place) -> Bool {
  visit.plan.source.leads_to(visit.loot, visit.plan.level, pool, place.table)
    and visit.loot.tables[place.table].entries.get(place.entry) is some(entry)
    and is_for_level(entry, visit.plan.level)
    and visit.situation().has_item(entry.target)
}
