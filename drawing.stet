// Makes one draw, by chance or for a guarantee.

import random

import ./draws { Draw, DrawKind }
import ./pools { draws_on }
import ./routes { Place, is_for_level, way_through }
import ./tables { Step, Target }
import ./visits { Visit }
import ./spec/drops { brings, copies, ending }
import ./spec/lottery { drawn, holds_ticket, left_after, pick, total_weight }
import ./spec/paths { is_left_to_chance, is_path_for, is_possible, is_true }
import ./spec/situations { entries_of, has_same_items, position_of }

// Draws from a pool's table.
pub fn draw_by_chance(edit visit: Visit, pool: Size, edit rng: random.Rng) -> Draw {
  proved require visit.is_open(pool)
  claim is_collected(result, old visit, visit)
  claim is_true(result, visit.loot, visit.plan.level, visit.root(pool)) and result.guarantee is none
  claim result.path.is_empty() == not (old visit).situation().has_left(visit.root(pool))
  claim result.item == drawn((old visit).situation(), visit.root(pool), old rng)
  claim identical(rng, left_after((old visit).situation(), visit.root(pool), old rng))
  claim is_possible(result, (old visit).situation(), visit.root(pool), [])
  claim visit.plan.source.pool_of(result.pool) == pool

  var path = List<Step>()
  item = descend(visit, :table(visit.plan.source.pools[pool].table), :ordinary, edit path, edit rng)
  if item is some(name) { visit.collect(name) }
  Draw { item, path, pool: visit.plan.source.label(pool) }
}

// Goes straight to the entry at `place`, and leaves it to chance which item below that drops.
pub fn draw_through(edit visit: Visit, pool: Size, place: Place, edit rng: random.Rng) -> Draw {
  proved require can_take(visit, pool, place)
  claim is_true(result, visit.loot, visit.plan.level, visit.root(pool))
  spec goal = (old visit.loot).tables[place.table].entries[place.entry]
  claim result.item == drawn((old visit).situation().for_draw(:guaranteed), goal.target, old rng)
  claim identical(
    rng,
    left_after((old visit).situation().for_draw(:guaranteed), goal.target, old rng),
  )
  claim result.item is not none
  claim result.guarantee == goal.guarantee?.counter
  claim brings(result, goal.target)
  claim is_possible(
    result,
    (old visit).situation().for_draw(:guaranteed),
    visit.root(pool),
    way_through(visit.loot, position_of(visit.loot, visit.root(pool)), visit.plan.level, place),
  )
  claim visit.plan.source.pool_of(result.pool) == pool
  claim is_collected(result, old visit, visit)

  proof draws_on(visit.loot, visit.plan.source, visit.plan.level, place.table)
  entry = visit.loot.tables[place.table].entries[place.entry]
  var path = visit.routes_of(pool).path_to(visit.loot, place)
  proof has_same_items(visit.situation(), :guaranteed, entry.target)
  item = descend(visit, entry.target, :guaranteed, edit path, edit rng)
  draw = Draw {
    item,
    path,
    guarantee: entry.guarantee?.counter,
    pool: visit.plan.source.label(pool),
  }

  if draw.item is some(name) { visit.collect(name) }
  draw
}

// Follows chance down from `start` to an item or to nothing, and adds each step to `path`.
fn descend(
  visit: Visit,
  start: Target,
  kind: DrawKind,
  edit path: List<Step>,
  edit rng: random.Rng,
) -> Text? {
  // The table in which the path begins.
  spec root = if (old path).first() is some(step) { Target.table(step.table) } else { start }
  spec situation = visit.situation().for_draw(kind)
  proved require visit.reaches(start) and is_path_for(situation, root, path, start)
  claim if result is some(name) { start == :item(name) or situation.has_left(:item(name)) }
  claim if kind is :guaranteed and situation.has_item(start) { result is not none }
  claim result == drawn(situation, start, old rng)
  claim identical(rng, left_after(situation, start, old rng))
  claim (old path).is_prefix_of(path) and is_left_to_chance(situation, path, old path.size)
  claim if start is :table(_) and not situation.may_choose(start) {
    result is none and path == old path
  } else {
    is_path_for(situation, root, path, ending(result))
  }

  var target: read Target = start
  loop {
    invariant (target == start and path == old path)
      or (start is :table(_) and situation.may_choose(start) and situation.may_choose(target))
    invariant drawn(situation, target, rng) == drawn(situation, start, old rng)
    invariant identical(left_after(situation, target, rng), left_after(situation, start, old rng))
    invariant is_left_to_chance(situation, path, old path.size)
    invariant visit.reaches(target) and (old path).is_prefix_of(path)
    invariant is_path_for(situation, root, path, target)

    match target {
      :nothing => return none
      :item(name) => return name
      :table(name) => {
        at = visit.loot.table_positions[name]
        proof draws_on(visit.loot, visit.plan.source, visit.plan.level, at)
        weights = visit.weights(at, kind)
        total = weights.sum()
        prove (total > 0) == situation.may_choose(target)
        if total == 0 { return none }

        spec entries = entries_of(visit.loot, target)
        prove total == total_weight(situation, entries)
        spec picked = pick(rng, total)
        ticket = rng.below(total)
        prove ticket == picked.ticket and identical(rng, picked.rng)
        entry = holder_of(ticket, weights)
        prove weights[..entry].sum() == total_weight(situation, entries[..entry])
        proof holds_ticket(situation, entries, entry, ticket)
        path.push(Step { table: name, entry })
        chosen = visit.loot.tables[at].entries[entry]
        spec next = situation.target_of(chosen)
        prove is_path_for(situation, root, path, next)
        prove drawn(situation, next, rng) == drawn(situation, start, old rng)
        prove identical(left_after(situation, next, rng), left_after(situation, start, old rng))
        if visit.replacement(chosen) is some(other) {
          prove other == next and identical(left_after(situation, next, rng), rng)
          return if other is :item(substitute) { substitute } else { none }
        }

        target = chosen.target
      }
    }
  }
}

// Each entry holds as many tickets as its weight, numbered in order from 0. Returns the position of
// the one that holds this ticket.
fn holder_of(ticket: Int, weights: [Int]) -> Size {
  require 0 <= ticket < weights.sum()
  claim result < weights.size and 0 <= ticket - weights[..result].sum() < weights[result]

  var at = 0, left = ticket
  while left >= weights[at] {
    left -= weights[at]
    at += 1
  }

  at
}

// The rest is for claims.

// Whether there's an entry at `place` that the pool leads to, with an item left for the player.
pub spec fn can_take(visit: Visit, pool: Int, place: Place) -> Bool {
  visit.plan.source.leads_to(visit.loot, visit.plan.level, pool, place.table)
    and visit.loot.tables[place.table].entries.get(place.entry) is some(entry)
    and is_for_level(entry, visit.plan.level)
    and visit.situation().has_item(entry.target)
}

// A draw adds its item to what's owned if that's unique, and so it can't have been owned before.
pub spec fn is_collected(draw: Draw, before: Visit, after: Visit) -> Bool {
  identical(after.loot, before.loot)
    and identical(after.plan, before.plan)
    and identical(after.situation(), before.situation().with_drop(draw.item))
    and every item: Text {
      gained = if before.loot.is_unique(item) and draw.item == item { 1 } else { 0 }
      copies(after.owned.keys(), item) == copies(before.owned.keys(), item) + gained
    }
}
