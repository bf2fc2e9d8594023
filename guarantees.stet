// Keeps the promises that end a dry spell, and the counters that measure one.

import random

import ./pools { draws_on }
import ./routes { Place, is_for_level }
import ./situations { stays_empty }
import ./tables { Entry, Guarantee, Loot, Target }
import ./turns {
  Standing, collects, counts_misses, goes_before, has_arrived, hides_no_path, is_fair_roll,
  is_never_early, is_on_time, is_owed,
}
import ./visits { Draw, Visit, copies, times_given }

// The number of misses in a row, by the name of a guarantee's counter. One that's absent is 0.
pub type Counters = Map<Text, u32>

// A guarantee that applies to a roll, with the entry that has it and the pool that leads there.
pub data Promise { pool: Size, place: Place, target: Target, guarantee: Guarantee }

// Whether the entry guarantees an item that the player can have at their level.
pub spec fn promises_item(entry: Entry, loot: Loot, level: Int, owned: Set<Text>) -> Bool {
  entry.guarantee is not none
    and is_for_level(entry, level)
    and entry.target is :item(item)
    and not (loot.is_unique(item) and owned.has(item))
}

spec fn owes(visit: Visit, promise: Promise) -> Bool {
  is_owed(promise, visit.situation(), visit.plan.source)
}

pub spec fn standing_of(visit: Visit, counters: Counters) -> Standing {
  Standing { source: visit.plan.source, situation: visit.situation(), counters }
}

pub spec fn are_in_order(promises: [Promise]) -> Bool {
  every later, promise in promises {
    every earlier in 0..later { goes_before(promises[earlier], promise) }
  }
}

// Returns the guarantees that the player is eligible for, in the order in which they're kept.
pub fn eligible(visit: Visit) -> List<Promise> {
  claim every promise: Promise { result.has(promise) == owes(visit, promise) }
  claim are_in_order(result)

  var promises = List<Promise>()
  for pool, routes in visit.plan.routes {
    invariant are_in_order(promises)
    invariant every promise: Promise {
      promises.has(promise) == (owes(visit, promise) and promise.pool < pool)
    }

    if routes is not none { promises.append(eligible_in(visit, pool)) }
  }

  promises
}

// Inner tables go first, since the way to one may keep the promise of an entry that leads there.
fn eligible_in(visit: Visit, pool: Size) -> List<Promise> {
  proved require visit.is_open(pool)
  claim every promise: Promise {
    result.has(promise) == (owes(visit, promise) and promise.pool == pool)
  }

  claim are_in_order(result)

  reached = visit.routes_of(pool).reached
  var promises = List<Promise>()
  for left, at in reverse reached {
    invariant every promise: Promise {
      promises.has(promise)
        == (owes(visit, promise)
          and promise.pool == pool
          and reached[left..].has(promise.place.table))
    }

    spec before = promises
    for position, entry in visit.loot.tables[at].entries {
      invariant are_in_order(promises)

      invariant every promise: Promise {
        is_done =
          promise.pool == pool and promise.place.table == at and promise.place.entry < position
        promises.has(promise) == (before.has(promise) or (owes(visit, promise) and is_done))
      }

      if entry.guarantee is some(guarantee)
          and entry.is_open(visit.plan.level)
          and visit.has_item(entry.target) {
        place = Place { table: at, entry: position }
        promises.push(Promise { pool, place, target: entry.target, guarantee })
      }
    }
  }

  promises
}

// Returns the guarantees that the next roll has to keep, in order.
pub fn due(visit: Visit, counters: Counters) -> List<Promise> {
  spec standing = standing_of(visit, counters)
  claim every promise: Promise { result.has(promise) == standing.is_due(promise) }
  claim standing.is_first_due(result.first()?.guarantee.counter)
  claim if result.first() is some(first) {
    standing.start(first.guarantee.counter) == first.target and visit.reaches(first.target)
  }

  promises = eligible(visit)
  kept = promises.filter(promise => promise.is_due(counters))
  spec at = promises.find_where(promise => promise.is_due(counters)) else 0
  prove if not kept.is_empty() {
    kept[0] == promises[at]
      and standing.is_first_due(kept[0].guarantee.counter)
      and visit.reaches(kept[0].target)
  } by {
    first_in_order(standing, promises, at)
    draws_on(visit.loot, visit.plan.source, visit.plan.level, promises[at].place.table)
  }

  kept
}

// The first of those that's due decides the first draw.
proof fn first_in_order(standing: Standing, promises: [Promise], at: Int) {
  require are_in_order(promises),
    every promise: Promise { promises.has(promise) == standing.counts(promise) }
  require 0 <= at < promises.size, standing.is_due(promises[at])
  require every earlier in promises[..at] { not standing.is_due(earlier) }
  claim standing.is_first_due(promises[at].guarantee.counter)
  claim standing.start(promises[at].guarantee.counter) == promises[at].target
}

pub fn misses(counters: Counters, counter: Str) -> u32 {
  claim result == if counters.has(counter) { counters[counter] } else { 0 }

  counters.get(counter) else 0
}

// Returns whether the next roll is the promised one. A counter can be past that, if the promise was
// shortened since the game was saved.
pub fn Promise.is_due(self, counters: Counters) -> Bool {
  Int(misses(counters, @guarantee.counter)) + 1 >= @guarantee.within
}

pub spec fn are_collected(draws: [Draw], before: Visit, after: Visit) -> Bool {
  identical(after.loot, before.loot) and identical(after.plan, before.plan) and every item: Text {
    gained = if before.loot.is_unique(item) { times_given(draws, item) } else { 0 }
    copies(after.owned, item) == copies(before.owned, item) + gained
  }
}

// Makes one roll. That's a draw for each promise that's due, or else one ordinary draw.
pub fn roll_once(edit visit: Visit, edit counters: Counters, edit rng: random.Rng) -> List<Draw> {
  proved require visit.plan.source.pools.size == 1 and visit.is_open(0)
  claim are_collected(result, old visit, visit)
  claim every draw in result { draw.is_true(visit.loot, visit.plan.level, visit.root(0)) }
  claim every draw in result { draw.guarantee is none or draw.item is not none }
  spec before = standing_of(old visit, old counters)
  claim is_fair_roll(before, result, standing_of(visit, counters))
  claim result.first() is some(draw) and before.draws_first(old rng, draw)

  promises = eligible(visit)
  prove every promise in promises { before.counts(promise) }
  var draws = List<Draw>(), arrived = Set<Target>()
  for done, promise in promises {
    invariant are_collected(draws, old visit, visit)
    invariant every target: Target { arrived.has(target) == has_arrived(draws, target) }

    // Each draw so far was owed, which is why no guarantee comes early.
    invariant every at, draw in draws { before.is_forced(draws[..at], draw) }
    invariant every draw in draws { draw.item is not none }
    invariant if draws.first() is some(draw) {
      before.draws_first(old rng, draw)
    } else {
      identical(rng, old rng)
    }

    invariant if draws.is_empty() {
      identical(visit, old visit)
        and every earlier in promises[..done] { not before.is_due(earlier) }
    }

    invariant every earlier in promises[..done] {
      if before.is_due(earlier) {
        arrived.has(earlier.target) or not visit.situation().has_item(earlier.target)
      }
    }

    proof draws_on(visit.loot, visit.plan.source, visit.plan.level, promise.place.table)
    prove before.counts(promise)

    // An earlier draw may have kept this promise, or taken the last item from its table.
    if promise.is_due(counters)
        and not arrived.has(promise.target)
        and visit.has_item(promise.target) {
      spec was = visit.situation()
      spec earlier = draws
      draw = visit.draw_through(promise.pool, promise.place, edit rng)
      prove before.is_forced(earlier, draw)
      prove if earlier.is_empty() { before.draws_first(old rng, draw) } by {
        first_in_order(before, promises, done)
      }

      prove every target: Target {
        if visit.situation().has_item(target) { was.has_item(target) }
      } by {
        stays_empty(was, visit.situation(), target)
      }

      record(draw, edit draws, edit arrived)
    }
  }

  if draws.is_empty() { record(visit.draw(0, edit rng), edit draws, edit arrived) }
  prove before.draws_first(old rng, draws[0])
  counters = counted(counters, promises, arrived)

  // These are the five parts of a fair roll.
  prove counts_misses(before, draws, standing_of(visit, counters))
  prove is_on_time(before, draws, standing_of(visit, counters))
  prove is_never_early(before, draws)
  prove hides_no_path(before, draws)
  prove collects(before, draws, standing_of(visit, counters))
  draws
}

// An item arrives when it drops, and a table when a draw chooses from it and ends in an item.
fn record(take draw: Draw, edit draws: List<Draw>, edit arrived: Set<Target>) {
  claim draws == old draws + [old draw]
  claim every target: Target {
    arrived.has(target) == ((old arrived).has(target) or (old draw).brings(target))
  }

  if draw.item is some(name) {
    for done, step in draw.path {
      invariant every target: Target {
        is_passed = any earlier in draw.path[..done] { target == :table(earlier.table) }
        arrived.has(target) == ((old arrived).has(target) or is_passed)
      }

      arrived.add(:table(step.table))
    }

    arrived.add(:item(name))
  }

  draws.push(draw)
}

spec fn are_counted(
  before: Counters,
  promises: [Promise],
  arrived: Set<Target>,
  after: Counters,
) -> Bool {
  are_updated = every promise in promises {
    one_more = min(misses(before, promise.guarantee.counter) + 1, u32.max_value())
    misses(after, promise.guarantee.counter)
      == if arrived.has(promise.target) { 0 } else { one_more }
  }

  are_others_kept = every name: Text {
    misses(after, name) == misses(before, name)
      or any promise in promises { promise.guarantee.counter == name }
  }

  are_updated and are_others_kept
}

// Returns the counters after a roll. Each is worked out from `before`, so that one which several
// entries share still counts a single miss.
fn counted(before: Counters, promises: [Promise], arrived: Set<Target>) -> Counters {
  proved require every a in promises {
    every b in promises {
      if a.guarantee.counter == b.guarantee.counter { a.target == b.target }
    }
  }

  claim are_counted(before, promises, arrived, result)

  var after = copy before
  for done, promise in promises {
    invariant are_counted(before, promises[..done], arrived, after)

    name = promise.guarantee.counter

    // Stopping at the largest u32 loses nothing, since every promise is due by then.
    after[name] = if arrived.has(promise.target) {
      0
    } else {
      misses(before, name).saturating_add(1)
    }
  }

  after
}
