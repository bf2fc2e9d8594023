// Keeps the promises that end a dry spell, and the counters that measure one.

import random

import ./routes { Place, is_for_level, reaches_on }
import ./tables { Entry, Guarantee, Loot, Target }
import ./visits { Draw, Visit, copies, times_given }

// The number of misses in a row, by the name of a guarantee's counter. One that's absent is 0.
pub type Counters = Map<Text, u32>

// A guarantee that applies to a roll, with the entry that has it.
pub data Promise { place: Place, target: Target, guarantee: Guarantee }

spec fn Promise.is_in(self, loot: Loot) -> Bool {
  @place.table < loot.tables.size
    and @place.entry < loot.tables[@place.table].entries.size
    and loot.tables[@place.table].entries[@place.entry].target == @target
    and loot.counter_targets.get(@guarantee.counter) == @target
}

spec fn is_listed(entry: Entry, promises: [Promise]) -> Bool {
  any promise in promises {
    promise.target == entry.target and promise.guarantee == entry.guarantee
  }
}

// Whether the entry guarantees an item that the player can have at their level.
pub spec fn promises_item(entry: Entry, loot: Loot, level: Int, owned: Set<Text>) -> Bool {
  entry.guarantee is not none
    and is_for_level(entry, level)
    and entry.target is :item(item)
    and not (loot.is_unique(item) and owned.has(item))
}

// Returns the guarantees that the player is eligible for, in the order in which they're kept.
// Inner tables go first, since the way to one may keep the promise of an entry that leads there.
pub fn eligible(visit: Visit) -> List<Promise> {
  claim every promise in result { promise.is_in(visit.loot) and visit.can_take(promise.place) }
  claim every at in visit.routes.reached {
    every entry in visit.loot.tables[at].entries {
      if promises_item(entry, visit.loot, visit.routes.level, visit.owned) {
        is_listed(entry, result)
      }
    }
  }

  var promises = List<Promise>()
  for left, at in reverse visit.routes.reached {
    invariant every promise in promises {
      promise.is_in(visit.loot) and visit.can_take(promise.place)
    }

    invariant every done in visit.routes.reached[left..] {
      every entry in visit.loot.tables[done].entries {
        if promises_item(entry, visit.loot, visit.routes.level, visit.owned) {
          is_listed(entry, promises)
        }
      }
    }

    proof reaches_on(visit.loot, visit.routes.root, visit.routes.level, at)
    spec before = promises
    for position, entry in visit.loot.tables[at].entries {
      invariant every promise in promises {
        promise.is_in(visit.loot) and visit.can_take(promise.place)
      }

      invariant before.is_prefix_of(promises)
      invariant every earlier in visit.loot.tables[at].entries[..position] {
        if promises_item(earlier, visit.loot, visit.routes.level, visit.owned) {
          is_listed(earlier, promises)
        }
      }

      if entry.guarantee is some(guarantee) and visit.offers(entry) {
        place = Place { table: at, entry: position }
        promises.push(Promise { place, target: entry.target, guarantee })
      }
    }
  }

  promises
}

pub fn misses(counters: Counters, counter: Str) -> u32 { counters.get(counter) else 0 }

// Returns whether the next roll is the promised one. A counter can be past that, if the promise was
// shortened since the game was saved.
pub fn Promise.is_due(self, counters: Counters) -> Bool {
  Int(misses(counters, @guarantee.counter)) + 1 >= @guarantee.within
}

pub spec fn are_collected(draws: [Draw], before: Visit, after: Visit) -> Bool {
  identical(after.loot, before.loot)
    and identical(after.routes, before.routes)
    and every item: Text {
      gained = if before.loot.is_unique(item) { times_given(draws, item) } else { 0 }
      copies(after.owned, item) == copies(before.owned, item) + gained
    }
}

// Makes one roll. That's a draw for each promise that's due, or else one ordinary draw.
pub fn roll_once(edit visit: Visit, edit counters: Counters, edit rng: random.Rng) -> List<Draw> {
  claim are_collected(result, old visit, visit)
  claim every draw in result { draw.is_true(visit.loot, visit.routes.level, visit.root()) }

  // A guaranteed item either drops, or is missed one more time and still isn't late.
  claim every at in visit.routes.reached {
    every entry in visit.loot.tables[at].entries {
      if promises_item(entry, visit.loot, visit.routes.level, old visit.owned)
          and entry.guarantee is some(guarantee)
          and entry.target is :item(item) {
        now = misses(counters, guarantee.counter)
        if times_given(result, item) > 0 {
          now == 0
        } else {
          now == misses(old counters, guarantee.counter) + 1 and now < guarantee.within
        }
      }
    }
  }

  // Only the item itself takes a counter back.
  claim every counter, target in visit.loot.counter_targets {
    if target is :item(item) and times_given(result, item) == 0 {
      misses(counters, counter) >= misses(old counters, counter)
    }
  }

  // A unique item's counter stands still for a player who has it.
  claim every counter, target in visit.loot.counter_targets {
    if target is :item(item) and visit.loot.is_unique(item) and (old visit.owned).has(item) {
      misses(counters, counter) == misses(old counters, counter)
    }
  }

  promises = eligible(visit)
  var draws = List<Draw>(), arrived = Set<Target>()
  for done, promise in promises {
    invariant are_collected(draws, old visit, visit)
    invariant every draw in draws { draw.is_true(visit.loot, visit.routes.level, visit.root()) }
    invariant every item: Text { arrived.has(:item(item)) == (times_given(draws, item) > 0) }
    invariant every earlier in promises[..done] {
      if earlier.is_due(counters) and earlier.target is :item(_) { arrived.has(earlier.target) }
    }

    proof reaches_on(visit.loot, visit.routes.root, visit.routes.level, promise.place.table)

    // An earlier draw may have kept this promise, or taken the last item from its table.
    if promise.is_due(counters)
        and not arrived.has(promise.target)
        and visit.can_give(promise.target) {
      record(visit.draw_through(promise.place, edit rng), edit draws, edit arrived)
    }
  }

  if draws.is_empty() { record(visit.draw(edit rng), edit draws, edit arrived) }
  counters = counted(counters, promises, arrived)
  draws
}

// An item arrives when it drops, and a table when a draw chooses from it.
fn record(take draw: Draw, edit draws: List<Draw>, edit arrived: Set<Target>) {
  claim draws == old draws + [old draw]
  claim every item: Text {
    arrived.has(:item(item)) == ((old arrived).has(:item(item)) or (old draw).item == item)
  }

  for step in draw.path {
    invariant every item: Text { arrived.has(:item(item)) == (old arrived).has(:item(item)) }

    arrived.add(:table(step.table))
  }

  if draw.item is some(name) { arrived.add(:item(name)) }
  draws.push(draw)
}

spec fn are_counted(
  before: Counters,
  promises: [Promise],
  arrived: Set<Target>,
  after: Counters,
) -> Bool {
  are_updated = every promise in promises {
    one_more = min(misses(before, promise.guarantee.counter) + 1, u32.max_value())
    misses(after, promise.guarantee.counter)
      == if arrived.has(promise.target) { 0 } else { one_more }
  }

  are_others_kept = every name: Text {
    misses(after, name) == misses(before, name)
      or any promise in promises { promise.guarantee.counter == name }
  }

  are_updated and are_others_kept
}

// Returns the counters after a roll. Each is worked out from `before`, so that one which several
// entries share still counts a single miss.
fn counted(before: Counters, promises: [Promise], arrived: Set<Target>) -> Counters {
  proved require every a in promises {
    every b in promises {
      if a.guarantee.counter == b.guarantee.counter { a.target == b.target }
    }
  }

  claim are_counted(before, promises, arrived, result)

  var after = copy before
  for done, promise in promises {
    invariant are_counted(before, promises[..done], arrived, after)

    name = promise.guarantee.counter

    // Stopping at the largest u32 loses nothing, since every promise is due by then.
    after[name] = if arrived.has(promise.target) {
      0
    } else {
      misses(before, name).saturating_add(1)
    }
  }

  after
}
