// Keeps the promises that end a dry spell, and the counters that measure one.

import ./pools { draws_on }
import ./routes { Place, is_for_level }
import ./tables { Guarantee, Target }
import ./visits { Visit }
import ./spec/standings { goes_before, standing_of }

// The number of misses in a row, by the name of a guarantee's counter. One that's absent is 0.
pub type Counters = Map<Text, u32>

// A guarantee that applies to a roll, with the entry that has it and the pool that leads there.
pub data Promise { pool: Size, place: Place, target: Target, guarantee: Guarantee }

pub spec fn are_in_order(promises: [Promise]) -> Bool {
  every later, promise in promises {
    every earlier in 0..later { goes_before(promises[earlier], promise) }
  }
}

// Returns the guarantees that the player is eligible for, in the order in which they're kept.
pub fn eligible(visit: Visit) -> List<Promise> {
  spec standing = standing_of(visit, Map())
  claim every promise: Promise { result.has(promise) == standing.is_eligible(promise) }
  claim are_in_order(result)

  var promises = List<Promise>()
  for pool, routes in visit.plan.routes {
    invariant every promise: Promise {
      promises.has(promise) == (standing.is_eligible(promise) and promise.pool < pool)
    }

    if routes is not none { add_eligible(visit, pool, edit promises) }
  }

  promises
}

// Inner tables go first, since the way to one may keep the promise of an entry that leads there.
fn add_eligible(visit: Visit, pool: Size, edit promises: List<Promise>) {
  spec standing = standing_of(visit, Map())
  proved require visit.is_open(pool)
  proved require are_in_order(promises) and every promise in promises { promise.pool < pool }
  claim every promise: Promise {
    promises.has(promise)
      == ((old promises).has(promise) or (standing.is_eligible(promise) and promise.pool == pool))
  }

  claim are_in_order(promises)

  reached = visit.routes_of(pool).reached
  for left, at in reverse reached {
    invariant every promise: Promise {
      is_done = promise.pool == pool and reached[left..].has(promise.place.table)
      promises.has(promise)
        == ((old promises).has(promise) or (standing.is_eligible(promise) and is_done))
    }

    prove visit.plan.source.leads_to(visit.loot, visit.plan.level, pool, at)
    proof draws_on(visit.loot, visit.plan.source, visit.plan.level, at)
    spec before = promises
    for position, entry in visit.loot.tables[at].entries {
      invariant are_in_order(promises)

      invariant every promise: Promise {
        is_done =
          promise.pool == pool and promise.place.table == at and promise.place.entry < position
        promises.has(promise)
          == (before.has(promise) or (standing.is_eligible(promise) and is_done))
      }

      // The only promise that this entry can add is its own. These two keep the proof quick.
      prove if is_for_level(entry, visit.plan.level) { visit.reaches(entry.target) }
      prove every promise: Promise {
        if promise.pool == pool and promise.place.table == at and promise.place.entry == position {
          standing.is_eligible(promise)
            == (entry.guarantee == promise.guarantee
              and entry.target == promise.target
              and is_for_level(entry, visit.plan.level)
              and visit.situation().has_item(entry.target))
        }
      }

      if entry.guarantee is some(guarantee)
          and entry.is_open(visit.plan.level)
          and visit.has_item(entry.target) {
        place = Place { table: at, entry: position }
        promises.push(Promise { pool, place, target: entry.target, guarantee })
      }
    }
  }
}

pub fn misses(counters: Counters, counter: Str) -> u32 {
  claim result == if counters.has(counter) { counters[counter] } else { 0 }

  counters.get(counter) else 0
}

// Returns whether the next roll is the promised one. A counter can be past that, if the promise was
// shortened since the game was saved.
pub fn Promise.is_due(self, counters: Counters) -> Bool {
  Int(misses(counters, @guarantee.counter)) + 1 >= @guarantee.within
}

spec fn are_counted(
  before: Counters,
  promises: [Promise],
  arrived: Set<Target>,
  after: Counters,
) -> Bool {
  are_updated = every promise in promises {
    one_more = min(misses(before, promise.guarantee.counter) + 1, u32.max_value())
    misses(after, promise.guarantee.counter)
      == if arrived.has(promise.target) { 0 } else { one_more }
  }

  are_others_kept = every name: Text {
    misses(after, name) == misses(before, name)
      or any promise in promises { promise.guarantee.counter == name }
  }

  are_updated and are_others_kept
}

// Counts a roll. Each counter is worked out from what it was before, so that one which several
// entries or pools share still counts a single miss.
pub fn count_roll(edit counters: Counters, promises: [Promise], arrived: Set<Target>) {
  proved require every a in promises {
    every b in promises {
      if a.guarantee.counter == b.guarantee.counter { a.target == b.target }
    }
  }

  claim are_counted(old counters, promises, arrived, counters)

  before = promises.map(promise => misses(counters, promise.guarantee.counter))
  for done, promise in promises {
    invariant are_counted(old counters, promises[..done], arrived, counters)

    // Stopping at the largest u32 loses nothing, since every promise is due by then.
    counters[promise.guarantee.counter] = if arrived.has(promise.target) {
      0
    } else {
      before[done].saturating_add(1)
    }
  }
}
