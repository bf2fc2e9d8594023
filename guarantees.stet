// Keeps the promises that end a dry spell, and the counters that measure one.

import random

import ./routes { Place }
import ./tables { Guarantee, Loot, Target }
import ./visits { Draw, Visit, copies, times_given }

// The number of misses in a row, by the name of a guarantee's counter. One that's absent is 0.
pub type Counters = Map<Text, u32>

// A guarantee that applies to a roll, with the entry that has it.
pub data Promise { place: Place, target: Target, guarantee: Guarantee }

spec fn Promise.is_in(self, loot: Loot) -> Bool {
  @place.table < loot.tables.size
    and @place.entry < loot.tables[@place.table].entries.size
    and loot.tables[@place.table].entries[@place.entry].target == @target
}

// Returns the guarantees that the player is eligible for, in the order in which they're kept.
// Inner tables go first, since the way to one may keep the promise of an entry that leads there.
pub fn eligible(visit: Visit) -> List<Promise> {
  claim every promise in result { promise.is_in(visit.loot) }

  var promises = List<Promise>()
  for _, at in reverse visit.routes.reached {
    for position, entry in visit.loot.tables[at].entries {
      if entry.guarantee is some(guarantee) and visit.offers(entry) {
        place = Place { table: at, entry: position }
        promises.push(Promise { place, target: entry.target, guarantee })
      }
    }
  }

  promises
}

pub fn misses(counters: Counters, counter: Str) -> u32 { counters.get(counter) else 0 }

// Returns whether the next roll is the promised one. A counter can be past that, if the promise was
// shortened since the game was saved.
pub fn Promise.is_due(self, counters: Counters) -> Bool {
  Int(misses(counters, @guarantee.counter)) + 1 >= @guarantee.within
}

pub spec fn are_collected(draws: [Draw], before: Visit, after: Visit) -> Bool {
  identical(after.loot, before.loot)
    and identical(after.routes, before.routes)
    and every item: Text {
      gained = if before.loot.is_unique(item) { times_given(draws, item) } else { 0 }
      copies(after.owned, item) == copies(before.owned, item) + gained
    }
}

// Makes one roll. That's a draw for each promise that's due, or else one ordinary draw.
pub fn roll_once(edit visit: Visit, edit counters: Counters, edit rng: random.Rng) -> List<Draw> {
  claim are_collected(result, old visit, visit)

  promises = eligible(visit)
  var draws = List<Draw>(), arrived = Set<Target>()
  for promise in promises {
    invariant are_collected(draws, old visit, visit)

    // An earlier draw may have kept this promise, or taken the last item from its table.
    if promise.is_due(counters)
        and not arrived.has(promise.target)
        and visit.can_give(promise.target) {
      record(visit.draw_through(promise.place, edit rng), edit draws, edit arrived)
    }
  }

  if draws.is_empty() { record(visit.draw(edit rng), edit draws, edit arrived) }
  counters = counted(counters, promises, arrived)
  draws
}

// An item arrives when it drops, and a table when a draw chooses from it.
fn record(take draw: Draw, edit draws: List<Draw>, edit arrived: Set<Target>) {
  for step in draw.path { arrived.add(:table(step.table)) }
  if draw.item is some(name) { arrived.add(:item(name)) }
  draws.push(draw)
}

// Returns the counters after a roll. Each is worked out from `before`, so that one which several
// entries share still counts a single miss.
fn counted(before: Counters, promises: [Promise], arrived: Set<Target>) -> Counters {
  var after = copy before
  for promise in promises {
    name = promise.guarantee.counter

    // Stopping at the largest u32 loses nothing, since every promise is due by then.
    after[name] = if arrived.has(promise.target) {
      0
    } else {
      misses(before, name).saturating_add(1)
    }
  }

  after
}
