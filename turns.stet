// Says, for claims, what one roll has to do about guarantees, whether on items or on tables.

import random

import ./guarantees { Counters, Promise, misses, promises_item }
import ./lottery { drawn }
import ./pools { Source }
import ./rolls { Turn }
import ./routes { Place, is_for_level }
import ./situations { Situation }
import ./tables { Target }
import ./visits { Draw, times_given }

// A player who's about to roll `source`.
pub spec data Standing { source: Source, situation: Situation, counters: Counters }

// Whether this is the guarantee of an entry that an open pool leads to, with an item left for the
// player.
pub spec fn is_owed(promise: Promise, situation: Situation, source: Source) -> Bool {
  claim if result {
    situation.loot.counter_targets.get(promise.guarantee.counter) == promise.target
  }

  source.leads_to(situation.loot, situation.level, promise.pool, promise.place.table)
    and situation.loot.tables[promise.place.table].entries.get(promise.place.entry) is some(entry)
    and entry.guarantee == promise.guarantee
    and entry.target == promise.target
    and is_for_level(entry, situation.level)
    and situation.has_item(entry.target)
}

// Whether the roll counts toward the promise.
pub spec fn Standing.counts(self, promise: Promise) -> Bool {
  is_owed(promise, @situation, @source)
}

// Whether the roll is the promised one, or later.
pub spec fn Standing.is_due(self, promise: Promise) -> Bool {
  @counts(promise) and promise.guarantee.within <= misses(@counters, promise.guarantee.counter) + 1
}

pub spec fn has_arrived(draws: [Draw], target: Target) -> Bool {
  any draw in draws { draw.brings(target) }
}

// A roll that counts either ends a dry spell or adds one miss to it. No other counter changes.
pub spec fn counts_misses(before: Standing, draws: [Draw], after: Standing) -> Bool {
  are_updated = every promise: Promise {
    if before.counts(promise) {
      one_more = min(misses(before.counters, promise.guarantee.counter) + 1, u32.max_value())
      misses(after.counters, promise.guarantee.counter)
        == if has_arrived(draws, promise.target) { 0 } else { one_more }
    }
  }

  are_others_kept = every counter: Text {
    misses(after.counters, counter) == misses(before.counters, counter) or any promise: Promise {
      before.counts(promise) and promise.guarantee.counter == counter
    }
  }

  are_updated and are_others_kept
}

// What's due arrives, unless it's a table from which this very roll took the last item.
pub spec fn is_on_time(before: Standing, draws: [Draw], after: Standing) -> Bool {
  every promise: Promise {
    if before.is_due(promise) {
      has_arrived(draws, promise.target) or not after.situation.has_item(promise.target)
    }
  }
}

// Whether the draw keeps a promise that's due, and that the earlier draws of its roll didn't keep.
pub spec fn Standing.is_forced(self, earlier: [Draw], draw: Draw) -> Bool {
  any promise: Promise {
    @is_due(promise)
      and draw.guarantee == promise.guarantee.counter
      and draw.brings(promise.target)
      and not has_arrived(earlier, promise.target)
  }
}

// A roll has no guaranteed draw that it doesn't owe.
pub spec fn is_never_early(before: Standing, draws: [Draw]) -> Bool {
  every at, draw in draws {
    draw.guarantee is none or before.is_forced(draws[..at], draw)
  }
}

// Each pool's promises are kept in turn. Inner tables' go first, and one table's in the order in
// which they're listed.
pub spec fn goes_before(a: Promise, b: Promise) -> Bool {
  if a.pool != b.pool { return a.pool < b.pool }
  if a.place.table != b.place.table { return a.place.table > b.place.table }
  a.place.entry < b.place.entry
}

// Whether the promise is due, and the earlier draws have neither kept it nor left it with no item.
pub spec fn Standing.is_pending(self, earlier: [Draw], promise: Promise) -> Bool {
  @is_due(promise)
    and not has_arrived(earlier, promise.target)
    and @situation.after(earlier).has_item(promise.target)
}

// Whether the pool is open, and hasn't yet made its number of draws.
pub spec fn Standing.has_draws_left(self, earlier: [Draw], pool: Int) -> Bool {
  @source.made_by(pool, earlier) < @source.draws_of(@situation.level, pool)
}

// Whether this turn follows the earlier draws. It's in the first pool that has a draw left or a
// promise to keep, and the promises go first.
pub spec fn Standing.is_next(self, earlier: [Draw], turn: Turn) -> Bool {
  match turn {
    :ordinary(pool) => @has_draws_left(earlier, pool)
      and (every other in 0..pool { not @has_draws_left(earlier, other) })
      and every promise: Promise { promise.pool > pool or not @is_pending(earlier, promise) }
    :guaranteed(first) => @is_pending(earlier, first)
      and (every other in 0..first.pool { not @has_draws_left(earlier, other) })
      and every other: Promise {
        not (goes_before(other, first) and @is_pending(earlier, other))
      }
    :no_pool => earlier.is_empty()
      and every pool in 0..@source.pools.size { not @source.is_open(@situation.level, pool) }
  }
}

// Whether these are the pool and the guarantee that the turn's draw gives.
pub spec fn Standing.names(self, turn: Turn, pool: Size?, counter: Text?) -> Bool {
  match turn {
    :ordinary(at) => @source.pool_of(pool) == at and counter is none
    :guaranteed(promise) =>
      @source.pool_of(pool) == promise.pool and counter == promise.guarantee.counter
    :no_pool => pool is none and counter is none
  }
}

pub spec fn Standing.comes_next(self, earlier: [Draw], pool: Size?, counter: Text?) -> Bool {
  any turn: Turn { @is_next(earlier, turn) and @names(turn, pool, counter) }
}

// Where chance takes over, in a draw that's forced by the guarantee with this counter, or by none.
pub spec fn Standing.start(self, pool: Size?, counter: Text?) -> Target {
  name = counter else return @source.start(pool)
  @situation.loot.counter_targets.get(name) else :nothing
}

// What decides that draw's chances from there on.
pub spec fn Standing.situation_for(self, earlier: [Draw], counter: Text?) -> Situation {
  @situation.after(earlier).for_draw(if counter is none { :ordinary } else { :guaranteed })
}

// Whether this is the draw that a roll begins with, when the generator is `rng`.
pub spec fn Standing.draws_first(self, rng: random.Rng, draw: Draw) -> Bool {
  opaque

  @comes_next([], draw.pool, draw.guarantee)
    and draw.item
      == drawn(@situation_for([], draw.guarantee), @start(draw.pool, draw.guarantee), rng)
}

// The player gains the unique items that drop, and nothing else about them changes.
pub spec fn collects(before: Standing, draws: [Draw], after: Standing) -> Bool {
  (was, now) = (before.situation, after.situation)
  after.source == before.source
    and identical(now.loot, was.loot)
    and now.level == was.level
    and now.kind == was.kind
    and every item: Text {
      is_gained = was.loot.is_unique(item) and times_given(draws, item) > 0
      now.owned.has(item) == (was.owned.has(item) or is_gained)
    }
}

// A draw has no path only if its table has nothing left for the player, or it has no table.
pub spec fn hides_no_path(before: Standing, draws: [Draw]) -> Bool {
  every at, draw in draws {
    table = before.source.start(draw.pool)
    not draw.path.is_empty()
      or table is :nothing
      or not before.situation.after(draws[..at]).has_left(table)
  }
}

pub spec fn is_fair_roll(before: Standing, draws: [Draw], after: Standing) -> Bool {
  opaque

  collects(before, draws, after)
    and counts_misses(before, draws, after)
    and is_on_time(before, draws, after)
    and is_never_early(before, draws)
    and hides_no_path(before, draws)
    and (every at, draw in draws { before.comes_next(draws[..at], draw.pool, draw.guarantee) })
    and every turn: Turn { not before.is_next(draws, turn) }
}

// What a fair roll means for guarantees on items.
pub proof fn keeps_item_promises(before: Standing, draws: [Draw], after: Standing) {
  require is_fair_roll(before, draws, after)

  spec loot = before.situation.loot
  spec level = before.situation.level
  spec owned = before.situation.owned

  // A guaranteed item either drops, or is missed one more time and still isn't late.
  claim every at, each in loot.tables {
    every entry in each.entries {
      if before.source.reaches(loot, level, at)
          and promises_item(entry, loot, level, owned)
          and entry.guarantee is some(guarantee)
          and entry.target is :item(item) {
        now = misses(after.counters, guarantee.counter)
        if times_given(draws, item) > 0 {
          now == 0
        } else {
          now == misses(before.counters, guarantee.counter) + 1 and now < guarantee.within
        }
      }
    }
  }

  // Only the item itself takes a counter back.
  claim every counter, target in loot.counter_targets {
    if target is :item(item) and times_given(draws, item) == 0 {
      misses(after.counters, counter) >= misses(before.counters, counter)
    }
  }

  // A unique item's counter stands still for a player who has it.
  claim every counter, target in loot.counter_targets {
    if target is :item(item) and loot.is_unique(item) and owned.has(item) {
      misses(after.counters, counter) == misses(before.counters, counter)
    }
  }

  prove collects(before, draws, after)
  prove counts_misses(before, draws, after)
  prove is_on_time(before, draws, after)
  prove every item: Text {
    has_arrived(draws, :item(item)) == (times_given(draws, item) > 0)
  }

  prove every at, each in loot.tables {
    every position, entry in each.entries {
      every pool in 0..before.source.pools.size {
        if before.source.leads_to(loot, level, pool, at)
            and promises_item(entry, loot, level, owned)
            and entry.guarantee is some(guarantee) {
          before.counts(Promise {
            pool,
            place: Place { table: at, entry: position },
            target: entry.target,
            guarantee,
          })
        }
      }
    }
  }
}
