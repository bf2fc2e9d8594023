// Says, for claims, what a whole roll has to do, and what it does to the player's counters.

import ../draws { Draw }
import ../guarantees { Counters, Promise, misses }
import ../pools { Source }
import ./drops { brings, has_arrived, has_no_second_copy, times_given }
import ./paths { is_true }
import ./standings { Standing, begins_with, stays_settled }

// Whether the roll does all that it has to, and leaves the counters `after`.
pub spec fn is_fair_roll(before: Standing, draws: [Draw], after: Counters) -> Bool {
  opaque

  has_no_second_copy(before.situation.loot, before.situation.owned, [draws])
    and (every draw in draws { is_sound(draw, before) })
    and counts_misses(before, draws, after)
    and is_on_time(before, draws)
    and is_never_early(before, draws)
    and hides_no_path(before, draws)
    and fills_pools(before.source, before.situation.level, draws)
    and before.could_begin(draws)
    and before.is_over(draws)
}

// Whether the draw's path is true, and it gives an item if a guarantee forced it.
pub spec fn is_sound(draw: Draw, standing: Standing) -> Bool {
  is_true(draw, standing.situation.loot, standing.situation.level, standing.source.start(draw.pool))
    and (draw.guarantee is none or draw.item is not none)
}

// A roll that counts either ends a dry spell or adds one miss to it. No other counter changes.
pub spec fn counts_misses(before: Standing, draws: [Draw], after: Counters) -> Bool {
  are_updated = every promise: Promise {
    if before.is_eligible(promise) {
      one_more = min(misses(before.counters, promise.guarantee.counter) + 1, u32.max_value())
      misses(after, promise.guarantee.counter)
        == if has_arrived(draws, promise.target) { 0 } else { one_more }
    }
  }

  are_others_kept = every counter: Text {
    misses(after, counter) == misses(before.counters, counter) or any promise: Promise {
      before.is_eligible(promise) and promise.guarantee.counter == counter
    }
  }

  are_updated and are_others_kept
}

// What's due arrives, unless it's a table from which this very roll took the last item.
pub spec fn is_on_time(before: Standing, draws: [Draw]) -> Bool {
  every promise: Promise {
    if before.is_due(promise) {
      has_arrived(draws, promise.target)
        or not before.situation.after(draws).has_item(promise.target)
    }
  }
}

// Whether the draw keeps a promise that's due, and that the earlier draws of its roll didn't keep.
pub spec fn is_forced(before: Standing, earlier: [Draw], draw: Draw) -> Bool {
  any promise: Promise {
    before.is_due(promise)
      and draw.guarantee == promise.guarantee.counter
      and brings(draw, promise.target)
      and not has_arrived(earlier, promise.target)
  }
}

// A roll has no guaranteed draw that it doesn't owe.
pub spec fn is_never_early(before: Standing, draws: [Draw]) -> Bool {
  every at, draw in draws {
    draw.guarantee is none or is_forced(before, draws[..at], draw)
  }
}

// A draw has no path only if its table has nothing left for the player, or it has no table.
pub spec fn hides_no_path(before: Standing, draws: [Draw]) -> Bool {
  every at, draw in draws {
    table = before.source.start(draw.pool)
    not draw.path.is_empty()
      or table is :nothing
      or not before.situation.after(draws[..at]).has_left(table)
  }
}

// Each open pool makes its number of draws, or one for each guarantee that it keeps if that's more.
// There are no other draws, but for one of nothing if no pool is open.
pub spec fn fills_pools(source: Source, level: Int, draws: [Draw]) -> Bool {
  if every pool in 0..source.pools.size { not source.is_open(level, pool) } {
    return draws.size == 1 and draws[0].item is none and draws[0].pool is none
  }

  (every draw in draws { source.is_open(level, source.pool_of(draw.pool)) })
    and every at, pool in source.pools {
      if source.is_open(level, at) {
        source.made_by(at, draws) == max(pool.draws, source.forced_in(at, draws))
      }
    }
}

// The player's counters before a call's first roll, and after each one.
pub spec data History { counters: List<Counters> }

pub spec fn History.is_of(self, first: Standing, rolls: [List<Draw>], last: Counters) -> Bool {
  @counters.size == rolls.size + 1
    and identical(@counters[0], first.counters)
    and identical(@counters[rolls.size], last)
    and every at, draws in rolls {
      is_fair_roll(first.after(rolls[..at], @counters[at]), draws, @counters[at + 1])
    }
}

// Whether each roll is fair to the player as the last one left them, and they end with `counters`.
pub spec fn are_fair(first: Standing, rolls: [List<Draw>], counters: Counters) -> Bool {
  any history: History { history.is_of(first, rolls, counters) }
}

// What that means for a call of one roll.
pub proof fn one_fair_roll(first: Standing, rolls: [List<Draw>], counters: Counters) {
  require are_fair(first, rolls, counters), rolls.size == 1
  claim counts_misses(first, rolls[0], counters) and is_on_time(first, rolls[0])
  claim is_never_early(first, rolls[0])

  prove is_fair_roll(first, rolls[0], counters)
}

// A pool only goes past its number of draws by guaranteed ones, since those come first.
proof fn has_no_extra_draw(before: Standing, draws: [Draw], pool: Int) {
  require before.could_begin(draws), before.source.is_open(before.situation.level, pool)

  spec made = before.source.made_by(pool, draws)
  spec forced = before.source.forced_in(pool, draws)
  claim forced <= made <= max(before.source.pools[pool].draws, forced)
  claim every promise: Promise {
    if promise.pool == pool and before.is_pending(draws, promise) { made == forced }
  }

  if draws.last() is some(last) {
    earlier = draws[..draws.size - 1]
    begins_with(before, earlier, last)
    has_no_extra_draw(before, earlier, pool)
    stays_settled(before, earlier, last)
  }
}

proof fn shows_its_path(before: Standing, earlier: [Draw], draw: Draw) {
  require before.could_make(earlier, draw), before.situation.kind is :ordinary

  spec table = before.source.start(draw.pool)
  claim not draw.path.is_empty()
    or table is :nothing
    or not before.situation.after(earlier).has_left(table)
}

pub proof fn keeps_to_pools(before: Standing, draws: [Draw]) {
  require before.could_begin(draws), before.is_over(draws)
  claim fills_pools(before.source, before.situation.level, draws)
  claim if before.situation.kind is :ordinary { hides_no_path(before, draws) }

  prove every at, draw in draws {
    table = before.source.start(draw.pool)
    if before.situation.kind is :ordinary and draw.path.is_empty() {
      table is :nothing or not before.situation.after(draws[..at]).has_left(table)
    }
  } by {
    shows_its_path(before, draws[..at], draw)
  }

  prove every at, draw in draws { before.comes_next(draws[..at], draw.pool, draw.guarantee) }
  prove every at, pool in before.source.pools {
    if before.source.is_open(before.situation.level, at) {
      before.source.made_by(at, draws) == max(pool.draws, before.source.forced_in(at, draws))
    }
  } by {
    has_no_extra_draw(before, draws, at)
  }
}

// What a fair roll means for guarantees on items.
pub proof fn keeps_item_promises(before: Standing, draws: [Draw], after: Counters) {
  require is_fair_roll(before, draws, after)

  spec loot = before.situation.loot
  spec owned = before.situation.owned

  // A guaranteed item either drops, or is missed one more time and still isn't late.
  claim every promise: Promise {
    if before.is_eligible(promise) and promise.target is :item(item) {
      now = misses(after, promise.guarantee.counter)
      if times_given(draws, item) > 0 {
        now == 0
      } else {
        now == misses(before.counters, promise.guarantee.counter) + 1
          and now < promise.guarantee.within
      }
    }
  }

  // Only the item itself takes a counter back.
  claim every counter, target in loot.counter_targets {
    if target is :item(item) and times_given(draws, item) == 0 {
      misses(after, counter) >= misses(before.counters, counter)
    }
  }

  // A unique item's counter stands still for a player who has it.
  claim every counter, target in loot.counter_targets {
    if target is :item(item) and loot.is_unique(item) and owned.has(item) {
      misses(after, counter) == misses(before.counters, counter)
    }
  }

  prove counts_misses(before, draws, after)
  prove is_on_time(before, draws)
  prove every item: Text {
    has_arrived(draws, :item(item)) == (times_given(draws, item) > 0)
  }
}
