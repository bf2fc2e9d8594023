// Says, for claims, what one roll has to do about guarantees, whether on items or on tables.

import random

import ../draws { Draw }
import ../guarantees { Counters, Promise, misses, promises_item }
import ../pools { Source }
import ../routes { Place, is_for_level, way_through }
import ../tables { Target }
import ../turns { Turn }
import ./drops { brings, ending, has_arrived, times_given }
import ./lottery { drawn, left_after }
import ./paths { is_possible, last_entry }
import ./situations { Situation, position_of, stays_empty }

// A player who's about to roll `source`.
pub spec data Standing { source: Source, situation: Situation, counters: Counters }

// Whether this is the guarantee of an entry that an open pool leads to, with an item left for the
// player.
pub spec fn is_owed(promise: Promise, situation: Situation, source: Source) -> Bool {
  claim if result {
    situation.loot.counter_targets.get(promise.guarantee.counter) == promise.target
  }

  source.leads_to(situation.loot, situation.level, promise.pool, promise.place.table)
    and situation.loot.tables[promise.place.table].entries.get(promise.place.entry) is some(entry)
    and entry.guarantee == promise.guarantee
    and entry.target == promise.target
    and is_for_level(entry, situation.level)
    and situation.has_item(entry.target)
}

// Whether the roll counts toward the promise.
pub spec fn Standing.counts(self, promise: Promise) -> Bool {
  is_owed(promise, @situation, @source)
}

// Whether the roll is the promised one, or later.
pub spec fn Standing.is_due(self, promise: Promise) -> Bool {
  @counts(promise) and promise.guarantee.within <= misses(@counters, promise.guarantee.counter) + 1
}

// A roll that counts either ends a dry spell or adds one miss to it. No other counter changes.
pub spec fn counts_misses(before: Standing, draws: [Draw], after: Standing) -> Bool {
  are_updated = every promise: Promise {
    if before.counts(promise) {
      one_more = min(misses(before.counters, promise.guarantee.counter) + 1, u32.max_value())
      misses(after.counters, promise.guarantee.counter)
        == if has_arrived(draws, promise.target) { 0 } else { one_more }
    }
  }

  are_others_kept = every counter: Text {
    misses(after.counters, counter) == misses(before.counters, counter) or any promise: Promise {
      before.counts(promise) and promise.guarantee.counter == counter
    }
  }

  are_updated and are_others_kept
}

// What's due arrives, unless it's a table from which this very roll took the last item.
pub spec fn is_on_time(before: Standing, draws: [Draw], after: Standing) -> Bool {
  every promise: Promise {
    if before.is_due(promise) {
      has_arrived(draws, promise.target) or not after.situation.has_item(promise.target)
    }
  }
}

// Whether the draw keeps a promise that's due, and that the earlier draws of its roll didn't keep.
pub spec fn Standing.is_forced(self, earlier: [Draw], draw: Draw) -> Bool {
  any promise: Promise {
    @is_due(promise)
      and draw.guarantee == promise.guarantee.counter
      and brings(draw, promise.target)
      and not has_arrived(earlier, promise.target)
  }
}

// A roll has no guaranteed draw that it doesn't owe.
pub spec fn is_never_early(before: Standing, draws: [Draw]) -> Bool {
  every at, draw in draws {
    draw.guarantee is none or before.is_forced(draws[..at], draw)
  }
}

// Each pool's promises are kept in turn. Inner tables' go first, and one table's in the order in
// which they're listed.
pub spec fn goes_before(a: Promise, b: Promise) -> Bool {
  if a.pool != b.pool { return a.pool < b.pool }
  if a.place.table != b.place.table { return a.place.table > b.place.table }
  a.place.entry < b.place.entry
}

// Whether the promise is due, and the earlier draws have neither kept it nor left it with no item.
pub spec fn Standing.is_pending(self, earlier: [Draw], promise: Promise) -> Bool {
  @is_due(promise)
    and not has_arrived(earlier, promise.target)
    and @situation.after(earlier).has_item(promise.target)
}

// Whether the pool is open, and hasn't yet made its number of draws.
pub spec fn Standing.has_draws_left(self, earlier: [Draw], pool: Int) -> Bool {
  @source.made_by(pool, earlier) < @source.draws_of(@situation.level, pool)
}

// Whether this turn follows the earlier draws. It's in the first pool that has a draw left or a
// promise to keep, and the promises go first.
pub spec fn Standing.is_next(self, earlier: [Draw], turn: Turn) -> Bool {
  match turn {
    :ordinary(pool) => @has_draws_left(earlier, pool)
      and (every other in 0..pool { not @has_draws_left(earlier, other) })
      and every promise: Promise { promise.pool > pool or not @is_pending(earlier, promise) }
    :guaranteed(first) => @is_pending(earlier, first)
      and (every other in 0..first.pool { not @has_draws_left(earlier, other) })
      and every other: Promise {
        not (goes_before(other, first) and @is_pending(earlier, other))
      }
    :no_pool => earlier.is_empty()
      and every pool in 0..@source.pools.size { not @source.is_open(@situation.level, pool) }
  }
}

// Whether these are the pool and the guarantee that the turn's draw gives.
pub spec fn names(source: Source, turn: Turn, pool: Size?, counter: Text?) -> Bool {
  match turn {
    :ordinary(at) => source.pool_of(pool) == at and counter is none
    :guaranteed(promise) =>
      source.pool_of(pool) == promise.pool and counter == promise.guarantee.counter
    :no_pool => pool is none and counter is none
  }
}

pub spec fn Standing.comes_next(self, earlier: [Draw], pool: Size?, counter: Text?) -> Bool {
  any turn: Turn {
    @is_next(earlier, turn) and names(@source, turn, pool, counter)
  }
}

// Whether the turn could give this draw to the player as they are `now`.
pub spec fn allows(source: Source, now: Situation, turn: Turn, draw: Draw) -> Bool {
  names(source, turn, draw.pool, draw.guarantee) and match turn {
    :ordinary(pool) => is_possible(draw, now, source.table_of(pool), [])
    :guaranteed(promise) => {
      table = source.table_of(promise.pool)
      way = way_through(now.loot, position_of(now.loot, table), now.level, promise.place)
      is_possible(draw, now.for_draw(:guaranteed), table, way)
    }
    :no_pool => draw.item is none and draw.path.is_empty()
  }
}

pub spec fn Standing.could_make(self, earlier: [Draw], draw: Draw) -> Bool {
  opaque

  any turn: Turn {
    @is_next(earlier, turn) and allows(@source, @situation.after(earlier), turn, draw)
  }
}

// Whether a roll by this player could begin with these draws.
pub spec fn Standing.could_begin(self, draws: [Draw]) -> Bool {
  every at, draw in draws { @could_make(draws[..at], draw) }
}

// Whether a roll that has made these draws has no more to make.
pub spec fn Standing.is_over(self, draws: [Draw]) -> Bool {
  not draws.is_empty()
    and (every pool in 0..@source.pools.size { not @has_draws_left(draws, pool) })
    and every promise: Promise { not @is_pending(draws, promise) }
}

// The rules leave no choice of turn.
pub proof fn is_only_turn(before: Standing, earlier: [Draw], turn: Turn, draw: Draw) {
  require before.is_next(earlier, turn)
  claim before.could_make(earlier, draw)
    == allows(before.source, before.situation.after(earlier), turn, draw)
}

pub proof fn begins_with(before: Standing, earlier: [Draw], draw: Draw) {
  claim before.could_begin(earlier + [draw])
    == (before.could_begin(earlier) and before.could_make(earlier, draw))
}

pub proof fn ends_as_its_entry_does(before: Standing, earlier: [Draw], draw: Draw) {
  require before.could_make(earlier, draw)
  claim if last_entry(before.situation.loot, draw.path) is some(entry) {
    before.situation.after(earlier).target_of(entry) == ending(draw.item)
  }
}

// A promise that needs no draw never comes to need one.
pub proof fn stays_settled(before: Standing, earlier: [Draw], draw: Draw) {
  claim every promise: Promise {
    if before.is_pending(earlier + [draw], promise) { before.is_pending(earlier, promise) }
  } by {
    stays_empty(
      before.situation.after(earlier),
      before.situation.after(earlier + [draw]),
      promise.target,
    )
  }
}

// Where chance takes over, in a draw that's forced by the guarantee with this counter, or by none.
pub spec fn Standing.start(self, pool: Size?, counter: Text?) -> Target {
  name = counter else return @source.start(pool)
  @situation.loot.counter_targets.get(name) else :nothing
}

// What decides that draw's chances from there on.
pub spec fn Standing.situation_for(self, earlier: [Draw], counter: Text?) -> Situation {
  @situation.after(earlier).for_draw(if counter is none { :ordinary } else { :guaranteed })
}

// The generator that's left after these draws, if the roll began with `rng`.
pub spec fn Standing.rng_after(self, rng: random.Rng, draws: [Draw]) -> random.Rng {
  last = draws.last() else return rng
  earlier = draws[..draws.size - 1]
  start = @start(last.pool, last.guarantee)
  left_after(@situation_for(earlier, last.guarantee), start, @rng_after(rng, earlier))
}

// Whether the draw gives what its tickets lead to, and those are the next that the generator picks.
pub spec fn Standing.is_drawn(self, rng: random.Rng, earlier: [Draw], draw: Draw) -> Bool {
  start = @start(draw.pool, draw.guarantee)
  draw.item == drawn(@situation_for(earlier, draw.guarantee), start, @rng_after(rng, earlier))
}

pub spec fn Standing.follows_tickets(self, rng: random.Rng, draws: [Draw]) -> Bool {
  opaque

  every at, draw in draws { @is_drawn(rng, draws[..at], draw) }
}

pub proof fn draws_one_more(before: Standing, rng: random.Rng, earlier: [Draw], draw: Draw) {
  require before.follows_tickets(rng, earlier), before.is_drawn(rng, earlier, draw)
  claim before.follows_tickets(rng, earlier + [draw])
}

// The player gains the unique items that drop, and nothing else about them changes.
pub spec fn collects(before: Standing, draws: [Draw], after: Standing) -> Bool {
  (was, now) = (before.situation, after.situation)
  after.source == before.source
    and identical(now.loot, was.loot)
    and now.level == was.level
    and now.kind == was.kind
    and every item: Text {
      is_gained = was.loot.is_unique(item) and times_given(draws, item) > 0
      now.owned.has(item) == (was.owned.has(item) or is_gained)
    }
}

// A draw has no path only if its table has nothing left for the player, or it has no table.
pub spec fn hides_no_path(before: Standing, draws: [Draw]) -> Bool {
  every at, draw in draws {
    table = before.source.start(draw.pool)
    not draw.path.is_empty()
      or table is :nothing
      or not before.situation.after(draws[..at]).has_left(table)
  }
}

// Each open pool makes its number of draws, or one for each guarantee that it keeps if that's more.
// There are no other draws, but for one of nothing if no pool is open.
pub spec fn fills_pools(source: Source, level: Int, draws: [Draw]) -> Bool {
  if every pool in 0..source.pools.size { not source.is_open(level, pool) } {
    return draws.size == 1 and draws[0].item is none and draws[0].pool is none
  }

  (every draw in draws { source.is_open(level, source.pool_of(draw.pool)) })
    and every at, pool in source.pools {
      if source.is_open(level, at) {
        source.made_by(at, draws) == max(pool.draws, source.forced_in(at, draws))
      }
    }
}

// A pool only goes past its number of draws by guaranteed ones, since those come first.
proof fn has_no_extra_draw(before: Standing, draws: [Draw], pool: Int) {
  require before.could_begin(draws), before.source.is_open(before.situation.level, pool)

  spec made = before.source.made_by(pool, draws)
  spec forced = before.source.forced_in(pool, draws)
  claim forced <= made <= max(before.source.pools[pool].draws, forced)
  claim every promise: Promise {
    if promise.pool == pool and before.is_pending(draws, promise) { made == forced }
  }

  if draws.last() is some(last) {
    earlier = draws[..draws.size - 1]
    begins_with(before, earlier, last)
    has_no_extra_draw(before, earlier, pool)
    stays_settled(before, earlier, last)
  }
}

proof fn shows_its_path(before: Standing, earlier: [Draw], draw: Draw) {
  require before.could_make(earlier, draw), before.situation.kind is :ordinary

  spec table = before.source.start(draw.pool)
  claim not draw.path.is_empty()
    or table is :nothing
    or not before.situation.after(earlier).has_left(table)
}

pub proof fn keeps_to_pools(before: Standing, draws: [Draw]) {
  require before.could_begin(draws), before.is_over(draws)
  claim fills_pools(before.source, before.situation.level, draws)
  claim if before.situation.kind is :ordinary { hides_no_path(before, draws) }

  prove every at, draw in draws {
    table = before.source.start(draw.pool)
    if before.situation.kind is :ordinary and draw.path.is_empty() {
      table is :nothing or not before.situation.after(draws[..at]).has_left(table)
    }
  } by {
    shows_its_path(before, draws[..at], draw)
  }

  prove every at, draw in draws { before.comes_next(draws[..at], draw.pool, draw.guarantee) }
  prove every at, pool in before.source.pools {
    if before.source.is_open(before.situation.level, at) {
      before.source.made_by(at, draws) == max(pool.draws, before.source.forced_in(at, draws))
    }
  } by {
    has_no_extra_draw(before, draws, at)
  }
}

pub spec fn is_fair_roll(before: Standing, draws: [Draw], after: Standing) -> Bool {
  opaque

  collects(before, draws, after)
    and counts_misses(before, draws, after)
    and is_on_time(before, draws, after)
    and is_never_early(before, draws)
    and hides_no_path(before, draws)
    and fills_pools(before.source, before.situation.level, draws)
    and before.could_begin(draws)
    and before.is_over(draws)
}

// What a fair roll means for guarantees on items.
pub proof fn keeps_item_promises(before: Standing, draws: [Draw], after: Standing) {
  require is_fair_roll(before, draws, after)

  spec loot = before.situation.loot
  spec level = before.situation.level
  spec owned = before.situation.owned

  // A guaranteed item either drops, or is missed one more time and still isn't late.
  claim every at, each in loot.tables {
    every entry in each.entries {
      if before.source.reaches(loot, level, at)
          and promises_item(entry, loot, level, owned)
          and entry.guarantee is some(guarantee)
          and entry.target is :item(item) {
        now = misses(after.counters, guarantee.counter)
        if times_given(draws, item) > 0 {
          now == 0
        } else {
          now == misses(before.counters, guarantee.counter) + 1 and now < guarantee.within
        }
      }
    }
  }

  // Only the item itself takes a counter back.
  claim every counter, target in loot.counter_targets {
    if target is :item(item) and times_given(draws, item) == 0 {
      misses(after.counters, counter) >= misses(before.counters, counter)
    }
  }

  // A unique item's counter stands still for a player who has it.
  claim every counter, target in loot.counter_targets {
    if target is :item(item) and loot.is_unique(item) and owned.has(item) {
      misses(after.counters, counter) == misses(before.counters, counter)
    }
  }

  prove collects(before, draws, after)
  prove counts_misses(before, draws, after)
  prove is_on_time(before, draws, after)
  prove every item: Text {
    has_arrived(draws, :item(item)) == (times_given(draws, item) > 0)
  }

  prove every at, each in loot.tables {
    every position, entry in each.entries {
      every pool in 0..before.source.pools.size {
        if before.source.leads_to(loot, level, pool, at)
            and promises_item(entry, loot, level, owned)
            and entry.guarantee is some(guarantee) {
          before.counts(Promise {
            pool,
            place: Place { table: at, entry: position },
            target: entry.target,
            guarantee,
          })
        }
      }
    }
  }
}
