// Says, for claims, which draw a roll has to make next, given where the player stood when it began.

import random

import ../draws { Draw }
import ../guarantees { Counters, Promise, misses }
import ../loot { Player }
import ../pools { Source, source_called }
import ../routes { is_for_level, way_through }
import ../tables { Loot, Target }
import ../turns { Turn }
import ../visits { Visit }
import ./drops { ending, has_arrived }
import ./lottery { drawn, left_after }
import ./paths { is_possible, last_entry }
import ./situations { Situation, position_of, stays_empty }

// A player who's about to roll `source`.
pub spec data Standing { source: Source, situation: Situation, counters: Counters }

// The same, from the arguments of a call.
pub spec fn standing_at(loot: Loot, table: Str, player: Player) -> Standing {
  Standing {
    source: source_called(loot, table),
    situation: Situation { loot, level: player.level, owned: player.owned.keys() },
    counters: player.counters,
  }
}

// And from the state of a call that's under way.
pub spec fn standing_of(visit: Visit, counters: Counters) -> Standing {
  Standing { source: visit.plan.source, situation: visit.situation(), counters }
}

// Where the player stands after these rolls, if they leave these counters.
pub spec fn Standing.after(self, rolls: [List<Draw>], counters: Counters) -> Standing {
  Standing { ..self, situation: @situation.after_rolls(rolls), counters }
}

// Whether the roll counts toward the promise, on an item or on a table. It has to be the guarantee
// of an entry that an open pool leads to, with an item left for the player. Counters play no part.
pub spec fn Standing.is_eligible(self, promise: Promise) -> Bool {
  claim if result {
    @situation.loot.counter_targets.get(promise.guarantee.counter) == promise.target
  }

  @source.leads_to(@situation.loot, @situation.level, promise.pool, promise.place.table)
    and @situation.loot.tables[promise.place.table].entries.get(promise.place.entry) is some(entry)
    and entry.guarantee == promise.guarantee
    and entry.target == promise.target
    and is_for_level(entry, @situation.level)
    and @situation.has_item(entry.target)
}

// Whether the roll is the promised one, or later.
pub spec fn Standing.is_due(self, promise: Promise) -> Bool {
  @is_eligible(promise)
    and promise.guarantee.within <= misses(@counters, promise.guarantee.counter) + 1
}

// Each pool's promises are kept in turn. Inner tables' go first, and one table's in the order in
// which they're listed.
pub spec fn goes_before(a: Promise, b: Promise) -> Bool {
  if a.pool != b.pool { return a.pool < b.pool }
  if a.place.table != b.place.table { return a.place.table > b.place.table }
  a.place.entry < b.place.entry
}

// Whether the promise is due, and the earlier draws have neither kept it nor left it with no item.
pub spec fn Standing.is_pending(self, earlier: [Draw], promise: Promise) -> Bool {
  @is_due(promise)
    and not has_arrived(earlier, promise.target)
    and @situation.after(earlier).has_item(promise.target)
}

// Whether the pool is open, and hasn't yet made its number of draws.
pub spec fn Standing.has_draws_left(self, earlier: [Draw], pool: Int) -> Bool {
  @source.made_by(pool, earlier) < @source.draws_of(@situation.level, pool)
}

// Whether this turn follows the earlier draws. It's in the first pool that has a draw left or a
// promise to keep, and the promises go first.
pub spec fn Standing.is_next(self, earlier: [Draw], turn: Turn) -> Bool {
  match turn {
    :ordinary(pool) => @has_draws_left(earlier, pool)
      and (every other in 0..pool { not @has_draws_left(earlier, other) })
      and every promise: Promise { promise.pool > pool or not @is_pending(earlier, promise) }
    :guaranteed(first) => @is_pending(earlier, first)
      and (every other in 0..first.pool { not @has_draws_left(earlier, other) })
      and every other: Promise {
        not (goes_before(other, first) and @is_pending(earlier, other))
      }
    :no_pool => earlier.is_empty()
      and every pool in 0..@source.pools.size { not @source.is_open(@situation.level, pool) }
  }
}

// Whether these are the pool and the guarantee that the turn's draw gives.
pub spec fn names(source: Source, turn: Turn, pool: Size?, counter: Text?) -> Bool {
  match turn {
    :ordinary(at) => source.pool_of(pool) == at and counter is none
    :guaranteed(promise) =>
      source.pool_of(pool) == promise.pool and counter == promise.guarantee.counter
    :no_pool => pool is none and counter is none
  }
}

pub spec fn Standing.comes_next(self, earlier: [Draw], pool: Size?, counter: Text?) -> Bool {
  any turn: Turn {
    @is_next(earlier, turn) and names(@source, turn, pool, counter)
  }
}

// Whether the turn could give this draw to the player as they are `now`.
pub spec fn allows(source: Source, now: Situation, turn: Turn, draw: Draw) -> Bool {
  names(source, turn, draw.pool, draw.guarantee) and match turn {
    :ordinary(pool) => is_possible(draw, now, source.table_of(pool), [])
    :guaranteed(promise) => {
      table = source.table_of(promise.pool)
      way = way_through(now.loot, position_of(now.loot, table), now.level, promise.place)
      is_possible(draw, now.for_draw(:guaranteed), table, way)
    }
    :no_pool => draw.item is none and draw.path.is_empty()
  }
}

pub spec fn Standing.could_make(self, earlier: [Draw], draw: Draw) -> Bool {
  opaque

  any turn: Turn {
    @is_next(earlier, turn) and allows(@source, @situation.after(earlier), turn, draw)
  }
}

// Whether a roll by this player could begin with these draws.
pub spec fn Standing.could_begin(self, draws: [Draw]) -> Bool {
  every at, draw in draws { @could_make(draws[..at], draw) }
}

// Whether a roll that has made these draws has no more to make.
pub spec fn Standing.is_over(self, draws: [Draw]) -> Bool {
  not draws.is_empty()
    and (every pool in 0..@source.pools.size { not @has_draws_left(draws, pool) })
    and every promise: Promise { not @is_pending(draws, promise) }
}

// The rules leave no choice of turn.
pub proof fn is_only_turn(before: Standing, earlier: [Draw], turn: Turn, draw: Draw) {
  require before.is_next(earlier, turn)
  claim before.could_make(earlier, draw)
    == allows(before.source, before.situation.after(earlier), turn, draw)
}

pub proof fn begins_with(before: Standing, earlier: [Draw], draw: Draw) {
  claim before.could_begin(earlier + [draw])
    == (before.could_begin(earlier) and before.could_make(earlier, draw))
}

pub proof fn ends_as_its_entry_does(before: Standing, earlier: [Draw], draw: Draw) {
  require before.could_make(earlier, draw)
  claim if last_entry(before.situation.loot, draw.path) is some(entry) {
    before.situation.after(earlier).target_of(entry) == ending(draw.item)
  }
}

// A promise that needs no draw never comes to need one.
pub proof fn stays_settled(before: Standing, earlier: [Draw], draw: Draw) {
  claim every promise: Promise {
    if before.is_pending(earlier + [draw], promise) { before.is_pending(earlier, promise) }
  } by {
    stays_empty(
      before.situation.after(earlier),
      before.situation.after(earlier + [draw]),
      promise.target,
    )
  }
}

// Where chance takes over, in a draw that's forced by the guarantee with this counter, or by none.
pub spec fn Standing.start(self, pool: Size?, counter: Text?) -> Target {
  name = counter else return @source.start(pool)
  @situation.loot.counter_targets.get(name) else :nothing
}

// What decides that draw's chances from there on.
pub spec fn Standing.situation_for(self, earlier: [Draw], counter: Text?) -> Situation {
  @situation.after(earlier).for_draw(if counter is none { :ordinary } else { :guaranteed })
}

// The generator that's left after these draws, if the roll began with `rng`.
pub spec fn Standing.rng_after(self, rng: random.Rng, draws: [Draw]) -> random.Rng {
  last = draws.last() else return rng
  earlier = draws[..draws.size - 1]
  start = @start(last.pool, last.guarantee)
  left_after(@situation_for(earlier, last.guarantee), start, @rng_after(rng, earlier))
}

// Whether the draw gives what its tickets lead to, and those are the next that the generator picks.
pub spec fn Standing.is_drawn(self, rng: random.Rng, earlier: [Draw], draw: Draw) -> Bool {
  start = @start(draw.pool, draw.guarantee)
  draw.item == drawn(@situation_for(earlier, draw.guarantee), start, @rng_after(rng, earlier))
}

pub spec fn Standing.follows_tickets(self, rng: random.Rng, draws: [Draw]) -> Bool {
  opaque

  every at, draw in draws { @is_drawn(rng, draws[..at], draw) }
}

pub proof fn draws_one_more(before: Standing, rng: random.Rng, earlier: [Draw], draw: Draw) {
  require before.follows_tickets(rng, earlier), before.is_drawn(rng, earlier, draw)
  claim before.follows_tickets(rng, earlier + [draw])
}
