// Takes one roll through its pools, a draw at a time.

import random

import ./guarantees { Counters, Promise, are_in_order, count_roll, eligible, standing_of }
import ./turns {
  Standing, collects, counts_misses, has_arrived, hides_no_path, is_fair_roll, is_never_early,
  is_on_time,
}
import ./tables { Loot, Target }
import ./visits { Draw, Visit, copies, times_given }

// What a roll does next.
pub type Turn =
  // A draw by chance, in the pool at this position.
  | ordinary(Size)
  | guaranteed(Promise)
  // No pool is open, so the roll is one draw of nothing.
  | no_pool

// Why the draws that a game says it has seen have no next one.
pub type BadDraws =
  // The roll couldn't have made the draw at this position, after those before it.
  | impossible(Size)
  | roll_is_over

BadDraws is Shown {
  fn text(self) -> Text {
    match self {
      :impossible(at) => "draw {at} isn't one that this player's roll could have made"
      :roll_is_over => "the roll makes no draw after these"
    }
  }
}

// A roll that's under way.
pub type Roll {
  pub readonly draws: List<Draw> = [],
  // The targets that those draws have brought, of those that have a guarantee.
  arrived: Set<Target> = Set(),
  // The promises that were due when the roll began, in order. The first `settled` need no draw now.
  due: List<Promise>,
  settled: Size = 0,
  // The pool that the roll has come to, and the number of draws that it has made there.
  pool: Size = 0,
  made: Size = 0,
  // Where the player stood when the roll began.
  pub readonly before: ProofOnly<Standing>,
}

// `promises` are those that the player is eligible for.
fn Roll.new(visit: Visit, counters: Counters, promises: [Promise]) -> Roll {
  due = promises.filter(promise => promise.is_due(counters))
  Roll { due, before: proof_only(standing_of(visit, counters)) }
}

// An earlier draw may have kept a promise that was due, or taken the last item from its table.
fn Roll.is_pending(self, visit: Visit, promise: Promise) -> Bool {
  not @arrived.has(promise.target) and visit.has_item(promise.target)
}

// Returns the promises that are due, and that the roll hasn't kept but still can, in order.
pub fn Roll.pending(self, visit: Visit) -> List<Promise> {
  @due.filter(promise => @is_pending(visit, promise))
}

// Returns none when the roll is over.
pub fn Roll.next_turn(edit self, visit: Visit) -> Turn? {
  while @settled < @due.size and not @is_pending(visit, @due[@settled]) { @settled += 1 }

  pools = visit.plan.source.pools
  while @pool < pools.size {
    if @due.get(@settled) is some(promise) and promise.pool == @pool { return :guaranteed(promise) }
    if pools[@pool].is_open(visit.plan.level) and @made < pools[@pool].draws {
      return :ordinary(@pool)
    }

    @pool += 1
    @made = 0
  }

  if @draws.is_empty() { :no_pool } else { none }
}

// An item arrives when it drops, and a table when a draw chooses from it and ends in an item.
fn Roll.record(edit self, loot: Loot, take draw: Draw) {
  if draw.item is some(name) {
    for step in draw.path {
      if loot.guaranteed.has(:table(step.table)) { @arrived.put(:table(step.table)) }
    }

    if loot.guaranteed.has(:item(name)) { @arrived.put(:item(name)) }
  }

  @made += 1
  @draws.push(draw)
}

fn Turn.could_give(self, visit: Visit, draw: Draw) -> Bool {
  source = visit.plan.source
  match self {
    :ordinary(pool) => draw.pool == source.label(pool)
      and draw.guarantee is none
      and visit.could_give(pool, [], :ordinary, draw)
    :guaranteed(promise) => {
      way = visit.routes_of(promise.pool).path_to(visit.loot, promise.place)
      draw.pool == source.label(promise.pool)
        and draw.guarantee == promise.guarantee.counter
        and visit.could_give(promise.pool, way, :guaranteed, draw)
    }
    :no_pool => draw == Draw { item: none, path: [] }
  }
}

// Takes a roll through the draws that it has made so far, and gives the player their unique items.
pub fn replay(edit visit: Visit, counters: Counters, draws: [Draw]) -> Roll fails BadDraws {
  var roll = Roll.new(visit, counters, eligible(visit))
  for at, draw in draws {
    turn = roll.next_turn(visit) else fail :impossible(at)
    if not turn.could_give(visit, draw) { fail :impossible(at) }
    if draw.item is some(name) { visit.collect(name) }
    roll.record(visit.loot, draw)
  }

  roll
}

pub spec fn are_collected(draws: [Draw], before: Visit, after: Visit) -> Bool {
  identical(after.loot, before.loot) and identical(after.plan, before.plan) and every item: Text {
    gained = if before.loot.is_unique(item) { times_given(draws, item) } else { 0 }
    copies(after.owned.keys(), item) == copies(before.owned.keys(), item) + gained
  }
}

// Makes one roll, and counts it once toward each guarantee that the player was eligible for.
pub fn roll_once(edit visit: Visit, edit counters: Counters, edit rng: random.Rng) -> List<Draw> {
  claim are_collected(result, old visit, visit)
  claim every draw in result {
    draw.is_true(visit.loot, visit.plan.level, visit.plan.source.start(draw.pool))
  }

  claim every draw in result { draw.guarantee is none or draw.item is not none }
  spec before = standing_of(old visit, old counters)
  claim is_fair_roll(before, result, standing_of(visit, counters))
  claim result.first() is some(draw) and before.draws_first(old rng, draw)

  promises = eligible(visit)
  var roll = Roll.new(visit, counters, promises)
  while roll.next_turn(visit) is some(turn) {
    draw = match turn {
      :ordinary(pool) => visit.draw(pool, edit rng)
      :guaranteed(promise) => visit.draw_through(promise.pool, promise.place, edit rng)
      :no_pool => Draw { item: none, path: [] }
    }

    roll.record(visit.loot, draw)
  }

  count_roll(edit counters, promises, roll.arrived)
  roll.draws
}
