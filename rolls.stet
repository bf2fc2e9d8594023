// Takes one roll through its pools, a draw at a time.

import random

import ./draws { Draw }
import ./guarantees { Counters, Promise, are_in_order, count_roll, eligible }
import ./pools { draws_on }
import ./tables { Loot, Target }
import ./turns { Turn }
import ./visits { Visit }
import ./spec/drops { brings, has_arrived, has_no_second_copy }
import ./spec/fairness {
  counts_misses, is_fair_roll, is_forced, is_never_early, is_on_time, is_sound, keeps_to_pools,
}
import ./spec/standings {
  Standing, begins_with, draws_one_more, goes_before, is_only_turn, standing_of, stays_settled,
}

// A roll that's under way.
pub type Roll {
  pub readonly draws: List<Draw> = [],
  // The targets that those draws have brought, of those that have a guarantee.
  arrived: Set<Target> = Set(),
  // The promises that were due when the roll began, in order. The first `settled` need no draw now.
  due: List<Promise>,
  settled: Size = 0,
  // The pool that the roll has come to, and the number of draws that it has made there.
  pool: Size = 0,
  made: Size = 0,
  // Where the player stood when the roll began.
  pub readonly before: ProofOnly<Standing>,
}
  claim has_noted(@before.situation.loot, @draws, @arrived)
  claim are_in_order(@due)
    and every promise: Promise { @due.has(promise) == @before.is_due(promise) }
  claim are_settled(@before, @draws, @due, @settled)
  claim has_come_to(@before, @draws, @pool, @made)

spec fn has_noted(loot: Loot, draws: [Draw], arrived: Set<Target>) -> Bool {
  every target: Target {
    if loot.guaranteed.has(target) { arrived.has(target) == has_arrived(draws, target) }
  }
}

spec fn are_settled(before: Standing, draws: [Draw], due: [Promise], settled: Int) -> Bool {
  0 <= settled <= due.size and every at in 0..settled { not before.is_pending(draws, due[at]) }
}

// Whether the pools before this one are finished, and those after it haven't begun.
spec fn has_come_to(before: Standing, draws: [Draw], pool: Int, made: Int) -> Bool {
  (every earlier in 0..pool { not before.has_draws_left(draws, earlier) })
    and (every promise: Promise {
      promise.pool >= pool or not before.is_pending(draws, promise)
    })
    and every later in pool..before.source.pools.size {
      before.source.made_by(later, draws) == if later == pool { made } else { 0 }
    }
}

// Whether this is the player's visit, as the roll's draws have left it.
pub spec fn Roll.is_on(self, visit: Visit) -> Bool {
  identical(visit.plan.source, @before.source)
    and identical(visit.situation(), @before.situation.after(@draws))
}

// `promises` are those that the player is eligible for.
pub fn Roll.new(visit: Visit, counters: Counters, promises: [Promise]) -> Roll {
  spec before = standing_of(visit, counters)
  proved require are_in_order(promises)
  proved require every promise: Promise { promises.has(promise) == before.is_eligible(promise) }
  claim identical(result.before, before) and result.draws.is_empty() and result.is_on(visit)

  var due = List<Promise>()
  for done, promise in promises {
    invariant are_in_order(due)
    invariant every each: Promise {
      due.has(each) == (promises[..done].has(each) and before.is_due(each))
    }

    if promise.is_due(counters) { due.push(promise) }
  }

  Roll { due, before: proof_only(before) }
}

// An earlier draw may have kept a promise that was due, or taken the last item from its table.
fn Roll.is_pending(self, visit: Visit, promise: Promise) -> Bool {
  claim if @is_on(visit) and @before.is_due(promise) {
    result == @before.is_pending(@draws, promise)
  }

  prove if @is_on(visit) and @before.is_due(promise) { visit.reaches(promise.target) } by {
    draws_on(visit.loot, visit.plan.source, visit.plan.level, promise.place.table)
  }

  not @arrived.has(promise.target) and visit.has_item(promise.target)
}

// Returns the counters of the promises that are due, and that the roll hasn't kept but still can.
pub fn Roll.pending(self, visit: Visit) -> List<Text> {
  proved require @is_on(visit)
  claim every counter: Text {
    result.has(counter) == any promise: Promise {
      @before.is_pending(@draws, promise) and promise.guarantee.counter == counter
    }
  }

  claim every first: Promise {
    if @before.is_next(@draws, :guaranteed(first)) { result.first() == first.guarantee.counter }
  }

  promises = @due.filter(promise => @is_pending(visit, promise))
  prove every promise: Promise { promises.has(promise) == @before.is_pending(@draws, promise) }
  spec at = @due.find_where(promise => @is_pending(visit, promise)) else 0
  prove if not promises.is_empty() { promises[0] == @due[at] }
  prove every first: Promise {
    if @before.is_next(@draws, :guaranteed(first)) { promises.first() == first }
  }

  counters = Set.of(promises.map(promise => promise.guarantee.counter)).keys()
  prove every counter: Text {
    counters.has(counter) == any promise in promises { promise.guarantee.counter == counter }
  }

  prove counters.first() == promises.first()?.guarantee.counter
  counters
}

spec fn Roll.is_ready_for(self, turn: Turn) -> Bool {
  match turn {
    :ordinary(pool) => @pool == pool
    :guaranteed(promise) => @pool == promise.pool
    :no_pool => @pool >= @before.source.pools.size
  }
}

// Returns none when the roll is over.
pub fn Roll.next_turn(edit self, visit: Visit) -> Turn? {
  proved require @is_on(visit)
  claim identical(@before, old @before) and identical(@draws, old @draws)
  claim if result is some(turn) {
    @before.is_next(@draws, turn) and turn.suits(visit) and @is_ready_for(turn)
  } else {
    @before.is_over(@draws)
  }

  while @settled < @due.size and not @is_pending(visit, @due[@settled]) {
    invariant are_settled(@before, @draws, @due, @settled)

    @settled += 1
  }

  prove every other: Promise {
    if @before.is_pending(@draws, other) {
      @due.get(@settled) is some(first) and (other == first or goes_before(first, other))
    }
  }

  pools = visit.plan.source.pools
  while @pool < pools.size {
    invariant has_come_to(@before, @draws, @pool, @made)

    if @due.get(@settled) is some(promise) and promise.pool == @pool {
      proof draws_on(visit.loot, visit.plan.source, visit.plan.level, promise.place.table)
      return :guaranteed(promise)
    }

    if pools[@pool].is_open(visit.plan.level) and @made < pools[@pool].draws {
      return :ordinary(@pool)
    }

    @pool += 1
    @made = 0
  }

  if @draws.is_empty() { :no_pool } else { none }
}

pub fn Roll.record(edit self, loot: Loot, take draw: Draw) {
  proved require identical(loot, @before.situation.loot)
  proved require @pool >= @before.source.pools.size or @before.source.pool_of(draw.pool) == @pool
  claim identical(@before, old @before) and @draws == old @draws + [old draw]

  proof stays_settled(@before, @draws, draw)
  note_arrivals(loot, draw, edit @arrived)
  @made += 1
  @draws.push(draw)
}

// An item arrives when it drops, and a table when a draw chooses from it and ends in an item.
fn note_arrivals(loot: Loot, draw: Draw, edit arrived: Set<Target>) {
  claim every target: Target {
    is_new = loot.guaranteed.has(target) and brings(draw, target)
    arrived.has(target) == ((old arrived).has(target) or is_new)
  }

  name = draw.item else return
  for done, step in draw.path {
    invariant every target: Target {
      is_passed = any earlier in draw.path[..done] { target == :table(earlier.table) }
      arrived.has(target)
        == ((old arrived).has(target) or (loot.guaranteed.has(target) and is_passed))
    }

    if loot.guaranteed.has(:table(step.table)) { arrived.put(:table(step.table)) }
  }

  if loot.guaranteed.has(:item(name)) { arrived.put(:item(name)) }
}

// Makes one roll, and counts it once toward each guarantee that the player was eligible for.
pub fn roll_once(edit visit: Visit, edit counters: Counters, edit rng: random.Rng) -> List<Draw> {
  claim visit.is_after(old visit, result)
  spec before = standing_of(old visit, old counters)
  claim is_fair_roll(before, result, counters)
  claim before.follows_tickets(old rng, result)

  promises = eligible(visit)
  var roll = Roll.new(visit, counters, promises)
  loop {
    invariant identical(roll.before, before) and roll.is_on(visit)
    invariant visit.is_after(old visit, roll.draws)
    invariant has_no_second_copy(visit.loot, before.situation.owned, [roll.draws])
    invariant before.could_begin(roll.draws) and is_never_early(before, roll.draws)
    invariant every draw in roll.draws { is_sound(draw, before) }
    invariant before.follows_tickets(old rng, roll.draws)
    invariant identical(rng, before.rng_after(old rng, roll.draws))

    turn = roll.next_turn(visit) else break
    spec earlier = roll.draws
    draw = turn.draw(edit visit, edit rng)
    proof is_only_turn(before, earlier, turn, draw)
    proof begins_with(before, earlier, draw)
    prove draw.guarantee is none or is_forced(before, earlier, draw)
    proof draws_one_more(before, old rng, earlier, draw)
    roll.record(visit.loot, draw)
  }

  prove every promise in promises { before.is_eligible(promise) }
  count_roll(edit counters, promises, roll.arrived)

  // These are the other parts of a fair roll.
  prove counts_misses(before, roll.draws, counters)
  prove is_on_time(before, roll.draws)
  proof keeps_to_pools(before, roll.draws)
  roll.draws
}
