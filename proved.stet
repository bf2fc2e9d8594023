// Laws about several calls, which no one call can state. This file is only here for its proofs.

import random

import ./draws { Draw }
import ./guarantees { Counters, Promise, misses }
import ./loot { Haul, Player, UnknownTable, next_odds, roll }
import ./odds { Outcome, are_exact }
import ./tables { Loot, Target }
import ./spec/drops { has_arrived }
import ./spec/fairness { are_fair, one_fair_roll }
import ./spec/lottery { drawn }
import ./spec/situations { Situation }
import ./spec/standings { Standing, standing_at }
import ./spec/substitutes { always_has_substitute, gains, is_bystander, keeps_ways }
import ./spec/ways { all_ways, was_possible, ways_to }

// The odds that I'm shown are the odds that I get, for every draw of a kill.
pub proof fn odds_are_of_the_next_draw(
  loot: Loot,
  table: Str,
  player: Player,
  seed: u64,
  count: Size,
  at: Size,
) {
  require count > 0

  spec standing = standing_at(loot, table, player)

  // Both calls start from one place. The draw follows its tickets from there, and the odds count
  // all the tickets that it might have had.
  claim if roll(loot, table, player, seed, count) returns haul
      and haul.rolls[0].get(at) is some(draw)
      and next_odds(loot, table, player, haul.rolls[0][..at]) returns odds {
    earlier = haul.rolls[0][..at]
    start = standing.start(odds.pool, odds.guarantee)
    situation = standing.situation_for(earlier, odds.guarantee)
    draw.pool == odds.pool
      and draw.guarantee == odds.guarantee
      and draw.item == drawn(situation, start, standing.rng_after(random.new(seed), earlier))
      and are_exact(odds.outcomes, situation, start)
  }

  // No item drops that the odds didn't show.
  claim if roll(loot, table, player, seed, count) returns haul
      and haul.rolls[0].get(at)?.item is some(item)
      and next_odds(loot, table, player, haul.rolls[0][..at]) returns odds {
    any outcome in odds.outcomes { outcome.item == item }
  }

  if roll(loot, table, player, seed, count) returns haul and haul.rolls[0].get(at) is some(draw) {
    earlier = haul.rolls[0][..at]
    goes_on_after(standing, haul.rolls[0], at)
    prove standing.is_drawn(random.new(seed), earlier, draw)
    if draw.item is not none {
      was_possible(
        standing.situation_for(earlier, draw.guarantee),
        draw.item,
        standing.start(draw.pool, draw.guarantee),
        standing.rng_after(random.new(seed), earlier),
        0,
      )
    }
  }
}

// If every entry for an item has a substitute, then owning it changes the chance of no other item
// but those substitutes, on an ordinary draw. The player may have come with it, or had it from an
// earlier draw of the kill.
pub proof fn owning_leaves_other_odds_alone(
  loot: Loot,
  table: Str,
  item: Text,
  other: Text,
  seeker: Player,
  seekers_draws: [Draw],
  owner: Player,
  owners_draws: [Draw],
) {
  spec standing = standing_at(loot, table, seeker)
  spec before = standing.situation.after(seekers_draws)
  spec after = standing_at(loot, table, owner).situation.after(owners_draws)

  require gains(before, item, after),
    always_has_substitute(loot, item),
    is_bystander(loot, item, other)

  claim if next_odds(loot, table, seeker, seekers_draws) returns was
      and next_odds(loot, table, owner, owners_draws) returns now
      and was.guarantee is none
      and now.guarantee is none
      and was.pool == now.pool {
    has_same_chance(other, was.outcomes, now.outcomes)
  }

  if next_odds(loot, table, seeker, seekers_draws) returns was
      and next_odds(loot, table, owner, owners_draws) returns now
      and was.guarantee is none
      and now.guarantee is none
      and was.pool == now.pool {
    start = standing.start(was.pool, none)
    keeps_ways(before, item, after, other, start, start, 0)
    shows_same_chance(before, after, start, other, was.outcomes, now.outcomes)
  }
}

// Whether both list the item, with equal chances, or neither does.
spec fn has_same_chance(item: Text, was: [Outcome], now: [Outcome]) -> Bool {
  is_listed_alike =
    was.any(outcome => outcome.item == item) == now.any(outcome => outcome.item == item)
  is_listed_alike and every a in was {
    every b in now {
      if a.item == item and b.item == item {
        a.chance.ratio().equals(b.chance.ratio().top, b.chance.ratio().bottom)
      }
    }
  }
}

proof fn shows_same_chance(
  before: Situation,
  after: Situation,
  start: Target,
  item: Text,
  was: [Outcome],
  now: [Outcome],
) {
  require are_exact(was, before, start), are_exact(now, after, start)
  require all_ways(after, 0) == all_ways(before, 0)
  require ways_to(after, item, start, 0) == ways_to(before, item, start, 0)
  claim has_same_chance(item, was, now)
}

// Makes a kill, and returns whether a chest is refused the odds of any of its draws.
pub fn are_odds_ever_refused(loot: Loot, table: Str, player: Player, seed: u64) -> Bool
    fails UnknownTable {
  claim if succeeds { not result }

  draws = roll(loot, table, player, seed).rolls[0]
  spec standing = standing_at(loot, table, player)
  for at in 0..draws.size {
    proof goes_on_after(standing, draws, at)
    _ = next_odds(loot, table, player, draws[..at]) catch _ { return true }
  }

  false
}

// Only one pool and guarantee can follow the first few draws of a roll, and they're its next one's.
proof fn goes_on_after(before: Standing, draws: [Draw], at: Int) {
  require before.could_begin(draws), 0 <= at < draws.size
  claim before.could_begin(draws[..at]) and not before.is_over(draws[..at])
  claim every pool: Size? {
    every counter: Text? {
      if before.comes_next(draws[..at], pool, counter) {
        pool == draws[at].pool and counter == draws[at].guarantee
      }
    }
  }
}

// One roll in a game. Anything may happen to the player's level and inventory between two of them.
pub data Kill { table: Text, level: Int, owned: Set<Text>, seed: u64 }

fn Kill.player(self, counters: Counters) -> Player {
  Player { level: @level, owned: @owned, counters }
}

spec fn Kill.standing(self, loot: Loot, counters: Counters) -> Standing {
  standing_at(loot, @table, @player(counters))
}

// Kills of different hoards may come to one entry by different pools, so any pool will do here.
spec fn Kill.is_eligible(self, loot: Loot, promise: Promise) -> Bool {
  any pool: Size {
    @standing(loot, Map()).is_eligible(Promise { ..promise, pool })
  }
}

// Plays a game that saves its counters after each kill, and returns whether `item` ever drops.
pub fn ever_drops(loot: Loot, kills: [Kill], saved: Counters, item: Str) -> Bool
    fails UnknownTable {
  // It does if the player is eligible on as many kills as any entry promises, whatever else they
  // kill in between. (Loading refuses a promise of 0 rolls, which `max` stands in for.)
  claim if succeeds {
    every promise: Promise {
      is_promised = eligible_kills(loot, kills, promise) >= max(promise.guarantee.within, 1)
      if promise.target == :item(item) and is_promised { result }
    }
  }

  var counters = copy saved
  for done, kill in kills {
    invariant every promise: Promise {
      if promise.target == :item(item) {
        missed = eligible_kills(loot, kills[..done], promise)
        missed <= misses(counters, promise.guarantee.counter)
          and missed < max(promise.guarantee.within, 1)
          and (missed == 0 or loot.counter_targets.get(promise.guarantee.counter) == promise.target)
      }
    }

    haul = roll(loot, kill.table, kill.player(counters), kill.seed)
    if haul.rolls[0].any(draw => draw.item == item) { return true }

    proof is_a_miss(loot, kill, counters, haul, :item(item))
    counters = haul.counters
  }

  false
}

spec fn eligible_kills(loot: Loot, kills: [Kill], promise: Promise) -> Int {
  kills.count(kill => kill.is_eligible(loot, promise))
}

// Plays a game in the same way, and returns whether an item ever drops from `table`.
pub fn ever_drops_from(loot: Loot, kills: [Kill], saved: Counters, table: Str) -> Bool
    fails UnknownTable {
  // One does by the promised kill, if the table has an item that the player can't use up.
  claim if succeeds {
    every promise: Promise {
      is_promised = sure_kills(loot, kills, promise) >= max(promise.guarantee.within, 1)
      if promise.target == :table(table) and is_promised { result }
    }
  }

  var counters = copy saved
  for done, kill in kills {
    invariant every promise: Promise {
      if promise.target == :table(table) {
        missed = sure_kills(loot, kills[..done], promise)
        missed <= misses(counters, promise.guarantee.counter)
          and missed < max(promise.guarantee.within, 1)
          and (missed == 0 or loot.counter_targets.get(promise.guarantee.counter) == promise.target)
      }
    }

    haul = roll(loot, kill.table, kill.player(counters), kill.seed)
    if haul.rolls[0].any(
      draw => draw.item is not none and draw.path.any(step => step.table == table)
    ) {
      return true
    }

    proof is_a_miss(loot, kill, counters, haul, :table(table))
    counters = haul.counters
  }

  false
}

// A kill that doesn't bring a target sets none of its counters back. If the target is an item, or
// one that the player can't use up, it gains a miss, and so its promise wasn't due.
proof fn is_a_miss(loot: Loot, kill: Kill, counters: Counters, haul: Haul, target: Target) {
  spec standing = kill.standing(loot, counters)

  require are_fair(standing, haul.rolls, haul.counters), haul.rolls.size == 1
  require not has_arrived(haul.rolls[0], target)

  claim every counter: Text {
    if loot.counter_targets.get(counter) == target {
      misses(haul.counters, counter) >= misses(counters, counter)
    }
  }

  claim every promise: Promise {
    is_lasting = target is :item(_) or is_sure(loot, kill, promise)
    if promise.target == target and kill.is_eligible(loot, promise) and is_lasting {
      now = misses(haul.counters, promise.guarantee.counter)
      loot.counter_targets.get(promise.guarantee.counter) == target
        and now == misses(counters, promise.guarantee.counter) + 1
        and now < promise.guarantee.within
    }
  }

  one_fair_roll(standing, haul.rolls, haul.counters)
}

// The kills that would count toward the promise whatever the player owned.
spec fn sure_kills(loot: Loot, kills: [Kill], promise: Promise) -> Int {
  kills.count(kill => is_sure(loot, kill, promise))
}

spec fn is_sure(loot: Loot, kill: Kill, promise: Promise) -> Bool {
  kill.is_eligible(loot, promise) and every other: Situation {
    if identical(other.loot, loot) and other.level == kill.level { other.has_item(promise.target) }
  }
}

// Plays a game in the same way, and returns whether a guarantee with this counter forces a draw.
pub fn is_ever_forced(loot: Loot, kills: [Kill], saved: Counters, counter: Str) -> Bool
    fails UnknownTable {
  // None does until the player has earned it. Only the kills that they're eligible on count.
  claim if succeeds and result {
    earned = misses(saved, counter) + counted_kills(loot, kills, counter)
    any each in loot.tables {
      any entry in each.entries {
        entry.guarantee is some(guarantee)
          and guarantee.counter == counter
          and guarantee.within <= earned
      }
    }
  }

  var counters = copy saved
  for done, kill in kills {
    invariant misses(counters, counter)
      <= misses(saved, counter) + counted_kills(loot, kills[..done], counter)

    haul = roll(loot, kill.table, kill.player(counters), kill.seed)
    proof one_fair_roll(kill.standing(loot, counters), haul.rolls, haul.counters)
    prove every promise: Promise {
      kill.standing(loot, counters).is_eligible(promise)
        == kill.standing(loot, Map()).is_eligible(promise)
    }

    prove counted_kills(loot, kills[..done + 1], counter) <= counted_kills(loot, kills, counter)
    if haul.rolls[0].any(draw => draw.guarantee == counter) {
      // The guarantee was due, so this kill counted toward it.
      spec standing = kill.standing(loot, counters)
      prove any promise: Promise {
        standing.is_due(promise) and promise.guarantee.counter == counter
      }

      prove is_counted(loot, kill, counter)
      return true
    }

    counters = haul.counters
  }

  false
}

spec fn counted_kills(loot: Loot, kills: [Kill], counter: Str) -> Int {
  kills.count(kill => is_counted(loot, kill, counter))
}

spec fn is_counted(loot: Loot, kill: Kill, counter: Str) -> Bool {
  any promise: Promise {
    promise.guarantee.counter == counter and kill.standing(loot, Map()).is_eligible(promise)
  }
}
