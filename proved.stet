// Laws about several calls, which no one call can state. This file is only here for its proofs.

import random

import ./draws { Draw }
import ./guarantees { Counters, Promise, misses }
import ./loot { Haul, Player, UnknownTable, next_odds, roll }
import ./odds { Outcome, are_exact }
import ./pools { source_called }
import ./tables { Entry, Loot, Target }
import ./spec/drops { has_arrived, total_given }
import ./spec/fairness { are_fair, one_fair_roll }
import ./spec/lottery { drawn }
import ./spec/rules { is_eligible }
import ./spec/situations { Situation }
import ./spec/standings { Standing, is_owed, standing_at }
import ./spec/substitutes { always_has_substitute, gains, is_bystander, keeps_ways }
import ./spec/ways { all_ways, was_possible, ways_to }

// The odds that I'm shown are the odds that I get, for every draw of a kill.
pub proof fn odds_are_of_the_next_draw(
  loot: Loot,
  table: Str,
  player: Player,
  seed: u64,
  count: Size,
  at: Size,
) {
  require count > 0

  spec standing = standing_at(loot, table, player)

  // Both calls start from one place. The draw follows its tickets from there, and the odds count
  // all the tickets that it might have had.
  claim if roll(loot, table, player, seed, count) returns haul
      and haul.rolls[0].get(at) is some(draw)
      and next_odds(loot, table, player, haul.rolls[0][..at]) returns odds {
    earlier = haul.rolls[0][..at]
    start = standing.start(odds.pool, odds.guarantee)
    situation = standing.situation_for(earlier, odds.guarantee)
    draw.pool == odds.pool
      and draw.guarantee == odds.guarantee
      and draw.item == drawn(situation, start, standing.rng_after(random.new(seed), earlier))
      and are_exact(odds.outcomes, situation, start)
  }

  // No item drops that the odds didn't show.
  claim if roll(loot, table, player, seed, count) returns haul
      and haul.rolls[0].get(at)?.item is some(item)
      and next_odds(loot, table, player, haul.rolls[0][..at]) returns odds {
    any outcome in odds.outcomes { outcome.item == item }
  }

  if roll(loot, table, player, seed, count) returns haul and haul.rolls[0].get(at) is some(draw) {
    earlier = haul.rolls[0][..at]
    goes_on_after(standing, haul.rolls[0], at)
    prove standing.is_drawn(random.new(seed), earlier, draw)
    if draw.item is not none {
      was_possible(
        standing.situation_for(earlier, draw.guarantee),
        draw.item,
        standing.start(draw.pool, draw.guarantee),
        standing.rng_after(random.new(seed), earlier),
        0,
      )
    }
  }
}

// If every entry for an item has a substitute, then owning it changes the chance of no other item
// but those substitutes, on an ordinary draw. The player may have come with it, or had it from an
// earlier draw of the kill.
pub proof fn owning_leaves_other_odds_alone(
  loot: Loot,
  table: Str,
  item: Text,
  other: Text,
  seeker: Player,
  seekers_draws: [Draw],
  owner: Player,
  owners_draws: [Draw],
) {
  spec standing = standing_at(loot, table, seeker)
  spec before = standing.situation.after(seekers_draws)
  spec after = standing_at(loot, table, owner).situation.after(owners_draws)

  require gains(before, item, after),
    always_has_substitute(loot, item),
    is_bystander(loot, item, other)

  claim if next_odds(loot, table, seeker, seekers_draws) returns was
      and next_odds(loot, table, owner, owners_draws) returns now
      and was.guarantee is none
      and now.guarantee is none
      and was.pool == now.pool {
    has_same_chance(other, was.outcomes, now.outcomes)
  }

  if next_odds(loot, table, seeker, seekers_draws) returns was
      and next_odds(loot, table, owner, owners_draws) returns now
      and was.guarantee is none
      and now.guarantee is none
      and was.pool == now.pool {
    start = standing.start(was.pool, none)
    keeps_ways(before, item, after, other, start, start, 0)
    shows_same_chance(before, after, start, other, was.outcomes, now.outcomes)
  }
}

// Whether both list the item, with equal chances, or neither does.
spec fn has_same_chance(item: Text, was: [Outcome], now: [Outcome]) -> Bool {
  is_listed_alike =
    was.any(outcome => outcome.item == item) == now.any(outcome => outcome.item == item)
  is_listed_alike and every a in was {
    every b in now {
      if a.item == item and b.item == item {
        a.chance.ratio().equals(b.chance.ratio().top, b.chance.ratio().bottom)
      }
    }
  }
}

proof fn shows_same_chance(
  before: Situation,
  after: Situation,
  start: Target,
  item: Text,
  was: [Outcome],
  now: [Outcome],
) {
  require are_exact(was, before, start), are_exact(now, after, start)
  require all_ways(after, 0) == all_ways(before, 0)
  require ways_to(after, item, start, 0) == ways_to(before, item, start, 0)
  claim has_same_chance(item, was, now)
}

// Makes a kill, and returns whether a chest is refused the odds of any of its draws.
pub fn are_odds_ever_refused(loot: Loot, table: Str, player: Player, seed: u64) -> Bool
    fails UnknownTable {
  claim if succeeds { not result }

  draws = roll(loot, table, player, seed).rolls[0]
  spec standing = standing_at(loot, table, player)
  for at in 0..draws.size {
    proof goes_on_after(standing, draws, at)
    _ = next_odds(loot, table, player, draws[..at]) catch _ { return true }
  }

  false
}

// Only one pool and guarantee can follow the first few draws of a roll, and they're its next one's.
proof fn goes_on_after(before: Standing, draws: [Draw], at: Int) {
  require before.could_begin(draws), 0 <= at < draws.size
  claim before.could_begin(draws[..at]) and not before.is_over(draws[..at])
  claim every pool: Size? {
    every counter: Text? {
      if before.comes_next(draws[..at], pool, counter) {
        pool == draws[at].pool and counter == draws[at].guarantee
      }
    }
  }

  prove before.comes_next(draws[..at], draws[at].pool, draws[at].guarantee)
}

// One roll in a game. Anything may happen to the player's level and inventory between two of them.
pub data Kill { table: Text, level: Int, owned: Set<Text>, seed: u64 }

fn Kill.player(self, counters: Counters) -> Player {
  Player { level: @level, owned: @owned, counters }
}

// Plays a game that saves its counters after each kill, and returns whether `item` ever drops.
pub fn ever_drops(loot: Loot, kills: [Kill], saved: Counters, item: Str) -> Bool
    fails UnknownTable {
  // It does if the player is eligible on as many kills as any entry promises, whatever else they
  // kill in between. (Loading refuses a promise of 0 rolls, which `max` stands in for.)
  claim if succeeds {
    every at, each in loot.tables {
      every entry in each.entries {
        if entry.target is :item(name) and name == item and entry.guarantee is some(guarantee) {
          if eligible_kills(loot, kills, at, entry) >= max(guarantee.within, 1) { result }
        }
      }
    }
  }

  var counters = copy saved
  for done, kill in kills {
    invariant every at, each in loot.tables {
      every entry in each.entries {
        if entry.target is :item(name) and name == item and entry.guarantee is some(guarantee) {
          missed = eligible_kills(loot, kills[..done], at, entry)
          missed <= misses(counters, guarantee.counter) and missed < max(guarantee.within, 1)
        }
      }
    }

    haul = roll(loot, kill.table, kill.player(counters), kill.seed)
    if haul.rolls[0].any(draw => draw.item == item) { return true }

    // The item didn't drop, so none of its counters went back. These two keep the proof quick.
    prove total_given(haul.rolls, item) == 0
    prove every counter, target in loot.counter_targets {
      if target == :item(item) { misses(haul.counters, counter) >= misses(counters, counter) }
    }

    // Each one that the kill counted toward has gained a miss.
    prove every at, each in loot.tables {
      every entry in each.entries {
        if is_eligible(loot, kill.table, kill.level, kill.owned, at, entry)
            and entry.target == :item(item)
            and entry.guarantee is some(guarantee) {
          now = misses(haul.counters, guarantee.counter)
          now == misses(counters, guarantee.counter) + 1 and now < max(guarantee.within, 1)
        }
      }
    }

    counters = haul.counters
  }

  false
}

spec fn eligible_kills(loot: Loot, kills: [Kill], at: Int, entry: Entry) -> Int {
  kills.count(kill => is_eligible(loot, kill.table, kill.level, kill.owned, at, entry))
}

// Whether the kill counts toward the promise's entry, by any of its pools.
spec fn Kill.counts(self, loot: Loot, promise: Promise) -> Bool {
  situation = Situation { loot, level: @level, owned: @owned.keys() }
  any pool: Size {
    is_owed(Promise { ..promise, pool }, situation, source_called(loot, @table))
  }
}

// Plays a game in the same way, and returns whether an item ever drops from `table`.
pub fn ever_drops_from(loot: Loot, kills: [Kill], saved: Counters, table: Str) -> Bool
    fails UnknownTable {
  // One does by the promised kill, if the table has an item that the player can't use up.
  claim if succeeds {
    every promise: Promise {
      is_promised = sure_kills(loot, kills, promise) >= max(promise.guarantee.within, 1)
      if promise.target == :table(table) and is_promised { result }
    }
  }

  var counters = copy saved
  for done, kill in kills {
    invariant every promise: Promise {
      if promise.target == :table(table) {
        missed = sure_kills(loot, kills[..done], promise)
        missed <= misses(counters, promise.guarantee.counter)
          and missed < max(promise.guarantee.within, 1)
          and (missed == 0 or loot.counter_targets.get(promise.guarantee.counter) == promise.target)
      }
    }

    haul = roll(loot, kill.table, kill.player(counters), kill.seed)
    if haul.rolls[0].any(
      draw => draw.item is not none and draw.path.any(step => step.table == table)
    ) {
      return true
    }

    proof is_a_miss(loot, kill, counters, haul, :table(table))
    counters = haul.counters
  }

  false
}

// A kill that doesn't bring a target sets none of its counters back. If the player can't use the
// target up, it gains a miss, and so its promise wasn't due.
proof fn is_a_miss(loot: Loot, kill: Kill, counters: Counters, haul: Haul, target: Target) {
  spec standing = standing_at(loot, kill.table, kill.player(counters))

  require are_fair(standing, haul.rolls, haul.counters), haul.rolls.size == 1
  require not has_arrived(haul.rolls[0], target)

  claim every counter: Text {
    if loot.counter_targets.get(counter) == target {
      misses(haul.counters, counter) >= misses(counters, counter)
    }
  }

  claim every promise: Promise {
    if promise.target == target and is_sure(loot, kill, promise) {
      now = misses(haul.counters, promise.guarantee.counter)
      loot.counter_targets.get(promise.guarantee.counter) == target
        and now == misses(counters, promise.guarantee.counter) + 1
        and now < promise.guarantee.within
    }
  }

  one_fair_roll(standing, haul.rolls, haul.counters)
}

// The kills that would count toward the promise whatever the player owned.
spec fn sure_kills(loot: Loot, kills: [Kill], promise: Promise) -> Int {
  kills.count(kill => is_sure(loot, kill, promise))
}

spec fn is_sure(loot: Loot, kill: Kill, promise: Promise) -> Bool {
  kill.counts(loot, promise) and every other: Situation {
    if identical(other.loot, loot) and other.level == kill.level { other.has_item(promise.target) }
  }
}

// Plays a game in the same way, and returns whether a guarantee with this counter forces a draw.
pub fn is_ever_forced(loot: Loot, kills: [Kill], saved: Counters, counter: Str) -> Bool
    fails UnknownTable {
  // None does until the player has earned it. Only the kills that they're eligible on count.
  claim if succeeds and result {
    earned = misses(saved, counter) + counted_kills(loot, kills, counter)
    any each in loot.tables {
      any entry in each.entries {
        entry.guarantee is some(guarantee)
          and guarantee.counter == counter
          and guarantee.within <= earned
      }
    }
  }

  var counters = copy saved
  for done, kill in kills {
    invariant misses(counters, counter)
      <= misses(saved, counter) + counted_kills(loot, kills[..done], counter)

    haul = roll(loot, kill.table, kill.player(counters), kill.seed)
    proof one_fair_roll(
      standing_at(loot, kill.table, kill.player(counters)),
      haul.rolls,
      haul.counters,
    )
    prove counted_kills(loot, kills[..done + 1], counter) <= counted_kills(loot, kills, counter)
    if haul.rolls[0].any(draw => draw.guarantee == counter) {
      // The guarantee was due, so this kill counted toward it.
      spec standing = standing_at(loot, kill.table, kill.player(counters))
      prove any promise: Promise {
        standing.is_due(promise) and promise.guarantee.counter == counter
      }

      prove is_counted(loot, kill, counter)
      return true
    }

    counters = haul.counters
  }

  false
}

spec fn counted_kills(loot: Loot, kills: [Kill], counter: Str) -> Int {
  kills.count(kill => is_counted(loot, kill, counter))
}

spec fn is_counted(loot: Loot, kill: Kill, counter: Str) -> Bool {
  any promise: Promise {
    promise.guarantee.counter == counter and kill.counts(loot, promise)
  }
}
