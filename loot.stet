// Rolls nested loot tables, and hoards of them. The library keeps no state about players: each call
// is given all that it needs.

import big
import random

import ./draws { Draw }
import ./fractions { Fraction }
import ./guarantees { Counters, Promise }
import ./odds { Outcome, are_exact, outcomes_from, total_chance }
import ./pools { Source }
import ./replays { BadDraws, replay }
import ./rolls { roll_once }
import ./tables { BadTables, Loot, Pool }
import ./visits { Visit }
import ./spec/drops { has_no_second_copy }
import ./spec/fairness { History, are_fair }
import ./spec/rules {
  blanks_lose_no_misses, fair_roll_keeps_rules, forces_only_items, gains_a_miss_at_most,
  has_full_pools, has_right_substitutes, has_true_paths, keeps_guarantees, keeps_rules,
  loses_no_misses,
}
import ./spec/standings { standing_at, standing_of }

pub data Player {
  level: Int,
  // The items that the player has. Only the unique ones matter.
  owned: Set<Text> = Set(),
  counters: Counters = Map(),
}

// What a call of `roll` gave.
pub data Haul {
  // The draws of each roll, in order. A table's roll has one, unless several guarantees fall due on
  // it, and a hoard's has those of each open pool.
  rolls: List<List<Draw>>,
  // All of the player's counters, to save in place of the old ones.
  counters: Counters,
}

// What a player's next draw may give.
pub data Odds {
  // Each item that it may give, in the order in which they were loaded, and then getting nothing if
  // that's possible.
  outcomes: List<Outcome>,
  // The counters of the guarantees that are due, and that the roll hasn't yet kept but still can.
  due: List<Text>,
  // These are what the draw itself will have.
  guarantee: Text?,
  pool: Size?,
}

pub data UnknownTable { name: Text }

UnknownTable is Shown {
  fn text(self) -> Text { "there's no table called '{@name}'" }
}

// Rolls a table or a hoard `count` times. The same arguments always give the same haul, so pass a
// new seed to each call. A unique item that drops counts as owned for the rest of the call.
export fn roll(loot: Loot, table: Str, player: Player, seed: u64, count: Size = 1) -> Haul
    fails UnknownTable {
  spec first = standing_at(loot, table, player)
  claim if succeeds { result.rolls.size == count }
  claim fails == not (loot.table_positions.has(table) or loot.hoards.has(table))

  // A unique item drops once at most, and never for a player who has it.
  claim if succeeds { has_no_second_copy(loot, player.owned.keys(), result.rolls) }

  // Each path is true, and keeps to the player's level.
  claim if succeeds { has_true_paths(first, result.rolls) }

  // An entry gives its substitute once the player has its own item, and never before.
  claim if succeeds { has_right_substitutes(first.situation, result.rolls) }

  // A guaranteed item is never late, and its counter is the length of the dry spell.
  claim if succeeds { keeps_guarantees(first, result.rolls, result.counters) }

  // A guaranteed draw never gives nothing.
  claim if succeeds { forces_only_items(result.rolls) }

  // Whatever is rolled, a player loses no misses until the item drops.
  claim if succeeds {
    loses_no_misses(loot, player.counters, result.rolls, result.counters)
  }

  // Getting nothing never sets a counter back.
  claim if succeeds {
    blanks_lose_no_misses(player.counters, result.rolls, result.counters)
  }

  // A kill adds at most one miss to a counter.
  claim if succeeds {
    gains_a_miss_at_most(player.counters, count, result.counters)
  }

  // Each open pool gives its number of draws, unless it has more guarantees to keep than that.
  claim if succeeds { has_full_pools(first, result.rolls) }

  // Each guarantee, on an item or on a table, is kept when it's due and never sooner.
  claim if succeeds { are_fair(first, result.rolls, result.counters) }

  // Each draw of the first roll is the one that the seed's next tickets lead to.
  claim if succeeds and count > 0 { first.follows_tickets(random.new(seed), result.rolls[0]) }

  var visit = begin_visit(loot, table, player), rng = random.new(seed)
  var rolls = List<List<Draw>>(), counters = copy player.counters
  spec plan = visit.plan
  spec var history = History { counters: [player.counters] }
  for done in 0..count {
    invariant if rolls.first() is some(earliest) {
      first.follows_tickets(random.new(seed), earliest)
    } else {
      identical(rng, random.new(seed))
    }

    invariant history.is_of(first, rolls, counters)
    invariant identical(standing_of(visit, counters), first.after(rolls, counters))
    invariant rolls.size == done and identical(visit.loot, loot) and identical(visit.plan, plan)
    invariant keeps_rules(first, rolls, counters)

    spec before = counters
    draws = roll_once(edit visit, edit counters, edit rng)
    proof fair_roll_keeps_rules(first, rolls, before, draws, counters)
    spec history = History { counters: history.counters + [counters] }
    rolls.push(draws)
  }

  Haul { rolls, counters }
}

// Returns the exact odds of the draw that a roll would make after the `earlier` ones. Pass the
// player as they were before the roll.
export fn next_odds(loot: Loot, table: Str, player: Player, earlier: [Draw] = []) -> Odds
    fails UnknownTable | BadDraws {
  // It refuses just the draws that no roll begins with, and those that are a whole roll.
  spec standing = standing_at(loot, table, player)
  spec is_known = loot.table_positions.has(table) or loot.hoards.has(table)
  claim succeeds == (is_known and standing.could_begin(earlier) and not standing.is_over(earlier))

  // The chances, with that of getting nothing, add up to exactly one.
  claim if succeeds { total_chance(result.outcomes).equals(1, 1) }

  // It lists just the guarantees that are due, and that the roll hasn't yet kept but still can.
  claim if succeeds {
    every counter: Text {
      result.due.has(counter) == any promise: Promise {
        standing.is_pending(earlier, promise) and promise.guarantee.counter == counter
      }
    }
  }

  // It names the pool and the guarantee of the draw that comes next.
  claim if succeeds { standing.comes_next(earlier, result.pool, result.guarantee) }

  // A guarantee that forces the draw is listed first. A table has no later pool for one to wait in.
  claim if succeeds and (result.guarantee is not none or not loot.hoards.has(table)) {
    result.due.first() == result.guarantee
  }

  // A guarantee never trades the player's draw for one that may give nothing.
  claim if succeeds and result.guarantee is not none {
    every outcome in result.outcomes { outcome.item is not none }
  }

  // Each chance is the share of the tickets that lead to its outcome, from where that draw starts.
  claim if succeeds {
    are_exact(
      result.outcomes,
      standing.situation_for(earlier, result.guarantee),
      standing.start(result.pool, result.guarantee),
    )
  }

  var visit = begin_visit(loot, table, player)
  var so_far = replay(edit visit, player.counters, earlier)
  turn = so_far.next_turn(visit) else fail BadDraws.roll_is_over
  due = so_far.pending(visit)
  source = visit.plan.source

  // With one pool, nothing is left due once the draws are ordinary.
  prove if not source.is_hoard and turn is not :guaranteed(_) { due.is_empty() } by {
    prove if due.first() is some(counter) { due.has(counter) }
  }

  match turn {
    :ordinary(pool) => Odds {
      outcomes: outcomes_from(visit, :table(source.pools[pool].table), :ordinary),
      due,
      guarantee: none,
      pool: source.label(pool),
    }
    :guaranteed(promise) => Odds {
      outcomes: outcomes_from(visit, promise.target, :guaranteed),
      due,
      guarantee: promise.guarantee.counter,
      pool: source.label(promise.pool),
    }
    :no_pool => Odds {
      outcomes: outcomes_from(visit, :nothing, :ordinary),
      due,
      guarantee: none,
      pool: none,
    }
  }
}

fn begin_visit(loot: Loot, name: Str, player: Player) -> Visit fails UnknownTable {
  claim fails == not (loot.table_positions.has(name) or loot.hoards.has(name))
  claim if succeeds {
    identical(standing_of(result, player.counters), standing_at(loot, name, player))
  }

  source = if loot.hoards.get(name) is some(pools) {
    Source { pools, is_hoard: true }
  } else if loot.table_positions.has(name) {
    Source { pools: [Pool { table: name, draws: 1 }], is_hoard: false }
  } else {
    fail UnknownTable { name }
  }

  Visit.new(loot, source, player.level, player.owned)
}

// C can't print a Stet value, so these give it the words and the digits.

export fn describe_bad_tables(problem: BadTables) -> Text { "{problem}" }
export fn describe_unknown_table(problem: UnknownTable) -> Text { "{problem}" }
export fn describe_bad_draws(problem: BadDraws) -> Text { "{problem}" }
export fn digits(number: big.Nat) -> Text { number.decimal() }

// A call stops at text that isn't UTF-8, and can't say which it was. So these two take bytes.

export fn is_name(bytes: [u8]) -> Bool { bytes.utf8() is not none }

// Writes each byte that isn't UTF-8 like `\xE9`, and a zero byte too, which would end a C string.
export fn show_name(bytes: [u8]) -> Text {
  var shown = "", at = 0
  while at < bytes.size {
    if bytes[at] != 0 and bytes.decode_char(at) is some((char, size)) {
      shown.push_char(char)
      at += size
    } else {
      shown.add("\\x{Int(bytes[at]).hex(2).upper_ascii()}")
      at += 1
    }
  }

  shown
}

// Returns the float that's nearest to a chance, for showing it as a percentage.
export fn approximate(chance: Fraction) -> F64 {
  require chance.numerator.compare(chance.denominator) <= 0, "a chance is at most one"

  chance.numerator.to_integer().divide_to_float(chance.denominator.to_integer())
    else panic("a fraction that's at most one is finite")
}
