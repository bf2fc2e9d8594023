// Rolls nested loot tables. The library keeps no state about players: each call is given all that
// it needs.

import big
import random

import ./fractions { Fraction }
import ./guarantees { Counters, misses, promises_item }
import ./odds { Outcome, outcomes_from, total_chance }
import ./routes { can_reach }
import ./tables { BadTables, Entry, Guarantee, Loot }
import ./visits { Draw, Visit, copies, times_given }

pub data Player {
  level: Int,
  // The items that the player has. Only the unique ones matter.
  owned: Set<Text> = Set(),
  counters: Counters = Map(),
}

// What a call of `roll` gave.
pub data Haul {
  // The draws of each roll, in order. A roll has one, unless several guarantees fall due on it.
  rolls: List<List<Draw>>,
  // All of the player's counters, to save in place of the old ones.
  counters: Counters,
}

// What a player's next draw may give.
pub data Odds {
  // Each item that it may give, in the order in which they were loaded, and then getting nothing if
  // that's possible.
  outcomes: List<Outcome>,
  // The counters of the guarantees that the next roll has to keep. The first one decides the draw.
  due: List<Text>,
}

pub data UnknownTable { name: Text }

UnknownTable is Shown {
  fn text(self) -> Text { "there's no table called '{@name}'" }
}

pub spec fn total_given(rolls: [List<Draw>], item: Str) -> Int {
  rolls.sum(draws => times_given(draws, item))
}

// Whether a roll of `table` counts toward an item that `entry`, in the table `at`, guarantees.
pub spec fn is_eligible(
  loot: Loot,
  table: Str,
  level: Int,
  owned: Set<Text>,
  at: Int,
  entry: Entry,
) -> Bool {
  loot.table_positions.get(table) is some(root)
    and can_reach(loot, root, level, at)
    and promises_item(entry, loot, level, owned)
}

// How many rolls in a row have missed the item, if `before` had when these began. A unique item's
// dry spell ends for good.
pub spec fn dry_spell(loot: Loot, item: Str, before: Int, rolls: [List<Draw>]) -> Int {
  last = rolls.last() else return before
  if times_given(last, item) > 0 { return 0 }
  if loot.is_unique(item) and total_given(rolls, item) > 0 { return 0 }
  dry_spell(loot, item, before, rolls[..rolls.size - 1]) + 1
}

spec fn is_in_time(dry: Int, guarantee: Guarantee) -> Bool { dry == 0 or dry < guarantee.within }

// Rolls a table `count` times. The same arguments always give the same haul, so pass a new seed to
// each call. A unique item that drops counts as owned for the rest of the call.
export fn roll(loot: Loot, table: Str, player: Player, seed: u64, count: Size = 1) -> Haul
    fails UnknownTable {
  claim if succeeds { result.rolls.size == count }
  claim fails == not loot.table_positions.has(table)

  // A unique item drops once at most, and never for a player who has it.
  claim if succeeds {
    every item: Text {
      if loot.is_unique(item) {
        copies(player.owned, item) + total_given(result.rolls, item) <= 1
      }
    }
  }

  // A guaranteed item is never late, and its counter is the length of the dry spell.
  claim if succeeds {
    every at, each in loot.tables {
      every entry in each.entries {
        if is_eligible(loot, table, player.level, player.owned, at, entry)
            and entry.guarantee is some(guarantee)
            and entry.target is :item(item) {
          before = misses(player.counters, guarantee.counter)
          misses(result.counters, guarantee.counter) == dry_spell(loot, item, before, result.rolls)
            and every done in 1..=count {
              is_in_time(dry_spell(loot, item, before, result.rolls[..done]), guarantee)
            }
        }
      }
    }
  }

  // Whatever is rolled, a player loses no misses until the item drops.
  claim if succeeds {
    every counter, target in loot.counter_targets {
      if target is :item(item) and total_given(result.rolls, item) == 0 {
        misses(result.counters, counter) >= misses(player.counters, counter)
      }
    }
  }

  var visit = begin_visit(loot, table, player), rng = random.new(seed)
  var rolls = List<List<Draw>>(), counters = copy player.counters
  spec routes = visit.routes
  for done in 0..count {
    invariant rolls.size == done and identical(visit.loot, loot) and identical(visit.routes, routes)
    invariant every counter, target in loot.counter_targets {
      if target is :item(item) and total_given(rolls, item) == 0 {
        misses(counters, counter) >= misses(player.counters, counter)
      }
    }

    invariant every at, each in loot.tables {
      every entry in each.entries {
        if is_eligible(loot, table, player.level, player.owned, at, entry)
            and entry.guarantee is some(guarantee)
            and entry.target is :item(item) {
          before = misses(player.counters, guarantee.counter)
          misses(counters, guarantee.counter) == dry_spell(loot, item, before, rolls)
            and every k in 1..=done {
              is_in_time(dry_spell(loot, item, before, rolls[..k]), guarantee)
            }
        }
      }
    }

    invariant every item: Text {
      if loot.is_unique(item) {
        copies(visit.owned, item) == copies(player.owned, item) + total_given(rolls, item)
      }
    }

    rolls.push(guarantees.roll_once(edit visit, edit counters, edit rng))
  }

  Haul { rolls, counters }
}

// Returns the exact odds of the first draw that `roll` would make for this player.
export fn next_odds(loot: Loot, table: Str, player: Player) -> Odds fails UnknownTable {
  claim fails == not loot.table_positions.has(table)

  // The chances, with that of getting nothing, add up to exactly one.
  claim if succeeds { total_chance(result.outcomes).equals(1, 1) }

  visit = begin_visit(loot, table, player)
  due = guarantees.eligible(visit).filter(promise => promise.is_due(player.counters))
  start = due.first()?.target else :table(table)
  Odds {
    outcomes: outcomes_from(visit, start),
    due: Set.of(due.map(promise => promise.guarantee.counter)).keys(),
  }
}

fn begin_visit(loot: Loot, table: Str, player: Player) -> Visit fails UnknownTable {
  root = loot.table_positions.get(table) else fail UnknownTable { name: table }
  Visit.new(loot, root, player.level, player.owned)
}

// C can't print a Stet value, so these give it the words and the digits.

export fn describe_bad_tables(problem: BadTables) -> Text { "{problem}" }
export fn describe_unknown_table(problem: UnknownTable) -> Text { "{problem}" }
export fn digits(number: big.Nat) -> Text { number.decimal() }

// Returns the float that's nearest to a chance, for showing it as a percentage.
export fn approximate(chance: Fraction) -> F64 {
  require chance.numerator.compare(chance.denominator) <= 0, "a chance is at most one"

  chance.numerator.to_integer().divide_to_float(chance.denominator.to_integer())
    else panic("a fraction that's at most one is finite")
}
