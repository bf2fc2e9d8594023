// The rules that `roll` is proved to keep. None of this is built into the library.

import ../draws { Draw }
import ../guarantees { Counters, misses, promises_item }
import ../loot { Player }
import ../pools { source_called }
import ../tables { Entry, Loot }
import ./drops { ending, times_given, total_given }
import ./fairness { counts_misses, fills_pools, is_fair_roll, keeps_item_promises }
import ./paths { is_true, last_entry }
import ./situations { Situation }
import ./standings { Standing, ends_as_its_entry_does, standing_at }

// Whether a roll of `table`, which may be a hoard, counts toward an item that `entry`, in the table
// `at`, guarantees.
pub spec fn is_eligible(
  loot: Loot,
  table: Str,
  level: Int,
  owned: Set<Text>,
  at: Int,
  entry: Entry,
) -> Bool {
  source_called(loot, table).reaches(loot, level, at)
    and promises_item(entry, loot, level, owned.keys())
}

// How many rolls in a row have missed the item, if `before` had when these began. A unique item's
// dry spell ends for good.
spec fn dry_spell(loot: Loot, item: Str, before: Int, rolls: [List<Draw>]) -> Int {
  last = rolls.last() else return before
  if times_given(last, item) > 0 { return 0 }
  if loot.is_unique(item) and total_given(rolls, item) > 0 { return 0 }
  dry_spell(loot, item, before, rolls[..rolls.size - 1]) + 1
}

// Each path leads to the drop from the table that was rolled, or from its pool's table, by entries
// for the player's level.
pub spec fn has_true_paths(loot: Loot, table: Text, level: Int, rolls: [List<Draw>]) -> Bool {
  every draws in rolls {
    every draw in draws {
      is_true(draw, loot, level, source_called(loot, table).start(draw.pool))
    }
  }
}

pub spec fn forces_only_items(rolls: [List<Draw>]) -> Bool {
  every draws in rolls {
    every draw in draws { draw.guarantee is none or draw.item is not none }
  }
}

// For each item that the player is eligible to be guaranteed, every roll leaves the dry spell
// shorter than the promise, and `after` has its length.
pub spec fn keeps_guarantees(
  loot: Loot,
  table: Str,
  player: Player,
  rolls: [List<Draw>],
  after: Counters,
) -> Bool {
  every at, each in loot.tables {
    every entry in each.entries {
      if is_eligible(loot, table, player.level, player.owned, at, entry)
          and entry.guarantee is some(guarantee)
          and entry.target is :item(item) {
        before = misses(player.counters, guarantee.counter)
        misses(after, guarantee.counter) == dry_spell(loot, item, before, rolls)
          and every done in 1..=rolls.size {
            dry_spell(loot, item, before, rolls[..done]) < max(guarantee.within, 1)
          }
      }
    }
  }
}

pub spec fn loses_no_misses(
  loot: Loot,
  before: Counters,
  rolls: [List<Draw>],
  after: Counters,
) -> Bool {
  every counter, target in loot.counter_targets {
    if target is :item(item) and total_given(rolls, item) == 0 {
      misses(after, counter) >= misses(before, counter)
    }
  }
}

// If none of these rolls gave an item, no counter has gone back.
pub spec fn blanks_lose_no_misses(before: Counters, rolls: [List<Draw>], after: Counters) -> Bool {
  are_blank = every draws in rolls {
    every draw in draws { draw.item is none }
  }

  if are_blank {
    every counter: Text { misses(after, counter) >= misses(before, counter) }
  }
}

// However many draws these rolls have, each adds one miss to a counter at most.
pub spec fn gains_a_miss_at_most(before: Counters, rolls: Int, after: Counters) -> Bool {
  every counter: Text { misses(after, counter) <= misses(before, counter) + rolls }
}

pub spec fn has_full_pools(loot: Loot, table: Text, level: Int, rolls: [List<Draw>]) -> Bool {
  every draws in rolls { fills_pools(source_called(loot, table), level, draws) }
}

// An entry with a substitute gives its own item until the player has that. Then it gives the
// substitute, or nothing if that's unique and they have it too.
spec fn substitutes_in_turn(before: Situation, draws: [Draw]) -> Bool {
  every at, draw in draws {
    if last_entry(before.loot, draw.path) is some(entry)
        and entry.target is :item(own)
        and entry.substitute is some(substitute) {
      now = before.after(draws[..at])
      if now.can_have(own) {
        draw.item == own
      } else if now.can_have(substitute) {
        draw.item == substitute
      } else {
        draw.item is none
      }
    }
  }
}

pub spec fn has_right_substitutes(first: Situation, rolls: [List<Draw>]) -> Bool {
  opaque

  every done, draws in rolls { substitutes_in_turn(first.after_rolls(rolls[..done]), draws) }
}

// One more fair roll keeps the rules about guaranteed items and lost misses.
pub proof fn goes_on(
  loot: Loot,
  table: Str,
  player: Player,
  rolls: [List<Draw>],
  counters: Counters,
  draws: List<Draw>,
  after: Counters,
) {
  spec before = standing_at(loot, table, player).after(rolls, counters)

  require is_fair_roll(before, draws, after)
  require keeps_guarantees(loot, table, player, rolls, before.counters)
  require loses_no_misses(loot, player.counters, rolls, before.counters)
  require blanks_lose_no_misses(player.counters, rolls, before.counters)
  require gains_a_miss_at_most(player.counters, rolls.size, before.counters)
  require has_full_pools(loot, table, player.level, rolls)

  claim gains_a_miss_at_most(player.counters, rolls.size + 1, after)
  claim has_full_pools(loot, table, player.level, rolls + [draws])
  claim keeps_guarantees(loot, table, player, rolls + [draws], after)
  claim loses_no_misses(loot, player.counters, rolls + [draws], after)
  claim blanks_lose_no_misses(player.counters, rolls + [draws], after)

  keeps_item_promises(before, draws, after)
  prove counts_misses(before, draws, after)
  prove every done in 0..=rolls.size { (rolls + [draws])[..done] == rolls[..done] }
  prove every item: Text {
    total_given(rolls + [draws], item) == total_given(rolls, item) + times_given(draws, item)
  }
}

// It keeps the rule about substitutes too.
pub proof fn substitutes_on(
  first: Standing,
  rolls: [List<Draw>],
  counters: Counters,
  draws: List<Draw>,
) {
  spec before = first.after(rolls, counters)

  require before.could_begin(draws), has_right_substitutes(first.situation, rolls)

  claim has_right_substitutes(first.situation, rolls + [draws])

  prove every at, draw in draws {
    if last_entry(before.situation.loot, draw.path) is some(entry) {
      before.situation.after(draws[..at]).target_of(entry) == ending(draw.item)
    }
  } by {
    ends_as_its_entry_does(before, draws[..at], draw)
  }

  prove substitutes_in_turn(before.situation, draws)
  prove every done in 0..=rolls.size { (rolls + [draws])[..done] == rolls[..done] }
}
