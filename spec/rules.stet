// Says, for claims, which rules a call of `roll` keeps over all of its rolls.

import ../draws { Draw }
import ../guarantees { Counters, Promise, misses }
import ../tables { Loot }
import ./drops { ending, has_no_second_copy, times_given, total_given }
import ./fairness { counts_misses, fills_pools, is_fair_roll, keeps_item_promises }
import ./paths { is_true, last_entry }
import ./situations { Situation }
import ./standings { Standing, ends_as_its_entry_does }

// How many rolls in a row have missed the item, if `before` had when these began. A unique item's
// dry spell ends for good.
spec fn dry_spell(loot: Loot, item: Str, before: Int, rolls: [List<Draw>]) -> Int {
  last = rolls.last() else return before
  if times_given(last, item) > 0 { return 0 }
  if loot.is_unique(item) and total_given(rolls, item) > 0 { return 0 }
  dry_spell(loot, item, before, rolls[..rolls.size - 1]) + 1
}

// Each path leads to the drop from the table that was rolled, or from its pool's table, by entries
// for the player's level.
pub spec fn has_true_paths(first: Standing, rolls: [List<Draw>]) -> Bool {
  every draws in rolls {
    every draw in draws {
      is_true(draw, first.situation.loot, first.situation.level, first.source.start(draw.pool))
    }
  }
}

pub spec fn forces_only_items(rolls: [List<Draw>]) -> Bool {
  every draws in rolls {
    every draw in draws { draw.guarantee is none or draw.item is not none }
  }
}

// For each item that the player is eligible to be guaranteed, every roll leaves the dry spell
// shorter than the promise, and `after` has its length.
pub spec fn keeps_guarantees(first: Standing, rolls: [List<Draw>], after: Counters) -> Bool {
  every promise: Promise {
    if first.is_eligible(promise) and promise.target is :item(item) {
      (loot, guarantee) = (first.situation.loot, promise.guarantee)
      before = misses(first.counters, guarantee.counter)
      misses(after, guarantee.counter) == dry_spell(loot, item, before, rolls)
        and every done in 1..=rolls.size {
          dry_spell(loot, item, before, rolls[..done]) < max(guarantee.within, 1)
        }
    }
  }
}

pub spec fn loses_no_misses(
  loot: Loot,
  before: Counters,
  rolls: [List<Draw>],
  after: Counters,
) -> Bool {
  every counter, target in loot.counter_targets {
    if target is :item(item) and total_given(rolls, item) == 0 {
      misses(after, counter) >= misses(before, counter)
    }
  }
}

// If none of these rolls gave an item, no counter has gone back.
pub spec fn blanks_lose_no_misses(before: Counters, rolls: [List<Draw>], after: Counters) -> Bool {
  are_blank = every draws in rolls {
    every draw in draws { draw.item is none }
  }

  if are_blank {
    every counter: Text { misses(after, counter) >= misses(before, counter) }
  }
}

// However many draws these rolls have, each adds one miss to a counter at most.
pub spec fn gains_a_miss_at_most(before: Counters, rolls: Int, after: Counters) -> Bool {
  every counter: Text { misses(after, counter) <= misses(before, counter) + rolls }
}

pub spec fn has_full_pools(first: Standing, rolls: [List<Draw>]) -> Bool {
  every draws in rolls { fills_pools(first.source, first.situation.level, draws) }
}

// An entry with a substitute gives its own item until the player has that. Then it gives the
// substitute, or nothing if that's unique and they have it too.
spec fn substitutes_in_turn(before: Situation, draws: [Draw]) -> Bool {
  every at, draw in draws {
    if last_entry(before.loot, draw.path) is some(entry)
        and entry.target is :item(own)
        and entry.substitute is some(substitute) {
      now = before.after(draws[..at])
      if now.can_have(own) {
        draw.item == own
      } else if now.can_have(substitute) {
        draw.item == substitute
      } else {
        draw.item is none
      }
    }
  }
}

pub spec fn has_right_substitutes(first: Situation, rolls: [List<Draw>]) -> Bool {
  opaque

  every done, draws in rolls { substitutes_in_turn(first.after_rolls(rolls[..done]), draws) }
}

// Whether a call's rolls so far, which have left these counters, keep all of the rules.
pub spec fn keeps_rules(first: Standing, rolls: [List<Draw>], counters: Counters) -> Bool {
  has_no_second_copy(first.situation.loot, first.situation.owned, rolls)
    and has_true_paths(first, rolls)
    and has_right_substitutes(first.situation, rolls)
    and keeps_guarantees(first, rolls, counters)
    and forces_only_items(rolls)
    and loses_no_misses(first.situation.loot, first.counters, rolls, counters)
    and blanks_lose_no_misses(first.counters, rolls, counters)
    and gains_a_miss_at_most(first.counters, rolls.size, counters)
    and has_full_pools(first, rolls)
}

// If a call has kept all of the rules so far, it still has after one more fair roll.
pub proof fn fair_roll_keeps_rules(
  first: Standing,
  rolls: [List<Draw>],
  counters: Counters,
  draws: List<Draw>,
  after: Counters,
) {
  spec before = first.after(rolls, counters)

  require keeps_rules(first, rolls, counters), is_fair_roll(before, draws, after)

  claim keeps_rules(first, rolls + [draws], after)

  keeps_item_promises(before, draws, after)
  prove counts_misses(before, draws, after) and before.could_begin(draws)
  prove every done in 0..=rolls.size { (rolls + [draws])[..done] == rolls[..done] }
  prove every item: Text {
    total_given(rolls + [draws], item) == total_given(rolls, item) + times_given(draws, item)
  }

  prove every at, draw in draws {
    if last_entry(before.situation.loot, draw.path) is some(entry) {
      before.situation.after(draws[..at]).target_of(entry) == ending(draw.item)
    }
  } by {
    ends_as_its_entry_does(before, draws[..at], draw)
  }

  prove substitutes_in_turn(before.situation, draws)
  prove has_right_substitutes(first.situation, rolls + [draws])
  prove keeps_guarantees(first, rolls + [draws], after)
}
