// The rules that `roll` is proved to keep. None of this is built into the library.

import ./guarantees { Counters, misses, promises_item }
import ./loot { Player }
import ./routes { can_reach }
import ./tables { Entry, Loot }
import ./visits { Draw, copies, times_given }

pub spec fn total_given(rolls: [List<Draw>], item: Str) -> Int {
  rolls.sum(draws => times_given(draws, item))
}

// Whether a roll of `table` counts toward an item that `entry`, in the table `at`, guarantees.
pub spec fn is_eligible(
  loot: Loot,
  table: Str,
  level: Int,
  owned: Set<Text>,
  at: Int,
  entry: Entry,
) -> Bool {
  loot.table_positions.get(table) is some(root)
    and can_reach(loot, root, level, at)
    and promises_item(entry, loot, level, owned)
}

// How many rolls in a row have missed the item, if `before` had when these began. A unique item's
// dry spell ends for good.
spec fn dry_spell(loot: Loot, item: Str, before: Int, rolls: [List<Draw>]) -> Int {
  last = rolls.last() else return before
  if times_given(last, item) > 0 { return 0 }
  if loot.is_unique(item) and total_given(rolls, item) > 0 { return 0 }
  dry_spell(loot, item, before, rolls[..rolls.size - 1]) + 1
}

pub spec fn has_no_second_copy(loot: Loot, owned: Set<Text>, rolls: [List<Draw>]) -> Bool {
  every item: Text {
    if loot.is_unique(item) { copies(owned, item) + total_given(rolls, item) <= 1 }
  }
}

// Each path leads from the table that was rolled to the drop, by entries for the player's level.
pub spec fn has_true_paths(loot: Loot, table: Text, level: Int, rolls: [List<Draw>]) -> Bool {
  every draws in rolls {
    every draw in draws { draw.is_true(loot, level, :table(table)) }
  }
}

// For each item that the player is eligible to be guaranteed, every roll leaves the dry spell
// shorter than the promise, and `after` has its length.
pub spec fn keeps_guarantees(
  loot: Loot,
  table: Str,
  player: Player,
  rolls: [List<Draw>],
  after: Counters,
) -> Bool {
  every at, each in loot.tables {
    every entry in each.entries {
      if is_eligible(loot, table, player.level, player.owned, at, entry)
          and entry.guarantee is some(guarantee)
          and entry.target is :item(item) {
        before = misses(player.counters, guarantee.counter)
        misses(after, guarantee.counter) == dry_spell(loot, item, before, rolls)
          and every done in 1..=rolls.size {
            dry_spell(loot, item, before, rolls[..done]) < max(guarantee.within, 1)
          }
      }
    }
  }
}

pub spec fn loses_no_misses(
  loot: Loot,
  before: Counters,
  rolls: [List<Draw>],
  after: Counters,
) -> Bool {
  every counter, target in loot.counter_targets {
    if target is :item(item) and total_given(rolls, item) == 0 {
      misses(after, counter) >= misses(before, counter)
    }
  }
}
