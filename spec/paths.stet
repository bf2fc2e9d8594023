// Says, for claims, what makes a draw's path true, and which paths a player's draw could take.

import ../draws { Draw }
import ../routes { entry_of, is_path }
import ../tables { Entry, Loot, Step, Target }
import ./drops { ending }
import ./situations { Situation }

// The entry at which a path ends.
pub spec fn last_entry(loot: Loot, path: [Step]) -> Entry? { entry_of(loot, try path.last()) }

// Whether the entry gives this to some player. It's only when a substitute is unique that they can
// be left with nothing.
spec fn may_give(loot: Loot, entry: Entry, item: Text?) -> Bool {
  if entry.target == ending(item) { return true }
  entry.substitute is some(substitute)
    and (item == substitute or (item is none and loot.is_unique(substitute)))
}

// Whether the path takes this player from `start` to `end`.
pub spec fn is_path_for(situation: Situation, start: Target, path: [Step], end: Target) -> Bool {
  if path.is_empty() { return start == end }
  last_entry(situation.loot, path) is some(entry)
    and is_path(situation.loot, situation.level, start, path, entry.target)
    and situation.target_of(entry) == end
}

// Whether the path leads from `table` to what the draw gave, by entries for this level, and passes
// the guarantee that the draw names. A draw that has no path gives nothing.
pub spec fn is_true(draw: Draw, loot: Loot, level: Int, table: Target) -> Bool {
  passes_guarantee = draw.guarantee is none
    or any step in draw.path { entry_of(loot, step)?.guarantee?.counter == draw.guarantee }

  passes_guarantee
    and if draw.path.is_empty() {
      draw.item is none
    } else {
      last_entry(loot, draw.path) is some(entry)
        and is_path(loot, level, table, draw.path, entry.target)
        and may_give(loot, entry, draw.item)
    }
}

// Whether chance could choose each step of the path, after the first few.
pub spec fn is_left_to_chance(situation: Situation, path: [Step], after: Int) -> Bool {
  every at, step in path {
    at < after or (entry_of(situation.loot, step) is some(entry) and situation.weight(entry) > 0)
  }
}

// Whether a draw from `table` could give this item by this path, if it had to begin with `way`.
pub spec fn is_possible(draw: Draw, situation: Situation, table: Target, way: [Step]) -> Bool {
  way.is_prefix_of(draw.path)
    and if draw.path.is_empty() {
      draw.item is none and not situation.may_choose(table)
    } else {
      is_path_for(situation, table, draw.path, ending(draw.item))
        and is_left_to_chance(situation, draw.path, way.size)
    }
}
