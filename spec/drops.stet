// Says, for claims, what some draws gave.

import ../draws { Draw }
import ../tables { Loot, Target }

// What a draw came to, given the item that it gave.
pub spec fn ending(item: Text?) -> Target {
  if item is some(name) { :item(name) } else { :nothing }
}

// An item arrives when it drops, and a table when a draw chooses from it and ends in an item.
pub spec fn brings(draw: Draw, target: Target) -> Bool {
  match target {
    :nothing => false
    :item(name) => draw.item == name
    :table(name) => draw.item is not none and any step in draw.path { step.table == name }
  }
}

pub spec fn has_arrived(draws: [Draw], target: Target) -> Bool {
  any draw in draws { brings(draw, target) }
}

pub spec fn times_given(draws: [Draw], item: Str) -> Int { draws.count(draw => draw.item == item) }

pub spec fn total_given(rolls: [List<Draw>], item: Str) -> Int {
  rolls.sum(draws => times_given(draws, item))
}

// A player has either one of a unique item or none.
spec fn copies(owned: [Text], item: Str) -> Int {
  if owned.has(item) { 1 } else { 0 }
}

pub spec fn has_no_second_copy(loot: Loot, owned: [Text], rolls: [List<Draw>]) -> Bool {
  every item: Text {
    if loot.is_unique(item) { copies(owned, item) + total_given(rolls, item) <= 1 }
  }
}
