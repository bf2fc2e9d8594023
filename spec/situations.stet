// Says, for claims, what the tables have for one player. It keeps no cache, and shares no code with
// the library that it judges.

import ../draws { Draw, DrawKind }
import ../routes { is_for_level }
import ../tables { Entry, Loot, Target }
import ./drops { times_given, total_given }

// All that decides a draw's chances.
pub spec data Situation { loot: Loot, level: Int, owned: List<Text>, kind: DrawKind = :ordinary }

pub spec fn Situation.for_draw(self, kind: DrawKind) -> Situation { Situation { ..self, kind } }

// The player owns a unique item from the draw after the one that gives it.
pub spec fn Situation.with_drop(self, item: Text?) -> Situation {
  name = item else return self
  if @loot.is_unique(name) and not @owned.has(name) {
    Situation { ..self, owned: @owned + [name] }
  } else {
    self
  }
}

// The player gains the unique items that drop, and nothing else about them changes. Every claim
// about what they own after some draws goes by this.
pub spec fn Situation.after(self, draws: [Draw]) -> Situation {
  claim identical(result.loot, @loot) and result.level == @level and result.kind == @kind
  claim every item: Text {
    is_gained = @loot.is_unique(item) and times_given(draws, item) > 0
    result.owned.has(item) == (@owned.has(item) or is_gained)
  }

  last = draws.last() else return self
  @after(draws[..draws.size - 1]).with_drop(last.item)
}

pub spec fn Situation.after_rolls(self, rolls: [List<Draw>]) -> Situation {
  claim identical(result.loot, @loot) and result.level == @level and result.kind == @kind
  claim every item: Text {
    is_gained = @loot.is_unique(item) and total_given(rolls, item) > 0
    result.owned.has(item) == (@owned.has(item) or is_gained)
  }

  last = rolls.last() else return self
  @after_rolls(rolls[..rolls.size - 1]).after(last)
}

// A table's position in `Loot.tables`. Any other target comes after all of the tables.
pub spec fn position_of(loot: Loot, target: Target) -> Int {
  if target is :table(name) and loot.table_positions.get(name) is some(at) { return at }
  loot.tables.size
}

// The entries of a table. Any other target has none.
pub spec fn entries_of(loot: Loot, target: Target) -> [Entry] {
  claim every entry in result { position_of(loot, target) < position_of(loot, entry.target) }

  if loot.tables.get(position_of(loot, target)) is some(table) { table.entries } else { [] }
}

pub spec fn Situation.can_have(self, item: Text) -> Bool {
  not (@loot.is_unique(item) and @owned.has(item))
}

// What an entry gives this player. Its substitute stands in for a unique item that they own, and if
// they can't have that either, it gives nothing.
pub spec fn Situation.target_of(self, entry: Entry) -> Target {
  claim position_of(@loot, result) == position_of(@loot, entry.target)

  if entry.substitute is some(substitute) and entry.target is :item(own) and not @can_have(own) {
    return if @can_have(substitute) { :item(substitute) } else { :nothing }
  }

  entry.target
}

// Whether the player can still have an item, or chance can still choose something from a table.
pub spec fn Situation.has_left(self, target: Target) -> Bool {
  decreases @loot.tables.size - position_of(@loot, target)

  match target {
    :nothing => true
    :item(name) => @can_have(name)
    :table(_) => any entry in entries_of(@loot, target) {
      entry.weight > 0 and is_for_level(entry, @level) and @has_left(@target_of(entry))
    }
  }
}

// Whether chance can lead from the target to an item that the player can have. A table that has
// only blanks left can still be chosen, but it has no item.
pub spec fn Situation.has_item(self, target: Target) -> Bool {
  claim if result { @has_left(target) }
  decreases @loot.tables.size - position_of(@loot, target)

  match target {
    :nothing => false
    :item(_) => @has_left(target)
    :table(_) => any entry in entries_of(@loot, target) {
      entry.weight > 0 and is_for_level(entry, @level) and @has_item(@target_of(entry))
    }
  }
}

// Whether an entry that gives this target takes part in the draw.
pub spec fn Situation.may_choose(self, target: Target) -> Bool {
  if @kind is :guaranteed { @has_item(target) } else { @has_left(target) }
}

// An entry's weight for this player, in this kind of draw.
pub spec fn Situation.weight(self, entry: Entry) -> Int {
  if is_for_level(entry, @level) and @may_choose(@target_of(entry)) { entry.weight } else { 0 }
}

// Gaining items never restocks a table.
pub proof fn stays_empty(before: Situation, after: Situation, target: Target) {
  require identical(after.loot, before.loot), after.level == before.level
  require every item: Text {
    if before.owned.has(item) { after.owned.has(item) }
  }

  claim if after.has_item(target) { before.has_item(target) }
  decreases before.loot.tables.size - position_of(before.loot, target)

  prove every entry in entries_of(before.loot, target) {
    if after.has_item(after.target_of(entry)) { before.has_item(before.target_of(entry)) }
  } by {
    stays_empty(before, after, entry.target)
  }
}

// Which items are left doesn't depend on the kind of draw.
pub proof fn has_same_items(situation: Situation, kind: DrawKind, target: Target) {
  spec other = situation.for_draw(kind)
  claim other.has_item(target) == situation.has_item(target)

  // Neither has an item that the other lacks.
  stays_empty(situation, other, target)
  stays_empty(other, situation, target)
}
