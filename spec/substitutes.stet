// Shows, for claims, that substitutes leave the other items' chances alone. No weight changes when
// the player gains the item, so the same tickets still lead to each of those.

import ../tables { Entry, Loot, Target }
import ./lottery { prize }
import ./situations { Situation, entries_of, position_of }
import ./ways { all_ways, tickets_at, ways_to }

pub spec fn always_has_substitute(loot: Loot, item: Text) -> Bool {
  every each in loot.tables {
    every entry in each.entries { entry.target != :item(item) or entry.substitute is not none }
  }
}

// Whether `other` is neither the item nor any entry's substitute for it.
pub spec fn is_bystander(loot: Loot, item: Text, other: Text) -> Bool {
  other != item and every each in loot.tables {
    every entry in each.entries { entry.target != :item(item) or entry.substitute != other }
  }
}

// Whether these are two ordinary draws that differ only in that the player has gained the item.
pub spec fn gains(before: Situation, item: Text, after: Situation) -> Bool {
  identical(after.loot, before.loot)
    and after.level == before.level
    and before.kind is :ordinary
    and after.kind is :ordinary
    and every name: Text {
      after.owned.has(name) == (before.owned.has(name) or name == item)
    }
}

proof fn keeps_weights(before: Situation, item: Text, after: Situation, target: Target) {
  require gains(before, item, after), always_has_substitute(before.loot, item)
  claim every entry in entries_of(before.loot, target) {
    after.weight(entry) == before.weight(entry)
  }

  claim if target is :table(_) { after.has_left(target) == before.has_left(target) }
  decreases before.loot.tables.size - position_of(before.loot, target)

  prove every entry in entries_of(before.loot, target) {
    after.has_left(after.target_of(entry)) == before.has_left(before.target_of(entry))
  } by {
    keeps_weights(before, item, after, entry.target)
  }
}

// Whether two targets are the same, or else neither can lead to `other`.
pub spec fn are_alike(other: Text, a: Target, b: Target) -> Bool {
  a == b or (a is not :table(_) and b is not :table(_) and a != :item(other) and b != :item(other))
}

proof fn keeps_prize(
  before: Situation,
  after: Situation,
  other: Text,
  entries: [Entry],
  ticket: Int,
) {
  require every entry in entries {
    after.weight(entry) == before.weight(entry)
      and are_alike(other, before.target_of(entry), after.target_of(entry))
  }

  claim are_alike(other, prize(before, entries, ticket), prize(after, entries, ticket))

  if entries.size > 0 {
    keeps_prize(before, after, other, entries[..entries.size - 1], ticket)
  }
}

// There are as many ways as before, and as many of them lead to `other`.
pub proof fn keeps_ways(
  before: Situation,
  item: Text,
  after: Situation,
  other: Text,
  was: Target,
  now: Target,
  from: Int,
) {
  require gains(before, item, after), always_has_substitute(before.loot, item)
  require is_bystander(before.loot, item, other), are_alike(other, was, now), from >= 0
  claim all_ways(after, from) == all_ways(before, from)
  claim ways_to(after, other, now, from) == ways_to(before, other, was, from)
  decreases before.loot.tables.size - from

  if before.loot.tables.get(from) is some(table) {
    entries = table.entries
    keeps_weights(before, item, after, :table(table.name))
    prove tickets_at(after, from) == tickets_at(before, from)
    keeps_ways(before, item, after, other, was, now, from + 1)
    if position_of(before.loot, was) == from {
      prove every ticket in range_list(0, tickets_at(before, from)) {
        ways_to(after, other, prize(after, entries, ticket), from + 1)
          == ways_to(before, other, prize(before, entries, ticket), from + 1)
      } by {
        keeps_prize(before, after, other, entries, ticket)
        keeps_ways(
          before,
          item,
          after,
          other,
          prize(before, entries, ticket),
          prize(after, entries, ticket),
          from + 1,
        )
      }
    }
  }
}
