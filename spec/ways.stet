// Says, for claims, what an outcome's chance is. A draw comes to a table once at most, so suppose
// that a ticket is picked for every table in advance. Each way of doing that is equally likely, and
// the chance of an outcome is the share of those ways that lead to it.

import random

import ../tables { Entry, Target }
import ./drops { ending }
import ./lottery { drawn, pick, prize, total_weight }
import ./situations { Situation, entries_of, position_of }

// A table that has nothing for the player is given one ticket, which no entry holds.
pub spec fn tickets_at(situation: Situation, at: Int) -> Int {
  claim result >= 1

  table = situation.loot.tables.get(at) else return 1
  max(total_weight(situation, table.entries), 1)
}

// The ways to pick a ticket for each table, from the position `from` on.
pub spec fn all_ways(situation: Situation, from: Int) -> Int {
  claim result >= 1
  decreases situation.loot.tables.size - from

  if from >= situation.loot.tables.size { return 1 }
  tickets_at(situation, from) * all_ways(situation, from + 1)
}

// How many of those lead from `target` to `item`, or for none, to getting nothing.
pub spec fn ways_to(situation: Situation, item: Text?, target: Target, from: Int) -> Int {
  claim result >= 0
  decreases situation.loot.tables.size - from

  if from >= situation.loot.tables.size {
    return if target == ending(item) { 1 } else { 0 }
  }

  tickets = tickets_at(situation, from)
  if position_of(situation.loot, target) != from {
    return tickets * ways_to(situation, item, target, from + 1)
  }

  entries = entries_of(situation.loot, target)
  range_list(0, tickets)
    .sum(ticket => ways_to(situation, item, prize(situation, entries, ticket), from + 1))
}

// The same for what each entry gives, times the entry's weight.
pub spec fn weighted_ways(situation: Situation, item: Text?, entries: [Entry], from: Int) -> Int {
  claim result >= 0
  claim result == 0 or any entry in entries {
    situation.weight(entry) > 0 and ways_to(situation, item, situation.target_of(entry), from) > 0
  }

  last = entries.last() else return 0
  weighted_ways(situation, item, entries[..entries.size - 1], from)
    + situation.weight(last) * ways_to(situation, item, situation.target_of(last), from)
}

// A draw that has come to an item or to nothing is certain to give that.
pub proof fn is_settled(situation: Situation, item: Text?, target: Target, from: Int) {
  require target is not :table(_)
  claim ways_to(situation, item, target, from)
    == if target == ending(item) { all_ways(situation, from) } else { 0 }
  decreases situation.loot.tables.size - from

  if from < situation.loot.tables.size { is_settled(situation, item, target, from + 1) }
}

// A table's chance of an outcome is the mean of its entries' chances, by weight, as it's worked out
// on paper. If it has no weight, it gives nothing.
pub proof fn is_mean(situation: Situation, item: Text?, table: Target, from: Int) {
  require 0 <= from <= position_of(situation.loot, table) < situation.loot.tables.size

  spec entries = entries_of(situation.loot, table)
  spec total = total_weight(situation, entries)
  claim total * ways_to(situation, item, table, from)
    == weighted_ways(situation, item, entries, from)
  claim if total == 0 {
    ways_to(situation, item, table, from) == ways_to(situation, item, :nothing, from)
  }

  decreases situation.loot.tables.size - from

  skips_table(situation, item, entries, from)
  if from < position_of(situation.loot, table) {
    is_mean(situation, item, table, from + 1)
  } else {
    counts_tickets(situation, item, entries, from + 1)
    prove if total == 0 { prize(situation, entries, 0) is :nothing }
  }
}

// An item that a draw gives has some way that leads to it.
pub proof fn was_possible(
  situation: Situation,
  item: Text?,
  target: Target,
  rng: random.Rng,
  from: Int,
) {
  require item is not none, drawn(situation, target, rng) == item
  require 0 <= from <= position_of(situation.loot, target)
  claim ways_to(situation, item, target, from) > 0
  decreases situation.loot.tables.size - from

  if from < position_of(situation.loot, target) {
    was_possible(situation, item, target, rng, from + 1)
  } else if from < situation.loot.tables.size {
    entries = entries_of(situation.loot, target)
    picked = pick(rng, total_weight(situation, entries))
    was_possible(situation, item, prize(situation, entries, picked.ticket), picked.rng, from + 1)
    sum_without(
      range_list(0, tickets_at(situation, from)),
      picked.ticket,
      ticket => ways_to(situation, item, prize(situation, entries, ticket), from + 1),
    )
  }
}

// In a guaranteed draw, no way leads from a target that has an item to getting nothing.
pub proof fn never_gives_nothing(situation: Situation, target: Target) {
  claim if situation.kind is :guaranteed and situation.has_item(target) {
    ways_to(situation, none, target, 0) == 0
  }

  decreases situation.loot.tables.size - position_of(situation.loot, target)

  if target is :item(_) {
    is_settled(situation, none, target, 0)
  } else if situation.kind is :guaranteed and situation.has_item(target) {
    entries = entries_of(situation.loot, target)
    prove every entry in entries {
      situation.weight(entry) == 0 or ways_to(situation, none, situation.target_of(entry), 0) == 0
    } by {
      never_gives_nothing(situation, situation.target_of(entry))
    }

    is_mean(situation, none, target, 0)
  }
}

// Entries that all lead past the table at `from` take no notice of its ticket.
proof fn skips_table(situation: Situation, item: Text?, entries: [Entry], from: Int) {
  require from < situation.loot.tables.size
  require every entry in entries { position_of(situation.loot, entry.target) > from }
  claim weighted_ways(situation, item, entries, from)
    == tickets_at(situation, from) * weighted_ways(situation, item, entries, from + 1)

  if entries.size > 0 {
    skips_table(situation, item, entries[..entries.size - 1], from)
  }
}

// Each entry is the prize of as many tickets as its weight.
proof fn counts_tickets(situation: Situation, item: Text?, entries: [Entry], from: Int) {
  spec total = total_weight(situation, entries)
  claim range_list(0, total)
      .sum(ticket => ways_to(situation, item, prize(situation, entries, ticket), from))
    == weighted_ways(situation, item, entries, from)

  if entries.last() is some(last) {
    earlier = entries[..entries.size - 1]
    held = total_weight(situation, earlier)
    each = ways_to(situation, item, situation.target_of(last), from)
    counts_tickets(situation, item, earlier, from)
    sum_same(
      range_list(0, held),
      ticket => ways_to(situation, item, prize(situation, entries, ticket), from),
      ticket => ways_to(situation, item, prize(situation, earlier, ticket), from),
    )
    sum_bounds(
      range_list(held, total),
      ticket => ways_to(situation, item, prize(situation, entries, ticket), from),
      each,
      each,
    )
  }
}
