// Says, for claims, how chance decides a draw. In each table that the draw comes to, an entry holds
// as many tickets as its weight, and the generator picks one ticket.

import random

import ../tables { Entry, Target }
import ./situations { Situation, entries_of, position_of }

pub spec fn total_weight(situation: Situation, entries: [Entry]) -> Int {
  claim result >= 0

  entries.sum(entry => situation.weight(entry))
}

// What the entry that holds a ticket gives. They're numbered in order from 0, and one that no entry
// holds gives nothing.
pub spec fn prize(situation: Situation, entries: [Entry], ticket: Int) -> Target {
  claim result is :nothing or any entry in entries { situation.target_of(entry) == result }

  last = entries.last() else return :nothing
  earlier = entries[..entries.size - 1]
  is_held = 0 <= ticket - total_weight(situation, earlier) < situation.weight(last)
  if is_held { situation.target_of(last) } else { prize(situation, earlier, ticket) }
}

// A ticket, and the generator that's left for the next table.
pub data Pick { ticket: Int, rng: random.Rng }

// A claim can't call `below` itself, since that edits the generator.
pub fn pick(rng: random.Rng, tickets: Int) -> Pick {
  require tickets >= 1
  claim never panics
  claim terminates

  var after = rng
  ticket = after.below(tickets)
  Pick { ticket, rng: after }
}

// What a draw that has come to `target` gives. It panics if a table's tickets don't fit in an Int,
// which takes 2^31 entries, so what this says of such a table doesn't matter.
pub spec fn drawn(situation: Situation, target: Target, rng: random.Rng) -> Text? {
  decreases situation.loot.tables.size - position_of(situation.loot, target)

  if target is :item(name) { return name }
  entries = entries_of(situation.loot, target)
  tickets = total_weight(situation, entries)
  if not 1 <= tickets <= Int.max_value() { return none }
  picked = pick(rng, tickets)
  drawn(situation, prize(situation, entries, picked.ticket), picked.rng)
}

// The generator that such a draw leaves for the next one.
pub spec fn left_after(situation: Situation, target: Target, rng: random.Rng) -> random.Rng {
  decreases situation.loot.tables.size - position_of(situation.loot, target)

  entries = entries_of(situation.loot, target)
  tickets = total_weight(situation, entries)
  if not 1 <= tickets <= Int.max_value() { return rng }
  picked = pick(rng, tickets)
  left_after(situation, prize(situation, entries, picked.ticket), picked.rng)
}

pub proof fn holds_ticket(situation: Situation, entries: [Entry], at: Int, ticket: Int) {
  require 0 <= at < entries.size
  require 0 <= ticket - total_weight(situation, entries[..at]) < situation.weight(entries[at])
  claim prize(situation, entries, ticket) == situation.target_of(entries[at])
  claim ticket < total_weight(situation, entries)

  if at < entries.size - 1 {
    holds_ticket(situation, entries[..entries.size - 1], at, ticket)
  }
}
