// Works out the exact odds of a draw. It begins with a chance of one, and each table passes its
// chance on to its entries, so the work grows with the number of entries and not of paths.

import ./chances { Chances, Share }
import ./fractions { Fraction, Ratio, add_over }
import ./tables { Loot, Target }
import ./visits { Visit }

// One way for a draw to end. No item means that the player gets nothing.
pub data Outcome { item: Text?, chance: Fraction }

// Adds the outcomes' chances, as it's done on paper.
pub spec fn total_chance(outcomes: [Outcome]) -> Ratio {
  last = outcomes.last() else return Ratio { top: 0, bottom: 1 }
  total_chance(outcomes[..outcomes.size - 1]).plus(last.chance.ratio())
}

// Returns the outcomes that are possible for a draw that has come to `start`. The items are in the
// order in which they were loaded, and getting nothing comes last.
pub fn outcomes_from(visit: Visit, start: Target) -> List<Outcome> {
  claim total_chance(result).equals(1, 1)

  loot = visit.loot
  var chances = Chances.new(slot_of(loot, :nothing) + 1, slot_of(loot, start))
  for at in 0..loot.tables.size {
    invariant every done in 0..at { chances.tickets.held[done] == 0 }

    if not chances.is_empty_at(at) { chances.pass_on(at, shares_of(visit, at)) }
  }

  var outcomes = List<Outcome>()
  spec tickets = chances.tickets
  for at in loot.tables.size..chances.slots.size {
    invariant total_chance(outcomes).equals(tickets.held[..at].sum(), tickets.total)

    if chances.is_empty_at(at) { continue }
    chance = chances.slots[at]
    proof add_over(
      total_chance(outcomes),
      chance.ratio(),
      tickets.held[..at].sum(),
      tickets.held[at],
      tickets.total,
    )
    outcomes.push(Outcome { item: loot.items.get(at - loot.tables.size)?.name, chance })
  }

  outcomes
}

// The list of chances has a slot for each table, then one for each item, and then one for nothing.
fn slot_of(loot: Loot, target: Target) -> Size {
  match target {
    :table(name) => loot.table_positions[name]
    :item(name) => loot.tables.size + loot.item_positions[name]
    :nothing => loot.tables.size + loot.items.size
  }
}

// A table that has no entry for the player gives nothing.
fn shares_of(visit: Visit, at: Size) -> List<Share> {
  require at < visit.loot.tables.size
  claim result.size > 0 and every share in result { share.slot > at and share.weight > 0 }

  var shares = List<Share>()
  for entry in visit.loot.tables[at].entries {
    weight = visit.weight(entry)
    if weight > 0 {
      shares.push(Share { slot: slot_of(visit.loot, entry.target), weight })
    }
  }

  if shares.is_empty() {
    shares.push(Share { slot: slot_of(visit.loot, :nothing), weight: 1 })
  }

  shares
}
