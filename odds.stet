// Works out the exact odds of a draw. It begins with a chance of one, and each table passes its
// chance on to its entries, so the work grows with the number of entries and not of paths.

import ./fractions { Fraction }
import ./tables { Loot, Target }
import ./visits { Visit }

// One way for a draw to end. No item means that the player gets nothing.
pub data Outcome { item: Text?, chance: Fraction }

// Returns the outcomes that are possible for a draw that has come to `start`. The items are in the
// order in which they were loaded, and getting nothing comes last.
pub fn outcomes_from(visit: Visit, start: Target) -> List<Outcome> {
  loot = visit.loot
  var chances = List.filled(slot_of(loot, :nothing) + 1, Fraction(0, 1))
  chances[slot_of(loot, start)] = Fraction(1, 1)
  for at in visit.routes.reached {
    if not chances[at].numerator.is_zero() { pass_on(edit chances, at, shares_of(visit, at)) }
  }

  var outcomes = List<Outcome>()
  for at, chance in chances[loot.tables.size..] {
    if chance.numerator.is_zero() { continue }
    outcomes.push(Outcome { item: loot.items.get(at)?.name, chance })
  }

  outcomes
}

// The list of chances has a slot for each table, then one for each item, and then one for nothing.
fn slot_of(loot: Loot, target: Target) -> Size {
  match target {
    :table(name) => loot.table_positions[name]
    :item(name) => loot.tables.size + loot.item_positions[name]
    :nothing => loot.tables.size + loot.items.size
  }
}

// The part of a table's chance that goes to one slot.
type Share { slot: Size, weight: u32 }

// A table that has no entry for the player gives nothing.
fn shares_of(visit: Visit, at: Size) -> List<Share> {
  var shares = List<Share>()
  for entry in visit.loot.tables[at].entries {
    weight = visit.weight(entry)
    if weight > 0 {
      shares.push(Share { slot: slot_of(visit.loot, entry.target), weight })
    }
  }

  if shares.is_empty() {
    shares.push(Share { slot: slot_of(visit.loot, :nothing), weight: 1 })
  }

  shares
}

// Empties the slot `from`, and divides its chance among the shares.
fn pass_on(edit chances: List<Fraction>, from: Size, shares: [Share]) {
  total = shares.sum(share => Int(share.weight))
  chance = replace(edit chances[from], Fraction(0, 1))
  for share in shares {
    portion = chance.times(Fraction(share.weight, u64(total)))
    chances[share.slot] = chances[share.slot].plus(portion)
  }
}
