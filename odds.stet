// Works out the exact odds of a draw. It begins with a chance of one, and each table passes its
// chance on to its entries, so the work grows with the number of entries and not of paths.

import ./chances { Chances, Share, Tickets, Worth, worth_of_one }
import ./draws { DrawKind }
import ./fractions { Fraction, Ratio, add_over, equal_through }
import ./offers { Offer }
import ./pools { draws_on }
import ./tables { Loot, Target }
import ./visits { Visit }
import ./spec/drops { ending }
import ./spec/lottery { total_weight }
import ./spec/situations { Situation, has_same_items }
import ./spec/ways { all_ways, is_mean, is_settled, never_gives_nothing, ways_to, weighted_ways }

// One way for a draw to end. No item means that the player gets nothing.
pub data Outcome { item: Text?, chance: Fraction }

// Adds the outcomes' chances, as it's done on paper.
pub spec fn total_chance(outcomes: [Outcome]) -> Ratio {
  last = outcomes.last() else return Ratio { top: 0, bottom: 1 }
  total_chance(outcomes[..outcomes.size - 1]).plus(last.chance.ratio())
}

pub spec fn Outcome.is_exact(self, situation: Situation, start: Target) -> Bool {
  ways = ways_to(situation, @item, start, 0)
  ways != 0 and @chance.ratio().equals(ways, all_ways(situation, 0))
}

// Whether these are just the outcomes that are possible from `start`, each with its true chance.
pub spec fn are_exact(outcomes: [Outcome], situation: Situation, start: Target) -> Bool {
  are_right = every outcome in outcomes { outcome.is_exact(situation, start) }
  are_right and every item: Text? {
    ways_to(situation, item, start, 0) == 0 or any outcome in outcomes { outcome.item == item }
  }
}

// Returns the outcomes that are possible for a draw that has come to `start`. The items are in the
// order in which they were loaded, and getting nothing comes last.
pub fn outcomes_from(visit: Visit, start: Target, kind: DrawKind) -> List<Outcome> {
  proved require visit.reaches(start)
  claim total_chance(result).equals(1, 1)
  claim are_exact(result, visit.situation().for_draw(kind), start)
  claim if kind is :guaranteed and visit.situation().has_item(start) {
    every outcome in result { outcome.item is not none }
  }

  chances = settle(visit, start, kind)
  loot = visit.loot
  var outcomes = List<Outcome>()
  spec tickets = chances.tickets
  spec situation = visit.situation().for_draw(kind)
  for at in loot.tables.size..chances.slots.size {
    invariant total_chance(outcomes).equals(tickets.held[..at].sum(), tickets.total)
    invariant every outcome in outcomes { outcome.is_exact(situation, start) }
    invariant every done in loot.tables.size..at {
      tickets.held[done] == 0
        or any outcome in outcomes { ending(outcome.item) == target_in(loot, done) }
    }

    if chances.is_empty_at(at) { continue }
    chance = chances.slots[at]
    proof add_over(
      total_chance(outcomes),
      chance.ratio(),
      tickets.held[..at].sum(),
      tickets.held[at],
      tickets.total,
    )
    outcome = Outcome { item: loot.items.get(at - loot.tables.size)?.name, chance }
    prove ending(outcome.item) == target_in(loot, at)
    proof reads_off(situation, start, tickets, outcome.item)
    prove slot_for(loot, ending(outcome.item)) == at
    proof equal_through(
      chance.ratio(),
      Ratio { top: tickets.held[at], bottom: tickets.total },
      ways_to(situation, outcome.item, start, 0),
      all_ways(situation, 0),
    )
    prove outcome.is_exact(situation, start)
    outcomes.push(outcome)
  }

  prove every item: Text? {
    ways_to(situation, item, start, 0) == 0 or any outcome in outcomes { outcome.item == item }
  } by {
    reads_off(situation, start, tickets, item)
  }

  proof has_same_items(visit.situation(), kind, start)
  proof never_gives_nothing(situation, start)
  outcomes
}

// Has each table pass its chance on, until only the items and nothing have any.
fn settle(visit: Visit, start: Target, kind: DrawKind) -> Chances {
  proved require visit.reaches(start)
  claim is_final(visit.situation().for_draw(kind), start, result.tickets)

  loot = visit.loot
  spec situation = visit.situation().for_draw(kind)
  var chances = Chances.new(slot_of(loot, :nothing) + 1, slot_of(loot, visit.offer_of(start)))
  for at in 0..loot.tables.size {
    invariant chances.slots.size == slot_count(loot)
      and chances.tickets.first_holder == slot_for(loot, start)
    invariant every done in 0..at { chances.tickets.held[done] == 0 }
    invariant every slot in 0..loot.tables.size {
      chances.tickets.held[slot] == 0 or visit.reaches_table(slot)
    }

    invariant every item: Text? { chances.tickets.keep(worth_for(situation, item)) }

    if not chances.is_empty_at(at) { chances.pass_on(at, shares_of(visit, at, kind)) }
  }

  chances
}

// The list of chances has a slot for each table, then one for each item, and then one for nothing.
fn slot_of(loot: Loot, offer: Offer) -> Size {
  claim result == slot_for(loot, offer.target()) and result < slot_count(loot)
  claim target_in(loot, result) == offer.target()

  match offer {
    :table(name) => loot.table_positions[name]
    :item(name) | :used_up(name) => loot.tables.size + loot.item_positions[name]
    :nothing => loot.tables.size + loot.items.size
  }
}

// A table that has no entry for the player gives nothing.
fn shares_of(visit: Visit, at: Size, kind: DrawKind) -> List<Share> {
  require at < visit.loot.tables.size
  proved require visit.reaches_table(at)
  spec situation = visit.situation().for_draw(kind)
  claim result.size > 0 and every share in result { share.slot > at and share.weight > 0 }
  claim every share in result { visit.reaches(target_in(visit.loot, share.slot)) }
  claim every item: Text? { worth_for(situation, item).is_even(at, result) }

  spec entries = visit.loot.tables[at].entries
  proof draws_on(visit.loot, visit.plan.source, visit.plan.level, at)
  var shares = List<Share>()
  for done, entry in visit.loot.tables[at].entries {
    invariant every share in shares {
      share.slot > at and share.weight > 0 and visit.reaches(target_in(visit.loot, share.slot))
    }

    invariant shares.sum(share => Int(share.weight)) == total_weight(situation, entries[..done])
    invariant every item: Text? {
      worth_for(situation, item).of_shares(shares)
        == weighted_ways(situation, item, entries[..done], 0)
    }

    choice = visit.choice(entry, kind)
    prove situation.weight(entry) == if choice is none { 0 } else { entry.weight }
    if choice is some(offer) {
      shares.push(Share { slot: slot_of(visit.loot, offer), weight: entry.weight })
    }
  }

  spec table = target_in(visit.loot, at)
  prove every item: Text? {
    worth = worth_for(situation, item)
    worth.is_even(at, shares)
      and if total_weight(situation, entries) == 0 {
        worth.of(at) == ways_to(situation, item, :nothing, 0)
      }
  } by {
    is_mean(situation, item, table, 0)
  }

  if shares.is_empty() {
    shares.push(Share { slot: slot_of(visit.loot, :nothing), weight: 1 })
  }

  shares
}

spec fn slot_count(loot: Loot) -> Int { loot.tables.size + loot.items.size + 1 }

spec fn target_in(loot: Loot, slot: Int) -> Target {
  if loot.tables.get(slot) is some(table) { return :table(table.name) }
  if loot.items.get(slot - loot.tables.size) is some(item) { :item(item.name) } else { :nothing }
}

// It's -1 for a name that wasn't loaded.
spec fn slot_for(loot: Loot, target: Target) -> Int {
  match target {
    :table(name) => if loot.table_positions.get(name) is some(at) { at } else { -1 }
    :item(name) => if loot.item_positions.get(name) is some(at) {
      loot.tables.size + at
    } else {
      -1
    }
    :nothing => loot.tables.size + loot.items.size
  }
}

// The proof values each slot by its ways to lead to one outcome. Passing a table's chance on to its
// entries doesn't change the mean of that, and in the end only the outcome's own slot adds to it.
spec fn worth_for(situation: Situation, item: Text?) -> Worth {
  opaque

  claim every slot in 0..slot_count(situation.loot) {
    result.of(slot) == ways_to(situation, item, target_in(situation.loot, slot), 0)
  }

  slots = range_list(0, slot_count(situation.loot))
  Worth {
    of_slots: slots.map(slot => ways_to(situation, item, target_in(situation.loot, slot), 0)),
  }
}

spec fn is_final(situation: Situation, start: Target, tickets: Tickets) -> Bool {
  are_tables_empty = tickets.held.size == slot_count(situation.loot)
    and every at in 0..situation.loot.tables.size { tickets.held[at] == 0 }
  began_at_start = 0 <= tickets.first_holder < tickets.held.size
    and target_in(situation.loot, tickets.first_holder) == start
  began_at_start
    and are_tables_empty
    and every item: Text? { tickets.keep(worth_for(situation, item)) }
}

// In the end, an outcome's share of the tickets is its share of the ways.
proof fn reads_off(situation: Situation, start: Target, tickets: Tickets, item: Text?) {
  require is_final(situation, start, tickets)

  spec slot = slot_for(situation.loot, ending(item))
  claim (tickets.held.get(slot) else 0) * all_ways(situation, 0)
    == ways_to(situation, item, start, 0) * tickets.total

  worth = worth_for(situation, item)
  prove every at in situation.loot.tables.size..tickets.held.size {
    worth.of(at) == if at == slot { all_ways(situation, 0) } else { 0 }
  } by {
    is_settled(situation, item, target_in(situation.loot, at), 0)
  }

  worth_of_one(worth, tickets.held, slot)
}
