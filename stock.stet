// Works out what each table has left for one player.

import ./draws { DrawKind }
import ./offers { Offer }
import ./pools { Plan, draws_on }
import ./tables { Loot, Target }
import ./spec/situations { Situation }

// What chance could still give a player from a target. An ordinary draw leaves out one that's
// empty. Unless it has items, a guaranteed draw leaves it out, and a guarantee on it waits.
pub type Stock = empty | only_blanks | items

pub fn Stock.suits(self, kind: DrawKind) -> Bool {
  match kind {
    :ordinary => self is not :empty
    :guaranteed => self is :items
  }
}

// Inner tables go first, since an entry's weight depends on the table that it leads to.
pub fn take_stock(loot: Loot, plan: Plan, owned: Set<Text>, edit stock: List<Stock>) {
  proved require plan.is_right(loot) and stock.size == loot.tables.size
  claim is_stock_right(loot, plan, owned, stock, plan.reached)

  for left, at in reverse plan.reached {
    invariant is_stock_right(loot, plan, owned, stock, plan.reached[left..])

    proof draws_on(loot, plan.source, plan.level, at)
    var best = Stock.empty
    spec situation = situation_of(loot, plan, owned)
    for done, entry in loot.tables[at].entries {
      invariant every earlier in loot.tables[at].entries[..done] {
        situation.weight(earlier) == 0 or not situation.has_item(situation.target_of(earlier))
      }

      invariant best is not :items
      invariant (best is :only_blanks)
        == any earlier in loot.tables[at].entries[..done] { situation.weight(earlier) > 0 }

      if entry.weight == 0 or not entry.is_open(plan.level) { continue }
      found = stock_of(Offer.of_entry(entry, loot, owned), loot, stock)
      prove found == true_stock(situation, situation.target_of(entry))
      if found is not :empty { best = found }
      if best is :items { break }
    }

    stock[at] = best
  }
}

pub fn stock_of(offer: Offer, loot: Loot, stock: [Stock]) -> Stock {
  match offer {
    :nothing => :only_blanks
    :item(_) => :items
    :used_up(_) => :empty
    :table(name) => stock[loot.table_positions[name]]
  }
}

// The rest is for claims.

pub spec fn situation_of(loot: Loot, plan: Plan, owned: Set<Text>) -> Situation {
  Situation { loot, level: plan.level, owned: owned.keys() }
}

spec fn true_stock(situation: Situation, target: Target) -> Stock {
  if situation.has_item(target) { return :items }
  if situation.has_left(target) { :only_blanks } else { :empty }
}

pub spec fn is_stock_right(
  loot: Loot,
  plan: Plan,
  owned: Set<Text>,
  stock: [Stock],
  tables: [Size],
) -> Bool {
  stock.size == loot.tables.size and every at in tables {
    at < loot.tables.size
      and stock[at] == true_stock(situation_of(loot, plan, owned), :table(loot.tables[at].name))
  }
}
