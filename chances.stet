// A chance of one, divided among some slots. It can be moved between them, but never made or lost.

import ./fractions { Fraction, add_over, equal_through, multiply_over }

// The proof counts each slot's chance in tickets, out of one total. That total grows far too fast
// to be worked out, so the code keeps a fraction for each slot.
pub spec data Tickets { held: List<Int>, total: Int }

pub type Chances { pub readonly slots: List<Fraction>, pub readonly tickets: ProofOnly<Tickets> }
  claim @tickets.total > 0 and @tickets.held.sum() == @tickets.total
  claim agree(@slots, @tickets.held, @tickets.total)

pub spec fn agree(slots: [Fraction], held: [Int], total: Int) -> Bool {
  held.size == slots.size
    and every at in 0..slots.size { slots[at].ratio().equals(held[at], total) }
}

// The part of a chance that goes to one slot.
pub data Share { slot: Size, weight: u32 }

// Begins with all of the chance in the slot `holder`.
pub fn Chances.new(size: Size, holder: Size) -> Chances {
  claim result.slots.size == size

  var slots = List.filled(size, Fraction(0, 1))
  slots[holder] = Fraction(1, 1)
  spec none_held = range_list(0, size).map(_ => 0)
  Chances {
    slots,
    tickets: proof_only(Tickets { held: none_held.with_item_at(holder, 1), total: 1 }),
  }
}

pub fn Chances.is_empty_at(self, at: Size) -> Bool {
  require at < @slots.size
  claim result == (@tickets.held[at] == 0)

  @slots[at].numerator.is_zero()
}

// Empties the slot `from`, and divides its chance among the shares.
pub fn Chances.pass_on(edit self, from: Size, shares: [Share]) {
  proved require shares.size > 0
    and every share in shares { share.slot > from and share.weight > 0 }
  claim @slots.size == old @slots.size
  claim @tickets.held[from] == 0
  claim every at in 0..from {
    if old @tickets.held[at] == 0 { @tickets.held[at] == 0 }
  }

  weights = shares.sum(share => Int(share.weight))
  chance = replace(edit @slots[from], Fraction(0, 1))

  // Each ticket is cut into `weights` pieces, so that every share is a whole number of them.
  spec before = @tickets
  spec moved = before.held[from]
  spec total = before.total * weights
  spec kept = before.held.with_item_at(from, 0)
  spec var held = kept.map(count => count * weights)
  prove weights > 0 and total > 0
  prove held.sum() == total - moved * weights
  for done, share in shares {
    invariant @slots.size == before.held.size and agree(@slots, held, total)
    invariant held.sum()
      == total - moved * weights + moved * shares[..done].sum(each => Int(each.weight))

    part = Fraction(share.weight, u64(weights))
    portion = chance.times(part)
    sum = @slots[share.slot].plus(portion)
    spec gained = moved * share.weight
    proof multiply_over(chance.ratio(), part.ratio(), moved, before.total, share.weight, weights)
    proof equal_through(portion.ratio(), chance.ratio().times(part.ratio()), gained, total)
    proof add_over(@slots[share.slot].ratio(), portion.ratio(), held[share.slot], gained, total)
    @slots[share.slot] = sum
    spec held = held.with_item_at(share.slot, held[share.slot] + gained)
  }

  @tickets = proof_only(Tickets { held, total })
}
