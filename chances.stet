// A chance of one, divided among some slots. It can be moved between them, but never made or lost.

import ./fractions { Fraction, add_over, equal_through, multiply_over }

// The proof counts each slot's chance in tickets, out of one total. That total grows far too fast
// to be worked out, so the code keeps a fraction for each slot.
pub spec data Tickets { held: List<Int>, total: Int, first_holder: Int }

pub type Chances { pub readonly slots: List<Fraction>, pub readonly tickets: ProofOnly<Tickets> }
  claim @tickets.total > 0 and @tickets.held.sum() == @tickets.total
  claim agree(@slots, @tickets.held, @tickets.total)

pub spec fn agree(slots: [Fraction], held: [Int], total: Int) -> Bool {
  held.size == slots.size
    and every at in 0..slots.size { slots[at].ratio().equals(held[at], total) }
}

// A value for a ticket in each slot.
pub spec data Worth { of_slots: List<Int> }

pub spec fn Worth.of(self, slot: Int) -> Int { @of_slots.get(slot) else 0 }

pub spec fn Worth.of_all(self, held: [Int]) -> Int {
  last = held.last() else return 0
  @of_all(held[..held.size - 1]) + last * @of(held.size - 1)
}

pub spec fn Worth.of_shares(self, shares: [Share]) -> Int {
  last = shares.last() else return 0
  @of_shares(shares[..shares.size - 1]) + last.weight * @of(last.slot)
}

// Whether the mean worth of a ticket is still what it was at first.
pub spec fn Tickets.keep(self, worth: Worth) -> Bool {
  worth.of_all(@held) == @total * worth.of(@first_holder)
}

// Whether dividing the slot `from` among these shares gains nothing and loses nothing.
pub spec fn Worth.is_even(self, from: Int, shares: [Share]) -> Bool {
  shares.sum(share => Int(share.weight)) * @of(from) == @of_shares(shares)
}

// The part of a chance that goes to one slot.
pub data Share { slot: Size, weight: u32 }

// Begins with all of the chance in the slot `holder`.
pub fn Chances.new(size: Size, holder: Size) -> Chances {
  claim result.slots.size == size
  claim every at, count in result.tickets.held { count == 0 or at == holder }
  claim result.tickets.first_holder == holder and every worth: Worth { result.tickets.keep(worth) }

  var slots = List.filled(size, Fraction(0, 1))
  slots[holder] = Fraction(1, 1)
  spec none_held = range_list(0, size).map(_ => 0)

  Chances {
    slots,
    tickets: proof_only(
      Tickets { held: none_held.with_item_at(holder, 1), total: 1, first_holder: holder }
    ),
  }
}

pub fn Chances.is_empty_at(self, at: Size) -> Bool {
  require at < @slots.size
  claim result == (@tickets.held[at] == 0)

  @slots[at].numerator.is_zero()
}

// Empties the slot `from`, and divides its chance among the shares.
pub fn Chances.pass_on(edit self, from: Size, shares: [Share]) {
  proved require shares.size > 0
    and every share in shares { share.slot > from and share.weight > 0 }
  claim @slots.size == old @slots.size and @tickets.first_holder == old @tickets.first_holder
  claim @tickets.held[from] == 0
  claim every at in 0..@slots.size {
    @tickets.held[at] == 0 or old @tickets.held[at] != 0 or any share in shares { share.slot == at }
  }

  claim every worth: Worth {
    if (old @tickets).keep(worth) and worth.is_even(from, shares) { @tickets.keep(worth) }
  }

  weights = shares.sum(share => Int(share.weight))
  chance = replace(edit @slots[from], Fraction(0, 1))

  // Each ticket is cut into `weights` pieces, so that every share is a whole number of them.
  spec before = @tickets
  spec moved = before.held[from]
  spec total = before.total * weights
  spec kept = before.held.with_item_at(from, 0)
  spec var held = kept.map(count => count * weights)
  prove weights > 0 and total > 0
  prove held.sum() == total - moved * weights
  prove every worth: Worth {
    worth.of_all(held) == weights * (worth.of_all(before.held) - moved * worth.of(from))
  } by {
    worth_with(worth, before.held, from, 0)
    worth_scaled(worth, kept, held, weights)
  }

  spec emptied = held
  for done, share in shares {
    invariant every at in 0..held.size {
      held[at] == 0 or kept[at] != 0 or any each in shares { each.slot == at }
    }

    invariant every worth: Worth {
      worth.of_all(held) == worth.of_all(emptied) + moved * worth.of_shares(shares[..done])
    }

    invariant @slots.size == before.held.size and agree(@slots, held, total)
    invariant held.sum()
      == total - moved * weights + moved * shares[..done].sum(each => Int(each.weight))

    part = Fraction(share.weight, u64(weights))
    portion = chance.times(part)
    sum = @slots[share.slot].plus(portion)
    spec gained = moved * share.weight
    proof multiply_over(chance.ratio(), part.ratio(), moved, before.total, share.weight, weights)
    proof equal_through(portion.ratio(), chance.ratio().times(part.ratio()), gained, total)
    proof add_over(@slots[share.slot].ratio(), portion.ratio(), held[share.slot], gained, total)
    @slots[share.slot] = sum
    spec next = held.with_item_at(share.slot, held[share.slot] + gained)
    prove every worth: Worth {
      worth.of_all(next) == worth.of_all(held) + gained * worth.of(share.slot)
    } by {
      worth_with(worth, held, share.slot, held[share.slot] + gained)
    }

    spec held = next
  }

  @tickets = proof_only(Tickets { ..before, held, total })
}

proof fn worth_with(worth: Worth, held: [Int], at: Int, count: Int) {
  require 0 <= at < held.size
  claim worth.of_all(held.with_item_at(at, count))
    == worth.of_all(held) + (count - held[at]) * worth.of(at)

  if at < held.size - 1 { worth_with(worth, held[..held.size - 1], at, count) }
}

proof fn worth_scaled(worth: Worth, held: [Int], scaled: [Int], factor: Int) {
  require scaled.size == held.size, every at, count in held { scaled[at] == count * factor }
  claim worth.of_all(scaled) == factor * worth.of_all(held)

  if held.size > 0 {
    worth_scaled(worth, held[..held.size - 1], scaled[..held.size - 1], factor)
  }
}

// If every other slot is empty or worthless, one slot has all of the worth.
pub proof fn worth_of_one(worth: Worth, held: [Int], slot: Int) {
  require every at, count in held { at == slot or count == 0 or worth.of(at) == 0 }
  claim worth.of_all(held) == (held.get(slot) else 0) * worth.of(slot)

  if held.size > 0 { worth_of_one(worth, held[..held.size - 1], slot) }
}
