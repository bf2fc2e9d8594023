// Exact fractions. A few nested tables are enough for a denominator to outgrow 64 bits.

import big { Nat }

// A fraction that isn't negative. Those that this module makes are in lowest terms.
pub data Fraction { numerator: Nat, denominator: Nat } where not denominator.is_zero()

Fraction is Shown {
  fn text(self) -> Text { "{@numerator}/{@denominator}" }
}

// A fraction for proofs, whose parts have no limit and are never canceled.
pub spec data Ratio { top: Int, bottom: Int }

pub spec fn Fraction.ratio(self) -> Ratio {
  Ratio { top: @numerator.value(), bottom: @denominator.value() }
}

pub spec fn Ratio.equals(self, top: Int, bottom: Int) -> Bool {
  @bottom > 0 and bottom > 0 and @top * bottom == top * @bottom
}

pub spec fn Ratio.times(self, other: Ratio) -> Ratio {
  Ratio { top: @top * other.top, bottom: @bottom * other.bottom }
}

pub spec fn Ratio.plus(self, other: Ratio) -> Ratio {
  Ratio { top: @top * other.bottom + other.top * @bottom, bottom: @bottom * other.bottom }
}

pub fn Fraction.new(numerator: u64, denominator: u64) -> Fraction {
  require denominator > 0
  claim result.ratio().equals(numerator, denominator)

  lowest = cancel(Nat.from_u64(numerator), Nat.from_u64(denominator))
  Fraction { numerator: lowest.top, denominator: lowest.bottom }
}

// `plus` and `times` cancel before they multiply (Knuth, section 4.5.1). That keeps them fast when
// one fraction is huge, as the chance of a common item can be.
pub fn Fraction.plus(self, other: Fraction) -> Fraction {
  spec exact = @ratio().plus(other.ratio())
  claim result.ratio().equals(exact.top, exact.bottom)

  denominators = cancel(@denominator, other.denominator)
  sum = @numerator.mul(denominators.bottom).add(other.numerator.mul(denominators.top))
  lowest = cancel(sum, denominators.common)
  denominator = denominators.top.mul(denominators.bottom).mul(lowest.bottom)
  Fraction { numerator: lowest.top, denominator }
}

pub fn Fraction.times(self, other: Fraction) -> Fraction {
  spec exact = @ratio().times(other.ratio())
  claim result.ratio().equals(exact.top, exact.bottom)

  left = cancel(@numerator, other.denominator)
  right = cancel(other.numerator, @denominator)
  Fraction { numerator: left.top.mul(right.top), denominator: left.bottom.mul(right.bottom) }
}

// Two numbers, each divided by their greatest common divisor.
type Canceled { top: Nat, bottom: Nat, common: Nat }

fn cancel(top: Nat, bottom: Nat) -> Canceled {
  claim top.value() == result.top.value() * result.common.value()
  claim bottom.value() == result.bottom.value() * result.common.value()

  common = top.gcd(bottom)
  Canceled { top: divide_exactly(top, common), bottom: divide_exactly(bottom, common), common }
}

fn divide_exactly(number: Nat, divisor: Nat) -> Nat {
  claim number.value() == result.value() * divisor.value()

  division = number.div_rem(divisor) else panic("a denominator is never zero")
  if not division.remainder.is_zero() { panic("a common divisor leaves no remainder") }
  division.quotient
}

// Two fractions over one denominator add as their numerators do.
pub proof fn add_over(a: Ratio, b: Ratio, a_top: Int, b_top: Int, bottom: Int) {
  require a.equals(a_top, bottom), b.equals(b_top, bottom)
  claim a.plus(b).equals(a_top + b_top, bottom)
}

pub proof fn multiply_over(
  a: Ratio,
  b: Ratio,
  a_top: Int,
  a_bottom: Int,
  b_top: Int,
  b_bottom: Int,
) {
  require a.equals(a_top, a_bottom), b.equals(b_top, b_bottom)
  claim a.times(b).equals(a_top * b_top, a_bottom * b_bottom)
}

pub proof fn equal_through(a: Ratio, b: Ratio, top: Int, bottom: Int) {
  require a.equals(b.top, b.bottom), b.equals(top, bottom)
  claim a.equals(top, bottom)
}
