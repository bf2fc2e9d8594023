// Exact fractions. A few nested tables are enough for a denominator to outgrow 64 bits.

import big { Nat }

// A fraction that isn't negative. Those that this module makes are in lowest terms.
pub data Fraction { numerator: Nat, denominator: Nat } where not denominator.is_zero()

Fraction is Shown {
  fn text(self) -> Text { "{@numerator}/{@denominator}" }
}

pub fn Fraction.new(numerator: u64, denominator: u64) -> Fraction {
  require denominator > 0

  lowest = cancel(Nat.from_u64(numerator), Nat.from_u64(denominator))
  Fraction { numerator: lowest.top, denominator: lowest.bottom }
}

// `plus` and `times` cancel before they multiply (Knuth, section 4.5.1). That keeps them fast when
// one fraction is huge, as the chance of a common item can be.
pub fn Fraction.plus(self, other: Fraction) -> Fraction {
  denominators = cancel(@denominator, other.denominator)
  sum = @numerator.mul(denominators.bottom).add(other.numerator.mul(denominators.top))
  lowest = cancel(sum, denominators.common)
  denominator = denominators.top.mul(denominators.bottom).mul(lowest.bottom)
  Fraction { numerator: lowest.top, denominator }
}

pub fn Fraction.times(self, other: Fraction) -> Fraction {
  left = cancel(@numerator, other.denominator)
  right = cancel(other.numerator, @denominator)
  Fraction { numerator: left.top.mul(right.top), denominator: left.bottom.mul(right.bottom) }
}

// Two numbers, each divided by their greatest common divisor.
type Canceled { top: Nat, bottom: Nat, common: Nat }

fn cancel(top: Nat, bottom: Nat) -> Canceled {
  common = top.gcd(bottom)
  Canceled { top: divide_exactly(top, common), bottom: divide_exactly(bottom, common), common }
}

fn divide_exactly(number: Nat, divisor: Nat) -> Nat {
  division = number.div_rem(divisor) else panic("a denominator is never zero")
  if not division.remainder.is_zero() { panic("a common divisor leaves no remainder") }
  division.quotient
}
