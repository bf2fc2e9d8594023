type Denominator = u16 where it > 0

fn lowest(numerator: Int, denominator: Int) -> Text {
  common = numerator.gcd(denominator)
  "{numerator / common}/{denominator / common}"
}

test "sums and products are exact, and in lowest terms" (
  a: u16,
  b: Denominator,
  c: u16,
  d: Denominator,
) {
  (left, right) = (Fraction(a, b), Fraction(c, d))
  expect "{left}" == lowest(a, b)
  expect "{left.plus(right)}" == lowest(Int(a) * d + Int(c) * b, Int(b) * d)
  expect "{left.times(right)}" == lowest(Int(a) * c, Int(b) * d)
}

test "a fraction can outgrow 64 bits" {
  tiny = Fraction(1, 10_000_000_000_000_000_000)
  expect "{tiny.times(tiny)}" == "1/1" + "0".repeat(38)
  expect "{tiny.times(tiny).plus(Fraction(1, 2))}" == "5" + "0".repeat(36) + "1/1" + "0".repeat(38)
}
