type Divisor = i16 where it != 0

fn fraction(top: Int, bottom: Int) -> Ratio {
  Ratio.of(top).times(Ratio.of(bottom).inverse() else panic("a test divided by zero"))
}

test "sums and products are the ones from school" (a: i16, b: Divisor, c: i16, d: Divisor) {
  expect fraction(a, b).plus(fraction(c, d)) == fraction(Int(a) * d + Int(c) * b, Int(b) * d)
  expect fraction(a, b).times(fraction(c, d)) == fraction(Int(a) * c, Int(b) * d)
  expect fraction(a, b).plus(fraction(a, b).negated()) == Ratio.of(0)
}

test "a fraction becomes the nearest double" (a: i16, b: Divisor) {
  expect fraction(a, b).to_float() == F64(a) / F64(b)
}

test "decimals are exact" {
  tenth = Ratio.from_decimal(Nat.from_u64(1), -1) else panic("it's small")
  expect tenth.plus(tenth).plus(tenth) == fraction(3, 10)
  expect Ratio.from_decimal(Nat.from_u64(254), 2) == Ratio.of(25_400)
}

test "powers may be negative or zero" {
  expect fraction(-2, 3).power(3) == fraction(-8, 27)
  expect fraction(-2, 3).power(-3) == fraction(-27, 8)
  expect fraction(-2, 3).power(0) == Ratio.of(1)
  expect Ratio.of(0).power(-1) is none
}

test "a power that's too long is refused without being worked out" {
  expect Ratio.of(2).power(max_bits - 1) is not none
  expect Ratio.of(2).power(each(max_bits, -max_bits, 1_000_000_000_000, Int.min_value())) is none
  expect Ratio.of(1).power(1_000_000_000_000) == Ratio.of(1)
}

test "a number outside a double's full precision has no double" {
  expect Ratio.of(10).power(308)?.to_float() == 1e308
  expect Ratio.of(10).power(each(309, -308, -400))?.to_float() is none
}

fn two_to_the(exponent: Int) -> Ratio { Ratio.of(2).power(exponent) else panic("it's small") }

test "a double's range ends exactly at its smallest and its largest" {
  sign = each(1, -1)
  smallest = two_to_the(-1022).times(Ratio.of(sign))
  largest = two_to_the(1024).plus(two_to_the(971).negated()).times(Ratio.of(sign))
  expect smallest.to_float() == F64.smallest_normal() * F64(sign)
  expect largest.to_float() == F64.max_value() * F64(sign)
  expect smallest.times(Ratio.of(1).plus(two_to_the(-99).negated())).to_float() is none
  expect largest.plus(Ratio.of(sign)).to_float() is none
}

// Returns the exact value of the positive double that has these bits.
fn exactly(bits: u64) -> Ratio {
  significand = Int(bits & ((1 << 52) - 1)) + (1 << 52)
  Ratio.of(significand).times(two_to_the(Int(bits >> 52) - 1075))
}

fn distance(a: Ratio, b: Ratio) -> Ratio {
  gap = a.plus(b.negated())
  if gap.numerator.negative { gap.negated() } else { gap }
}

test "a long fraction becomes a double that neither neighbor beats" (a: u8, b: u8, shift: i8) {
  long = Ratio { numerator: Integer.from_int(3).pow(a), denominator: Nat.from_u64(5).pow(b) }
  exact = long.times(two_to_the(Int(shift) * 3))
  bits = (exact.to_float() else panic("it's in range")).bits()
  for neighbor in [bits - 1, bits + 1] {
    margin = distance(exactly(neighbor), exact).plus(distance(exactly(bits), exact).negated())
    expect not margin.numerator.negative
  }
}
