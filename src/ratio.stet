// Exact fractions. The sizes of units are kept exactly, so that a conversion's factor is rounded
// just once, however many definitions lie between its two units.

import big { Integer, Nat }
import ./fraction { Fraction, equal_powers, whole }

// It's always in lowest terms, so equal fractions are `==`.
pub type Ratio { numerator: Integer, denominator: Nat }
  claim @denominator.value() > 0

pub spec fn Ratio.value(self) -> Fraction {
  Fraction { top: @numerator.value(), bottom: @denominator.value() }
}

// Powers of powers grow so fast that a few characters could fill the memory, so the numbers that
// come from typed text are held to this many bits. That's far beyond the range of a double.
pub const max_bits = 4096

pub fn Ratio.of(n: Int) -> Ratio {
  claim result.value() == whole(n)

  Ratio { numerator: Integer.from_int(n), denominator: Nat.from_u64(1) }
}

// Returns `digits` times ten to the `exponent`, or none if that's over `max_bits`.
pub fn Ratio.from_decimal(digits: Nat, exponent: Int) -> Ratio? {
  unscaled = Ratio { numerator: digits.to_integer(), denominator: Nat.from_u64(1) }
  unscaled.times(try Ratio.of(10).power(exponent)).bounded()
}

fn reduced(numerator: Integer, denominator: Nat) -> Ratio {
  proved require denominator.value() > 0

  claim result.value().equals(Fraction { top: numerator.value(), bottom: denominator.value() })

  common = numerator.magnitude.gcd(denominator)
  top = divided_exactly(numerator.magnitude, common)
  Ratio {
    numerator: Integer.from_sign_and_magnitude(numerator.negative, top),
    denominator: divided_exactly(denominator, common),
  }
}

// `gcd` is only tested, so the proofs don't take its word that there's no remainder.
fn divided_exactly(n: Nat, divisor: Nat) -> Nat {
  claim result.value() * divisor.value() == n.value() and divisor.value() > 0

  if n.div_rem(divisor) is some(division) and division.remainder.is_zero() {
    return division.quotient
  }

  panic("a common divisor leaves no remainder")
}

pub fn Ratio.is_zero(self) -> Bool {
  claim result == (@value().top == 0)

  @numerator.is_zero()
}

pub fn Ratio.negated(self) -> Ratio {
  claim result.value() == @value().negated()

  Ratio { ..self, numerator: @numerator.neg() }
}

pub fn Ratio.plus(self, other: Ratio) -> Ratio {
  claim result.value().equals(@value().plus(other.value()))

  left = @numerator.mul(other.denominator.to_integer())
  right = other.numerator.mul(@denominator.to_integer())
  reduced(left.add(right), @denominator.mul(other.denominator))
}

pub fn Ratio.times(self, other: Ratio) -> Ratio {
  claim result.value().equals(@value().times(other.value()))

  reduced(@numerator.mul(other.numerator), @denominator.mul(other.denominator))
}

pub fn Ratio.over(self, divisor: Ratio) -> Ratio {
  proved require divisor.value().top != 0

  claim result.value().times(divisor.value()).equals(@value())
  claim if @value().top == 0 { result.value().top == 0 }

  @times(divisor.inverse() else never)
}

// Returns none for zero.
pub fn Ratio.inverse(self) -> Ratio? {
  claim (result is none) == (@value().top == 0)
  claim if result is some(inverse) { inverse.value().equals(@value().inverse()) }

  if @is_zero() { return none }

  Ratio {
    numerator: Integer.from_sign_and_magnitude(@numerator.negative, @denominator),
    denominator: @numerator.magnitude,
  }
}

// Returns none if the result is over `max_bits`, or divides by zero.
pub fn Ratio.power(self, exponent: Int) -> Ratio? {
  claim if result is some(raised) { raised.value().equals(@value().power(exponent)) }
  claim if result is some(raised) and @value().top != 0 { raised.value().top != 0 }

  count = try Size.of(i128(exponent).abs())

  // The result has more bits than this, so a hopeless power is never worked out.
  if i128(@bits() - 1) * count > max_bits { return none }

  base = if exponent < 0 { try @inverse() } else { self }
  proof equal_powers(base.value(), if exponent < 0 { @value().inverse() } else { @value() }, count)
  Ratio { numerator: base.numerator.pow(count), denominator: base.denominator.pow(count) }.bounded()
}

fn Ratio.bits(self) -> Int {
  max(@numerator.magnitude.bit_length(), @denominator.bit_length())
}

pub fn Ratio.is_bounded(self) -> Bool { @bits() <= max_bits }

// Returns none if it's over `max_bits`.
pub fn Ratio.bounded(take self) -> Ratio? {
  if @is_bounded() { self } else { none }
}

// Returns the nearest double, or none if it's too large or too small to have a double's precision.
pub fn Ratio.to_float(self) -> F64? {
  claim (result is not none) == @value().fits_double()

  if not @fits_double() { return none }

  @numerator.divide_to_float(@denominator.to_integer())
    else panic("a fraction in a double's range has a nearest double")
}

// The largest double is 53 ones, of which the first is worth 2^1023, so the last is worth 2^971.
const largest_shift = 1023 - 52

// The smallest double that has full precision is 2^-1022.
const smallest_shift = 1022

// This doesn't go by the rounded number, since big's rounding is only tested.
fn Ratio.fits_double(self) -> Bool {
  claim result == @value().fits_double()

  if @is_zero() { return true }

  // Nearly every fraction is this short, which puts it between 2^-971 and 2^971 with no arithmetic.
  if @bits() <= largest_shift {
    proof big.power_of_two_is_monotonic(big.bit_size(@numerator.magnitude.value()), largest_shift)
    proof big.power_of_two_is_monotonic(big.bit_size(@denominator.value()), smallest_shift)
    return true
  }

  size = @numerator.magnitude
  largest = Nat.from_u64((1 << 53) - 1).shl(largest_shift)
  @denominator.compare(size.shl(smallest_shift)) <= 0
    and size.compare(@denominator.mul(largest)) <= 0
}
