// Decides whether one unit converts to another, and converts readings if it does. Each kind of
// conversion has a part of its own, in converter/, and this file has what they share.

part converter/direct, converter/facts, converter/inverse

import ./dimension { Base }
import ./fraction {
  Fraction, adds_back, cancels, distributes, equal_in_turn, equal_products, equal_sums, whole,
}
import ./fraction_kind { FractionKind }
import ./ratio { Ratio }
import ./unit { Role, Unit }
import ./ways { FactUse, Misfit, Puzzle, Way }

// Converts readings from one unit to another. It doesn't depend on the registry that made it.
pub type Converter { factor: F64, offset: F64, pub readonly inverts: Bool, pub readonly way: Way }

// A conversion before it's rounded. One that inverts divides its factor by the reading, and has no
// offset.
pub data Conversion { factor: Ratio, offset: Ratio, inverts: Bool = false }

pub type Mismatch =
  | different_things
  | different_fractions(FractionKind, FractionKind)
  | level_and_difference
  | too_far_apart
  // These two only arise for an inverse.
  | not_inverses
  | offset_in_inverse
  // The rest only arise with facts.
  | level_with_facts
  | misfit(Misfit)
  | missing_base(FractionKind)

pub spec fn Conversion.applied_to(self, reading: Fraction) -> Fraction {
  if @inverts { return reading.inverse().times(@factor.value()) }

  reading.times(@factor.value()).plus(@offset.value())
}

pub spec fn Conversion.fits_doubles(self) -> Bool {
  @factor.value().fits_double() and @offset.value().fits_double()
}

pub spec fn Converter.is_rounded_from(self, exact: Conversion) -> Bool {
  identical(exact.factor.to_float(), some(@factor))
    and identical(exact.offset.to_float(), some(@offset))
    and @inverts == exact.inverts
}

fn Converter.rounded(exact: Conversion, take way: Way) -> Converter? {
  Converter {
    factor: try exact.factor.to_float(),
    offset: try exact.offset.to_float(),
    inverts: exact.inverts,
    way,
  }
}

pub spec fn are_different_fractions(a: Unit, b: Unit) -> Bool {
  a.fraction_kind is some(kind) and b.fraction_kind is some(other) and kind != other
}

pub spec fn mix_level_and_difference(a: Unit, b: Unit) -> Bool {
  (a.role is :level(_) and b.role is :difference) or (a.role is :difference and b.role is :level(_))
}

table are_compatible_roles(source: Role, target: Role) -> Bool {
  :level(_)   | :difference => false
  :difference | :level(_)   => false
  _           | _           => true
}

// Says whether the fact at a position, counted from 0, multiplied or divided. Returns none if there
// was no such fact.
export fn Converter.use_of_fact(self, at: Int) -> FactUse? {
  claim result == if 0 <= at < @way.size { @way[at] } else { none }

  try @way.get(at)
}

// Converts one reading. NaN stays NaN, and a result that's too large for a double is infinite. The
// inverse of zero is infinity, that of infinity is zero, and each keeps its sign.
export fn Converter.convert(self, reading: F64) -> F64 {
  // An inverse doesn't add its offset of 0, which would turn -0 into 0.
  if @inverts { @factor / reading } else { reading * @factor + @offset }
}

// Converts a batch of readings in place.
export simd fn Converter.convert_all(self, edit readings: [F64]) {
  claim every at in 0..readings.size { identical(readings[at], @convert((old readings)[at])) }

  for edit reading in readings { reading = @convert(reading) }
}
