// A unit: what it measures, how much of that it is, and what a reading in it stands for.

import ./dimension { Base, Dimension }
import ./fraction { Fraction, equal_in_turn, equal_products, equal_sums, whole }
import ./fraction_kind { FractionKind }
import ./ratio { Ratio }

pub type Role =
  // An ordinary unit, such as psi, whose readings may be levels or differences.
  | amount
  // A scale, such as °C, whose readings say where something is. It holds where the scale's zero is,
  // in the base units.
  | level(Ratio)
  // A unit such as Δ°C or °C/min, whose readings say how much something changed.
  | difference

// The size is in the base units, such as grams, meters and seconds.
pub type Unit {
  pub readonly dimension: Dimension,
  pub readonly size: Ratio,
  pub readonly role: Role = :amount,
  // This is none for any other ratio, such as % or mm/m, and for a unit that isn't a ratio.
  pub readonly fraction_kind: FractionKind? = none,
}
  claim @size.value().top != 0
  // If a temperature were an amount, °C would convert to it, and it to Δ°C.
  claim @dimension.power_of(:temperature) == 0 or @role is not :amount

// What a reading stands for, in the base units.
pub spec fn Unit.meaning_of(self, reading: Fraction) -> Fraction {
  reading.times(@size.value()).plus(@origin())
}

pub spec fn Unit.origin(self) -> Fraction {
  if @role is :level(zero) { zero.value() } else { whole(0) }
}

pub spec fn Unit.is_multiple_of(self, other: Unit, factor: Fraction) -> Bool {
  identical(@dimension, other.dimension)
    and identical(@role, other.role)
    and @fraction_kind == other.fraction_kind
    and @size.value().equals(other.size.value().times(factor))
}

pub fn Unit.number(take size: Ratio) -> Unit {
  proved require size.value().top != 0

  Unit { dimension: Dimension.plain_number(), size }
}

// The kelvin is a level, and every other base is an amount.
pub fn Unit.base(take base: Base) -> Unit {
  role: Role = if base is :temperature { :level(Ratio.of(0)) } else { :amount }
  Unit { dimension: Dimension.of(base), size: Ratio.of(1), role }
}

pub fn Unit.scaled(self, factor: Ratio) -> Unit {
  proved require factor.value().top != 0

  claim result.is_multiple_of(self, factor.value())

  Unit { ..self, size: @size.times(factor) }
}

pub fn Unit.as_difference(self) -> Unit { Unit { ..self, role: :difference } }

pub fn Unit.as_fraction(take self, fraction_kind: FractionKind?) -> Unit {
  Unit { ..self, fraction_kind }
}

// Returns the kinds of the two units, if they're fractions of different things.
pub fn Unit.clashing_kinds(self, other: Unit) -> (FractionKind, FractionKind)? {
  kinds = (try @fraction_kind, try other.fraction_kind)
  if kinds.0 == kinds.1 { none } else { kinds }
}

// Returns the scale that counts in steps of this unit from `zero`, which is in the base units.
pub fn Unit.counted_from(self, take zero: Ratio) -> Unit { Unit { ..self, role: :level(zero) } }

// Returns what a reading of 0 is in the base units.
pub fn Unit.zero(self) -> Ratio {
  claim result.value() == @origin()

  if @role is :level(zero) { zero } else { Ratio.of(0) }
}

// Whether it's a scale, such as °C, on which a reading of 0 isn't nothing.
pub fn Unit.has_offset(self) -> Bool { @role is :level(zero) and not zero.is_zero() }

// Returns what a reading is in the base units.
pub fn Unit.in_bases(self, reading: Ratio) -> Ratio {
  claim result.value().equals(@meaning_of(reading.value()))

  steps = reading.times(@size)
  proof equal_sums(steps.value(), reading.value().times(@size.value()), @origin(), @origin())
  steps.plus(@zero())
}

// Returns this times `other` to the `power`, or none if that's too extreme to work with. Levels
// can't be multiplied, so a scale only brings the size of its step.
pub fn Unit.times(self, other: Unit, power: i32) -> Unit? {
  claim if result is some(product) {
    product.size.value().equals(@size.value().times(other.size.value().power(power)))
  }

  raised = try other.size.power(power)
  size = @size.times(raised)
  spec exact = other.size.value().power(power)
  proof equal_products(@size.value(), @size.value(), raised.value(), exact)

  Unit {
    dimension: try @dimension.times(other.dimension, power),
    size: try size.bounded(),
    role: if @role is :amount and other.role is :amount { :amount } else { :difference },
  }
}
