// Decides whether one unit converts to another, and converts readings if it does.

import ./dimension { Base }
import ./unit { Role, Unit }

// Converts readings from one unit to another. It doesn't depend on the registry that made it.
pub type Converter { factor: F64, offset: F64 }

pub type Mismatch = different_things | level_and_difference | too_far_apart

pub spec fn measure_the_same(a: Unit, b: Unit) -> Bool {
  every base: Base { a.dimension.power_of(base) == b.dimension.power_of(base) }
}

pub spec fn mix_level_and_difference(a: Unit, b: Unit) -> Bool {
  (a.role is :level(_) and b.role is :difference) or (a.role is :difference and b.role is :level(_))
}

table can_convert(source: Role, target: Role) -> Bool {
  :level(_)   | :difference => false
  :difference | :level(_)   => false
  _           | _           => true
}

pub fn Converter.between(source: Unit, target: Unit) -> Converter fails Mismatch {
  claim (fails :different_things) == not measure_the_same(source, target)
  claim (fails :level_and_difference)
    == (measure_the_same(source, target) and mix_level_and_difference(source, target))

  if source.dimension != target.dimension { fail :different_things }
  if not can_convert(source.role, target.role) { fail :level_and_difference }

  steps_per_base = target.size.inverse() else panic("no unit's size is zero")
  factor = source.size.times(steps_per_base)
  offset = source.zero().plus(target.zero().negated()).times(steps_per_base)
  Converter {
    factor: factor.to_float() else fail :too_far_apart,
    offset: offset.to_float() else fail :too_far_apart,
  }
}

// Converts one reading. NaN stays NaN, and a result that's too large for a double is infinite.
export fn Converter.convert(self, reading: F64) -> F64 { reading * @factor + @offset }

// Converts a batch of readings in place.
export simd fn Converter.convert_all(self, edit readings: [F64]) {
  claim every at in 0..readings.size { identical(readings[at], @convert((old readings)[at])) }

  for edit reading in readings { reading = @convert(reading) }
}
