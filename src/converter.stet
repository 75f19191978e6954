// Decides whether one unit converts to another, and converts readings if it does.

import ./unit { Unit }

// Converts readings from one unit to another. It doesn't depend on the registry that made it.
pub type Converter { factor: F64 }

pub type Mismatch = different_things | too_far_apart

pub fn Converter.between(source: Unit, target: Unit) -> Converter fails Mismatch {
  if source.dimension != target.dimension { fail :different_things }

  steps_per_base = target.size.inverse() else panic("no unit's size is zero")
  Converter { factor: source.size.times(steps_per_base).to_float() else fail :too_far_apart }
}

// Converts one reading. NaN stays NaN, and a result that's too large for a double is infinite.
export fn Converter.convert(self, reading: F64) -> F64 { reading * @factor }

// Converts a batch of readings in place.
export simd fn Converter.convert_all(self, edit readings: [F64]) {
  for edit reading in readings { reading = @convert(reading) }
}
