// A unit: what it measures, and how much of that it is.

import ./dimension { Base, Dimension }
import ./ratio { Ratio }

// The size is in the base units, such as grams, meters and seconds.
pub data Unit { dimension: Dimension, size: Ratio }

pub fn Unit.number(take size: Ratio) -> Unit { Unit { dimension: Dimension.plain_number(), size } }

pub fn Unit.base(take base: Base) -> Unit {
  Unit { dimension: Dimension.of(base), size: Ratio.of(1) }
}

pub fn Unit.scaled(self, factor: Ratio) -> Unit { Unit { ..self, size: @size.times(factor) } }

// Returns this times `other` to the `power`, or none if that's too extreme to work with.
pub fn Unit.times(self, other: Unit, power: i32) -> Unit? {
  Unit {
    dimension: try @dimension.times(other.dimension, power),
    size: try @size.times(try other.size.power(power)).bounded(),
  }
}
