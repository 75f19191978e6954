// What a fraction is of. Both g/kg and mL/L cancel to a plain number, but they're only the same if
// the densities agree.

import big { Integer }
import ./dimension { Base, Dimension }

// Such a fraction has that base to that power above its line, and again below it.
pub table FractionKind | word: Str             | base: Base | power: Int {
  mass                 | "mass"                | :mass      | 1
  volume               | "volume"              | :length    | 3
  amount               | "amount of substance" | :substance | 1
}

pub fn FractionKind.power_of(self, base: Base) -> Int {
  if base == @base { @power } else { 0 }
}

// What the names above a unit's line measure together. Nothing below the line cancels them here, so
// the powers may outgrow a Dimension's.
pub type Numerator { powers: Map<Base, Integer> }

pub spec fn Numerator.power_of(self, base: Base) -> Int {
  if @powers.get(base) is some(power) { power.value() } else { 0 }
}

pub fn Numerator.new() -> Numerator {
  claim every base: Base { result.power_of(base) == 0 }

  Numerator { powers: Map() }
}

pub fn Numerator.multiply(edit self, dimension: Dimension, exponent: i32) {
  claim every base: Base {
    @power_of(base) == (old self).power_of(base) + dimension.power_of(base) * exponent
  }

  for base, power in dimension.powers {
    @powers[base] = (@powers.get(base) else Integer.from_int(0)).add_int(Int(power) * exponent)
  }
}

pub fn Numerator.kind(self) -> FractionKind? {
  claim every kind: FractionKind {
    (result == kind) == every base: Base { @power_of(base) == kind.power_of(base) }
  }

  FractionKind.all.first_where(kind => @measures(kind))
}

fn Numerator.measures(self, kind: FractionKind) -> Bool {
  claim result == every base: Base { @power_of(base) == kind.power_of(base) }

  @powers.has(kind.base) and @powers.all((base, power) => power.to_int() == kind.power_of(base))
}
