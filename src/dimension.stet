// What a unit measures, whatever its size: a newton is mass*length/time^2.

// Angle is a base here, though not in the SI, so that rad/s and Hz aren't taken for each other.
pub type Base =
  | mass
  | length
  | time
  | current
  | temperature
  | substance
  | luminosity
  | angle
  | own(Text)  // Something that a lab counts, by the name of its unit.

// A base that cancels out is removed, so two dimensions are `==` if all of their powers are.
pub type Dimension { pub readonly powers: Map<Base, i32> }
  claim every _, power in @powers { power != 0 }

pub fn Dimension.plain_number() -> Dimension {
  claim every base: Base { result.power_of(base) == 0 }

  Dimension { powers: Map() }
}

pub fn Dimension.of(take base: Base) -> Dimension {
  claim every other: Base {
    result.power_of(other) == if other == base { 1 } else { 0 }
  }

  var powers = Map<Base, i32>()
  powers[base] = 1
  Dimension { powers }
}

pub fn Dimension.power_of(self, base: Base) -> i32 { @powers.get(base) else 0 }

// Returns this times `other` to the `exponent`, or none if a power would overflow.
pub fn Dimension.times(self, other: Dimension, exponent: i32) -> Dimension? {
  claim if result is some(product) {
    every base: Base {
      product.power_of(base) == @power_of(base) + other.power_of(base) * exponent
    }
  }

  claim if result is none {
    any base, power in other.powers {
      not (i32.min_value() <= @power_of(base) + power * exponent <= i32.max_value())
    }
  }

  var powers = copy @powers
  for base, power in other.powers {
    sum = try i32.of(Int(@power_of(base)) + Int(power) * exponent)
    if sum == 0 { _ = powers.swap_remove(base) } else { powers[base] = sum }
  }

  Dimension { powers }
}

pub fn Dimension.is_inverse_of(self, other: Dimension) -> Bool {
  claim result == every base: Base { @power_of(base) + other.power_of(base) == 0 }

  @times(other, 1) == Dimension.plain_number()
}

// Returns a formula such as "mass/(length*time^2)", or "1" for a plain number.
pub fn Dimension.formula(self) -> Text {
  var above = List<Text>(), below = List<Text>()
  for base, power in @powers {
    size = Int(power).abs()
    factor = if size == 1 { base.word() } else { "{base.word()}^{size}" }
    if power > 0 { above.push(factor) } else { below.push(factor) }
  }

  top = if above.is_empty() { "1" } else { above.sorted().join("*") }
  match below {
    [] => top
    [only] => "{top}/{only}"
    else => "{top}/({below.sorted().join("*")})"
  }
}

fn Base.word(self) -> Text {
  match self {
    :mass => "mass"
    :length => "length"
    :time => "time"
    :current => "current"
    :temperature => "temperature"
    :substance => "substance"
    :luminosity => "luminosity"
    :angle => "angle"
    :own(name) => name
  }
}
