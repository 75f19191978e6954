// Compares direct conversions and inverses with a plain model, on generated units.

import ../labunits { Registry }

// The model's own units, in kilograms, meters, seconds and kelvins.
table Known  | text: Str | size: F64          | powers: [Int; 4] | zero: F64? {
  pound      | "lb"      | 0.45359237         | [1, 0, 0, 0]     | none
  milligram  | "mg"      | 1e-6               | [1, 0, 0, 0]     | none
  inch       | "in"      | 0.0254             | [0, 1, 0, 0]     | none
  microliter | "µL"      | 1e-9               | [0, 3, 0, 0]     | none
  minute     | "min"     | 60.0               | [0, 0, 1, 0]     | none
  kilohertz  | "kHz"     | 1000.0             | [0, 0, -1, 0]    | none
  psi        | "psi"     | 6894.757293168362  | [1, -1, -2, 0]   | none
  millibar   | "mbar"    | 100.0              | [1, -1, -2, 0]   | none
  kelvin     | "K"       | 1.0                | [0, 0, 0, 1]     | 0.0
  celsius    | "°C"      | 1.0                | [0, 0, 0, 1]     | 273.15
  fahrenheit | "degF"    | 0.5555555555555556 | [0, 0, 0, 1]     | 255.37222222222223
  warming    | "Δ°F"     | 0.5555555555555556 | [0, 0, 0, 1]     | none
}

type Power = Int where -2 <= it <= 2
type Step = times(Known) | over(Known) | raise(Power)
type Steps = List<Step> where it.size <= 4

// `above` is what the names with positive powers measure together.
data Model { text: Text, size: F64, powers: [Int; 4], zero: F64?, above: [Int; 4] = [0; 4] }

fn model(first: Known, steps: [Step]) -> Model {
  var unit = Model { text: first.text, size: first.size, powers: first.powers, zero: first.zero }
  unit.above = first.powers
  for step in steps {
    unit.zero = none
    match step {
      :times(other) => {
        unit.text = "({unit.text})*{other.text}"
        unit.size *= other.size
        for i in 0..4 { unit.powers[i] += other.powers[i] }
        for i in 0..4 { unit.above[i] += other.powers[i] }
      }
      :over(other) => {
        unit.text = "{unit.text}/{other.text}"
        unit.size /= other.size
        for i in 0..4 { unit.powers[i] -= other.powers[i] }
      }
      :raise(power) => {
        unit.text = "({unit.text})^{power}"
        unit.size = unit.size.powi(power)
        for i in 0..4 {
          below = unit.powers[i] - unit.above[i]
          unit.above[i] = power * if power < 0 { below } else { unit.above[i] }
          unit.powers[i] *= power
        }
      }
    }
  }

  unit
}

// It's a mass over a mass, or a volume over a volume.
fn Model.is_fraction(self) -> Bool { @powers == [0; 4] and @above is [1, 0, 0, 0] | [0, 3, 0, 0] }

fn agrees(lab: Registry, source: Model, target: Model, reading: F64) -> Bool {
  kinds_differ = source.is_fraction() and target.is_fraction() and source.above != target.above
  is_alike = source.powers == target.powers and not kinds_differ
  is_mixed = (source.zero is none) != (target.zero is none)
  converter = lab.converter(source.text, target.text) catch e {
    return if is_alike {
      is_mixed and e.reason is :level_and_difference
    } else {
      e.reason is :different_things
    }
  }

  scaled = reading * source.size / target.size
  offset = ((source.zero else 0.0) - (target.zero else 0.0)) / target.size
  error = (converter.convert(reading) - (scaled + offset)).abs()
  is_alike and not is_mixed and error <= 1e-13 * (scaled.abs() + offset.abs())
}

test "every pair of units agrees with the model" {
  lab = Registry.new()
  for a in Known.all {
    for b in Known.all { expect agrees(lab, model(a, []), model(b, []), -37.5) }
  }
}

test "so does every pair of ratios that cancel" {
  lab = Registry.new()
  var ratios = List<Model>()
  for unit in Known.all {
    for power in -2..=2 { ratios.push(model(unit, [:over(unit), :raise(power)])) }
  }

  for a in ratios {
    for b in ratios { expect agrees(lab, a, b, -37.5) }
  }
}

test "compound units agree with the model" (
  a: Known,
  a_steps: Steps,
  b: Known,
  b_steps: Steps,
  reading: i16,
) {
  lab = Registry.new()
  source = model(a, a_steps)
  expect agrees(lab, source, model(b, b_steps), F64(reading))

  // Two drawn units seldom measure the same thing, so it's also converted to the base units.
  [kg, m, s, k] = source.powers
  bases = Model { text: "kg^{kg} m^{m} s^{s} K^{k}", size: 1.0, powers: source.powers, zero: none }
  expect agrees(lab, source, bases, F64(reading)) and agrees(lab, bases, source, F64(reading))
}

// The model's only levels are temperatures, and one over a temperature is always a difference.
fn agrees_on_inverse(lab: Registry, source: Model, target: Model, reading: F64) -> Bool {
  kinds_differ = source.is_fraction() and target.is_fraction() and source.above != target.above
  is_inverse = source.powers.map(power => -power) == target.powers and not kinds_differ
  has_level = source.zero is not none or target.zero is not none
  converter = lab.inverse_converter(source.text, target.text) catch e {
    return if is_inverse {
      has_level and e.reason is :level_and_difference
    } else {
      e.reason is :different_things
    }
  }

  expected = 1.0 / (reading * source.size) / target.size
  inverted = converter.convert(reading)
  is_right = inverted == expected or (inverted / expected - 1.0).abs() <= 1e-13
  is_inverse and not has_level and is_right
}

test "each unit, its inverse and its ratio to itself invert to the others as the model does" {
  lab = Registry.new()
  var units = List<Model>()
  for unit in Known.all {
    units.extend([model(unit, []), model(unit, [:raise(-1)]), model(unit, [:over(unit)])])
  }

  for a in units {
    for b in units { expect agrees_on_inverse(lab, a, b, -37.5) }
  }
}

test "compound units invert as the model does" (
  a: Known,
  a_steps: Steps,
  b: Known,
  b_steps: Steps,
  reading: i16,
) {
  lab = Registry.new()
  source = model(a, a_steps)
  [kg, m, s, k] = source.powers
  bases = Model {
    text: "kg^{-kg} m^{-m} s^{-s} K^{-k}",
    size: 1.0,
    powers: [-kg, -m, -s, -k],
    zero: none,
  }

  for other in [model(b, b_steps), model(a, a_steps + [:raise(-1)]), bases] {
    expect agrees_on_inverse(lab, source, other, F64(reading))
    expect agrees_on_inverse(lab, other, source, F64(reading))
  }
}
