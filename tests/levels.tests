// Being at ten degrees is a level, and warming by ten degrees is a difference.

import ../labunits { Registry }
import ../src/problem { Problem, Span }
import ./helpers { convert, refusal }

test "being at ten degrees" {
  expect convert(10.0, each("°C", "degC", "℃", "(°C)"), each("°F", "degF", "℉")) == 50.0
  expect convert(10.0, "°C", "K") == 283.15
  expect convert(10.0, "°C", "mK") == 283_150.0
  expect convert(10.0, "°F", each("°R", "degR")) == 469.67
  expect convert(32.0, "°F", "°C") == 0.0
  expect convert(0.0, "K", "°F") == -459.67
}

test "warming by ten degrees" {
  expect convert(10.0, each("Δ°C", "∆°C", "delta_degC", "ΔK", "1 Δ°C", "°C^1"), "Δ°F") == 18.0
  expect convert(10.0, "Δ°C", "ΔK") == 10.0
}

test "inside a compound unit, a scale is a difference" {
  expect convert(10.0, each("°C/min", "Δ°C/min", "K/min"), "°F/min") == 18.0
  expect convert(4.0, "J/(g*°C)", "J/(kg*K)") == 4000.0
  expect convert(9.0, "µV/°C", "µV/°F") == 5.0
}

test "a level never converts to or from a difference" {
  level = each("°C", "°F", "K", "mK", "°R", "(°C)")
  difference = each("Δ°C", "ΔK", "delta_degF", "°C^1", "°C*s/s", "0.1 Δ°C", "J/(J/K)")
  expect refusal(level, difference) == "level_and_difference in to at 0..{difference.size}"
  expect refusal(difference, level) == "level_and_difference in to at 0..{level.size}"
}

test "a number times a scale could be a level or a difference" {
  expect refusal("0.1 °C", "0.1 °F") == "ambiguous in from at 4..7"
  expect refusal("Δ°F", "°C/10") == "ambiguous in to at 0..3"
  expect refusal("0.1 K", "ΔK") == "ambiguous in from at 4..5"
  expect Registry.new().converter("10 mK", "K") fails problem
    and problem.message.ends_with("; write ΔmK for a difference, or define a scale for a level")
}

test "it's a difference with a mark, another name or another power" {
  expect convert(250.0, "0.1 Δ°C", "Δ°F") == 45.0
  expect convert(600.0, "0.1 °C/min", "K/s") == 1.0
  expect convert(9.0, "10⁻⁶ K⁻¹", "ppm/°F") == 5.0
  expect convert(1.0, each("°C/%", "100 K^2/K"), "ΔK") == 100.0
}

test "a number times a scale can be a scale's step, but not a unit's definition" {
  var lab = Registry.new()
  lab.define_scale("barg", "bar", "1 atm")
  expect lab.define("mbarg", "0.001 barg", :without_prefixes) fails Problem {
    reason: :ambiguous,
    input: :definition,
    span: Span { start: 6, end: 10 },
    ..,
  }

  lab.define_scale("mbarg", "0.001 barg", "1 atm")
  expect lab.converter("mbarg", "bar").convert(10.0) == 1.02325
}

test "a difference mark needs a unit" {
  text = each("Δ", "ΔΔK", "delta_", "mΔK")
  expect refusal(text, "ΔK") == "unknown_unit in from at 0..{text.size}"
}
