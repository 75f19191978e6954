// What a lab's own units, bases and scales mean.

import ../labunits { Registry }
import ../src/problem { Problem }
import ./helpers { definition_refusal, summary }

test "a lab's units work like the built-in ones" {
  var lab = Registry.new()
  lab.define(" drop ", "0.05 mL", :without_prefixes)
  lab.define("U", "umol/min", :with_prefixes)
  lab.define("drip", "drop/min", :without_prefixes)
  expect lab.converter("drip", "mL/h").convert(1.0) == 3.0
  expect lab.converter("mU/mL", "nkat/L").convert(3.0) == 50.0
  expect lab.converter("kdrop", "mL") fails Problem { reason: :unknown_unit, .. }

  // Another registry doesn't have it.
  expect Registry.new().converter("drop", "mL") fails problem
    and summary(problem) == "unknown_unit in from at 0..4"
}

test "things that a lab counts don't convert to each other, or to plain numbers" {
  var lab = Registry.new()
  lab.define_base("cell", :with_prefixes)
  lab.define_base("CFU", :without_prefixes)
  expect lab.converter("Mcell/mL", "cell/uL").convert(2.0) == 2000.0
  expect lab.converter("cell/mL", each("CFU/mL", "/mL")) fails Problem {
    reason: :different_things,
    ..,
  }
}

test "a unit can't be defined by itself, or as zero" {
  expect definition_refusal("loop", :unit("2 loop", :without_prefixes))
    == "unknown_unit in definition at 2..6"
  expect definition_refusal("nothing", :unit("0 m", :without_prefixes))
    == "out_of_range in definition at 0..1"
}

test "definitions that square each other stop before they fill the memory" {
  var lab = Registry.new()
  lab.define("x0", "3", :without_prefixes)
  for n in 1..=11 { lab.define("x{n}", "x{n - 1}^2", :without_prefixes) }
  expect lab.define("x12", "x11^2", :without_prefixes) fails Problem { reason: :out_of_range, .. }
}

test "a prefix doesn't get a size past the limit" {
  var lab = Registry.new()
  lab.define("x", "1e1233", :with_prefixes)
  expect lab.converter("mx", "x").convert(1.0) == 0.001
  expect lab.converter(each("Tx", "1 Tx"), "x") fails Problem { reason: :out_of_range, .. }
  expect lab.define("y", "Tx", :with_prefixes) fails Problem { reason: :out_of_range, .. }
}

test "a second name for a scale is still a level, and one for a change in it is a difference" {
  var lab = Registry.new()
  lab.define("celsius", "°C", :with_prefixes)
  lab.define("notch", "10 Δ°C", :without_prefixes)
  expect lab.converter("mcelsius", "°F").convert(10_000.0) == 50.0
  expect lab.converter("notch", "Δ°F").convert(1.0) == 18.0
  expect lab.converter("notch", "°F") fails Problem { reason: :level_and_difference, .. }
}

test "a lab's scale has its offset only when it stands alone" {
  var lab = Registry.new()
  lab.define_scale("barg", "bar", "1 atm")
  expect lab.converter("barg", "kN/m^2").convert(2.0) == 301.325
  expect lab.converter("kPa", "barg").convert(101.325).abs() < 1e-15
  expect lab.converter("barg/s", "kPa/s").convert(2.0) == 200.0
  expect lab.converter("Δbarg", "kPa").convert(2.0) == 200.0
  expect lab.converter("barg", each("Δbarg", "Δbar")) fails Problem {
    reason: :level_and_difference,
    ..,
  }
}

test "a scale's zero may be on another scale, and below that one's zero" {
  var lab = Registry.new()
  lab.define_scale("°Ré", "1.25 K", "0 °C")
  lab.define_scale("count", "0.0625 °C", "-40 °F")
  expect lab.converter("°Ré", "°F").convert(80.0) == 212.0
  expect lab.converter("count", "°C").convert(800.0) == 10.0
}

test "a scale's zero is a number and then a level that measures what its step does" {
  for (zero, expected) in [
    ("20°C", "accepted"),
    ("20 (°C)", "accepted"),
    ("20 K (%)", "ambiguous in zero at 5..6"),
    ("20 psi", "different_things in zero at 0..6"),
    ("20 Δ°C", "level_and_difference in zero at 0..8"),
    ("20 °C/10", "level_and_difference in zero at 0..9"),
    ("20 °X", "unknown_unit in zero at 3..6"),
    ("1 200 K", "ambiguous in zero at 2..5"),
    ("°C", "bad_syntax in zero at 0..3"),
    ("-20", "bad_syntax in zero at 0..3"),
    ("", "bad_syntax in zero at 0..0"),
    ("1e1233 K", "accepted"),
    ("1e1233 kK", "out_of_range in zero at 0..9"),
  ] {
    expect definition_refusal("probe", :scale("K", zero)) == expected
  }
}

test "an offset that a double can't hold is refused" {
  var lab = Registry.new()
  lab.define_scale("far", "K", "1e400 K")
  expect lab.converter("far", "K") fails Problem { reason: :out_of_range, .. }
}
