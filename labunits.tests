import ./tests/helpers { convert, definition_refusal, refusal, summary, try_defining }

// The factors are from NIST Special Publication 811, appendix B, which gives seven digits.
const published: List<(Text, Text, F64)> = [
  ("psi", "Pa", 6.894757e3),
  ("atm", "Pa", 1.01325e5),
  ("mbar", "Pa", 1e2),
  ("Torr", "Pa", 1.333224e2),
  ("mmHg", "Pa", 1.333224e2),
  ("inHg", "Pa", 3.386389e3),
  ("cmH2O", "Pa", 9.80665e1),
  ("inH2O", "Pa", 2.490889e2),
  ("kgf/cm^2", "Pa", 9.80665e4),
  ("lbf", "N", 4.448222),
  ("lbf*ft", "N*m", 1.355818),
  ("lb/ft^3", "kg/m^3", 1.601846e1),
  ("oz_av", "kg", 2.834952e-2),
  ("yd", "m", 9.144e-1),
  ("mi/h", "m/s", 4.4704e-1),
  ("gal_us/min", "m^3/s", 6.30902e-5),
  ("gal_uk", "m^3", 4.54609e-3),
  ("floz_us", "mL", 2.957353e1),
  ("floz_uk", "mL", 2.841306e1),
  ("d", "s", 8.64e4),
  ("deg", "rad", 1.745329e-2),
  ("rpm", "rad/s", 1.047198e-1),
  ("eV", "J", 1.602177e-19),
  ("kWh", "J", 3.6e6),
  ("kcal_th/min", "W", 6.973333e1),
  ("cal_it", "J", 4.1868),
  ("Ah", "C", 3.6e3),
  ("cP", "Pa*s", 1e-3),
  ("cSt", "m^2/s", 1e-6),
  ("angstrom", "nm", 1e-1),
]

test "factors agree with the published ones" {
  for (from, to, factor) in published {
    expect (convert(1.0, from, to) / factor - 1.0).abs() < 5e-7
  }
}

// Seven digits would let a slip in a longer definition through. Each of these is the double nearest
// to the unit's defined value, which was worked out separately with exact fractions.
test "defined factors are right to the last bit" {
  for (from, to, factor) in [
    ("psi", "Pa", 6894.757293168362),
    ("Torr", "Pa", 133.32236842105263),
    ("mmHg", "Pa", 133.322387415),
    ("inHg", "Pa", 3386.388640341),
    ("cmH2O", "Pa", 98.0665),
    ("inH2O", "Pa", 249.08891),
    ("lbf", "N", 4.4482216152605),
    ("kgf", "N", 9.80665),
    ("oz_av", "kg", 0.028349523125),
    ("mi", "m", 1609.344),
    ("gal_us", "m^3", 0.003785411784),
    ("gal_uk", "m^3", 0.00454609),
    ("floz_us", "m^3", 2.95735295625e-5),
    ("floz_uk", "m^3", 2.84130625e-5),
    ("eV", "J", 1.602176634e-19),
    ("cal_th", "J", 4.184),
    ("cal_it", "J", 4.1868),
    ("deg", "rad", 0.017453292519943295),
    ("rpm", "rad/s", 0.10471975511965978),
  ] {
    expect convert(1.0, from, to) == factor
  }
}

test "the SI's derived units are what its brochure says" {
  for (name, in_bases) in [
    ("N", "kg m s^-2"),
    ("Pa", "kg m^-1 s^-2"),
    ("J", "kg m^2 s^-2"),
    ("W", "kg m^2 s^-3"),
    ("Hz", "s^-1"),
    ("C", "A s"),
    ("V", "kg m^2 s^-3 A^-1"),
    ("F", "kg^-1 m^-2 s^4 A^2"),
    ("ohm", "kg m^2 s^-3 A^-2"),
    ("S", "kg^-1 m^-2 s^3 A^2"),
    ("Wb", "kg m^2 s^-2 A^-1"),
    ("T", "kg s^-2 A^-1"),
    ("H", "kg m^2 s^-2 A^-2"),
    ("kat", "mol s^-1"),
  ] {
    expect convert(1.0, name, in_bases) == 1.0
  }
}

test "a factor is rounded only once, so these are exact" {
  expect convert(1.0, "ft", "in") == 12.0
  expect convert(1.0, "mL", "cc") == 1.0
  expect convert(1.0, "atm", "Torr") == 760.0
  expect convert(1.0, "mL/min", "L/h") == 0.06
  expect convert(1.0, "rev", "°") == 360.0
  expect convert(1.0, "mcg/(100 mL)", "ng/L") == 10_000.0
  expect convert(1.0, "%", "ppm") == 10_000.0
  expect convert(1.0, "ppm", "ppb") == 1000.0
  expect convert(1.0, "day/hr", "min/sec") == 0.4
  expect convert(1.0, "1e400 m", "1e399 m") == 10.0
}

test refusal {
  "mbar", "psi"     => "accepted"
  "mbar", "mL/min"  => "different_things in to at 0..6"
  "lb/in^2", "psi"  => "different_things in to at 0..3"
  "rad/s", "Hz"     => "different_things in to at 0..2"
  "g/L", "mM"       => "different_things in to at 0..2"
  "mL/mn", "L/s"    => "unknown_unit in from at 3..5"
  "mL/min", "L/(s"  => "bad_syntax in to at 2..3"
  "1e200", "1e-200" => "out_of_range in to at 0..6"
}

test "a number isn't left above the line when its unit may take it below" {
  expect refusal("mg·100 mL⁻¹", "mg/dL") == "ambiguous in from at 10..15"
  expect refusal("mL/min", "mL*min^-1*1.73 m^-2") == "ambiguous in to at 16..19"
}

test "one number isn't read as a product of its parts" {
  expect refusal("10*9/L", "10^9/L") == "ambiguous in from at 2..3"
  expect refusal("10^9/L", "10E9/L") == "ambiguous in to at 0..4"
  expect refusal("28.0855(3) g/mol", "g/mol") == "ambiguous in from at 7..8"
  expect refusal("mL/min/(1·73 m²)", "mL/min/m^2") == "ambiguous in from at 9..11"
  expect definition_refusal("probe", :scale("K", "1 (1/2) K")) == "ambiguous in zero at 2..3"
}

test "a remark in parentheses isn't taken for a factor" {
  expect refusal("ppm (mg/kg)", "ppm") == "ambiguous in from at 4..5"
  expect refusal("N", "kg (m/s^2)") == "ambiguous in to at 3..4"

  remarked = each("ppm (mg/kg)", "mg/kg (ppm)", "mL (at 25 °C)")
  expect Registry.new().converter(remarked, "ppm") fails problem
    and problem.message.ends_with("; drop a remark, or write * to multiply")
}

test "parentheses multiply with a power or a sign" {
  expect convert(1.0, "mg (100 mL)^-1", "g/L") == 0.01
  expect convert(1.0, "kg*(m/s^2)", "N") == 1.0
  expect convert(1.0, "kg (m/s)^2", "J") == 1.0
  expect convert(1.0, "J (kg K)^-1", "J/(kg*K)") == 1.0
}

test "the limits on a unit are where the notes say" {
  expect refusal("2^4095", "2^4094") == "accepted"
  expect refusal("2^-4095", "2^-4094") == "accepted"
  expect refusal("2^4096", "1") == "out_of_range in from at 0..1"
  expect refusal("2^4095*3", "1") == "out_of_range in from at 7..8"
  expect refusal("3^2584", "3^2583") == "accepted"
  expect refusal("3^2585", "1") == "out_of_range in from at 0..1"
  expect refusal("1e1233", "1e1232") == "accepted"
  expect refusal("2e1233", "1") == "out_of_range in from at 0..6"
  expect refusal("m^2147483646*m", "m^2147483647") == "accepted"
  expect refusal("s^-2147483647/s", "s^-2147483648") == "accepted"
  expect refusal("1e308 m", "m") == "accepted"
  expect refusal("m", "1e307 m") == "accepted"
  expect refusal(each("1e309 m", "1e-308 m"), "m") == "out_of_range in to at 0..1"
}

test "a batch is converted like its readings, one by one" (readings: List<F64>) {
  converter = Registry.new().converter("psi", "mbar")
  var batch = readings
  converter.convert_all(edit batch)
  expect batch.size == readings.size
  for at, reading in readings {
    expect if reading.is_nan() {
      batch[at].is_nan()
    } else {
      batch[at] == converter.convert(reading)
    }
  }
}

test "being at ten degrees" {
  expect convert(10.0, each("°C", "degC", "℃", "(°C)"), each("°F", "degF", "℉")) == 50.0
  expect convert(10.0, "°C", "K") == 283.15
  expect convert(10.0, "°C", "mK") == 283_150.0
  expect convert(10.0, "°F", each("°R", "degR")) == 469.67
  expect convert(32.0, "°F", "°C") == 0.0
  expect convert(0.0, "K", "°F") == -459.67
}

test "warming by ten degrees" {
  expect convert(10.0, each("Δ°C", "∆°C", "delta_degC", "ΔK", "1 Δ°C", "°C^1"), "Δ°F") == 18.0
  expect convert(10.0, "Δ°C", "ΔK") == 10.0
}

test "inside a compound unit, a scale is a difference" {
  expect convert(10.0, each("°C/min", "Δ°C/min", "K/min"), "°F/min") == 18.0
  expect convert(4.0, "J/(g*°C)", "J/(kg*K)") == 4000.0
  expect convert(9.0, "µV/°C", "µV/°F") == 5.0
}

test "a level never converts to or from a difference" {
  level = each("°C", "°F", "K", "mK", "°R", "(°C)")
  difference = each("Δ°C", "ΔK", "delta_degF", "°C^1", "°C*s/s", "0.1 Δ°C", "J/(J/K)")
  expect refusal(level, difference) == "level_and_difference in to at 0..{difference.size}"
  expect refusal(difference, level) == "level_and_difference in to at 0..{level.size}"
}

test "a number times a scale could be a level or a difference" {
  expect refusal("0.1 °C", "0.1 °F") == "ambiguous in from at 4..7"
  expect refusal("Δ°F", "°C/10") == "ambiguous in to at 0..3"
  expect refusal("0.1 K", "ΔK") == "ambiguous in from at 4..5"
  expect Registry.new().converter("10 mK", "K") fails problem
    and problem.message.ends_with("; write ΔmK for a difference, or define a scale for a level")
}

test "it's a difference with a mark, another name or another power" {
  expect convert(250.0, "0.1 Δ°C", "Δ°F") == 45.0
  expect convert(600.0, "0.1 °C/min", "K/s") == 1.0
  expect convert(9.0, "10⁻⁶ K⁻¹", "ppm/°F") == 5.0
  expect convert(1.0, each("°C/%", "100 K^2/K"), "ΔK") == 100.0
}

test "it can be a scale's step, but not a unit's definition" {
  var lab = Registry.new()
  lab.define_scale("barg", "bar", "1 atm")
  expect lab.define("mbarg", "0.001 barg", :without_prefixes) fails Problem {
    reason: :ambiguous,
    input: :definition,
    span: Span { start: 6, end: 10 },
    ..,
  }

  lab.define_scale("mbarg", "0.001 barg", "1 atm")
  expect lab.converter("mbarg", "bar").convert(10.0) == 1.02325
}

test "a difference mark needs a unit" {
  text = each("Δ", "ΔΔK", "delta_", "mΔK")
  expect refusal(text, "ΔK") == "unknown_unit in from at 0..{text.size}"
}

test "fractions of different things don't convert" {
  for (from, from_kind, to, to_kind) in [
    ("g/kg", "mass", "mL/L", "volume"),
    ("mmol/mol", "amount of substance", "mg/(100 g)", "mass"),
    ("cm^3/m^3", "volume", "mg kg⁻¹", "mass"),
  ] {
    contrast = "{from} is a fraction by {from_kind}, but {to} is a fraction by {to_kind}"
    expect refusal(from, to) == "different_things in to at 0..{to.size}"
    expect Registry.new().converter(from, to) fails problem
      and problem.message == "can't convert {from} to {to}: {contrast}"
  }
}

test "a fraction converts to its own kind, and to and from any other ratio" {
  expect convert(5.0, "g/kg", "%") == 0.5
  expect convert(5.0, "g/kg", "mg/(100 g)") == 500.0
  expect convert(5.0, "%", "mL/L") == 50.0
  expect convert(1.0, "mm/m", "g/kg") == 1.0
}

test "a lab's name for a fraction is that kind of fraction" {
  var lab = Registry.new()
  lab.define("ppmv", "uL/L", :without_prefixes)
  expect lab.converter("ppmv", "mL/L").convert(400.0) == 0.4
  expect lab.converter("ppmv", "ppm").convert(400.0) == 400.0
  expect lab.converter(each("ppmv", "0.1 ppmv"), "mg/kg") fails problem
    and problem.reason is :different_things
}

test "a lab's units work like the built-in ones" {
  var lab = Registry.new()
  lab.define(" drop ", "0.05 mL", :without_prefixes)
  lab.define("U", "umol/min", :with_prefixes)
  lab.define("drip", "drop/min", :without_prefixes)
  expect lab.converter("drip", "mL/h").convert(1.0) == 3.0
  expect lab.converter("mU/mL", "nkat/L").convert(3.0) == 50.0
  expect lab.converter("kdrop", "mL") fails Problem { reason: :unknown_unit, .. }

  // Another registry doesn't have it.
  expect Registry.new().converter("drop", "mL") fails problem
    and summary(problem) == "unknown_unit in from at 0..4"
}

test "things that a lab counts don't convert to each other, or to plain numbers" {
  var lab = Registry.new()
  lab.define_base("cell", :with_prefixes)
  lab.define_base("CFU", :without_prefixes)
  expect lab.converter("Mcell/mL", "cell/uL").convert(2.0) == 2000.0
  expect lab.converter("cell/mL", each("CFU/mL", "/mL")) fails Problem {
    reason: :different_things,
    ..,
  }
}

test "a lab can settle an ambiguous name, but not by way of a prefix" {
  var lab = Registry.new()
  lab.define("gal", "gal_uk", :without_prefixes)
  lab.define("pt", "gal/8", :with_prefixes)
  expect lab.converter("gal", "L").convert(1.0) == 4.54609
  expect lab.converter("ppt", "L") fails Problem { reason: :ambiguous, .. }
}

test "a second name for a scale is still a level, and one for a change in it is a difference" {
  var lab = Registry.new()
  lab.define("celsius", "°C", :with_prefixes)
  lab.define("notch", "10 Δ°C", :without_prefixes)
  expect lab.converter("mcelsius", "°F").convert(10_000.0) == 50.0
  expect lab.converter("notch", "Δ°F").convert(1.0) == 18.0
  expect lab.converter("notch", "°F") fails Problem { reason: :level_and_difference, .. }
}

test definition_refusal {
  "psi", :unit("bar", :without_prefixes)     => "name_taken in name at 0..3"
  "mm", :unit("mmol", :without_prefixes)     => "name_taken in name at 0..2"
  "t", :unit("1000 kg", :with_prefixes)      => "name_taken in name at 0..1"
  "t", :unit("1000 kg", :without_prefixes)   => "accepted"
  "", :unit("m", :without_prefixes)          => "bad_name in name at 0..0"
  "2x", :unit("m", :without_prefixes)        => "bad_name in name at 0..2"
  "big drop", :unit("mL", :without_prefixes) => "bad_name in name at 0..8"
  "delta_T", :unit("K", :without_prefixes)   => "bad_name in name at 0..7"
  "loop", :unit("2 loop", :without_prefixes) => "unknown_unit in definition at 2..6"
  "nothing", :unit("0 m", :without_prefixes) => "out_of_range in definition at 0..1"
}

test "a taken name is refused with the spelling that clashes" {
  for (name, message) in [
    ("psi", `"psi" is already a unit`),
    ("t", `"t" can't take prefixes, since "ft" is already a unit`),
    ("elta_K", `"elta_K" can't take prefixes, since "delta_K" means a difference`),
  ] {
    expect try_defining(name, :unit("m", :with_prefixes)) fails problem
      and problem.reason is :name_taken
      and problem.message == message
  }

  expect try_defining("elta_K", :unit("m", :without_prefixes)) succeeds
}

test "no name can be taken for the exponent of the number before it" {
  for exponent in ["E2", "e0", "e9x"] {
    expect definition_refusal(exponent, :unit("7", :without_prefixes))
      == "bad_name in name at 0..{exponent.size}"
  }

  var lab = Registry.new()
  name = each("e", "E", "E_2", "ex2")
  lab.define(name, "7", :without_prefixes)
  expect lab.converter("5{name}", "1").convert(1.0) == 35.0
}

test "definitions that square each other stop before they fill the memory" {
  var lab = Registry.new()
  lab.define("x0", "3", :without_prefixes)
  for n in 1..=11 { lab.define("x{n}", "x{n - 1}^2", :without_prefixes) }
  expect lab.define("x12", "x11^2", :without_prefixes) fails Problem { reason: :out_of_range, .. }
}

test "a prefix doesn't get a size past the limit" {
  var lab = Registry.new()
  lab.define("x", "1e1233", :with_prefixes)
  expect lab.converter("mx", "x").convert(1.0) == 0.001
  expect lab.converter(each("Tx", "1 Tx"), "x") fails Problem { reason: :out_of_range, .. }
  expect lab.define("y", "Tx", :with_prefixes) fails Problem { reason: :out_of_range, .. }
}

test "a lab's scale has its offset only when it stands alone" {
  var lab = Registry.new()
  lab.define_scale("barg", "bar", "1 atm")
  expect lab.converter("barg", "kN/m^2").convert(2.0) == 301.325
  expect lab.converter("kPa", "barg").convert(101.325).abs() < 1e-15
  expect lab.converter("barg/s", "kPa/s").convert(2.0) == 200.0
  expect lab.converter("Δbarg", "kPa").convert(2.0) == 200.0
  expect lab.converter("barg", each("Δbarg", "Δbar")) fails Problem {
    reason: :level_and_difference,
    ..,
  }
}

test "a scale's zero may be on another scale, and below that one's zero" {
  var lab = Registry.new()
  lab.define_scale("°Ré", "1.25 K", "0 °C")
  lab.define_scale("count", "0.0625 °C", "-40 °F")
  expect lab.converter("°Ré", "°F").convert(80.0) == 212.0
  expect lab.converter("count", "°C").convert(800.0) == 10.0
}

test "a scale's zero is a number and then a level that measures what its step does" {
  for (zero, expected) in [
    ("20°C", "accepted"),
    ("20 (°C)", "accepted"),
    ("20 K (%)", "ambiguous in zero at 5..6"),
    ("20 psi", "different_things in zero at 0..6"),
    ("20 Δ°C", "level_and_difference in zero at 0..8"),
    ("20 °C/10", "level_and_difference in zero at 0..9"),
    ("20 °X", "unknown_unit in zero at 3..6"),
    ("1 200 K", "ambiguous in zero at 2..5"),
    ("°C", "bad_syntax in zero at 0..3"),
    ("-20", "bad_syntax in zero at 0..3"),
    ("", "bad_syntax in zero at 0..0"),
    ("1e1233 K", "accepted"),
    ("1e1233 kK", "out_of_range in zero at 0..9"),
  ] {
    expect definition_refusal("probe", :scale("K", zero)) == expected
  }
}

test "an offset that a double can't hold is refused" {
  var lab = Registry.new()
  lab.define_scale("far", "K", "1e400 K")
  expect lab.converter("far", "K") fails Problem { reason: :out_of_range, .. }
}
