// Conversions to one over a reading, as from resistivity to conductivity.

import ../labunits { Registry }
import ./helpers { convert, refusal, why }

fn invert(reading: F64, from: Str, to: Str) -> F64 { convert(reading, from, to, :inverse) }

test "inverses with long decimals are right to ten digits" {
  expect invert(18.2, "MΩ·cm", "µS/cm").to_fixed(11) == "0.05494505495"
  expect invert(0.055, "µS/cm", "MΩ·cm").to_fixed(8) == "18.18181818"
  expect invert(1650.0, "cm⁻¹", "µm").to_fixed(9) == "6.060606061"
  expect invert(8.0, "L/(100 km)", "mi/gal_us").to_fixed(8) == "29.40182292"
}

test "inverses with short decimals are exact" {
  expect invert(500.0, "nm", "cm⁻¹") == 20_000.0
  expect invert(120.0, "rpm", "s/rev") == 0.5
  expect invert(3.0, "s/drop", "mL/min") == 1.0
  expect invert(1.5, "s/drop", "mL/min") == 2.0
}

test "so are those for counts, ratios, differences and a scale with no offset" {
  expect invert(2.0, "Mcell/mL", "pL/cell") == 500.0
  expect invert(50.0, "%", "%") == 200.0
  expect invert(4.0, "g/kg", "g/g") == 250.0
  expect invert(2.0, "°C/min", "s/K") == 30.0
  expect invert(4.0, "Δ°C", "1/K") == 0.25
  expect invert(4.0, "psia", "1/psi") == 0.25
  expect invert(1.0, "1e400 s", "1e-399 Hz") == 0.1
}

// Each is the double nearest to the factor, which was worked out separately with exact fractions.
test "the factor is rounded only once" {
  expect invert(1.0, "L/(100 km)", "mi/gal_us") == 235.21458333333334
  expect invert(1.0, "psi", "1/Torr") == 0.019336774704622958
  expect invert(1.0, "in", "ft⁻¹") == 12.0
  expect invert(1.0, "0.1 s", "0.1 Hz") == 100.0
  expect invert(1.0, "lb/ft^3", "mL/g") == 62.42796057614461
}

// Unlike `==`, this tells -0 from 0, and takes NaN for NaN.
fn bits_of(readings: [F64]) -> List<u64> { readings.map(reading => reading.bits()) }

test "zero and infinity change places and keep their signs, alone or in a batch" {
  converter = Registry.new().inverse_converter("ms", "Hz")
  infinity = F64.infinity()
  readings: List<F64> = [20.0, 0.5, -4.0, 0.0, infinity, F64.nan(), -0.0, -infinity]
  expected = bits_of([50.0, 2000.0, -250.0, infinity, 0.0, F64.nan(), -infinity, -0.0])
  var batch = copy readings
  converter.convert_all(edit batch)
  expect bits_of(batch) == expected
  expect bits_of(readings.map(reading => converter.convert(reading))) == expected
}

test "any batch is inverted like its readings, one by one" (readings: List<F64>) {
  converter = Registry.new().inverse_converter("L/(100 km)", "mi/gal_us")
  var batch = copy readings
  converter.convert_all(edit batch)
  expect bits_of(batch) == bits_of(readings.map(reading => converter.convert(reading)))
}

test "a reading is inverted even if one over it wouldn't fit a double" {
  tiny = F64.smallest_normal() / 1024.0
  expect invert(tiny, "2^40 s", "Hz") == F64(1).ldexp(992)
  expect invert(F64.max_value(), "1e-300 s", "Hz") == 1e300 / F64.max_value()
  expect invert(-tiny, "s", "Hz") == -F64.infinity()
}

test "nothing is inverted unless that's asked for" {
  lab = Registry.new()
  _ = lab.inverse_converter("ms", "Hz")
  expect lab.converter("ms", "Hz") fails e and e.reason is :different_things
  expect lab.converter_with_facts("ms", "Hz", []) fails e and e.reason is :different_things
  expect lab.converter("%", "%").convert(50.0) == 50.0
  expect lab.converter_with_facts("ms", "Hz", ["2 s^-2"]).convert(500.0) == 1.0
}

test "an inverse uses no facts" {
  expect Registry.new().inverse_converter("ms", "Hz").use_of_fact(0) is none
}

test refusal {
  "psi", "mbar", :inverse                    => "different_things in to at 0..4"
  "MΩ", "µS/cm", :inverse                    => "different_things in to at 0..6"
  "rpm", "s", :inverse                       => "different_things in to at 0..1"
  "cell/mL", " mL ", :inverse                => "different_things in to at 0..4"
  "°C", "°F", :inverse                       => "different_things in to at 0..3"
  "s^2147483647", "s^-2147483647", :inverse  => "accepted"
  "s^-2147483648", "s^-2147483648", :inverse => "different_things in to at 0..13"
  "g/kg", "L/mL", :inverse                   => "different_things in to at 0..4"
  "ppmv", "kg/g", :inverse                   => "different_things in to at 0..4"
  "ppmv", "1/ppmv", :inverse                 => "accepted"
  "ms", "Hzz", :inverse                      => "unknown_unit in to at 0..3"
  "mss", "Hzz", :inverse                     => "unknown_unit in from at 0..3"
  "°C", "1/Kk", :inverse                     => "unknown_unit in to at 2..4"
  "0.1 °C", "1/K", :inverse                  => "ambiguous in from at 4..7"
  "1e-200 s", "1e-200 Hz", :inverse          => "out_of_range in to at 0..9"
  "1e200 s", "1e200 Hz", :inverse            => "out_of_range in to at 0..8"
  "1e-308 s", "Hz", :inverse                 => "accepted"
  "1e308 s", "Hz", :inverse                  => "out_of_range in to at 0..2"
}

test "no inverse leads to or from being at a temperature, or a scale with an offset" {
  for (level, inverse) in [
    ("°C", "1/°C"),
    ("°F", "K⁻¹"),
    ("K", "1/K"),
    ("mK", "1000/ΔK"),
    ("psig", "1/psi"),
    ("psig", "1/psig"),
    ("psia", "1/psia"),
  ] {
    expect refusal(level, inverse, :inverse) == "level_and_difference in to at 0..{inverse.size}"
    expect refusal(inverse, level, :inverse) == "level_and_difference in to at 0..{level.size}"
  }
}

test "a mismatch says that one isn't the inverse of the other" {
  verdict = "so one isn't the inverse of the other"
  expect why("psi", "mbar", :inverse)
    == "psi measures pressure, and mbar measures pressure, {verdict}"
  expect why("MΩ", "µS/cm", :inverse)
    == "MΩ measures resistance, and µS/cm measures conductivity, {verdict}"
  expect why("rpm", "s", :inverse)
    == "rpm measures rotational speed, and s measures time, {verdict}"
  expect why("C/min", "s/K", :inverse).ends_with("{verdict}; for a temperature, write degC or degF")
}

test "other refusals name what's in the way" {
  expect why("g/kg", "L/mL", :inverse)
    == "g/kg is a fraction by mass, but L/mL is a fraction by volume"
  expect why("psig", "1/psi", :inverse).starts_with("psig is a level on a scale with an offset")
  expect why("1/K", "°C", :inverse).starts_with("°C is a level on a scale with an offset")
  expect why("K", "1/K", :inverse).starts_with("K is a level, but 1/K is a difference")
}
