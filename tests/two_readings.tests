// Text that a technician could mean in two ways, by the cases that the lab gave and some at their
// edges. Beside each is similar text that has just one reading.

import ../src/problem { Problem }
import ./helpers { convert, definition_refusal, refusal, sample_lab }

test "a name that looks like a power of a known unit can't take prefixes" {
  for (name, text, expected) in [
    ("m3", "m^3", "bad_name in name at 0..2"),
    ("m2", "m^2", "bad_name in name at 0..2"),
    ("m3h", "m^3/h", "bad_name in name at 0..3"),
    (" µm2 ", "µm^2", "bad_name in name at 0..6"),
    ("m2s2", "m^2*s^2", "bad_name in name at 0..4"),
    ("cell2", "cell^2", "bad_name in name at 0..5"),
    ("N2", "mol", "bad_name in name at 0..2"),
    ("m3", "mtr^3", "bad_name in name at 0..2"),
    ("g0", "g", "bad_name in name at 0..2"),
    ("m", "m", "name_taken in name at 0..1"),
    ("gCO2", "g", "accepted"),
    ("m_3", "m^3", "accepted"),
    ("cmH2O4", "cmH2O", "accepted"),
  ] {
    expect definition_refusal(name, :unit(text, :with_prefixes)) == expected
    expect definition_refusal(name, :base(:with_prefixes)) == expected
  }
}

test "a name that can't take prefixes has each form defined by itself" {
  var lab = sample_lab()
  expect lab.define("m3", "m^3", :with_prefixes) fails problem
    and problem.message.ends_with("; define each form by itself, without prefixes")
  for name in ["m3", "cm3"] {
    expect lab.converter(name, "L") fails Problem { reason: :unknown_unit, .. }
  }

  lab.define("m3", "m^3", :without_prefixes)
  lab.define("cm3", "cm^3", :without_prefixes)
  expect lab.converter("g/cm3", "kg/m3").convert(1.0) == 1000.0
}

test "any other name with a digit takes prefixes" {
  var lab = sample_lab()
  lab.define("gCO2", "g", :with_prefixes)
  expect lab.converter("kgCO2", "g").convert(1.0) == 1000.0
}

test "a raised dot between two digits could be a decimal point" {
  expect refusal("10^6·5 cell/mL", "cell/mL") == "ambiguous in from at 4..6"
  expect refusal("10^6⋅5 cell/mL", "cell/mL") == "ambiguous in from at 4..7"
  expect refusal("mL", "cell", :facts(["10^6·5 cell/mL"])) == "ambiguous in first_fact at 4..6"
  expect refusal("1e6·5 cell/mL", "cell/mL") == "ambiguous in from at 3..5"
  expect refusal("mL·kg^-0·75", "mL") == "ambiguous in from at 9..11"
  expect refusal("2·54² cm²", "in^2") == "ambiguous in from at 1..3"
  expect refusal("2.5·4", "1") == "ambiguous in from at 3..5"
  expect refusal("g0·5", "g0") == "ambiguous in from at 2..4"
  expect refusal(each("2·10", "2·100³", "2·10.0³", "2·010³", "2·.5"), "1")
    == "ambiguous in from at 1..3"
}

test "it multiplies before a power of ten, and beside anything but a digit" {
  expect convert(1.0, "2·10³ cell/mL", "cell/mL") == 2000.0
  expect convert(1.0, "2.5·10^3 cell/mL", "cell/mL") == 2500.0
  expect convert(1.0, "2×10^6 cell/mL", "cell/mL") == 2_000_000.0
  expect convert(1.0, "kg·m^2·s^-2", "J") == 1.0
  expect convert(1.0, "m^2·10^-4", "cm^2") == 1.0

  for number in ["10^6 · 5", "10^6· 5", "10^6 ·5", "10⁶·5", "10^(6)·5", "10^7·.5", "10^6*5"] {
    expect convert(1.0, "{number} cell/mL", "cell/mL") == 5_000_000.0
  }
}

test "100 before a unit with a negative power could be under that power" {
  expect refusal("100 mL⁻¹", "1/L") == "ambiguous in from at 6..11"
  expect refusal("100mL⁻¹", "1/L") == "ambiguous in from at 5..10"
  expect refusal("1/g", "100 g^-1") == "ambiguous in to at 5..8"
  expect refusal("mg·(100 mL⁻¹)", "mg/dL") == "ambiguous in from at 11..16"
  expect refusal("5×100 mL⁻¹", "1/L") == "ambiguous in from at 9..14"
  expect refusal("L", "1", :facts(["100 L⁻¹"])) == "ambiguous in first_fact at 5..10"
  expect definition_refusal("count", :unit("100 mL⁻¹", :without_prefixes))
    == "ambiguous in definition at 6..11"
}

test "any other number there multiplies, and so does 100 anywhere else" {
  expect convert(1.0, each("(100 mL)⁻¹", "/(100 mL)"), "1/L") == 10.0
  expect convert(1.0, "10⁶ mL⁻¹", "1/L") == 1_000_000_000.0
  expect convert(1.0, "100 mg·L⁻¹", "g/L") == 0.1
  expect convert(1.0, "L", "1", :facts(["450 L⁻¹"])) == 450.0

  for text in ["100/mL", "100·mL⁻¹", "100.0 mL⁻¹", "1e2 mL⁻¹", "0100 mL⁻¹", "100¹ mL⁻¹"] {
    expect convert(1.0, text, "1/L") == 100_000.0
  }
}

test "the 100 that begins a scale's zero is a reading" {
  var lab = sample_lab()
  lab.define_scale("detuning", "Hz", "100 s⁻¹")
  expect lab.converter("detuning", "Hz").convert(1.0) == 101.0
}

test "a power after an exponent could raise the whole number, or just its ten" {
  expect refusal("2e10^6 cell/mL", "cell/mL") == "ambiguous in from at 4..6"
  expect refusal("1E10⁶ cell/mL", "cell/mL") == "ambiguous in from at 4..7"
  expect refusal("1", "(2e3^2)") == "ambiguous in to at 4..6"
  expect refusal(".5e-3 ^(2)", "1") == "ambiguous in from at 6..10"
  expect refusal("mol", "1", :facts(["6.022e10^23/mol"])) == "ambiguous in first_fact at 8..11"
  expect refusal("1e10^-3 s", "Hz", :inverse) == "ambiguous in from at 4..7"
}

test "it has one reading after parentheses or a name" {
  expect convert(1.0, "(2e3)^2 cell/mL", "cell/mL") == 4_000_000.0
  expect convert(1.0, "2e3m^2", "m^2") == 2000.0
  expect convert(1.0, "2eV^2", "eV^2") == 2.0
}
