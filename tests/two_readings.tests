// Text that a technician could mean in two ways, beside similar text that has just one reading.

import ../labunits { Registry }
import ./helpers { convert, definition_refusal, refusal, sample_lab }

test "one number isn't read as a product of its parts" {
  expect refusal("10*9/L", "10^9/L") == "ambiguous in from at 2..3"
  expect refusal("10^9/L", "10E9/L") == "ambiguous in to at 0..4"
  expect refusal("28.0855(3) g/mol", "g/mol") == "ambiguous in from at 7..8"
  expect refusal("mL/min/(1·73 m²)", "mL/min/m^2") == "ambiguous in from at 9..11"
  expect definition_refusal("probe", :scale("K", "1 (1/2) K")) == "ambiguous in zero at 2..3"
}

test "the first doubtful number is reported, even after an unknown name" {
  expect refusal("10E9^2", "1") == "ambiguous in from at 0..4"
  expect refusal("mtr*10E9", "1") == "ambiguous in from at 4..8"
}

test "a raised dot between two digits could be a decimal point" {
  expect refusal("10^6·5 cell/mL", "cell/mL") == "ambiguous in from at 4..6"
  expect refusal("10^6⋅5 cell/mL", "cell/mL") == "ambiguous in from at 4..7"
  expect refusal("mL", "cell", :facts(["10^6·5 cell/mL"])) == "ambiguous in first_fact at 4..6"
  expect refusal("1e6·5 cell/mL", "cell/mL") == "ambiguous in from at 3..5"
  expect refusal("mL·kg^-0·75", "mL") == "ambiguous in from at 9..11"
  expect refusal("2·54² cm²", "in^2") == "ambiguous in from at 1..3"
  expect refusal("2.5·4", "1") == "ambiguous in from at 3..5"
  expect refusal("g0·5", "g0") == "ambiguous in from at 2..4"
  expect refusal(each("2·10", "2·100³", "2·10.0³", "2·010³", "2·.5"), "1")
    == "ambiguous in from at 1..3"
}

test "it multiplies before a power of ten, and beside anything but a digit" {
  expect convert(1.0, "2·10³ cell/mL", "cell/mL") == 2000.0
  expect convert(1.0, "2.5·10^3 cell/mL", "cell/mL") == 2500.0
  expect convert(1.0, "2×10^6 cell/mL", "cell/mL") == 2_000_000.0
  expect convert(1.0, "kg·m^2·s^-2", "J") == 1.0
  expect convert(1.0, "m^2·10^-4", "cm^2") == 1.0

  for number in ["10^6 · 5", "10^6· 5", "10^6 ·5", "10⁶·5", "10^(6)·5", "10^7·.5", "10^6*5"] {
    expect convert(1.0, "{number} cell/mL", "cell/mL") == 5_000_000.0
  }
}

test "before a number that begins with a point, it's only doubtful after a whole number" {
  expect refusal("2·.5", "1") == "ambiguous in from at 1..3"
  expect convert(1.0, "2.5·.5", "1") == 1.25
  expect convert(1.0, "2·.5²", "1") == 0.5
}

test "a number isn't left above the line when its unit may take it below" {
  expect refusal("mg·100 mL⁻¹", "mg/dL") == "ambiguous in from at 10..15"
  expect refusal("mL/min", "mL*min^-1*1.73 m^-2") == "ambiguous in to at 16..19"
}

test "100 before a unit with a negative power could be under that power" {
  expect refusal("100 mL⁻¹", "1/L") == "ambiguous in from at 6..11"
  expect refusal("100mL⁻¹", "1/L") == "ambiguous in from at 5..10"
  expect refusal("1/g", "100 g^-1") == "ambiguous in to at 5..8"
  expect refusal("mg·(100 mL⁻¹)", "mg/dL") == "ambiguous in from at 11..16"
  expect refusal("5×100 mL⁻¹", "1/L") == "ambiguous in from at 9..14"
  expect refusal("L", "1", :facts(["100 L⁻¹"])) == "ambiguous in first_fact at 5..10"
  expect definition_refusal("count", :unit("100 mL⁻¹", :without_prefixes))
    == "ambiguous in definition at 6..11"
}

test "any other number there multiplies, and so does 100 anywhere else" {
  expect convert(1.0, each("(100 mL)⁻¹", "/(100 mL)"), "1/L") == 10.0
  expect convert(1.0, "10⁶ mL⁻¹", "1/L") == 1_000_000_000.0
  expect convert(1.0, "100 mg·L⁻¹", "g/L") == 0.1
  expect convert(1.0, "L", "1", :facts(["450 L⁻¹"])) == 450.0

  for text in ["100/mL", "100·mL⁻¹", "100.0 mL⁻¹", "1e2 mL⁻¹", "0100 mL⁻¹", "100¹ mL⁻¹"] {
    expect convert(1.0, text, "1/L") == 100_000.0
  }
}

test "the 100 that begins a scale's zero is a reading" {
  var lab = sample_lab()
  lab.define_scale("detuning", "Hz", "100 s⁻¹")
  expect lab.converter("detuning", "Hz").convert(1.0) == 101.0
}

test "a power after an exponent could raise the whole number, or just its ten" {
  expect refusal("2e10^6 cell/mL", "cell/mL") == "ambiguous in from at 4..6"
  expect refusal("1E10⁶ cell/mL", "cell/mL") == "ambiguous in from at 4..7"
  expect refusal("1", "(2e3^2)") == "ambiguous in to at 4..6"
  expect refusal(".5e-3 ^(2)", "1") == "ambiguous in from at 6..10"
  expect refusal("mol", "1", :facts(["6.022e10^23/mol"])) == "ambiguous in first_fact at 8..11"
  expect refusal("1e10^-3 s", "Hz", :inverse) == "ambiguous in from at 4..7"
}

test "it has one reading after parentheses or a name" {
  expect convert(1.0, "(2e3)^2 cell/mL", "cell/mL") == 4_000_000.0
  expect convert(1.0, "2e3m^2", "m^2") == 2000.0
  expect convert(1.0, "2eV^2", "eV^2") == 2.0
}

test "a remark in parentheses isn't taken for a factor" {
  expect refusal("ppm (mg/kg)", "ppm") == "ambiguous in from at 4..5"
  expect refusal("N", "kg (m/s^2)") == "ambiguous in to at 3..4"

  remarked = each("ppm (mg/kg)", "mg/kg (ppm)", "mL (at 25 °C)")
  expect Registry.new().converter(remarked, "ppm") fails problem
    and problem.message.ends_with("; drop a remark, or write * to multiply")
}

test "parentheses multiply with a power or a sign" {
  expect convert(1.0, "mg (100 mL)^-1", "g/L") == 0.01
  expect convert(1.0, "kg*(m/s^2)", "N") == 1.0
  expect convert(1.0, "kg (m/s)^2", "J") == 1.0
  expect convert(1.0, "J (kg K)^-1", "J/(kg*K)") == 1.0
}
