// Text that a technician could mean in two ways, by the cases that the lab gave and some at their
// edges. Beside each is similar text that has just one reading.

import ../labunits { Registry }
import ../src/problem { Problem }

fn new_lab() -> Registry {
  var lab = Registry.new()
  lab.define_base("cell", :with_prefixes)
  lab
}

fn summary(problem: Problem) -> Text {
  "{problem.reason} in {problem.input} at {problem.span.start}..{problem.span.end}"
}

// Defines a unit or a base with prefixes, and expects a refusal to change nothing.
fn prefixed(name: Str, definition: Str) -> Text {
  var lab = new_lab()
  match each(true, false) {
    true => lab.define(name, definition, :with_prefixes)
    false => lab.define_base(name, :with_prefixes)
  } catch problem {
    expect lab == new_lab()
    return summary(problem)
  }

  "accepted"
}

test prefixed {
  "m3", "m^3"       => "bad_name in name at 0..2"
  "m2", "m^2"       => "bad_name in name at 0..2"
  "m3h", "m^3/h"    => "bad_name in name at 0..3"
  " µm2 ", "µm^2"   => "bad_name in name at 0..6"
  "m2s2", "m^2*s^2" => "bad_name in name at 0..4"
  "cell2", "cell^2" => "bad_name in name at 0..5"
  "N2", "mol"       => "bad_name in name at 0..2"
  "m3", "mtr^3"     => "bad_name in name at 0..2"
  "g0", "g"         => "bad_name in name at 0..2"
  "m", "m"          => "name_taken in name at 0..1"
  "gCO2", "g"       => "accepted"
  "m_3", "m^3"      => "accepted"
  "cmH2O4", "cmH2O" => "accepted"
}

test "a name that can't take prefixes has each form defined by itself" {
  var lab = new_lab()
  expect lab.define("m3", "m^3", :with_prefixes) fails problem
    and problem.message.ends_with("; define each form by itself, without prefixes")
  for name in ["m3", "cm3"] {
    expect lab.converter(name, "L") fails Problem { reason: :unknown_unit, .. }
  }

  lab.define("m3", "m^3", :without_prefixes)
  lab.define("cm3", "cm^3", :without_prefixes)
  expect lab.converter("g/cm3", "kg/m3").convert(1.0) == 1000.0
}

test "any other name with a digit takes prefixes" {
  var lab = new_lab()
  lab.define("gCO2", "g", :with_prefixes)
  expect lab.converter("kgCO2", "g").convert(1.0) == 1000.0
}

// Returns what a reading of 1 converts to, or else the refusal.
fn one(from: Str, to: Str, facts: [Str] = []) -> Text {
  converter = new_lab()
      .converter_with_facts(from, to, facts.map(fact => fact.bytes)) catch problem {
    return summary(problem)
  }

  "{converter.convert(1.0)}"
}

test "a raised dot between two digits could be a decimal point" {
  expect one("10^6·5 cell/mL", "cell/mL") == "ambiguous in from at 4..6"
  expect one("10^6⋅5 cell/mL", "cell/mL") == "ambiguous in from at 4..7"
  expect one("mL", "cell", ["10^6·5 cell/mL"]) == "ambiguous in first_fact at 4..6"
  expect one("1e6·5 cell/mL", "cell/mL") == "ambiguous in from at 3..5"
  expect one("mL·kg^-0·75", "mL") == "ambiguous in from at 9..11"
  expect one("2·54² cm²", "in^2") == "ambiguous in from at 1..3"
  expect one("2.5·4", "1") == "ambiguous in from at 3..5"
  expect one("g0·5", "g0") == "ambiguous in from at 2..4"
  expect one(each("2·10", "2·100³", "2·10.0³", "2·010³", "2·.5"), "1")
    == "ambiguous in from at 1..3"
}

test "it multiplies before a power of ten, and beside anything but a digit" {
  expect one("2·10³ cell/mL", "cell/mL") == "2000"
  expect one("2.5·10^3 cell/mL", "cell/mL") == "2500"
  expect one("2×10^6 cell/mL", "cell/mL") == "2000000"
  expect one("kg·m^2·s^-2", "J") == "1"
  expect one("m^2·10^-4", "cm^2") == "1"

  for number in ["10^6 · 5", "10^6· 5", "10^6 ·5", "10⁶·5", "10^(6)·5", "10^7·.5", "10^6*5"] {
    expect one("{number} cell/mL", "cell/mL") == "5000000"
  }
}

test "100 before a unit with a negative power could be under that power" {
  expect one("100 mL⁻¹", "1/L") == "ambiguous in from at 6..11"
  expect one("100mL⁻¹", "1/L") == "ambiguous in from at 5..10"
  expect one("1/g", "100 g^-1") == "ambiguous in to at 5..8"
  expect one("mg·(100 mL⁻¹)", "mg/dL") == "ambiguous in from at 11..16"
  expect one("5×100 mL⁻¹", "1/L") == "ambiguous in from at 9..14"
  expect one("L", "1", ["100 L⁻¹"]) == "ambiguous in first_fact at 5..10"

  var lab = new_lab()
  expect lab.define("count", "100 mL⁻¹", :without_prefixes) fails problem
    and summary(problem) == "ambiguous in definition at 6..11"
  expect lab == new_lab()
}

test "any other number there multiplies, and so does 100 anywhere else" {
  expect one(each("(100 mL)⁻¹", "/(100 mL)"), "1/L") == "10"
  expect one("10⁶ mL⁻¹", "1/L") == "1000000000"
  expect one("100 mg·L⁻¹", "g/L") == "0.1"
  expect one("L", "1", ["450 L⁻¹"]) == "450"

  for text in ["100/mL", "100·mL⁻¹", "100.0 mL⁻¹", "1e2 mL⁻¹", "0100 mL⁻¹", "100¹ mL⁻¹"] {
    expect one(text, "1/L") == "100000"
  }
}

test "the 100 that begins a scale's zero is a reading" {
  var lab = new_lab()
  lab.define_scale("detuning", "Hz", "100 s⁻¹")
  expect lab.converter("detuning", "Hz").convert(1.0) == 101.0
}

test "a power after an exponent could raise the whole number, or just its ten" {
  expect one("2e10^6 cell/mL", "cell/mL") == "ambiguous in from at 4..6"
  expect one("1E10⁶ cell/mL", "cell/mL") == "ambiguous in from at 4..7"
  expect one("1", "(2e3^2)") == "ambiguous in to at 4..6"
  expect one(".5e-3 ^(2)", "1") == "ambiguous in from at 6..10"
  expect one("mol", "1", ["6.022e10^23/mol"]) == "ambiguous in first_fact at 8..11"
  expect new_lab().inverse_converter("1e10^-3 s", "Hz") fails problem
    and summary(problem) == "ambiguous in from at 4..7"
}

test "it has one reading after parentheses or a name" {
  expect one("(2e3)^2 cell/mL", "cell/mL") == "4000000"
  expect one("2e3m^2", "m^2") == "2000"
  expect one("2eV^2", "eV^2") == "2"
}
