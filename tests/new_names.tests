// Which names a lab may give to its own units, and which of those may take prefixes.

import ../labunits { Registry }
import ../src/problem { Problem }
import ./helpers { Definition, definition_refusal, sample_lab, summary, try_defining }

test definition_refusal {
  "psi", :unit("bar", :without_prefixes)     => "name_taken in name at 0..3"
  "mm", :unit("mmol", :without_prefixes)     => "name_taken in name at 0..2"
  "t", :unit("1000 kg", :with_prefixes)      => "name_taken in name at 0..1"
  "t", :unit("1000 kg", :without_prefixes)   => "accepted"
  "", :unit("m", :without_prefixes)          => "bad_name in name at 0..0"
  "2x", :unit("m", :without_prefixes)        => "bad_name in name at 0..2"
  "big drop", :unit("mL", :without_prefixes) => "bad_name in name at 0..8"
  "delta_T", :unit("K", :without_prefixes)   => "bad_name in name at 0..7"
}

test "every kind of definition refuses a name for the same reason, at the same spot" {
  definition: Definition =
    each(:unit("m", :without_prefixes), :base(:without_prefixes), :scale("K", "0 K"))
  for (name, expected) in [
    (" µm ", "name_taken in name at 0..5"),
    ("big drop", "bad_name in name at 0..8"),
    ("m/s", "bad_name in name at 0..3"),
    ("Δx", "bad_name in name at 0..3"),
    ("∆x", "bad_name in name at 0..4"),
    ("µ#2", "bad_syntax in name at 2..3"),
    ("%_x2", "accepted"),
  ] {
    expect definition_refusal(name, definition) == expected
  }
}

test "a taken name is refused with the spelling that clashes" {
  for (name, message) in [
    ("psi", `"psi" is already a unit`),
    ("t", `"t" can't take prefixes, since "ft" is already a unit`),
    ("elta_K", `"elta_K" can't take prefixes, since "delta_K" means a difference`),
  ] {
    expect try_defining(name, :unit("m", :with_prefixes)) fails problem
      and problem.reason is :name_taken
      and problem.message == message
  }

  expect try_defining("elta_K", :unit("m", :without_prefixes)) succeeds
}

test "no name can be taken for the exponent of the number before it" {
  for exponent in ["E2", "e0", "e9x"] {
    expect definition_refusal(exponent, :unit("7", :without_prefixes))
      == "bad_name in name at 0..{exponent.size}"
  }

  var lab = Registry.new()
  name = each("e", "E", "E_2", "ex2")
  lab.define(name, "7", :without_prefixes)
  expect lab.converter("5{name}", "1").convert(1.0) == 35.0
}

test "a lab can settle an ambiguous name, but not by way of a prefix" {
  var lab = Registry.new()
  lab.define("gal", "gal_uk", :without_prefixes)
  lab.define("pt", "gal/8", :with_prefixes)
  expect lab.converter("gal", "L").convert(1.0) == 4.54609
  expect lab.converter("ppt", "L") fails Problem { reason: :ambiguous, .. }
}

test "a name that looks like a power of a known unit can't take prefixes" {
  for (name, text, expected) in [
    ("m3", "m^3", "bad_name in name at 0..2"),
    ("m2", "m^2", "bad_name in name at 0..2"),
    ("m3h", "m^3/h", "bad_name in name at 0..3"),
    (" µm2 ", "µm^2", "bad_name in name at 0..6"),
    ("m2s2", "m^2*s^2", "bad_name in name at 0..4"),
    ("cell2", "cell^2", "bad_name in name at 0..5"),
    ("N2", "mol", "bad_name in name at 0..2"),
    ("m3", "mtr^3", "bad_name in name at 0..2"),
    ("g0", "g", "bad_name in name at 0..2"),
    ("m", "m", "name_taken in name at 0..1"),
    ("gCO2", "g", "accepted"),
    ("m_3", "m^3", "accepted"),
    ("cmH2O4", "cmH2O", "accepted"),
  ] {
    expect definition_refusal(name, :unit(text, :with_prefixes)) == expected
    expect definition_refusal(name, :base(:with_prefixes)) == expected
  }
}

test "a difference mark is reported before a name's likeness to a power" {
  expect try_defining("Δm3", :unit("m^3", :with_prefixes)) fails problem
    and summary(problem) == "bad_name in name at 0..4"
    and problem.message == "a name can't begin with Δ or delta_, which mark a difference"
}

test "a name that can't take prefixes has each form defined by itself" {
  var lab = sample_lab()
  expect lab.define("m3", "m^3", :with_prefixes) fails problem
    and problem.message.ends_with("; define each form by itself, without prefixes")
  for name in ["m3", "cm3"] {
    expect lab.converter(name, "L") fails Problem { reason: :unknown_unit, .. }
  }

  lab.define("m3", "m^3", :without_prefixes)
  lab.define("cm3", "cm^3", :without_prefixes)
  expect lab.converter("g/cm3", "kg/m3").convert(1.0) == 1000.0
}

test "any other name with a digit takes prefixes" {
  var lab = sample_lab()
  lab.define("gCO2", "g", :with_prefixes)
  expect lab.converter("kgCO2", "g").convert(1.0) == 1000.0
}
