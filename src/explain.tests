import ../tests/helpers { why }

test "a mismatch names what each unit measures" {
  expect why("mbar", "mL/min") == "mbar measures pressure, but mL/min measures volume flow"
  expect why("%", "g/L") == "% is a plain number, but g/L measures mass per volume"
  expect why("kg/m^5", "V") == "kg/m^5 measures mass/length^5, but V measures voltage"
}

test "a mismatch names what's missing" {
  expect why("g/L", "mM").ends_with("; they differ by a factor of molar mass")
  expect why("mL/min", "g/s").ends_with("; they differ by a factor of mass per volume")
  expect why("rpm", "Hz").ends_with("; they differ by a factor of angle")
  expect why("ohm", "mS").ends_with("; one is the inverse of the other")
}

test "C and F get a reminder about degrees" {
  expect why(each("C", "deg C", "C/min"), each("F", "K"))
    .ends_with("; for a temperature, write degC or degF")
}

test "they get it beside any sign, number or power, and longer names don't" {
  before = each("", "kg*", "kg·", "kg⋅", "kg×", "kg ", "kg\u{a0}", "kg/", "2")
  after = each("", "^-1", "⁻¹", "/s")
  name = each("C", "F", "mC", "°C", "degF", "cmH2O")
  text = "({before}{name}{after})"
  for reason in [why(text, "cd"), why("cd", text)] {
    expect reason.ends_with("; for a temperature, write degC or degF") == (name is "C" | "F")
  }
}

test "a level and a difference are told apart" {
  expect why("°C", "ΔK") == "°C is a level, but ΔK is a difference; {difference_advice}"
  expect why("°C/%", "K") == "°C/% is a difference, but K is a level; {difference_advice}"
}

test "no quantity hides another" {
  for (name, dimension) in quantities { expect quantity_name(dimension) == name }
}
