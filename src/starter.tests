import ./names { Taken }
import ./problem { Fault, Span }

fn same(a: Str, b: Str) -> Bool { starter.read(a) == starter.read(b) }

test "a power applies to the prefix too" { expect same("cm^3", "mL") and same("km^2", "1e6 m^2") }

test "each way to write micro, ohms and angstroms is known" {
  expect same(each("uL", "\u{b5}L", "\u{3bc}l"), "mm^3")
  expect same(each("kohm", "k\u{3a9}", "k\u{2126}"), "V/mA")
  expect same(each("\u{c5}", "\u{212b}"), "0.1 nm")
}

test "a name that looks prefixed has its usual meaning" {
  expect same("min", "60 s") and same("ft", "0.3048 m") and same("mM", "mol/m^3")
  expect not same("cd", "0.01 d")
}

test "a name that isn't known is refused at its spot" {
  expect starter.read("kg*mtr/s") fails Fault {
    reason: :unknown_unit,
    span: Span { start: 3, end: 6 },
    ..,
  }

  expect starter.read(each("Kg", "kmin", "mmbar", "k", "m2")) fails Fault {
    reason: :unknown_unit,
    ..,
  }
}

test "a unit that's zero or absurd is refused" {
  expect starter.read(each("0 m", "m/0.0", "km^9999", "m^2147483647*m")) fails Fault {
    reason: :out_of_range,
    ..,
  }
}

test "a spelling can't be given a second meaning" {
  var names = starter
  expect names.add("t", starter.read("Mg"), :with_prefixes) fails Taken { spelling: "ft" }
  expect names == starter
}

fn complaint(text: Str) -> Text {
  _ = starter.read(text) catch fault { return "{fault.reason}: {fault.message}" }
  "accepted"
}

test "a name with several meanings is refused, with the choices" {
  expect complaint("gal/min")
    == `ambiguous: "gal" could be a US or an imperial gallon; write gal_us or gal_uk`
  name = each("floz", "oz", "ton", "cal", "kcal", "hp", "mil", "ppt", "G", "pH", "psig", "barg")
  expect starter.read(name) fails Fault { reason: :ambiguous, .. }
}

test complaint {
  "Kg"   => `unknown_unit: "Kg" isn't a known unit; did you mean kg?`
  "MBAR" => `unknown_unit: "MBAR" isn't a known unit; did you mean mbar or Mbar?`
  "m/s2" => `unknown_unit: "s2" isn't a known unit; did you mean s^2?`
  "dB"   => `unknown_unit: "dB" isn't a known unit`
}
