// Writes a known unit in each way that people do, whether or not the grammar has that way. The
// library may refuse such a text, but it must never take it for some other unit. Nothing here is
// worked out from the grammar's rules, so it doesn't share their mistakes.

import ../labunits { Registry }

fn is_read_as(lab: Registry, text: Str, meant: Str) -> Bool {
  (lab.converter(text, meant) catch _ { return false }).convert(1.0) == 1.0
}

fn is_never_misread(lab: Registry, text: Str, meant: Str) -> Bool {
  _ = lab.converter(text, text) catch _ { return true }
  is_read_as(lab, text, meant)
}

// Each says `count` of `unit` to the `power`, below the line. `sign` multiplies.
fn ways_to_divide(sign: Str, count: Str, gap: Str, unit: Str, power: Int) -> List<Text> {
  raised = ["¹", "²", "³"][power - 1]
  [
    "/{count}{gap}{unit}^{power}",
    "/({count}{gap}{unit}^{power})",
    "{sign}({count}{gap}{unit}^{power})^-1",
    "{sign}{count}{gap}{unit}^-{power}",
    "{sign}{count}{gap}{unit}^(-{power})",
    "{sign}{count}{gap}{unit}⁻{raised}",
  ]
}

test "so much per so many units is never read as anything else" {
  lab = Registry.new()
  top = each("mg", "mL·min⁻¹", "(mL/min)", "2 mg")
  count = each("100", "1.73", "10^6", "1e3", "2×10³")
  unit = each("m", "(m)", "(m*s)")
  power = each(1, 2, 3)
  meant = "({top})/({count}*{unit}^{power})"
  expect is_read_as(lab, meant, meant)

  for sign in ["*", "·", " × ", " "] {
    for gap in ["", " "] {
      for bottom in ways_to_divide(sign, count, gap, unit, power) {
        expect is_never_misread(lab, "{top}{bottom}", meant)
        expect is_never_misread(lab, "{top}{bottom}·h⁻¹", "{meant}/h")
        expect is_never_misread(lab, "K/({top}{bottom})", "K/({meant})")
      }
    }
  }
}

test "nor is a count per 100 units, whatever comes before it" {
  lab = Registry.new()
  unit = each("mL", "g", "(m)", "(m*s)")
  power = each(1, 2, 3)
  for (before, after) in [("", ""), ("", "·h⁻¹"), ("5×", ""), ("mg·(", ")"), ("K/((", "))²")] {
    meant = "{before}(1/(100*{unit}^{power})){after}"
    expect is_read_as(lab, meant, meant)

    for gap in ["", " ", "\u{2009}"] {
      for bottom in ways_to_divide("", "100", gap, unit, power) {
        expect is_never_misread(lab, "{before}{bottom}{after}", meant)
      }
    }
  }
}

test "a number that has one reading beside a negative power is accepted" {
  lab = Registry.new()
  for (text, meant) in [
    ("1000 min^-1", "1000/min"),
    ("10⁻⁶ K⁻¹", "ppm/K"),
    ("6.022×10²³ mol⁻¹", "6.022e23/mol"),
    ("100 mg mL^-1", "g/(10 mL)"),
    ("mg*100*mL^-1", "g/(10 mL)"),
    ("mg*(200 mL^-1)", "g/(5 mL)"),
    ("mg·(100 mL)⁻¹", "mg/dL"),
    ("N*100 cm^2", "N*dm^2"),
    ("s*100(mL/s)", "dL"),
  ] {
    expect is_read_as(lab, text, meant)
  }
}

// In a unit, at its start or further in, and as a scale's zero.
fn is_number_never_misread(text: Str, meant: Str) -> Bool {
  var lab = Registry.new()
  for (before, after) in [("", ""), ("", " mL"), ("", "/µL"), ("g*", "/L"), ("g/(", " m²)")] {
    if not is_never_misread(lab, "{before}{text}{after}", "{before}({meant}){after}") {
      return false
    }
  }

  lab.define_scale("probe", "psi", "{text} psi") catch _ { return true }
  lab.converter("probe", "({meant}) psi").convert(0.0) == 1.0
}

test "a power of ten is never read as anything else" {
  sign = each("", "-")
  exponent = each(1, 3, 9, 12)
  power = "{sign}{exponent}"
  meant = "1e{power}"
  for text in [
    "10^{power}",
    "10*{power}",
    "10**{power}",
    "10E{power}",
    "10e{power}",
    "10E{if sign == "" { "+" } else { "-" }}0{exponent}",
    "10({power})",
    "10 ({power})",
    "10 {power}",
    "10~{power}",
    "x10^{power}",
    "×10^{power}",
    "E{power}",
  ] {
    expect is_number_never_misread(text, meant)
    expect is_number_never_misread("5×{text}", "5*{meant}")
  }
}

test "nor is a multiple of one, whatever stands for times and however the ten is raised" {
  multiple = each("1", "2", "6.022", ".5")
  for times in ["×", "*", "·", "⋅", "x", " ", "e", "E", "e+", " E", "e "] {
    for (raised, power) in [("^6", 6), (" ^ 2", 2), ("^(-3)", -3), ("²³", 23), ("⁻⁹", -9)] {
      expect is_number_never_misread("{multiple}{times}10{raised}", "{multiple}e{power}")
    }
  }
}

test "nor is a number with a fraction, groups of digits or an uncertainty" (whole: u8, part: u8) {
  digits = Int(part).zero_pad(3)
  units = Int(whole) + 1
  for point in [".", ",", "·", "⋅"] {
    expect is_number_never_misread("{units}{point}{digits}", "{units}.{digits}")
    expect is_number_never_misread("{units}{point}{digits}e3", "{units}{digits}")
    expect is_number_never_misread("{units}{point}{digits}×10³", "{units}{digits}")
  }

  for gap in [",", " ", "\u{2009}", "'", "_"] {
    expect is_number_never_misread("{units}{gap}{digits}", "{units}{digits}")
  }

  for gap in ["", " "] {
    for half in ["½", " 1/2", "-1/2", "(1/2)"] {
      expect is_number_never_misread("{units}{gap}{half}", "{units}.5")
    }

    for doubt in ["(3)", "(15)", "(0.2)", "±0.2"] {
      expect is_number_never_misread("{units}.{digits}{gap}{doubt}", "{units}.{digits}")
    }
  }
}

test "a raised decimal point is refused or read as a point, wherever its number stands" (
  whole: u8,
  part: u8,
) {
  lab = Registry.new()
  for before in ["", "g*", "2×", "10^", "10^-", "kg^", "kg^(", "(g/L)^+", "1e", "2.5E-"] {
    for after in ["", ")", " mL", "/L", "²", "^-1 m", "e3", "×10³", "·10³"] {
      // "2·10²" is how a power of ten is written.
      if part == 10 and after is "²" | "^-1 m" { continue }

      meant = "{before}{whole}.{part}{after}"
      for point in ["·", "⋅"] {
        expect is_never_misread(lab, "{before}{whole}{point}{part}{after}", meant)
      }
    }
  }
}

test "a product of numbers that has one reading is accepted" {
  lab = Registry.new()
  for (text, meant) in [
    ("24*60*60 s", "d"),
    ("10 * 9", "90"),
    ("10×9", "90"),
    ("9*10", "90"),
    ("110*9", "990"),
    ("10*10^3", "1e4"),
    ("10.0E3", "1e4"),
    ("100e3", "1e5"),
    ("10eV", "daeV"),
    ("2·10³", "2000"),
    ("2.5 · 4", "10"),
    ("2 · 5", "10"),
    ("2*(3)", "6"),
    ("2(3 mL)", "6 mL"),
    ("2(10^3)", "2000"),
  ] {
    expect is_read_as(lab, text, meant)
  }
}

test "a level in tenths is never taken for a difference, and a marked one always is" {
  var lab = Registry.new()
  lab.define_scale("psig", "psi", "1 atm")
  lab.define("celsius", "°C", :with_prefixes)
  name = each("°C", "degF", "K", "mK", "psig", "celsius", "kcelsius")
  lab.define_scale("tenths", "0.1 Δ{name}", "0 {name}")

  for (before, after) in [
    ("0.1 ", ""),
    (".1", ""),
    ("10⁻¹·", ""),
    ("(1/10) ", ""),
    ("0.1*(", ")"),
    ("", "/10"),
    ("", "*0.1"),
    ("2 ", "/20"),
    ("0.1 ", "^1"),
    ("(10/", ")^-1"),
    ("/(10 ", "⁻¹)"),
  ] {
    text = "{before}{name}{after}"
    expect is_never_misread(lab, text, "tenths")
    expect is_read_as(lab, "{before}Δ{name}{after}", "Δtenths")

    var later = copy lab
    later.define_scale("stepped", text, "0 {name}")
    expect is_read_as(later, "stepped", "tenths")
    expect later.define("named", text, :without_prefixes) fails problem
      and problem.reason is :ambiguous
  }
}

test "a remark in parentheses never changes the unit before it" {
  lab = Registry.new()
  unit = each("ppm", "%", "mg/kg", "m²", "mg kg^-1", "(g/L)", "1e-6", "10^3", "(kg K)⁻¹")
  gap = each("", " ", "  ", "\t", "\u{a0}", "\u{2009}")
  for remark in ["mg/kg", "ppm", "g", "25 °C", "1 atm", "(mL/L)", "m^3", "(m)^3", "dry"] {
    // "1e-6(mg/kg)" is how a product is written.
    if gap == "" and unit == "1e-6" { continue }

    for (before, after) in [("", ""), ("", "/h"), ("s*(", ")^2"), ("s/(", ")")] {
      text = "{before}{unit}{gap}({remark}){after}"
      expect is_never_misread(lab, text, "{before}({unit}){after}")
    }
  }
}

// As "cm^3" does, "cm3" raises its prefix too. `rest` is what the name goes on to say, as in "m3h".
test "a lab's name that spells a power is never misread after a prefix" {
  var lab = Registry.new()
  lab.define("U", "umol/min", :with_prefixes)
  lab.define_base("px", :with_prefixes)
  unit = each("m", "s", "L", "mol", "Ω", "cal_th", "U", "px")
  power = each(2, 3, 12)
  (rest, factor) = each(("", ""), ("h", "/h"), ("_s2", "/s^2"))

  // The definition may be refused, and then its prefixed forms should be too.
  lab.define("{unit}{power}{rest}", "{unit}^{power}{factor}", :with_prefixes) catch _ {}
  for prefix in "a f p n µ u m c d da h k M G T".words() {
    stem = prefix + unit
    expect is_never_misread(lab, "{stem}{power}{rest}", "{stem}^{power}{factor}")
  }
}
