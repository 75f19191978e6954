// Writes a known unit in each way that people do, whether or not the grammar has that way. The
// library may refuse such a text, but it must never take it for some other unit. Nothing here is
// worked out from the grammar's rules, so it doesn't share their mistakes.

import ../labunits { Registry }

fn is_read_as(lab: Registry, text: Str, meant: Str) -> Bool {
  (lab.converter(text, meant) catch _ { return false }).convert(1.0) == 1.0
}

fn is_never_misread(lab: Registry, text: Str, meant: Str) -> Bool {
  _ = lab.converter(text, text) catch _ { return true }
  is_read_as(lab, text, meant)
}

// Each says `count` of `unit` to the `power`, below the line. `sign` multiplies.
fn ways_to_divide(sign: Str, count: Str, gap: Str, unit: Str, power: Int) -> List<Text> {
  raised = ["¹", "²", "³"][power - 1]
  [
    "/{count}{gap}{unit}^{power}",
    "/({count}{gap}{unit}^{power})",
    "{sign}({count}{gap}{unit}^{power})^-1",
    "{sign}{count}{gap}{unit}^-{power}",
    "{sign}{count}{gap}{unit}^(-{power})",
    "{sign}{count}{gap}{unit}⁻{raised}",
  ]
}

test "so much per so many units is never read as anything else" {
  lab = Registry.new()
  top = each("mg", "mL·min⁻¹", "(mL/min)", "2 mg")
  count = each("100", "1.73", "10^6", "1e3", "2×10³")
  unit = each("m", "(m)", "(m*s)")
  power = each(1, 2, 3)
  meant = "({top})/({count}*{unit}^{power})"
  expect is_read_as(lab, meant, meant)

  for sign in ["*", "·", " × ", " "] {
    for gap in ["", " "] {
      for bottom in ways_to_divide(sign, count, gap, unit, power) {
        expect is_never_misread(lab, "{top}{bottom}", meant)
        expect is_never_misread(lab, "{top}{bottom}·h⁻¹", "{meant}/h")
        expect is_never_misread(lab, "K/({top}{bottom})", "K/({meant})")
      }
    }
  }
}

test "a number that has one reading beside a negative power is accepted" {
  lab = Registry.new()
  for (text, meant) in [
    ("1000 min^-1", "1000/min"),
    ("10⁻⁶ K⁻¹", "ppm/K"),
    ("6.022×10²³ mol⁻¹", "6.022e23/mol"),
    ("100 mg mL^-1", "g/(10 mL)"),
    ("mg*100*mL^-1", "g/(10 mL)"),
    ("mg*(100 mL^-1)", "g/(10 mL)"),
    ("mg·(100 mL)⁻¹", "mg/dL"),
    ("N*100 cm^2", "N*dm^2"),
    ("s*100 (mL/s)", "dL"),
  ] {
    expect is_read_as(lab, text, meant)
  }
}
