import ./starter { starter }

// This is why no chain of conversions leads from a temperature to a change in one.
test "every starter unit of temperature is a level, and no other is" {
  kelvin = starter.read("K")
  for _, unit in starter.units {
    expect (unit.role is :level(_)) == (unit.dimension == kelvin.dimension)
    expect unit.role is :level(_) or unit.dimension.power_of(:temperature) == 0
  }
}

test "every starter name can be typed, and none is an ambiguous one" {
  for name, unit in starter.units {
    expect starter.read(name) == unit and ambiguous.advice(name) is none
  }
}

test "each prefix has its own factor" {
  for (name, meters) in [
    ("am", "1e-18"),
    ("fm", "1e-15"),
    ("pm", "1e-12"),
    ("nm", "1e-9"),
    ("um", "1e-6"),
    ("mm", ".001"),
    ("cm", ".01"),
    ("dm", ".1"),
    ("dam", "10"),
    ("hm", "100"),
    ("km", "1000"),
    ("Mm", "1e6"),
    ("Gm", "1e9"),
    ("Tm", "1e12"),
  ] {
    expect starter.read(name) == starter.read("{meters} m")
  }
}
