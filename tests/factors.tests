// The factors between the starter's units, against published and defined values.

import ./helpers { convert }

// The factors are from NIST Special Publication 811, appendix B, which gives seven digits.
const published: List<(Text, Text, F64)> = [
  ("psi", "Pa", 6.894757e3),
  ("atm", "Pa", 1.01325e5),
  ("mbar", "Pa", 1e2),
  ("Torr", "Pa", 1.333224e2),
  ("mmHg", "Pa", 1.333224e2),
  ("inHg", "Pa", 3.386389e3),
  ("cmH2O", "Pa", 9.80665e1),
  ("inH2O", "Pa", 2.490889e2),
  ("kgf/cm^2", "Pa", 9.80665e4),
  ("lbf", "N", 4.448222),
  ("lbf*ft", "N*m", 1.355818),
  ("lb/ft^3", "kg/m^3", 1.601846e1),
  ("oz_av", "kg", 2.834952e-2),
  ("yd", "m", 9.144e-1),
  ("mi/h", "m/s", 4.4704e-1),
  ("gal_us/min", "m^3/s", 6.30902e-5),
  ("gal_uk", "m^3", 4.54609e-3),
  ("floz_us", "mL", 2.957353e1),
  ("floz_uk", "mL", 2.841306e1),
  ("d", "s", 8.64e4),
  ("deg", "rad", 1.745329e-2),
  ("rpm", "rad/s", 1.047198e-1),
  ("eV", "J", 1.602177e-19),
  ("kWh", "J", 3.6e6),
  ("kcal_th/min", "W", 6.973333e1),
  ("cal_it", "J", 4.1868),
  ("Ah", "C", 3.6e3),
  ("cP", "Pa*s", 1e-3),
  ("cSt", "m^2/s", 1e-6),
  ("angstrom", "nm", 1e-1),
]

test "factors agree with the published ones" {
  for (from, to, factor) in published {
    expect (convert(1.0, from, to) / factor - 1.0).abs() < 5e-7
  }
}

// Seven digits would let a slip in a longer definition through. Each of these is the double nearest
// to the unit's defined value, which was worked out separately with exact fractions.
test "defined factors are right to the last bit" {
  for (from, to, factor) in [
    ("psi", "Pa", 6894.757293168362),
    ("Torr", "Pa", 133.32236842105263),
    ("mmHg", "Pa", 133.322387415),
    ("inHg", "Pa", 3386.388640341),
    ("cmH2O", "Pa", 98.0665),
    ("inH2O", "Pa", 249.08891),
    ("lbf", "N", 4.4482216152605),
    ("kgf", "N", 9.80665),
    ("oz_av", "kg", 0.028349523125),
    ("mi", "m", 1609.344),
    ("gal_us", "m^3", 0.003785411784),
    ("gal_uk", "m^3", 0.00454609),
    ("floz_us", "m^3", 2.95735295625e-5),
    ("floz_uk", "m^3", 2.84130625e-5),
    ("eV", "J", 1.602176634e-19),
    ("cal_th", "J", 4.184),
    ("cal_it", "J", 4.1868),
    ("deg", "rad", 0.017453292519943295),
    ("rpm", "rad/s", 0.10471975511965978),
  ] {
    expect convert(1.0, from, to) == factor
  }
}

test "the SI's derived units are what its brochure says" {
  for (name, in_bases) in [
    ("N", "kg m s^-2"),
    ("Pa", "kg m^-1 s^-2"),
    ("J", "kg m^2 s^-2"),
    ("W", "kg m^2 s^-3"),
    ("Hz", "s^-1"),
    ("C", "A s"),
    ("V", "kg m^2 s^-3 A^-1"),
    ("F", "kg^-1 m^-2 s^4 A^2"),
    ("ohm", "kg m^2 s^-3 A^-2"),
    ("S", "kg^-1 m^-2 s^3 A^2"),
    ("Wb", "kg m^2 s^-2 A^-1"),
    ("T", "kg s^-2 A^-1"),
    ("H", "kg m^2 s^-2 A^-2"),
    ("kat", "mol s^-1"),
  ] {
    expect convert(1.0, name, in_bases) == 1.0
  }
}

test "a factor is rounded only once, so these are exact" {
  expect convert(1.0, "ft", "in") == 12.0
  expect convert(1.0, "mL", "cc") == 1.0
  expect convert(1.0, "atm", "Torr") == 760.0
  expect convert(1.0, "mL/min", "L/h") == 0.06
  expect convert(1.0, "rev", "°") == 360.0
  expect convert(1.0, "mcg/(100 mL)", "ng/L") == 10_000.0
  expect convert(1.0, "%", "ppm") == 10_000.0
  expect convert(1.0, "ppm", "ppb") == 1000.0
  expect convert(1.0, "day/hr", "min/sec") == 0.4
  expect convert(1.0, "1e400 m", "1e399 m") == 10.0
}
