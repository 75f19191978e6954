import ./starter { starter }
import ../tests/helpers { summary }

// This is why no chain of conversions leads from a temperature to a change in one.
test "every starter unit of temperature is a level, and no other is" {
  kelvin = starter.read("K")
  for _, unit in starter.units {
    expect (unit.role is :level(_)) == (unit.dimension == kelvin.dimension)
    expect unit.role is :level(_) or unit.dimension.power_of(:temperature) == 0
  }
}

test "every starter name can be typed, and none is an ambiguous one" {
  for name, unit in starter.units {
    expect starter.read(name) == unit and ambiguous.advice(name) is none
  }
}

test "each prefix has its own factor" {
  for (name, meters) in [
    ("am", "1e-18"),
    ("fm", "1e-15"),
    ("pm", "1e-12"),
    ("nm", "1e-9"),
    ("um", "1e-6"),
    ("mm", ".001"),
    ("cm", ".01"),
    ("dm", ".1"),
    ("dam", "10"),
    ("hm", "100"),
    ("km", "1000"),
    ("Mm", "1e6"),
    ("Gm", "1e9"),
    ("Tm", "1e12"),
  ] {
    expect starter.read(name) == starter.read("{meters} m")
  }
}

// One name too many is a guess at text that should be refused.
test "the starter names are just those that README.md lists" {
  metric = "g m s A K mol cd L l M kat Hz rad N Pa bar Torr J cal_th cal_it eV W Wh C Ah V "
    + "\u{3a9} \u{2126} ohm S F Wb T H"
  others = "°C °F °R ℃ ℉ degC degF degR % ppm ppb sec min h hr d day rev deg ° rpm \u{c5} \u{212b} "
    + "angstrom in ft yd mi cc gal_us gal_uk floz_us floz_uk mcg lb oz_av g0 kgf lbf atm psi mmHg "
    + "inHg cmH2O inH2O cP cSt"

  var listed = Set<Text>()
  for name in "{metric} {others}".words() { listed.add(name) }
  for name in metric.words() {
    for prefix in "a f p n \u{b5} \u{3bc} u m c d da h k M G T".words() {
      if prefix + name != "pH" { listed.add(prefix + name) }
    }
  }

  known = Set.of(starter.units.keys())
  expect known.difference(listed).is_empty()
  expect listed.difference(known).is_empty()
}

// Reads one fact by itself. If it's accepted, it has to mean what the same unit text does.
fn fact_refusal(text: Str) -> Text {
  unit = starter.read_fact(text) catch fault { return summary(fault.located(:first_fact, text)) }

  expect unit == starter.read(text)
  "accepted"
}

test fact_refusal {
  "180.16 g/mol"     => "accepted"
  " \u{a0}.5g"       => "accepted"
  "1 mol/(180.16 g)" => "accepted"
  "10"               => "accepted"
  "10 Δ°C"           => "accepted"
  "10 mV/°C"         => "accepted"
  "1/(25 °C)"        => "accepted"
  ""                 => "bad_syntax in first_fact at 0..0"
  "g/mol"            => "bad_syntax in first_fact at 0..5"
  "°C"               => "bad_syntax in first_fact at 0..3"
  "g*180.16/mol"     => "bad_syntax in first_fact at 0..12"
  "(180.16 g)/mol"   => "bad_syntax in first_fact at 0..14"
  "/2"               => "bad_syntax in first_fact at 0..2"
  "-5 g"             => "bad_syntax in first_fact at 0..4"
  "0 g/mol"          => "out_of_range in first_fact at 0..1"
  "180.16 g/mool"    => "unknown_unit in first_fact at 9..13"
  "5 g/100 mL"       => "ambiguous in first_fact at 8..10"
  "25 °C"            => "ambiguous in first_fact at 3..6"
}

test "a fact can't be a level" {
  expect starter.read_fact(each("25 °C", "298.15 K", "1*degF/2")) fails fault
    and fault.reason is :ambiguous
    and fault.message.starts_with("a fact can't be a level")
}
