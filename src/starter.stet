// The well-known units that every registry starts with.

import ./dimension { Base }
import ./names { Names, Prefixes }
import ./unit { Unit }

// It's worked out when the library is built.
pub const starter: Names = build()

const bases: List<(Text, Base, Prefixes)> = [
  ("g", :mass, :with_prefixes),
  ("m", :length, :with_prefixes),
  ("s", :time, :with_prefixes),
  ("A", :current, :with_prefixes),
  ("mol", :substance, :with_prefixes),
  ("cd", :luminosity, :with_prefixes),
  ("rev", :angle, :without_prefixes),
]

// Each row has a unit's names and its definition, which may use the rows above it.
const metric_units: List<(Text, Text)> = [
  ("L l", "dm^3"),
  ("M", "mol/L"),
  ("kat", "mol/s"),
  ("Hz", "1/s"),
  ("rad", "rev/6.283185307179586476925286766559005768394"),  // The one definition that's rounded.
  ("N", "kg*m/s^2"),
  ("Pa", "N/m^2"),
  ("bar", "100 kPa"),
  ("Torr", "(101325/760) Pa"),
  ("J", "N*m"),
  ("cal_th", "4.184 J"),
  ("cal_it", "4.1868 J"),
  ("eV", "1.602176634e-19 J"),
  ("W", "J/s"),
  ("Wh", "3600 J"),
  ("C", "A*s"),
  ("Ah", "3600 C"),
  ("V", "W/A"),
  ("ohm \u{3a9} \u{2126}", "V/A"),  // Unicode has two characters for Ω, and two for Å.
  ("S", "A/V"),
  ("F", "C/V"),
  ("Wb", "V*s"),
  ("T", "Wb/m^2"),
  ("H", "Wb/A"),
]

// These take no prefixes, so "min" can't be a milli-inch.
const other_units: List<(Text, Text)> = [
  ("%", "0.01"),
  ("ppm", "1e-6"),
  ("ppb", "1e-9"),
  ("sec", "s"),
  ("min", "60 s"),
  ("h hr", "60 min"),
  ("d day", "24 h"),
  ("deg °", "rev/360"),
  ("rpm", "rev/min"),
  ("angstrom \u{c5} \u{212b}", "1e-10 m"),
  ("in", "25.4 mm"),
  ("ft", "12 in"),
  ("yd", "3 ft"),
  ("mi", "5280 ft"),
  ("cc", "cm^3"),
  ("gal_us", "231 in^3"),
  ("gal_uk", "4.54609 L"),
  ("floz_us", "gal_us/128"),
  ("floz_uk", "gal_uk/160"),
  ("mcg", "ug"),
  ("lb", "453.59237 g"),
  ("oz_av", "lb/16"),
  ("g0", "9.80665 m/s^2"),
  ("kgf", "kg*g0"),
  ("lbf", "lb*g0"),
  ("atm", "101325 Pa"),
  ("psi", "lbf/in^2"),
  ("mmHg", "13.5951*(g/cm^3)*g0*mm"),
  ("inHg", "25.4 mmHg"),
  ("cmH2O", "(g/cm^3)*g0*cm"),
  ("inH2O", "2.54 cmH2O"),
  ("cP", "mPa*s"),
  ("cSt", "mm^2/s"),
]

// Each row has a scale's names, its step and its zero.
const temperature_scales: List<(Text, Text, Text)> = [
  ("degC °C ℃", "K", "273.15 K"),
  ("degR °R", "(5/9) K", "0 K"),
  ("degF °F ℉", "degR", "459.67 degR"),
]

fn build() -> Names {
  var names = Names.new()
  {
    for (name, base, prefixes) in bases { names.add(name, Unit.base(base), prefixes) }
    define_all(edit names, metric_units, :with_prefixes)
    define_all(edit names, other_units, :without_prefixes)
    define_temperatures(edit names)
  } catch _ {
    panic("each starter unit has a valid definition, and names of its own")
  }

  names
}

fn define_all(edit names: Names, rows: [(Text, Text)], prefixes: Prefixes) {
  for (spellings, definition) in rows {
    unit = names.read(definition)
    for name in spellings.words() { names.add(name, unit, prefixes) }
  }
}

fn define_temperatures(edit names: Names) {
  names.add("K", Unit.base(:temperature), :with_prefixes)

  for (spellings, step, zero) in temperature_scales {
    scale = names.read_scale(names.read_step(step), zero)
    for name in spellings.words() { names.add(name, scale, :without_prefixes) }
  }
}
