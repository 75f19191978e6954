// Says in a technician's words why one unit doesn't convert to another.

import ./converter { Mismatch }
import ./dimension { Dimension }
import ./problem { Fault, Span, printable }
import ./starter { starter }
import ./tokens
import ./unit { Unit }

// A unit, and the text that it was read from.
pub data Typed { text: [u8], unit: read Unit }

// Each quantity has one of its units. Where two would share a dimension, the row names both.
const quantities: List<(Text, Dimension)> = [
  ("mass", "g"),
  ("length", "m"),
  ("time", "s"),
  ("temperature", "K"),
  ("angle", "rad"),
  ("electric current", "A"),
  ("amount of substance", "mol"),
  ("luminous intensity", "cd"),
  ("area", "m^2"),
  ("volume", "L"),
  ("speed", "m/s"),
  ("acceleration", "m/s^2"),
  ("frequency", "Hz"),
  ("rotational speed", "rpm"),
  ("force", "N"),
  ("pressure", "Pa"),
  ("energy or torque", "J"),
  ("power", "W"),
  ("volume flow", "L/s"),
  ("mass flow", "g/s"),
  ("molar flow", "mol/s"),
  ("mass per volume", "g/L"),
  ("molar concentration", "M"),
  ("molar mass", "g/mol"),
  ("dynamic viscosity", "cP"),
  ("kinematic viscosity", "cSt"),
  ("electric charge", "C"),
  ("voltage", "V"),
  ("resistance", "ohm"),
  ("conductance", "S"),
  ("conductivity", "S/m"),
  ("capacitance", "F"),
  ("inductance", "H"),
  ("magnetic flux", "Wb"),
  ("magnetic flux density", "T"),
  ("heating rate", "K/s"),
  ("heat capacity", "J/K"),
  ("specific heat capacity", "J/(g*K)"),
].map(((name, unit)) => (Text(name), dimension_of(unit)))

fn dimension_of(unit: Str) -> Dimension {
  (starter.read(unit) catch _ { panic("each quantity has a starter unit") }).dimension
}

fn quantity_name(dimension: Dimension) -> Text? {
  quantities.first_where(((_, known)) => known == dimension).map(((name, _)) => name)
}

// Neither text is wrong by itself, so the fault covers all of the target's.
pub fn explain(mismatch: Mismatch, source: Typed, target: Typed) -> Fault {
  whole = Span { start: 0, end: target.text.size }
  opening = "can't convert {source.shown()} to {target.shown()}"
  match mismatch {
    :different_things => {
      contrast = "{source.measures()}, but {target.measures()}"
      link = missing_link(source.unit.dimension, target.unit.dimension)
      Fault(:different_things, whole, "{opening}: {contrast}{link}{letter_hint(source, target)}")
    }
    :different_fractions(from, to) => {
      contrast = "{source.shown()} is a fraction by {from.word}, "
        + "but {target.shown()} is a fraction by {to.word}"
      Fault(:different_things, whole, "{opening}: {contrast}")
    }
    :level_and_difference => {
      contrast = "{source.stands_for()}, but {target.stands_for()}"
      Fault(:level_and_difference, whole, "{opening}: {contrast}; {difference_advice}")
    }
    :too_far_apart =>
      Fault(:out_of_range, whole, "{opening}: the conversion is outside the range of a double")
  }
}

const difference_advice = "a scale such as °C or K means a level by itself, and a difference after Δ or delta_, or in a compound unit"

fn Typed.shown(self) -> Text { printable(@text.trim()) }

fn Typed.measures(self) -> Text {
  if @unit.dimension == Dimension.plain_number() { return "{@shown()} is a plain number" }

  "{@shown()} measures {quantity_name(@unit.dimension) else @unit.dimension.formula()}"
}

fn Typed.stands_for(self) -> Text {
  if @unit.role is :level(_) { "{@shown()} is a level" } else { "{@shown()} is a difference" }
}

// Says what would lead from one dimension to the other, if that's something familiar.
fn missing_link(source: Dimension, target: Dimension) -> Text {
  plain = Dimension.plain_number()
  if source == plain or target == plain { return "" }
  if source.times(target, 1) == plain { return "; one is the inverse of the other" }

  for quotient in [source.times(target, -1), target.times(source, -1)] {
    if quotient is some(link) and quantity_name(link) is some(name) {
      return "; they differ by a factor of {name}"
    }
  }

  ""
}

// Someone who types C/min or "deg F" seldom means coulombs or farads.
fn letter_hint(source: Typed, target: Typed) -> Text {
  has_letter = has_bare_letter(source.text) or has_bare_letter(target.text)
  if has_letter { "; for a temperature, write degC or degF" } else { "" }
}

fn has_bare_letter(text: [u8]) -> Bool {
  all = tokens.split(text) catch _ { return false }
  all.any(token => token.kind is :name("C" | "F"))
}
