// Says in a technician's words why one unit doesn't convert to another.

import ./converter { Mismatch, puzzle_of, kind_with_missing_base }
import ./dimension { Dimension }
import ./fraction_kind { FractionKind }
import ./problem { Fault, Problem, Span, fact_input, max_facts, printable }
import ./starter { starter }
import ./tokens
import ./unit { Unit }
import ./ways { Way }

// A unit, and the text that it was read from.
pub data Typed { text: [u8], unit: read Unit }

// Each quantity has one of its units. Where two would share a dimension, the row names both.
const quantities: List<(Text, Dimension)> = [
  ("mass", "g"),
  ("length", "m"),
  ("time", "s"),
  ("temperature", "K"),
  ("angle", "rad"),
  ("electric current", "A"),
  ("amount of substance", "mol"),
  ("luminous intensity", "cd"),
  ("area", "m^2"),
  ("volume", "L"),
  ("speed", "m/s"),
  ("acceleration", "m/s^2"),
  ("frequency", "Hz"),
  ("rotational speed", "rpm"),
  ("force", "N"),
  ("pressure", "Pa"),
  ("energy or torque", "J"),
  ("power", "W"),
  ("volume flow", "L/s"),
  ("mass flow", "g/s"),
  ("molar flow", "mol/s"),
  ("mass per volume", "g/L"),
  ("molar concentration", "M"),
  ("molar mass", "g/mol"),
  ("dynamic viscosity", "cP"),
  ("kinematic viscosity", "cSt"),
  ("electric charge", "C"),
  ("voltage", "V"),
  ("resistance", "ohm"),
  ("conductance", "S"),
  ("conductivity", "S/m"),
  ("capacitance", "F"),
  ("inductance", "H"),
  ("magnetic flux", "Wb"),
  ("magnetic flux density", "T"),
  ("heating rate", "K/s"),
  ("heat capacity", "J/K"),
  ("specific heat capacity", "J/(g*K)"),
].map(((name, unit)) => (Text(name), dimension_of(unit)))

fn dimension_of(unit: Str) -> Dimension {
  (starter.read(unit) catch _ { panic("each quantity has a starter unit") }).dimension
}

fn quantity_name(dimension: Dimension) -> Text? {
  quantities.first_where(((_, known)) => known == dimension).map(((name, _)) => name)
}

// No text is wrong by itself, so the spot is all of the target's, or of a fact that isn't needed.
pub fn explain(mismatch: Mismatch, source: Typed, target: Typed, facts: [Typed]) -> Problem {
  proved require facts.size <= max_facts
  proved require match mismatch {
    :misfit(:several(one, other)) => one.size == facts.size and other.size == facts.size
    :misfit(:unneeded(at)) => at < facts.size
    else => true
  }

  claim result.input == if mismatch is :misfit(:unneeded(at)) { fact_input(at) } else { :to }
  claim result.reason == match mismatch {
    :different_things | :different_fractions(_, _) | :not_inverses => :different_things
    :misfit(:no_way) | :missing_base(_) => :different_things
    :level_and_difference | :offset_in_inverse | :level_with_facts => :level_and_difference
    :too_far_apart => :out_of_range
    :misfit(:several(_, _)) => :ambiguous
    :misfit(:unneeded(_)) => :fact_not_needed
  }

  spot = Span.all_of(target.text)
  opening = "can't convert {source.shown()} to {target.shown()}"
  fault = match mismatch {
    :different_things => {
      contrast = "{source.measures()}, but {target.measures()}"
      link = missing_link(source.unit.dimension, target.unit.dimension)
      Fault(
        :different_things,
        spot,
        "{opening}: {contrast}{link}{letter_hint(source, target, facts)}",
      )
    }
    :different_fractions(from, to) => {
      contrast = "{source.shown()} is a fraction by {from.word}, "
        + "but {target.shown()} is a fraction by {to.word}"
      Fault(:different_things, spot, "{opening}: {contrast}")
    }
    :level_and_difference => {
      contrast = "{source.stands_for()}, but {target.stands_for()}"
      Fault(:level_and_difference, spot, "{opening}: {contrast}; {difference_advice}")
    }
    :too_far_apart =>
      Fault(:out_of_range, spot, "{opening}: the conversion is outside the range of a double")
    :not_inverses => {
      contrast =
        "{source.measures()}, and {target.measures()}, " + "so one isn't the inverse of the other"
      Fault(:different_things, spot, "{opening}: {contrast}{letter_hint(source, target, facts)}")
    }
    :offset_in_inverse => {
      scale = if source.unit.has_offset() { source.shown() } else { target.shown() }
      rule = "{scale} is a level on a scale with an offset, "
        + "and for an inverse neither unit can be one"
      Fault(:level_and_difference, spot, "{opening}: {rule}")
    }
    :level_with_facts => {
      level = if source.unit.role is :level(_) { source.shown() } else { target.shown() }
      rule = "{level} is a level, and with a fact neither unit can be one"
      Fault(:level_and_difference, spot, "{opening}: {rule}; {difference_advice}")
    }
    :misfit(:several(one, other)) => {
      choices = "you could {steps(one, facts)}, or else {steps(other, facts)}"
      Fault(:ambiguous, spot, "{opening}: the facts fit in more than one way; {choices}")
    }
    :misfit(:unneeded(at)) => {
      fact = facts[at]
      message = "{opening}: the fact {fact.shown()} isn't needed"
      return Fault(:fact_not_needed, Span.all_of(fact.text), message)
        .located(fact_input(at), fact.text)
    }
    :misfit(:no_way) => {
      contrast = "{source.measures()}, but {target.measures()}"
      hints = remaining_gap(source, target, facts) + letter_hint(source, target, facts)
      Fault(:different_things, spot, "{opening}: {contrast}; {hints}")
    }
    :missing_base(kind) =>
      Fault(:different_things, spot, "{opening}: {missing_base(kind, source, target)}")
  }

  fault.located(:to, target.text)
}

const difference_advice = "a scale such as °C or K means a level by itself, and a difference after Δ or delta_, or in a compound unit"

fn Typed.shown(self) -> Text { printable(@text.trim()) }

fn Typed.measures(self) -> Text {
  if @unit.dimension == Dimension.plain_number() { return "{@shown()} is a plain number" }

  "{@shown()} measures {described(@unit.dimension)}"
}

fn described(dimension: Dimension) -> Text { quantity_name(dimension) else dimension.formula() }

fn Typed.stands_for(self) -> Text {
  if @unit.role is :level(_) { "{@shown()} is a level" } else { "{@shown()} is a difference" }
}

// Says what would lead from one dimension to the other, if that's something familiar.
fn missing_link(source: Dimension, target: Dimension) -> Text {
  plain = Dimension.plain_number()
  if source == plain or target == plain { return "" }
  if source.is_inverse_of(target) { return "; one is the inverse of the other" }

  for quotient in [source.times(target, -1), target.times(source, -1)] {
    if quotient is some(link) and quantity_name(link) is some(name) {
      return "; they differ by a factor of {name}"
    }
  }

  ""
}

// Says which familiar quantities would fit as one more fact, and what a fraction still lacks.
fn remaining_gap(source: Typed, target: Typed, facts: [Typed]) -> Text {
  units = facts.map(fact => copy fact.unit)
  puzzle = puzzle_of(source.unit, target.unit, units)
  names = quantities.filter(((_, extra)) => puzzle.would_fit_with(extra)).map(((name, _)) => name)
  gap = if names.is_empty() {
    "the facts don't lead from one to the other"
  } else {
    "with the facts, they still differ by a factor of {names.join(", or of ")}"
  }

  kind = kind_with_missing_base(source.unit, target.unit, units) else return gap
  "{gap}; {missing_base(kind, source, target)}"
}

fn missing_base(kind: FractionKind, source: Typed, target: Typed) -> Text {
  fraction = if source.unit.fraction_kind == kind { source.shown() } else { target.shown() }
  base = described(Dimension.of(kind.base))
  "{fraction} is a fraction by {kind.word}, and no fact has {base} in what it measures"
}

// Spells out a way that uses every fact, as in "multiply by 1.19 g/mL and divide by 36.46 g/mol".
fn steps(way: Way, facts: [Typed]) -> Text {
  proved require way.size == facts.size

  var parts = List<Text>()
  for at, fact in facts {
    verb = if way[at] == :multiplied { "multiply" } else { "divide" }
    parts.push("{verb} by {fact.shown()}")
  }

  parts.join(" and ")
}

// Someone who types C/min or "deg F" seldom means coulombs or farads.
fn letter_hint(source: Typed, target: Typed, facts: [Typed]) -> Text {
  has_letter = has_bare_letter(source.text)
    or has_bare_letter(target.text)
    or facts.any(fact => has_bare_letter(fact.text))
  if has_letter { "; for a temperature, write degC or degF" } else { "" }
}

fn has_bare_letter(text: [u8]) -> Bool {
  all = tokens.split(text) catch _ { return false }
  all.any(token => token.kind is :name("C" | "F"))
}
