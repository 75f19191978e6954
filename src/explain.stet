// Says in a technician's words why one unit doesn't convert to another.

import ./converter { Mismatch, puzzle_of, kind_with_missing_base }
import ./dimension { Dimension }
import ./fraction_kind { FractionKind }
import ./problem { Fault, Input, Problem, Reason, Span, fact_input, max_facts, printable }
import ./starter { starter }
import ./tokens
import ./unit { Unit }
import ./ways { Way }

// A unit, and the text that it was read from.
pub data Typed { text: [u8], unit: Unit }

// The arguments of a call for a converter, once all of them have been read.
pub data Request {
  source: read Typed,
  target: read Typed,
  fact_texts: [[u8]] = [],
  fact_units: [Unit] = [],
}

// Each quantity has one of its units. Where two would share a dimension, the row names both.
const quantities: List<(Text, Dimension)> = [
  ("mass", "g"),
  ("length", "m"),
  ("time", "s"),
  ("temperature", "K"),
  ("angle", "rad"),
  ("electric current", "A"),
  ("amount of substance", "mol"),
  ("luminous intensity", "cd"),
  ("area", "m^2"),
  ("volume", "L"),
  ("speed", "m/s"),
  ("acceleration", "m/s^2"),
  ("frequency", "Hz"),
  ("rotational speed", "rpm"),
  ("force", "N"),
  ("pressure", "Pa"),
  ("energy or torque", "J"),
  ("power", "W"),
  ("volume flow", "L/s"),
  ("mass flow", "g/s"),
  ("molar flow", "mol/s"),
  ("mass per volume", "g/L"),
  ("molar concentration", "M"),
  ("molar mass", "g/mol"),
  ("dynamic viscosity", "cP"),
  ("kinematic viscosity", "cSt"),
  ("electric charge", "C"),
  ("voltage", "V"),
  ("resistance", "ohm"),
  ("conductance", "S"),
  ("conductivity", "S/m"),
  ("capacitance", "F"),
  ("inductance", "H"),
  ("magnetic flux", "Wb"),
  ("magnetic flux density", "T"),
  ("heating rate", "K/s"),
  ("heat capacity", "J/K"),
  ("specific heat capacity", "J/(g*K)"),
].map(((name, unit)) => (Text(name), dimension_of(unit)))

fn dimension_of(unit: Str) -> Dimension {
  (starter.read(unit) catch _ { panic("each quantity has a starter unit") }).dimension
}

fn quantity_name(dimension: Dimension) -> Text? {
  quantities.first_where(((_, known)) => known == dimension).map(((name, _)) => name)
}

fn described(dimension: Dimension) -> Text { quantity_name(dimension) else dimension.formula() }

pub fn Request.explain(self, mismatch: Mismatch) -> Problem {
  proved require @fact_texts.size <= max_facts, suits_fact_count(mismatch, @fact_texts.size)

  claim result.input == if mismatch is :misfit(:unneeded(at)) { fact_input(at) } else { :to }
  claim result.reason == match mismatch {
    :different_things | :different_fractions(_, _) | :not_inverses => :different_things
    :misfit(:no_way) | :missing_base(_) => :different_things
    :level_and_difference | :offset_in_inverse | :level_with_facts => :level_and_difference
    :too_far_apart => :out_of_range
    :misfit(:several(_, _)) => :ambiguous
    :misfit(:unneeded(_)) => :fact_not_needed
  }

  // No text is wrong by itself, so the spot is all of the target's, or of a fact that isn't needed.
  (input, text) = match mismatch {
    :misfit(:unneeded(at)) => (fact_input(at), @fact_texts[at])
    else => (Input.to, @target.text)
  }

  opening = "can't convert {@source.shown()} to {@target.shown()}"
  cause = @cause(mismatch)
  hint = @letter_hint(mismatch)
  Fault(reason_for(mismatch), Span.all_of(text), "{opening}: {cause}{hint}").located(input, text)
}

// Whether any way or position in the mismatch is one for that many facts.
spec fn suits_fact_count(mismatch: Mismatch, count: Size) -> Bool {
  match mismatch {
    :misfit(:several(one, other)) => one.size == count and other.size == count
    :misfit(:unneeded(at)) => at < count
    else => true
  }
}

table reason_for(mismatch: Mismatch) -> Reason {
  :different_things          => :different_things
  :different_fractions(_, _) => :different_things
  :level_and_difference      => :level_and_difference
  :too_far_apart             => :out_of_range
  :not_inverses              => :different_things
  :offset_in_inverse         => :level_and_difference
  :level_with_facts          => :level_and_difference
  :misfit(:several(_, _))    => :ambiguous
  :misfit(:unneeded(_))      => :fact_not_needed
  :misfit(:no_way)           => :different_things
  :missing_base(_)           => :different_things
}

// Returns what the message says after its opening.
fn Request.cause(self, mismatch: Mismatch) -> Text {
  proved require suits_fact_count(mismatch, @fact_texts.size)

  match mismatch {
    :different_things => @different_things()
    :different_fractions(from, to) => "{@source.as_fraction(from)}, but {@target.as_fraction(to)}"
    :level_and_difference =>
      "{@source.stands_for()}, but {@target.stands_for()}; {difference_advice}"
    :too_far_apart => "the conversion is outside the range of a double"
    :not_inverses => @not_inverses()
    :offset_in_inverse => @offset_in_inverse()
    :level_with_facts => @level_with_facts()
    :misfit(:several(one, other)) => @several_ways(one, other)
    :misfit(:unneeded(at)) => "the fact {shown(@fact_texts[at])} isn't needed"
    :misfit(:no_way) => @no_way()
    :missing_base(kind) => @missing_base(kind)
  }
}

fn Request.different_things(self) -> Text {
  link = missing_link(@source.unit.dimension, @target.unit.dimension)
  "{@source.measures()}, but {@target.measures()}{link}"
}

// Says what would lead from one dimension to the other, if that's something familiar.
fn missing_link(source: Dimension, target: Dimension) -> Text {
  plain = Dimension.plain_number()
  if source == plain or target == plain { return "" }
  if source.is_inverse_of(target) { return "; one is the inverse of the other" }

  for quotient in [source.times(target, -1), target.times(source, -1)] {
    if quotient is some(link) and quantity_name(link) is some(name) {
      return "; they differ by a factor of {name}"
    }
  }

  ""
}

fn Request.not_inverses(self) -> Text {
  verdict = "so one isn't the inverse of the other"
  "{@source.measures()}, and {@target.measures()}, {verdict}"
}

fn Request.offset_in_inverse(self) -> Text {
  scale = if @source.unit.has_offset() { @source.shown() } else { @target.shown() }
  "{scale} is a level on a scale with an offset, and for an inverse neither unit can be one"
}

fn Request.level_with_facts(self) -> Text {
  level = if @source.unit.role is :level(_) { @source.shown() } else { @target.shown() }
  "{level} is a level, and with a fact neither unit can be one; {difference_advice}"
}

const difference_advice = "a scale such as °C or K means a level by itself, and a difference after Δ or delta_, or in a compound unit"

fn Request.several_ways(self, one: Way, other: Way) -> Text {
  proved require one.size == @fact_texts.size, other.size == @fact_texts.size

  "the facts fit in more than one way; you could {@steps(one)}, or else {@steps(other)}"
}

// Spells out a way that uses every fact, as in "multiply by 1.19 g/mL and divide by 36.46 g/mol".
fn Request.steps(self, way: Way) -> Text {
  proved require way.size == @fact_texts.size

  var parts = List<Text>()
  for at, fact in @fact_texts {
    verb = if way[at] == :multiplied { "multiply" } else { "divide" }
    parts.push("{verb} by {shown(fact)}")
  }

  parts.join(" and ")
}

fn Request.no_way(self) -> Text {
  "{@source.measures()}, but {@target.measures()}; {@remaining_gap()}"
}

// Says which familiar quantities would fit as one more fact, and whether a fraction's base is
// missing.
fn Request.remaining_gap(self) -> Text {
  puzzle = puzzle_of(@source.unit, @target.unit, @fact_units)
  names = quantities.filter(((_, extra)) => puzzle.would_fit_with(extra)).map(((name, _)) => name)
  gap = if names.is_empty() {
    "the facts don't lead from one to the other"
  } else {
    "with the facts, they still differ by a factor of {names.join(", or of ")}"
  }

  kind = kind_with_missing_base(@source.unit, @target.unit, @fact_units) else return gap
  "{gap}; {@missing_base(kind)}"
}

fn Request.missing_base(self, kind: FractionKind) -> Text {
  fraction = if @source.unit.fraction_kind == kind { @source } else { @target }
  base = described(Dimension.of(kind.base))
  "{fraction.as_fraction(kind)}, and no fact has {base} in what it measures"
}

// Someone who types C/min or "deg F" seldom means coulombs or farads.
fn Request.letter_hint(self, mismatch: Mismatch) -> Text {
  if mismatch is not (:different_things | :not_inverses | :misfit(:no_way)) { return "" }

  has_letter = has_bare_letter(@source.text)
    or has_bare_letter(@target.text)
    or @fact_texts.any(fact => has_bare_letter(fact))
  if has_letter { "; for a temperature, write degC or degF" } else { "" }
}

fn has_bare_letter(text: [u8]) -> Bool {
  all = tokens.split(text) catch _ { return false }
  all.any(token => token.kind is :name("C" | "F"))
}

fn shown(text: [u8]) -> Text { printable(text.trim()) }

fn Typed.shown(self) -> Text { shown(@text) }

fn Typed.measures(self) -> Text {
  if @unit.dimension == Dimension.plain_number() { return "{@shown()} is a plain number" }

  "{@shown()} measures {described(@unit.dimension)}"
}

fn Typed.stands_for(self) -> Text {
  if @unit.role is :level(_) { "{@shown()} is a level" } else { "{@shown()} is a difference" }
}

fn Typed.as_fraction(self, kind: FractionKind) -> Text { "{@shown()} is a fraction by {kind.word}" }
