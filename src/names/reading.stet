// The four ways to read a text: as a unit, as a fact, and as a scale's step or its zero.

part of names

pub fn Names.read(self, text: [u8]) -> Unit fails Fault {
  claim if fails fault { fault.span.is_within(text.size) }

  // Numbers never change what a name's readings stand for, so they can't make a level a difference.
  claim if succeeds and grammar.parse(text) is :compound(terms) {
    every at, term in terms {
      if is_multiplied_by_numbers(terms, at) and @named_by(term) is some(unit) {
        identical(result.role, unit.role)
      }
    }
  }

  // A text means what its formula does, so the claims on `evaluate` reach the exported calls.
  claim succeeds
    == (grammar.parse(text) returns formula
      and @evaluate(formula) succeeds
      and @doubt_about_scale(formula) is none)
  claim if succeeds { identical(result, @evaluate(grammar.parse(text))) }

  (unit, doubt) = @unit_and_doubt(text)
  if doubt is some(fault) { fail fault }
  unit
}

// Reads a fact such as "180.16 g/mol", which is unit text that begins with a number.
pub fn Names.read_fact(self, text: [u8]) -> Unit fails Fault {
  claim if fails fault { fault.span.is_within(text.size) }

  // It's accepted just if it's unit text that begins with a number, and means what that does.
  claim succeeds
    == (@read(text) succeeds
      and tokens.split(text) returns all
      and all.first()?.kind is some(:number(_)))
  claim if succeeds { identical(result, @read(text)) }

  if tokens.split(text).first()?.kind is not some(:number(_)) {
    spot = Span.all_of(text)
    fail Fault(:bad_syntax, spot, "a fact has to begin with a number, as in 180.16 g/mol")
  }

  (unit, doubt) = @unit_and_doubt(text)
  if doubt is some(fault) { fail Fault { ..fault, message: level_as_fact(unit) } }
  unit
}

fn level_as_fact(level: Unit) -> Text {
  is_temperature = level.dimension == Dimension.of(:temperature)
  "a fact can't be a level; {if is_temperature { kelvin_advice } else { level_advice }}"
}

const level_advice = "for a difference, write Δ, as in 10 Δ°C"

const kelvin_advice = "Δ°C is only for a change, and an absolute temperature, as in the gas law, has to be in kelvins, as in 298.15 ΔK"

// Returns what a text comes to, and its refusal if it's a number times a level.
inline fn Names.unit_and_doubt(self, text: [u8]) -> (Unit, Fault?) fails Fault {
  formula = grammar.parse(text)
  (@evaluate(formula), @doubt_about_scale(formula))
}

spec fn is_multiplied_by_numbers(terms: [Term], at: Int) -> Bool {
  terms.size > 1 and others_are_numbers(terms, at) and terms.get(at)?.power == 1
}

// As a compound, "0.1 °C" is a difference. But instruments often report a level in tenths.
fn Names.doubt_about_scale(self, formula: Formula) -> Fault? {
  claim (result is not none)
    == (formula is :compound(terms) and any at, term in terms {
      is_multiplied_by_numbers(terms, at) and @named_by(term)?.role is some(:level(_))
    })

  claim if result is some(fault) and formula is :compound(terms) {
    fault.reason is :ambiguous
      and any term in terms { term.atom is :name(_) and fault.span == term.span }
  }

  :compound(terms) = formula else return none
  term = try only_name(terms)
  :name(name) = term.atom else never
  if terms.size == 1 or term.power != 1 or @find(name)?.role is not some(:level(_)) { return none }

  advice = "write Δ{name} for a difference, or define a scale for a level"
  Fault(:ambiguous, term.span, "a number times {name} could be a level or a difference; {advice}")
}

// Reads the step of a scale. That can only be a difference, so "0.1 °C" has one meaning here.
pub fn Names.read_step(self, text: [u8]) -> Unit fails Fault {
  claim if fails fault { fault.span.is_within(text.size) }
  claim succeeds == (grammar.parse(text) returns formula and @evaluate(formula) succeeds)
  claim if succeeds { identical(result, @evaluate(grammar.parse(text))) }

  @evaluate(grammar.parse(text))
}

// Returns the scale that counts in steps of `step` from the reading in `zero`, such as "273.15 K".
pub fn Names.read_scale(self, step: Unit, zero: [u8]) -> Unit fails Fault {
  // The scale has the step's size, and on it 0 stands for what the reading in `zero` does.
  claim if succeeds {
    identical(result.dimension, step.dimension)
      and result.size == step.size
      and result.fraction_kind == step.fraction_kind
      and result.role is :level(_)
  }

  claim if succeeds
      and grammar.parse_reading(zero) returns (reading, formula)
      and @evaluate(formula) returns unit {
    unit.dimension == step.dimension
      and (unit.fraction_kind is none
        or step.fraction_kind is none
        or unit.fraction_kind == step.fraction_kind)
      and unit.role is not :difference
      and result.origin().equals(unit.meaning_of(reading.value()))
  }

  claim if fails fault { fault.span.is_within(zero.size) }

  (reading, formula) = grammar.parse_reading(zero)
  unit = @evaluate(formula)
  spot = Span.all_of(zero)
  if unit.dimension != step.dimension {
    fail Fault(:different_things, spot, "a scale's zero has to measure the same thing as its step")
  }

  if unit.clashing_kinds(step) is some((of_zero, of_step)) {
    contrast = "this zero is a fraction by {of_zero.word}, but the step is one by {of_step.word}"
    fail Fault(:different_things, spot, contrast)
  }

  if unit.role is :difference {
    fail Fault(:level_and_difference, spot, "a scale's zero has to be a level, not a difference")
  }

  step.counted_from(
    unit.in_bases(reading).bounded()
      else fail Fault(:out_of_range, spot, "this zero has too many digits to work with")
  )
}
