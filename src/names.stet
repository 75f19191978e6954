// The names that units go by, and the unit that a whole text stands for.

part names/formulas, names/fractions

import ./ambiguous
import ./dimension { Base, Dimension }
import ./fraction { Fraction, equal_in_turn, equal_products, whole }
import ./fraction_kind { FractionKind, Numerator }
import ./grammar { Formula, Term }
import ./problem { Fault, Span }
import ./ratio { Ratio }
import ./tokens { Token, digits }
import ./unit { Unit }

// Each prefixed name, such as mL, has an entry of its own. So a name is never split while text is
// read, and two units that would share a spelling clash as soon as the second is added.
pub type Names { units: Map<Text, Unit> }

// Whether a unit also goes by its name after each metric prefix, as mL and kL do.
pub type Prefixes = without_prefixes | with_prefixes

// A spelling that already means something.
pub data Taken { spelling: Text }

// Each has its power of ten. Unicode has two characters for micro.
const metric_prefixes: List<(Text, Int)> = [
  ("a", -18),
  ("f", -15),
  ("p", -12),
  ("n", -9),
  ("u", -6),
  ("\u{b5}", -6),
  ("\u{3bc}", -6),
  ("m", -3),
  ("c", -2),
  ("d", -1),
  ("da", 1),
  ("h", 2),
  ("k", 3),
  ("M", 6),
  ("G", 9),
  ("T", 12),
]

pub fn Names.new() -> Names { Names { units: Map() } }

pub spec fn Names.keeps_meanings_of(self, earlier: Names) -> Bool {
  every name: Text {
    earlier.find(name) is none or identical(@find(name), earlier.find(name))
  }
}

spec fn is_prefixed(spelling: Str, name: Str) -> Bool {
  ambiguous.advice(spelling) is none
    and any (prefix, _) in metric_prefixes { spelling == prefix + name }
}

spec fn is_scaled_by_prefix(spelling: Str, meaning: Unit, name: Str, unit: Unit) -> Bool {
  any (prefix, exponent) in metric_prefixes {
    spelling == prefix + name and meaning.is_multiple_of(unit, whole(10).power(exponent))
  }
}

pub spec fn Names.has_room_for(self, name: Str, prefixes: Prefixes) -> Bool {
  not @units.has(name) and every spelling: Text {
    if prefixes is :with_prefixes and is_prefixed(spelling, name) {
      not @units.has(spelling) and not marks_difference(spelling)
    }
  }
}

// Whether `name` means `unit`, it has its prefixed forms if they're wanted, and no other is new.
pub spec fn Names.has_gained(
  self,
  earlier: Names,
  name: Str,
  unit: Unit,
  prefixes: Prefixes,
) -> Bool {
  every spelling: Text {
    if spelling == name {
      identical(@units.get(spelling), some(unit))
    } else if prefixes is :with_prefixes and is_prefixed(spelling, name) {
      @units.get(spelling) is some(meaning) and is_scaled_by_prefix(spelling, meaning, name, unit)
    } else {
      identical(@units.get(spelling), earlier.units.get(spelling))
    }
  }
}

pub fn Names.add(edit self, name: Str, unit: Unit, prefixes: Prefixes) fails Taken {
  claim @keeps_meanings_of(old self)
  claim if fails { identical(self, old self) }
  claim succeeds == (old self).has_room_for(name, prefixes)
  claim if succeeds { @has_gained(old self, name, unit, prefixes) }

  if @units.has(name) { fail Taken { spelling: name } }

  entries = if prefixes is :with_prefixes { prefixed_forms(name, unit) } else { [] }
  for (spelling, _) in entries {
    // The prefix d would turn "elta_K" into "delta_K".
    if @units.has(spelling) or marks_difference(spelling) { fail Taken { spelling } }
  }

  for at, (spelling, meaning) in entries {
    invariant every known, earlier in old @units { identical(@units.get(known), earlier) }
    invariant every i in 0..at { @units.has(entries[i].0) }
    invariant every key, value in @units {
      (old @units).has(key)
        or (prefixes is :with_prefixes
          and is_prefixed(key, name)
          and is_scaled_by_prefix(key, value, name, unit))
    }

    @units[spelling] = meaning
  }

  @units[name] = unit
}

fn prefixed_forms(name: Str, unit: Unit) -> List<(Text, Unit)> {
  claim every (spelling, meaning) in result {
    is_prefixed(spelling, name) and is_scaled_by_prefix(spelling, meaning, name, unit)
  }

  claim every spelling: Text {
    if is_prefixed(spelling, name) {
      any entry in result { entry.0 == spelling }
    }
  }

  var entries = List<(Text, Unit)>()
  for (prefix, exponent) in metric_prefixes {
    factor = Ratio.of(10).power(exponent) else panic("a prefix is a small power of ten")
    spelling = prefix + name

    // Otherwise giving prefixes to the henry would quietly settle what pH means.
    if ambiguous.advice(spelling) is not none { continue }

    meaning = unit.scaled(factor)
    spec size = unit.size.value()
    spec exact = whole(10).power(exponent)
    proof equal_products(size, size, factor.value(), exact)
    entries.push((spelling, meaning))
  }

  entries
}

spec fn is_multiplied_by_numbers(terms: [Term], at: Int) -> Bool {
  terms.size > 1 and others_are_numbers(terms, at) and terms.get(at)?.power == 1
}

pub fn Names.read(self, text: [u8]) -> Unit fails Fault {
  claim if fails fault { fault.span.is_within(text.size) }

  // Numbers never change what a name's readings stand for, so they can't make a level a difference.
  claim if succeeds and grammar.parse(text) is :compound(terms) {
    every at, term in terms {
      if is_multiplied_by_numbers(terms, at) and @named_by(term) is some(unit) {
        identical(result.role, unit.role)
      }
    }
  }

  // A text means what its formula does, so the claims on `evaluate` reach the exported calls.
  claim succeeds
    == (grammar.parse(text) returns formula
      and @evaluate(formula) succeeds
      and @doubt_about_scale(formula) is none)
  claim if succeeds { identical(result, @evaluate(grammar.parse(text))) }

  formula = grammar.parse(text)
  unit = @evaluate(formula)
  if @doubt_about_scale(formula) is some(fault) { fail fault }
  unit
}

// Reads the step of a scale. That can only be a difference, so "0.1 °C" has one meaning here.
pub fn Names.read_step(self, text: [u8]) -> Unit fails Fault {
  claim if fails fault { fault.span.is_within(text.size) }
  claim succeeds == (grammar.parse(text) returns formula and @evaluate(formula) succeeds)
  claim if succeeds { identical(result, @evaluate(grammar.parse(text))) }

  @evaluate(grammar.parse(text))
}

// Reads a fact such as "180.16 g/mol", which is unit text that begins with a number.
pub fn Names.read_fact(self, text: [u8]) -> Unit fails Fault {
  claim if fails fault { fault.span.is_within(text.size) }

  // It's accepted just if it's unit text that begins with a number, and means what that does.
  claim succeeds
    == (@read(text) succeeds
      and tokens.split(text) returns all
      and all.first()?.kind is some(:number(_)))
  claim if succeeds { identical(result, @read(text)) }

  if tokens.split(text).first()?.kind is not some(:number(_)) {
    spot = Span.all_of(text)
    fail Fault(:bad_syntax, spot, "a fact has to begin with a number, as in 180.16 g/mol")
  }

  formula = grammar.parse(text)
  unit = @evaluate(formula)
  if @doubt_about_scale(formula) is some(fault) {
    is_temperature = unit.dimension == Dimension.of(:temperature)
    advice = if is_temperature { kelvin_advice } else { level_advice }
    fail Fault { ..fault, message: "a fact can't be a level; {advice}" }
  }

  unit
}

const level_advice = "for a difference, write Δ, as in 10 Δ°C"

const kelvin_advice = "Δ°C is only for a change, and an absolute temperature, as in the gas law, has to be in kelvins, as in 298.15 ΔK"

// As a compound, "0.1 °C" is a difference. But instruments often report a level in tenths.
fn Names.doubt_about_scale(self, formula: Formula) -> Fault? {
  claim (result is not none)
    == (formula is :compound(terms) and any at, term in terms {
      is_multiplied_by_numbers(terms, at) and @named_by(term)?.role is some(:level(_))
    })

  claim if result is some(fault) and formula is :compound(terms) {
    fault.reason is :ambiguous
      and any term in terms { term.atom is :name(_) and fault.span == term.span }
  }

  :compound(terms) = formula else return none
  term = try only_name(terms)
  :name(name) = term.atom else never
  if terms.size == 1 or term.power != 1 or @find(name)?.role is not some(:level(_)) { return none }

  advice = "write Δ{name} for a difference, or define a scale for a level"
  Fault(:ambiguous, term.span, "a number times {name} could be a level or a difference; {advice}")
}

// Returns the scale that counts in steps of `step` from the reading in `zero`, such as "273.15 K".
pub fn Names.read_scale(self, step: Unit, zero: [u8]) -> Unit fails Fault {
  // The scale has the step's size, and on it 0 stands for what the reading in `zero` does.
  claim if succeeds {
    identical(result.dimension, step.dimension)
      and result.size == step.size
      and result.fraction_kind == step.fraction_kind
      and result.role is :level(_)
  }

  claim if succeeds
      and grammar.parse_reading(zero) returns (reading, formula)
      and @evaluate(formula) returns unit {
    unit.dimension == step.dimension
      and (unit.fraction_kind is none
        or step.fraction_kind is none
        or unit.fraction_kind == step.fraction_kind)
      and unit.role is not :difference
      and result.origin().equals(unit.meaning_of(reading.value()))
  }

  claim if fails fault { fault.span.is_within(zero.size) }

  (reading, formula) = grammar.parse_reading(zero)
  unit = @evaluate(formula)
  spot = Span.all_of(zero)
  if unit.dimension != step.dimension {
    fail Fault(:different_things, spot, "a scale's zero has to measure the same thing as its step")
  }

  if unit.clashing_kinds(step) is some((of_zero, of_step)) {
    contrast = "this zero is a fraction by {of_zero.word}, but the step is one by {of_step.word}"
    fail Fault(:different_things, spot, contrast)
  }

  if unit.role is :difference {
    fail Fault(:level_and_difference, spot, "a scale's zero has to be a level, not a difference")
  }

  step.counted_from(
    unit.in_bases(reading).bounded()
      else fail Fault(:out_of_range, spot, "this zero has too many digits to work with")
  )
}

// Unicode has two characters for Δ.
const difference_marks: List<Text> = ["delta_", "\u{394}", "\u{2206}"]

// Returns what follows the mark in a name such as Δ°C or delta_degC, or none if it has no mark.
fn after_difference_mark(name: Str) -> Str? {
  for mark in difference_marks {
    if name.strip_prefix(mark) is some(rest) { return rest }
  }

  none
}

pub fn marks_difference(name: Str) -> Bool { after_difference_mark(name) is not none }

// Reads the name for a new unit. A prefix multiplies the whole unit, so with prefixes on "m3",
// "cm3" would be ten liters.
pub fn Names.new_name(self, text: [u8], prefixes: Prefixes) -> Text fails Fault {
  claim if read_word(text) fails first { fails fault and fault == first }

  // A good word is refused just if it's to take prefixes, and looks like a power of a known unit.
  claim if read_word(text) returns word {
    if prefixes is :with_prefixes and @looks_like_power(word) {
      fails fault and fault.reason is :bad_name and fault.span == Span { start: 0, end: text.size }
    } else {
      succeeds and result == word
    }
  }

  name = read_word(text)
  if prefixes is :with_prefixes and @looks_like_power(name) {
    doubt =
      "\"{name}\" can't take prefixes, since the digit in \"c{name}\" could raise the prefix too"
    advice = "define each form by itself, without prefixes"
    fail Fault(:bad_name, Span.all_of(text), "{doubt}; {advice}")
  }

  name
}

// Whether all that comes before its first digit is a known unit, as in "m3" and "m3h".
fn Names.looks_like_power(self, name: Str) -> Bool {
  name.bytes.find_in(digits) is some(at) and @find(name[..at]) is not none
}

// Reads one word, which has to be one that unit text can refer to.
fn read_word(text: [u8]) -> Text fails Fault {
  claim if succeeds { not marks_difference(result) }
  claim if fails fault { fault.span.is_within(text.size) }

  spot = Span.all_of(text)
  [Token { kind: :name(name), .. }] = tokens.split(text) else fail Fault(
    :bad_name,
    spot,
    "a name is one word of letters, digits and _, with no digit first",
  )

  if marks_difference(name) {
    fail Fault(:bad_name, spot, "a name can't begin with Δ or delta_, which mark a difference")
  }

  // Otherwise "5E2" could be five of that unit, or five hundred.
  if name.bytes is ['e' | 'E', '0'..='9', ..] {
    fail Fault(:bad_name, spot, "a name can't begin with e or E and a digit, since 5E2 is a number")
  }

  name
}

fn Names.find(self, name: Str) -> Unit? {
  // Only an exact spelling is found, and a mark changes nothing but its role.
  claim marks_difference(name) or identical(result, @units.get(name))
  claim if after_difference_mark(name) is some(plain) {
    if @units.get(plain) is some(unit) {
      result is some(change)
        and change.role is :difference
        and identical(change.size, unit.size)
        and identical(change.dimension, unit.dimension)
        and change.fraction_kind == unit.fraction_kind
    } else {
      result is none
    }
  }

  plain = after_difference_mark(name) else return @units.get(name)
  @units.get(plain)?.as_difference()
}

// Says why a name has no unit. It may suggest other names, but never uses one.
fn Names.refusal_of(self, name: Str, span: Span) -> Fault {
  if ambiguous.advice(name) is some(advice) {
    return Fault(:ambiguous, span, "\"{name}\" could be {advice}")
  }

  similar = @similar_to(name)
  hint = if similar.is_empty() { "" } else { "; did you mean {similar.join(" or ")}?" }
  Fault(:unknown_unit, span, "\"{name}\" isn't a known unit{hint}")
}

// Finds the usual slips: the wrong case, and a power with no ^.
fn Names.similar_to(self, name: Str) -> List<Text> {
  stem = name.trim_end_chars(digits)
  if @units.has(stem) and name.strip_prefix(stem) is some(power) { return ["{stem}^{power}"] }

  @units.keys().filter(known => known.equals_no_case_ascii(name))
}
