// Reads units as a technician types them, and converts readings between them.
//
// Each text is UTF-8. It's passed as bytes, so that text in another encoding gets a Problem like
// any other mistake, and doesn't stop the calling program.

// A panic would abort the calling program.
must only panic explicitly

import ./src/converter {
  Conversion, Converter, are_different_fractions, has_missing_base, level_bars_inverse,
  measure_inverses, measure_the_same, mix_level_and_difference, puzzle_of,
}
import ./src/explain { Request, Typed }
import ./src/names { Names, Prefixes, marks_difference }
import ./src/problem { Fault, Input, Problem, Span, fact_input, max_facts }
import ./src/ratio { Ratio }
import ./src/starter { starter }
import ./src/unit { Unit }
import ./src/ways { Way }

// The units that a lab knows.
//
// The two claims here bind every call that edits a registry, even one that's added later, and the
// prover proves them. But the C header lists a claim of this form as not proved, even in a release,
// so each such call states them again, and a release's header lists those as proved.
pub type Registry { names: Names }
  // A name that meant something never comes to mean anything else.
  claim every method { @names.keeps_meanings_of(old @names) }
  claim every method {
    if fails { identical(self, old self) }
  }

// Makes a registry of the well-known units.
export fn Registry.new() -> Registry { Registry { names: starter } }

// Returns a converter for readings in `from` that are wanted in `to`, or explains why there's none.
export fn Registry.converter(self, from: [u8], to: [u8]) -> Converter fails Problem {
  claim terminates
  claim never panics except ["deep recursion", ratio.divided_exactly, Ratio.to_float]

  // A mismatch is given its true reason, and units that go together are refused only if a double
  // can't hold the conversion.
  claim if @names.read(from) returns a and @names.read(to) returns b {
    if not measure_the_same(a, b) {
      fails Problem { reason: :different_things, .. }
    } else if mix_level_and_difference(a, b) {
      fails Problem { reason: :level_and_difference, .. }
    } else if Conversion.between(a, b).fits_doubles() {
      succeeds
    } else {
      fails Problem { reason: :out_of_range, .. }
    }
  }

  // Being at a temperature only ever converts to being at one, whatever the lab has defined. So no
  // chain of converters leads from that to warming, or back.
  claim if succeeds and @names.read(from).dimension.power_of(:temperature) != 0 {
    (@names.read(from).role is :level(_)) == (@names.read(to).role is :level(_))
  }

  // A fraction never converts straight to one of something else, whatever the lab calls them.
  claim if succeeds
      and @names.read(from).fraction_kind is some(kind)
      and @names.read(to).fraction_kind is some(wanted) {
    kind == wanted
  }

  // A reading is only inverted when that's asked for.
  claim if succeeds { not result.inverts }

  // The converter has the exact conversion's factor and offset, each rounded once.
  claim if succeeds {
    result.is_rounded_from(Conversion.between(@names.read(from), @names.read(to)))
  }

  // A text that's refused is blamed for its own fault.
  claim if @names.read(from) fails fault { fails problem and problem.reports(fault, :from) }
  claim if @names.read(from) succeeds and @names.read(to) fails fault {
    fails problem and problem.reports(fault, :to)
  }

  source = @typed(:from, from)
  target = @typed(:to, to)
  Converter.between(source.unit, target.unit) catch mismatch {
    fail Request { source, target }.explain(mismatch)
  }
}

// Returns a converter through up to four facts, such as "180.16 g/mol", each of which has to
// multiply or divide once. They hold for this converter alone, and `use_of_fact` says how each was
// used.
export fn Registry.converter_with_facts(self, from: [u8], to: [u8], facts: [[u8]]) -> Converter
    fails Problem {
  claim terminates
  claim never panics except ["deep recursion", ratio.divided_exactly, Ratio.to_float]

  // With no facts, it answers as `converter` does.
  claim if facts.is_empty() and @converter(from, to) returns plain {
    succeeds and identical(result, plain)
  }

  claim if facts.is_empty() and @converter(from, to) fails plain {
    fails problem and problem == plain
  }

  // A reading is only inverted when that's asked for.
  claim if succeeds { not result.inverts }

  // No fact lets a level in or out, or lets one kind of fraction become another.
  claim if succeeds and not facts.is_empty() {
    @names.read(from).role is not :level(_)
      and @names.read(to).role is not :level(_)
      and not are_different_fractions(@names.read(from), @names.read(to))
      and not has_missing_base(@names.read(from), @names.read(to), @read_facts(facts))
  }

  // Every fact is used once, in the only way that fits, and the exact factor is rounded once.
  claim if succeeds and not facts.is_empty() {
    puzzle_of(@names.read(from), @names.read(to), @read_facts(facts)).is_solved_only_by(result.way)
      and result.is_rounded_from(
        Conversion.through(@names.read(from), @names.read(to), @read_facts(facts), result.way)
      )
  }

  // Texts that can be read are refused only for a reason that's true of them.
  claim if not facts.is_empty()
      and @names.read(from) returns a
      and @names.read(to) returns b
      and @read_facts(facts) returns units
      and fails problem {
    match problem.reason {
      :level_and_difference => a.role is :level(_) or b.role is :level(_)
      :different_things => are_different_fractions(a, b)
        or has_missing_base(a, b, units)
        or puzzle_of(a, b, units).has_misfit(:no_way)
      :ambiguous => any one: Way {
        any other: Way { puzzle_of(a, b, units).has_misfit(:several(one, other)) }
      }
      :fact_not_needed => problem.input.fact_position() is some(at)
        and puzzle_of(a, b, units).has_misfit(:unneeded(at))
      :out_of_range => any way: Way {
        puzzle_of(a, b, units).is_solved_only_by(way)
          and not Conversion.through(a, b, units, way).fits_doubles()
      }
      else => false
    }
  }

  // The first text that's refused is blamed for its own fault.
  claim if @names.read(from) fails fault { fails problem and problem.reports(fault, :from) }
  claim if @names.read(from) succeeds and @names.read(to) fails fault {
    fails problem and problem.reports(fault, :to)
  }

  claim if @names.read(from) succeeds
      and @names.read(to) succeeds
      and @read_facts(facts) fails first {
    fails problem and problem == first
  }

  if facts.is_empty() { return @converter(from, to) }

  source = @typed(:from, from)
  target = @typed(:to, to)
  fact_units = @read_facts(facts)
  Converter.through(source.unit, target.unit, fact_units) catch mismatch {
    fail Request { source, target, fact_texts: facts, fact_units }.explain(mismatch)
  }
}

// Returns a converter that gives one over each reading, as from "MΩ·cm" to "µS/cm". The wanted unit
// has to measure one over what the first does.
export fn Registry.inverse_converter(self, from: [u8], to: [u8]) -> Converter fails Problem {
  claim terminates
  claim never panics except ["deep recursion", ratio.divided_exactly, Ratio.to_float]

  // A mismatch is given its true reason, and units that are each other's inverses are otherwise
  // refused only if a double can't hold the factor.
  claim if @names.read(from) returns a and @names.read(to) returns b {
    if not measure_inverses(a, b) {
      fails Problem { reason: :different_things, .. }
    } else if level_bars_inverse(a, b) {
      fails Problem { reason: :level_and_difference, .. }
    } else if Conversion.to_inverse(a, b).fits_doubles() {
      succeeds
    } else {
      fails Problem { reason: :out_of_range, .. }
    }
  }

  // No inverse leads from being at a temperature to warming, or back, so no chain of them does.
  claim if succeeds and @names.read(from).dimension.power_of(:temperature) != 0 {
    @names.read(to).dimension.power_of(:temperature) != 0
      and (@names.read(from).role is :level(_)) == (@names.read(to).role is :level(_))
  }

  // Inverting never turns a fraction into one of something else, whatever the lab calls them.
  claim if succeeds
      and @names.read(from).fraction_kind is some(kind)
      and @names.read(to).fraction_kind is some(wanted) {
    kind == wanted
  }

  // The converter inverts, and has the exact factor rounded once.
  claim if succeeds {
    result.inverts
      and result.is_rounded_from(Conversion.to_inverse(@names.read(from), @names.read(to)))
  }

  // A text that's refused is blamed for its own fault.
  claim if @names.read(from) fails fault { fails problem and problem.reports(fault, :from) }
  claim if @names.read(from) succeeds and @names.read(to) fails fault {
    fails problem and problem.reports(fault, :to)
  }

  source = @typed(:from, from)
  target = @typed(:to, to)
  Converter.to_inverse(source.unit, target.unit) catch mismatch {
    fail Request { source, target }.explain(mismatch)
  }
}

// Defines a unit in terms of known ones, as "drop" is "0.05 mL". A name can be defined only once.
export fn Registry.define(edit self, name: [u8], definition: [u8], prefixes: Prefixes)
    fails Problem {
  claim terminates
  claim never panics except ["deep recursion", ratio.divided_exactly, names.prefixed_forms]
  claim @names.keeps_meanings_of(old @names)
  claim if fails { identical(self, old self) }

  // Unless it's taken, the name comes to mean what the definition did.
  claim if (old @names).read_new_name(name, prefixes) returns word
      and (old @names).read(definition) returns unit {
    if (old @names).has_room_for(word, prefixes) {
      succeeds and @names.has_gained(old @names, word, unit, prefixes)
    } else {
      fails Problem { reason: :name_taken, input: :name, .. }
    }
  }

  // A text that's refused is blamed for its own fault.
  claim if (old @names).read_new_name(name, prefixes) fails fault {
    fails problem and problem.reports(fault, :name)
  }

  claim if (old @names).read_new_name(name, prefixes) succeeds
      and (old @names).read(definition) fails fault {
    fails problem and problem.reports(fault, :definition)
  }

  word = @name_argument(name, prefixes)
  @add(name, word, @unit_argument(:definition, definition), prefixes)
}

// Defines a unit for a new kind of thing, such as "cell", which converts to no unit known so far.
export fn Registry.define_base(edit self, name: [u8], prefixes: Prefixes) fails Problem {
  claim terminates
  claim never panics except ["deep recursion", ratio.divided_exactly, names.prefixed_forms]
  claim @names.keeps_meanings_of(old @names)
  claim if fails { identical(self, old self) }

  // Unless it's taken, the name comes to mean one of a base that's called after it.
  claim if (old @names).read_new_name(name, prefixes) returns word {
    if (old @names).has_room_for(word, prefixes) {
      succeeds and @names.has_gained(old @names, word, Unit.base(:own(word)), prefixes)
    } else {
      fails Problem { reason: :name_taken, input: :name, .. }
    }
  }

  // A text that's refused is blamed for its own fault.
  claim if (old @names).read_new_name(name, prefixes) fails fault {
    fails problem and problem.reports(fault, :name)
  }

  word = @name_argument(name, prefixes)
  @add(name, word, Unit.base(:own(word)), prefixes)
}

// Defines a scale with an offset. `definition` is the size of one step, and `zero` is the reading,
// in a known unit, at which this scale reads 0. So "psig" may be "psi" from "14.696 psi".
export fn Registry.define_scale(edit self, name: [u8], definition: [u8], zero: [u8]) fails Problem {
  claim terminates
  claim never panics except ["deep recursion", ratio.divided_exactly, names.prefixed_forms]
  claim @names.keeps_meanings_of(old @names)
  claim if fails { identical(self, old self) }

  // Unless it's taken, the name comes to mean the scale with that step and zero, and has no
  // prefixes.
  claim if (old @names).read_new_name(name, :without_prefixes) returns word
      and (old @names).read_step(definition) returns step
      and (old @names).read_scale(step, zero) returns scale {
    if (old @names).has_room_for(word, :without_prefixes) {
      succeeds and @names.has_gained(old @names, word, scale, :without_prefixes)
    } else {
      fails Problem { reason: :name_taken, input: :name, .. }
    }
  }

  // A text that's refused is blamed for its own fault.
  claim if (old @names).read_new_name(name, :without_prefixes) fails fault {
    fails problem and problem.reports(fault, :name)
  }

  claim if (old @names).read_new_name(name, :without_prefixes) succeeds
      and (old @names).read_step(definition) fails fault {
    fails problem and problem.reports(fault, :definition)
  }

  claim if (old @names).read_new_name(name, :without_prefixes) succeeds
      and (old @names).read_step(definition) returns step
      and (old @names).read_scale(step, zero) fails fault {
    fails problem and problem.reports(fault, :zero)
  }

  word = @name_argument(name, :without_prefixes)
  step = @names.read_step(definition) catch fault { fail fault.located(:definition, definition) }
  scale = @names.read_scale(step, zero) catch fault { fail fault.located(:zero, zero) }
  @add(name, word, scale, :without_prefixes)
}

// Keeps a unit's text beside it, to explain a mismatch with.
fn Registry.typed(self, input: Input, text: [u8]) -> Typed fails Problem {
  Typed { text, unit: @unit_argument(input, text) }
}

// Reads an argument that's unit text, and blames any fault on it.
fn Registry.unit_argument(self, input: Input, text: [u8]) -> Unit fails Problem {
  @names.read(text) catch fault { fail fault.located(input, text) }
}

fn Registry.read_facts(self, facts: [[u8]]) -> List<Unit> fails Problem {
  claim succeeds
    == (facts.size <= max_facts and every text in facts { @names.read_fact(text) succeeds })
  claim if succeeds {
    result.size == facts.size
      and every at, text in facts { identical(result[at], @names.read_fact(text)) }
  }

  claim if fails problem {
    any at, text in facts {
      (every earlier in facts[..at] { @names.read_fact(earlier) succeeds })
        and if at < max_facts {
          @names.read_fact(text) fails fault and problem.reports(fault, fact_input(at))
        } else {
          problem.reason is :out_of_range and problem.input is :fifth_fact
        }
    }
  }

  var units = List<Unit>()
  for at, text in facts {
    if at >= max_facts {
      fail Fault(:out_of_range, Span.all_of(text), "there can't be more than {max_facts} facts")
        .located(:fifth_fact, text)
    }

    units.push(@names.read_fact(text) catch fault { fail fault.located(fact_input(at), text) })
  }

  units
}

// Reads a definition's `name` argument, and blames any fault on it.
fn Registry.name_argument(self, typed: [u8], prefixes: Prefixes) -> Text fails Problem {
  @names.read_new_name(typed, prefixes) catch fault { fail fault.located(:name, typed) }
}

fn Registry.add(edit self, typed: [u8], name: Str, unit: Unit, prefixes: Prefixes) fails Problem {
  @names.add(name, unit, prefixes) catch taken {
    clash = if taken.spelling == name { "" } else { "\"{name}\" can't take prefixes, since " }
    meaning = if marks_difference(taken.spelling) {
      "means a difference"
    } else {
      "is already a unit"
    }

    message = "{clash}\"{taken.spelling}\" {meaning}"
    fail Fault(:name_taken, Span.all_of(typed), message).located(:name, typed)
  }
}
