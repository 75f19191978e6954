// Decides whether one unit converts to another, and converts readings if it does.

import ./dimension { Base }
import ./fraction {
  Fraction, adds_back, cancels, distributes, equal_in_turn, equal_products, equal_sums, whole,
}
import ./fraction_kind { FractionKind }
import ./ratio { Ratio }
import ./unit { Role, Unit }
import ./ways { FactUse, Misfit, Puzzle, Way }

// Converts readings from one unit to another. It doesn't depend on the registry that made it.
pub type Converter { factor: F64, offset: F64, pub readonly inverts: Bool, pub readonly way: Way }

// A conversion before it's rounded. One that inverts divides its factor by the reading, and has no
// offset.
pub data Conversion { factor: Ratio, offset: Ratio, inverts: Bool = false }

pub type Mismatch =
  | different_things
  | different_fractions(FractionKind, FractionKind)
  | level_and_difference
  | too_far_apart
  // These two only arise for an inverse.
  | not_inverses
  | offset_in_inverse
  // The rest only arise with facts.
  | level_with_facts
  | misfit(Misfit)
  | lacks_base_of(FractionKind)

pub spec fn measure_the_same(a: Unit, b: Unit) -> Bool {
  every base: Base { a.dimension.power_of(base) == b.dimension.power_of(base) }
    and (a.fraction_kind is none or b.fraction_kind is none or a.fraction_kind == b.fraction_kind)
}

pub spec fn measure_inverses(a: Unit, b: Unit) -> Bool {
  every base: Base { a.dimension.power_of(base) + b.dimension.power_of(base) == 0 }
    and not are_different_fractions(a, b)
}

// Whether either unit has an offset, or one is a level and the other a difference.
pub spec fn level_bars_inverse(a: Unit, b: Unit) -> Bool {
  a.origin().top != 0 or b.origin().top != 0 or mix_level_and_difference(a, b)
}

pub spec fn mix_level_and_difference(a: Unit, b: Unit) -> Bool {
  (a.role is :level(_) and b.role is :difference) or (a.role is :difference and b.role is :level(_))
}

pub spec fn Conversion.applied_to(self, reading: Fraction) -> Fraction {
  if @inverts { return reading.inverse().times(@factor.value()) }

  reading.times(@factor.value()).plus(@offset.value())
}

pub spec fn Conversion.fits_doubles(self) -> Bool {
  @factor.value().fits_double() and @offset.value().fits_double()
}

pub spec fn Converter.is_rounded_from(self, exact: Conversion) -> Bool {
  identical(exact.factor.to_float(), some(@factor))
    and identical(exact.offset.to_float(), some(@offset))
    and @inverts == exact.inverts
}

pub spec fn are_different_fractions(a: Unit, b: Unit) -> Bool {
  a.fraction_kind is some(kind) and b.fraction_kind is some(other) and kind != other
}

// Whether just one of the units is a fraction, and no fact has a power of its base.
pub spec fn lack_a_base(a: Unit, b: Unit, facts: [Unit]) -> Bool {
  match (a.fraction_kind, b.fraction_kind) {
    (some(kind), none) | (none, some(kind)) => every fact in facts {
      fact.dimension.power_of(kind.base) == 0
    }
    else => false
  }
}

// What `start` comes to when it's multiplied or divided by each fact, as `way` says.
spec fn size_after(start: Fraction, facts: [Unit], way: [FactUse?]) -> Fraction {
  last = facts.last() else return start
  use = way.get(facts.size - 1) else return start
  size_after(start, facts[..facts.size - 1], way).times(factor_by(last, use))
}

spec fn factor_by(fact: Unit, use: FactUse?) -> Fraction {
  match use {
    some(:multiplied) => fact.size.value()
    some(:divided) => fact.size.value().inverse()
    none => whole(1)
  }
}

pub fn Conversion.between(source: Unit, target: Unit) -> Conversion {
  // A converted reading stands for just what the reading did.
  claim every reading: Ratio {
    target.meaning_of(result.applied_to(reading.value())).equals(source.meaning_of(reading.value()))
  }

  // Only a scale that stands alone brings an offset.
  claim if source.role is not :level(_) and target.role is not :level(_) { result.offset.is_zero() }

  gap = source.zero().plus(target.zero().negated())
  prove if source.role is not :level(_) and target.role is not :level(_) { gap.value().top == 0 }
  exact = Conversion { factor: source.size.over(target.size), offset: gap.over(target.size) }
  prove every reading: Ratio {
    target.meaning_of(exact.applied_to(reading.value())).equals(source.meaning_of(reading.value()))
  } by {
    keeps_meaning(exact, source, target, gap.value(), reading.value())
  }

  exact
}

table can_convert(source: Role, target: Role) -> Bool {
  :level(_)   | :difference => false
  :difference | :level(_)   => false
  _           | _           => true
}

pub fn Converter.between(source: Unit, target: Unit) -> Converter fails Mismatch {
  claim (fails :different_things | :different_fractions(_, _))
    == not measure_the_same(source, target)
  claim (fails :level_and_difference)
    == (measure_the_same(source, target) and mix_level_and_difference(source, target))
  claim if measure_the_same(source, target) and not mix_level_and_difference(source, target) {
    succeeds == Conversion.between(source, target).fits_doubles()
  }

  claim if succeeds { result.is_rounded_from(Conversion.between(source, target)) }
  claim if fails mismatch { mismatch is not :misfit(_) }

  if source.dimension != target.dimension { fail :different_things }
  if source.clashing_kinds(target) is some((from, to)) { fail :different_fractions(from, to) }
  if not can_convert(source.role, target.role) { fail :level_and_difference }

  Converter.rounded(Conversion.between(source, target), []) else fail :too_far_apart
}

pub fn Conversion.to_inverse(source: Unit, target: Unit) -> Conversion {
  // What an inverted reading stands for, times what the reading did, is one.
  claim every reading: Ratio {
    if reading.value().top != 0 and source.origin().top == 0 and target.origin().top == 0 {
      target.meaning_of(result.applied_to(reading.value()))
        .times(source.meaning_of(reading.value()))
        .equals(whole(1))
    }
  }

  claim result.inverts and result.offset.is_zero()

  steps = source.size.times(target.size)
  exact = Conversion { factor: Ratio.of(1).over(steps), offset: Ratio.of(0), inverts: true }
  prove every reading: Ratio {
    if reading.value().top != 0 and source.origin().top == 0 and target.origin().top == 0 {
      target.meaning_of(exact.applied_to(reading.value()))
        .times(source.meaning_of(reading.value()))
        .equals(whole(1))
    }
  } by {
    inverts_meaning(exact, source, target, steps.value(), reading.value())
  }

  exact
}

// Returns the converter that gives one over each reading.
pub fn Converter.to_inverse(source: Unit, target: Unit) -> Converter fails Mismatch {
  claim (fails :not_inverses | :different_fractions(_, _)) == not measure_inverses(source, target)
  claim (fails :offset_in_inverse | :level_and_difference)
    == (measure_inverses(source, target) and level_bars_inverse(source, target))
  claim if measure_inverses(source, target) and not level_bars_inverse(source, target) {
    if Conversion.to_inverse(source, target).fits_doubles() {
      succeeds
    } else {
      fails :too_far_apart
    }
  }

  claim if succeeds {
    result.is_rounded_from(Conversion.to_inverse(source, target))
  }

  if not source.dimension.is_inverse_of(target.dimension) { fail :not_inverses }
  if source.clashing_kinds(target) is some((from, to)) { fail :different_fractions(from, to) }
  if source.has_offset() or target.has_offset() { fail :offset_in_inverse }

  // Otherwise K would invert to 1/K, and that to ΔK.
  if not can_convert(source.role, target.role) { fail :level_and_difference }

  Converter.rounded(Conversion.to_inverse(source, target), []) else fail :too_far_apart
}

// Returns the converter that multiplies or divides by each fact once.
pub fn Converter.through(source: Unit, target: Unit, facts: [Unit]) -> Converter fails Mismatch {
  spec puzzle = puzzle_of(source, target, facts)
  spec has_level = source.role is :level(_) or target.role is :level(_)

  claim if succeeds {
    not are_different_fractions(source, target)
      and not has_level
      and not lack_a_base(source, target, facts)
      and puzzle.is_solved_only_by(result.way)
      and result.is_rounded_from(Conversion.through(source, target, facts, result.way))
  }

  // Each refusal is true.
  claim if fails mismatch {
    match mismatch {
      :different_fractions(_, _) => are_different_fractions(source, target)
      :level_with_facts => has_level
      :misfit(misfit) => puzzle.has_misfit(misfit)
      :lacks_base_of(_) => lack_a_base(source, target, facts)
      :too_far_apart => any way: Way {
        puzzle.is_solved_only_by(way)
          and not Conversion.through(source, target, facts, way).fits_doubles()
      }
      :different_things | :level_and_difference | :not_inverses | :offset_in_inverse => false
    }
  }

  if source.clashing_kinds(target) is some((from, to)) { fail :different_fractions(from, to) }
  if source.role is :level(_) or target.role is :level(_) { fail :level_with_facts }

  // This comes before the rule on one fraction, so that % and mL/L aren't called different things.
  way = puzzle_of(source, target, facts).solve() catch misfit { fail :misfit(misfit) }
  if unsupported_kind(source, target, facts) is some(kind) { fail :lacks_base_of(kind) }

  exact = Conversion.through(source, target, facts, way)
  Converter.rounded(exact, way) else fail :too_far_apart
}

pub fn puzzle_of(source: Unit, target: Unit, facts: [Unit]) -> Puzzle {
  claim identical(result.source, source.dimension) and identical(result.target, target.dimension)
  claim result.facts.size == facts.size
    and every at, fact in facts { identical(result.facts[at], fact.dimension) }

  dimensions = facts.map(fact => fact.dimension)
  Puzzle { source: source.dimension, target: target.dimension, facts: dimensions }
}

// Returns the kind of the one unit that's a fraction, if no fact has that kind's base. Otherwise a
// density alone would turn mmol/mol into mg/L, as if it were mg/kg.
pub fn unsupported_kind(source: Unit, target: Unit, facts: [Unit]) -> FractionKind? {
  claim (result is not none) == lack_a_base(source, target, facts)

  if source.fraction_kind is not none and target.fraction_kind is not none { return none }

  kind = try (source.fraction_kind else target.fraction_kind)
  if facts.any(fact => fact.dimension.power_of(kind.base) != 0) { none } else { kind }
}

// The size has no limit on the way, since that could be met in one order of the facts and not in
// another.
pub fn Conversion.through(source: Unit, target: Unit, facts: [Unit], way: Way) -> Conversion {
  proved require way.size == facts.size

  // One of the source's steps, with each fact applied once, is `factor` of the target's.
  claim result.factor.value()
    .times(target.size.value())
    .equals(size_after(source.size.value(), facts, way))
  claim result.offset.is_zero()

  var size = source.size
  for at, fact in facts {
    invariant size.value().equals(size_after(source.size.value(), facts[..at], way))

    spec before = size.value()
    spec exact = size_after(source.size.value(), facts[..at], way)
    spec step = factor_by(fact, way[at])
    factor = match way[at] {
      some(:multiplied) => fact.size
      some(:divided) => fact.size.inverse() else never
      none => Ratio.of(1)
    }

    size = size.times(factor)
    proof equal_products(before, exact, factor.value(), step)
  }

  Conversion { factor: size.over(target.size), offset: Ratio.of(0) }
}

fn Converter.rounded(exact: Conversion, take way: Way) -> Converter? {
  Converter {
    factor: try exact.factor.to_float(),
    offset: try exact.offset.to_float(),
    inverts: exact.inverts,
    way,
  }
}

// Says whether the fact at a position, counted from 0, multiplied or divided. Returns none if there
// was no such fact.
export fn Converter.use_of_fact(self, at: Int) -> FactUse? {
  claim result == if 0 <= at < @way.size { @way[at] } else { none }

  try @way.get(at)
}

// Converts one reading. NaN stays NaN, and a result that's too large for a double is infinite. The
// inverse of zero is infinity, that of infinity is zero, and each keeps its sign.
export fn Converter.convert(self, reading: F64) -> F64 {
  // An inverse doesn't add its offset of 0, which would turn -0 into 0.
  if @inverts { @factor / reading } else { reading * @factor + @offset }
}

// Converts a batch of readings in place.
export simd fn Converter.convert_all(self, edit readings: [F64]) {
  claim every at in 0..readings.size { identical(readings[at], @convert((old readings)[at])) }

  for edit reading in readings { reading = @convert(reading) }
}

// Multiplies the converted reading out, and finds the source's step and zero in it.
proof fn keeps_meaning(
  exact: Conversion,
  source: Unit,
  target: Unit,
  gap: Fraction,
  reading: Fraction,
) {
  spec step = target.size.value()
  spec scaled = exact.factor.value().times(step)
  spec shifted = exact.offset.value().times(step)
  spec distance = source.origin().plus(target.origin().negated())

  require not exact.inverts,
    reading.bottom != 0,
    scaled.equals(source.size.value()),
    shifted.equals(gap),
    gap.equals(distance)

  claim target.meaning_of(exact.applied_to(reading)).equals(source.meaning_of(reading))

  spec in_bases = reading.times(source.size.value())
  spec spread = reading.times(scaled).plus(shifted)
  spec converted = exact.applied_to(reading).times(step)
  distributes(reading, exact.factor.value(), exact.offset.value(), step)

  // In the base units, the offset is the distance between the zeros.
  equal_in_turn(shifted, gap, distance)

  // In the base units, the factor is the source's step.
  equal_products(reading, reading, scaled, source.size.value())

  // The two parts are the reading's steps, and the distance between the two zeros.
  equal_sums(reading.times(scaled), in_bases, shifted, distance)

  // So the converted reading's steps are their sum, and adding the target's zero gives the
  // source's.
  equal_in_turn(converted, spread, in_bases.plus(distance))
  equal_sums(converted, in_bases.plus(distance), target.origin(), target.origin())
  adds_back(in_bases, source.origin(), target.origin())
}

// The reading cancels its inverse, and the factor cancels the two steps.
proof fn inverts_meaning(
  exact: Conversion,
  source: Unit,
  target: Unit,
  steps: Fraction,
  reading: Fraction,
) {
  spec factor = exact.factor.value()
  spec both = source.size.value().times(target.size.value())
  spec product = target.meaning_of(exact.applied_to(reading)).times(source.meaning_of(reading))

  require exact.inverts,
    reading.bottom != 0,
    steps.equals(both),
    factor.times(steps).equals(whole(1))

  claim if reading.top != 0 and source.origin().top == 0 and target.origin().top == 0 {
    product.equals(whole(1))
  }

  if reading.top != 0 and source.origin().top == 0 and target.origin().top == 0 {
    equal_products(factor, factor, both, steps)
    cancels(
      factor.times(both),
      product,
      reading.top * reading.bottom * source.origin().bottom * target.origin().bottom,
    )
  }
}
