// Conversions through facts, such as a molar mass or a density.

part of converter

// Returns the converter that multiplies or divides by each fact once.
pub fn Converter.through(source: Unit, target: Unit, facts: [Unit]) -> Converter fails Mismatch {
  spec puzzle = puzzle_of(source, target, facts)
  spec has_level = source.role is :level(_) or target.role is :level(_)

  claim if succeeds {
    not are_different_fractions(source, target)
      and not has_level
      and not has_missing_base(source, target, facts)
      and puzzle.is_solved_only_by(result.way)
      and result.is_rounded_from(Conversion.through(source, target, facts, result.way))
  }

  // Each refusal is true.
  claim if fails mismatch {
    match mismatch {
      :different_fractions(_, _) => are_different_fractions(source, target)
      :level_with_facts => has_level
      :misfit(misfit) => puzzle.has_misfit(misfit)
      :missing_base(_) => has_missing_base(source, target, facts)
      :too_far_apart => any way: Way {
        puzzle.is_solved_only_by(way)
          and not Conversion.through(source, target, facts, way).fits_doubles()
      }
      :different_things | :level_and_difference | :not_inverses | :offset_in_inverse => false
    }
  }

  if source.clashing_kinds(target) is some((from, to)) { fail :different_fractions(from, to) }
  if source.role is :level(_) or target.role is :level(_) { fail :level_with_facts }

  // This comes before the rule on one fraction, so that % and mL/L aren't called different things.
  way = puzzle_of(source, target, facts).solve() catch misfit { fail :misfit(misfit) }
  if kind_with_missing_base(source, target, facts) is some(kind) { fail :missing_base(kind) }

  exact = Conversion.through(source, target, facts, way)
  Converter.rounded(exact, way) else fail :too_far_apart
}

pub fn puzzle_of(source: Unit, target: Unit, facts: [Unit]) -> Puzzle {
  claim identical(result.source, source.dimension) and identical(result.target, target.dimension)
  claim result.facts.size == facts.size
    and every at, fact in facts { identical(result.facts[at], fact.dimension) }

  dimensions = facts.map(fact => fact.dimension)
  Puzzle { source: source.dimension, target: target.dimension, facts: dimensions }
}

// Whether just one of the units is a fraction, and no fact has a power of its base.
pub spec fn has_missing_base(a: Unit, b: Unit, facts: [Unit]) -> Bool {
  match (a.fraction_kind, b.fraction_kind) {
    (some(kind), none) | (none, some(kind)) => every fact in facts {
      fact.dimension.power_of(kind.base) == 0
    }
    else => false
  }
}

// Returns the kind of the one unit that's a fraction, if no fact has that kind's base. Otherwise a
// density alone would turn mmol/mol into mg/L, as if it were mg/kg.
pub fn kind_with_missing_base(source: Unit, target: Unit, facts: [Unit]) -> FractionKind? {
  claim (result is not none) == has_missing_base(source, target, facts)

  if source.fraction_kind is not none and target.fraction_kind is not none { return none }

  kind = try (source.fraction_kind else target.fraction_kind)
  if facts.any(fact => fact.dimension.power_of(kind.base) != 0) { none } else { kind }
}

// What `start` comes to when it's multiplied or divided by each fact, as `way` says.
spec fn size_after(start: Fraction, facts: [Unit], way: [FactUse?]) -> Fraction {
  last = facts.last() else return start
  use = way.get(facts.size - 1) else return start
  size_after(start, facts[..facts.size - 1], way).times(factor_by(last, use))
}

spec fn factor_by(fact: Unit, use: FactUse?) -> Fraction {
  match use {
    some(:multiplied) => fact.size.value()
    some(:divided) => fact.size.value().inverse()
    none => whole(1)
  }
}

// The size has no limit on the way, since that could be met in one order of the facts and not in
// another.
pub fn Conversion.through(source: Unit, target: Unit, facts: [Unit], way: Way) -> Conversion {
  proved require way.size == facts.size

  // One of the source's steps, with each fact applied once, is `factor` of the target's.
  claim result.factor.value()
    .times(target.size.value())
    .equals(size_after(source.size.value(), facts, way))
  claim result.offset.is_zero()

  var size = source.size
  for at, fact in facts {
    invariant size.value().equals(size_after(source.size.value(), facts[..at], way))

    spec before = size.value()
    spec exact = size_after(source.size.value(), facts[..at], way)
    spec step = factor_by(fact, way[at])
    factor = match way[at] {
      some(:multiplied) => fact.size
      some(:divided) => fact.size.inverse() else never
      none => Ratio.of(1)
    }

    size = size.times(factor)
    proof equal_products(before, exact, factor.value(), step)
  }

  Conversion { factor: size.over(target.size), offset: Ratio.of(0) }
}
