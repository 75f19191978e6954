// Conversions between two units that measure the same thing.

part of converter

pub spec fn measure_the_same(a: Unit, b: Unit) -> Bool {
  every base: Base { a.dimension.power_of(base) == b.dimension.power_of(base) }
    and (a.fraction_kind is none or b.fraction_kind is none or a.fraction_kind == b.fraction_kind)
}

pub fn Converter.between(source: Unit, target: Unit) -> Converter fails Mismatch {
  claim (fails :different_things | :different_fractions(_, _))
    == not measure_the_same(source, target)
  claim (fails :level_and_difference)
    == (measure_the_same(source, target) and mix_level_and_difference(source, target))
  claim if measure_the_same(source, target) and not mix_level_and_difference(source, target) {
    succeeds == Conversion.between(source, target).fits_doubles()
  }

  claim if succeeds { result.is_rounded_from(Conversion.between(source, target)) }

  // Explaining a misfit looks up the facts that it refers to, and here there are none.
  claim if fails mismatch { mismatch is not :misfit(_) }

  if source.dimension != target.dimension { fail :different_things }
  if source.clashing_kinds(target) is some((from, to)) { fail :different_fractions(from, to) }
  if not are_compatible_roles(source.role, target.role) { fail :level_and_difference }

  Converter.rounded(Conversion.between(source, target), []) else fail :too_far_apart
}

pub fn Conversion.between(source: Unit, target: Unit) -> Conversion {
  // A converted reading stands for just what the reading did.
  claim every reading: Ratio {
    target.meaning_of(result.applied_to(reading.value())).equals(source.meaning_of(reading.value()))
  }

  // Only a scale that stands alone brings an offset.
  claim if source.role is not :level(_) and target.role is not :level(_) { result.offset.is_zero() }

  gap = source.zero().plus(target.zero().negated())
  prove if source.role is not :level(_) and target.role is not :level(_) { gap.value().top == 0 }
  exact = Conversion { factor: source.size.over(target.size), offset: gap.over(target.size) }
  prove every reading: Ratio {
    target.meaning_of(exact.applied_to(reading.value())).equals(source.meaning_of(reading.value()))
  } by {
    keeps_meaning(exact, source, target, gap.value(), reading.value())
  }

  exact
}

// Multiplies the converted reading out, and finds the source's step and zero in it.
proof fn keeps_meaning(
  exact: Conversion,
  source: Unit,
  target: Unit,
  gap: Fraction,
  reading: Fraction,
) {
  spec step = target.size.value()
  spec scaled = exact.factor.value().times(step)
  spec shifted = exact.offset.value().times(step)
  spec distance = source.origin().plus(target.origin().negated())

  require not exact.inverts,
    reading.bottom != 0,
    scaled.equals(source.size.value()),
    shifted.equals(gap),
    gap.equals(distance)

  claim target.meaning_of(exact.applied_to(reading)).equals(source.meaning_of(reading))

  spec in_bases = reading.times(source.size.value())
  spec spread = reading.times(scaled).plus(shifted)
  spec converted = exact.applied_to(reading).times(step)
  distributes(reading, exact.factor.value(), exact.offset.value(), step)

  // In the base units, the offset is the distance between the zeros.
  equal_in_turn(shifted, gap, distance)

  // In the base units, the factor is the source's step.
  equal_products(reading, reading, scaled, source.size.value())

  // The two parts are the reading's steps, and the distance between the two zeros.
  equal_sums(reading.times(scaled), in_bases, shifted, distance)

  // So the converted reading's steps are their sum, and adding the target's zero gives the
  // source's.
  equal_in_turn(converted, spread, in_bases.plus(distance))
  equal_sums(converted, in_bases.plus(distance), target.origin(), target.origin())
  adds_back(in_bases, source.origin(), target.origin())
}
