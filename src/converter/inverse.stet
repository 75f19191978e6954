// Conversions to one over a reading, as from resistivity to conductivity.

part of converter

pub spec fn measure_inverses(a: Unit, b: Unit) -> Bool {
  every base: Base { a.dimension.power_of(base) + b.dimension.power_of(base) == 0 }
    and not are_different_fractions(a, b)
}

// Whether either unit has an offset, or one is a level and the other a difference.
pub spec fn level_bars_inverse(a: Unit, b: Unit) -> Bool {
  a.origin().top != 0 or b.origin().top != 0 or mix_level_and_difference(a, b)
}

// Returns the converter that gives one over each reading.
pub fn Converter.to_inverse(source: Unit, target: Unit) -> Converter fails Mismatch {
  claim (fails :not_inverses | :different_fractions(_, _)) == not measure_inverses(source, target)
  claim (fails :offset_in_inverse | :level_and_difference)
    == (measure_inverses(source, target) and level_bars_inverse(source, target))
  claim if measure_inverses(source, target) and not level_bars_inverse(source, target) {
    if Conversion.to_inverse(source, target).fits_doubles() {
      succeeds
    } else {
      fails :too_far_apart
    }
  }

  claim if succeeds {
    result.is_rounded_from(Conversion.to_inverse(source, target))
  }

  if not source.dimension.is_inverse_of(target.dimension) { fail :not_inverses }
  if source.clashing_kinds(target) is some((from, to)) { fail :different_fractions(from, to) }
  if source.has_offset() or target.has_offset() { fail :offset_in_inverse }

  // Otherwise K would invert to 1/K, and that to ΔK.
  if not are_compatible_roles(source.role, target.role) { fail :level_and_difference }

  Converter.rounded(Conversion.to_inverse(source, target), []) else fail :too_far_apart
}

pub fn Conversion.to_inverse(source: Unit, target: Unit) -> Conversion {
  // What an inverted reading stands for, times what the reading did, is one.
  claim every reading: Ratio {
    if reading.value().top != 0 and source.origin().top == 0 and target.origin().top == 0 {
      target.meaning_of(result.applied_to(reading.value()))
        .times(source.meaning_of(reading.value()))
        .equals(whole(1))
    }
  }

  claim result.inverts and result.offset.is_zero()

  steps = source.size.times(target.size)
  exact = Conversion { factor: Ratio.of(1).over(steps), offset: Ratio.of(0), inverts: true }
  prove every reading: Ratio {
    if reading.value().top != 0 and source.origin().top == 0 and target.origin().top == 0 {
      target.meaning_of(exact.applied_to(reading.value()))
        .times(source.meaning_of(reading.value()))
        .equals(whole(1))
    }
  } by {
    inverts_meaning(exact, source, target, steps.value(), reading.value())
  }

  exact
}

// The reading cancels its inverse, and the factor cancels the two steps.
proof fn inverts_meaning(
  exact: Conversion,
  source: Unit,
  target: Unit,
  steps: Fraction,
  reading: Fraction,
) {
  spec factor = exact.factor.value()
  spec both = source.size.value().times(target.size.value())
  spec product = target.meaning_of(exact.applied_to(reading)).times(source.meaning_of(reading))

  require exact.inverts,
    reading.bottom != 0,
    steps.equals(both),
    factor.times(steps).equals(whole(1))

  claim if reading.top != 0 and source.origin().top == 0 and target.origin().top == 0 {
    product.equals(whole(1))
  }

  if reading.top != 0 and source.origin().top == 0 and target.origin().top == 0 {
    equal_products(factor, factor, both, steps)
    cancels(
      factor.times(both),
      product,
      reading.top * reading.bottom * source.origin().bottom * target.origin().bottom,
    )
  }
}
