// Tells whether a compound is a fraction by mass, by volume or by amount of substance.

part of names

spec fn Names.power_above(self, terms: [Term], base: Base) -> Int {
  terms.sum(term => if term.power > 0 { @power_in(term, base) } else { 0 })
}

spec fn Names.power_below(self, terms: [Term], base: Base) -> Int {
  terms.sum(term => if term.power < 0 { @power_in(term, base) } else { 0 })
}

proof fn Names.sides_add_up(self, terms: [Term], base: Base) {
  claim @power_above(terms, base) + @power_below(terms, base)
    == terms.sum(term => @power_in(term, base))

  if not terms.is_empty() { @sides_add_up(terms[..terms.size - 1], base) }
}

// As g/kg does for mass.
spec fn Names.spells_fraction(self, terms: [Term], kind: FractionKind) -> Bool {
  every base: Base {
    @power_above(terms, base) == kind.power_of(base)
      and @power_below(terms, base) == -kind.power_of(base)
  }
}

proof fn Names.fraction_needs_two_names(self, terms: [Term], kind: FractionKind) {
  claim if @spells_fraction(terms, kind) {
    (any term in terms { term.atom is :name(_) and term.power > 0 })
      and (any term in terms { term.atom is :name(_) and term.power < 0 })
  }
}

// As "0.1 ppmv" does for volume. So does "1/ppmv", since L/uL is a fraction by volume too.
spec fn Names.names_fraction(self, terms: [Term], kind: FractionKind) -> Bool {
  any at, term in terms {
    others_are_numbers(terms, at)
      and term.power is 1 | -1
      and @named_by(term) is some(unit)
      and unit.fraction_kind == kind
  }
}

spec fn Names.is_fraction_by(self, terms: [Term], kind: FractionKind) -> Bool {
  @spells_fraction(terms, kind) or @names_fraction(terms, kind)
}

// `dimension` is what all of the terms measure together.
fn Names.fraction_kind_of(self, terms: [Term], dimension: Dimension) -> FractionKind? {
  proved require every base: Base {
    dimension.power_of(base) == terms.sum(term => @power_in(term, base))
  }

  claim every kind: FractionKind { (result == kind) == @is_fraction_by(terms, kind) }

  if only_name(terms) is some(Term { atom: :name(name), power: 1 | -1, .. }) {
    prove every kind: FractionKind { not @spells_fraction(terms, kind) } by {
      @fraction_needs_two_names(terms, kind)
    }

    return (try @find(name)).fraction_kind
  }

  // If everything cancels, what's below the line is the same as what's above it.
  prove every base: Base {
    @power_above(terms, base) + @power_below(terms, base) == dimension.power_of(base)
  } by {
    @sides_add_up(terms, base)
  }

  if dimension != Dimension.plain_number() { return none }

  var above = Numerator.new()
  for at, term in terms {
    invariant every base: Base { above.power_of(base) == @power_above(terms[..at], base) }

    if term.power > 0 and term.atom is :name(name) and @find(name) is some(unit) {
      above.multiply(unit.dimension, term.power)
    }
  }

  above.kind()
}
