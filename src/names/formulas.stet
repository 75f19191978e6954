// Works out the unit that a parsed formula stands for.

part of names

fn Names.evaluate(self, formula: Formula) -> Unit fails Fault {
  // No offset gets into a compound unit.
  claim if succeeds and formula is :compound(_) { result.role is not :level(_) }
  claim if succeeds and formula is :compound(terms) {
    identical(result.dimension, @product(terms).dimension)
      and identical(result.size, @product(terms).size)
      and identical(result.role, @product(terms).role)
  }

  claim if succeeds and formula is :compound(terms) {
    every kind: FractionKind {
      (result.fraction_kind == kind) == @is_fraction_by(terms, kind)
    }
  }

  // A name by itself means just what it was defined as, and is refused only if it's unknown or
  // huge.
  claim if formula is :alone(Term { atom: :name(name), .. }) {
    if @find(name) is some(unit) and unit.size.is_bounded() {
      succeeds and identical(result, unit)
    } else {
      fails
    }
  }

  // A number by itself is just that, as in the definition of %.
  claim if succeeds and formula is :alone(Term { atom: :number(number), .. }) {
    result.size == number
      and result.role is :amount
      and result.fraction_kind is none
      and every base: Base { result.dimension.power_of(base) == 0 }
  }

  match formula {
    :alone(term) => {
      // A prefix may have taken a name's size over the limit.
      unit = @unit_of(term)
      if not unit.size.is_bounded() { fail too_extreme(term) }
      unit
    }
    :compound(terms) => {
      unit = @product(terms)
      unit.as_fraction(@fraction_kind_of(terms, unit.dimension))
    }
  }
}

spec fn Names.power_in(self, term: Term, base: Base) -> Int {
  if term.atom is :name(name) and @find(name) is some(unit) {
    unit.dimension.power_of(base) * term.power
  } else {
    0
  }
}

spec fn Names.size_in(self, term: Term) -> Fraction {
  size = match term.atom {
    :name(name) => if @find(name) is some(unit) { unit.size.value() } else { whole(1) }
    :number(number) => number.value()
  }

  size.power(term.power)
}

spec fn Names.size_of(self, terms: [Term]) -> Fraction {
  last = terms.last() else return whole(1)
  @size_of(terms[..terms.size - 1]).times(@size_in(last))
}

spec fn Names.is_ordinary(self, term: Term) -> Bool {
  if term.atom is :name(name) and @find(name) is some(unit) { unit.role is :amount } else { true }
}

fn Names.product(self, terms: [Term]) -> Unit fails Fault {
  // Every name in it is known, and one scale or difference among them makes it a difference.
  claim if succeeds {
    every term in terms {
      if term.atom is :name(name) {
        @find(name) is some(part) and (part.role is :amount or result.role is :difference)
      }
    }
  }

  // It measures what its terms do together.
  claim if succeeds {
    every base: Base {
      result.dimension.power_of(base) == terms.sum(term => @power_in(term, base))
    }
  }

  // Its size is the product of their sizes, and it's an ordinary unit if they all are.
  claim if succeeds { result.size.value().equals(@size_of(terms)) }
  claim if succeeds and every term in terms { @is_ordinary(term) } { result.role is :amount }

  // A refusal points at a term, and unless it's for being out of range, that's an unknown name.
  claim if fails fault {
    any term in terms {
      fault.span == term.span
        and (fault.reason is :out_of_range or (term.atom is :name(name) and @find(name) is none))
    }
  }

  var total = Unit.number(Ratio.of(1))
  for at, term in terms {
    invariant every base: Base {
      total.dimension.power_of(base) == terms[..at].sum(done => @power_in(done, base))
    }

    // The size so far is that of the terms so far, though it may be in lower terms.
    invariant total.size.value().equals(@size_of(terms[..at]))

    spec before = total.size.value()
    total = total.times(@unit_of(term), term.power) else fail too_extreme(term)
    proof equal_products(before, @size_of(terms[..at]), @size_in(term), @size_in(term))
    proof equal_in_turn(total.size.value(), before.times(@size_in(term)), @size_of(terms[..at + 1]))
  }

  total
}

fn too_extreme(term: Term) -> Fault {
  Fault(:out_of_range, term.span, "this makes the unit too large or too small to work with")
}

// Returns the unit that a term names, without its power.
fn Names.unit_of(self, term: Term) -> Unit fails Fault {
  match term.atom {
    :name(name) => @find(name) else fail @refusal_of(name, term.span)
    :number(number) if number.is_zero() =>
      fail Fault(:out_of_range, term.span, "a unit can't be zero")
    :number(number) => Unit.number(number)
  }
}

// Returns the one term that isn't a number, if there's just one.
fn only_name(terms: [Term]) -> Term? {
  first = try terms.find_where(term => term.atom is :name(_))
  last = try terms.find_last_where(term => term.atom is :name(_))
  if first == last { terms[first] } else { none }
}

spec fn others_are_numbers(terms: [Term], at: Int) -> Bool {
  every i, term in terms { i == at or term.atom is :number(_) }
}

spec fn Names.named_by(self, term: Term) -> Unit? {
  if term.atom is :name(name) { @find(name) } else { none }
}
