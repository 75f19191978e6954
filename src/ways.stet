// Finds how facts lead from what one unit measures to what another does.

import ./dimension { Base, Dimension }

// What a fact does to a reading.
pub type FactUse = multiplied | divided

// A use for each fact, in their order. One that's left out has none.
pub type Way = List<FactUse?>

// What two units measure, and the facts that should lead from the first to the second.
pub data Puzzle { source: Dimension, target: Dimension, facts: List<Dimension> }

// Why there isn't just one way that fits and uses every fact.
pub type Misfit =
  | several(Way, Way)
  | unneeded(Size)  // A way fits that leaves out the fact at this position.
  | no_way

const every_use: List<FactUse?> = [:multiplied, :divided]
const every_use_or_none: List<FactUse?> = [:multiplied, :divided, none]

pub table exponent_of(use: FactUse?) -> i32 {
  some(:multiplied) => 1
  some(:divided)    => -1
  none              => 0
}

spec fn Puzzle.change_by(self, way: [FactUse?], at: Int, base: Base) -> Int {
  fact = @facts.get(at) else return 0
  match way.get(at) {
    some(some(:multiplied)) => fact.power_of(base)
    some(some(:divided)) => -Int(fact.power_of(base))
    else => 0
  }
}

spec fn Puzzle.power_by(self, way: [FactUse?], base: Base) -> Int {
  @source.power_of(base) + range_list(0, @facts.size).sum(at => @change_by(way, at, base))
}

pub spec fn Puzzle.is_fitted_by(self, way: [FactUse?]) -> Bool {
  way.size == @facts.size and every base: Base { @power_by(way, base) == @target.power_of(base) }
}

pub spec fn Puzzle.is_solved_by(self, way: [FactUse?]) -> Bool {
  @is_fitted_by(way) and every use in way { use is not none }
}

pub spec fn Puzzle.is_solved_only_by(self, way: [FactUse?]) -> Bool {
  @is_solved_by(way) and every other: Way {
    if @is_solved_by(other) { other == way }
  }
}

pub spec fn Puzzle.has_misfit(self, misfit: Misfit) -> Bool {
  match misfit {
    :several(one, other) => one != other and @is_solved_by(one) and @is_solved_by(other)
    :unneeded(at) => (every way: Way { not @is_solved_by(way) })
      and any way: Way { @is_fitted_by(way) and way.get(at) is some(none) }
    :no_way => every way: Way { not @is_fitted_by(way) }
  }
}

// Returns the one way that fits and uses every fact. The work triples with each fact.
pub fn Puzzle.solve(self) -> Way fails Misfit {
  claim if succeeds { @is_solved_only_by(result) }
  claim if fails misfit { @has_misfit(misfit) }

  ways = @fitting_ways(every_use)
  if ways.first() is some(way) {
    if ways.first_where(other => other != way) is some(other) { fail :several(way, other) }
    return way
  }

  // Leaving out the fewest blames a stray fact, and not two that only stand in for it together.
  partial =
    @fitting_ways(every_use_or_none).min_by(way => way.count(use => use is none)) else fail :no_way
  fail :unneeded(partial.find_last_where(use => use is none) else never)
}

// Whether a way would fit with one more fact, which measures `extra`.
pub fn Puzzle.would_fit_with(self, extra: Dimension) -> Bool {
  not Puzzle { ..self, facts: @facts + [extra] }.fitting_ways(every_use).is_empty()
}

fn Puzzle.fitting_ways(self, uses_allowed: [FactUse?]) -> List<Way> {
  claim every way in result { @is_fitted_by(way) and is_made_of(way, uses_allowed) }
  claim every way: Way {
    if @is_fitted_by(way) and is_made_of(way, uses_allowed) { result.has(way) }
  }

  all_ways(@facts.size, uses_allowed).filter(way => @fits(way))
}

spec fn is_made_of(way: [FactUse?], uses_allowed: [FactUse?]) -> Bool {
  every use in way { uses_allowed.has(use) }
}

fn all_ways(count: Size, uses_allowed: [FactUse?]) -> List<Way> {
  claim every way in result { way.size == count and is_made_of(way, uses_allowed) }
  claim every way: Way {
    if way.size == count and is_made_of(way, uses_allowed) { result.has(way) }
  }

  var ways: List<Way> = [[]]
  for size in 0..count {
    invariant every way: Way {
      if way.size == size and is_made_of(way, uses_allowed) { ways.has(way) }
    }

    longer = lengthened(ways, uses_allowed)
    prove every way: Way {
      if way.size == size + 1 and is_made_of(way, uses_allowed) { longer.has(way) }
    } by {
      prove if way.size == size + 1 and is_made_of(way, uses_allowed) {
        ways.has(way[..size]) and way == way[..size] + [way[size]]
      }
    }

    ways = longer
  }

  ways
}

fn lengthened(ways: [Way], uses_allowed: [FactUse?]) -> List<Way> {
  claim every way in ways {
    every use in uses_allowed { result.has(way + [use]) }
  }

  ways.flat_map(way => uses_allowed.map(use => way + [use]))
}

fn Puzzle.fits(self, way: Way) -> Bool {
  proved require way.size == @facts.size

  claim result == @is_fitted_by(way)

  @balances_bases_of(@source, way)
    and @balances_bases_of(@target, way)
    and @facts.all(fact => @balances_bases_of(fact, way))
}

fn Puzzle.balances_bases_of(self, dimension: Dimension, way: Way) -> Bool {
  proved require way.size == @facts.size

  dimension.powers.all((base, _) => @power_after(way, base) == @target.power_of(base))
}

// This doesn't multiply Dimensions, whose powers could overflow in one order of the facts and not
// in another.
fn Puzzle.power_after(self, way: Way, base: Base) -> i128 {
  proved require way.size == @facts.size

  claim result == @power_by(way, base)

  var power = i128(@source.power_of(base))
  for at, fact in @facts {
    invariant power == @source.power_of(base) + range_list(0, at).sum(i => @change_by(way, i, base))

    power += i128(fact.power_of(base)) * exponent_of(way[at])
  }

  power
}
