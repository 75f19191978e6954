// Finds how facts lead from what one unit measures to what another does.

import ./dimension { Base, Dimension }

// What a fact does to a reading.
pub type FactUse = multiplied | divided

// A use for each fact, in their order. One that's left out has none.
pub type Way = List<FactUse?>

// What two units measure, and the facts that should lead from the first to the second.
pub data Puzzle { source: Dimension, target: Dimension, facts: List<Dimension> }

// Why there isn't just one way that fits and uses every fact.
pub type Misfit =
  | several(Way, Way)
  | unneeded(Size)  // A way fits that leaves out the fact at this position.
  | no_way

const every_use: List<FactUse?> = [:multiplied, :divided]
const every_use_or_none: List<FactUse?> = [:multiplied, :divided, none]

pub table exponent_of(use: FactUse?) -> i32 {
  some(:multiplied) => 1
  some(:divided)    => -1
  none              => 0
}

// Returns the one way that fits and uses every fact. The work triples with each fact.
pub fn Puzzle.solve(self) -> Way fails Misfit {
  ways = @fitting_ways(every_use)
  if ways.first() is some(way) {
    if ways.first_where(other => other != way) is some(other) { fail :several(way, other) }
    return way
  }

  // Leaving out the fewest blames a stray fact, and not two that only stand in for it together.
  partial =
    @fitting_ways(every_use_or_none).min_by(way => way.count(use => use is none)) else fail :no_way
  fail :unneeded(partial.find_last_where(use => use is none) else panic("no whole way fits"))
}

// Whether a way would fit with one more fact, which measures `extra`.
pub fn Puzzle.would_fit_with(self, extra: Dimension) -> Bool {
  not Puzzle { ..self, facts: @facts + [extra] }.fitting_ways(every_use).is_empty()
}

fn Puzzle.fitting_ways(self, uses_allowed: [FactUse?]) -> List<Way> {
  all_ways(@facts.size, uses_allowed).filter(way => @fits(way))
}

fn all_ways(count: Size, uses_allowed: [FactUse?]) -> List<Way> {
  var ways: List<Way> = [[]]
  for _ in 0..count {
    ways = ways.flat_map(way => uses_allowed.map(use => way + [use]))
  }

  ways
}

fn Puzzle.fits(self, way: Way) -> Bool {
  proved require way.size == @facts.size

  @balances_bases_of(@source, way)
    and @balances_bases_of(@target, way)
    and @facts.all(fact => @balances_bases_of(fact, way))
}

fn Puzzle.balances_bases_of(self, dimension: Dimension, way: Way) -> Bool {
  proved require way.size == @facts.size

  dimension.powers.all((base, _) => @power_after(way, base) == @target.power_of(base))
}

// This doesn't multiply Dimensions, whose powers could overflow in one order of the facts and not
// in another.
fn Puzzle.power_after(self, way: Way, base: Base) -> i128 {
  proved require way.size == @facts.size

  var power = i128(@source.power_of(base))
  for at, fact in @facts { power += i128(fact.power_of(base)) * exponent_of(way[at]) }
  power
}
