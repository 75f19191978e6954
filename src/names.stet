// The table of the names that units go by, with their prefixes. Each job that looks names up in it
// has a part of its own, in names/.

part names/reading, names/formulas, names/fractions, names/new_names, names/hints

import ./ambiguous
import ./dimension { Base, Dimension }
import ./fraction { Fraction, equal_in_turn, equal_products, whole }
import ./fraction_kind { FractionKind, Numerator }
import ./grammar { Formula, Term }
import ./problem { Fault, Span }
import ./ratio { Ratio }
import ./tokens { Token, digits }
import ./unit { Unit }

// Each prefixed name, such as mL, has an entry of its own. So a name is never split while text is
// read, and two units that would share a spelling clash as soon as the second is added.
pub type Names { units: Map<Text, Unit> }

// Whether a unit also goes by its name after each metric prefix, as mL and kL do.
pub type Prefixes = without_prefixes | with_prefixes

// A spelling that already means something.
pub data Taken { spelling: Text }

// Each has its power of ten. Unicode has two characters for micro.
const metric_prefixes: List<(Text, Int)> = [
  ("a", -18),
  ("f", -15),
  ("p", -12),
  ("n", -9),
  ("u", -6),
  ("\u{b5}", -6),
  ("\u{3bc}", -6),
  ("m", -3),
  ("c", -2),
  ("d", -1),
  ("da", 1),
  ("h", 2),
  ("k", 3),
  ("M", 6),
  ("G", 9),
  ("T", 12),
]

pub fn Names.new() -> Names { Names { units: Map() } }

fn Names.find(self, name: Str) -> Unit? {
  // Only an exact spelling is found, and a mark changes nothing but its role.
  claim marks_difference(name) or identical(result, @units.get(name))
  claim if after_difference_mark(name) is some(plain) {
    if @units.get(plain) is some(unit) {
      result is some(change)
        and change.role is :difference
        and identical(change.size, unit.size)
        and identical(change.dimension, unit.dimension)
        and change.fraction_kind == unit.fraction_kind
    } else {
      result is none
    }
  }

  plain = after_difference_mark(name) else return @units.get(name)
  @units.get(plain)?.as_difference()
}

// Unicode has two characters for Δ.
const difference_marks: List<Text> = ["delta_", "\u{394}", "\u{2206}"]

// Returns what follows the mark in a name such as Δ°C or delta_degC, or none if it has no mark.
fn after_difference_mark(name: Str) -> Str? {
  for mark in difference_marks {
    if name.strip_prefix(mark) is some(rest) { return rest }
  }

  none
}

pub fn marks_difference(name: Str) -> Bool { after_difference_mark(name) is not none }

pub spec fn Names.keeps_meanings_of(self, earlier: Names) -> Bool {
  every name: Text {
    earlier.find(name) is none or identical(@find(name), earlier.find(name))
  }
}

spec fn is_prefixed(spelling: Str, name: Str) -> Bool {
  ambiguous.advice(spelling) is none
    and any (prefix, _) in metric_prefixes { spelling == prefix + name }
}

spec fn is_scaled_by_prefix(spelling: Str, meaning: Unit, name: Str, unit: Unit) -> Bool {
  any (prefix, exponent) in metric_prefixes {
    spelling == prefix + name and meaning.is_multiple_of(unit, whole(10).power(exponent))
  }
}

pub spec fn Names.has_room_for(self, name: Str, prefixes: Prefixes) -> Bool {
  not @units.has(name) and every spelling: Text {
    if prefixes is :with_prefixes and is_prefixed(spelling, name) {
      not @units.has(spelling) and not marks_difference(spelling)
    }
  }
}

// Whether `name` means `unit`, it has its prefixed forms if they're wanted, and no other is new.
pub spec fn Names.has_gained(
  self,
  earlier: Names,
  name: Str,
  unit: Unit,
  prefixes: Prefixes,
) -> Bool {
  every spelling: Text {
    if spelling == name {
      identical(@units.get(spelling), some(unit))
    } else if prefixes is :with_prefixes and is_prefixed(spelling, name) {
      @units.get(spelling) is some(meaning) and is_scaled_by_prefix(spelling, meaning, name, unit)
    } else {
      identical(@units.get(spelling), earlier.units.get(spelling))
    }
  }
}

pub fn Names.add(edit self, name: Str, unit: Unit, prefixes: Prefixes) fails Taken {
  claim @keeps_meanings_of(old self)
  claim if fails { identical(self, old self) }
  claim succeeds == (old self).has_room_for(name, prefixes)
  claim if succeeds { @has_gained(old self, name, unit, prefixes) }

  if @units.has(name) { fail Taken { spelling: name } }

  entries = if prefixes is :with_prefixes { prefixed_forms(name, unit) } else { [] }
  for (spelling, _) in entries {
    // The prefix d would turn "elta_K" into "delta_K".
    if @units.has(spelling) or marks_difference(spelling) { fail Taken { spelling } }
  }

  for at, (spelling, meaning) in entries {
    invariant every known, earlier in old @units { identical(@units.get(known), earlier) }
    invariant every i in 0..at { @units.has(entries[i].0) }
    invariant every key, value in @units {
      (old @units).has(key)
        or (prefixes is :with_prefixes
          and is_prefixed(key, name)
          and is_scaled_by_prefix(key, value, name, unit))
    }

    @units[spelling] = meaning
  }

  @units[name] = unit
}

fn prefixed_forms(name: Str, unit: Unit) -> List<(Text, Unit)> {
  claim every (spelling, meaning) in result {
    is_prefixed(spelling, name) and is_scaled_by_prefix(spelling, meaning, name, unit)
  }

  claim every spelling: Text {
    if is_prefixed(spelling, name) {
      any entry in result { entry.0 == spelling }
    }
  }

  var entries = List<(Text, Unit)>()
  for (prefix, exponent) in metric_prefixes {
    factor = Ratio.of(10).power(exponent) else panic("a prefix is a small power of ten")
    spelling = prefix + name

    // Otherwise giving prefixes to the henry would quietly settle what pH means.
    if ambiguous.advice(spelling) is not none { continue }

    meaning = unit.scaled(factor)
    spec size = unit.size.value()
    spec exact = whole(10).power(exponent)
    proof equal_products(size, size, factor.value(), exact)
    entries.push((spelling, meaning))
  }

  entries
}
