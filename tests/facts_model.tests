// Compares conversions through facts with a plain model, which follows the rules in README.md.
// Where several refusals apply, the model takes any of them.

import ../labunits { Registry }
import ../src/problem { Input, Reason }

// The powers are those of grams, meters, seconds, moles and kelvins.
type Powers = [Int; 5]

// A fraction's `base` is the position of the power that it needs from some fact.
data Side { text: Text, size: F64, powers: Powers, base: Int? = none, is_level: Bool = false }

const sides: List<Side> = [
  Side { text: "mg/dL", size: 10.0, powers: [1, -3, 0, 0, 0] },
  Side { text: "mM", size: 1.0, powers: [0, -3, 0, 1, 0] },
  Side { text: "mmol/kg", size: 1e-6, powers: [-1, 0, 0, 1, 0] },
  Side { text: "mL/s", size: 1e-6, powers: [0, 3, -1, 0, 0] },
  Side { text: "g/min", size: 1.0 / 60.0, powers: [1, 0, -1, 0, 0] },
  Side { text: "%", size: 0.01, powers: [0; 5] },
  Side { text: "g/kg", size: 1e-3, powers: [0; 5], base: 0 },
  Side { text: "ppmv", size: 1e-6, powers: [0; 5], base: 1 },
  Side { text: "mmol/mol", size: 1e-3, powers: [0; 5], base: 3 },
  Side { text: "Δ°F", size: 5.0 / 9.0, powers: [0, 0, 0, 0, 1] },
  Side { text: "K", size: 1.0, powers: [0, 0, 0, 0, 1], is_level: true },
  Side { text: "excess", size: 10.0, powers: [1, -3, 0, 0, 0], is_level: true },
]

table Fact     | text: Str         | size: F64   | powers: Powers {
  molar_mass   | "180.16 g/mol"    | 180.16      | [1, 0, 0, -1, 0]
  per_mass     | "1 mol/(46.07 g)" | 1.0 / 46.07 | [-1, 0, 0, 1, 0]
  density      | "0.789 g/mL"      | 789000.0    | [1, -3, 0, 0, 0]
  molar_volume | "24.45 L/mol"     | 0.02445     | [0, 3, 0, -1, 0]
  interval     | "3 min"           | 180.0       | [0, 0, 1, 0, 0]
  depth        | "7 cm"            | 0.07        | [0, 1, 0, 0, 0]
  solubility   | "2 mg/dL/°C"      | 20.0        | [1, -3, 0, 0, -1]
  warming      | "10 Δ°C"          | 10.0        | [0, 0, 0, 0, 1]
  purity       | "950 g/kg"        | 0.95        | [0; 5]
}

type Facts = List<Fact> where 1 <= it.size <= 4

const fact_inputs: List<Input> = [:first_fact, :second_fact, :third_fact, :fourth_fact]

fn new_lab() -> Registry {
  var lab = Registry.new()
  lab.define("ppmv", "uL/L", :without_prefixes)
  lab.define_scale("excess", "mg/dL", "100 mg/dL")
  lab
}

// Returns each list of the powers -1, 0 and 1 for the facts that leads from `source` to `target`.
fn fitting(source: Side, target: Side, facts: [Fact]) -> List<List<Int>> {
  var found = List<List<Int>>()
  for code in 0..Int(3).pow(facts.size) {
    signs = List.filled_by(facts.size, at => code / Int(3).pow(at) % 3 - 1)
    var powers = source.powers
    for at, fact in facts {
      for i in 0..5 { powers[i] += signs[at] * fact.powers[i] }
    }

    if powers == target.powers { found.push(signs) }
  }

  found
}

data Refusal { reason: Reason, input: Input, size: Int }

fn refusals(source: Side, target: Side, facts: [Fact]) -> List<Refusal> {
  ways = fitting(source, target, facts)
  whole_ways = ways.count(signs => not signs.has(0))
  is_refused_fraction = match (source.base, target.base) {
    (some(one), some(other)) => one != other
    (some(base), none) | (none, some(base)) => facts.all(fact => fact.powers[base] == 0)
    (none, none) => false
  }

  var reasons = List<Reason>()
  if source.is_level or target.is_level { reasons.push(:level_and_difference) }
  if ways.is_empty() or is_refused_fraction { reasons.push(:different_things) }
  if whole_ways > 1 { reasons.push(:ambiguous) }

  var found = reasons.map(reason => Refusal { reason, input: :to, size: target.text.size })
  for at, fact in facts {
    if whole_ways == 0 and ways.any(signs => signs[at] == 0) {
      found.push(Refusal { reason: :fact_not_needed, input: fact_inputs[at], size: fact.text.size })
    }
  }

  found
}

// Returns the converter's factor, or none if it's refused, and checks either against the model.
fn checked_factor(lab: Registry, source: Side, target: Side, facts: [Fact]) -> F64? {
  allowed = refusals(source, target, facts)
  texts = facts.map(fact => fact.text.bytes)
  converter = lab.converter_with_facts(source.text, target.text, texts) catch e {
    expect e.span.start == 0
    expect allowed.has(Refusal { reason: e.reason, input: e.input, size: e.span.end })
    return none
  }

  expect allowed.is_empty()
  signs = fitting(source, target, facts).first_where(way => not way.has(0)) else panic("one fits")
  var factor = source.size / target.size
  for at, fact in facts {
    expect converter.use_of_fact(at) == if signs[at] == 1 { :multiplied } else { :divided }
    factor *= fact.size.powi(signs[at])
  }

  expect (converter.convert(1.0) / factor - 1.0).abs() < 1e-14 and converter.convert(0.0) == 0.0
  converter.convert(1.0)
}

test "every pair of units agrees with the model, with any one or two facts" {
  lab = new_lab()
  first = each(Fact.all)
  for source in sides {
    for target in sides {
      _ = checked_factor(lab, source, target, [first])
      for second in Fact.all { _ = checked_factor(lab, source, target, [first, second]) }
    }
  }
}

fn orders(facts: [Fact]) -> List<List<Fact>> {
  var found: List<List<Fact>> = [[]]
  for count, fact in facts {
    found =
      found.flat_map(order => List.filled_by(count + 1, at => order[..at] + [fact] + order[at..]))
  }

  found
}

test "every order of the facts agrees with it, and gives the same factor to the bit" (
  from: u8,
  to: u8,
  facts: Facts,
  signs: [Bool; 4],
) {
  lab = new_lab()
  source = sides[from % sides.size]

  // Drawn facts seldom lead to a drawn unit, so they're also followed to the base units.
  var powers = source.powers
  for at, fact in facts {
    for i in 0..5 {
      powers[i] += if signs[at] { fact.powers[i] } else { -fact.powers[i] }
    }
  }

  [g, m, s, mol, k] = powers
  reached = Side { text: "g^{g} m^{m} s^{s} mol^{mol} K^{k}", size: 1.0, powers }
  for target in [sides[to % sides.size], reached] {
    factor = checked_factor(lab, source, target, facts)
    for order in orders(facts) { expect checked_factor(lab, source, target, order) == factor }
  }
}

test "with no facts, the answer is that of Registry.converter" {
  lab = new_lab()
  texts = sides.map(side => side.text) + ["°C", "mtr", "0.1 K", "1e400"]
  for from in texts {
    for to in texts {
      plain = lab.converter(from, to) catch problem {
        expect lab.converter_with_facts(from, to, []) fails e and e == problem
        continue
      }

      expect lab.converter_with_facts(from, to, []) == plain
    }
  }
}
