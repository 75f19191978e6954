// Fractions by mass, by volume and by amount of substance. After a few plain cases, each kind is
// written in many ways, and under a lab's own names, and each is converted to each.

import ../labunits { Registry }
import ./helpers { convert, refusal, summary, try_defining }

test "fractions of different things don't convert" {
  for (from, from_kind, to, to_kind) in [
    ("g/kg", "mass", "mL/L", "volume"),
    ("mmol/mol", "amount of substance", "mg/(100 g)", "mass"),
    ("cm^3/m^3", "volume", "mg kg⁻¹", "mass"),
  ] {
    contrast = "{from} is a fraction by {from_kind}, but {to} is a fraction by {to_kind}"
    expect refusal(from, to) == "different_things in to at 0..{to.size}"
    expect Registry.new().converter(from, to) fails problem
      and problem.message == "can't convert {from} to {to}: {contrast}"
  }
}

test "a fraction converts to its own kind, and to and from any other ratio" {
  expect convert(5.0, "g/kg", "%") == 0.5
  expect convert(5.0, "g/kg", "mg/(100 g)") == 500.0
  expect convert(5.0, "%", "mL/L") == 50.0
  expect convert(1.0, "mm/m", "g/kg") == 1.0
}

test "a lab's name for a fraction is that kind of fraction" {
  var lab = Registry.new()
  lab.define("ppmv", "uL/L", :without_prefixes)
  expect lab.converter("ppmv", "mL/L").convert(400.0) == 0.4
  expect lab.converter("ppmv", "ppm").convert(400.0) == 400.0
  expect lab.converter(each("ppmv", "0.1 ppmv"), "mg/kg") fails problem
    and problem.reason is :different_things
}

test "two kinds of fraction are reported before a level, with facts or for an inverse" {
  expect refusal("excess", "mL/L", :facts(["0.789 g/mL"])) == "different_things in to at 0..4"
  expect refusal("excess", "g/L", :facts(["1 kg/L"])) == "level_and_difference in to at 0..3"
  expect refusal("excess", "L/mL", :inverse) == "different_things in to at 0..4"
  expect refusal("excess", "kg/g", :inverse) == "level_and_difference in to at 0..4"
}

test "a scale whose zero is another kind of fraction is told both kinds" {
  expect try_defining("probe", :scale("g/kg", "5 mL/L")) fails problem
    and summary(problem) == "different_things in zero at 0..6"
    and problem.message == "this zero is a fraction by volume, but the step is one by mass"
}

type Kind = mass | volume | amount | other

// The powers above the line add up to more than 32 bits before they cancel.
const huge = "(s/s)^2147483647*(s/s)^2147483647*(Hz/Hz)^2147483647*(Hz/Hz)^2147483647"

const ratios: List<(Text, Kind)> = [
  ("g/kg", :mass),
  ("mg/(100 g)", :mass),
  ("kg⁻¹ Δlb", :mass),
  ("(kg/g)^-1", :mass),
  ("%*g/g", :mass),
  ("g*s^0/kg", :mass),
  ("{huge}*g/kg", :mass),
  ("mL/L", :volume),
  ("cm^3/m^3", :volume),
  ("in*ft*m/gal_us", :volume),
  ("cc/m^2/mm", :volume),
  ("mmol/mol", :amount),
  ("mM*L/(kat*s)", :amount),
  ("%", :other),
  ("1e-6", :other),
  ("mm/m", :other),
  ("mM/M", :other),
  ("(g/kg)^2", :other),
  ("g*mL/(kg*L)", :other),
  ("(g/h)/(kg/h)", :other),
  (huge, :other),
]

fn clash(a: Kind, b: Kind) -> Bool { a != b and a is not :other and b is not :other }

fn is_refused(lab: Registry, from: Str, to: Str) -> Bool {
  _ = lab.converter(from, to) catch problem {
    expect problem.reason is :different_things
    return true
  }

  false
}

fn expect_kind(lab: Registry, text: Str, kind: Kind) {
  for (other, other_kind) in ratios {
    expect is_refused(lab, text, other) == clash(kind, other_kind)
    expect is_refused(lab, other, text) == clash(kind, other_kind)
  }
}

test "two ratios are refused just if they're different kinds of fraction" {
  lab = Registry.new()
  for (text, kind) in ratios { expect_kind(lab, text, kind) }
}

table Use        | before: Str | after: Str | keeps_kind: Bool {
  alone          | ""          | ""         | true
  prefixed       | "k"         | ""         | true
  marked         | "Δm"        | ""         | true
  tenths         | "0.1 "      | ""         | true
  divided        | "2*delta_"  | "/3"       | true
  inverted_twice | "(10/"      | ")^-1"     | true
  first_power    | ""          | "^1"       | true
  inverted       | "1/"        | ""         | true
  squared        | ""          | "²"        | false
  percent        | "%*"        | ""         | false
}

type Uses = List<Use> where it.size <= 4

test "a fraction keeps its kind through any chain of a lab's names" (pick: u8, uses: Uses) {
  first = ratios[pick % ratios.size]
  var lab = Registry.new(), text = copy first.0, kind = first.1
  for at, use in uses {
    lab.define("part{at}", text, :with_prefixes)
    text = "{use.before}part{at}{use.after}"
    if not use.keeps_kind { kind = :other }
    expect_kind(lab, text, kind)
  }
}

test "a fraction can be made of a lab's units, but not of its own bases" {
  var lab = Registry.new()
  lab.define("drop", "0.05 mL", :without_prefixes)
  lab.define_base("mass", :with_prefixes)
  expect_kind(lab, "drop/L", :volume)
  expect_kind(lab, each("mass/kmass", "g*mass/(kg*mass)"), :other)
}

test "a scale is its step's kind of fraction, and its zero can't be another kind" {
  plain: List<(Text, Kind)> = [
    ("g/kg", :mass),
    ("mL/L", :volume),
    ("mmol/mol", :amount),
    ("%", :other),
  ]
  for (step, kind) in plain {
    for (zero, zero_kind) in plain {
      var lab = Registry.new()
      if clash(kind, zero_kind) {
        expect lab.define_scale("excess", step, "5 {zero}") fails problem
          and problem.reason is :different_things
          and problem.input is :zero
      } else {
        lab.define_scale("excess", step, "5 {zero}")
        lab.define_scale("tenths", "0.1 excess", "0 excess")
        expect lab.converter("tenths", "excess").convert(10.0) == 1.0
        for (other, other_kind) in plain {
          for name in ["excess", "Δexcess", "tenths"] {
            expect is_refused(lab, name, other) == clash(kind, other_kind)
          }
        }
      }
    }
  }
}
