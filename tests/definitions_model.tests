// Makes generated definitions in a registry and in a plain model, which is written from README.md
// and NOTES.md, and expects the same refusals, the same names and the same conversions.

import ../labunits { Registry }
import ../src/problem { Input, Reason }

type Kind = ordinary | level | difference

// `zero` is a sum, and `reach` adds up the sizes of its parts, which is what its rounding goes by.
data Meaning { powers: Map<Text, Int>, size: F64, kind: Kind, zero: F64 = 0.0, reach: F64 = 0.0 }
data Refusal { reason: Reason, input: Input }

// The names that were defined are in order, and `meanings` also has their prefixed forms.
data Model { defined: List<Text>, meanings: Map<Text, Meaning> }

fn one_of(base: Str, size: F64, kind: Kind, zero: F64 = 0.0) -> Meaning {
  Meaning { powers: Map.of_pairs([(Text(base), 1)]), size, kind, zero, reach: zero }
}

// Nothing here relates a pressure to a length, so the model takes it for a base.
fn Model.new() -> Model {
  meanings = Map<Text, Meaning>.of_pairs([
    ("ft", one_of("length", 0.3048, :ordinary)),
    ("psi", one_of("pressure", 6894.757293168362, :ordinary)),
    ("atm", one_of("pressure", 101325.0, :ordinary)),
    ("°C", one_of("temperature", 1.0, :level, 273.15)),
    ("°F", one_of("temperature", 5.0 / 9.0, :level, 459.67 * 5.0 / 9.0)),
  ])
  Model { defined: meanings.keys(), meanings }
}

const prefixes: List<(Text, F64)> = [
  ("a", 1e-18),
  ("f", 1e-15),
  ("p", 1e-12),
  ("n", 1e-9),
  ("u", 1e-6),
  ("\u{b5}", 1e-6),
  ("\u{3bc}", 1e-6),
  ("m", 1e-3),
  ("c", 1e-2),
  ("d", 1e-1),
  ("da", 1e1),
  ("h", 1e2),
  ("k", 1e3),
  ("M", 1e6),
  ("G", 1e9),
  ("T", 1e12),
]

// With prefixes, x clashes with mx, and with ax by way of dax. t clashes with ft, and pt would
// spell ppt, which is ambiguous. x2 only takes them while x is unknown.
type Name = x | x2 | mx | ax | t | pt | cell | psi

type Form = alone | marked | milli | tripled | per_foot

// A unit text that's made from a recent name, so that definitions build on each other.
data Use { age: u8, form: Form }

type Step = define(Name, Use, Bool) | base(Name, Bool) | scale(Name, Use, i8, Use)
type Steps = List<Step> where it.size <= 8

fn Model.name_in(self, use: Use) -> Text { @defined[@defined.size - 1 - use.age % @defined.size] }

fn Model.text_of(self, use: Use) -> Text {
  name = @name_in(use)
  match use.form {
    :alone => name
    :marked => "Δ{name}"
    :milli => "m{name}"
    :tripled => "(3 {name})"
    :per_foot => "{name}/ft"
  }
}

// A number times a level is refused, except in a scale's step or zero.
fn Model.unit_for(self, use: Use, input: Input) -> Meaning fails Refusal {
  if use.form is :tripled and @meanings[@name_in(use)].kind is :level {
    fail Refusal { reason: :ambiguous, input }
  }

  @meaning_of(use, input)
}

fn Model.meaning_of(self, use: Use, input: Input) -> Meaning fails Refusal {
  spelling = if use.form is :milli { @text_of(use) } else { @name_in(use) }
  var meaning = @meanings.get(spelling) else fail Refusal { reason: :unknown_unit, input }
  if use.form is :alone | :milli { return meaning }

  meaning.zero = 0.0
  meaning.reach = 0.0
  if use.form is :marked or meaning.kind is :level { meaning.kind = :difference }
  if use.form is :tripled { meaning.size *= 3.0 }
  if use.form is :per_foot {
    meaning.size /= 0.3048
    meaning.powers.get_or_insert("length", 0) -= 1
    meaning.powers.retain((_, power) => power != 0)
  }

  meaning
}

fn Model.add(edit self, name: Name, meaning: Meaning, has_prefixes: Bool) fails Refusal {
  var entries: List<(Text, Meaning)> = [(name.name, meaning)]
  for (prefix, factor) in prefixes {
    if has_prefixes and prefix + name.name != "ppt" {
      entries.push((prefix + name.name, Meaning { ..meaning, size: meaning.size * factor }))
    }
  }

  if entries.any(entry => @meanings.has(entry.0)) {
    fail Refusal { reason: :name_taken, input: :name }
  }

  @defined.push(name.name)
  for (spelling, entry) in entries { @meanings[spelling] = entry }
}

fn Model.apply(edit self, step: Step) fails Refusal {
  if step is :define(:x2, _, true) | :base(:x2, true) and @meanings.has("x") {
    fail Refusal { reason: :bad_name, input: :name }
  }

  match step {
    :define(name, use, has_prefixes) => @add(name, @unit_for(use, :definition), has_prefixes)
    :base(name, has_prefixes) => @add(name, one_of(name.name, 1.0, :ordinary), has_prefixes)
    :scale(name, step_use, reading, zero_use) => {
      unit = @meaning_of(step_use, :definition)
      from = @meaning_of(zero_use, :zero)
      if unit.powers != from.powers { fail Refusal { reason: :different_things, input: :zero } }
      if from.kind is :difference { fail Refusal { reason: :level_and_difference, input: :zero } }

      distance = F64(reading) * from.size
      zero = from.zero + distance
      @add(name, Meaning { ..unit, kind: :level, zero, reach: from.reach + distance.abs() }, false)
    }
  }
}

// Takes the step in both, and expects the same outcome.
fn take_step(edit lab: Registry, edit model: Model, step: Step) {
  var actual: Refusal? = none, expected: Refusal? = none
  match step {
    :define(name, use, true) => lab.define(name.name, model.text_of(use), :with_prefixes)
    :define(name, use, false) => lab.define(name.name, model.text_of(use), :without_prefixes)
    :base(name, true) => lab.define_base(name.name, :with_prefixes)
    :base(name, false) => lab.define_base(name.name, :without_prefixes)
    :scale(name, unit, reading, zero) =>
      lab.define_scale(name.name, model.text_of(unit), "{reading} {model.text_of(zero)}")
  } catch e {
    actual = Refusal { reason: e.reason, input: e.input }
  }

  model.apply(step) catch refusal { expected = refusal }
  expect actual == expected
}

fn agrees(lab: Registry, from: Str, source: Meaning, to: Str, target: Meaning) -> Bool {
  is_alike = source.powers == target.powers
  is_mixed = (source.kind, target.kind) is (:level, :difference) | (:difference, :level)
  converter = lab.converter(from, to) catch e {
    return if is_alike {
      is_mixed and e.reason is :level_and_difference
    } else {
      e.reason is :different_things
    }
  }

  // The second reading is large enough to show the factor beside any offset.
  reach = source.reach + target.reach
  is_alike and not is_mixed and [0.0, 7.0 + reach / source.size].all(reading => {
    expected = (reading * source.size + source.zero - target.zero) / target.size
    error = (converter.convert(reading) - expected).abs()
    error <= 1e-13 * (reading * source.size + reach) / target.size
  })
}

// Each spelling is known just if the model has it, and then it's the right multiple of its name.
fn expect_same_names(lab: Registry, model: Model) {
  for name in Name.all {
    for prefix in prefixes.map(entry => entry.0) + [""] {
      spelling = prefix + name.name
      if model.meanings.get(spelling) is some(meaning) {
        stem = if model.meanings.has(name.name) { Text(name.name) } else { spelling }
        expect agrees(lab, spelling, meaning, stem, model.meanings[stem])
      } else {
        expect lab.converter(spelling, spelling) fails problem
          and problem.reason == if spelling == "ppt" { :ambiguous } else { :unknown_unit }
      }
    }
  }
}

fn expect_same_conversions(lab: Registry, model: Model) {
  var units = List<(Text, Meaning)>()
  for age in 0..model.defined.size {
    for form in Form.all {
      use = Use { age: u8(age), form }
      text = model.text_of(use)
      meaning = model.unit_for(use, :from) catch refusal {
        expect lab.converter(text, text) fails problem and problem.reason == refusal.reason
        continue
      }

      units.push((text, meaning))
    }
  }

  for (from, source) in units {
    for (to, target) in units { expect agrees(lab, from, source, to, target) }
  }
}

fn run(steps: [Step]) {
  var lab = Registry.new(), model = Model.new()
  for step in steps { take_step(edit lab, edit model, step) }
  expect_same_names(lab, model)
  expect_same_conversions(lab, model)
}

test "a lab's definitions agree with the model" (steps: Steps) {
  set_time_limit(120s)
  run(steps)
}

// A drawn step and zero seldom measure the same thing, so here both come from one name.
test "so do scales that are built on each other" (first: Step, scales: [(u8, Form, i8, Bool); 3]) {
  set_time_limit(120s)
  var steps: List<Step> = [first]
  for at, (age, form, reading, is_milli) in scales {
    zero = Use { age, form: if is_milli { :milli } else { :alone } }
    steps.push(:scale([Name.t, :pt, :cell][at], Use { age, form }, reading, zero))
  }

  run(steps)
}

test "so does each pair of names, with and without prefixes" {
  var lab = Registry.new(), model = Model.new()
  take_step(edit lab, edit model, :base(each(Name.all), each(true, false)))
  take_step(
    edit lab,
    edit model,
    :define(each(Name.all), Use { age: 0, form: :tripled }, each(true, false)),
  )
  expect_same_names(lab, model)
}
