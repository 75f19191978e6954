// What the tests share: a lab, and ways to ask it for a converter or a definition.

import ../labunits { Registry }
import ../src/converter { Converter }
import ../src/names { Prefixes }
import ../src/problem { Problem }

// Returns a lab that has a few units of its own. Each helper below asks a new one.
pub fn sample_lab() -> Registry {
  var lab = Registry.new()
  {
    lab.define("drop", "0.05 mL", :without_prefixes)
    lab.define("ppmv", "uL/L", :without_prefixes)
    lab.define_base("cell", :with_prefixes)
    lab.define_scale("excess", "g/kg", "5 g/kg")
    lab.define_scale("psig", "psi", "14.696 psi")
    lab.define_scale("psia", "psi", "0 psi")
  } catch _ {
    panic("the sample lab's definitions are valid")
  }

  lab
}

// Returns the reason, the input at fault and the spot, which counts bytes.
pub fn summary(problem: Problem) -> Text {
  "{problem.reason} in {problem.input} at {problem.span.start}..{problem.span.end}"
}

// Which of the three calls asks for a converter.
pub type Call = direct | facts(List<Text>) | inverse

pub fn converter_for(lab: Registry, from: Str, to: Str, call: Call) -> Converter fails Problem {
  match call {
    :direct => lab.converter(from, to)
    :facts(facts) => lab.converter_with_facts(from, to, facts.map(fact => fact.bytes))
    :inverse => lab.inverse_converter(from, to)
  }
}

pub fn convert(reading: F64, from: Str, to: Str, call: Call = :direct) -> F64 {
  converter_for(sample_lab(), from, to, call).convert(reading)
}

// Returns the summary of a conversion's refusal, or "accepted".
pub fn refusal(from: Str, to: Str, call: Call = :direct) -> Text {
  _ = converter_for(sample_lab(), from, to, call) catch problem { return summary(problem) }
  "accepted"
}

// Returns the refusal's message, without the opening that every mismatch has.
pub fn why(from: Str, to: Str, call: Call = :direct) -> Text {
  _ = converter_for(sample_lab(), from, to, call) catch problem {
    return problem.message.trim_prefix("can't convert {from} to {to}: ")
  }

  "accepted"
}

// A scale has its step, and then its zero.
pub type Definition = unit(Text, Prefixes) | base(Prefixes) | scale(Text, Text)

// Fails if the definition is refused, and expects that to leave the lab as it was.
pub fn try_defining(name: Str, definition: Definition) fails Problem {
  var lab = sample_lab()
  match definition {
    :unit(text, prefixes) => lab.define(name, text, prefixes)
    :base(prefixes) => lab.define_base(name, prefixes)
    :scale(step, zero) => lab.define_scale(name, step, zero)
  } catch problem {
    expect lab == sample_lab()
    fail problem
  }
}

// Returns the summary of a definition's refusal, or "accepted".
pub fn definition_refusal(name: Str, definition: Definition) -> Text {
  try_defining(name, definition) catch problem { return summary(problem) }
  "accepted"
}
