// Gives every call arbitrary bytes, and text that's nearly right. Each has to be accepted, or get a
// problem that can be shown.

import ../labunits { Registry }
import ../src/problem { Problem }

const pieces: List<Text> = [
  "m",
  "°C",
  "K",
  "Δ",
  "µ",
  "x",
  "e",
  "0",
  "2",
  "999",
  ".",
  "^",
  "-",
  "⁻",
  "²",
  "*",
  "/",
  "(",
  ")",
  " ",
  "\n",
  "米",
  "\u{301}",
]

fn text_of(picks: [u8]) -> Text { picks.map(pick => pieces[pick % pieces.size]).join("") }

fn is_well_formed(problem: Problem, size: Int) -> Bool {
  problem.span.start <= problem.span.end <= size
    and not problem.message.has_controls()
    and problem.excerpt.count("\n") == 1
    and problem.excerpt.ends_with("^")
}

fn try_everywhere(text: [u8]) -> Bool {
  var lab = Registry.new()
  _ = lab.converter(text, text) catch e {
    if not is_well_formed(e, text.size) { return false }
  }

  _ = lab.converter("m", text) catch e {
    if not is_well_formed(e, text.size) { return false }
  }

  _ = lab.inverse_converter(text, text) catch e {
    if not is_well_formed(e, text.size) { return false }
  }

  for fact in [concat([text]), concat(["2 ", text])] {
    _ = lab.converter_with_facts("m", "m", [fact]) catch e {
      if not is_well_formed(e, if e.input is :to { 1 } else { fact.size }) { return false }
    }
  }

  lab.define("lab_unit", text, :with_prefixes) catch e {
    if not is_well_formed(e, text.size) { return false }
  }

  lab.define_scale("lab_scale", "K", text) catch e {
    if not is_well_formed(e, text.size) { return false }
  }

  lab.define_base(text, :with_prefixes) catch e {
    if not is_well_formed(e, text.size) { return false }
  }

  true
}

test "any text is accepted, or refused with a spot inside it" (picks: List<u8>, bytes: List<u8>) {
  expect try_everywhere(text_of(picks)) and try_everywhere(bytes)
}

test "so is every text of up to three pieces" {
  lab = Registry.new()
  for a in pieces {
    for b in pieces {
      for c in pieces {
        text = a + b + c
        converter = lab.converter(text, text) catch e {
          expect is_well_formed(e, text.size)
          continue
        }

        expect converter.convert(0.1) == 0.1
      }
    }
  }
}
