// Reads units as a technician types them, and converts readings between them.
//
// Each text is UTF-8. It's passed as bytes, so that text in another encoding gets a Problem like
// any other mistake, and doesn't stop the calling program.

import ./src/converter { Converter }
import ./src/explain { Typed, explain }
import ./src/names { Names }
import ./src/problem { Input, Problem }
import ./src/starter { starter }
import ./src/unit { Unit }

// The units that a lab knows.
pub type Registry { names: Names }

// Makes a registry of the well-known units.
export fn Registry.new() -> Registry { Registry { names: starter } }

// Returns a converter for readings in `from` that are wanted in `to`, or explains why there's none.
export fn Registry.converter(self, from: [u8], to: [u8]) -> Converter fails Problem {
  source = @read(:from, from)
  target = @read(:to, to)
  Converter.between(source, target) catch mismatch {
    fault = explain(mismatch, Typed { text: from, unit: source }, Typed { text: to, unit: target })
    fail fault.located(:to, to)
  }
}

fn Registry.read(self, input: Input, text: [u8]) -> Unit fails Problem {
  @names.read(text) catch fault { fail fault.located(input, text) }
}
