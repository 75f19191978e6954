import ./starter { starter }

// The facts are separated by spaces.
fn puzzle(from: Str, to: Str, facts: Str) -> Puzzle {
  var dimensions = List<Dimension>()
  for fact in facts.words() { dimensions.push(starter.read(fact).dimension) }
  Puzzle {
    source: starter.read(from).dimension,
    target: starter.read(to).dimension,
    facts: dimensions,
  }
}

fn signs(way: Way) -> Text {
  way
    .map(use => Text(if use == :multiplied { "*" } else if use == :divided { "/" } else { "-" }))
    .join("")
}

fn solution(from: Str, to: Str, facts: Str) -> Text {
  asked = puzzle(from, to, facts)
  way = asked.solve() catch misfit {
    return match misfit {
      :several(one, other) => "{signs(one)} or {signs(other)}"
      :unneeded(at) => "not {at}"
      :no_way => "no way"
    }
  }

  signs(way)
}

test solution {
  "mg/dL", "mM", "g/mol"             => "/"
  "mM", "mg/dL", "g/mol"             => "*"
  "%", "M", "g/mL g/mol"             => "*/"
  "m", "m^5", "m m m m"              => "****"
  "g", "A", "g/m s/m s/mol A/mol"    => "/*/*"
  "mg/dL", "mM", "g/mol 10"          => "/* or //"
  "L", "L", "g/mL g/mL"              => "*/ or /*"
  "m", "m^3", "m m m m"              => "***/ or **/*"
  "mg/dL", "mM", "g/mol g/mL"        => "not 1"
  "mg/dL", "mM", "s g/mol"           => "not 0"
  "mg/dL", "mM", "g/mol g/mol"       => "not 1"
  "ppm", "%", "g/mol"                => "not 0"
  "ppm", "mg/m^3", "g/L g/mol L/mol" => "not 0"
  "%", "M", "g/mol"                  => "no way"
  "m", "m^3", "m"                    => "no way"
}

test "powers that outgrow 32 bits on the way don't depend on the order of the facts" {
  expect solution("m^2147483647", "m^2147483646", "m m^2") == "*/"
  expect solution("m^2147483647", "m^2147483646", "m^2 m") == "/*"
  expect solution("m^-2147483648", "1", "m^-2147483648") == "/"
  expect solution("m^2147483647", "m^-2147483648", "m") == "no way"
}

test "one more fact would do if it closes the gap that some way leaves" {
  asked = puzzle("%", "M", "g/mol")
  expect asked.would_fit_with(starter.read(each("g/L", "L/g", "mol^2/(g*L)")).dimension)
  expect not asked.would_fit_with(starter.read(each("M", "g/mol", "1")).dimension)
}
