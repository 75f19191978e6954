// Returns each term with its power, or else the reason for the refusal and where it starts.
fn reading(text: Str) -> Text {
  formula = parse(text) catch fault { return "{fault.reason} at {fault.span.start}" }
  terms: List<Term> = match formula {
    :alone(term) => [term]
    :compound(all) => all
  }

  terms.map(term => "{text[term.span.start..term.span.end]}:{term.power}").join(" ")
}

test reading {
  "kg*m/s^2"    => "kg:1 m:1 s:-2"
  " kg m² s⁻² " => "kg:1 m:2 s:-2"
  "mL/min/kg"   => "mL:1 min:-1 kg:-1"
  "J/(kg*K)"    => "J:1 kg:-1 K:-1"
  "(J/kg)*K"    => "J:1 kg:-1 K:1"
  "1/(m/s^2)^3" => "1:1 m:-3 s:6"
  "/min"        => "min:-1"
  "10^3/uL"     => "10:3 uL:-1"
  "mg/(100mL)"  => "mg:1 100:-1 mL:-1"
  "(m^3)/2"     => "m:3 2:-1"
}

test "text that has two readings is refused" {
  expect reading("J/kg*K") == "ambiguous at 4"
  expect reading("J/kg K") == "ambiguous at 5"
  expect reading(each("mL/min/kg*h", "mL/min/kg×h")) == "ambiguous at 9"
  expect reading("mL/min/kg h") == "ambiguous at 10"
  expect reading("mg/100mL") == "ambiguous at 6"
  expect reading("V/Hz^1/2") == "ambiguous at 6"
  expect reading("m^2^3") == "ambiguous at 3"
  expect reading("1 500 mL") == "ambiguous at 2"
  expect reading("m/s 2") == "ambiguous at 4"
}

test "parentheses after a space need a power of their own" {
  expect reading(each("J (kg K)^-1", "J ((kg) K) ⁻¹")) == "J:1 kg:-1 K:-1"
  expect reading(each("kg (m)", "kg ((m)^2)", "kg (m) (s)^2", "(g (m))^2", "12 (m)"))
    == "ambiguous at 3"
  expect reading("kg ((m)") == "bad_syntax at 3"
}

test "broken text is refused at the spot" {
  expect reading("") == "bad_syntax at 0"
  expect reading("kg/") == "bad_syntax at 3"
  expect reading(each("m**2", "m//s", "m*)")) == "bad_syntax at 2"
  expect reading("J/(kg*(K)") == "bad_syntax at 2"
  expect reading("m/s)") == "bad_syntax at 3"
  expect reading("()") == "bad_syntax at 1"
  expect reading("m s-1") == "bad_syntax at 3"
  expect reading("bar(g)") == "bad_syntax at 3"
  expect reading("(m^65536)^65536") == "out_of_range at 9"
}

test "nesting has a limit" {
  expect max_nesting == 32
  expect reading("(".repeat(max_nesting) + "m" + ")".repeat(max_nesting)) == "m:1"
  expect reading("(".repeat(10_000)) == "out_of_range at {max_nesting}"
}

test "only parentheses leave a name standing alone" {
  expect parse(each("°C", " (°C) ", "((°C))")) is :alone(_)
  expect parse(each("°C^1", "(°C^-1)^-1", "1 °C", "/°C", "°C*s/s")) is :compound(_)
}
