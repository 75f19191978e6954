fn kinds(text: Str) -> List<Kind> { split(text).map(token => token.kind) }

fn number(digits: u64, exponent: Int) -> Kind {
  :number(Ratio.from_decimal(Nat.from_u64(digits), exponent) else panic("it's small"))
}

// Returns the reason for a refusal, and the text at its spot.
fn refusal(text: [u8]) -> Text {
  _ = split(text) catch fault {
    return "{fault.reason} at {printable(text[fault.span.start..fault.span.end])}"
  }

  "accepted"
}

test "names, signs and powers are told apart" {
  expect kinds("kg*m/s^2") == [:name("kg"), :times, :name("m"), :over, :name("s"), :power(2)]
  expect kinds("(µg·cmH2O⁻¹²)") == [:open, :name("µg"), :times, :name("cmH2O"), :power(-12), :close]
  expect kinds(each("s^-1", "s ^ -1", "s^(-1)", "s^−1", "s⁻¹")) == [:name("s"), :power(-1)]
  expect kinds(" \t\u{a0}").is_empty()
}

test "a token's span counts bytes" {
  expect split(" °C /s").map(token => (token.span.start, token.span.end))
    == [(1, 4), (5, 6), (6, 7)]
}

test "numbers are read exactly" {
  expect kinds("25.4") == [number(254, -1)]
  expect kinds(".5") == [number(5, -1)]
  expect kinds("1.602e-19") == [number(1602, -22)]
  expect kinds("2E+3") == [number(2, 3)]
  expect kinds("5eV") == [number(5, 0), :name("eV")]
}

test refusal {
  "1,5 m"           => "bad_syntax at ,"
  "N.m"             => "bad_syntax at ."
  "m^"              => "bad_syntax at ^"
  "m^x"             => "bad_syntax at ^"
  "m⁻"              => "bad_syntax at ⁻"
  "Hz^0.5"          => "bad_syntax at ^0.5"
  "Hz^(1/2)"        => "bad_syntax at ^(1/2"
  "m^2147483647"    => "accepted"
  "m^2147483648"    => "out_of_range at ^2147483648"
  "1e99999 m"       => "out_of_range at 1e99999"
  "1e99999999999 m" => "out_of_range at 1e99999999999"
}

test "a degree sign in Latin-1 is refused at its byte" {
  expect split(['m', '/', 0xb0, 'C']) fails Fault {
    reason: :not_utf8,
    span: Span { start: 2, end: 3 },
    ..,
  }
}
