import ../tests/helpers { summary }

fn kinds(text: Str) -> List<Kind> { split(text).map(token => token.kind) }

fn number(digits: u64, exponent: Int) -> Kind {
  :number(Ratio.from_decimal(Nat.from_u64(digits), exponent) else panic("it's small"))
}

fn split_refusal(text: [u8]) -> Text {
  _ = split(text) catch fault { return summary(fault.located(:from, text)) }
  "accepted"
}

test "names, signs and powers are told apart" {
  expect kinds("kg*m/s^2") == [:name("kg"), :times, :name("m"), :over, :name("s"), :power(2)]
  expect kinds("(µg·cmH2O⁻¹²)") == [:open, :name("µg"), :times, :name("cmH2O"), :power(-12), :close]
  expect kinds(each("s^-1", "s ^ -1", "s^(-1)", "s^−1", "s⁻¹")) == [:name("s"), :power(-1)]
  expect kinds(" \t\u{a0}").is_empty()
}

test "a token's span counts bytes" {
  expect split(" °C /s").map(token => (token.span.start, token.span.end))
    == [(1, 4), (5, 6), (6, 7)]
}

test "numbers are read exactly" {
  expect kinds("25.4") == [number(254, -1)]
  expect kinds(".5") == [number(5, -1)]
  expect kinds("1.602e-19") == [number(1602, -22)]
  expect kinds("2E+3") == [number(2, 3)]
  expect kinds("5eV") == [number(5, 0), :name("eV")]
}

test split_refusal {
  "1,5 m"           => "bad_syntax in from at 1..2"
  "N.m"             => "bad_syntax in from at 1..2"
  "m^"              => "bad_syntax in from at 1..2"
  "m^x"             => "bad_syntax in from at 1..2"
  "m⁻"              => "bad_syntax in from at 1..4"
  "Hz^0.5"          => "bad_syntax in from at 2..6"
  "Hz^(1/2)"        => "bad_syntax in from at 2..7"
  "m^2147483647"    => "accepted"
  "m^2147483648"    => "out_of_range in from at 1..12"
  "1e99999 m"       => "out_of_range in from at 0..7"
  "1e99999999999 m" => "out_of_range in from at 0..13"
}

test "a degree sign in Latin-1 is refused at its byte" {
  expect split(['m', '/', 0xb0, 'C']) fails Fault {
    reason: :not_utf8,
    span: Span { start: 2, end: 3 },
    ..,
  }
}

// These are by code point, so that they can't share a slip with the list that the code reads.
fn raised_digit(digit: Int) -> Char {
  point = match digit {
    1 => 0xb9
    2 => 0xb2
    3 => 0xb3
    else => 0x2070 + digit
  }

  Char.of(u32(point)) else panic("it's a superscript")
}

test "a power is the same number however it's written" {
  for n in 0..=120 {
    var raised = ""
    for digit in "{n}".bytes { raised.push_char(raised_digit(digit - '0')) }

    for text in [raised, "^{n}", "^ {n}", "^+{n}", "^({n})", "^(+{n})", "^0{n}"] {
      expect kinds(text) == [:power(i32(n))]
    }

    for text in ["⁻{raised}", "^-{n}", "^−{n}", "^ -{n}", "^(-{n})", "^(−{n})"] {
      expect kinds(text) == [:power(i32(-n))]
    }
  }
}

test "a number is its digits, wherever its point and its exponent put them" (
  whole: u16,
  thousandths: u8,
  exponent: i8,
) {
  fraction = Int(thousandths).zero_pad(3)
  all = u64(whole) * 1000 + thousandths
  sign = if exponent < 0 { "-" } else { each("", "+") }
  suffix = "{each("e", "E")}{sign}{Int(exponent).abs()}"
  expect kinds("{whole}{suffix}") == [number(whole, exponent)]
  expect kinds("{whole}.{fraction}") == [number(all, -3)]
  expect kinds("{whole}.{fraction}{suffix}") == [number(all, Int(exponent) - 3)]
  expect kinds(".{fraction}{suffix}") == [number(thousandths, Int(exponent) - 3)]
}

test "a number or a power ends where it should" {
  expect kinds("1.5.25") == [number(15, -1), number(25, -2)]
  expect kinds(".5.25") == [number(5, -1), number(25, -2)]
  expect kinds("2e-m") == [number(2, 0), :name("e"), :minus, :name("m")]
  expect kinds("2e3e4") == [number(2, 3), :name("e4")]
  expect kinds("²⁻³") == [:power(2), :power(-3)]
  expect kinds("²3") == [:power(2), number(3, 0)]
  expect kinds("^2³") == [:power(2), :power(3)]
  expect split_refusal("m^+-2") == "bad_syntax in from at 1..3"
  expect split_refusal("m^(2") == "bad_syntax in from at 1..4"
  expect split_refusal("m^()") == "bad_syntax in from at 1..4"
  expect split_refusal("m⁻⁻¹") == "bad_syntax in from at 1..4"
  expect split_refusal("5. m") == "bad_syntax in from at 1..2"
}

// Returns the tokens that one character is by itself, or none if it should be refused.
fn meaning_alone(c: Char) -> List<Kind>? {
  for digit in 0..10 {
    if Int(c) == '0' + digit { return [number(u64(digit), 0)] }
    if c == raised_digit(digit) { return [:power(i32(digit))] }
  }

  match c {
    '*' | '\u{b7}' | '\u{d7}' | '\u{22c5}' => [:times]
    '/' => [:over]
    '-' | '\u{2212}' => [:minus]
    '(' => [:open]
    ')' => [:close]
    '_' | '%' | '\u{b0}' | '\u{2103}' | '\u{2109}' | '\u{2206}' => [:name("{c}")]
    _ if unicode.is_letter(c) => [:name("{c}")]
    _ if c.is_space() => []
    else => none
  }
}

test "each character has its one meaning, and the rest are refused" {
  for point in 0..0x2_0000 {
    c = Char.of(u32(point)) else continue
    text = "{c}"
    if meaning_alone(c) is some(expected) {
      expect kinds(text) == expected
    } else {
      expect split(text) fails fault
        and fault.reason is :bad_syntax
        and fault.span == Span { start: 0, end: text.size }
    }
  }
}
