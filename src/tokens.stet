// Splits unit text into names, numbers, powers and signs.

import big { Nat }
import scan { Scanner }
import unicode
import ./problem { Fault, Span, printable }
import ./ratio { Ratio }

pub type Kind = name(Text) | number(Ratio) | power(i32) | times | over | minus | open | close

pub data Token { kind: Kind, span: Span }

pub fn Token.spelling(self, text: [u8]) -> [u8] {
  proved require @span.is_within(text.size)

  text[@span.start..@span.end]
}

// Whether `next` comes straight after it, with no white space between them.
pub fn Token.touches(self, next: Token) -> Bool { @span.end == next.span.start }

pub const digits = ascii_set("0123456789")
const raised_digits: List<Char> = ['⁰', '¹', '²', '³', '⁴', '⁵', '⁶', '⁷', '⁸', '⁹']

// It takes bytes, since a C program may have been given text in some other encoding.
pub fn split(typed: [u8]) -> List<Token> fails Fault {
  claim if succeeds {
    every token in result { token.span.is_within(typed.size) }
  }

  claim if fails fault { fault.span.is_within(typed.size) }

  text = typed.utf8() else {
    start = typed.find_invalid_utf8() else never
    fail Fault(:not_utf8, Span { start, end: start + 1 }, "this text isn't in UTF-8")
  }

  var input = scan.new(text), tokens = List<Token>()
  loop {
    decreases input.remaining()

    _ = input.eat_chars_while(is_gap)
    start = input.offset()
    first = input.next() else return tokens
    kind = read_token(edit input, start, first)
    tokens.push(Token { kind, span: since(input, start) })
  }
}

// Text that's pasted from a data sheet often has a thin or a non-breaking space.
fn is_gap(c: Char) -> Bool { c.is_space() or c is '\u{a0}' | '\u{2009}' | '\u{202f}' }

fn starts_name(c: Char) -> Bool {
  unicode.is_letter(c) or c is '_' | '%' | '°' | '℃' | '℉' | '∆'
}

fn since(input: Scanner, start: Size) -> Span { Span { start, end: input.offset() } }

// This and the functions below begin just after a token's first character, which is at `start`.
fn read_token(edit input: Scanner, start: Size, first: Char) -> Kind fails Fault {
  claim input.remaining() <= old input.remaining() and input.text.size == old input.text.size
  claim if fails fault { fault.span == since(input, start) }

  if starts_name(first) {
    _ = input.eat_chars_while(c => starts_name(c) or c.is_digit())
    return :name(input.text_since(start))
  }

  if first.is_digit() or (first == '.' and input.rest.bytes is ['0'..='9', ..]) {
    return :number(read_number(edit input, start, first))
  }

  if first == '⁻' or raised_digits.has(first) {
    return :power(read_raised_power(edit input, start, first))
  }

  match first {
    '^' => :power(read_power(edit input, start))
    '*' | '·' | '⋅' | '×' => :times
    '/' => :over
    '-' | '−' => :minus
    '(' => :open
    ')' => :close
    else => {
      shown = printable(input.text_since(start))
      fail Fault(:bad_syntax, since(input, start), "\"{shown}\" can't be part of a unit")
    }
  }
}

fn is_at_fraction(input: Scanner) -> Bool { input.rest.bytes is ['.', '0'..='9', ..] }

// The "e" in "5eV" begins a name.
fn is_at_exponent(input: Scanner) -> Bool {
  input.rest.bytes is ['e' | 'E', '0'..='9', ..] | ['e' | 'E', '+' | '-', '0'..='9', ..]
}

// Reads a number such as 12, .5 or 1.602e-19.
fn read_number(edit input: Scanner, start: Size, first: Char) -> Ratio fails Fault {
  input.skip_while(digits)
  if first != '.' and is_at_fraction(input) and input.eat(".") { input.skip_while(digits) }
  (whole, fraction) = input.text_since(start).cut('.')

  var exponent: i32? = 0
  if is_at_exponent(input) {
    _ = input.next()
    exponent = signed(read_sign(edit input), input.eat_while(digits))
  }

  decimal(whole, fraction else "", exponent) else fail Fault(
    :out_of_range,
    since(input, start),
    "this number has too many digits to work with",
  )
}

fn decimal(whole: Str, fraction: Str, exponent: i32?) -> Ratio? {
  Ratio.from_decimal(try Nat.parse_decimal(whole + fraction), Int(try exponent) - fraction.size)
}

// Reads a power such as ^2, ^-1 or ^(-1).
fn read_power(edit input: Scanner, start: Size) -> i32 fails Fault {
  _ = input.eat_chars_while(is_gap)
  is_open = input.eat("(")
  is_negative = read_sign(edit input)
  written = input.eat_while(digits)
  if is_at_fraction(input) or (is_open and not input.eat(")")) {
    _ = input.eat_chars_while(c => c.is_digit() or c is '.' | '/')
    fail not_whole(since(input, start))
  }

  to_power(is_negative, written, since(input, start))
}

// Reads a power such as ² or ⁻¹.
fn read_raised_power(edit input: Scanner, start: Size, first: Char) -> i32 fails Fault {
  _ = input.eat_chars_while(c => raised_digits.has(c))
  var written = ""
  for c in input.text_since(start).chars {
    if raised_digits.find(c) is some(digit) { written.add_int(digit) }
  }

  to_power(first == '⁻', written, since(input, start))
}

fn to_power(is_negative: Bool, written: Str, span: Span) -> i32 fails Fault {
  if written.is_empty() { fail not_whole(span) }

  signed(is_negative, written) else fail Fault(:out_of_range, span, "this power is too large")
}

fn not_whole(span: Span) -> Fault {
  Fault(:bad_syntax, span, "a power has to be a whole number, as in m^2 or s^-1")
}

// Reads a sign if there is one, and returns true for a minus.
fn read_sign(edit input: Scanner) -> Bool {
  not input.eat("+") and (input.eat("-") or input.eat("−"))
}

fn signed(is_negative: Bool, written: Str) -> i32? {
  (if is_negative { "-{written}" } else { written }).to_int().map(n => i32.of(n)) else none
}
