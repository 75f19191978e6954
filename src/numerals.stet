// Familiar ways to write one number, which the grammar would read as a different one. Each rule has
// a function that says whether a token is its spot, and then its advice.
//
// The rule on "100 mL⁻¹" depends on the parsed product, so it's the grammar's `could_cover_count`.

import ./problem { Fault }
import ./tokens { Token }

// Says what's doubtful about the first such number in `text`, which was split into `tokens`.
pub fn first_doubt(text: [u8], tokens: [Token]) -> Fault? {
  proved require are_within(tokens, text)

  claim if result is some(fault) {
    any token in tokens { fault.span == token.span }
  }

  for at, token in tokens {
    if advice_at(text, tokens, at) is some(advice) { return Fault(:ambiguous, token.span, advice) }
  }

  none
}

spec fn are_within(tokens: [Token], text: [u8]) -> Bool {
  every token in tokens { token.span.is_within(text.size) }
}

// No token breaks two of these rules, so their order doesn't matter.
fn advice_at(text: [u8], tokens: [Token], at: Size) -> Str? {
  proved require are_within(tokens, text), at < tokens.size

  match tokens[at].kind {
    :number(_) if is_ten_with_exponent(tokens[at].spelling(text)) => ten_advice
    :times if is_star_after_ten(text, tokens, at) => ten_advice
    :times if could_be_point(text, tokens, at) => point_advice
    :power(_) if is_power_after_exponent(text, tokens, at) => exponent_advice
    :open if is_bracketed_number(tokens, at) => bracket_advice
    else => none
  }
}

// To a blood counter 10E9 is 10^9, and to C it's ten times that.
fn is_ten_with_exponent(number: [u8]) -> Bool { number is ['1', '0', 'e' | 'E', ..] }

// "10*9" can be 10^9 too. A space makes "10 * 9" a plain product, and so does the power in
// "10*10^3".
fn is_star_after_ten(text: [u8], tokens: [Token], at: Size) -> Bool {
  proved require are_within(tokens, text), at < tokens.size

  tokens[..at] is [.., ten]
    and tokens[at..] is [sign, next, ..]
    and next.kind is :number(_)
    and ten.spelling(text) == "10"
    and sign.spelling(text) == "*"
    and ten.touches(sign)
    and sign.touches(next)
    and not has_power(tokens, at + 1)
}

const ten_advice = "this could be a power of ten or a multiple; write 10^9, 10.0e9 or 10 * 9"

// Some people write a decimal point as a raised dot, as in "1·73".
fn could_be_point(text: [u8], tokens: [Token], at: Size) -> Bool {
  proved require are_within(tokens, text), at < tokens.size

  [.., previous] = tokens[..at] else return false
  [sign, next, ..] = tokens[at..] else return false
  if next.kind is not :number(_) or not is_raised_dot(sign.spelling(text)) { return false }
  if not previous.touches(sign) or not sign.touches(next) { return false }

  before = previous.spelling(text)
  after = next.spelling(text)
  if after is ['.', ..] {
    // As in "2·.5", but not "2.5·.5" or "2·.5²".
    before.all(byte => byte.is_digit()) and not has_power(tokens, at + 1)
  } else {
    // The digit before it may end a number, a power or a name. But "2·10³" is a power of ten.
    before is [.., '0'..='9'] and not (after == "10" and has_power(tokens, at + 1))
  }
}

fn is_raised_dot(written: [u8]) -> Bool { written == "·" or written == "⋅" }

const point_advice = "this could be a decimal point or a product; write 2.5 or 2 * 5"

// In "2e10^6", the e may be meant for "times".
fn is_power_after_exponent(text: [u8], tokens: [Token], at: Size) -> Bool {
  proved require are_within(tokens, text), at < tokens.size

  tokens[..at] is [.., base]
    and base.kind is :number(_)
    and base.spelling(text).any(byte => byte is 'e' | 'E')
}

const exponent_advice =
  "this could raise the whole number or just its end; write 2e6, 2×10^6 or (2e3)^2"

// After a number, parentheses around just a number or a fraction may be part of it, as in
// "28.0855(3)" or "1 (1/2)".
fn is_bracketed_number(tokens: [Token], at: Size) -> Bool {
  proved require at < tokens.size

  tokens[..at] is [.., Token { kind: :number(_), .. }]
    and tokens[at + 1..] is [Token { kind: :number(_), .. }, ..]
    and closes_number(tokens[at + 2..])
}

// Whether what follows a "(" and a number leaves only that, as in "(3)", or a fraction, as in
// "(1/2)".
fn closes_number(rest: [Token]) -> Bool {
  match rest {
    [Token { kind: :close, .. }, ..] => true
    [Token { kind: :over, .. }, Token { kind: :number(_), .. }, Token { kind: :close, .. }, ..] =>
      true
    else => false
  }
}

const bracket_advice =
  "this could be an uncertainty, a power or a mixed fraction; to multiply, put * before it"

fn has_power(tokens: [Token], at: Size) -> Bool { tokens.get(at + 1)?.kind is some(:power(_)) }
