// Familiar ways to write one number, which the grammar would read as a different one.

import ./problem { Fault }
import ./tokens { Token }

// Says what's doubtful about the first such number in `text`, which was split into `tokens`.
pub fn first_doubt(text: [u8], tokens: [Token]) -> Fault? {
  proved require every token in tokens { token.span.is_within(text.size) }

  claim if result is some(fault) {
    any token in tokens { fault.span == token.span }
  }

  for at, token in tokens {
    if could_be_point(text, token, tokens[at + 1..]) {
      return Fault(:ambiguous, token.span, point_advice)
    }

    if token.kind is not :number(_) { continue }

    // To a blood counter 10E9 is 10^9, and to C it's ten times that.
    written = token.spelling(text)
    if written is ['1', '0', 'e' | 'E', ..] { return Fault(:ambiguous, token.span, ten_advice) }

    // In "2e10^6", the e may be meant for "times".
    if tokens.get(at + 1) is some(Token { kind: :power(_), span })
        and (written.has('e') or written.has('E')) {
      return Fault(:ambiguous, span, exponent_advice)
    }

    [sign, next, ..] = tokens[at + 1..] else continue
    if next.kind is not :number(_) { continue }

    rest = tokens[at + 3..]
    if sign.kind is :open and closes_number(rest) {
      return Fault(:ambiguous, sign.span, bracket_advice)
    }

    // A space makes "10 * 9" a plain product, and so does the power in "10*10^3".
    is_tight = token.span.end == sign.span.start and sign.span.end == next.span.start
    if not is_tight or rest.first()?.kind is some(:power(_)) { continue }

    joint = sign.spelling(text)
    if written == "10" and joint == "*" { return Fault(:ambiguous, sign.span, ten_advice) }

    // After a whole number, a dot is doubtful even if no digit comes next, as in "2·.5".
    if written.all(byte => byte.is_digit()) and is_raised_dot(joint) {
      return Fault(:ambiguous, sign.span, point_advice)
    }
  }

  none
}

fn is_raised_dot(written: [u8]) -> Bool { written == "·" or written == "⋅" }

// Whether `sign` is a raised dot between two digits, with no power of ten at the start of `rest`.
// The first digit may end a number, a power or a name, so it's looked for in the text.
fn could_be_point(text: [u8], sign: Token, rest: [Token]) -> Bool {
  proved require sign.span.is_within(text.size)
  proved require every token in rest { token.span.is_within(text.size) }

  is_raised_dot(sign.spelling(text))
    and text[..sign.span.start] is [.., '0'..='9']
    and text[sign.span.end..] is ['0'..='9', ..]
    and not (rest is [base, Token { kind: :power(_), .. }, ..] and base.spelling(text) == "10")
}

// Whether what follows a "(" and a number leaves only that, as in "(3)", or a fraction, as in
// "(1/2)".
fn closes_number(rest: [Token]) -> Bool {
  match rest {
    [Token { kind: :close, .. }, ..] => true
    [Token { kind: :over, .. }, Token { kind: :number(_), .. }, Token { kind: :close, .. }, ..] =>
      true
    else => false
  }
}

const ten_advice = "this could be a power of ten or a multiple; write 10^9, 10.0e9 or 10 * 9"

const exponent_advice =
  "this could raise the whole number or just its end; write 2e6, 2×10^6 or (2e3)^2"

const point_advice = "this could be a decimal point or a product; write 2.5 or 2 * 5"

const bracket_advice =
  "this could be an uncertainty, a power or a mixed fraction; to multiply, put * before it"
