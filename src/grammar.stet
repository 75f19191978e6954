// Reads unit text as a product of names and numbers, each to a power.
//
//     product = factor { ("*" | " ") factor } { "/" factor }
//     factor  = (name | number | "(" product ")") [power]
//
// The first factor can be left out before a "/", as in "/min".

import ./numerals
import ./problem { Fault, Span }
import ./ratio { Ratio }
import ./tokens { Token }

pub type Atom = name(Text) | number(Ratio)

// The power includes those of the parentheses around it, so the s in "m/(s)^2" has -2.
pub data Term { atom: Atom, power: i32, span: Span }

// "°C" and "(°C)" stand alone. Anything more is a compound, even "°C^1" or "2 °C".
pub type Formula = alone(Term) | compound(List<Term>)

// The parser recurses on the calling thread's stack, so typed text mustn't set its depth.
pub const max_nesting = 32

type Parser { tokens: List<Token>, text_size: Size, at: Size = 0 }
  claim every token in @tokens { token.span.is_within(@text_size) }

spec fn all_within(terms: [Term], text_size: Size) -> Bool {
  every term in terms { term.span.is_within(text_size) }
}

pub spec fn Formula.is_within(self, text_size: Size) -> Bool {
  match self {
    :alone(term) => term.span.is_within(text_size)
    :compound(terms) => all_within(terms, text_size)
  }
}

pub fn parse(text: [u8]) -> Formula fails Fault {
  claim if succeeds { result.is_within(text.size) }
  claim if fails fault { fault.span.is_within(text.size) }

  var parser = Parser { tokens: tokens_of(text), text_size: text.size }
  parser.formula()
}

// Reads a number and then its unit, as in "-17.5 °C". The number isn't part of the unit.
pub fn parse_reading(text: [u8]) -> (Ratio, Formula) fails Fault {
  claim if succeeds { result.1.is_within(text.size) }
  claim if fails fault { fault.span.is_within(text.size) }

  all = tokens_of(text)
  is_negative = all.first()?.kind is some(:minus)
  unsigned = if is_negative { all[1..] } else { all[..] }
  [Token { kind: :number(number), .. }, next, ..] = unsigned else {
    whole = Span { start: 0, end: text.size }
    fail Fault(:bad_syntax, whole, "this needs a number and then a unit, as in 273.15 K")
  }

  if next.kind is :number(_) { fail Fault(:ambiguous, next.span, "a unit should come here") }

  var parser = Parser { tokens: copy unsigned[1..], text_size: text.size }
  (if is_negative { number.negated() } else { number }, parser.formula())
}

fn tokens_of(text: [u8]) -> List<Token> fails Fault {
  claim if succeeds {
    every token in result { token.span.is_within(text.size) }
  }

  claim if fails fault { fault.span.is_within(text.size) }

  all = tokens.split(text)
  if numerals.first_doubt(text, all) is some(fault) { fail fault }
  all
}

fn Parser.formula(edit self) -> Formula fails Fault {
  // That includes running out of stack, of which the calling thread may have very little.
  claim never panics

  terms = @product(0)
  if @peek() is some(extra) {
    fail Fault(:bad_syntax, extra.span, "this ) has no ( before it")
  }

  parts = @tokens.count(token => token.kind is not (:open | :close))
  if parts == 1 and terms is [only] { :alone(only) } else { :compound(terms) }
}

fn Parser.peek(self) -> Token? { @tokens.get(@at) }

// Stops at a ")" or at the end of the text.
fn Parser.product(edit self, depth: Size) -> List<Term> fails Fault {
  claim @tokens.size == old @tokens.size and @at >= old @at
  claim @text_size == old @text_size
  claim if succeeds { all_within(result, @text_size) }
  claim if fails fault { fault.span.is_within(@text_size) }

  var terms = if @peek()?.kind is some(:over) { List<Term>() } else { @factor(depth) }
  var has_divided = false, has_name = terms.any(is_name)
  while @peek() is some(token) and token.kind is not :close {
    decreases @tokens.size - @at

    if @refusal_of_join(token, has_divided) is some(fault) { fail fault }

    is_counted = token.kind is :name(_) | :open and @is_after_number()
    if token.kind is :times | :over { @at += 1 }
    has_divided = token.kind is :over
    factor = @factor(depth)

    // "mg·100 mL⁻¹" is how many people write mg/(100 mL). In "10⁻⁶ K⁻¹" no name comes before the
    // number, so it's only a multiplier.
    if has_name and is_counted and @negative_power_behind() is some(span) {
      fail Fault(:ambiguous, span, count_advice)
    }

    has_name = has_name or factor.any(is_name)
    terms.append(if has_divided { raised(factor, -1, token.span) } else { factor })
  }

  terms
}

fn is_name(term: Term) -> Bool { term.atom is :name(_) }

// Whether the factor that was just read is a number, with or without a power.
fn Parser.is_after_number(self) -> Bool {
  back = if @tokens.get(@at - 1)?.kind is some(:power(_)) { 2 } else { 1 }
  @tokens.get(@at - back)?.kind is some(:number(_))
}

fn Parser.negative_power_behind(self) -> Span? {
  last = try @tokens.get(@at - 1)
  if last.kind is :power(power) and power < 0 { last.span } else { none }
}

// Says why `token`, which is the next one, can't add another factor to a product.
fn Parser.refusal_of_join(self, token: Token, has_divided: Bool) -> Fault? {
  previous = @tokens.get(@at - 1)
  next = @tokens.get(@at + 1)
  touches = previous?.span.end == token.span.start
  follows_number = previous?.kind is some(:number(_))

  match token.kind {
    :over if previous?.kind is some(:power(_)) and next?.kind is some(:number(_)) =>
      Fault(:ambiguous, token.span, fraction_advice)
    :over => none
    :minus =>
      Fault(:bad_syntax, token.span, "write a power with ^, as in s^-1, or a product with *")
    :power(_) =>
      Fault(:ambiguous, token.span, "a power of a power needs parentheses, as in (m^2)^3")

    // In "s 2" it may be a power, and in "1 500 mL" it may be the rest of a number.
    :number(_) => Fault(:ambiguous, token.span, "put *, / or ^ before this number")

    // "bar(g)" isn't bars times grams.
    :name(_) | :open if touches and not follows_number =>
      Fault(:bad_syntax, token.span, "put *, / or a space before this")
    else => if has_divided { Fault(:ambiguous, token.span, division_advice) } else { none }
  }
}

const fraction_advice =
  "this could be a fraction in the power, which isn't allowed; to divide, write (m^3)/2"

const division_advice =
  "this could be above or below the / before it; add parentheses, as in J/(kg*K) or mg/(100 mL)"

const count_advice =
  "this power could take the number before its unit too; write mg/(100 mL) or 100*mg/mL"

fn Parser.factor(edit self, depth: Size) -> List<Term> fails Fault {
  claim @tokens.size == old @tokens.size and @at >= old @at + Int(succeeds)
  claim @text_size == old @text_size
  claim if succeeds { all_within(result, @text_size) }
  claim if fails fault { fault.span.is_within(@text_size) }

  token = @peek() else fail Fault(
    :bad_syntax,
    Span { start: @text_size, end: @text_size },
    "a unit is missing here",
  )

  @at += 1
  terms: List<Term> = match token.kind {
    :name(name) => [Term { atom: :name(name), power: 1, span: token.span }]
    :number(number) => [Term { atom: :number(number), power: 1, span: token.span }]
    :open => @group(token.span, depth)
    else => fail Fault(:bad_syntax, token.span, "a unit should come here")
  }

  Token { kind: :power(power), span } = @peek() else return terms
  @at += 1
  raised(terms, power, span)
}

// Reads what follows the "(" at `open`, up to and including its ")".
fn Parser.group(edit self, open: Span, depth: Size) -> List<Term> fails Fault {
  if depth >= max_nesting {
    fail Fault(:out_of_range, open, "parentheses can't go more than {max_nesting} deep")
  }

  terms = @product(depth + 1)
  if @peek() is none { fail Fault(:bad_syntax, open, "this ( is never closed") }

  @at += 1
  terms
}

fn raised(take terms: List<Term>, power: i32, span: Span) -> List<Term> fails Fault {
  for edit term in terms {
    term.power = term.power.checked_mul(power)
      else fail Fault(:out_of_range, span, "this makes a power too large")
  }

  terms
}
