// Reads unit text as a product of names and numbers, each to a power.
//
//     product = factor { ("*" | " ") factor } { "/" factor }
//     factor  = (name | number | "(" product ")") [power]
//
// The first factor can be left out before a "/", as in "/min". Parentheses that are joined by " "
// need a power.

import ./numerals
import ./problem { Fault, Span }
import ./ratio { Ratio }
import ./tokens { Token }

pub type Atom = name(Text) | number(Ratio)

// The power includes those of the parentheses around it, so the s in "m/(s)^2" has -2.
pub data Term { atom: Atom, power: i32, span: Span }

// "°C" and "(°C)" stand alone. Anything more is a compound, even "°C^1" or "2 °C".
pub type Formula = alone(Term) | compound(List<Term>)

// Each level goes over the terms inside it again, so with no limit a long text could take minutes.
pub const max_nesting = 32

type Parser { tokens: List<Token>, text: [u8], at: Size = 0 }
  claim every token in @tokens { token.span.is_within(@text.size) }

// How a factor joins those before it.
type Join = times | over(Span)

// A product as far as it's been read, and how its latest factor joins it. `has_name` saves
// searching the terms again for each factor, which could take minutes in a long text.
type Product { terms: List<Term> = [], has_name: Bool = false, join: Join = :times }

// A "(" that's still open, its position among the tokens, and the product that it interrupted.
type Group { open: Span, start: Size, around: Product }

spec fn Product.is_within(self, text_size: Size) -> Bool {
  all_within(@terms, text_size)
    and if @join is :over(sign) { sign.is_within(text_size) } else { true }
}

spec fn Group.is_within(self, text_size: Size) -> Bool {
  @open.is_within(text_size) and @around.is_within(text_size)
}

spec fn all_within(terms: [Term], text_size: Size) -> Bool {
  every term in terms { term.span.is_within(text_size) }
}

pub spec fn Formula.is_within(self, text_size: Size) -> Bool {
  match self {
    :alone(term) => term.span.is_within(text_size)
    :compound(terms) => all_within(terms, text_size)
  }
}

pub fn parse(text: [u8]) -> Formula fails Fault {
  claim if succeeds { result.is_within(text.size) }
  claim if fails fault { fault.span.is_within(text.size) }

  var parser = Parser { tokens: tokens_of(text), text }
  parser.formula()
}

// Reads a number and then its unit, as in "-17.5 °C". The number isn't part of the unit.
pub fn parse_reading(text: [u8]) -> (Ratio, Formula) fails Fault {
  claim if succeeds { result.1.is_within(text.size) }
  claim if fails fault { fault.span.is_within(text.size) }

  all = tokens_of(text)
  is_negative = all.first()?.kind is some(:minus)
  unsigned = if is_negative { all[1..] } else { all[..] }
  [Token { kind: :number(number), .. }, next, ..] = unsigned else {
    spot = Span.all_of(text)
    fail Fault(:bad_syntax, spot, "this needs a number and then a unit, as in 273.15 K")
  }

  if next.kind is :number(_) { fail Fault(:ambiguous, next.span, "a unit should come here") }

  var parser = Parser { tokens: copy unsigned[1..], text }
  (if is_negative { number.negated() } else { number }, parser.formula())
}

fn tokens_of(text: [u8]) -> List<Token> fails Fault {
  claim if succeeds {
    every token in result { token.span.is_within(text.size) }
  }

  claim if fails fault { fault.span.is_within(text.size) }

  all = tokens.split(text)
  if numerals.first_doubt(text, all) is some(fault) { fail fault }
  all
}

fn Parser.formula(edit self) -> Formula fails Fault {
  // That includes running out of stack, of which the calling thread may have very little.
  claim never panics

  terms = @terms()
  parts = @tokens.count(token => token.kind is not (:open | :close))
  if parts == 1 and terms is [only] { :alone(only) } else { :compound(terms) }
}

fn Parser.peek(self) -> Token? { @tokens.get(@at) }

// Each pass begins where a factor should. It keeps its own list of open parentheses, so that typed
// text doesn't decide how much stack it needs.
fn Parser.terms(edit self) -> List<Term> fails Fault {
  claim @text.size == old @text.size
  claim if succeeds { all_within(result, @text.size) }
  claim if fails fault { fault.span.is_within(@text.size) }

  var product = Product {}, groups = List<Group>()
  loop {
    decreases @tokens.size - @at

    token = @peek() else fail Fault(
      :bad_syntax,
      Span { start: @text.size, end: @text.size },
      "a unit is missing here",
    )

    start = @at
    @at += 1
    atom: Atom = match token.kind {
      :name(name) => :name(name)
      :number(number) => :number(number)
      :over if product.terms.is_empty() and product.join is :times => {
        product.join = :over(token.span)
        continue
      }
      :open => {
        if groups.size >= max_nesting {
          fail Fault(:out_of_range, token.span, "parentheses can't go more than {max_nesting} deep")
        }

        groups.push(Group { open: token.span, start, around: replace(edit product, Product {}) })
        continue
      }
      else => fail Fault(:bad_syntax, token.span, "a unit should come here")
    }

    @finish_factor(edit product, [Term { atom, power: 1, span: token.span }], start)
    @close_groups(edit product, edit groups)

    next = @peek() else break
    product.join = @read_join(next, product.join is :over(_))
  }

  if groups.last() is some(group) {
    fail Fault(:bad_syntax, group.open, "this ( is never closed")
  }

  product.terms
}

// Reads the power after a factor, if there is one, and puts the factor in its product. `start` is
// the position of the factor's first token.
fn Parser.finish_factor(edit self, edit product: Product, take factor: List<Term>, start: Size)
    fails Fault {
  proved require product.is_within(@text.size), all_within(factor, @text.size)

  claim @tokens.size == old @tokens.size and @at >= old @at and @text.size == old @text.size
  claim if succeeds { product.is_within(@text.size) }
  claim if fails fault { fault.span.is_within(@text.size) }

  if @peek() is some(Token { kind: :power(power), span }) {
    @at += 1
    factor = raised(factor, power, span)
    if @could_cover_count(power, start, product) { fail Fault(:ambiguous, span, count_advice) }
  }

  if product.join is :over(sign) { factor = raised(factor, -1, sign) }
  product.has_name = product.has_name or factor.any(term => term.atom is :name(_))
  product.terms.append(factor)
}

// Whether the power on the factor at `start` may be meant for the number straight before it too.
// "mg·10 mL⁻¹" is how many people write mg/(10 mL), and counts per 100 mL are labeled "100 mL⁻¹".
// Any other number with no name before it is only a multiplier, as in "10⁻⁶ K⁻¹".
fn Parser.could_cover_count(self, power: i32, start: Size, earlier: Product) -> Bool {
  power < 0 and match @tokens.first_items(start) {
    [.., Token { kind: :number(_), .. }, Token { kind: :power(_), .. }] => earlier.has_name
    [.., last] if last.kind is :number(_) => earlier.has_name or last.spelling(@text) == "100"
    else => false
  }
}

const count_advice =
  "this power could take the number before its unit too; write mg/(100 mL) or 100*mg/mL"

// Each ")" makes the product so far a factor of the one around it.
fn Parser.close_groups(edit self, edit product: Product, edit groups: List<Group>) fails Fault {
  proved require product.is_within(@text.size)
  proved require every group in groups { group.is_within(@text.size) }

  claim @tokens.size == old @tokens.size and @at >= old @at and @text.size == old @text.size
  claim if succeeds { product.is_within(@text.size) }
  claim every group in groups { group.is_within(@text.size) }
  claim if fails fault { fault.span.is_within(@text.size) }

  while @peek() is some(Token { kind: :close, span }) {
    decreases groups.size

    group = groups.pop() else fail Fault(:bad_syntax, span, "this ) has no ( before it")
    @at += 1
    inside = replace(edit product, group.around)
    @finish_factor(edit product, inside.terms, group.start)
  }
}

// Reads the sign between two factors, if there is one. `token` is the next one.
fn Parser.read_join(edit self, token: Token, has_divided: Bool) -> Join fails Fault {
  proved require 0 < @at < @tokens.size

  if @refusal_of_join(token, has_divided) is some(fault) { fail fault }
  if token.kind is :name(_) | :open { return :times }

  @at += 1
  if token.kind is :over { :over(token.span) } else { :times }
}

// Says why `token`, which is the next one, can't add another factor to a product.
fn Parser.refusal_of_join(self, token: Token, has_divided: Bool) -> Fault? {
  proved require 0 < @at < @tokens.size

  previous = @tokens[@at - 1]
  touches = previous.touches(token)

  match token.kind {
    :over if previous.kind is :power(_) and @tokens.get(@at + 1)?.kind is some(:number(_)) =>
      Fault(:ambiguous, token.span, fraction_advice)
    :over => none
    :minus =>
      Fault(:bad_syntax, token.span, "write a power with ^, as in s^-1, or a product with *")
    :power(_) =>
      Fault(:ambiguous, token.span, "a power of a power needs parentheses, as in (m^2)^3")

    // In "s 2" it may be a power, and in "1 500 mL" it may be the rest of a number.
    :number(_) => Fault(:ambiguous, token.span, "put *, / or ^ before this number")

    // "5mL" is a product, but "bar(g)" isn't bars times grams.
    :name(_) | :open if touches and previous.kind is not :number(_) =>
      Fault(:bad_syntax, token.span, "put *, / or a space before this")

    // Nor is "ppm (mg/kg)" a millionth of a ppm.
    :open if not touches and closes_without_power(@tokens[@at..]) =>
      Fault(:ambiguous, token.span, remark_advice)
    else => if has_divided { Fault(:ambiguous, token.span, division_advice) } else { none }
  }
}

// Whether the "(" that begins `rest` has a ")", with no power after it.
fn closes_without_power(rest: [Token]) -> Bool {
  var depth = 0
  for at, token in rest {
    if token.kind is :open { depth += 1 }
    if token.kind is :close { depth -= 1 }
    if depth == 0 { return rest.get(at + 1)?.kind is not some(:power(_)) }
  }

  false
}

const remark_advice = "this could be a remark or a factor; drop a remark, or write * to multiply"

const fraction_advice =
  "this could be a fraction in the power, which isn't allowed; to divide, write (m^3)/2"

const division_advice =
  "this could be above or below the / before it; add parentheses, as in J/(kg*K) or mg/(100 mL)"

fn raised(take terms: List<Term>, power: i32, span: Span) -> List<Term> fails Fault {
  for edit term in terms {
    term.power = term.power.checked_mul(power)
      else fail Fault(:out_of_range, span, "this makes a power too large")
  }

  terms
}
