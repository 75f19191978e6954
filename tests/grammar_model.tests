// Compares the parser with a plain statement of the grammar, on every short text. The statement
// has no recursion and no state: it judges each piece by looking at the pieces around it.

import ../src/grammar { Term, parse }
import ../src/problem { Reason, Span }

table Piece   | text: Str {
  name        | "m"
  spaced_name | " m"
  number      | " 2"
  cubed       | "^3"
  inverted    | "^-1"
  times       | "*"
  over        | "/"
  minus       | "-"
  open        | "("
  spaced_open | " ("
  close       | ")"
  dot         | "·"
  five        | "5"
  ten         | "10"
  hundred     | " 100"
  scientific  | " 2e3"
}

// The other pieces only differ from these in how a number or a sign is spelled.
const plain_pieces: List<Piece> = Piece.all.filter(piece => Int(piece) <= Int(Piece.close))

type Verdict = alone(Span) | compound(List<(Span, Int)>) | refused(Reason, Span)

fn Piece.is_number(self) -> Bool { self is :number | :five | :ten | :hundred | :scientific }
fn Piece.is_atom(self) -> Bool { self is :name | :spaced_name or @is_number() }
fn Piece.opens(self) -> Bool { self is :open | :spaced_open }
fn Piece.is_power(self) -> Bool { self is :cubed | :inverted }
fn Piece.ends_factor(self) -> Bool { @is_atom() or @is_power() or self is :close }

fn has_number(pieces: [Piece], at: Int) -> Bool { pieces.get(at)?.is_number() == true }
fn has_power(pieces: [Piece], at: Int) -> Bool { pieces.get(at)?.is_power() == true }

fn text_of(pieces: [Piece]) -> Text { pieces.map(piece => Text(piece.text)).join("") }

fn span_of(pieces: [Piece], at: Int) -> Span {
  end = pieces[..at + 1].sum(piece => piece.text.size)
  Span { start: end - pieces[at].text.trim().size, end }
}

// Returns the last "(" before `at` that's still open there.
fn enclosing(pieces: [Piece], at: Int) -> Int? {
  var closed = 0
  for i in reverse 0..at {
    if pieces[i] is :close { closed += 1 }
    if pieces[i].opens() {
      if closed == 0 { return i }
      closed -= 1
    }
  }

  none
}

// Whether there's any "/" before `at` inside the same parentheses.
fn follows_division(pieces: [Piece], at: Int) -> Bool {
  any i in 0..at {
    pieces[i] is :over and enclosing(pieces, i) == enclosing(pieces, at)
  }
}

// Whether the factor that ends at `last` comes straight after 100, or after a number that has a
// name somewhere before it inside the same parentheses.
fn follows_count(pieces: [Piece], last: Int) -> Bool {
  first = if pieces[last] is :close { enclosing(pieces, last) else 0 } else { last }
  if pieces[..first] is [.., :hundred] { return true }

  start = enclosing(pieces, first) else 0
  has_number(pieces, if has_power(pieces, first - 1) { first - 2 } else { first - 1 })
    and pieces[start..first].any(piece => piece is :name | :spaced_name)
}

// Whether the "(" at `at` is closed, and no power comes next.
fn lacks_power(pieces: [Piece], at: Int) -> Bool {
  any last in at..pieces.size {
    pieces[last] is :close and enclosing(pieces, last) == at and not has_power(pieces, last + 1)
  }
}

fn objection(pieces: [Piece], at: Int) -> Reason? {
  piece = pieces[at]
  previous = pieces.get(at - 1) else Piece.open
  if not previous.ends_factor() {
    starts_factor = piece.is_atom() or piece.opens() or (piece is :over and previous.opens())
    return if starts_factor { none } else { :bad_syntax }
  }

  match piece {
    :minus => :bad_syntax
    :close => if enclosing(pieces, at) is none { :bad_syntax } else { none }
    :number | :five | :ten | :hundred | :scientific => :ambiguous
    :cubed | :inverted if previous.is_power() => :ambiguous
    :cubed => none
    :inverted => if follows_count(pieces, at - 1) { :ambiguous } else { none }
    :over => if previous.is_power() and has_number(pieces, at + 1) { :ambiguous } else { none }
    :name | :open if not previous.is_number() => :bad_syntax
    :spaced_open if lacks_power(pieces, at) => :ambiguous
    :times | :dot | :name | :spaced_name | :open | :spaced_open => if follows_division(pieces, at) {
      :ambiguous
    } else {
      none
    }
  }
}

// As in "2(2)" or "2 (2/2)".
fn is_bracketed_number(pieces: [Piece], at: Int) -> Bool {
  has_number(pieces, at - 1)
    and pieces[at].opens()
    and has_number(pieces, at + 1)
    and (pieces[at + 2..] is [:close, ..]
      or (pieces[at + 2..] is [:over, below, :close, ..] and below.is_number()))
}

// As in "2·5" or "m^3·10", but not "2·10^3".
fn is_raised_point(pieces: [Piece], at: Int) -> Bool {
  pieces[at..] is [:dot, :five | :ten, ..]
    and (has_number(pieces, at - 1) or has_power(pieces, at - 1))
    and not (pieces[at + 1] is :ten and has_power(pieces, at + 2))
}

// As in "10*5", but not "10*5^3".
fn is_star_for_power(pieces: [Piece], at: Int) -> Bool {
  pieces[at..] is [:times, :five | :ten, ..]
    and pieces.get(at - 1) is some(:ten)
    and not has_power(pieces, at + 2)
}

fn could_be_inside_number(pieces: [Piece], at: Int) -> Bool {
  is_bracketed_number(pieces, at)
    or is_raised_point(pieces, at)
    or is_star_for_power(pieces, at)
    or (pieces.get(at - 1) is some(:scientific) and has_power(pieces, at))
}

fn first_objection(pieces: [Piece]) -> Verdict? {
  for at in 0..pieces.size {
    if could_be_inside_number(pieces, at) { return :refused(:ambiguous, span_of(pieces, at)) }
  }

  for at in 0..pieces.size {
    if objection(pieces, at) is some(reason) { return :refused(reason, span_of(pieces, at)) }
  }

  none
}

// What the "/" before a factor and the power after it do to everything inside it.
fn effect(pieces: [Piece], first: Int, last: Int) -> Int {
  sign = if pieces.get(first - 1) is some(:over) { -1 } else { 1 }
  match pieces.get(last + 1) {
    some(:cubed) => sign * 3
    some(:inverted) => -sign
    else => sign
  }
}

fn power_of(pieces: [Piece], atom: Int) -> Int {
  var power = effect(pieces, atom, atom)
  for last in atom..pieces.size {
    if pieces[last] is :close and enclosing(pieces, last) is some(first) and first < atom {
      power *= effect(pieces, first, last)
    }
  }

  power
}

fn expected(pieces: [Piece]) -> Verdict {
  if first_objection(pieces) is some(refusal) { return refusal }

  end = text_of(pieces).size
  if not (pieces.last() else Piece.open).ends_factor() {
    return :refused(:bad_syntax, Span { start: end, end })
  }

  if enclosing(pieces, pieces.size) is some(at) {
    return :refused(:bad_syntax, span_of(pieces, at))
  }

  var terms = List<(Span, Int)>()
  for at, piece in pieces {
    if piece.is_atom() { terms.push((span_of(pieces, at), power_of(pieces, at))) }
  }

  is_bare = pieces.count(piece => not piece.opens() and piece is not :close) == 1
  if is_bare { :alone(terms[0].0) } else { :compound(terms) }
}

fn actual(text: Str) -> Verdict {
  match parse(text) catch fault { return :refused(fault.reason, fault.span) } {
    :alone(term) => :alone(term.span)
    :compound(terms) => :compound(terms.map(term => (term.span, Int(term.power))))
  }
}

// Two names that touch would be one, and digits would run into a name, a number or a power.
fn can_follow(pieces: [Piece], next: Piece) -> Bool {
  last = pieces.last() else return true
  match next {
    :name => last is not (:name | :spaced_name)
    :five | :ten => not last.is_atom() and not last.is_power()
    else => true
  }
}

// Whether nothing is wrong yet, except that the last factor may be waiting for its power.
fn can_grow(pieces: [Piece]) -> Bool {
  first_objection(pieces) is none
    or (pieces.last() is some(:close | :five | :ten) and first_objection(pieces + [:cubed]) is none)
}

fn expect_every_text(alphabet: [Piece], max_pieces: Int) {
  var pending: List<List<Piece>> = [[]]
  while pending.pop() is some(pieces) {
    text = text_of(pieces)
    expect (text, actual(text)) == (text, expected(pieces))
    if pieces.size == max_pieces or not can_grow(pieces) { continue }

    for next in alphabet {
      if can_follow(pieces, next) { pending.push(pieces + [next]) }
    }
  }
}

// Seven pieces reach "m/m/m*m".
test "every text of up to seven pieces is read as the grammar says, or refused at its spot" {
  set_time_limit(120s)
  expect_every_text(plain_pieces, 7)
}

// Five reach "2^3·10^3".
test "so is every text of up to five, however its numbers are spelled" {
  set_time_limit(120s)
  expect_every_text(Piece.all, 5)
}

// Each pick chooses among the pieces that can come next, so that the text gets long.
test "a long text is too, whatever piece comes last" (picks: [u8; 24], last: Piece) {
  var pieces = List<Piece>()
  for pick in picks {
    choices = Piece.all.filter(next => can_follow(pieces, next) and can_grow(pieces + [next]))
    pieces.push(choices[pick % choices.size])

    var finished = copy pieces
    if can_follow(pieces, last) { finished.push(last) }
    while enclosing(finished, finished.size) is some(open) {
      finished.push(:close)
      if finished[open] is :spaced_open { finished.push(:inverted) }
    }

    text = text_of(finished)
    expect (text, actual(text)) == (text, expected(finished))
  }
}
