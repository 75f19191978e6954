// Why a request was refused, and where in its text.

import unicode

pub type Reason =
  | not_utf8
  | bad_syntax
  | unknown_unit
  | ambiguous         // The text could be read in more than one way.
  | out_of_range      // A number, a power or a size is too large or too small.
  | different_things  // What the two units measure doesn't go together in the way that was asked.
  // One unit is a level, such as °C, and the other a difference, such as Δ°C. It's also the reason
  // for a level with a fact, a scale with an offset in an inverse, and a difference as a zero.
  | level_and_difference
  | bad_name         // The name for a new unit isn't allowed, or can't take prefixes, as m3 can't.
  | name_taken       // The name for a new unit, or a prefixed form of it, already means something.
  | fact_not_needed  // The units only go together with a fact left out.

// The argument of the call that's at fault.
pub type Input =
  | from
  | to
  | name
  | definition
  | zero
  // The facts are numbered in a row, so in C a fact's position is its input less `first_fact`.
  | first_fact
  | second_fact
  | third_fact
  | fourth_fact
  | fifth_fact

pub const max_facts = 4

// The last position is that of the first fact too many.
pub type FactPosition = Int where 0 <= it <= max_facts

pub table fact_input(at: FactPosition) -> Input {
  0 => :first_fact
  1 => :second_fact
  2 => :third_fact
  3 => :fourth_fact
  4 => :fifth_fact
}

pub spec fn Input.fact_position(self) -> FactPosition? {
  match self {
    :first_fact => 0
    :second_fact => 1
    :third_fact => 2
    :fourth_fact => 3
    :fifth_fact => 4
    else => none
  }
}

claim every at: FactPosition { fact_input(at).fact_position() == at }

// A part of a text, as offsets in bytes. The byte at `end` isn't included.
pub data Span { start: Size, end: Size }

pub fn Span.all_of(text: [u8]) -> Span { Span { start: 0, end: text.size } }

pub fn Span.is_within(self, text_size: Size) -> Bool { @start <= @end <= text_size }

// A refusal, with all that's needed to show it to the person who typed the text.
pub data Problem {
  reason: Reason,
  input: Input,
  // The troublesome spot in that input. It's empty where something is missing.
  span: Span,
  // An explanation in plain words, on one line.
  message: Text,
  // Two lines: the input, and then carets under the spot.
  excerpt: Text,
}

Problem is Shown {
  fn text(self) -> Text { "{@message}\n{@excerpt}" }
}

// A refusal from code that only sees one text, and doesn't know which input that is.
pub data Fault { reason: Reason, span: Span, message: Text }

pub fn Fault.new(reason: Reason, span: Span, take message: Text) -> Fault {
  Fault { reason, span, message }
}

pub spec fn Problem.reports(self, fault: Fault, input: Input) -> Bool {
  @input == input and @reason == fault.reason and @span == fault.span and @message == fault.message
}

pub fn Fault.located(self, input: Input, text: [u8]) -> Problem {
  // The first spares the slices below their guards, and the second makes every caller prove it.
  require @span.is_within(text.size)
  proved require @span.is_within(text.size)

  claim result.reports(self, input)

  before = text[..@span.start]
  spot = text[@span.start..@span.end]
  indent = " ".repeat(unicode.display_width(printable(before)))
  carets = "^".repeat(max(unicode.display_width(printable(spot)), 1))
  excerpt = "{printable(text)}\n{indent}{carets}"
  Problem { reason: @reason, input, span: @span, message: @message, excerpt }
}

// Returns typed text in a form that's safe to show on one line of a terminal.
pub fn printable(text: [u8]) -> Text {
  var shown = ""
  for c in text.utf8_lossy().chars {
    shown.push_char(
      if c.is_space() { ' ' } else if c.is_unsafe_to_print() { '\u{fffd}' } else { c }
    )
  }

  shown
}
