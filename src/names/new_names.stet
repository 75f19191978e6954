// The rules on how a lab may spell a new name. Whether it's taken is for `Names.add` to say.

part of names

// Parses the name for a new unit, and then applies the one rule that depends on the known units.
// A prefix multiplies the whole unit, so with prefixes on "m3", "cm3" would be ten liters.
pub fn Names.read_new_name(self, text: [u8], prefixes: Prefixes) -> Text fails Fault {
  claim if parse_name(text) fails first { fails fault and fault == first }

  // A good word is refused just if it's to take prefixes, and looks like a power of a known unit.
  claim if parse_name(text) returns word {
    if prefixes is :with_prefixes and @looks_like_power(word) {
      fails fault and fault.reason is :bad_name and fault.span == Span { start: 0, end: text.size }
    } else {
      succeeds and result == word
    }
  }

  name = parse_name(text)
  if prefixes is :with_prefixes and @looks_like_power(name) {
    doubt =
      "\"{name}\" can't take prefixes, since the digit in \"c{name}\" could raise the prefix too"
    advice = "define each form by itself, without prefixes"
    fail Fault(:bad_name, Span.all_of(text), "{doubt}; {advice}")
  }

  name
}

// Whether all that comes before its first digit is a known unit, as in "m3" and "m3h".
fn Names.looks_like_power(self, name: Str) -> Bool {
  name.bytes.find_in(digits) is some(at) and @find(name[..at]) is not none
}

// Returns the one word in `text`, if unit text could refer to it. That's the same in every lab.
fn parse_name(text: [u8]) -> Text fails Fault {
  claim if succeeds { not marks_difference(result) }
  claim if fails fault { fault.span.is_within(text.size) }

  spot = Span.all_of(text)
  [Token { kind: :name(name), .. }] = tokens.split(text) else fail Fault(
    :bad_name,
    spot,
    "a name is one word of letters, digits and _, with no digit first",
  )

  if marks_difference(name) {
    fail Fault(:bad_name, spot, "a name can't begin with Δ or delta_, which mark a difference")
  }

  // Otherwise "5E2" could be five of that unit, or five hundred.
  if name.bytes is ['e' | 'E', '0'..='9', ..] {
    fail Fault(:bad_name, spot, "a name can't begin with e or E and a digit, since 5E2 is a number")
  }

  name
}
