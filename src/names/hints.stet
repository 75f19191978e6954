// What to tell someone who typed a name that isn't known.

part of names

// Says why a name has no unit. It may suggest other names, but never uses one.
fn Names.refusal_of(self, name: Str, span: Span) -> Fault {
  if ambiguous.advice(name) is some(advice) {
    return Fault(:ambiguous, span, "\"{name}\" could be {advice}")
  }

  similar = @similar_to(name)
  hint = if similar.is_empty() { "" } else { "; did you mean {similar.join(" or ")}?" }
  Fault(:unknown_unit, span, "\"{name}\" isn't a known unit{hint}")
}

// Finds the usual slips: the wrong case, and a power with no ^.
fn Names.similar_to(self, name: Str) -> List<Text> {
  stem = name.trim_end_chars(digits)
  if @units.has(stem) and name.strip_prefix(stem) is some(power) { return ["{stem}^{power}"] }

  @units.keys().filter(known => known.equals_no_case_ascii(name))
}
