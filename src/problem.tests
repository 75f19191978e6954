fn excerpt(text: Str, start: Size, end: Size) -> Text {
  Fault(:bad_syntax, Span { start, end }, "").located(:from, text).excerpt
}

test excerpt {
  "kg*xy/s", 3, 5     => "kg*xy/s\n   ^^"
  "kg*", 3, 3         => "kg*\n   ^"
  "µg/°X", 4, 7       => "µg/°X\n   ^^"
  "米/x", 4, 5        => "米/x\n   ^"
  "m\n\u{1b}[0", 2, 3 => "m \u{fffd}[0\n  ^"
}
