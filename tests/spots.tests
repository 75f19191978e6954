// Plants one mistake in good text, and expects each call to point at exactly that.

import ../labunits { Registry }
import ../src/problem { Input, Problem, Reason, Span }

// The good text has characters of one, two and three bytes, and each is one column wide.
// Parentheses that may come after a space have a power, here and in the mistakes.
table Good  | text: Str {
  kilogram  | "kg"
  microgram | "µg⁻¹"
  celsius   | "℃^(-2)"
  dose      | "(mg/(100 mL))¹"
  rate      | "(/min)²"
}

table Join | text: Str {
  star     | "*"
  dot      | "·"
  cross    | " × "
  space    | " "
  thin     | "\u{2009}"
}

table Mistake    | lead: Str       | spot: Str     | trail: Str | reason: Reason {
  unknown        | ""              | "mtr"         | ""         | :unknown_unit
  unknown_power  | "(m/"           | "°X"          | "²)^3"     | :unknown_unit
  unknown_change | ""              | "Δx"          | ""         | :unknown_unit
  gallon         | ""              | "gal"         | "^-1"      | :ambiguous
  after_division | "(mL/min/kg"    | "×"           | "h)¹"      | :ambiguous
  after_number   | "(mg/100 "      | "mL"          | ")¹"       | :ambiguous
  counted        | "mg·100 mL"     | "⁻¹"          | ""         | :ambiguous
  per_hundred    | "(100 mL"       | "⁻¹"          | ")¹"       | :ambiguous
  fraction       | "(Hz^1"         | "/"           | "2)¹"      | :ambiguous
  two_powers     | "m²"            | "^ 3"         | ""         | :ambiguous
  two_numbers    | "(1 "           | "500"         | " mL)¹"    | :ambiguous
  starred_ten    | "(10"           | "*"           | "9/L)¹"    | :ambiguous
  ten_exponent   | "("             | "10E9"        | "/L)¹"     | :ambiguous
  power_after_e  | "(2e10"         | "^6"          | "/L)¹"     | :ambiguous
  raised_point   | "(1"            | "·"           | "73 m²)¹"  | :ambiguous
  point_in_power | "kg^-0"         | "⋅"           | "75"       | :ambiguous
  uncertainty    | "(28.09"        | "("           | "3) g)¹"   | :ambiguous
  remark         | "ppm "          | "("           | "mg/kg)"   | :ambiguous
  comma          | "(1"            | ","           | "5 m)¹"    | :bad_syntax
  stray_sign     | "m"             | "√"           | "s"        | :bad_syntax
  bare_minus     | "s"             | "−"           | "1"        | :bad_syntax
  touching       | "bar"           | "("           | "g)"       | :bad_syntax
  two_signs      | "m*"            | "·"           | "s"        | :bad_syntax
  empty_group    | "("             | ")"           | "¹"        | :bad_syntax
  half_power     | "Hz"            | "^0.5"        | ""         | :bad_syntax
  zero           | "(m/"           | "0.0"         | ")¹"       | :out_of_range
  long_number    | "("             | "1e9999"      | " m)¹"     | :out_of_range
  long_power     | "m"             | "^9999999999" | ""         | :out_of_range
  power_of_power | "(m^65536)"     | "⁶⁵⁵³⁶"       | ""         | :out_of_range
  huge_size      | ""              | "km"          | "^999"     | :out_of_range
  huge_power     | "A^2147483647*" | "A"           | ""         | :out_of_range
}

type Place =
  | from
  | to
  | definition
  | step
  | zero
  | first_fact
  | last_fact
  | inverse_from
  | inverse_to

// Returns the problem with `text` in that place, when every other argument is good.
fn problem_with(text: [u8], place: Place) -> Problem? {
  var lab = Registry.new()
  match place {
    :from => { _ = lab.converter(text, "m") }
    :to => { _ = lab.converter("m", text) }
    :inverse_from => { _ = lab.inverse_converter(text, "m") }
    :inverse_to => { _ = lab.inverse_converter("m", text) }
    :definition => lab.define("probe", text, :with_prefixes)
    :step => lab.define_scale("probe", text, "0 K")
    :zero => lab.define_scale("probe", "K", text)
    :first_fact => { _ = lab.converter_with_facts("m", "g", [text]) }
    :last_fact => {
      _ = lab.converter_with_facts("m", "g", ["2 m", "3 s", "4 A", text])
    }
  } catch problem {
    return problem
  }

  none
}

table input_at(place: Place) -> Input {
  :from or :inverse_from => :from
  :to or :inverse_to     => :to
  :definition or :step   => :definition
  :zero                  => :zero
  :first_fact            => :first_fact
  :last_fact             => :fourth_fact
}

table opening_at(place: Place) -> Str {
  :zero                     => "−20 "
  :first_fact or :last_fact => "20 * "
  else                      => ""
}

type Factors = List<(Good, Join, Bool)> where it.size <= 5

// Returns good text to go on each side of a factor. Each Bool opens a "(" around that factor.
fn surroundings(earlier: Factors, later: Factors, place: Place) -> (Text, Text) {
  var before = Text(opening_at(place)), after = ""
  for (good, join, opens) in earlier {
    before.add("{good.text}{join.text}{if opens { "(" } else { "" }}")
    if opens {
      after.insert(0, if join is :space | :thin { ")¹" } else { ")" })
    }
  }

  for (good, join, _) in later { after.add("{join.text}{good.text}") }
  (before, after)
}

fn points_at(problem: Problem, before: Str, spot: Str, after: Str) -> Bool {
  carets = " ".repeat(before.char_count()) + "^".repeat(max(spot.char_count(), 1))
  problem.span == Span { start: before.size, end: before.size + spot.size }
    and problem.excerpt == "{before}{spot}{after}\n{carets}".replace("\u{2009}", " ")
}

fn is_found(reason: Reason, place: Place, before: Str, spot: Str, after: Str) -> Bool {
  problem = problem_with("{before}{spot}{after}", place) else return false
  problem.reason == reason
    and problem.input == input_at(place)
    and points_at(problem, before, spot, after)
}

test "a planted mistake is pointed at, in every argument" (earlier: Factors, later: Factors) {
  for place in Place.all {
    (before, after) = surroundings(earlier, later, place)
    for mistake in Mistake.all {
      lead = before + mistake.lead
      expect is_found(mistake.reason, place, lead, mistake.spot, mistake.trail + after)
    }
  }
}

test "so is a parenthesis with no partner, and a missing unit" (
  earlier: Factors,
  later: Factors,
  place: Place,
) {
  (before, after) = surroundings(earlier, later, place)
  good = "{before}m{after}"
  expect is_found(:bad_syntax, place, good, ")", "*s")
  expect is_found(:bad_syntax, place, "{good}*", "(", "s*(m)")
  expect is_found(:bad_syntax, place, "{good}/ ", "", "")
}

test "so is the first byte that isn't UTF-8" (earlier: Factors, later: Factors, place: Place) {
  (before, after) = surroundings(earlier, later, place)
  expect problem_with(concat([before, [0xb5, 'L', '/', 0xb0, 'C'], after]), place) is some(problem)
    and problem.reason is :not_utf8
    and problem.input == input_at(place)
    and problem.span == Span { start: before.size, end: before.size + 1 }
}
