# Notes

## Rules that must always hold
1. **Different things convert only through my facts, or to the inverse that I ask for.** If two units
   measure different things, and the facts that I gave for that converter don't lead from one to the
   other, I get an explanation and no converter. If they measure the same thing, I'm not told that they
   don't. When I ask for the inverse, it's the wanted unit and one over the first that have to measure
   the same thing. A fraction by mass, by volume or by amount never converts straight to one of the
   other two, whatever my lab calls it and whatever facts I give, and nor does its inverse.
2. **Warming by ten degrees is never being at ten degrees.** A level on a scale never converts to
   or from a difference, and a scale's offset never gets into a compound unit. A number times a
   scale, such as `0.1 °C`, is never taken for a difference unless I write Δ, or give it as a scale's
   step. No fact or inverse lets being at a temperature become a change in one.
3. **My readings come out right.** Each one in a batch is converted once, with only a double's
   rounding, and just as it would be by itself. That holds for inverted readings too.
4. **Nothing is guessed.** Text that's unknown, or could be read in two ways, is refused, and the
   error points at the spot.
5. **My own units never change the others.** A name that worked before a definition means the same
   after it, and a definition that's refused changes nothing.
6. **Nothing that I type takes the acquisition program down.**
7. **Each of my facts is used exactly once.** None is ignored, and if they could be used in two ways I
   get no converter.
8. **The order of my facts doesn't matter.** It never changes whether I get a converter, or its
   numbers.
9. **A reading is only inverted when I ask for that.**

## Other rules
These are the ones that neither SPEC.md nor README.md gives.

### Text with two readings
- A number straight before a unit with a negative power is ambiguous, at the power, if it's written as
  just `100`, or if a name comes before it inside the same parentheses. So `100.0 mL⁻¹`, `100² m⁻²`,
  `mg*100*mL^-1` and `mg*(200 mL^-1)` all multiply by their number.
- Parentheses with no power that follow a factor after white space are ambiguous, at the `(`. A number is
  a factor too, as in `2 (m/s)`, except the one that begins a scale's zero. With no space, `2(m/s)` is a
  product, and `bar(g)` is bad syntax.
- `10` with an exponent or a `*` is ambiguous (`10e3`, `10*9`), and so is a number or a fraction in
  parentheses after a number (`10(9)`, `1 (1/2)`). `10 * 9`, `10×9` and `2*(3)` are products.
- A raised dot (`·` or `⋅`) that could be a decimal point is ambiguous, at the dot. The digit before it
  may end a number, a power or a name (`2.5·4`, `10^6·5`, `g0·5`), and `2·.5` is refused too. `10⁶·5`,
  `2 · 5`, `2.5·.5` and `2·.5²` are products.
- A power on a number that has an `e` or `E` exponent is ambiguous, at the power, unless a `)` comes
  between them, as in `(2e3)^2`.

### What a unit measures
- Angle is a base quantity. So `rpm` converts to `rad/s` and `rev/s`, but not to `Hz`.
- A lab's name for a fraction is a plain ratio with any power but 1 or -1, or beside another name, as in
  `ppmv^2` or `%*ppmv`. A scale's zero can't be another kind of fraction than its step. A refusal for two
  kinds of fraction names both.
- Plain ratios are each other's inverses, so 50 `%` inverts to 200 `%`.

### Levels
- A number times a level is any text with one or more numbers and just one name, which is a level whose
  power comes to 1. It's ambiguous, at that name. A name that's written twice counts twice, so `2 K^2/K`
  is a difference, as `°C/%` and `°C^1` are.
- When a fact is refused for that, the message only mentions kelvins if the level is a temperature, on
  any scale.
- A scale's zero can't be a difference, and there `20 °C/10` counts as one.
- A lab's scale whose zero is 0 inverts to and from an ordinary unit, or another such scale.

### A lab's names
- A name can't be removed. It can't begin with Δ or `delta_`, and nor can a prefixed form of it. It can't
  begin with `e` or `E` and a digit, since `5E2` would then have two readings.
- A lab's scale takes no prefixes, though a second name for a scale may.
- A lab may define an ambiguous name, such as `gal` or `kcal`, by itself.

### Facts
- Only white space may come before a fact's number, so `(180.16 g)/mol` is bad syntax.
- A way of using facts goes by the powers of the base quantities alone. So a fact that's a plain number
  or a fraction never gives a converter, and two ways are ambiguous even if their factors are equal.
- The fact that's said not to be needed comes from a way that leaves out as few as possible.
- If no way fits, the message names each known quantity that would make one fit as one more fact.

### Which refusal is given, and where
- A faulty text comes first, and a factor out of range comes last. Between them, the order is:

  | Call | Order |
  |-|-|
  | A plain conversion or an inverse | Powers of the base quantities that don't match, two kinds of fraction, and a level |
  | With facts | Two kinds of fraction, a level, facts that don't fit in just one way, and a fraction whose base is missing from the facts |

  So `%` to `mL/L` with `28.01 g/mol` is refused since that fact isn't needed.
- A taken name is only reported once the rest of its definition is right. So a name that can't take
  prefixes is a bad name even if it's also taken.
- A mismatch's spot is the whole of the wanted unit. It's the whole of a fact that isn't needed or has no
  number first, and the whole of a name that's bad or taken.

### Ranges
- A reading that's NaN stays so, and one that outgrows a double becomes infinite. An infinite one stays
  so too, unless it's inverted.
- These are refused as out of range: a unit of size zero, parentheses more than 32 deep, a power
  outside 32 bits, an exact size of more than 4,096 bits, and a factor or an offset that a double
  can't hold with its full precision. A compound is worked out from the left, and has to stay in
  range all the way. That holds within each fact, but between facts only the final factor has to be in
  range.
