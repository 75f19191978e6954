# Notes

## Open questions
None.

## Rules that must always hold
1. **Different things convert only through my facts, or to the inverse that I ask for.** If two units
   measure different things, and the facts that I gave for that converter don't lead from one to the
   other, I get an explanation and no converter. If they measure the same thing, I'm not told that they
   don't. When I ask for the inverse, it's the wanted unit and one over the first that have to measure
   the same thing. A fraction by mass, by volume or by amount never converts straight to one of the
   other two, whatever my lab calls it and whatever facts I give, and nor does its inverse.
2. **Warming by ten degrees is never being at ten degrees.** A level on a scale never converts to
   or from a difference, and a scale's offset never gets into a compound unit. A number times a
   scale, such as `0.1 °C`, is never taken for a difference unless I write Δ, or give it as a scale's
   step. No fact or inverse lets being at a temperature become a change in one.
3. **My readings come out right.** Each one in a batch is converted once, with only a double's
   rounding, and just as it would be by itself. That holds for inverted readings too.
4. **Nothing is guessed.** Text that's unknown, or could be read in two ways, is refused, and the
   error points at the spot.
5. **My own units never change the others.** A name that worked before a definition means the same
   after it, and a definition that's refused changes nothing.
6. **Nothing that I type takes the acquisition program down.**
7. **Each of my facts is used exactly once.** None is ignored, and if they could be used in two ways I
   get no converter.
8. **The order of my facts doesn't matter.** It never changes whether I get a converter, or its
   numbers.
9. **A reading is only inverted when I ask for that.**

## Other rules
- Units measure the same thing if their powers of the base quantities agree, unless they're different
  kinds of fraction. So `N*m` converts to `J`.
- A unit is a fraction by mass if its names with positive powers together measure a mass, and its
  names with negative powers together divide by a mass. Numbers don't count. Fractions by volume and
  by amount of substance are told in the same way. A refusal names both kinds.
- A lab's name for a fraction stays that kind, also with a prefix, with Δ or with numbers. A lab's
  scale is the kind that its step is, and its zero can't be another kind.
- The inverse of a lab's fraction is that kind too, so `1/ppmv` is a fraction by volume. With any other
  power or beside another name, as in `ppmv^2` or `%*ppmv`, it's a plain ratio.
- Angle is a base quantity. So `rpm` converts to `rad/s` and `rev/s`, but not to `Hz`.
- `°C/min` needs no Δ: a scale in a compound unit is a difference.
- A bare `K` is always a level, and a change is `ΔK`. So a rise of 10 that's typed as `K` converts to
  -263.15 `°C`.
- A number times a scale is any text with one or more numbers and just one name, which is a level and
  whose power comes to 1. It's refused as ambiguous, at that name, in a conversion or a unit's
  definition. A name that's written twice counts twice, so `2 K^2/K` is a difference, as `°C/%` and
  `°C^1` are. A scale's zero such as `20 °C/10` is refused for not being a level.
- A number straight before a unit with a negative power is refused as ambiguous, at the power, if it's
  written as just `100`, or if a name comes before it inside the same parentheses. So `10⁻⁶ K⁻¹`,
  `100.0 mL⁻¹`, `100² m⁻²`, `mg*100*mL^-1` and `mg*(200 mL^-1)` all multiply by their number. The number
  that begins a scale's zero is never refused for that.
- Parentheses that follow a factor after white space are refused as ambiguous, at the `(`, unless they
  carry a power. A number is a factor too, as in `2 (m/s)`, except the one that begins a scale's zero.
  With no space, `2(m/s)` and `1e-6(mg/kg)` are products, and `bar(g)` is bad syntax.
- Text that some people write for one number isn't read as another. That's `10` with an exponent or
  a `*` (`10e3`, `10*9`), and a number or a fraction in parentheses after a number (`10(9)`, `1 (1/2)`).
  `10 * 9`, `10×9` and `2*(3)` are products.
- A raised dot (`·` or `⋅`) straight between two ordinary digits is refused as ambiguous, at the dot,
  unless what follows is just `10` with a power. The first digit may end a number, a power or a name
  (`2.5·4`, `10^6·5`, `g0·5`). `2·.5` is refused too. `2·10³`, `10⁶·5` and `2 · 5` are products.
- A power on a number that has an `e` or `E` exponent is refused as ambiguous, at the power, unless a
  `)` comes between them. So `(2e3)^2` is accepted, and `(2e3^2)` isn't.
- An ordinary unit such as `psi` converts both to a lab's scale, as an absolute level, and to a
  difference. Only temperatures always say which they are.
- A name can't be defined twice, or removed. A unit can't take prefixes if one of the prefixed names
  is taken, as `ft` is for `t`, or would begin with `delta_`. A lab's scale takes none, though a
  second name for a scale may.
- A name can't take prefixes if all that comes before its first digit is a unit that's known at that
  time. That's a bad name even if it's also taken, and the spot is all of it. So a lab can give `px2`
  prefixes before it defines `px`, but not after.
- A name can't begin with `e` or `E` and a digit. With a unit `E2`, `5E2` would have two readings.
- A lab may define an ambiguous name such as `gal`, but a prefix never does that for it. So a lab's
  `cal` with prefixes leaves `kcal` to be defined separately.
- If several arguments are wrong, the first is blamed. A taken name is only reported once the rest of
  its definition is right.
- A mismatch is the fault of no text, so its spot is the whole of the wanted unit. The exception is a
  fact that isn't needed, whose spot is the whole of that fact.
- A fact's number has to come first, apart from white space. So `(180.16 g)/mol` is bad syntax, as
  `g/mol` is, and the spot is the whole fact.
- A scale in a compound fact is a difference, as it is in unit text, so `1/(25 °C)` is `0.04/°C`. Only
  a number times a scale, such as `25 °C`, is refused as a level. If it measures temperature, on any
  scale, the message says that `Δ°C` is only for a change, and that an absolute temperature has to be in
  kelvins, as in `298.15 ΔK`. For any other level, it says nothing of kelvins.
- A fifth fact is out of range whatever it says, once the two units and the first four facts are read.
- With facts, the first of these is reported: a faulty text, two kinds of fraction, a level, facts that
  don't fit in just one way, a fraction that no fact has the base for, and a factor out of range. So
  `%` to `mL/L` with `28.01 g/mol` is refused since that fact isn't needed.
- A way of using facts goes by the powers of the base quantities alone. So a fact that's a plain number
  or a fraction never gives a converter, and two ways are ambiguous even if their factors are equal.
- The fact that's said not to be needed comes from a way that leaves out as few as possible.
- If no way fits, the message names each known quantity that would make one fit as one more fact.
- For an inverse, each power of a base quantity in the wanted unit has to be the opposite of the
  first's. So `psi` to `mbar` has the reason `different_things`, though its message says that both
  measure pressure. Plain ratios are each other's inverses, so 50 `%` inverts to 200 `%`.
- An inverse is refused as a level and a difference if either unit is a scale with an offset, or if
  one is a level and the other a difference. A lab's scale whose zero is 0 inverts to and from an
  ordinary unit, or another such scale.
- `K` doesn't invert to `1/K`, since inverting twice would then lead from `K` to `ΔK`.
- `psig` doesn't invert to `1/psi`, since the scale's offset would get into the inverse.
- For an inverse, the first of these is reported: a faulty text, powers that aren't opposite, two kinds
  of fraction, a level, and a factor out of range.
- A reading that's NaN stays so, and one that outgrows a double becomes infinite. An infinite one stays
  so too, unless it's inverted. Then it gives zero, zero gives infinity, and each keeps its sign.
- These are refused as out of range: a unit of size zero, parentheses more than 32 deep, a power
  outside 32 bits, an exact size of more than 4,096 bits, and a factor or an offset that a double
  can't hold with its full precision. A compound is worked out from the left, and has to stay in
  range all the way. That holds within each fact, but between facts only the final factor has to be in
  range.
