# Lab Unit Checker

This is a library for C programs that log a lab's instruments. A technician types the unit that an
instrument reports, such as `psi` or `mL/min`, and the unit that she wants. The library returns either a
converter for batches of readings, or a plain explanation of why it can't make one.

## A first program

This program, hosts/c/example.c, converts two readings from `psi` to `mbar`, and then makes two mistakes.

```c
#include "labunits.h"

#include <stdio.h>
#include <string.h>

static labunits_Bytes bytes(const char *text) {
  return (labunits_Bytes){(const uint8_t *)text, strlen(text)};
}

static void show(const labunits_Registry *lab, const char *from, const char *to) {
  labunits_ConverterOrProblem made = labunits_Registry_converter(lab, bytes(from), bytes(to));
  if (made.kind == labunits_ConverterOrProblem_ok) {
    double readings[] = {1, 14.5};
    labunits_Converter_convert_all(&made.ok, (labunits_MutableF64Slice){readings, 2});
    printf("%g %g %s\n", readings[0], readings[1], to);
    labunits_drop_Converter(&made.ok);
  } else {
    printf("%.*s\n", (int)made.failed.message.size, made.failed.message.data);
    printf("%.*s\n", (int)made.failed.excerpt.size, made.failed.excerpt.data);
    labunits_drop_Problem(&made.failed);
  }
}

int main(void) {
  labunits_Registry lab;
  labunits_Registry_new(&lab);
  show(&lab, "psi", "mbar");
  show(&lab, "psi", "mL/min");
  show(&lab, "mL/mn", "L/h");
  labunits_drop_Registry(&lab);
}
```

Build and run it from the project's top folder:

```sh
stet build labunits.stet --lib c -o dist/c
cc -O2 -iquote dist/c hosts/c/example.c dist/c/liblabunits.a -pthread -lm -o dist/example
dist/example
```

It prints:

```text
68.9476 999.74 mbar
can't convert psi to mL/min: psi measures pressure, but mL/min measures volume flow
mL/min
^^^^^^
"mn" isn't a known unit; did you mean mN or MN?
mL/mn
   ^^
```

A *registry* holds the units that a lab knows. A refused call returns a *problem*, which has a `reason`,
the `input` that's at fault, a `span` of bytes in it, a `message`, and an `excerpt` with carets under that
spot. Texts are UTF-8. A converter may outlive its registry. Threads can share both, but nothing else may
use a registry during a definition. Leave a call the header's `labunits_stet_stack` bytes of stack, which
is 76 KB.

To try other units, build the sample acquisition program. With no arguments, it runs a session with
simulated instruments.

    $ cc -O2 -iquote dist/c hosts/c/acquire.c dist/c/liblabunits.a -pthread -lm -o dist/acquire
    $ dist/acquire psi mbar 1 14.5
    68.94757 999.7398 mbar

To ship the library, build it with `stet release labunits.stet --lib c -o out`. That runs the proofs and
the tests first, and takes a few minutes.

## Typing a unit

| To | Write |
|-|-|
| Multiply | `N*m`, `N·m` or `N m`. Parentheses after a space need a power, so write `kg*(m/s^2)` or `J (kg K)^-1` |
| Divide | `mL/min/kg`, `J/(kg*K)` or `/min` |
| Raise to a whole power | `cm^3`, `s^-1`, `s^(-1)` or `s⁻¹` |
| Use a number | `mg/(100 mL)`, `10^3/uL` or `1.5e-3 m` |

Case matters. Every registry starts with these names:

- **Prefixes:** a f p n µ (or u) m c d da h k M G T
- **Units that take them:** g m s A K mol cd L (or l) M kat Hz rad N Pa bar Torr J cal_th cal_it eV W
  Wh C Ah V Ω (or ohm) S F Wb T H
- **Other units:** °C °F °R (or ℃ ℉ degC degF degR) % ppm ppb sec min h hr d day rev deg ° rpm Å angstrom
  in ft yd mi cc gal_us gal_uk floz_us floz_uk mcg lb oz_av g0 kgf lbf atm psi mmHg inHg cmH2O inH2O
  cP cSt

Text that could be read in two ways is refused. Examples are `J/kg*K`, `mg/100 mL`, `mg·100 mL⁻¹`,
`100 mL⁻¹`, `Hz^1/2`, `10*9/L`, `10E9/L`, `2e10^6`, `1·73`, `10^6·5`, `28.0855(3)`, `ppm (mg/kg)`, `gal`,
`oz`, `cal` and `pH`. A raised dot between two digits only multiplies before a power of ten, as in `2·10³`.

### Levels and differences

Being at ten degrees isn't the same as warming by ten degrees. A *level* is a unit for being at a point
on a scale, such as `°C`, `K` or a lab's `psig`. A *difference* is a unit for a change, such as `Δ°C`.
Neither converts to the other. An ordinary unit, such as `psi`, converts to both.

| To | Write |
|-|-|
| Say "at ten degrees" | `°C`, `degC` or `K`, by itself |
| Say "by ten degrees" | `Δ°C`, `delta_degC` or `ΔK`. A scale in a compound unit, such as `°C/min`, is a difference too |
| Count in tenths of a degree | `0.1 Δ°C` for a difference. For a level, define a scale with the step `0.1 °C` and the zero `0 °C`. As a unit, `0.1 °C` is refused, since it could be either |

### Fractions

A unit such as `g/kg` is a *fraction* by mass, since its names above the line come to a mass and nothing
else, and so do those below it. In the same way, `mL/L` is a fraction by volume, and `mmol/mol` is one by
amount of substance. These three kinds don't convert to each other.

## Defining your own units

A lab adds its own units to a registry, as hosts/c/acquire.c does:

| Call | Example | For |
|-|-|-|
| `labunits_Registry_define` | `drop` is `0.05 mL` | a unit made from known ones |
| `labunits_Registry_define_base` | `cell` | a new kind of thing, which converts to nothing else |
| `labunits_Registry_define_scale` | `psig` is `psi` from `14.696 psi` | a scale with an offset |

A name can't take prefixes if all that comes before its first digit is a known unit, as in `m3` or
`m3h`. That's a `bad_name`. Define each form by itself, such as `m3` as `m^3` and `cm3` as `cm^3`.

## Converting through facts

Units that measure different things can be converted through up to four facts, such as a molar mass or
a density. A fact is unit text that begins with a number, such as `180.16 g/mol`, or `1 glucose` with a
lab's unit. Facts hold for that converter alone, and their order doesn't matter.

```c
labunits_Bytes facts[] = {bytes("180.16 g/mol")};
labunits_ConverterOrProblem made = labunits_Registry_converter_with_facts(
    &lab, bytes("mg/dL"), bytes("mmol/L"), (labunits_BytesSlice){facts, 1});
if (made.kind == labunits_ConverterOrProblem_ok) {
  double glucose = labunits_Converter_convert(&made.ok, 90);                // 4.99556
  labunits_FactUse use = labunits_Converter_use_of_fact(&made.ok, 0).value;  // labunits_FactUse_divided
  labunits_drop_Converter(&made.ok);
} else {
  labunits_drop_Problem(&made.failed);
}
```

A gas in `ppm` needs its molar mass, and the molar volume of the air:

    $ dist/acquire ppm mg/m^3 --fact '28.01 g/mol' --fact '24.45 L/mol' 50
    multiplied by 28.01 g/mol
    divided by 24.45 L/mol
    57.28016 mg/m^3

Each fact either multiplies or divides, once, and there has to be just one way to do that which leads
from the first unit to the second. With no facts, the answer is that of `labunits_Registry_converter`.

| If | The reason is |
|-|-|
| A fact has no number first | `bad_syntax` |
| A fact is a level, such as `25 °C`. Write `298.15 ΔK` for an absolute temperature, and `Δ°C` only for a change | `ambiguous` |
| There's a fifth fact | `out_of_range` |
| Either unit is a level, such as `°C` or `K`. `Δ°C` is fine | `level_and_difference` |
| Several ways fit | `ambiguous` |
| A way only fits with a fact left out | `fact_not_needed` |
| No way fits, or the units are two kinds of fraction | `different_things` |
| Just one unit is a fraction, and no fact has its base: mass, length for a volume, or amount of substance | `different_things` |

If a fact is at fault, the problem's `input` is one of `labunits_Input_first_fact` to
`labunits_Input_fifth_fact`, which are numbered in a row.

## Converting to an inverse

A water purifier reports resistivity, and the chart wants conductivity, which is one over that:

    $ dist/acquire 'MΩ·cm' 'µS/cm' --inverse 18.2
    0.05494505 µS/cm

```c
labunits_ConverterOrProblem made =
    labunits_Registry_inverse_converter(&lab, bytes("MΩ·cm"), bytes("µS/cm"));
if (made.kind == labunits_ConverterOrProblem_ok) {
  double conductivity = labunits_Converter_convert(&made.ok, 18.2);  // 0.05494505
  labunits_drop_Converter(&made.ok);
} else {
  labunits_drop_Problem(&made.failed);
}
```

Only this call gives a converter that inverts, and it takes no facts. A reading of zero gives infinity,
an infinite one gives zero, and each keeps its sign. NaN stays NaN.

| If | The reason is |
|-|-|
| The wanted unit doesn't measure one over what the first does, as with `psi` and `mbar` | `different_things` |
| The units are two kinds of fraction, such as `g/kg` and `L/mL` | `different_things` |
| Either unit is a scale with an offset, such as `°C` or `psig` | `level_and_difference` |
| One is a level and the other a difference, as `K` and `1/K` are | `level_and_difference` |
| A double can't hold the factor | `out_of_range` |

For an Arrhenius plot, give your kelvins as `ΔK`, which inverts to `1/K`. To invert a gauge's pressure,
convert `psig` to `psi` first.

## What it can't catch

Some text is accepted though you may have meant something else:

- Each slash divides, so `mV/g/L` isn't `mV/(g/L)`.
- Units side by side multiply, so a remark with no parentheses is taken for a factor. `ppm mg/kg` is
  a millionth of `ppm`. `1.19(2%)` and `mol %` are products too.
- A wrong capital can spell another unit, so `Mg/L` is megagrams per liter.
- With no name before it, only a number that's written as just `100` is refused before a unit with a
  negative power. So `250 mL⁻¹` is 250 per mL, and a scale's zero of `100 s⁻¹` is 100 per second. For
  counts per 250 mL, write `(250 mL)⁻¹`.
- A name is only checked against the units that are known when it's defined. So `px2` can take prefixes
  if it's defined before `px`, and then `cpx2` is a hundredth of it.

Some units that differ aren't told apart:

- Every plain ratio that isn't one of the three kinds of fraction, such as `%`, `ppm`, `mm/m` or a number,
  converts to and from all three. To have the kind checked, define a name for it, such as `ppmv` for `uL/L`.
- A fraction has no kind inside a longer unit or fact, as in `mg/kg/h` or `50 mV/(uL/L)`. So `mg/kg/h`
  converts to `mL/L/h`.
- Torque and energy aren't told apart, so `N*m` converts to `J`.
- `inH2O` and `cmH2O` are the conventional ones, for water at about 4 °C.

A scale can be a level where you meant a difference, or the other way around:

- A bare `K` is always a level. So a rise of 10 that's typed as `K` converts to -263.15 `°C`.
- A scale in a compound is a difference in a fact too. So the fact `1 atm/(25 °C)` is accepted, but
  gives a wrong number for a gas at room temperature. Write `1 atm/(298.15 K)`.
- The fact `10 mV/psig` gives a pressure above the gauge's zero.

Facts are taken on trust:

- Nothing checks that a fact is true, or whether a density is the sample's or the solute's.
- A gas's molar mass and molar volume are only right for a fraction by volume or by amount.

## What's proved

Stet's prover checks the rules below for every input, and not just for those that a test tries. They
stop short of three jobs, which are only tested:

- **Parsing.** It isn't proved that a text is split into the names, numbers and powers that you meant,
  or that one with two readings is refused.
- **The built-in units.** It isn't proved that they and the prefixes have their right meanings.
- **Arithmetic on doubles.** The library works out a conversion's factor and offset as exact numbers, and
  those are proved right. It isn't proved that they're rounded correctly, or that a converter then
  multiplies, adds or divides correctly.

When it reads a unit:

- A name by itself means what it was defined as, and a number is just that number.
- A compound unit, such as `mL/min`, is accepted only if all of its names are known. It measures what its
  parts do together, and its size is exactly the product of theirs. It never has an offset, and a level
  in it makes it a difference.
- A level that's just multiplied or divided by numbers, as in `0.1 °C` or `°C/10`, is refused in a
  conversion, a fact or a unit's definition. That doesn't cover `1/(25 °C)` or `% °C`, which are differences.
- A fraction gets the kind that's described under Fractions. A lab's name for one keeps its kind with a
  prefix, with Δ, with numbers, or under `1/`, and a scale has its step's kind. Nothing else has a kind.

When you ask for a plain conversion:

- You get no converter if the units measure different things, as two kinds of fraction do, or if one is
  a level and the other a difference. The reason says which.
- Any other two units get one, unless a double can't hold the factor or the offset at full precision.
- With the exact factor and offset, a converted reading stands for the same quantity as the reading did.

When you give facts:

- A fact is accepted if it's unit text that begins with a number, and otherwise it's refused. It means
  what that text does.
- A converter multiplies or divides by each fact once, in the only way that leads to the wanted unit, and
  reports what it did with each. Its exact factor is the one for that way, and it has no offset.
- No fact converts to or from a level, or between two kinds of fraction. If just one unit is a fraction,
  some fact has to involve what it's a fraction of: mass, length for a volume, or amount of substance.
- If all of the texts can be read, a refusal gives a reason that's true of them. A fact is only called
  unneeded if a way fits without it.
- An empty list of facts gives the same answer as a plain conversion.

When you ask for an inverse:

- You get one unless a row of the table under "Converting to an inverse" applies, and then you get that
  row's reason.
- With the exact factor, the answer stands for one over the reading's quantity, unless that's zero.
- No other call gives a converter that's marked as inverting. That a converter obeys its mark is only
  tested.

When you define a unit, a base or a scale:

- If its texts are accepted, it's refused only when its name is taken, or a prefixed form that you asked
  for is. Otherwise the name gets the meaning that you gave. A scale has its step's size, and reads 0 at
  your zero.
- The prefixed forms are added only if you asked for them, and then all are, except an ambiguous one such
  as `kcal`. No other name is added.
- A prefix multiplies the whole unit, and a name that looks like a power, as `m3` does, isn't accepted
  with prefixes. Telling which names look like one is only tested.
- No known name changes its meaning, and a refused definition changes nothing.

Whatever you ask for:

- No chain of converters leads from being at a temperature to a change in one, whatever you define,
  whatever facts you give and whatever you invert. That's only so of temperatures: `psig` converts to
  `psi`, and `psi` to `Δpsi`.
- Each reading in a batch is converted once, just as it would be by itself.
- A text that can't be read is blamed on its own argument, at a spot inside it. If there are several, the
  first is reported. A fifth fact counts as a text that can't be read.
- Every call that reads text comes to an end. No text can make it abort, except at the three checks under
  "What's checked at run time", or by using up the memory or the stack. Deep parentheses need no extra
  stack. That long numbers fit in the header's stack is only tested.

The proofs trust what the libraries that come with Stet promise, and don't cover the generated C or a
caller's mistakes. For example, a call aborts if `prefixes` isn't one of its two constants.

In the source, each proved rule is written as a `claim`, and the C header lists those of its calls. After
`stet build`, which runs no proofs, the header calls them all "not proved". After a release, it still says
that of the registry's two `every method` claims. They are proved, and the header lists them as proved
under each `define` call.

## What's only tested

- The parser is compared with a plain grammar on every text of up to seven pieces, and each way to write
  a sign, a number or a power is tried. Known units and numbers are also written in other people's
  notations, or with remarks in parentheses, and have to be refused or read right.
- Mistakes are planted in each argument, to check that an error points at the troublesome spot. Other tests
  check the words of errors, which names are ambiguous, and which names a lab may choose.
- The built-in names and units are compared with published factors, and each prefix's factor is checked.
- Fractions are written in many ways, and each is converted to each. That checks what each kind stands
  for, such as length cubed for volume.
- Generated definitions are compared with a plain model. Among their other effects, that checks that a new
  base converts to nothing else, and that a scale with a fitting zero is accepted.
- Generated facts are tried in every order, against a plain model. The order may change neither whether
  there's a converter nor any bit of its factor.
- Refusals that involve facts or an inverse are checked for their spot, and for the two ways or the
  missing quantity in their message.
- Units are tried at the limits on their size, their powers and their nesting.
- The factor and the offset are checked to be the nearest doubles, and converted readings are compared
  with a plain model.
- A converter has to divide if it's marked as inverting, and not otherwise. The quotient has to be right
  to a double's precision, and zero, infinity and NaN are tried too.
- The C interface is run with several threads, ten million readings, and a megabyte of text on a small
  stack.

## What's checked at run time

Three assumptions are checked whenever they're used: cancelling a fraction leaves no remainder, a
fraction in a double's range can be rounded to one, and a prefix's factor is within the limit on
sizes. Generated text has broken none. A broken one would abort the program, as running out of memory
does, unless the call is made inside `labunits_TRY`.

## Working on it

labunits.stet has the registry's calls. A text passes through src/tokens.stet, src/numerals.stet and
src/grammar.stet, and src/names.stet turns it into a unit. Then src/converter.stet makes a converter from
two units, or src/explain.stet says why it can't. The tests in tests/ are filed by subject, and share
tests/helpers.tests. NOTES.md has the rules that must always hold, and the finer ones that this page
leaves out.

A change has to pass `stet prove --thorough`, and then `stet test --thorough --scripts`.
