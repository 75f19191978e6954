# Lab Unit Checker

A library for C programs. It reads units as a technician types them, such as `kg*m/s^2` or `mL/min`,
and returns either a converter for batches of readings or a plain explanation of what's wrong.

    stet release labunits.stet --lib c -o out
    cc -O2 -iquote out hosts/c/acquire.c out/liblabunits.a -pthread -lm -o out/acquire
    out/acquire                   # a sample session, with simulated instruments
    out/acquire psi mbar 1 14.5   # 68.94757 999.7398 mbar
    out/acquire g/L mM            # ... they differ by a factor of molar mass
    out/acquire mg/dL mmol/L --fact '180.16 g/mol' 90   # ... 4.99556 mmol/L
    out/acquire ms Hz --inverse 20 0.5                  # 50 2000 Hz

## Calling it

```c
#include "labunits.h"
#include <stdio.h>
#include <string.h>

static labunits_Bytes bytes(const char *s) { return (labunits_Bytes){(const uint8_t *)s, strlen(s)}; }

int main(void) {
  labunits_Registry lab;
  labunits_Registry_new(&lab);

  labunits_ConverterOrProblem made = labunits_Registry_converter(&lab, bytes("psi"), bytes("mbar"));
  if (made.kind == labunits_ConverterOrProblem_ok) {
    double readings[] = {1, 14.5};
    labunits_Converter_convert_all(&made.ok, (labunits_MutableF64Slice){readings, 2});
    printf("%g %g\n", readings[0], readings[1]);  // 68.9476 999.74
    labunits_drop_Converter(&made.ok);
  } else {
    printf("%.*s\n", (int)made.failed.message.size, made.failed.message.data);
    labunits_drop_Problem(&made.failed);
  }

  labunits_drop_Registry(&lab);
}
```

A problem has a `reason`, the `input` that's at fault, a `span` of bytes in it, a `message`, and an
`excerpt` with carets under the spot. Texts are UTF-8. A converter may outlive its registry. Threads
can share both, but nothing else may use a registry during a definition. Leave a call the header's
`labunits_stet_stack` bytes of stack, which is 76 KB.

A lab adds its own units to a registry, as hosts/c/acquire.c does:

| Call | Example | For |
|-|-|-|
| `labunits_Registry_define` | `drop` is `0.05 mL` | a unit made from known ones |
| `labunits_Registry_define_base` | `cell` | a new kind of thing, which converts to nothing else |
| `labunits_Registry_define_scale` | `psig` is `psi` from `14.696 psi` | a scale with an offset |

A name can't take prefixes if all that comes before its first digit is a known unit, as in `m3` or
`m3h`. That's a `bad_name`. Define each form by itself, such as `m3` as `m^3` and `cm3` as `cm^3`.

## Facts

Units that measure different things can be converted through up to four facts, such as a molar mass or
a density. A fact is unit text that begins with a number, such as `180.16 g/mol`, or `1 glucose` with a
lab's unit. Facts hold for that converter alone, and their order doesn't matter.

```c
labunits_Bytes facts[] = {bytes("180.16 g/mol")};
labunits_ConverterOrProblem made = labunits_Registry_converter_with_facts(
    &lab, bytes("mg/dL"), bytes("mmol/L"), (labunits_BytesSlice){facts, 1});
if (made.kind == labunits_ConverterOrProblem_ok) {
  double glucose = labunits_Converter_convert(&made.ok, 90);                // 4.99556
  labunits_FactUse use = labunits_Converter_use_of_fact(&made.ok, 0).value;  // labunits_FactUse_divided
  labunits_drop_Converter(&made.ok);
} else {
  labunits_drop_Problem(&made.failed);
}
```

A gas in `ppm` needs its molar mass, and the molar volume of the air:

    $ out/acquire ppm mg/m^3 --fact '28.01 g/mol' --fact '24.45 L/mol' 50
    multiplied by 28.01 g/mol
    divided by 24.45 L/mol
    57.28016 mg/m^3

Each fact either multiplies or divides, once, and there has to be just one way to do that which leads
from the first unit to the second. With no facts, the answer is that of `labunits_Registry_converter`.

| If | The reason is |
|-|-|
| A fact has no number first | `bad_syntax` |
| A fact is a level, such as `25 °C`. Write `298.15 ΔK` for an absolute temperature, and `Δ°C` only for a change | `ambiguous` |
| There's a fifth fact | `out_of_range` |
| Either unit is a level, such as `°C` or `K`. `Δ°C` is fine | `level_and_difference` |
| Several ways fit | `ambiguous` |
| A way only fits with a fact left out | `fact_not_needed` |
| No way fits, or the units are two kinds of fraction | `different_things` |
| Just one unit is a fraction, and no fact has its base: mass, length for a volume, or amount of substance | `different_things` |

If a fact is at fault, the problem's `input` is one of `labunits_Input_first_fact` to
`labunits_Input_fifth_fact`, which are numbered in a row.

## Inverses

A water purifier reports resistivity, and the chart wants conductivity, which is one over that:

    $ out/acquire 'MΩ·cm' 'µS/cm' --inverse 18.2
    0.05494505 µS/cm

```c
labunits_ConverterOrProblem made =
    labunits_Registry_inverse_converter(&lab, bytes("MΩ·cm"), bytes("µS/cm"));
if (made.kind == labunits_ConverterOrProblem_ok) {
  double conductivity = labunits_Converter_convert(&made.ok, 18.2);  // 0.05494505
  labunits_drop_Converter(&made.ok);
} else {
  labunits_drop_Problem(&made.failed);
}
```

Only this call gives a converter that inverts, and it takes no facts. A reading of zero gives infinity,
an infinite one gives zero, and each keeps its sign. NaN stays NaN.

| If | The reason is |
|-|-|
| The wanted unit doesn't measure one over what the first does, as with `psi` and `mbar` | `different_things` |
| The units are two kinds of fraction, such as `g/kg` and `L/mL` | `different_things` |
| Either unit is a scale with an offset, such as `°C` or `psig` | `level_and_difference` |
| One is a level and the other a difference, as `K` and `1/K` are | `level_and_difference` |
| A double can't hold the factor | `out_of_range` |

For an Arrhenius plot, give your kelvins as `ΔK`, which inverts to `1/K`. To invert a gauge's pressure,
convert `psig` to `psi` first.

## Unit text

| To | Write |
|-|-|
| Multiply | `N*m`, `N·m` or `N m`. Parentheses after a space need a power, so write `kg*(m/s^2)` or `J (kg K)^-1` |
| Divide | `mL/min/kg`, `J/(kg*K)` or `/min` |
| Raise to a whole power | `cm^3`, `s^-1`, `s^(-1)` or `s⁻¹` |
| Use a number | `mg/(100 mL)`, `10^3/uL` or `1.5e-3 m` |
| Say "at ten degrees" | `°C`, `degC` or `K`, by itself |
| Say "by ten degrees" | `Δ°C`, `delta_degC` or `ΔK`. A scale in a compound, such as `°C/min`, is a difference too |
| Count in tenths of a degree | `0.1 Δ°C` for a difference. For a level, define a scale with the step `0.1 °C` and the zero `0 °C` |

Case matters. Text with two readings is refused, such as `J/kg*K`, `mg/100 mL`, `mg·100 mL⁻¹`,
`100 mL⁻¹`, `Hz^1/2`, `10*9/L`, `10E9/L`, `2e10^6`, `1·73`, `10^6·5`, `28.0855(3)`, `0.1 °C`,
`ppm (mg/kg)`, `gal`, `oz`, `cal` and `pH`. A raised dot between two digits only multiplies before a
power of ten, as in `2·10³`.

- **Prefixes:** a f p n µ (or u) m c d da h k M G T
- **Units that take them:** g m s A K mol cd L (or l) M kat Hz rad N Pa bar Torr J cal_th cal_it eV W
  Wh C Ah V Ω (or ohm) S F Wb T H
- **Other units:** °C °F °R (or ℃ ℉ degC degF degR) % ppm ppb sec min h hr d day rev deg ° rpm Å angstrom
  in ft yd mi cc gal_us gal_uk floz_us floz_uk mcg lb oz_av g0 kgf lbf atm psi mmHg inHg cmH2O inH2O
  cP cSt

## What it can't catch

- Fractions by mass, by volume and by amount of substance, such as `g/kg`, `mL/L` and `mmol/mol`, don't
  convert to each other. But every other plain ratio, such as `%`, `ppm`, `mm/m` or a number, converts
  to and from all three. To have the kind checked, define a name for it, such as `ppmv` for `uL/L`.
- A fraction has no kind inside a longer unit or fact, as in `mg/kg/h` or `50 mV/(uL/L)`.
- With no name before it, only a number that's written as just `100` is refused before a unit with a
  negative power. So `250 mL⁻¹` is 250 per mL, and a scale's zero of `100 s⁻¹` is 100 per second. For
  counts per 250 mL, write `(250 mL)⁻¹`.
- A name is only checked against the units that are known when it's defined. So `px2` can take prefixes
  if it's defined before `px`, and then `cpx2` is a hundredth of it.
- Each slash divides, so `mV/g/L` isn't `mV/(g/L)`.
- `1.19(2%)` and `mol %` are products, and `Mg/L` is megagrams per liter.
- Units side by side multiply, so a remark with no parentheses is taken for a factor. `ppm mg/kg` is
  a millionth of `ppm`.
- Nothing checks that a fact is true, or whether a density is the sample's or the solute's.
- A gas's molar mass and molar volume are only right for a fraction by volume or by amount.
- A scale in a compound is a difference in a fact too. So the fact `1 atm/(25 °C)` is accepted, but
  gives a wrong number for a gas at room temperature. Write `1 atm/(298.15 K)`.
- The fact `10 mV/psig` gives a pressure above the gauge's zero.
- `inH2O` and `cmH2O` are the conventional ones, for water at about 4 °C.
- Torque and energy aren't told apart, so `N*m` converts to `J`.

## What's proved

Here a *level* is a unit for being at a point on a scale, such as `°C`, `K` or a lab's `psig`. A
*difference* is one for a change, such as `Δ°C`.

These rules stop short of three jobs, which are only tested:

- Parsing a text into names, numbers and powers. So it isn't proved that a text is read as you meant it,
  or that one with two readings is refused.
- Giving the starter's units and the prefixes their right meanings.
- Arithmetic on doubles. A converter is proved to be made from the right exact numbers, but not to round
  them correctly, or to multiply, add or divide correctly when it converts a reading.

The rules are:

- **Units.** A name by itself means what it was defined as, and a number is just that number. A
  compound is accepted only if all of its names are known. It measures what its parts do together, and
  its size is exactly the product of theirs. It never has an offset, and a level in it makes it a
  difference.
- **A number times a level.** A level that's just multiplied or divided by numbers, as in `0.1 °C` or
  `°C/10`, is refused in a conversion, a fact or a unit's definition. That doesn't cover `1/(25 °C)` or
  `% °C`, which are differences.
- **Fractions.** A compound is a fraction by mass just if its names above the line come to a mass and
  nothing else, and so do those below it. The same goes for volume and for amount of substance. A lab's
  name for a fraction keeps its kind with a prefix, with Δ, with numbers, or under `1/`, and a scale has
  its step's kind. Nothing else has a kind, so `mg/kg/h` does convert to `mL/L/h`.
- **Mismatches.** Without facts or an inverse, two units get no converter if they measure different
  things, as two kinds of fraction do, or if one is a level and the other a difference. The reason says
  which.
- **Temperatures.** No chain of converters leads from being at a temperature to a change in one,
  whatever a lab defines, whatever facts it gives and whatever it inverts. That's only so of
  temperatures: `psig` converts to `psi`, and `psi` to `Δpsi`.
- **Conversions.** Two units that aren't a mismatch get a converter, unless a double can't hold the
  factor or the offset at full precision. With the exact factor and offset, a converted reading stands
  for the same quantity as the reading did.
- **Facts.** A fact is accepted just if it's unit text that begins with a number, and it means what
  that text does. A converter uses each fact once, in the only way that fits, and reports that way. Its
  exact factor is the one for that way, and it has no offset. No fact converts to or from a level, or
  between two kinds of fraction. If just one unit is a fraction, some fact has to involve what it's a
  fraction of: mass, length for a volume, or amount of substance. Texts that can be read are refused
  only for a reason that's true of them, and a fact is only called unneeded if a way fits without it.
  An empty list of facts gives the same answer as `labunits_Registry_converter`.
- **Inverses.** Two units get an inverse just if nothing in the table under Inverses applies, and a
  refusal has that table's reason. With the exact factor, the answer stands for one over the reading's
  quantity, unless that's zero. Only the call for an inverse gives a converter that's marked as
  inverting. That a converter obeys its mark is only tested.
- **Batches.** Each reading is converted once, just as it would be by itself.
- **Definitions.** If its texts are accepted, a definition is refused only when its name is taken, or a
  prefixed form that was asked for is. Otherwise the name gets that unit, base or scale. Its prefixed
  forms exist just if they were asked for (except an ambiguous one, such as `kcal`), and no other name
  is added. A prefix multiplies the whole unit, and a name that looks like a power, as `m3` does, isn't
  accepted with prefixes. Telling which names look like one is only tested. A scale has its step's size,
  and reads 0 at the given zero. No known name changes its meaning, and a refused definition changes
  nothing.
- **Errors.** A text that can't be read is blamed on its own argument, at a spot inside it. If there
  are several, the first is reported. A fifth fact counts as a text that can't be read.
- **Safety.** Every call that reads text comes to an end. No text can make it abort, except at the three
  checks under "What's checked at run time", or by using up the memory or the stack. Deep parentheses
  need no extra stack. That long numbers fit in the header's stack is only tested.

The proofs assume the claims of the libraries that come with Stet, and don't cover the generated C or
a caller's mistakes. For example, a call aborts if `prefixes` isn't one of its two constants.

The C header lists these rules as claims. After a plain `stet build`, which runs no proofs, it calls them
all "not proved". After a release, it still says that of the registry's two `every method` claims. They
are proved, and the header lists them as proved under each `define` call.

## What's only tested

- Parsing, and so that text with two readings is refused. It's compared with a plain grammar on every
  text of up to seven pieces, and each way to write a sign, a number or a power is tried. Known
  units and numbers are also written in other people's notations, or with remarks in parentheses, and
  have to be refused or read right.
- That an error's spot is the troublesome one, by planting mistakes in each argument. The words of
  errors, which names are ambiguous, and which names a lab may choose.
- The starter's names and units, against published factors, and the factor of each prefix.
- Which base and power each kind of fraction stands for, such as length cubed for volume. Fractions
  are written in many ways, and each is converted to each.
- That a new base converts to nothing else, and that a scale with a fitting zero is accepted. A plain
  model of a lab's definitions checks those, with all of their other effects.
- That the order of the facts changes neither whether there's a converter nor any bit of its factor.
  Generated facts are tried in every order, against a plain model.
- The spot of a refusal that involves facts or an inverse, and the two ways or the missing quantity in its message.
- When a single unit is refused as out of range, for its size, its powers or its nesting.
- That the factor and the offset are rounded to the nearest double, and the multiplication and the
  addition that then convert a reading.
- That a converter divides just if it's marked as inverting, that the quotient is right to a double's
  precision, and what becomes of zero, infinity and NaN.
- The C interface, with several threads, ten million readings, and a megabyte of text on a small
  stack.

## What's checked at run time

Three assumptions are checked whenever they're used: cancelling a fraction leaves no remainder, a
fraction in a double's range can be rounded to one, and a prefix's factor is within the limit on
sizes. Generated text has broken none. A broken one would abort the program, as running out of memory
does, unless the call is made inside `labunits_TRY`.
