# Reviews

The bugs in the two reviews of 2027-01-06 are fixed, and the owner has settled their questions.
README.md and NOTES.md give the rules that hold today.

## 2027-01-06, at 6906a7d

### Bugs, worst first
Each gives a wrong number with no warning. Every reading below is 1.

1. **A prefix on a lab's `m3` makes `cm3` ten liters.** The starter has no `m3` or `cm3`, so a lab that
   types them defines `m3` as `m^3`, and `m2` as `m^2`, each with prefixes. Both are accepted. Then:

   | From | To | The program gives | It should give |
   |-|-|-|-|
   | `cm3` | `mL` | 10000 | 1 |
   | `dm3` | `L` | 100 | 1 |
   | `g/cm3` | `kg/m3` | 0.1 | 1000 |
   | `N/mm2` | `MPa` | 0.001 | 1 |

   A refusal of the definition or of the text would be right too. README.md does promise every prefixed
   form that's asked for, but rule 4 says that text with two readings is refused, and no technician
   means a hundredth of a cubic meter by `cm3`. Before the definition, the library itself answers `cm3`
   with "did you mean cm^3?".

2. **A raised decimal point is taken for a product when it's in a power, or its number has one.**

   | Command | The program gives | With a decimal point, it means |
   |-|-|-|
   | `acquire '10^6·5 cell/mL' cell/mL 1` | 5000000 | 3162278 |
   | `acquire mL cell --fact '10^6·5 cell/mL' 1` | 5000000 | 3162278 |
   | `acquire 'mL·kg^-0·75' mL 1` | 75 | something that isn't a volume |
   | `acquire '2·54² cm²' 'in^2' 1` | 903.9618 | 1 |

   Each should be refused, as `10^6.5`, `10⁶·⁵`, `Hz^-1/2` and `2·54 cm` are. Rule 4 asks for that, and
   NOTES.md says that "a raised dot after a whole number" isn't read as another number. The exception
   that it gives is `2·10³`.

### For the owner to decide
These follow README.md or NOTES.md, but could hurt a user. The reading is 1 unless one is given.

- **Should a fraction keep its kind inside a longer unit?** `mg/kg/h` converts to `mL/L/h`, a lab's
  `ppmv/min` to its `ppmw/min`, and `(mL/min)/(L/min)` to `g/kg`. With the fact `1 kg/L`, `mmol/mol` to
  `mg/L` is refused, but `mmol/mol/min` to `mg/L/min` gives 1000.
- **Should `100 mL⁻¹` be refused?** It's how counts per 100 mL are often labeled, but it's read as
  100 per mL, which is 10,000 times as much. So `mg·100·mL⁻¹` and `mg·(100 mL⁻¹)` each give 10000 `mg/dL`.
- **Should two slashes be refused?** A sensor's `mV/g/L` to `mV/g/mL` gives 0.001. If she meant
  `mV/(g/L)`, the answer is 1000. But `mL/min/kg` needs today's reading.
- **Should the refusal of a temperature as a fact mention kelvins?** For `ppm` to `umol/m^3` with
  `1 atm` and `8.314 J/(mol*K)`, the facts `25 °C` and `298.15 K` are both refused, with the advice
  to write Δ. `25 Δ°C` then gives 487.5, as `1 atm/(25 °C)` does, where 40.88 is right.
- **Should a gauge scale in a fact be refused?** 100 `mV` to `kPa` with `10 mV/psig` gives 68.9, while
  10 `psig` to `kPa` gives 170.3.
- **Should a name for a number count as a number beside a scale?** `0.01 °C` is refused, but `% °C` is
  taken for a difference, and so is `tenth °C` with a lab's `tenth`.
- These known gaps are as described: a rise of 10 typed as `K` gives -263.15 `°C`, `ppm mg/kg` is a
  millionth of `ppm`, `% m/m` converts to `mL/L`, and `N*m` converts to `J`.

### What I tried
All of it went through the C interface of a release build, and found nothing but the above.

- About 200 texts by hand: other people's notations, remarks, look-alike characters, scales' zeros,
  facts and inverses, and the sample's flags in odd orders.
- 554 starter names against factors written out separately, and 100,000 generated compounds, each
  converted and inverted, against exact fractions. Also 15,000 sets of facts in two orders, and 30,000
  factors at rounding ties and the ends of a double's range. Every factor was right to the last bit, and
  the same in a batch.
- 400,000 random texts, some not UTF-8, as units, facts, names, definitions and zeros. None aborted, and
  every spot was inside its text.
- Numbers and texts of up to a megabyte on the header's stack, each in under half a second. Eight
  threads, with their own registries and a shared one, and no growth of the heap. A host that has changed
  the rounding mode, or flushes tiny numbers to zero.
- `stet release` calls the claim on a scale's faulty step "empty". It isn't: in a copy that blames the
  wrong argument, the prover refuses that claim.

## 2027-01-06, second review, at 0e2735d

The code is as it was for the review above, so its two bugs stand. Its second also covers an exponent
after `e`: `1e6·5 cell/mL` gives 5000000.

### One more bug
It gives a wrong number with no warning. It's smaller than those above, since the number is so far off
that someone is likely to notice.

1. **In `2e10^6`, the power is applied to all of `2e10`.** It's a familiar slip for 2×10⁶, in which the
   `e` stands for "times".

   | Command | The program gives | She means |
   |-|-|-|
   | `acquire '2e10^6 cell/mL' cell/mL 1` | 6.4e+61 | 2000000 |
   | `acquire '1E10⁶ cell/mL' cell/mL 1` | 1e+60 | 1000000 |
   | `acquire '1e10^-3 L' mL 1` | 1e-27 | 1 |
   | `acquire mol 1 --fact '6.022e10^23/mol' 1` | 8.590873e+247 | 6.022e+23 |

   Each should be refused by rule 4, as `10E9` is. Even with no slip, `2e3^2` has two readings and is
   taken for 4000000, while the same number written as `2×10^3^2` is refused as a power of a power.

### For the owner to decide
These follow README.md or NOTES.md, but could hurt or mislead a user. The reading is 1 unless one is given.

- **Should a sensor's sensitivity work with a fraction?** `nA` to `uL/L` with the fact `50 nA/(uL/L)` is
  refused, since "no fact has length". The same in `mV` works, but only because a volt has a length in
  it. It has a mass too, so 100 `mV` to `mg/kg` with `50 mV/(uL/L)` gives 2, though the fact is by volume.
- **Should the facts for a gas be accepted with a fraction by mass?** `mg/kg` to `mg/m^3` with
  `146.06 g/mol` and `24.45 L/mol` gives 5.97, which is the answer for `uL/L`. By mass in air, it's 1.18.
  README.md warns about whose density a fact is, but not about whose molar mass.
- **Should any parentheses straight after a number be refused?** The facts `1.19(2) g/mL` and
  `1.19(2e-2) g/mL` are refused as uncertainties, but `1.19(2%) g/mL` and `1.19(2×10⁻²) g/mL` are
  0.0238 g/mL. In a scale's zero a space doesn't help, so `14.7 (1 atm)` is 216 psi. Parentheses also get
  a number past the rule on `mg·100 mL⁻¹`, so `pg·(10⁶) cell⁻¹` gives 1e12 `pg/Mcell`.
- **Should the few names that are nearly always slips be refused, as `pH` is?** A spreadsheet that
  capitalizes a first letter makes `Mg/L`, `Ml/min` and `Mmol/L` a billion times too large. `Grad`, which
  is German for a degree, is a gigaradian, and gives 5.7e10 `deg`.
- **Should `inH2O` and `cmH2O` say which water they mean?** They're the conventional ones, for about
  4 °C, and README.md doesn't say so. Many gauges use 20 °C, which is 0.18% less. `cal` is refused for a
  difference of 0.07%.
- **Should three refusals give a better reason?**
  - `nm` to `Hz` with `299792458 m/s`, and `nm` to `eV` with `1239.84 eV*nm`, "still differ by a factor
    of area". What's missing is an inverse, which a refusal without facts would mention.
  - The fact `-2 mV/K` "has to begin with a number". Nothing says that it can't be negative.
  - A scale's zero of `1.013×10^5 Pa` or `10^5 Pa` gets "a unit should come here". Both are good unit
    text, and nothing says that a zero has to be written as `1.013e5 Pa`.

### What I tried
All of it went through the C interface of a release build, and found nothing but the above.

- About 230 texts and definitions by hand, mostly scales' zeros, prefixes on a lab's names, sensors'
  facts, and numbers with parentheses or powers.
- 30,000 readings between a lab's scales that are defined on each other, and prefixed second names for
  them, against exact fractions. Each was within rounding of the larger of its product and its offset.
- The words of the explanations, on 17,000 requests with and without facts, against a separate model.
  The spot and the carets in 20,000 texts with wide and many-byte characters.
- Batches of every size up to 300, and texts cut at every byte, beside unreadable pages. Null and empty
  arguments, a zero byte, and buffers that are overwritten after the call.
- Handles that outlive their thread, 20,000 times over, and a registry that's moved or has 20,000 bases.
  Calls from a signal handler, a coroutine and a forked child with floating-point traps on. Running out of
  memory inside `labunits_TRY`, at 1,500 limits. The same host under the address sanitizer.
- README.md's three C examples as C99 and C++, with `-ffast-math`, linked statically, and in a shared library.
