# Reviews

## 2027-01-06, at 6906a7d

### Bugs, worst first
Each gives a wrong number with no warning. Every reading below is 1.

1. **A prefix on a lab's `m3` makes `cm3` ten liters.** The starter has no `m3` or `cm3`, so a lab that
   types them defines `m3` as `m^3`, and `m2` as `m^2`, each with prefixes. Both are accepted. Then:

   | From | To | The program gives | It should give |
   |-|-|-|-|
   | `cm3` | `mL` | 10000 | 1 |
   | `dm3` | `L` | 100 | 1 |
   | `g/cm3` | `kg/m3` | 0.1 | 1000 |
   | `N/mm2` | `MPa` | 0.001 | 1 |

   A refusal of the definition or of the text would be right too. README.md does promise every prefixed
   form that's asked for, but rule 4 says that text with two readings is refused, and no technician
   means a hundredth of a cubic meter by `cm3`. Before the definition, the library itself answers `cm3`
   with "did you mean cm^3?".

2. **A raised decimal point is taken for a product when it's in a power, or its number has one.**

   | Command | The program gives | With a decimal point, it means |
   |-|-|-|
   | `acquire '10^6·5 cell/mL' cell/mL 1` | 5000000 | 3162278 |
   | `acquire mL cell --fact '10^6·5 cell/mL' 1` | 5000000 | 3162278 |
   | `acquire 'mL·kg^-0·75' mL 1` | 75 | something that isn't a volume |
   | `acquire '2·54² cm²' 'in^2' 1` | 903.9618 | 1 |

   Each should be refused, as `10^6.5`, `10⁶·⁵`, `Hz^-1/2` and `2·54 cm` are. Rule 4 asks for that, and
   NOTES.md says that "a raised dot after a whole number" isn't read as another number. The exception
   that it gives is `2·10³`.

### For the owner to decide
These follow README.md or NOTES.md, but could hurt a user. The reading is 1 unless one is given.

- **Should a fraction keep its kind inside a longer unit?** `mg/kg/h` converts to `mL/L/h`, a lab's
  `ppmv/min` to its `ppmw/min`, and `(mL/min)/(L/min)` to `g/kg`. With the fact `1 kg/L`, `mmol/mol` to
  `mg/L` is refused, but `mmol/mol/min` to `mg/L/min` gives 1000.
- **Should `100 mL⁻¹` be refused?** It's how counts per 100 mL are often labeled, but it's read as
  100 per mL, which is 10,000 times as much. So `mg·100·mL⁻¹` and `mg·(100 mL⁻¹)` each give 10000 `mg/dL`.
- **Should two slashes be refused?** A sensor's `mV/g/L` to `mV/g/mL` gives 0.001. If she meant
  `mV/(g/L)`, the answer is 1000. But `mL/min/kg` needs today's reading.
- **Should the refusal of a temperature as a fact mention kelvins?** For `ppm` to `umol/m^3` with
  `1 atm` and `8.314 J/(mol*K)`, the facts `25 °C` and `298.15 K` are both refused, with the advice
  to write Δ. `25 Δ°C` then gives 487.5, as `1 atm/(25 °C)` does, where 40.88 is right.
- **Should a gauge scale in a fact be refused?** 100 `mV` to `kPa` with `10 mV/psig` gives 68.9, while
  10 `psig` to `kPa` gives 170.3.
- **Should a name for a number count as a number beside a scale?** `0.01 °C` is refused, but `% °C` is
  taken for a difference, and so is `tenth °C` with a lab's `tenth`.
- These known gaps are as described: a rise of 10 typed as `K` gives -263.15 `°C`, `ppm mg/kg` is a
  millionth of `ppm`, `% m/m` converts to `mL/L`, and `N*m` converts to `J`.

### What I tried
All of it went through the C interface of a release build, and found nothing but the above.

- About 200 texts by hand: other people's notations, remarks, look-alike characters, scales' zeros,
  facts and inverses, and the sample's flags in odd orders.
- 554 starter names against factors written out separately, and 100,000 generated compounds, each
  converted and inverted, against exact fractions. Also 15,000 sets of facts in two orders, and 30,000
  factors at rounding ties and the ends of a double's range. Every factor was right to the last bit, and
  the same in a batch.
- 400,000 random texts, some not UTF-8, as units, facts, names, definitions and zeros. None aborted, and
  every spot was inside its text.
- Numbers and texts of up to a megabyte on the header's stack, each in under half a second. Eight
  threads, with their own registries and a shared one, and no growth of the heap. A host that has changed
  the rounding mode, or flushes tiny numbers to zero.
- `stet release` calls the claim on a scale's faulty step "empty". It isn't: in a copy that blames the
  wrong argument, the prover refuses that claim.
