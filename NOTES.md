# Notes

## Open questions
- **"Accepted only as a difference."** Does `°C/min` have to be spelled `Δ°C/min`? Here it doesn't:
  inside a compound unit, `°C` always means a difference, since that's its only meaning there.
- **Is a bare `K` a temperature or a change in one?** People use it for both. Here it's always a
  temperature, and a change is `ΔK`. Otherwise `°C` to `K` to `Δ°C` would turn one into the other.

## Rules that must always hold
1. **Different things never convert.** If two units measure different things, I get an explanation
   and no converter. If they measure the same thing, I'm not told that they don't.
2. **Warming by ten degrees is never being at ten degrees.** A level on a scale never converts to
   or from a difference, and a scale's offset never gets into a compound unit.
3. **My readings come out right.** Each one in a batch is converted once, with only a double's
   rounding.
4. **Nothing is guessed.** Text that's unknown, or could be read in two ways, is refused, and the
   error points at the spot.
5. **My own units never change the others.** A name that worked before a definition means the same
   after it, and a definition that's refused changes nothing.
6. **Nothing that I type takes the acquisition program down.**
