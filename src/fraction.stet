// Fractions as they're taught at school, with no limit on their size and no cancelling. Claims use
// them to say what a Ratio should be, and no code does.

import big

pub spec data Fraction { top: Int, bottom: Int }

pub spec fn whole(n: Int) -> Fraction { Fraction { top: n, bottom: 1 } }

pub spec fn Fraction.equals(self, other: Fraction) -> Bool {
  @bottom != 0 and other.bottom != 0 and @top * other.bottom == other.top * @bottom
}

pub spec fn Fraction.negated(self) -> Fraction { Fraction { top: -@top, bottom: @bottom } }

pub spec fn Fraction.inverse(self) -> Fraction { Fraction { top: @bottom, bottom: @top } }

pub spec fn Fraction.plus(self, other: Fraction) -> Fraction {
  Fraction { top: @top * other.bottom + other.top * @bottom, bottom: @bottom * other.bottom }
}

pub spec fn Fraction.times(self, other: Fraction) -> Fraction {
  Fraction { top: @top * other.top, bottom: @bottom * other.bottom }
}

pub spec fn Fraction.power(self, exponent: Int) -> Fraction {
  base = if exponent < 0 { @inverse() } else { self }
  Fraction {
    top: big.power(base.top, exponent.abs()),
    bottom: big.power(base.bottom, exponent.abs()),
  }
}

// Whether it's zero, or between the smallest double that has full precision and the largest. That
// one is 53 ones followed by 971 zeros, in binary.
pub spec fn Fraction.fits_double(self) -> Bool {
  largest = ((1 << 53) - 1) * big.power(2, 971)
  @top == 0
    or (@bottom.abs() <= @top.abs() * big.power(2, 1022) and @top.abs() <= @bottom.abs() * largest)
}

// The rest of this file is the laws that proofs about fractions cite.

pub proof fn equal_powers(a: Fraction, b: Fraction, n: Int) {
  require a.equals(b), n >= 0
  decreases n

  claim a.power(n).equals(b.power(n))

  if n > 0 {
    equal_powers(a, b, n - 1)
    equal_products(a, b, a.power(n - 1), b.power(n - 1))
  }
}

pub proof fn equal_products(a: Fraction, b: Fraction, c: Fraction, d: Fraction) {
  require a.equals(b), c.equals(d)

  claim a.times(c).equals(b.times(d))
}

pub proof fn equal_sums(a: Fraction, b: Fraction, c: Fraction, d: Fraction) {
  require a.equals(b), c.equals(d)

  claim a.plus(c).equals(b.plus(d))
}

pub proof fn equal_in_turn(a: Fraction, b: Fraction, c: Fraction) {
  require a.equals(b), b.equals(c)

  claim a.equals(c)
}

pub proof fn distributes(a: Fraction, b: Fraction, c: Fraction, d: Fraction) {
  require a.bottom != 0, b.bottom != 0, c.bottom != 0, d.bottom != 0

  claim a.times(b).plus(c).times(d).equals(a.times(b.times(d)).plus(c.times(d)))

  cancels(a.times(b).plus(c).times(d), a.times(b.times(d)).plus(c.times(d)), d.bottom)
}

pub proof fn adds_back(a: Fraction, b: Fraction, c: Fraction) {
  require a.bottom != 0, b.bottom != 0, c.bottom != 0

  claim a.plus(b.plus(c.negated())).plus(c).equals(a.plus(b))
}

pub proof fn cancels(short: Fraction, long: Fraction, common: Int) {
  require short.bottom != 0, common != 0
  require long.top == short.top * common, long.bottom == short.bottom * common

  claim short.equals(long) and long.equals(short)
}
