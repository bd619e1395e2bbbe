// Exact probabilities and expected counts.

import big { Nat }

// A fraction in lowest terms, so that `==` compares values. It's never negative.
pub type Fraction { pub readonly numerator: Nat, pub readonly denominator: Nat }
  claim @denominator.value() > 0

pub Fraction is Equal

// Prints as "3/8", or as "2" if it's whole.
pub Fraction is Shown {
  fn text(self) -> Text {
    if @denominator == Nat.from_u64(1) { "{@numerator}" } else { "{@numerator}/{@denominator}" }
  }
}

pub fn Fraction.new(numerator: i128, denominator: i128) -> Fraction {
  require numerator >= 0, denominator >= 1

  claim result.equals(numerator, denominator)

  top = big.Integer.from_i128(numerator).magnitude
  bottom = big.Integer.from_i128(denominator).magnitude
  common = top.gcd(bottom)
  Fraction { numerator: divided(top, common), denominator: divided(bottom, common) }
}

// Any factor that cancels has to divide both denominators. Looking only there keeps it cheap to add
// a small fraction to a very long one (Knuth, volume 2, section 4.5.1).
pub fn Fraction.plus(self, other: Fraction) -> Fraction {
  claim result.is_sum_of(self, other)

  common = @denominator.gcd(other.denominator)
  own_part = divided(@denominator, common)
  sum = @numerator.mul(divided(other.denominator, common)).add(other.numerator.mul(own_part))
  canceled = sum.gcd(common)
  Fraction {
    numerator: divided(sum, canceled),
    denominator: own_part.mul(divided(other.denominator, canceled)),
  }
}

pub fn Fraction.times(self, count: Size) -> Fraction {
  claim result.equals(@top() * count, @bottom())

  factor = Nat.from_u64(u64(count))
  common = factor.gcd(@denominator)
  Fraction {
    numerator: @numerator.mul(divided(factor, common)),
    denominator: divided(@denominator, common),
  }
}

// Returns the nearest float, which is infinite if the fraction is too large for any other.
pub fn Fraction.to_float(self) -> F64 {
  @numerator.to_integer().divide_to_float(@denominator.to_integer()) else F64.infinity()
}

// The fraction has the value top / bottom, which needn't be in lowest terms.
pub spec fn Fraction.equals(self, top: Int, bottom: Int) -> Bool {
  bottom > 0 and @top() * bottom == top * @bottom()
}

pub spec fn Fraction.is_sum_of(self, a: Fraction, b: Fraction) -> Bool {
  @equals(a.top() * b.bottom() + b.top() * a.bottom(), a.bottom() * b.bottom())
}

spec fn Fraction.top(self) -> Int { @numerator.value() }
spec fn Fraction.bottom(self) -> Int { @denominator.value() }

// The library's gcd isn't proved, so this keeps a bug in it from ever changing a fraction's value.
fn divided(number: Nat, factor: Nat) -> Nat {
  claim factor.value() > 0 and result.value() * factor.value() == number.value()

  division = number.div_rem(factor) else panic("a denominator's factor is never 0")
  if not division.remainder.is_zero() { panic("a common factor leaves no remainder") }
  division.quotient
}

// A fraction can be written over any multiple of its bottom.
pub proof fn expands(fraction: Fraction, top: Int, bottom: Int, part: Int, whole: Int) {
  require fraction.equals(top, bottom), whole > 0
  require whole / bottom * bottom == whole, part == top * (whole / bottom)

  claim fraction.equals(part, whole)
}

// Two fractions of the same whole add up as their tops do.
pub proof fn adds_over_whole(
  first: Fraction,
  second: Fraction,
  sum: Fraction,
  a: Int,
  b: Int,
  whole: Int,
) {
  require first.equals(a, whole), second.equals(b, whole), sum.is_sum_of(first, second)

  claim sum.equals(a + b, whole)

  spec both = first.bottom() * second.bottom()
  spec crossed = first.top() * second.bottom() + second.top() * first.bottom()
  multiply_both_sides(sum.top() * both, crossed * sum.bottom(), whole)
  multiply_both_sides(crossed * whole, (a + b) * both, sum.bottom())
}
