// Exact probabilities and expected counts.

import big { Nat }

// A fraction in lowest terms, so that `==` compares values. It's never negative.
pub type Fraction { pub readonly numerator: Nat, pub readonly denominator: Nat }

pub Fraction is Equal

// Prints as "3/8", or as "2" if it's whole.
pub Fraction is Shown {
  fn text(self) -> Text {
    if @denominator == Nat.from_u64(1) { "{@numerator}" } else { "{@numerator}/{@denominator}" }
  }
}

pub fn Fraction.new(numerator: i128, denominator: i128) -> Fraction {
  require numerator >= 0, denominator >= 1

  top = big.Integer.from_i128(numerator).magnitude
  bottom = big.Integer.from_i128(denominator).magnitude
  common = top.gcd(bottom)
  Fraction { numerator: divided(top, common), denominator: divided(bottom, common) }
}

// Returns the nearest float.
pub fn Fraction.to_float(self) -> F64 {
  @numerator.to_integer().divide_to_float(@denominator.to_integer())
    else panic("a fraction is too large for a float")
}

fn divided(number: Nat, factor: Nat) -> Nat {
  division = number.div_rem(factor) else panic("a denominator's factor is never 0")
  division.quotient
}
