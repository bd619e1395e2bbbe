// Finds the whole numbers on either side of an expected count, exactly.

import big { Nat }
import ./fraction { Fraction }
import ./tickets { Count }

// Some members, each of whom is counted with a chance of `tickets` in `out_of`. A count's mean is
// the sum of its terms.
pub data Term { members: Size, tickets: Count, out_of: Count } where out_of >= 1

// Returns the term's mean in steps of 2^-bits, rounded down, and the part of a step that's left
// over, out of `out_of`.
pub fn Term.in_steps(self, bits: Size) -> (Nat, Count) {
  top = natural(@tickets).mul(natural(@members)).shl(bits)
  division = top.div_rem(natural(@out_of)) else panic("a term is never out of 0")
  left_over = division.remainder.to_integer().to_i128() else panic("a remainder is below `out_of`")
  (division.quotient, left_over)
}

// The count is top / bottom, rounded down or up. So it's exactly that, if that's whole.
pub spec fn rounds(count: Int, top: Int, bottom: Int) -> Bool {
  top - bottom < count * bottom < top + bottom
}

// A mean is `floor` itself if it has no `clearance`. Otherwise it's between `floor` and the next
// whole number, and at least 2^-clearance from both.
pub data Place { floor: Size, clearance: Size? }

// The count is the mean, rounded down or up.
pub fn Place.admits(self, count: Int) -> Bool {
  count == @floor or (count == @floor + 1 and @clearance is not none)
}

// One term is never within 2^-126 of a whole number unless it's whole. With twice that precision,
// it takes weights that were chosen for the purpose to bring a sum too near one to tell.
const estimate_bits = 256

// Adding up unrelated fractions exactly takes quadratic time, so that's only done if a close
// estimate leaves the answer in doubt.
pub fn locate(terms: [Term]) -> Place {
  var low = Nat.zero(), inexact = 0
  for term in terms {
    (steps, left_over) = term.in_steps(estimate_bits)
    low = low.add(steps)
    if left_over > 0 { inexact += 1 }
  }

  if place_of(low, inexact, natural(1).shl(estimate_bits)) is some(place) { return place }

  exact = exact_sum(terms)
  place_of(exact.numerator, 0, exact.denominator) else panic("an exact mean leaves no doubt")
}

// Terms out of the same number are added one after another, so that they cancel early if they can.
fn exact_sum(terms: [Term]) -> Fraction {
  var sum = Fraction(0, 1)
  for term in terms.sorted_by(term => term.out_of) {
    sum = sum.plus(Fraction(term.tickets, term.out_of).times(term.members))
  }

  sum
}

// Returns a place that's true of every number from low / bottom to (low + width) / bottom, or none
// if there isn't one.
fn place_of(low: Nat, width: Size, bottom: Nat) -> Place? {
  division = low.div_rem(bottom) else panic("a mean is never out of 0")
  floor = division.quotient.to_integer().to_int() else panic("a mean is a number of members")
  below = division.remainder
  if below.is_zero() and width == 0 { return Place { floor, clearance: none } }

  above = try bottom.checked_sub(below.add(natural(width)))
  if below.is_zero() or above.is_zero() { return none }
  gap_bits = min(below.bit_length(), above.bit_length())
  Place { floor, clearance: bottom.bit_length() - gap_bits + 1 }
}

fn natural(count: Count) -> Nat { big.Integer.from_i128(count).magnitude }
