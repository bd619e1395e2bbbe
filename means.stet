// Finds the whole numbers on either side of an expected count, exactly.

import big { Nat }
import ./fraction { Fraction, adds_over_whole, expands }
import ./tickets { Count }

// Some members, each of whom is counted with a chance of `tickets` in `out_of`. A count's mean is
// the sum of its terms.
pub data Term { members: Size, tickets: Count, out_of: Count } where out_of >= 1

// Means are counted out of some `whole` that all of the terms' bottoms divide.
pub spec fn Term.divides(self, whole: Int) -> Bool {
  whole >= 1 and whole / @out_of * @out_of == whole
}

pub spec fn Term.part_of(self, whole: Int) -> Int { @members * @tickets * (whole / @out_of) }

pub spec fn all_divide(terms: [Term], whole: Int) -> Bool {
  whole >= 1 and every term in terms { term.divides(whole) }
}

pub spec fn total(terms: [Term], whole: Int) -> Int { terms.sum(term => term.part_of(whole)) }

spec fn product(terms: [Term]) -> Int {
  claim result >= 1

  last = terms.last() else return 1
  product(terms[..terms.size - 1]) * last.out_of
}

spec fn Term.scaled(self, scale: Int) -> Int { @members * @tickets * scale }

// Returns the term's mean in steps of 2^-bits, rounded down, and the part of a step that's left
// over, out of `out_of`.
pub fn Term.in_steps(self, bits: Size) -> (Nat, Count) {
  claim result.0.value() == @scaled(big.power(2, bits)) / @out_of
  claim result.1 == @scaled(big.power(2, bits)) % @out_of

  top = natural(@tickets).mul(natural(@members)).shl(bits)
  division = top.div_rem(natural(@out_of)) else panic("a term is never out of 0")
  left_over = division.remainder.to_integer().to_i128() else panic("a remainder is below `out_of`")
  (division.quotient, left_over)
}

// The count is top / bottom, rounded down or up. So it's exactly that, if that's whole.
pub spec fn rounds(count: Int, top: Int, bottom: Int) -> Bool {
  top - bottom < count * bottom < top + bottom
}

// The count is the sum of the terms, rounded down or up.
pub spec fn rounds_sum(count: Int, terms: [Term]) -> Bool {
  opaque

  rounds(count, total(terms, product(terms)), product(terms))
}

// A mean is `floor` itself if it has no `clearance`. Otherwise it's between `floor` and the next
// whole number, and at least 2^-clearance from both.
pub data Place { floor: Size, clearance: Size? }

// The count is the mean, rounded down or up.
pub fn Place.admits(self, count: Int) -> Bool {
  count == @floor or (count == @floor + 1 and @clearance is not none)
}

spec fn Place.holds(self, top: Int, bottom: Int) -> Bool {
  if @clearance is none {
    top == @floor * bottom
  } else {
    @floor * bottom < top < (@floor + 1) * bottom
  }
}

pub spec fn Place.is_of(self, terms: [Term]) -> Bool {
  opaque

  @holds(total(terms, product(terms)), product(terms))
}

// One term is never within 2^-126 of a whole number unless it's whole. With twice that precision,
// it takes weights that were chosen for the purpose to bring a sum too near one to tell.
const estimate_bits = 256

// Adding up unrelated fractions exactly is slow, so that's only done if a close estimate leaves the
// answer in doubt.
pub fn locate(terms: [Term]) -> Place {
  claim result.is_of(terms)

  spec whole = product(terms)
  proof product_is_common(terms)
  spec scale = big.power(2, estimate_bits)
  var low = Nat.zero(), inexact = 0
  for at, term in terms {
    invariant low.value() == steps_in(terms[..at], scale)
      and inexact == inexact_in(terms[..at], scale)

    (steps, left_over) = term.in_steps(estimate_bits)
    low = low.add(steps)
    if left_over > 0 { inexact += 1 }
  }

  if place_of(low, inexact, natural(1).shl(estimate_bits)) is some(place) {
    proof estimate_is_close(terms, scale, whole)
    proof between_is_held(place, low.value(), inexact, scale, total(terms, whole), whole)
    return place
  }

  exact = exact_sum(terms)
  place =
    place_of(exact.numerator, 0, exact.denominator) else panic("an exact mean leaves no doubt")
  proof between_is_held(
    place,
    exact.numerator.value(),
    0,
    exact.denominator.value(),
    total(terms, whole),
    whole,
  )
  place
}

// Means with the same denominator are put side by side, so that they cancel early if they can.
fn exact_sum(terms: [Term]) -> Fraction {
  spec whole = product(terms)

  claim result.equals(total(terms, whole), whole)

  proof product_is_common(terms)
  sorted = terms.sorted_by(term => term.exact().denominator.limbs)
  sum = sum_of(sorted)
  proof adds_up_over(sum, sorted, whole)
  sum
}

// A sum can grow with every term, so adding them one by one would go over a long number once for
// each. Adding up each half by itself keeps nearly all the numbers short.
pub fn sum_of(terms: [Term]) -> Fraction {
  claim adds_up(result, terms)
  claim terminates

  spec whole = product(terms)
  proof product_is_common(terms)
  if terms.is_empty() { return Fraction(0, 1) }
  if terms is [term] {
    mean = term.exact()
    proof expands(mean, term.members * term.tickets, term.out_of, term.part_of(whole), whole)
    return mean
  }

  (front, back) = (terms[..terms.size / 2], terms[terms.size / 2..])

  // allow(deep-input): Each call halves the terms.
  (first, second) = (sum_of(front), sum_of(back))
  sum = first.plus(second)
  proof adds_up_over(first, front, whole)
  proof adds_up_over(second, back, whole)
  proof adds_over_whole(first, second, sum, total(front, whole), total(back, whole), whole)
  sum
}

pub spec fn adds_up(sum: Fraction, terms: [Term]) -> Bool {
  sum.equals(total(terms, product(terms)), product(terms))
}

fn Term.exact(self) -> Fraction {
  claim result.equals(@members * @tickets, @out_of)

  Fraction(@tickets, @out_of).times(@members)
}

// Returns a place that's true of every number from low / bottom to (low + width) / bottom, or none
// if there isn't one.
fn place_of(low: Nat, width: Size, bottom: Nat) -> Place? {
  claim if result is some(place) {
    place.holds(low.value(), bottom.value()) and place.holds(low.value() + width, bottom.value())
  }

  division = low.div_rem(bottom) else panic("a mean is never out of 0")
  floor = division.quotient.to_integer().to_int() else panic("a mean is a number of members")
  below = division.remainder
  if below.is_zero() and width == 0 { return Place { floor, clearance: none } }

  above = try bottom.checked_sub(below.add(natural(width)))
  if below.is_zero() or above.is_zero() { return none }
  gap_bits = min(below.bit_length(), above.bit_length())
  Place { floor, clearance: bottom.bit_length() - gap_bits + 1 }
}

fn natural(count: Count) -> Nat { big.Integer.from_i128(count).magnitude }

spec fn steps_in(terms: [Term], scale: Int) -> Int {
  terms.sum(term => term.scaled(scale) / term.out_of)
}

spec fn inexact_in(terms: [Term], scale: Int) -> Int {
  terms.count(term => term.scaled(scale) % term.out_of > 0)
}

// Rounding down loses less than a step for each term that isn't a whole number of steps.
proof fn estimate_is_close(terms: [Term], scale: Int, whole: Int) {
  require all_divide(terms, whole), scale >= 1

  spec low = steps_in(terms, scale)

  claim low * whole <= total(terms, whole) * scale <= (low + inexact_in(terms, scale)) * whole

  if terms.last() is some(last) {
    estimate_is_close(terms[..terms.size - 1], scale, whole)
    term_is_close(last, scale, whole)
  }
}

proof fn term_is_close(term: Term, scale: Int, whole: Int) {
  require term.divides(whole), scale >= 1

  spec steps = term.scaled(scale) / term.out_of
  spec lost = if term.scaled(scale) % term.out_of > 0 { 1 } else { 0 }

  claim steps * whole <= term.part_of(whole) * scale <= (steps + lost) * whole
}

// A place that holds both ends of a range holds everything in it.
proof fn between_is_held(place: Place, low: Int, width: Int, bottom: Int, top: Int, whole: Int) {
  require bottom >= 1, whole >= 1, place.holds(low, bottom), place.holds(low + width, bottom)
  require low * whole <= top * bottom <= (low + width) * whole

  claim place.holds(top, whole)
}

proof fn product_is_common(terms: [Term]) { claim all_divide(terms, product(terms)) }

pub proof fn admitted_is_rounded(place: Place, count: Int, terms: [Term]) {
  require count == place.floor or (count == place.floor + 1 and place.clearance is not none)

  claim if place.is_of(terms) { rounds_sum(count, terms) }
}

// It doesn't matter which common multiple a mean is counted out of.
pub proof fn rounds_over(count: Int, terms: [Term], whole: Int) {
  require rounds_sum(count, terms), all_divide(terms, whole)

  claim rounds(count, total(terms, whole), whole)

  product_is_common(terms)
  totals_agree(terms, whole, product(terms))
}

pub proof fn adds_up_over(sum: Fraction, terms: [Term], whole: Int) {
  require adds_up(sum, terms), all_divide(terms, whole)

  claim sum.equals(total(terms, whole), whole)

  product_is_common(terms)
  totals_agree(terms, whole, product(terms))
}

proof fn totals_agree(terms: [Term], one: Int, other: Int) {
  require all_divide(terms, one), all_divide(terms, other)

  claim total(terms, one) * other == total(terms, other) * one

  if terms.last() is some(last) {
    totals_agree(terms[..terms.size - 1], one, other)
    prove last.part_of(one) * other == last.part_of(other) * one
  }
}
