import ./fraction { Fraction }

pub data OutOfBits {}

// A source of bits that returns the given words in order, and then fails.
pub data Script { words: List<u64>, used: Size = 0 }

pub fn Script.next(edit self) -> u64 {
  word = @words.get(@used) else fail OutOfBits {}
  @used += 1
  word
}

// Returns `count` fractions, each as a top and a bottom of 62 bits. They add up to a whole number
// plus `offset` over the product of the bottoms.
pub fn nearly_whole(count: Size, offset: Int) -> List<(Int, Int)> {
  var bottoms = List<Int>(), candidate = 1 << 61
  while bottoms.size < count {
    candidate += 1
    if bottoms.all(bottom => bottom.gcd(candidate) == 1) { bottoms.push(candidate) }
  }

  bottoms.map(bottom => {
    var others: i128 = 1
    for other in bottoms.filter(other => other != bottom) { others = others * other % bottom }
    (Int((inverse(others, bottom) * offset).floor_mod(bottom)), bottom)
  })
}

// Euclid's algorithm finds the number whose product with this one leaves a remainder of 1.
fn inverse(number: i128, modulus: i128) -> i128 {
  var low = (number, i128(1)), high = (modulus, i128(0))
  while low.0 > 1 {
    times = high.0 / low.0
    high = replace(edit low, (high.0 - times * low.0, high.1 - times * low.1))
  }

  low.1
}

// Leads a job through every way that its random choices can fall, one way on each run.
pub data Ways { choices: List<Bool> = [], used: Size = 0, chance: Fraction = Fraction(1, 1) }

// Stands in for a choice that's true with a chance of `tickets` in `out_of`.
pub fn Ways.happens(edit self, tickets: i128, out_of: i128) -> Bool {
  expect 0 <= tickets < out_of
  if tickets == 0 { return false }
  if @used == @choices.size { @choices.push(false) }
  choice = @choices[@used]
  @used += 1
  @chance = Fraction(
    (@chance.numerator.to_integer().to_i128() else panic("the chance is too fine"))
      * if choice { tickets } else { out_of - tickets },
    (@chance.denominator.to_integer().to_i128() else panic("the chance is too fine")) * out_of,
  )

  choice
}

// Returns each answer that a job can give, with its exact chance.
pub fn odds_of(job: fn(edit Ways) -> List<Int>) -> Map<List<Int>, Fraction> {
  var odds = Map<List<Int>, Fraction>(), ways = Ways {}
  loop {
    answer = job(edit ways)
    odds[answer] = ways.chance.plus(odds.get(answer) else Fraction(0, 1))
    last = ways.choices.find_last_where(choice => not choice) else return odds
    ways = Ways { choices: ways.choices[..last] + [true] }
  }
}

// Returns the exact mean of a count that's taken from each answer.
pub fn mean_of(odds: Map<List<Int>, Fraction>, count: fn([Int]) -> Size) -> Fraction {
  var mean = Fraction(0, 1)
  for answer, chance in odds { mean = mean.plus(chance.times(count(answer))) }
  mean
}

// The count differs from the mean by less than 1.
pub fn is_rounded(count: Int, mean: Fraction) -> Bool {
  off = mean.denominator.to_integer().mul_int(count).sub(mean.numerator.to_integer())
  off.magnitude.compare(mean.denominator) < 0
}
