pub data OutOfBits {}

// A source of bits that returns the given words in order, and then fails.
pub data Script { words: List<u64>, used: Size = 0 }

pub fn Script.next(edit self) -> u64 {
  word = @words.get(@used) else fail OutOfBits {}
  @used += 1
  word
}

// Returns `count` fractions, each as a top and a bottom of 62 bits. They add up to a whole number
// plus `offset` over the product of the bottoms.
pub fn nearly_whole(count: Size, offset: Int) -> List<(Int, Int)> {
  var bottoms = List<Int>(), candidate = 1 << 61
  while bottoms.size < count {
    candidate += 1
    if bottoms.all(bottom => bottom.gcd(candidate) == 1) { bottoms.push(candidate) }
  }

  bottoms.map(bottom => {
    var others: i128 = 1
    for other in bottoms.filter(other => other != bottom) { others = others * other % bottom }
    (Int((inverse(others, bottom) * offset).floor_mod(bottom)), bottom)
  })
}

// Euclid's algorithm finds the number whose product with this one leaves a remainder of 1.
fn inverse(number: i128, modulus: i128) -> i128 {
  var low = (number, i128(1)), high = (modulus, i128(0))
  while low.0 > 1 {
    times = high.0 / low.0
    high = replace(edit low, (high.0 - times * low.0, high.1 - times * low.1))
  }

  low.1
}
