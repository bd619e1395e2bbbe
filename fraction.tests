test "a fraction is kept in lowest terms" {
  expect "{Fraction(6, 16)} {Fraction(0, 7)} {Fraction(10, 5)}" == "3/8 0 2"
  expect Fraction(2, 6) == Fraction(5, 15) and Fraction(1, 3) != Fraction(1, 4)
  expect "{Fraction(2, i128.max_value() - 1)}" == "1/85070591730234615865843651857942052863"
}

test "a fraction converts to the nearest float" (numerator: u32, denominator: u32) {
  if denominator == 0 { return }
  expect Fraction(numerator, denominator).to_float() == F64(numerator) / F64(denominator)
}

type Positive = Int where 1 <= it <= 1000

test "sums and multiples are in lowest terms too" (a: u16, b: Positive, c: u16, d: Positive) {
  expect Fraction(a, b).plus(Fraction(c, d)) == Fraction(a * d + c * b, b * d)
  expect Fraction(a, b).times(c) == Fraction(Int(a) * c, b)
}

test "a sum can outgrow any machine integer" {
  var sum = Fraction(0, 1)
  for n in 1..=100 { sum = sum.plus(Fraction(1, n)) }
  expect "{sum}"
    == "14466636279520351160221518043104131447711/2788815009188499086581352357412492142272"
}
