test "a fraction is kept in lowest terms" {
  expect "{Fraction(6, 16)} {Fraction(0, 7)} {Fraction(10, 5)}" == "3/8 0 2"
  expect Fraction(2, 6) == Fraction(5, 15) and Fraction(1, 3) != Fraction(1, 4)
  expect "{Fraction(2, i128.max_value() - 1)}" == "1/85070591730234615865843651857942052863"
}

test "a fraction converts to the nearest float" (numerator: u32, denominator: u32) {
  if denominator == 0 { return }
  expect Fraction(numerator, denominator).to_float() == F64(numerator) / F64(denominator)
}
