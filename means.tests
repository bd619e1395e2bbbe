import ./helpers { nearly_whole }
import ./tickets { max_count }

type Few = Int where 0 <= it <= 6
type Bottom = Int where 1 <= it <= 6

test "a mean is placed as plain arithmetic places it" (parts: List<(Few, Few, Bottom)>) {
  terms = parts.map(((members, tickets, out_of)) => Term { members, tickets, out_of })
  sixtieths = parts.sum(((members, tickets, out_of)) => members * tickets * 60 / out_of)
  gap = min(sixtieths % 60, 60 - sixtieths % 60)
  place = locate(terms)
  expect place.floor == sixtieths / 60 and (place.clearance is none) == (gap == 0)
  if place.clearance is some(bits) { expect 60 <= gap << bits <= 4 * 60 }

  for count in place.floor - 1..=place.floor + 2 {
    expect place.admits(count) == ((count * 60 - sixtieths).abs() < 60)
  }
}

test "the largest terms are placed exactly" {
  most = Term { members: 1 << 56, tickets: max_count - 2, out_of: max_count - 1 }
  rest = Term { ..most, tickets: 1 }
  expect locate([most]) == Place { floor: (1 << 56) - 1, clearance: 71 }
  expect locate([rest]) == Place { floor: 0, clearance: 71 }
  expect locate([most, rest]) == Place { floor: 1 << 56, clearance: none }
}

test "a mean that's very nearly whole is placed on the right side" {
  (count, offset) = (each(2..=8), each(-1, 1))
  parts = nearly_whole(count, offset)
  nearest = parts.sum(((top, bottom)) => F64(top) / F64(bottom)).round().to_int_clamped(0, count)
  place = locate(parts.map(((tickets, out_of)) => Term { members: 1, tickets, out_of }))
  expect place.floor == nearest + min(offset, 0)

  // The product of the bottoms is just above 2^(61 * count).
  expect place.clearance is some(bits) and 61 * count < bits <= 61 * count + 2
}

test "any number of terms add up as they do in plain arithmetic" (parts: List<(Few, Few, Bottom)>) {
  terms = parts.map(((members, tickets, out_of)) => Term { members, tickets, out_of })
  sixtieths = parts.sum(((members, tickets, out_of)) => members * tickets * 60 / out_of)
  expect sum_of(terms) == Fraction(sixtieths, 60)
}
