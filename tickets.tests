import random
import ./helpers { OutOfBits, Script }

const all_ones: u64 = 0xffff_ffff_ffff_ffff

fn drawn(count: Count, words: [u64]) -> Count {
  var script = Script { words }
  ticket = draw(count, () => script.next())
  expect script.used == words.size
  ticket
}

test "every ticket has the same number of values" {
  count = each(1..=64)
  var values = List.filled(count, 0)
  for value in 0..64 {
    if ticket_for(value, 64, count) is some(ticket) { values[Int(ticket)] += 1 }
  }

  expect values.all(n => n == 64 / count)
}

test "a word that would favor the low tickets is passed over" {
  expect drawn(3, [all_ones - 1]) == 2
  expect drawn(3, [all_ones, 7]) == 1
  expect drawn(4, [all_ones]) == 3
}

test "a count above 2^64 takes two words for each try" {
  expect drawn(word_span, [all_ones]) == word_span - 1
  expect drawn(word_span + 1, [0, 4]) == word_span
  expect drawn(max_count, [all_ones, all_ones]) == max_count - 1
  expect drawn(max_count - 1, [all_ones, all_ones, 5, 0]) == 5
}

test "tickets are spread evenly where a plain remainder would be lopsided" {
  third = each(word_span, max_count) / 4
  var rng = random.new(1), hits = [0; 3]
  for _ in 0..9000 { hits[Int(draw(3 * third, () => rng.next()) / third)] += 1 }
  expect hits.all(n => 2800 < n < 3200)
}

test "a stuck source is reported after 128 tries" {
  expect drawn(3, List.filled(127, all_ones) + [7]) == 1
  expect drawn(3, List.filled(128, all_ones)) fails StuckBits {}
  expect "{StuckBits {}}" == "the bits don't look random: 128 draws in a row were unusable"
}

test "the source's own failure reaches the caller" {
  expect drawn(3, [all_ones]) fails OutOfBits {}
}

test "each way to draw the tickets shuffles into an order of its own" {
  var orders = Set<List<Int>>()
  for way in 0..120 {
    var items: List<Int> = [0, 1, 2, 3, 4]
    var script = Script { words: [u64(way % 2), u64(way / 2 % 3), u64(way / 6 % 4), u64(way / 24)] }
    shuffle(edit items, () => script.next())
    expect items.sorted() == [0, 1, 2, 3, 4] and script.used == 4
    orders.add(items)
  }

  expect orders.size == 120
}
