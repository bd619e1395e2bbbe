// Turns random bits into a ticket, which is a number below some count. Every ticket is exactly as
// likely as every other.

// A count is at most the product of two Ints, so it's below 2^126.
pub const max_count: i128 = 0x4000_0000_0000_0000_0000_0000_0000_0000
pub type Count = i128 where 0 <= it <= max_count

const word_span: i128 = 0x1_0000_0000_0000_0000

// Random bits are rejected less than half the time, so they're rejected this many times in a row
// with a chance below 2^-128. Giving up favors no ticket, and saves a stuck source from a hang.
const max_tries = 128

// The source of bits looks stuck, as one that only returns ones is.
pub data StuckBits {}

pub StuckBits is Shown {
  fn text(self) -> Text {
    "the bits don't look random: {max_tries} draws in a row were unusable"
  }
}

// Each try takes one word from next_bits, or two if the count is above 2^64.
pub fn draw<E>(count: Count, next_bits: fn() -> u64 fails E) -> Count {
  require count >= 1

  claim if succeeds {
    result < count and last ticket_for(_, _, count) returned some(result)
  }

  // Each try deals out a fresh value, over the whole span that it was drawn from.
  claim before ticket_for(value, span, dealt_to) {
    dealt_to == count
      and span == (if count > 1 << 64 { 1 << 126 } else { 1 << 64 })
      and last next_value(count > 1 << 64) returned value
  }

  // No value is passed over unless it got no ticket.
  claim before next_value(_) {
    next_value.calls.size == ticket_for.calls.size
      and every ticket_for(_) returned found { found is none }
  }

  claim if succeeds { next_value.calls.size == ticket_for.calls.size }
  claim if fails and next_value never failed {
    ticket_for.calls.size == 128 and every ticket_for(_) returned found { found is none }
  }

  is_wide = count > word_span
  span = if is_wide { max_count } else { word_span }
  for tries in 0..max_tries {
    invariant next_value.calls.size == tries and ticket_for.calls.size == tries

    value = next_value(is_wide, () => next_bits())
    if ticket_for(value, span, count) is some(ticket) { return ticket }
  }

  fail StuckBits {}
}

// Puts the items in a random order, and every order is exactly as likely (Fisher and Yates).
pub fn shuffle<T, E>(edit items: [T], next_bits: fn() -> u64 fails E) {
  claim is_permutation(items, old items)

  for end in 1..items.size { items.swap(end, Int(draw(end + 1, () => next_bits()))) }
}

// Returns 64 random bits, or 126 if is_wide.
fn next_value<E>(is_wide: Bool, next_bits: fn() -> u64 fails E) -> Count fails E {
  // Every value comes from exactly one word, or from exactly four pairs of words.
  claim if succeeds {
    words = next_word.calls.map(call => Int(call.result else 0))
    if is_wide {
      words.size == 2 and result % (1 << 64) == words[0] and result / (1 << 64) == words[1] / 4
    } else {
      words.size == 1 and result == words[0]
    }
  }

  var value = i128(next_word(() => next_bits()))
  if is_wide { value += i128(next_word(() => next_bits()) >> 2) * word_span }
  value
}

// A claim can't name a parameter's calls, so the caller's bits all come through here.
fn next_word<E>(next_bits: fn() -> u64 fails E) -> u64 fails E { next_bits() }

// Deals the values below span out to the tickets in rounds. A last round that's incomplete would
// favor the low tickets, so its values get none.
fn ticket_for(value: Count, span: Count, count: Count) -> Count? {
  require value < span, 1 <= count <= span

  // Each ticket has one value in each of the span / count rounds, and no others.
  claim (result is not none) == (value / count < span / count)
  claim if result is some(ticket) { ticket < count and value == value / count * count + ticket }

  ticket = value % count
  round_start = value - ticket
  if round_start <= span - count { ticket } else { none }
}
