pub data OutOfBits {}

// A source of bits that returns the given words in order, and then fails.
pub data Script { words: List<u64>, used: Size = 0 }

pub fn Script.next(edit self) -> u64 {
  word = @words.get(@used) else fail OutOfBits {}
  @used += 1
  word
}
