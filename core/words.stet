// What a list of words is worth, for claims about numbers.

pub const word_base = 0x1_0000_0000_0000_0000

// The number that these words stand for, with the lowest first.
pub spec fn value(words: [u64]) -> Int {
  claim 0 <= result < place(words.size)

  if words.is_empty() { return 0 }
  last = words.size - 1
  value(words[..last]) + place(last) * words[last]
}

// What a 1 is worth in the word at this index.
pub spec fn place(at: Int) -> Int {
  claim result >= 1

  if at <= 0 { 1 } else { word_base * place(at - 1) }
}

pub proof fn places_multiply(a: Int, b: Int) {
  require a >= 0, b >= 0

  claim place(a + b) == place(a) * place(b)

  if b > 0 { places_multiply(a, b - 1) }
}

pub proof fn value_splits(words: [u64], at: Int) {
  require 0 <= at <= words.size

  claim value(words) == value(words[..at]) + place(at) * value(words[at..])

  if at < words.size {
    last = words.size - 1
    value_splits(words[..last], at)
    places_multiply(at, last - at)
  }
}

pub proof fn value_of_one_more(words: [u64], at: Int) {
  require 0 <= at < words.size

  claim value(words[..at + 1]) == value(words[..at]) + place(at) * words[at]
  claim place(at + 1) == word_base * place(at)
}

pub proof fn value_of_zeros(words: [u64]) {
  require every word in words { word == 0 }

  claim value(words) == 0
}

pub proof fn value_after_store(words: [u64], at: Int, word: u64) {
  require 0 <= at < words.size

  spec after = words.with_item_at(at, word)
  claim value(after) == value(words) + place(at) * (Int(word) - Int(words[at]))
  claim place(at + 1) == word_base * place(at)
}
