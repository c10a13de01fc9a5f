// Why joining the threads' parts loses no carry.

part of threaded

// What the carries out of the first `count` parts are worth, if those are all whole.
spec fn carried(part_words: Int, carries: [i128], count: Int) -> Int {
  require count <= carries.size

  if count <= 0 {
    0
  } else {
    carried(part_words, carries, count - 1) + place(count * part_words) * carries[count - 1]
  }
}

proof fn parts_add_up(words: [u64], part_words: Int, carries: [i128], count: Int) {
  require part_words > 0, 0 <= count <= carries.size, (count - 1) * part_words < words.size

  spec end = min(count * part_words, words.size)
  claim if count > 0 {
    total_of_parts(words, part_words, carries, count)
      == value(words[..end])
        + carried(part_words, carries, count - 1)
        + place(end) * carries[count - 1]
  }

  if count > 0 {
    spec start = (count - 1) * part_words
    parts_add_up(words, part_words, carries, count - 1)
    value_splits(words[..end], start)
    places_multiply(start, end - start)
  }
}
