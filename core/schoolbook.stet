// Long multiplication, which beats a transform while one operand is short.

import ./words {
  place, value, value_after_store, value_of_one_more, value_of_zeros, value_splits, word_base,
}

pub fn product_of(a: [u64], b: [u64]) -> List<u64> {
  claim result.size == a.size + b.size and value(result) == value(a) * value(b)

  var product = List.filled(a.size + b.size, u64(0))
  multiply(a, b, edit product)
  product
}

// Sets `product` to `a * b`.
pub fn multiply(a: [u64], b: [u64], edit product: [u64]) {
  require product.size == a.size + b.size

  claim value(product) == value(a) * value(b)
  claim never panics

  (short, long) = if a.size <= b.size { (a, b) } else { (b, a) }
  product[..long.size].fill(0)
  proof value_of_zeros(product[..long.size])
  for at, word in short {
    invariant value(product[..at + long.size]) == value(short[..at]) * value(long)

    spec before = product[..at + long.size]
    product[at + long.size] = add_multiple(edit product[at..at + long.size], long, word)
    spec after = product[..at + long.size]
    proof {
      value_splits(before, at)
      value_splits(after, at)
      words.places_multiply(at, long.size)
    }
  }
}

// Adds `words * factor` to `sum`, and returns the word that's carried out.
pub fn add_multiple(edit sum: [u64], words: [u64], factor: u64) -> u64 {
  require sum.size == words.size

  claim value(sum) + place(sum.size) * result == value(old sum) + value(words) * factor

  var carry: u64 = 0
  for at, word in words {
    invariant value(sum[..at]) + place(at) * carry
      == value((old sum)[..at]) + value(words[..at]) * factor
    invariant every i in at..sum.size { sum[i] == (old sum)[i] }

    spec carry_in = carry
    spec before = sum
    low = word *% factor
    with_sum = low +% sum[at]
    with_carry = with_sum +% carry

    // (2^64 - 1)^2 + 2 * (2^64 - 1) is 2^128 - 1, so the high word can't overflow.
    carry = word.mul_high(factor) + u64(with_sum < low) + u64(with_carry < with_sum)
    prove with_carry + word_base * carry == word * factor + sum[at] + carry_in
    sum[at] = with_carry
    proof {
      prove sum[..at] == before[..at]
      value_of_one_more(sum, at)
      value_of_one_more(old sum, at)
      value_of_one_more(words, at)
    }
  }

  carry
}

// Adds `carry`, which may be negative, and returns what's carried out of the last word.
pub fn add_carry(edit words: [u64], carry: i128) -> i128 {
  claim value(words) + place(words.size) * result == value(old words) + carry

  var rest = carry
  for at in 0..words.size {
    invariant value(words) + place(at) * rest == value(old words) + carry

    if rest == 0 { return 0 }
    rest += words[at]
    proof value_after_store(words, at, u64.wrap(rest))
    words[at] = u64.wrap(rest)
    prove rest == words[at] + word_base * (rest >> 64)
    rest >>= 64
  }

  rest
}
