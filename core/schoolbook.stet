// Long multiplication, which beats a transform while one operand is short.

pub fn product_of(a: [u64], b: [u64]) -> List<u64> {
  claim result.size == a.size + b.size

  var product = List.filled(a.size + b.size, u64(0))
  multiply(a, b, edit product)
  product
}

// Sets `product` to `a * b`.
pub fn multiply(a: [u64], b: [u64], edit product: [u64]) {
  require product.size == a.size + b.size

  (short, long) = if a.size <= b.size { (a, b) } else { (b, a) }
  product[..long.size].fill(0)
  for at, word in short {
    product[at + long.size] = add_multiple(edit product[at..at + long.size], long, word)
  }
}

// Adds `words * factor` to `sum`, and returns the word that's carried out.
fn add_multiple(edit sum: [u64], words: [u64], factor: u64) -> u64 {
  require sum.size == words.size

  var carry: u64 = 0
  for at, word in words {
    low = word *% factor
    with_sum = low +% sum[at]
    with_carry = with_sum +% carry

    // (2^64 - 1)^2 + 2 * (2^64 - 1) is 2^128 - 1, so the high word can't overflow.
    carry = word.mul_high(factor) + u64(with_sum < low) + u64(with_carry < with_sum)
    sum[at] = with_carry
  }

  carry
}

// Adds `carry`, which may be negative, and drops whatever is carried out of the last word.
pub fn add_carry(edit words: [u64], carry: i128) {
  var rest = carry
  for edit word in words {
    if rest == 0 { return }
    rest += word
    word = u64.wrap(rest)
    rest >>= 64
  }
}
