import big { Nat }

fn shape_of(piece_bits: PieceBits, count: PrimeCount, log_length: LogLength) -> Shape {
  Shape { piece_bits, primes: count, log_length }
}

// Three primes hold 137 bits, so with 64-bit pieces a column may have 2^9 terms.
test "the longest factor that three primes allow, and one word more" {
  expect Layout.new(shape_of(64, 3, 20), 1 << 9).slice_words == (1 << 20) - (1 << 9) + 1
  expect Layout.new(shape_of(64, 3, 20), (1 << 9) + 1) fails :primes_too_small
  expect Layout.new(shape_of(64, 4, 20), (1 << 9) + 1) succeeds
}

test "a column has no more terms than a slice has pieces" {
  expect Layout.new(shape_of(64, 3, 20), (1 << 20) - (1 << 9) + 1).slice_words == 1 << 9
  expect Layout.new(shape_of(64, 3, 20), (1 << 20) - (1 << 9)) fails :primes_too_small
}

test "a transform needs room for a slice of one word" {
  expect Layout.new(shape_of(64, 3, 6), 64).slice_words == 1
  expect Layout.new(shape_of(64, 3, 6), 65) fails :transform_too_short
  expect Layout.new(shape_of(32, 2, 6), 32) fails :transform_too_short
  expect Layout.new(shape_of(64, 3, 6), 0).slice_words == 64
}

test "the longest transform holds two of the longest factors" {
  expect Layout.new(shape_of(138, 7, 39), max_factor_words).slice_words >= max_factor_words
}

// This says in big integers what the claims say, and also that little is refused without need.
test "a shape is accepted if it has two bits to spare, and never if it overflows" (
  shape: Shape,
  eighths: u8,
) {
  factor_words = max(shape.length() * shape.piece_bits / 64 * (Int(eighths) % 4 + 1) / 8, 1)
  if factor_words > max_factor_words { return }

  piece = Nat.from_u64(1).shl(shape.piece_bits).checked_sub(Nat.from_u64(1)) else panic("negative")
  terms = (64 * factor_words).ceil_div(shape.piece_bits)
  column = piece.mul(piece).mul(Nat.from_u64(u64(terms)))
  var product = Nat.from_u64(1)
  for p in primes[..shape.primes] { product = product.mul(Nat.from_u64(u64(p))) }
  if column.compare(product) >= 0 {
    expect Layout.new(shape, factor_words) fails :primes_too_small
  }

  if column.shl(2).compare(product) < 0 { expect Layout.new(shape, factor_words) succeeds }
}
