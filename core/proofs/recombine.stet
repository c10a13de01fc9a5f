// What the digits that recombining carries stand for.

part of recombine

spec fn are_small(sums: Sums) -> Bool {
  every plane in sums {
    every digit in plane { -(1 << 56) <= digit <= 1 << 56 }
  }
}

// Each digit moves `high` by at most 2^56, and fills at least 24 bits.
spec fn has_room_to_add(high: Int, filled: Int) -> Bool {
  -(filled + 1) * (1 << 52) <= high <= (filled + 1) * (1 << 52)
}

// The total of the digits that start below bit `end` of a batch, each at its place.
spec fn digits_below(sums: Sums, digits: Digits, end: Int) -> Int {
  if end <= 0 { return 0 }
  bit = end - 1
  digits_below(sums, digits, bit)
    + place(bit / 64) * (digit_starting_at(sums, digits, bit) * (1 << (bit % 64)))
}

spec fn digit_starting_at(sums: Sums, digits: Digits, bit: Int) -> Int {
  require bit >= 0

  j = digits.starts[..digits.count].find_where(start => start == bit % digits.piece_bits)
    else return 0
  sums[j].get(bit / digits.piece_bits) else 0
}

// No other digit starts inside this one.
proof fn next_digit(sums: Sums, digits: Digits, piece: Int, j: Int, end: Int) {
  spec start = piece * digits.piece_bits + digits.starts[j]

  require 0 <= piece < batch_pieces, 0 <= j < digits.count, start < end <= start + digits.widths[j]
  decreases end

  claim digits_below(sums, digits, end)
    == digits_below(sums, digits, start)
      + place(start / 64) * (sums[j][piece] * (1 << (start % 64)))

  index_splits(piece, end - 1 - piece * digits.piece_bits, digits.piece_bits)
  if end > start + 1 {
    next_digit(sums, digits, piece, j, end - 1)
    prove digit_starting_at(sums, digits, end - 1) == 0
  } else {
    prove digit_starting_at(sums, digits, start) == sums[j][piece]
  }
}

// The bounds that `add_digits` counts on, for a digit of this width. A share is at most half its
// prime, a rounding at most half a step, and the excess at most half the count of primes.
pub proof fn totals_stay_evenly_spaced(width: digits.DigitBits) {
  spec high_steps = primes.sum() / 2 + 2 * max_primes
  spec low_steps = max_primes * (1 << (width - 1)) + max_primes / 2 * (1 << width)
  claim high_steps <= 1 << 51 and low_steps <= 1 << 51

  // Each digit of a piece gets at most one of each from every place, so `are_small` holds.
  claim max_column_digits * (high_steps + low_steps) <= 1 << 56
}
