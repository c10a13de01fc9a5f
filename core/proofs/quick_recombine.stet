// What quick recombining's fields stand for.

part of quick_recombine

spec fn piece_of(low: Int, high: Int) -> Int { low + (1 << low_field_bits) * high }

spec fn Pieces.piece(self, at: Int) -> Int {
  require 0 <= at < batch_pieces

  piece_of(@low[at / lanes][at % lanes], @high[at / lanes][at % lanes])
}

// `pack` needs this, as it puts the fields side by side without adding.
spec fn Pieces.are_in_range(self, bits: QuickBits) -> Bool {
  every at in 0..batch_pieces { @is_in_range(at, bits) }
}

spec fn Pieces.is_in_range(self, at: Int, bits: QuickBits) -> Bool {
  require 0 <= at < batch_pieces

  0 <= @low[at / lanes][at % lanes] < 1 << low_field_bits
    and 0 <= @high[at / lanes][at % lanes] < 1 << (bits - low_field_bits)
}

// The number that the first `count` pieces make.
spec fn Pieces.worth(self, bits: QuickBits, count: Int) -> Int {
  require count <= batch_pieces

  if count <= 0 {
    0
  } else {
    @worth(bits, count - 1) + piece_place(bits, count - 1) * @piece(count - 1)
  }
}

spec fn piece_place(bits: QuickBits, at: Int) -> Int {
  if at <= 0 { 1 } else { (1 << bits) * piece_place(bits, at - 1) }
}

spec fn Terms.column(self, k: Int) -> Int {
  require 0 <= k < lanes

  column_of(@sum[k], @second[k], @third[k], @top[k])
}

spec fn column_of(sum: Int, second: Int, third: Int, top: Int) -> Int {
  sum + (top + 4 * second) * (1 << 41) + 12 * third * (1 << 84) + 2079 * top * (1 << 127)
}

spec fn Terms.are_small(self) -> Bool {
  every k in 0..lanes { are_small_terms(@sum[k], @second[k], @third[k], @top[k]) }
}

spec fn are_small_terms(sum: Int, second: Int, third: Int, top: Int) -> Bool {
  is_near_origin(sum) and is_near_origin(second) and is_near_origin(third) and 0 <= top <= 17 << 41
}

// Floats are 1 apart at `origin` plus this, so `whole` counts them rightly.
spec fn is_near_origin(n: Int) -> Bool { 1 << 52 <= whole_origin + n <= 1 << 53 }

spec fn Spill.worth(self, k: Int) -> Int {
  require 0 <= k < lanes

  piece_of(@low[k], @high[k]) + @carry[k]
}

spec fn Spill.is_small(self) -> Bool {
  -(1 << 60) <= @low[lanes - 1] <= 1 << 60
    and -(1 << 60) <= @high[lanes - 1] <= 3 << 61
    and -(1 << 30) <= @carry[lanes - 1] <= 1 << 30
}

spec fn is_low_field(n: Int) -> Bool { 0 <= n < 1 << low_field_bits }

// A row's fields are in range, except for low ones that show in `strays`.
spec fn Pieces.are_watched(self, row: Int, strays: Ints, bits: QuickBits) -> Bool {
  require 0 <= row < batch_rows

  every k in 0..lanes {
    0 <= @high[row][k] < 1 << (bits - low_field_bits)
      and (is_low_field(@low[row][k]) or not is_low_field(strays[k]))
  }
}

// Any column that a layout allows is equal to its terms, and they're small enough. v0 to v3 have
// the magnitudes that `mixed_radix` gives them, which are only tested.
pub proof fn terms_make_the_column(v0: Int, v1: Int, v2: Int, v3: Int) {
  spec column = v0 + primes[0] * (v1 + primes[1] * (v2 + primes[2] * v3))
  spec sum = v0 + v1 + v2 + v3
  spec second = 11 * v1 + 20 * v2 + 25 * v3
  spec third = 33 * v2 + 68 * v3

  require 0 <= 10 * column <= 7 * layout.capacity(layout.quick_primes)
  require 2 * max(v0, -v0) <= primes[0] + 2, 10 * max(v1, -v1) <= 6 * primes[1]
  require 100 * max(v2, -v2) <= 52 * primes[2]

  claim column_of(sum, second, third, v3) == column
  claim are_small_terms(sum, second, third, v3)

  // So `mixed_radix` can tell v3 from its residue.
  claim 0 <= 100 * v3 <= 71 * primes[3]
}
