// What the fields that recombining carries stand for.

part of recombine

spec fn are_small(sums: Sums) -> Bool {
  every plane in sums {
    every field in plane { -(1 << 56) <= field <= 1 << 56 }
  }
}

// Each field moves `high` by at most 2^56, and fills at least 24 bits.
spec fn has_room_to_add(high: Int, filled: Int) -> Bool {
  -(filled + 1) * (1 << 52) <= high <= (filled + 1) * (1 << 52)
}

// The total of the fields that start below bit `end` of a batch, each at its place.
spec fn fields_below(sums: Sums, fields: Fields, end: Int) -> Int {
  if end <= 0 { return 0 }
  bit = end - 1
  fields_below(sums, fields, bit)
    + place(bit / 64) * (field_starting_at(sums, fields, bit) * (1 << (bit % 64)))
}

spec fn field_starting_at(sums: Sums, fields: Fields, bit: Int) -> Int {
  require bit >= 0

  j = fields.starts[..fields.count].find_where(start => start == bit % fields.piece_bits)
    else return 0
  sums[j].get(bit / fields.piece_bits) else 0
}

// No other field starts inside this one.
proof fn next_field(sums: Sums, fields: Fields, piece: Int, j: Int, end: Int) {
  spec start = piece * fields.piece_bits + fields.starts[j]

  require 0 <= piece < batch_pieces, 0 <= j < fields.count, start < end <= start + fields.widths[j]
  decreases end

  claim fields_below(sums, fields, end)
    == fields_below(sums, fields, start)
      + place(start / 64) * (sums[j][piece] * (1 << (start % 64)))

  index_splits(piece, end - 1 - piece * fields.piece_bits, fields.piece_bits)
  if end > start + 1 {
    next_field(sums, fields, piece, j, end - 1)
    prove field_starting_at(sums, fields, end - 1) == 0
  } else {
    prove field_starting_at(sums, fields, start) == sums[j][piece]
  }
}

// The bounds that `add_fields` counts on, for a field of this width. A share is at most half its
// prime, a rounding at most half a step, and the excess at most half the count of primes.
pub proof fn totals_stay_evenly_spaced(width: bit_fields.FieldBits) {
  spec high_steps = primes.sum() / 2 + 2 * max_primes
  spec low_steps = max_primes * (1 << (width - 1)) + max_primes / 2 * (1 << width)
  claim high_steps <= 1 << 51 and low_steps <= 1 << 51

  // Each field of a piece gets at most one of each from every place, so `are_small` holds.
  claim max_column_fields * (high_steps + low_steps) <= 1 << 56
}
