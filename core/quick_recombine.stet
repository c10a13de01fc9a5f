// Does `recombine`'s work for the planner's usual shapes, which have four primes and pieces of 80
// to 84 bits. All of it is vector code, including nearly all of the carrying.
//
// Garner's method writes a column as v0 + p0 * (v1 + p1 * (v2 + p2 * v3)). Those primes are
// 1 + 11 * 2^43, 1 + 9 * 2^43 and 1 + 21 * 2^41, so that multiplies out to
//
//     (v0 + v1 + v2 + v3) + (44 v1 + 80 v2 + 101 v3) * 2^41
//       + (396 v2 + 816 v3) * 2^84 + 2079 v3 * 2^127
//
// The first two terms go to the column's own piece, and the others to the next one.

part proofs/quick_recombine

import ./bit_fields { batch_pieces, batch_rows, low_field_bits }
import ./garner { inverses }
import ./layout { QuickBits }
import ./primes { primes }
import ./rows { Modulus, Row, lanes, zero_row }
import ./words { place, value, value_after_store, value_of_one_more, word_base }

type Ints = [Int; lanes]

// A batch's pieces, each as a low field of 41 bits and a high one, and a row of zeros to read past.
type Pieces {
  low: [Ints; batch_rows + 1] = [[0; lanes]; batch_rows + 1],
  high: [Ints; batch_rows + 1] = [[0; lanes]; batch_rows + 1],
}

// A row of columns, as the sums that the formula above is made from. `second` is 11 v1 + 20 v2 +
// 25 v3, `third` is 33 v2 + 68 v3, and `top` is v3.
type Terms { sum: Ints, second: Ints, third: Ints, top: Ints }

// The last lane of each is what the next piece has yet to get.
type Spill { low: Ints = [0; lanes], high: Ints = [0; lanes], carry: Ints = [0; lanes] }

// The residues are mostly in other cores' caches, so they're asked for this far ahead.
const rows_ahead = 8

const no_columns = [zero_row; 4]

// Floats are 1 apart from 512 * 2^41 below this to 1536 * 2^41 above it. The sums that are added to
// it are from -456 * 2^41 to 1456 * 2^41.
const whole_origin = 5 << 50
const origin = Row.filled(F64(whole_origin))

// Like `recombine.add_columns`, but the residues aren't divided by their cofactors.
pub fn add_columns(
  residues: [[Row]],
  piece_bits: QuickBits,
  first: Size,
  filled: Size,
  edit words: [u64],
) -> i128 {
  match piece_bits {
    80 => add_batches<80>(residues, first, filled, edit words)
    81 => add_batches<81>(residues, first, filled, edit words)
    82 => add_batches<82>(residues, first, filled, edit words)
    83 => add_batches<83>(residues, first, filled, edit words)
    else => add_batches<84>(residues, first, filled, edit words)
  }
}

fn add_batches<bits>(residues: [[Row]], first: Size, filled: Size, edit words: [u64]) -> i128 {
  var pieces = Pieces {}, spill = Spill {}, packed = [u64(0); bits], carry = false
  for batch in 0..words.size.ceil_div(bits) {
    find_fields(residues, first + batch, bits, edit spill, edit pieces)
    edit part = words.chunk_up_to(batch, bits)
    if part.size == bits and batch * bits >= filled and not carry {
      pack<bits>(pieces, edit part)
    } else {
      pack<bits>(pieces, edit packed)
      part[(filled - batch * bits).clamp(0, part.size)..].fill(0)
      carry = add_words(edit part, packed[..part.size], carry)
    }
  }

  i128(spill.high[7]) * (1 << low_field_bits) + spill.low[7] + spill.carry[7] + Int(carry)
}

fn add_words(edit sum: [u64], words: [u64], carry_in: Bool) -> Bool {
  require words.size == sum.size

  claim value(sum) + place(sum.size) * Int(result) == value(old sum) + value(words) + Int(carry_in)

  var carry = carry_in
  for at, word in words {
    invariant value(sum) + place(at) * Int(carry)
      == value(old sum) + value(words[..at]) + Int(carry_in)

    spec before = sum
    spec carried = Int(carry)
    partial = sum[at] +% word
    sum[at] = partial +% u64(carry)
    carry = (partial < word) | (sum[at] < partial)
    proof {
      prove sum[at] + word_base * Int(carry) == before[at] + word + carried
      value_after_store(before, at, sum[at])
    }
  }

  carry
}

// Sets `pieces` to a batch of the product, with every field in its range.
simd fn find_fields(
  residues: [[Row]],
  batch: Size,
  bits: QuickBits,
  edit spill: Spill,
  edit pieces: Pieces,
) {
  require residues.size == 4

  claim pieces.are_in_range(bits)

  var strays = [0; lanes]
  for half in 0..2 {
    start = 4 * half
    v = mixed_radix(residues, batch_rows * batch + start)
    for row in 0..4 {
      invariant every done in 0..start + row { pieces.are_watched(done, strays, bits) }

      (v0, v1, v2, v3) = (v[0][row], v[1][row], v[2][row], v[3][row])
      top = whole(v3 + origin)
      sum = whole((v0 + v1 + v2) + (v3 + origin))
      second = whole(
        v3.mul_add(
          Row.filled(25.0),
          v2.mul_add(Row.filled(20.0), v1.mul_add(Row.filled(11.0), origin)),
        )
      )
      third = whole(v3.mul_add(Row.filled(68.0), v2.mul_add(Row.filled(33.0), origin)))

      (low, high, next) = place_terms(Terms { sum, second, third, top }, bits, spill)
      spec before = strays
      for k in 0..lanes { strays[k] |= low[k] }
      prove every k in 0..lanes {
        is_low_field(strays[k]) == (is_low_field(before[k]) and is_low_field(low[k]))
      }

      (pieces.low[start + row], pieces.high[start + row], spill) = (low, high, next)
    }
  }

  var all_strays = 0
  for k in 0..lanes {
    invariant is_low_field(all_strays) == every j in 0..k { is_low_field(strays[j]) }

    all_strays |= strays[k]
  }

  if all_strays >> low_field_bits != 0 { spill.carry[7] += ripple(edit pieces, bits) }
}

// Returns the low and high fields of a row of pieces, and what they spill. A low field may still be
// a little out of its range. A guard would spoil the vector code, so it wraps in place of one.
inline fn place_terms(terms: Terms, bits: QuickBits, spill: Spill) -> (Ints, Ints, Spill) {
  spec is_small = terms.are_small() and spill.is_small()

  // Nothing wraps, and each piece with what it spills is its column with what it was given.
  claim if is_small { result.2.is_small() }
  claim if is_small {
    every k in 0..lanes {
      piece_of(result.0[k], result.1[k]) + (1 << bits) * result.2.worth(k)
        == terms.column(k) + if k == 0 { spill.worth(lanes - 1) } else { result.2.worth(k - 1) }
    }
  }

  claim every field in result.1 { 0 <= field <= mask(bits - low_field_bits) }

  Terms { sum, second, third, top } = terms
  var next = Spill {}, low = [0; lanes], high = [0; lanes]
  for k in 0..lanes {
    next.low[k] = third[k] *% (12 << (84 - bits))
    next.high[k] = top[k] *% (2079 << (127 - low_field_bits - bits))
  }

  (from_low, from_high) = (moved_up(spill.low, next.low), moved_up(spill.high, next.high))
  for k in 0..lanes {
    low[k] = sum[k] +% from_low[k]
    high[k] = top[k] +% (second[k] <<% 2) +% from_high[k] +% (low[k] >> low_field_bits)
    next.carry[k] = high[k] >> (bits - low_field_bits)
  }

  carried = moved_up(spill.carry, next.carry)
  for k in 0..lanes {
    low[k] = (low[k] & mask(low_field_bits)) +% carried[k]
    high[k] &= mask(bits - low_field_bits)
  }

  (low, high, next)
}

// Returns v0 to v3 for four rows of columns. Their magnitudes are at most 0.5, 0.6 and 0.52 of
// their primes, and v3 is from 0 to 0.7 of its own.
inline fn mixed_radix(residues: [[Row]], at: Int) -> [[Row; 4]; 4] {
  var v = [[zero_row; 4]; 4]
  for j in 0..4 {
    // The top of a product can lie past the last column.
    rows = if at < residues[j].size { residues[j][at..at + 4] } else { no_columns[..] }
    for row in 0..4 {
      v[j][row] = rows[row]
      residues[j].prefetch(at + rows_ahead + row)
    }
  }

  for row in 0..4 { v[0][row] = Modulus.of(0).reduce(v[0][row]) }
  for i in 0..3 {
    for j in i + 1..4 {
      for row in 0..4 {
        v[j][row] = Modulus.of(j).multiply(v[j][row] - v[i][row], inverses[j][i])
      }
    }
  }

  // A column is from 0 to 0.7 of the primes' product, and v3 is that fraction of the last one.
  p = F64(primes[3])
  for row in 0..4 {
    var lane = v[3][row].lane
    for k in 0..lanes {
      lane[k] = if lane[k] < -0.15 * p { lane[k] + p } else { lane[k] }
    }

    v[3][row] = Row { lane }
  }

  v
}

// Counts the floats from `origin` to `x`.
inline fn whole(x: Row) -> Ints {
  floats = x.lane
  var ints = [0; lanes]
  for k in 0..lanes {
    ints[k] = Int.wrap(floats[k].bits() -% origin.lane[0].bits())
  }

  ints
}

inline fn moved_up(before: Ints, row: Ints) -> Ints {
  var moved = [0; lanes]
  for k in 0..lanes {
    moved[k] = if k == 0 { before[lanes - 1] } else { row[k - 1] }
  }

  moved
}

inline fn mask(bits: Int) -> Int { (1 << bits) - 1 }

// Finishes the carries that ran further than one field, and returns the one out of the batch.
fn ripple(edit pieces: Pieces, bits: QuickBits) -> Int {
  claim pieces.are_in_range(bits)
  claim pieces.worth(bits, batch_pieces) + piece_place(bits, batch_pieces) * result
    == (old pieces).worth(bits, batch_pieces)

  var carry = 0
  for piece in 0..batch_pieces {
    invariant every i in 0..piece { pieces.is_in_range(i, bits) }
    invariant every i in piece..batch_pieces { pieces.piece(i) == (old pieces).piece(i) }
    invariant pieces.worth(bits, piece) + piece_place(bits, piece) * carry
      == (old pieces).worth(bits, piece)

    spec before = pieces
    spec carry_in = carry
    (row, k) = (piece / lanes, piece % lanes)
    low = pieces.low[row][k] + carry
    high = pieces.high[row][k] + (low >> low_field_bits)
    pieces.low[row][k] = low & mask(low_field_bits)
    pieces.high[row][k] = high & mask(bits - low_field_bits)
    carry = high >> (bits - low_field_bits)
    proof {
      prove pieces.piece(piece) + (1 << bits) * carry == before.piece(piece) + carry_in by {
        cases bits
      }
    }
  }

  carry
}

// Each word has parts of one or two pieces. All the indexes and shifts here are constants.
simd fn pack<bits>(pieces: Pieces, edit words: [u64]) {
  require words.size == bits

  var packed = [[u64(0); lanes]; (bits + 7) / 8]
  for row in 0..(bits + 7) / 8 {
    // The last row overlaps the one before.
    start = 64 * min(lanes * row, bits - lanes)
    for later in 0..2 {
      low = placed<bits>(pieces.low, start, later, 0)
      high = placed<bits>(pieces.high, start, later, low_field_bits)
      for k in 0..lanes { packed[row][k] |= low[k] | high[k] }
    }
  }

  for row in 0..(bits + 7) / 8 {
    for k in 0..lanes { words[min(lanes * row, bits - lanes) + k] = packed[row][k] }
  }
}

// For each of eight words from bit `start`, returns what it has of one field. That's in the piece
// where the word starts if `later` is 0, or the next if it's 1, and is `offset` bits into it.
inline fn placed<bits>(
  fields: [Ints; batch_rows + 1],
  start: Int,
  later: Int,
  offset: Int,
) -> [u64; lanes] {
  row = start / bits / lanes
  var near = [0; 2 * lanes], picked = [0; lanes], parts = [u64(0); lanes]
  for k in 0..lanes { near[k] = fields[row][k] }
  for k in 0..lanes { near[lanes + k] = fields[row + 1][k] }
  for k in 0..lanes {
    picked[k] = near[(start + 64 * k) / bits + later - lanes * row]
  }

  for k in 0..lanes {
    shift = later * bits + offset - (start + 64 * k) % bits
    field = u64.wrap(picked[k])
    parts[k] = if later == 1 {
      if shift < 64 { field <<% shift } else { 0 }
    } else if offset == 0 {
      field >> min(-shift, 63)
    } else {
      (field <<% max(shift, 0)) >> max(-shift, 0)
    }
  }

  parts
}
