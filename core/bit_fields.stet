// A piece is too wide for a float, so on its way in and out it's handled as a few *fields*, which
// are runs of its bits of nearly equal width. Pieces are handled a *batch* at a time. A batch of 64
// pieces of n bits is exactly n words, and makes one tile of residues for each prime.

import ./layout { PieceBits }
import ./rows { rounder }

pub const batch_pieces = 64
pub const batch_rows = 8

// A piece of a quick layout has two fields. Its primes are all 1 more than a multiple of 2^41.
pub const low_field_bits = 41

const max_field_bits = 48

pub const max_piece_fields = 4

pub type FieldBits = Int where 24 <= it <= max_field_bits

type FieldStart = Int where 0 <= it <= 3 * max_field_bits

// Where a piece's fields are, with the lowest first. Only the first `count` are used.
pub type Fields {
  pub readonly piece_bits: PieceBits,
  pub readonly count: Int where 1 <= it <= max_piece_fields,
  pub readonly widths: [FieldBits; max_piece_fields],
  pub readonly starts: [FieldStart; max_piece_fields],
}
  // The fields cover the piece, with no gap or overlap.
  claim @starts[0] == 0 and @starts[@count - 1] + @widths[@count - 1] == @piece_bits
  claim every j in 1..@count { @starts[j] == @starts[j - 1] + @widths[j - 1] }

pub fn Fields.of(piece_bits: PieceBits) -> Fields {
  claim result.piece_bits == piece_bits

  count = piece_bits.ceil_div(max_field_bits)
  var widths: [FieldBits; max_piece_fields] = [max_field_bits; max_piece_fields]
  var starts: [FieldStart; max_piece_fields] = [0; max_piece_fields]
  for j in 0..count { widths[j] = (piece_bits + j) / count }
  for j in 1..count { starts[j] = starts[j - 1] + widths[j - 1] }
  Fields { piece_bits, count, widths, starts }
}

// Returns the field that starts at bit `start`. There has to be a word after the one that it starts
// in.
pub inline fn field_at(words: [u64], start: Size, width: FieldBits) -> F64 {
  field_in(words[start / 64], words[start / 64 + 1], start % 64, width)
}

pub inline fn field_in(low: u64, high: u64, shift: Int, width: FieldBits) -> F64 {
  proved require 0 <= shift < 64

  // This is F64(field), which AVX2 has no vector instruction for.
  F64.from_bits(rounder.bits() | bits_in(low, high, shift, width)) - rounder
}

inline fn bits_in(low: u64, high: u64, shift: Int, width: FieldBits) -> u64 {
  proved require 0 <= shift < 64

  claim is_field(result, low, high, shift, width) by bits

  ((low >> shift) | ((high <<% 1) <<% (63 - shift))) & ((u64(1) << width) - 1)
}

// Says that `field` is the `width` bits of two words from bit `start`, and nothing else.
pub spec fn is_field(field: u64, low: u64, high: u64, start: Int, width: Int) -> Bool {
  every i in 0..64 {
    has_bit(field, i) == (i < width and (has_bit(low, start + i) or has_bit(high, start + i - 64)))
  }
}
