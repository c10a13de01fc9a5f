// A piece is too wide for a float, so on its way in and out it's handled as a few *digits* of
// nearly equal width. Pieces are handled a *batch* at a time. A batch of 64 pieces of n bits is
// exactly n words, and makes one tile of residues for each prime.

import ./layout { PieceBits }
import ./rows { rounder }

pub const batch_pieces = 64
pub const batch_rows = 8

// A piece of a quick layout has two digits. Its primes are all 1 more than a multiple of 2^41.
pub const low_digit_bits = 41

const max_digit_bits = 48

pub const max_piece_digits = 4

pub type DigitBits = Int where 24 <= it <= max_digit_bits

type DigitStart = Int where 0 <= it <= 3 * max_digit_bits

// Where a piece's digits are, with the lowest first. Only the first `count` are used.
pub type Digits {
  pub readonly piece_bits: PieceBits,
  pub readonly count: Int where 1 <= it <= max_piece_digits,
  pub readonly widths: [DigitBits; max_piece_digits],
  pub readonly starts: [DigitStart; max_piece_digits],
}
  // The digits cover the piece, with no gap or overlap.
  claim @starts[0] == 0 and @starts[@count - 1] + @widths[@count - 1] == @piece_bits
  claim every j in 1..@count { @starts[j] == @starts[j - 1] + @widths[j - 1] }

pub fn Digits.of(piece_bits: PieceBits) -> Digits {
  claim result.piece_bits == piece_bits

  count = piece_bits.ceil_div(max_digit_bits)
  var widths: [DigitBits; max_piece_digits] = [max_digit_bits; max_piece_digits]
  var starts: [DigitStart; max_piece_digits] = [0; max_piece_digits]
  for j in 0..count { widths[j] = (piece_bits + j) / count }
  for j in 1..count { starts[j] = starts[j - 1] + widths[j - 1] }
  Digits { piece_bits, count, widths, starts }
}

// Returns the digit that starts at bit `start`. There has to be a word after the one that it starts
// in.
pub inline fn digit_at(words: [u64], start: Size, width: DigitBits) -> F64 {
  digit_in(words[start / 64], words[start / 64 + 1], start % 64, width)
}

pub inline fn digit_in(low: u64, high: u64, shift: Int, width: DigitBits) -> F64 {
  proved require 0 <= shift < 64

  // This is F64(digit), which AVX2 has no vector instruction for.
  F64.from_bits(rounder.bits() | bits_in(low, high, shift, width)) - rounder
}

inline fn bits_in(low: u64, high: u64, shift: Int, width: DigitBits) -> u64 {
  proved require 0 <= shift < 64

  claim is_digit(result, low, high, shift, width) by bits

  ((low >> shift) | ((high <<% 1) <<% (63 - shift))) & ((u64(1) << width) - 1)
}

// Says that `digit` is the `width` bits of two words from bit `start`, and nothing else.
pub spec fn is_digit(digit: u64, low: u64, high: u64, start: Int, width: Int) -> Bool {
  every i in 0..64 {
    has_bit(digit, i) == (i < width and (has_bit(low, start + i) or has_bit(high, start + i - 64)))
  }
}
