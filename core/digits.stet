// A piece is too wide for a float, so on its way in and out it's handled as a few *digits* of
// nearly equal width. Pieces are handled a *batch* at a time. A batch of 64 pieces of n bits is
// exactly n words, and makes one tile of residues for each prime.

import ./layout { PieceBits }

pub const batch_pieces = 64
pub const batch_rows = 8

// A digit is then less than 0.55p.
const max_digit_bits = 48

pub const max_piece_digits = 4

pub type DigitBits = Int where 24 <= it <= max_digit_bits

// The widths of a piece's digits, with the lowest first. Only the first `count` are used.
pub data Digits {
  count: Int where 1 <= it <= max_piece_digits,
  widths: [DigitBits; max_piece_digits],
}

pub fn Digits.of(piece_bits: PieceBits) -> Digits {
  count = piece_bits.ceil_div(max_digit_bits)
  var widths: [DigitBits; max_piece_digits] = [max_digit_bits; max_piece_digits]
  for j in 0..count { widths[j] = (piece_bits + j) / count }
  Digits { count, widths }
}

// Returns the digit that starts at bit `start`. There has to be a word after the one that it starts
// in.
pub inline fn digit_at(words: [u64], start: Size, width: DigitBits) -> Int {
  at = start / 64
  shift = start % 64
  bits = (words[at] >> shift) | ((words[at + 1] <<% 1) <<% (63 - shift))
  Int(bits & ((u64(1) << width) - 1))
}
