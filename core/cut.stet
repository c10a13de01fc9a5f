// Cuts a number into pieces, and takes each piece modulo a prime.

import ./digits { BatchWords, Digits, batch_rows }
import ./layout { PieceBits, max_piece_bits }
import ./primes { PrimeIndex }
import ./rows { Modulus, Row, zero_row }

// A tile from each sixteenth of a transform.
pub type Strip = [Row; 16 * batch_rows]

// Sets the strip's tiles to the residues of batches `first`, `first + step` and so on, each at most
// 0.5p. It leaves alone the tiles that would be past the number's end even if `first` were 0.
pub simd fn cut(
  words: [u64],
  piece_bits: PieceBits,
  prime: PrimeIndex,
  first: Size,
  step: Size,
  edit strip: Strip,
) {
  digits = Digits.of(piece_bits)
  modulus = Modulus.of(prime)
  var padded: BatchWords = [0; max_piece_bits + 1]
  for tile in 0..words.size.ceil_div(step * piece_bits) {
    start = min((first + tile * step) * piece_bits, words.size)
    part = words[start..].first_items(piece_bits)
    padded[..part.size].copy_from(part)
    padded[part.size..piece_bits].fill(0)

    // Horner's rule. Multiplying by a power of two is exact, and gives at most 2^48 * p.
    var sums = [zero_row; batch_rows]
    for j in reverse 0..digits.count {
      base = Row.filled(F64(1 << digits.widths[j]))
      for row in 0..batch_rows {
        sums[row] = modulus.reduce(modulus.reduce(sums[row] * base) + digits.row(padded, row, j))
      }
    }

    for row in 0..batch_rows { strip[batch_rows * tile + row] = sums[row] }
  }
}
