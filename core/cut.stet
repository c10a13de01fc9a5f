// Cuts a number into pieces, and takes each piece modulo a prime.

import ./butterflies { transposed }
import ./bit_fields { Fields, batch_rows, field_in }
import ./layout { PieceBits, max_piece_bits }
import ./primes { PrimeIndex }
import ./rows { Modulus, Row, lanes, zero_row }

// A tile from each sixteenth of a transform.
pub type Strip = [Row; 16 * batch_rows]

// The words of eight batches, with a batch in each lane, so that a field is at the same place in
// every lane. There's at least one more, for the last field to read past.
type Words = [[u64; lanes]; (max_piece_bits / lanes + 1) * lanes]

// Sets the strip's tiles to the residues of batches `first`, `first + step` and so on, each at most
// 0.5p. It may leave alone the tiles that would be past the number's end even if `first` were 0.
pub simd fn cut(
  words: [u64],
  piece_bits: PieceBits,
  prime: PrimeIndex,
  first: Size,
  step: Size,
  edit strip: Strip,
) {
  fields = Fields.of(piece_bits)
  modulus = Modulus.of(prime)
  tiles = words.size.ceil_div(step * piece_bits)
  var batches: Words = [[0; lanes]; (max_piece_bits / lanes + 1) * lanes]
  for tile in 0..tiles by lanes {
    for at in 0..=piece_bits by lanes {
      load_across(
        words,
        (first + tile * step) * piece_bits + at,
        step * piece_bits,
        edit batches[at..at + lanes],
      )
    }

    for row in 0..batch_rows {
      // The next strip will need the next batches. One is asked for with each row.
      next = (first + 1 + (tile + row) * step) * piece_bits
      for at in lanes..piece_bits + 2 * lanes by lanes { words.prefetch(next + at) }

      // Horner's rule. Multiplying by a power of two is exact, and gives at most 2^48 * p.
      var sums = [zero_row; lanes]
      for j in reverse 0..fields.count {
        base = Row.filled(F64(1 << fields.widths[j]))
        for k in 0..lanes {
          field = field_across(
            batches,
            (lanes * row + k) * piece_bits + fields.starts[j],
            fields.widths[j],
          )
          sums[k] = modulus.reduce(modulus.reduce(sums[k] * base) + field)
        }
      }

      rows = transposed(sums)
      for k in 0..lanes { strip[batch_rows * (tile + k) + row] = rows[k] }
    }
  }
}

// Sets lane k of eight rows to the words from `start + k * stride`, with zeros past the end.
inline fn load_across(words: [u64], start: Size, stride: Size, edit rows: [[u64; lanes]]) {
  require rows.size == lanes

  claim every j in 0..lanes {
    every k in 0..lanes { rows[j][k] == (words.get(start + k * stride + j) else 0) }
  }

  var before = [[u64(0); lanes]; lanes], after = [[u64(0); lanes]; lanes]
  for k in 0..lanes {
    rest = words[min(start + k * stride, words.size)..]
    if rest.size >= lanes {
      for j in 0..lanes { before[k][j] = rest[j] }
    } else if rest.size > 0 {
      var padded = [u64(0); lanes]
      padded[..rest.size].copy_from(rest)
      before[k] = padded
    }
  }

  for j in 0..lanes {
    for k in 0..lanes { after[j][k] = before[k][j] }
  }

  for j in 0..lanes { rows[j] = after[j] }
}

inline fn field_across(batches: Words, start: Size, width: bit_fields.FieldBits) -> Row {
  (low, high) = (batches[start / 64], batches[start / 64 + 1])
  var lane = [0.0; lanes]
  for k in 0..lanes { lane[k] = field_in(low[k], high[k], start % 64, width) }
  Row { lane }
}
