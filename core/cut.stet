// Cuts a number into pieces, and takes each piece modulo each prime.

import ./digits { BatchWords, Digits, batch_rows, max_piece_digits }
import ./layout { Shape, max_piece_bits }
import ./rows { Modulus, Row, zero_row }

// Fills `residues` with a whole transform's rows for each prime in turn. Each residue is at most
// 0.5p.
pub simd fn cut(words: [u64], shape: Shape, edit residues: [Row]) {
  require residues.size % shape.rows() == 0, shape.pieces(words.size) <= shape.length()

  digits = Digits.of(shape.piece_bits)
  batches = words.size.ceil_div(shape.piece_bits)
  var padded: BatchWords = [0; max_piece_bits + 1]
  var planes = [[zero_row; batch_rows]; max_piece_digits]
  for batch in 0..batches {
    part = words.chunk_up_to(batch, shape.piece_bits)
    padded[..part.size].copy_from(part)
    padded[part.size..shape.piece_bits].fill(0)

    for j in 0..digits.count {
      for row in 0..batch_rows { planes[j][row] = digits.row(padded, row, j) }
    }

    for prime in 0..residues.size / shape.rows() {
      edit tile = residues.chunk(prime, shape.rows()).chunk(batch, batch_rows)
      modulus = Modulus.of(prime)

      // Horner's rule. Multiplying by a power of two is exact, and gives at most 2^48 * p.
      var sums = copy planes[digits.count - 1]
      for j in reverse 0..digits.count - 1 {
        base = Row.filled(F64(1 << digits.widths[j]))
        for row in 0..batch_rows {
          sums[row] = modulus.reduce(modulus.reduce(sums[row]) * base) + planes[j][row]
        }
      }

      for row in 0..batch_rows { tile[row] = modulus.reduce(sums[row]) }
    }
  }

  for prime in 0..residues.size / shape.rows() {
    residues.chunk(prime, shape.rows())[batches * batch_rows..].fill(zero_row)
  }
}
