// Three levels of a transform at once, on eight rows that stay in registers.
//
// Reducing costs almost as much as the sums that it follows, so only the rows that need it get it.
// The bounds here follow from Modulus.multiply's: a root times a row of up to c * p is at most
// (0.5 + 0.0675c) * p, and c has to be at most 7.4.

import ./rows { Modulus, Row, lanes, zero_row }
import ./twiddles { Twiddles }

pub type Tile = [Row; 8]

// Splits a block in eight. It takes rows of up to 5p, and leaves them at most 3.2p.
pub inline fn split(edit x: Tile, roots: Twiddles, modulus: Modulus) {
  // Each output is this row plus or minus three products.
  x[0] = modulus.reduce(x[0])

  // The rows that are multiplied are at most 5p, then 5.84p, and then 6.74p.
  for i in 0..4 { split_pair(edit x, i, i + 4, roots.rows[0], modulus) }
  for i in 0..2 {
    split_pair(edit x, i, i + 2, roots.rows[1], modulus)
    split_pair(edit x, i + 4, i + 6, roots.rows[2], modulus)
  }

  for i in 0..4 {
    split_pair(edit x, 2 * i, 2 * i + 1, roots.rows[3 + i], modulus)
  }
}

// Given the inverse roots, undoes `split`, apart from a factor of 8. It takes rows of up to 1.25p,
// and leaves them so.
pub inline fn merge(edit x: Tile, roots: Twiddles, modulus: Modulus) {
  // This leaves the even rows at most 2.5p, and the odd ones 0.67p.
  for i in 0..4 {
    merge_pair(edit x, 2 * i, 2 * i + 1, roots.rows[3 + i], modulus)
  }

  // This leaves the rows of each half at most 5p, 1.34p, 0.84p and 0.6p.
  for i in 0..2 {
    merge_pair(edit x, i, i + 2, roots.rows[1], modulus)
    merge_pair(edit x, i + 4, i + 6, roots.rows[2], modulus)
  }

  x[0] = modulus.reduce(x[0])
  x[4] = modulus.reduce(x[4])
  for i in 0..4 { merge_pair(edit x, i, i + 4, roots.rows[0], modulus) }
  x[1] = modulus.reduce(x[1])
  x[2] = modulus.reduce(x[2])
}

inline fn split_pair(edit x: Tile, low: Int, high: Int, root: Row, modulus: Modulus) {
  turned = modulus.product(x[high], root)
  (x[low], x[high]) = (x[low] + turned, x[low] - turned)
}

inline fn merge_pair(edit x: Tile, low: Int, high: Int, root: Row, modulus: Modulus) {
  (x[low], x[high]) = (x[low] + x[high], modulus.product(x[low] - x[high], root))
}

// Swaps rows with lanes, so that the levels inside a row can be done like the others. It goes
// through plain arrays, since only those are compiled to shuffles.
pub inline fn transposed(x: Tile) -> Tile {
  var before = [[0.0; lanes]; 8], after = [[0.0; lanes]; 8], turned = [zero_row; 8]
  for j in 0..8 { before[j] = x[j].lane }
  for j in 0..8 {
    for k in 0..lanes { after[j][k] = before[k][j] }
  }

  for j in 0..8 { turned[j] = Row { lane: after[j] } }
  turned
}
