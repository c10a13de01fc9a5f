// Up to three levels of a transform at once, on rows that stay in registers.
//
// Reducing costs more than the sums that it follows, so only the rows that need it get it. The
// bounds here follow from Modulus.multiply's: a root times a row of up to c * p is at most
// (0.5 + c / 90) * p, and c has to be at most 15.

import ./rows { Modulus, Multiplier, Row, lanes, zero_row }

pub type Tile = [Row; 8]

// Splits a block of n rows, which is 2, 4 or 8, into single rows. It takes the first n - 1 of the
// block's twiddles. Each level adds a product to each row, and nothing is reduced.
pub inline fn split<n, m>(edit x: [Row; n], roots: [Multiplier; m], modulus: Modulus) {
  split_level(edit x, 1, roots, modulus)
  if n >= 4 { split_level(edit x, 2, roots, modulus) }
  if n >= 8 { split_level(edit x, 4, roots, modulus) }
}

// Given the inverse roots, undoes `split`, apart from a factor of n. It takes rows of up to 2.3p,
// and leaves them so.
pub inline fn merge<n, m>(edit x: [Row; n], roots: [Multiplier; m], modulus: Modulus) {
  if n >= 8 { merge_level(edit x, 4, roots, modulus) }
  if n >= 4 { merge_level(edit x, 2, roots, modulus) }
  if n >= 8 {
    // The rows of each half are now at most 9.2p, 1.11p, 0.61p and 0.52p.
    x[0] = modulus.reduce(x[0])
    x[4] = modulus.reduce(x[4])
  }

  merge_level(edit x, 1, roots, modulus)
  if n < 8 { x[0] = modulus.reduce(x[0]) }
}

inline fn split_level<n, m>(
  edit x: [Row; n],
  blocks: Int,
  roots: [Multiplier; m],
  modulus: Modulus,
) {
  half = n / 2 / blocks
  for pair in 0..n / 2 {
    low = pair + pair / half * half
    turned = modulus.multiply(x[low + half], roots[blocks - 1 + pair / half])
    (x[low], x[low + half]) = (x[low] + turned, x[low] - turned)
  }
}

inline fn merge_level<n, m>(
  edit x: [Row; n],
  blocks: Int,
  roots: [Multiplier; m],
  modulus: Modulus,
) {
  half = n / 2 / blocks
  for pair in 0..n / 2 {
    low = pair + pair / half * half
    turned = modulus.multiply(x[low] - x[low + half], roots[blocks - 1 + pair / half])
    (x[low], x[low + half]) = (x[low] + x[low + half], turned)
  }
}

// Swaps rows with lanes, so that the levels inside a row can be done like the others. It goes
// through plain arrays, since only those are compiled to shuffles.
pub inline fn transposed(x: Tile) -> Tile {
  var before = [[0.0; lanes]; 8], after = [[0.0; lanes]; 8], turned = [zero_row; 8]
  for j in 0..8 { before[j] = x[j].lane }
  for j in 0..8 {
    for k in 0..lanes { after[j][k] = before[k][j] }
  }

  for j in 0..8 { turned[j] = Row { lane: after[j] } }
  turned
}

pub inline fn load<n>(rows: [Row], at: Int, stride: Int) -> [Row; n] {
  var x = [zero_row; n]
  for j in 0..n { x[j] = rows[at + j * stride] }
  x
}

pub inline fn store<n>(edit rows: [Row], at: Int, stride: Int, x: [Row; n]) {
  for j in 0..n { rows[at + j * stride] = x[j] }
}
