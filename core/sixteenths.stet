// The first four levels of a transform, which split it into sixteen blocks, and the last four of
// its inverse.
//
// A product that has no columns past its first n sixteenths is fixed by its first n blocks. So only
// those are ever made or stored, and a product just over a power of two costs little more than one
// just under it. This is van der Hoeven's truncated transform.

import ./butterflies { Tile, load, merge, split }
import ./cut { Strip, cut }
import ./layout { Layout, quick_primes }
import ./primes { PrimeIndex }
import ./quick_cut
import ./rows { Modulus, Multiplier, Row, zero_row }
import ./twiddles { Twiddles, forward_roots, inverse_roots }

// Cuts a number into pieces, splits it, and sets `rows` to the whole blocks that start at row
// `skip`. Each residue is at most 4p.
pub fn split_number(
  words: [u64],
  layout: Layout,
  prime: PrimeIndex,
  edit rows: [Row],
  skip: Size = 0,
) {
  require layout.shape.pieces(words.size) <= layout.shape.length()
  proved require prime < layout.shape.primes, skip + rows.size <= layout.shape.rows()
  proved require skip % layout.shape.block_rows() == 0, rows.size % layout.shape.block_rows() == 0

  // Either way of cutting makes the pieces that the layout was accepted for.
  claim before cut(_, bits, _, _, _, _) { bits == layout.shape.piece_bits }
  claim before quick_cut.cut(_, bits, _, _, _, _) {
    bits == layout.shape.piece_bits and prime < quick_primes
  }

  (piece_bits, block_rows) = (layout.shape.piece_bits, layout.shape.block_rows())
  is_folded = words.size > block_rows * piece_bits
  step = max(block_rows / 8, 1)
  if layout.quick_bits() is some(bits) {
    split_strips(edit rows, skip, block_rows, prime, is_folded, (first, edit strip) => {
      quick_cut.cut(words, bits, prime, first, step, edit strip)
    })
  } else {
    split_strips(edit rows, skip, block_rows, prime, is_folded, (first, edit strip) => {
      cut(words, piece_bits, prime, first, step, edit strip)
    })
  }
}

// The same for a number that's in pieces already, each of at most 64p. It fills a whole transform,
// which has to be at least twice as long as the number.
pub fn split_pieces(pieces: [Row], prime: PrimeIndex, edit rows: [Row]) {
  proved require 2 * pieces.size <= rows.size, rows.size >= 16, rows.size.is_power_of_two()

  block_rows = rows.size / 16
  width = min(block_rows, 8)
  modulus = Modulus.of(prime)
  split_strips(edit rows, 0, block_rows, prime, false, (first, edit strip) => {
    for j in 0..8 {
      for k in 0..width {
        at = j * block_rows + 8 * first + k
        strip[j * width + k] = if at < pieces.size { modulus.reduce(pieces[at]) } else { zero_row }
      }
    }
  })
}

// A number is *folded* if it reaches into the second half of the transform.
simd fn split_strips(
  edit rows: [Row],
  skip: Size,
  block_rows: Size,
  prime: PrimeIndex,
  is_folded: Bool,
  cut_strip: fn(Size, edit Strip),
) {
  modulus = Modulus.of(prime)
  roots = forward_roots[prime]
  lower_twiddles = roots.of_block(roots.seed(0, modulus), modulus)
  upper_twiddles = roots.of_block(roots.seed(1, modulus), modulus)
  width = min(block_rows, 8)
  end = skip + rows.size

  var strip: Strip = [zero_row; 128]
  for start in 0..block_rows by 8 {
    cut_strip(start / 8, edit strip)
    if skip < 8 * block_rows {
      for at in 0..width {
        var x = load<8>(strip, at, width)
        if is_folded {
          for j in 0..8 { x[j] = x[j] + strip[at + (8 + j) * width] }
        }

        split_first(edit x, lower_twiddles, modulus)
        store_wanted<8>(edit rows, start + at - skip, block_rows, x)
      }
    }

    if end <= 8 * block_rows { continue }
    for at in 0..width {
      var x = load<8>(strip, at, width)
      if is_folded {
        for j in 0..8 { x[j] = x[j] - strip[at + (8 + j) * width] }
      }

      // The first branch is compiled without the butterflies that it doesn't need.
      if end <= 12 * block_rows {
        split(edit x, upper_twiddles, modulus)
        store_wanted<4>(edit rows, 8 * block_rows + start + at - skip, block_rows, x)
      } else {
        split(edit x, upper_twiddles, modulus)
        store_wanted<8>(edit rows, 8 * block_rows + start + at - skip, block_rows, x)
      }
    }
  }
}

// Stores those of the first `count` rows that fall inside `rows`.
inline fn store_wanted<count>(edit rows: [Row], at: Int, stride: Size, x: Tile) {
  for j in 0..count {
    if 0 <= at + j * stride < rows.size { rows[at + j * stride] = x[j] }
  }
}

// The same as `split` for block 0, where seven of the twelve roots are 1. It takes rows that lie in
// a range 2.5p wide, which has 0 in it, and leaves them at most 3.6p.
inline fn split_first(edit x: Tile, twiddles: Twiddles, modulus: Modulus) {
  var upper = [zero_row; 4]
  for j in 0..4 { (x[j], upper[j]) = (x[j] + x[j + 4], x[j] - x[j + 4]) }
  split(edit upper, [twiddles[2], twiddles[5], twiddles[6]], modulus)
  for j in 0..4 { x[j + 4] = upper[j] }

  (even, odd) = (modulus.reduce(x[0] + x[2]), modulus.reduce(x[1] + x[3]))
  (straight, turned) = (modulus.reduce(x[0] - x[2]), modulus.multiply(x[1] - x[3], twiddles[4]))
  (x[0], x[1], x[2], x[3]) = (even + odd, even - odd, straight + turned, straight - turned)
}

// Replaces the first 8 to 16 blocks of a product, of up to 2.3p, with 16 times its columns. It
// mustn't have more columns than that. Each is left at most 8p.
pub fn merge_product(edit rows: [Row], block_rows: Size, prime: PrimeIndex) {
  proved require 0 < 8 * block_rows <= rows.size <= 16 * block_rows and rows.size % block_rows == 0

  match rows.size / block_rows {
    8 => merge_blocks<8>(edit rows, prime)
    9 => merge_blocks<9>(edit rows, prime)
    10 => merge_blocks<10>(edit rows, prime)
    11 => merge_blocks<11>(edit rows, prime)
    12 => merge_blocks<12>(edit rows, prime)
    13 => merge_blocks<13>(edit rows, prime)
    14 => merge_blocks<14>(edit rows, prime)
    15 => merge_blocks<15>(edit rows, prime)
    16 => merge_blocks<16>(edit rows, prime)
    else => panic("a transform has 8 to 16 blocks")
  }
}

simd fn merge_blocks<count>(edit rows: [Row], prime: PrimeIndex) {
  modulus = Modulus.of(prime)
  forward = forward_roots[prime]
  inverse = inverse_roots[prime]
  lower_twiddles = inverse.of_block(inverse.seed(0, modulus), modulus)
  upper_twiddles = BothWays {
    forward: forward.of_block(forward.seed(1, modulus), modulus),
    inverse: inverse.of_block(inverse.seed(1, modulus), modulus),
  }

  block_rows = rows.size / count
  for at in 0..block_rows {
    // The lower half is the product's low columns plus its high ones, and the upper half is the low
    // minus the high. So where the high ones are zero, the halves are equal.
    var lower = load<8>(rows, at, block_rows)
    merge_first(edit lower, lower_twiddles, modulus)
    var upper = copy lower
    for j in 0..count - 8 { upper[j] = rows[at + (8 + j) * block_rows] }
    merge_some<count - 8>(edit upper, upper_twiddles, modulus)
    for j in 0..count - 8 {
      rows[at + j * block_rows] = lower[j] + upper[j]
      rows[at + (8 + j) * block_rows] = lower[j] - upper[j]
    }

    for j in count - 8..8 { rows[at + j * block_rows] = lower[j] + lower[j] }
  }
}

// The same as `merge` for block 0.
inline fn merge_first(edit x: Tile, twiddles: Twiddles, modulus: Modulus) {
  var upper = load<4>(x, 4, 1)
  merge(edit upper, [twiddles[2], twiddles[5], twiddles[6]], modulus)

  (even, odd) = (x[0] + x[1], x[2] + x[3])
  (straight, turned) = (modulus.reduce(x[0] - x[1]), modulus.multiply(x[2] - x[3], twiddles[4]))
  lower = [
    modulus.reduce(even + odd),
    straight + turned,
    modulus.reduce(even - odd),
    straight - turned,
  ]
  for j in 0..4 {
    (x[j], x[j + 4]) = (lower[j] + upper[j], lower[j] - upper[j])
  }
}

type BothWays { forward: Twiddles, inverse: Twiddles }

// Merges a block, given only the first `given` of the rows that it splits into. In place of the
// others, `x` has what the merged block ends with. It sets the first `given` rows to what the
// merged block starts with, which is at most 5.7p, and spoils the rest.
//
// At each level, one smaller block has rows of both kinds. The work goes down through those, and
// then back up.
inline fn merge_some<given>(edit x: Tile, twiddles: BothWays, modulus: Modulus) {
  if given == 8 {
    merge(edit x, twiddles.inverse, modulus)
  } else {
    // This makes up for the levels that a smaller block won't be merged at.
    var scale = 1.0
    step_down<4, given>(edit x, edit scale, twiddles, modulus)
    step_down<2, given>(edit x, edit scale, twiddles, modulus)
    step_down<1, given>(edit x, edit scale, twiddles, modulus)
    step_up<2, given>(edit x, twiddles.inverse, modulus)
    step_up<4, given>(edit x, twiddles.inverse, modulus)
  }
}

// Works out what the half that has rows of both kinds ends with.
inline fn step_down<half, given>(
  edit x: Tile,
  edit scale: F64,
  twiddles: BothWays,
  modulus: Modulus,
) {
  start = given - given % (2 * half)
  root = (8 + start) / (2 * half) - 1
  if given % (2 * half) >= half {
    // The lower half is all given, so it's merged as usual.
    var lower = load<half>(x, start, 1), inner = [Multiplier {}; 3]
    if half >= 2 { inner[0] = twiddles.inverse[2 * root + 1] }
    if half == 4 {
      (inner[1], inner[2]) = (twiddles.inverse[3], twiddles.inverse[4])
    }

    if half == 1 { lower[0] = modulus.reduce(lower[0]) } else { merge(edit lower, inner, modulus) }
    for j in 0..half {
      x[start + j] = if scale == 1.0 { lower[j] } else { lower[j] * scale }
    }

    for j in given - half..start + half {
      x[j + half] = x[j] - modulus.multiply(x[j + half], twiddles.forward[root])
      x[j] = x[j] + x[j + half]
    }
  } else if given % (2 * half) > 0 {
    for j in start + half..start + 2 * half {
      x[j] = modulus.multiply(x[j], twiddles.forward[root])
    }

    for j in given..start + half { x[j] = x[j] + x[j + half] }
    scale *= 2.0
  }
}

// Finishes the rows that had to wait for that half.
inline fn step_up<half, given>(edit x: Tile, inverse: Twiddles, modulus: Modulus) {
  start = given - given % (2 * half)
  root = (8 + start) / (2 * half) - 1
  if given % (2 * half) >= half {
    for j in start..given - half {
      (x[j], x[j + half]) =
        (x[j] + x[j + half], modulus.multiply(x[j] - x[j + half], inverse[root]))
    }
  } else {
    for j in start..given { x[j] = x[j] - x[j + half] }
  }
}
