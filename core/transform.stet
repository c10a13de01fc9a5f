// Cyclic convolution modulo one prime, in place.
//
// The work goes depth first, so a block that fits in a cache is finished before it leaves. In
// `convolve` that covers the forward transform, the products and the inverse transform together.
// A spectrum is in whatever order the butterflies leave it, since only `convolve` reads it.

import ./butterflies { Tile, merge, split, transposed }
import ./primes { PrimeIndex, max_log_length }
import ./rows { Modulus, Row, zero_row }
import ./twiddles { Roots, Twiddles, forward_roots, inverse_roots }

// A transform has at least one tile, of eight rows of eight residues.
pub const min_log_length = 6

// Each pass does three levels, and keeps its own place among the roots.
const max_passes = max_log_length / 3

// Replaces coefficients of up to 1.25p with their spectrum times `scale`, which is at most 0.54p.
// That leaves each at most 0.72p.
pub fn to_spectrum(edit rows: [Row], scale: F64, prime: PrimeIndex) {
  require rows.size >= 8, rows.size.is_power_of_two()

  var forward = [Twiddles {}; max_passes]
  blocks = top_blocks(rows.size)
  split_top(edit rows, blocks, prime)
  transform_group(edit rows, rows.size / blocks, 0, scale, edit forward, prime)
}

// Replaces coefficients of up to 1.25p with their cyclic convolution with those that `spectrum` was
// made from, times its scale and the length. That leaves each at most 5p.
pub fn convolve(edit rows: [Row], spectrum: [Row], prime: PrimeIndex) {
  require rows.size >= 8, rows.size.is_power_of_two(), spectrum.size == rows.size

  var forward = [Twiddles {}; max_passes], inverse = [Twiddles {}; max_passes]
  blocks = top_blocks(rows.size)
  split_top(edit rows, blocks, prime)
  convolve_group(edit rows, spectrum, rows.size / blocks, 0, edit forward, edit inverse, prime)
  merge_top(edit rows, blocks, prime)
}

// The levels that don't make up a pass of three come first, where nearly all the roots are 1. They
// leave 1, 2 or 4 blocks.
fn top_blocks(row_count: Int) -> Int { 1 << (row_count.trailing_zeros() % 3) }

// `rows` holds the blocks of one group. `forward` has the roots for this pass, and then the rest.
fn transform_group(
  edit rows: [Row],
  block_size: Int,
  group: Int,
  scale: F64,
  edit forward: [Twiddles],
  prime: PrimeIndex,
) {
  require forward.size <= max_passes

  decreases forward.size

  enter_group(edit forward[0], group, forward_roots[prime], prime)
  if block_size == 8 {
    return transform_tiles(edit rows, group, scale, edit forward, prime)
  }

  for block in 0..rows.size / block_size {
    edit part = rows.chunk(block, block_size)
    split_block(edit part, forward[0], block, prime)
    transform_group(edit part, block_size / 8, 8 * group + block, scale, edit forward[1..], prime)
  }
}

fn convolve_group(
  edit rows: [Row],
  spectrum: [Row],
  block_size: Int,
  group: Int,
  edit forward: [Twiddles],
  edit inverse: [Twiddles],
  prime: PrimeIndex,
) {
  require forward.size <= max_passes

  decreases forward.size

  enter_group(edit forward[0], group, forward_roots[prime], prime)
  enter_group(edit inverse[0], group, inverse_roots[prime], prime)
  if block_size == 8 {
    return convolve_tiles(edit rows, spectrum, group, edit forward, edit inverse, prime)
  }

  for block in 0..rows.size / block_size {
    edit part = rows.chunk(block, block_size)
    split_block(edit part, forward[0], block, prime)
    convolve_group(
      edit part,
      spectrum.chunk(block, block_size),
      block_size / 8,
      8 * group + block,
      edit forward[1..],
      edit inverse[1..],
      prime,
    )

    merge_block(edit part, inverse[0], block, prime)
  }
}

simd fn enter_group(edit twiddles: Twiddles, group: Int, roots: Roots, prime: PrimeIndex) {
  twiddles.move_to(group, roots, Modulus.of(prime))
}

simd fn split_block(edit rows: [Row], group: Twiddles, block: Int, prime: PrimeIndex) {
  modulus = Modulus.of(prime)
  roots = group.of_block(block)
  stride = rows.size / 8
  for at in 0..stride {
    var x = load(rows, at, stride)
    split(edit x, roots, modulus)
    store(edit rows, at, stride, x)
  }
}

simd fn merge_block(edit rows: [Row], group: Twiddles, block: Int, prime: PrimeIndex) {
  modulus = Modulus.of(prime)
  roots = group.of_block(block)
  stride = rows.size / 8
  for at in 0..stride {
    var x = load(rows, at, stride)
    merge(edit x, roots, modulus)
    store(edit rows, at, stride, x)
  }
}

// Does the last two passes on a group of tiles. Each has a loop of its own, so that the processor
// can overlap one tile's work with the next one's.
simd fn transform_tiles(
  edit rows: [Row],
  group: Int,
  scale: F64,
  edit forward: [Twiddles],
  prime: PrimeIndex,
) {
  modulus = Modulus.of(prime)
  split_tiles(edit rows, forward[0], modulus)
  for tile in 0..rows.size / 8 {
    forward[1].move_to(8 * group + tile, forward_roots[prime], modulus)
    var x = load(rows, 8 * tile, 1)
    split(edit x, forward[1], modulus)
    for j in 0..8 { x[j] = modulus.product(x[j], Row.filled(scale)) }
    store(edit rows, 8 * tile, 1, x)
  }
}

simd fn convolve_tiles(
  edit rows: [Row],
  spectrum: [Row],
  group: Int,
  edit forward: [Twiddles],
  edit inverse: [Twiddles],
  prime: PrimeIndex,
) {
  require spectrum.size == rows.size

  modulus = Modulus.of(prime)
  split_tiles(edit rows, forward[0], modulus)
  for tile in 0..rows.size / 8 {
    forward[1].move_to(8 * group + tile, forward_roots[prime], modulus)
    var x = load(rows, 8 * tile, 1)
    split(edit x, forward[1], modulus)

    // 3.2p times 0.72p leaves at most 0.79p.
    for j in 0..8 { x[j] = modulus.product(x[j], spectrum[8 * tile + j]) }
    store(edit rows, 8 * tile, 1, x)
  }

  for tile in 0..rows.size / 8 {
    inverse[1].move_to(8 * group + tile, inverse_roots[prime], modulus)
    var x = load(rows, 8 * tile, 1)
    merge(edit x, inverse[1], modulus)
    store(edit rows, 8 * tile, 1, transposed(x))
  }

  for tile in 0..rows.size / 8 {
    var x = load(rows, 8 * tile, 1)
    merge(edit x, inverse[0].of_block(tile), modulus)
    store(edit rows, 8 * tile, 1, x)
  }
}

// Splits each tile into its rows, and leaves each of those in a lane.
inline fn split_tiles(edit rows: [Row], group: Twiddles, modulus: Modulus) {
  for tile in 0..rows.size / 8 {
    var x = load(rows, 8 * tile, 1)
    split(edit x, group.of_block(tile), modulus)
    store(edit rows, 8 * tile, 1, transposed(x))
  }
}

simd fn split_top(edit rows: [Row], blocks: Int, prime: PrimeIndex) {
  if blocks == 2 { return add_and_subtract_halves(edit rows) }
  if blocks == 4 {
    modulus = Modulus.of(prime)
    root = forward_roots[prime].quarter_turn()
    n = rows.size / 4
    for at in 0..n {
      (a, b, c, d) = (rows[at], rows[at + n], rows[at + 2 * n], rows[at + 3 * n])
      turned = modulus.product(b - d, root)
      rows[at] = (a + c) + (b + d)
      rows[at + n] = (a + c) - (b + d)
      rows[at + 2 * n] = (a - c) + turned
      rows[at + 3 * n] = (a - c) - turned
    }
  }
}

simd fn merge_top(edit rows: [Row], blocks: Int, prime: PrimeIndex) {
  if blocks == 2 { return add_and_subtract_halves(edit rows) }
  if blocks == 4 {
    modulus = Modulus.of(prime)
    root = inverse_roots[prime].quarter_turn()
    n = rows.size / 4
    for at in 0..n {
      (a, b, c, d) = (rows[at], rows[at + n], rows[at + 2 * n], rows[at + 3 * n])
      turned = modulus.product(c - d, root)
      rows[at] = (a + b) + (c + d)
      rows[at + n] = (a - b) + turned
      rows[at + 2 * n] = (a + b) - (c + d)
      rows[at + 3 * n] = (a - b) - turned
    }
  }
}

inline fn add_and_subtract_halves(edit rows: [Row]) {
  n = rows.size / 2
  for at in 0..n {
    (rows[at], rows[at + n]) = (rows[at] + rows[at + n], rows[at] - rows[at + n])
  }
}

inline fn load(rows: [Row], at: Int, stride: Int) -> Tile {
  var x = [zero_row; 8]
  for j in 0..8 { x[j] = rows[at + j * stride] }
  x
}

inline fn store(edit rows: [Row], at: Int, stride: Int, x: Tile) {
  for j in 0..8 { rows[at + j * stride] = x[j] }
}
