// Convolution modulo one prime, in place.
//
// The work goes depth first, so a block that fits in a cache is finished before it leaves. That
// covers the forward transform, the products and the inverse transform together. The last levels
// are done on a *patch* of 64 rows, which is eight tiles.
//
// The splitting stops at blocks of two coefficients, which are quicker to multiply as they are. A
// spectrum is in whatever order the butterflies leave it, since only `convolve` reads it.

import ./butterflies { Tile, load, merge, split, store, transposed }
import ./primes { PrimeIndex }
import ./rows { Modulus, Multiplier, Row, zero_row }
import ./twiddles { forward_roots, inverse_roots, spread }

// A transform has at least one tile, of eight rows of eight residues.
pub const min_log_length = 6

pub const patch_rows = 64

// Only a block this long is reduced as it's split. So a row that starts at 4p goes through at most
// 13 levels without that, and ends at most 11.6p.
const least_reduced_rows = 4096

// A row has two levels inside it. What comes out can be multiplied by a spectrum of 0.63p.
claim 63 * grown(4000, (least_reduced_rows / 2).trailing_zeros() + 2) <= 100 * 7700

// The most that a row can be, in thousandths of p, after each level has added a root's product.
spec fn grown(size: Int, levels: Int) -> Int {
  if levels <= 0 { size } else { grown(size + 500 + size.ceil_div(90), levels - 1) }
}

const most_prefetched_rows = 8192

// Says which part of a transform some rows are. They start at row `start`, and have been split into
// blocks of `block_rows`.
pub data Part { prime: PrimeIndex, start: Size, block_rows: Size }

// The rows are one block, or else whole tiles and blocks from the start of one patch. Any others
// would be multiplied by the wrong roots.
pub spec fn Part.describes(self, size: Int) -> Bool {
  opaque

  @block_rows.is_power_of_two()
    and @start % max(@block_rows, patch_rows) == 0
    and if @block_rows >= patch_rows {
      size == @block_rows
    } else {
      size <= patch_rows and size % max(@block_rows, 8) == 0
    }
}

// Replaces coefficients of up to 4p with their spectrum times `scale`, which is at most 0.51p. That
// leaves each at most 0.63p.
pub fn to_spectrum(edit rows: [Row], part: Part, scale: F64) {
  proved require part.describes(rows.size)

  split_odd_levels(edit rows, part)
  each_patch(edit rows, part, :split, (at, edit patch) => {
    transform_patch(edit patch, Part { ..part, start: part.start + at }, scale)
  })
}

// Replaces each block's coefficients, of up to 4p, with its product with the block that `spectrum`
// was made from, times the scale and half the block's length. That leaves each at most 2.3p.
pub fn convolve(edit rows: [Row], spectrum: [Row], part: Part) {
  require spectrum.size == rows.size
  proved require part.describes(rows.size)

  split_odd_levels(edit rows, part)
  each_patch(edit rows, part, :split_and_merge, (at, edit patch) => {
    convolve_patch(edit patch, spectrum[at..at + patch.size], Part {
      ..part,
      start: part.start + at,
    })
  })

  merge_odd_levels(edit rows, part)
}

// The same as `convolve` with the rows' own spectrum.
pub fn square(edit rows: [Row], part: Part, scale: F64) {
  proved require part.describes(rows.size)

  split_odd_levels(edit rows, part)
  each_patch(edit rows, part, :split_and_merge, (at, edit patch) => {
    square_patch(edit patch, Part { ..part, start: part.start + at }, scale)
  })

  merge_odd_levels(edit rows, part)
}

// The levels that don't make up a pass of three come first.
fn Part.odd_levels(self) -> Int { @block_rows.trailing_zeros() % 3 }

fn split_odd_levels(edit rows: [Row], part: Part) {
  if part.odd_levels() == 1 { split_blocks<2>(edit rows, part) }
  if part.odd_levels() == 2 { split_blocks<4>(edit rows, part) }
}

fn merge_odd_levels(edit rows: [Row], part: Part) {
  if part.odd_levels() == 1 { merge_blocks<2>(edit rows, part) }
  if part.odd_levels() == 2 { merge_blocks<4>(edit rows, part) }
}

type Passes = split | split_and_merge

// Carries on after the odd levels, and calls `finish` with each patch and its index in `rows`.
fn each_patch(edit rows: [Row], part: Part, passes: Passes, finish: fn(Int, edit [Row])) {
  if rows.size <= patch_rows { return finish(0, edit rows) }
  descend(
    edit rows,
    0,
    Part { ..part, block_rows: part.block_rows >> part.odd_levels() },
    passes,
    finish,
  )
}

fn descend(
  edit rows: [Row],
  offset: Size,
  part: Part,
  passes: Passes,
  finish: fn(Int, edit [Row]),
) {
  require part.block_rows >= patch_rows

  decreases part.block_rows

  for at in 0..rows.size by part.block_rows {
    edit block = rows[at..at + part.block_rows]
    if part.block_rows == patch_rows {
      finish(offset + at, edit block)
    } else {
      whole = Part { ..part, start: part.start + at }
      split_blocks<8>(edit block, whole)
      descend(
        edit block,
        offset + at,
        Part { ..whole, block_rows: part.block_rows / 8 },
        passes,
        finish,
      )
      if passes is :split_and_merge { merge_blocks<8>(edit block, whole) }
    }
  }
}

inline fn Part.block_at(self, at: Int) -> Size { (@start + at) >> @block_rows.trailing_zeros() }

// Splits each block in n.
simd fn split_blocks<n>(edit rows: [Row], part: Part) {
  modulus = Modulus.of(part.prime)
  roots = forward_roots[part.prime]
  stride = part.block_rows / n
  for start in 0..rows.size by part.block_rows {
    edit block = rows[start..start + n * stride]
    twiddles = roots.of_block(roots.seed(part.block_at(start), modulus), modulus)
    for at in 0..stride {
      var x = load<n>(block, at, stride)
      if n == 8 and part.block_rows >= least_reduced_rows { x[0] = modulus.reduce(x[0]) }
      split(edit x, twiddles, modulus)
      store(edit block, at, stride, x)
    }
  }
}

simd fn merge_blocks<n>(edit rows: [Row], part: Part) {
  modulus = Modulus.of(part.prime)
  roots = inverse_roots[part.prime]
  stride = part.block_rows / n
  for start in 0..rows.size by part.block_rows {
    edit block = rows[start..start + n * stride]
    twiddles = roots.of_block(roots.seed(part.block_at(start), modulus), modulus)
    for at in 0..stride {
      var x = load<n>(block, at, stride)
      merge(edit x, twiddles, modulus)
      store(edit block, at, stride, x)
    }
  }
}

simd fn transform_patch(edit rows: [Row], part: Part, scale: F64) {
  modulus = Modulus.of(part.prime)
  roots = forward_roots[part.prime]
  seed = roots.seed(part.start / patch_rows, modulus)
  scaling = modulus.multiplier(Row.filled(scale))
  split_patch(edit rows, seed, part)
  for tile in 0..rows.size / 8 {
    prefetch_next_block(rows, tile, part)
    twiddles = roots.of_sixty_fourths(seed, tile, modulus)
    for half in 0..2 {
      var x = load<4>(rows, 8 * tile + half, 2)
      split(edit x, twiddles, modulus)
      for j in 0..4 { x[j] = modulus.multiply(x[j], scaling) }
      store(edit rows, 8 * tile + half, 2, x)
    }
  }
}

simd fn convolve_patch(edit rows: [Row], spectrum: [Row], part: Part) {
  require spectrum.size == rows.size

  multiply_patch(edit rows, part, (at, _) => spectrum[at])
}

simd fn square_patch(edit rows: [Row], part: Part, scale: F64) {
  modulus = Modulus.of(part.prime)
  scaling = modulus.multiplier(Row.filled(scale))
  multiply_patch(edit rows, part, (_, row) => modulus.multiply(row, scaling))
}

// `other` is given the index of a row of the spectrum and that row, and returns its counterpart.
inline fn multiply_patch(edit rows: [Row], part: Part, other: fn(Int, Row) -> Row) {
  require rows.size <= patch_rows

  modulus = Modulus.of(part.prime)
  forward = forward_roots[part.prime]
  inverse = inverse_roots[part.prime]
  seed = forward.seed(part.start / patch_rows, modulus)
  inverse_seed = inverse.seed(part.start / patch_rows, modulus)
  split_patch(edit rows, seed, part)
  for tile in 0..rows.size / 8 {
    prefetch_next_block(rows, tile, part)
    twiddles = forward.of_sixty_fourths(seed, tile, modulus)
    var low = load<4>(rows, 8 * tile, 2), high = load<4>(rows, 8 * tile + 1, 2)
    split(edit low, twiddles, modulus)
    split(edit high, twiddles, modulus)

    // Block j is now low[j] + high[j] * x, where x^2 is plus or minus the last root that split it.
    // 11.6p times 0.63p leaves at most 0.66p.
    for j in 0..4 {
      by_low = modulus.multiplier(other(8 * tile + 2 * j, low[j]))
      by_high = modulus.multiplier(other(8 * tile + 2 * j + 1, high[j]))
      straight = modulus.multiply(low[j], by_low)
      wrapped = modulus.multiply(modulus.multiply(high[j], twiddles[1 + j / 2]), by_high)
      rows[8 * tile + 2 * j] = if j % 2 == 0 { straight + wrapped } else { straight - wrapped }
      rows[8 * tile + 2 * j + 1] =
        modulus.multiply(low[j], by_high) + modulus.multiply(high[j], by_low)
    }
  }

  for tile in 0..rows.size / 8 {
    twiddles = inverse.of_sixty_fourths(inverse_seed, tile, modulus)
    var low = load<4>(rows, 8 * tile, 2), high = load<4>(rows, 8 * tile + 1, 2)
    merge(edit low, twiddles, modulus)
    merge(edit high, twiddles, modulus)
    var x: Tile = [zero_row; 8]
    for j in 0..4 { (x[2 * j], x[2 * j + 1]) = (low[j], high[j]) }
    store(edit rows, 8 * tile, 1, transposed(x))
  }

  merge_patch(edit rows, inverse_seed, part)
}

// A block's first pass would wait for memory, so its tiles are asked for while the block before is
// being finished. That only pays if both fit in a core's cache.
inline fn prefetch_next_block(rows: [Row], tile: Int, part: Part) {
  if part.block_rows <= most_prefetched_rows {
    for j in 0..8 { rows.prefetch(part.block_rows + 8 * tile + j) }
  }
}

// Splits a patch into its rows, and leaves each of those in a lane of its tile.
simd fn split_patch(edit rows: [Row], seed: Row, part: Part) {
  require rows.size <= patch_rows

  modulus = Modulus.of(part.prime)
  roots = forward_roots[part.prime]
  eighths = roots.of_eighths(seed, modulus)
  if part.block_rows >= patch_rows {
    edit patch = rows[..patch_rows]
    twiddles = roots.of_block(seed, modulus)
    for at in 0..8 {
      var x = load<8>(patch, at, 8)
      split(edit x, twiddles, modulus)
      store(edit patch, at, 8, x)
    }
  }

  for tile in 0..rows.size / 8 {
    var x = load<8>(rows, 8 * tile, 1)
    if part.block_rows >= 8 { split(edit x, spread(eighths, tile), modulus) }
    store(edit rows, 8 * tile, 1, transposed(x))
  }
}

// Undoes `split_patch`, once the tiles have been transposed back.
simd fn merge_patch(edit rows: [Row], seed: Row, part: Part) {
  require rows.size <= patch_rows

  if part.block_rows < 8 { return }
  modulus = Modulus.of(part.prime)
  roots = inverse_roots[part.prime]
  eighths = roots.of_eighths(seed, modulus)
  for tile in 0..rows.size / 8 {
    var x = load<8>(rows, 8 * tile, 1)
    merge(edit x, spread(eighths, tile), modulus)
    store(edit rows, 8 * tile, 1, x)
  }

  if part.block_rows < patch_rows { return }
  edit patch = rows[..patch_rows]
  twiddles = roots.of_block(seed, modulus)
  for at in 0..8 {
    var x = load<8>(patch, at, 8)
    merge(edit x, twiddles, modulus)
    store(edit patch, at, 8, x)
  }
}
