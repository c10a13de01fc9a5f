// Finds a product's columns modulo one prime. Each function fills as many rows as it's given, which
// have to be those that the layout asks for.

part proofs/residues

must only panic explicitly

import parallel
import ./columns
import ./layout { Layout, Shape }
import ./primes { PrimeIndex }
import ./rows { Row }
import ./sixteenths { merge_product, split_number }
import ./threading { any_threads }
import ./transform { Part, patch_rows }

// A block that's shorter than this isn't worth moving to another core.
const least_shared_rows = 8 * patch_rows

pub fn of_square<threads>(words: [u64], layout: Layout, prime: PrimeIndex, edit rows: [Row]) {
  proved require prime < layout.shape.primes, layout.is_exact_for(words.size, words.size, rows.size)

  scale = columns.scale(layout, prime)
  split_number(words, layout, prime, edit rows)
  each_part<threads>(
    edit rows,
    layout.shape,
    prime,
    (part, edit block) => transform.square(edit block, part, scale),
  )
  merge_product(edit rows, layout.shape.block_rows(), prime)
}

// Each block of the factor's spectrum is made in `spare`, and used while it's still in a cache.
// If `spare` has room for only some of the blocks, the factor is cut again for each lot of them.
pub fn of_product<threads>(
  factor: [u64],
  other: [u64],
  layout: Layout,
  prime: PrimeIndex,
  edit rows: [Row],
  edit spare: [Row],
) {
  require spare.size > 0
  proved require prime < layout.shape.primes,
    layout.is_exact_for(factor.size, other.size, rows.size)
  proved require spare.size >= rows.size
    or spare.size % max(layout.shape.block_rows(), patch_rows) == 0

  scale = columns.scale(layout, prime)
  size = rows.size
  split_number(other, layout, prime, edit rows)
  for start in 0..size by spare.size {
    proof lot_is_a_run(layout.shape, size, start, spare.size)
    edit lot = rows[start..min(start + spare.size, size)]
    edit factor_lot = spare[..lot.size]
    split_number(factor, layout, prime, edit factor_lot, start)
    first = Part { prime, start, block_rows: layout.shape.block_rows() }
    each_pair_of_parts<threads>(
      edit lot,
      edit factor_lot,
      first,
      (part, edit block, edit spectrum) => {
        transform.to_spectrum(edit spectrum, part, scale)
        transform.convolve(edit block, spectrum, part)
      },
    )
  }

  merge_product(edit rows, layout.shape.block_rows(), prime)
}

// Takes a factor of `factor_size` words as `find_spectrum` left it.
pub fn of_slice<threads>(
  spectrum: [Row],
  factor_size: ProofOnly<Size>,
  slice: [u64],
  layout: Layout,
  prime: PrimeIndex,
  edit rows: [Row],
) {
  proved require prime < layout.shape.primes,
    layout.is_exact_for(factor_size, slice.size, rows.size)
  proved require rows.size <= spectrum.size

  split_number(slice, layout, prime, edit rows)
  convolve_blocks<threads>(edit rows, spectrum, layout.shape, prime)
}

// Replaces a number that has been split into blocks with the columns of its product.
pub fn convolve_blocks<threads>(
  edit rows: [Row],
  spectrum: [Row],
  shape: Shape,
  prime: PrimeIndex,
) {
  require rows.size <= spectrum.size
  proved require shape.can_stop_at(rows.size)

  each_part<threads>(edit rows, shape, prime, (part, edit block) => {
    transform.convolve(edit block, spectrum[part.start..part.start + block.size], part)
  })

  merge_product(edit rows, shape.block_rows(), prime)
}

pub fn find_spectrum<threads>(
  factor: [u64],
  layout: Layout,
  prime: PrimeIndex,
  edit spectrum: [Row],
) {
  require factor.size <= layout.factor_words, spectrum.size == layout.rows
  proved require prime < layout.shape.primes

  scale = columns.scale(layout, prime)
  split_number(factor, layout, prime, edit spectrum)
  transform_blocks<threads>(edit spectrum, layout.shape, prime, scale)
}

// Replaces a number that has been split into blocks with its spectrum times `scale`.
pub fn transform_blocks<threads>(edit rows: [Row], shape: Shape, prime: PrimeIndex, scale: F64) {
  proved require shape.can_stop_at(rows.size)

  each_part<threads>(edit rows, shape, prime, (part, edit block) => {
    transform.to_spectrum(edit block, part, scale)
  })
}

// Visits each of a transform's first blocks, or each patch if they're shorter than that.
inline fn each_part<threads>(
  edit rows: [Row],
  shape: Shape,
  prime: PrimeIndex,
  visit: pure fn(Part, edit [Row]),
) {
  proved require shape.can_stop_at(rows.size)

  block_rows = shape.block_rows()
  spec total = rows.size
  if threads == any_threads {
    if block_rows >= least_shared_rows {
      return rows.parallel_chunks(block_rows, (start, edit block) => {
        proof part_is_whole(Part { prime, start, block_rows }, 0, total)
        visit(Part { prime, start, block_rows }, edit block)
      })
    }
  }

  size = max(block_rows, patch_rows)
  for start in 0..rows.size by size {
    proof part_is_whole(Part { prime, start, block_rows }, 0, total)
    visit(Part { prime, start, block_rows }, edit rows[start..min(start + size, rows.size)])
  }
}

// The same, for the parts from `first` on of two transforms.
inline fn each_pair_of_parts<threads>(
  edit rows: [Row],
  edit others: [Row],
  first: Part,
  visit: pure fn(Part, edit [Row], edit [Row]),
) {
  proved require is_run_of_parts(first.block_rows, first.start, rows.size), others.size == rows.size

  spec total = rows.size
  size = max(first.block_rows, patch_rows)
  if threads == any_threads {
    if first.block_rows >= least_shared_rows {
      return parallel.each_index(rows.size / size, k => {
        part = Part { ..first, start: first.start + k * size }
        proof part_is_whole(part, first.start, total)
        visit(part, edit rows.chunk(k, size), edit others.chunk(k, size))
      })
    }
  }

  for k in 0..rows.size.ceil_div(size) {
    part = Part { ..first, start: first.start + k * size }
    proof part_is_whole(part, first.start, total)
    visit(part, edit rows.chunk_up_to(k, size), edit others.chunk_up_to(k, size))
  }
}
