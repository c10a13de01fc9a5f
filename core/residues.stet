// Finds a product's columns modulo one prime. Each function fills as many rows as it's given, which
// have to be those that the layout asks for.

import ./columns
import ./layout { Layout }
import ./primes { PrimeIndex }
import ./rows { Row }
import ./sixteenths { merge_product, split_number }
import ./transform { Part, patch_rows }

pub fn of_square(words: [u64], layout: Layout, prime: PrimeIndex, edit rows: [Row]) {
  scale = columns.scale(layout, prime)
  split_number(words, layout, prime, edit rows)
  each_part(
    edit rows,
    layout,
    prime,
    (part, edit block) => transform.square(edit block, part, scale),
  )
  merge_product(edit rows, layout.shape.block_rows(), prime)
}

// Each block of the factor's spectrum is made in `spare`, and used while it's still in a cache.
// If `spare` has room for only some of the blocks, the factor is cut again for each lot of them.
pub fn of_product(
  factor: [u64],
  other: [u64],
  layout: Layout,
  prime: PrimeIndex,
  edit rows: [Row],
  edit spare: [Row],
) {
  scale = columns.scale(layout, prime)
  size = rows.size
  split_number(other, layout, prime, edit rows)
  each_part(edit rows, layout, prime, (part, edit block) => {
    at = part.start % spare.size
    if at == 0 {
      split_number(factor, layout, prime, edit spare.first_items(size - part.start), part.start)
    }

    edit spectrum = spare[at..at + block.size]
    transform.to_spectrum(edit spectrum, part, scale)
    transform.convolve(edit block, spectrum, part)
  })

  merge_product(edit rows, layout.shape.block_rows(), prime)
}

// Takes the factor as `find_spectrum` left it.
pub fn of_slice(
  spectrum: [Row],
  slice: [u64],
  layout: Layout,
  prime: PrimeIndex,
  edit rows: [Row],
) {
  split_number(slice, layout, prime, edit rows)
  each_part(edit rows, layout, prime, (part, edit block) => {
    transform.convolve(edit block, spectrum[part.start..part.start + block.size], part)
  })

  merge_product(edit rows, layout.shape.block_rows(), prime)
}

pub fn find_spectrum(factor: [u64], layout: Layout, prime: PrimeIndex, edit spectrum: [Row]) {
  require factor.size <= layout.factor_words, spectrum.size == layout.rows

  scale = columns.scale(layout, prime)
  split_number(factor, layout, prime, edit spectrum)
  each_part(edit spectrum, layout, prime, (part, edit block) => {
    transform.to_spectrum(edit block, part, scale)
  })
}

// Visits each of a transform's first blocks, or each patch if they're shorter than that.
inline fn each_part(
  edit rows: [Row],
  layout: Layout,
  prime: PrimeIndex,
  visit: fn(Part, edit [Row]),
) {
  block_rows = layout.shape.block_rows()
  size = max(block_rows, patch_rows)
  for start in 0..rows.size by size {
    visit(Part { prime, start, block_rows }, edit rows[start..min(start + size, rows.size)])
  }
}
