// Multiplies by transforms. The factor is transformed once, and the other operand a slice at a
// time.

import ./columns
import ./layout { Layout }
import ./primes { PrimeIndex }
import ./rows { Row }
import ./sixteenths { merge_product, split_number }
import ./transform { Part, patch_rows }

// Sets `spectra` to the factor's spectrum under each prime in turn.
pub fn transform_factor(factor: [u64], layout: Layout, edit spectra: [Row]) {
  require factor.size <= layout.factor_words, spectra.size == layout.operand_rows()

  for prime in 0..layout.primes {
    edit spectrum = spectra.chunk(prime, layout.rows)
    scale = columns.scale(layout, prime)
    split_number(factor, layout, prime, edit spectrum)
    each_part(edit spectrum, layout, prime, (part, edit rows) => {
      transform.to_spectrum(edit rows, part, scale)
    })
  }
}

// Sets `product` to `other` times the factor of `factor_size` words that `spectra` was made from.
pub fn multiply(
  spectra: [Row],
  factor_size: Size,
  other: [u64],
  layout: Layout,
  edit product: [u64],
  edit work: [Row],
) {
  require factor_size <= layout.factor_words, product.size == factor_size + other.size
  require spectra.size == layout.operand_rows(), work.size == layout.operand_rows()

  shape = layout.shape
  slice_words = layout.even_slice_words(other.size)
  size = layout.rows_for(factor_size, slice_words)
  if other.is_empty() { product.fill(0) }
  for start in 0..other.size by slice_words {
    end = min(start + slice_words, other.size)
    for prime in 0..layout.primes {
      edit residues = work.chunk(prime, size)
      spectrum = spectra.chunk(prime, layout.rows)
      split_number(other[start..end], layout, prime, edit residues)
      each_part(edit residues, layout, prime, (part, edit rows) => {
        transform.convolve(edit rows, spectrum[part.start..part.start + rows.size], part)
      })

      merge_product(edit residues, shape.block_rows(), prime)
    }

    // The sum so far is the factor times other[..end], so no carry leaves these words.
    filled = if start == 0 { 0 } else { factor_size }
    columns.add(work, size, layout, filled, edit product[start..factor_size + end])
  }
}

// Visits each of a transform's first blocks, or each patch if they're shorter than that.
inline fn each_part(
  edit rows: [Row],
  layout: Layout,
  prime: PrimeIndex,
  visit: fn(Part, edit [Row]),
) {
  block_rows = layout.shape.block_rows()
  size = max(block_rows, patch_rows)
  for start in 0..rows.size by size {
    visit(Part { prime, start, block_rows }, edit rows[start..min(start + size, rows.size)])
  }
}
