// Multiplies by transforms. The factor is transformed once, and the other operand a slice at a
// time.

import ./columns
import ./layout { Layout }
import ./primes { PrimeIndex }
import ./rows { Row }
import ./sixteenths { merge_product, split_number }
import ./threading { all_threads, least_threaded_rows }
import ./transform { Part, patch_rows }

// A square needs no room for the factor's spectrum. A product of one slice needs it only briefly.
pub type Method = square | one_slice | many_slices

pub fn Method.of(factor: [u64], other: [u64], layout: Layout) -> Method {
  if other.size > layout.slice_words {
    :many_slices
  } else if factor == other {
    :square
  } else {
    :one_slice
  }
}

// Returns how many rows of scratch `multiply` needs.
pub fn Method.scratch_rows(self, layout: Layout) -> Size {
  claim result <= 2 * layout.operand_rows()

  if self is :square { layout.operand_rows() } else { 2 * layout.operand_rows() }
}

// Sets `product` to `factor * other`, by the method that `Method.of` gave for them.
pub fn multiply<threads>(
  factor: [u64],
  other: [u64],
  method: Method,
  layout: Layout,
  edit product: [u64],
  edit scratch: [Row],
) {
  require factor.size <= layout.factor_words, product.size == factor.size + other.size
  require scratch.size >= method.scratch_rows(layout)

  if method is :many_slices {
    half = layout.operand_rows()
    transform_factor<threads>(factor, layout, edit scratch[..half])
    return multiply_slices<threads>(
      scratch[..half],
      factor.size,
      other,
      layout,
      edit product,
      edit scratch[half..],
    )
  }

  size = layout.rows_for(factor.size, other.size)
  edit work = scratch[..method.scratch_rows(layout)]
  each_prime<threads>(edit work, layout, (prime, edit rows) => {
    if method is :square {
      square(factor, layout, prime, edit rows[..size])
    } else {
      convolve(factor, other, layout, prime, edit rows[..size], edit rows[size..])
    }
  })

  columns.add<threads>(work, size, layout, 0, edit product)
}

fn square(words: [u64], layout: Layout, prime: PrimeIndex, edit residues: [Row]) {
  scale = columns.scale(layout, prime)
  split_number(words, layout, prime, edit residues)
  each_part(
    edit residues,
    layout,
    prime,
    (part, edit rows) => transform.square(edit rows, part, scale),
  )
  merge_product(edit residues, layout.shape.block_rows(), prime)
}

// Each block of the factor's spectrum is used as soon as it's made, while it's still in a cache.
fn convolve(
  factor: [u64],
  other: [u64],
  layout: Layout,
  prime: PrimeIndex,
  edit residues: [Row],
  edit spare: [Row],
) {
  scale = columns.scale(layout, prime)
  split_number(other, layout, prime, edit residues)
  split_number(factor, layout, prime, edit spare[..residues.size])
  each_part(edit residues, layout, prime, (part, edit rows) => {
    edit spectrum = spare[part.start..part.start + rows.size]
    transform.to_spectrum(edit spectrum, part, scale)
    transform.convolve(edit rows, spectrum, part)
  })

  merge_product(edit residues, layout.shape.block_rows(), prime)
}

// Sets `spectra` to the factor's spectrum under each prime in turn.
pub fn transform_factor<threads>(factor: [u64], layout: Layout, edit spectra: [Row]) {
  require factor.size <= layout.factor_words, spectra.size == layout.operand_rows()

  each_prime<threads>(edit spectra, layout, (prime, edit spectrum) => {
    scale = columns.scale(layout, prime)
    split_number(factor, layout, prime, edit spectrum)
    each_part(edit spectrum, layout, prime, (part, edit rows) => {
      transform.to_spectrum(edit rows, part, scale)
    })
  })
}

// Returns how many rows of scratch `multiply_slices` needs.
pub fn slice_rows(factor_size: Size, other_size: Size, layout: Layout) -> Size {
  require factor_size <= layout.factor_words

  claim result <= layout.operand_rows()

  layout.primes * layout.rows_for(factor_size, layout.even_slice_words(other_size))
}

// Sets `product` to `other` times the factor of `factor_size` words that `spectra` was made from.
pub fn multiply_slices<threads>(
  spectra: [Row],
  factor_size: Size,
  other: [u64],
  layout: Layout,
  edit product: [u64],
  edit scratch: [Row],
) {
  require factor_size <= layout.factor_words, product.size == factor_size + other.size
  require spectra.size == layout.operand_rows()

  slice_words = layout.even_slice_words(other.size)
  edit work = scratch[..slice_rows(factor_size, other.size, layout)]
  if other.is_empty() { product.fill(0) }
  for start in 0..other.size by slice_words {
    end = min(start + slice_words, other.size)
    each_prime<threads>(edit work, layout, (prime, edit residues) => {
      spectrum = spectra.chunk(prime, layout.rows)
      split_number(other[start..end], layout, prime, edit residues)
      each_part(edit residues, layout, prime, (part, edit rows) => {
        transform.convolve(edit rows, spectrum[part.start..part.start + rows.size], part)
      })

      merge_product(edit residues, layout.shape.block_rows(), prime)
    })

    // The sum so far is the factor times other[..end], so no carry leaves these words.
    filled = if start == 0 { 0 } else { factor_size }
    columns.add<threads>(
      work,
      work.size / layout.primes,
      layout,
      filled,
      edit product[start..factor_size + end],
    )
  }
}

// Gives each prime an equal share of `rows`, and a thread of its own if that's worthwhile.
inline fn each_prime<threads>(edit rows: [Row], layout: Layout, visit: pure fn(Int, edit [Row])) {
  size = rows.size / layout.primes
  if threads == all_threads {
    if layout.rows >= least_threaded_rows {
      return rows.parallel_chunks(size, (start, edit share) => visit(start / size, edit share))
    }
  }

  for prime in 0..layout.primes { visit(prime, edit rows.chunk(prime, size)) }
}

// Visits each of a transform's first blocks, or each patch if they're shorter than that.
inline fn each_part(
  edit rows: [Row],
  layout: Layout,
  prime: PrimeIndex,
  visit: fn(Part, edit [Row]),
) {
  block_rows = layout.shape.block_rows()
  size = max(block_rows, patch_rows)
  for start in 0..rows.size by size {
    visit(Part { prime, start, block_rows }, edit rows[start..min(start + size, rows.size)])
  }
}
