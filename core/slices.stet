// Multiplies by transforms, on one thread and in the caller's scratch. The factor is transformed
// once, and the other operand a slice at a time.

must only panic explicitly

import ./columns
import ./layout { Layout, shorter_needs_fewer_rows }
import ./primes { max_primes }
import ./residues
import ./rows { Row }
import ./threading { this_thread }

// Sets `product` to `factor * other`.
pub fn multiply(
  factor: [u64],
  other: [u64],
  layout: Layout,
  edit product: [u64],
  edit scratch: [Row],
) {
  require factor.size <= layout.factor_words, product.size == factor.size + other.size
  proved require scratch.size >= scratch_rows(factor.size, other.size, layout)

  half = layout.operand_rows()
  if other.size > layout.slice_words {
    for prime in 0..layout.shape.primes {
      residues.find_spectrum<this_thread>(
        factor,
        layout,
        prime,
        edit scratch.chunk(prime, layout.rows),
      )
    }

    return multiply_kept(
      scratch[..half],
      factor.size,
      other,
      layout,
      edit product,
      edit scratch[half..],
    )
  }

  size = layout.rows_for(factor.size, other.size)
  is_square = factor == other
  for prime in 0..layout.shape.primes {
    edit rest = scratch[prime * size..]
    if is_square {
      residues.of_square<this_thread>(factor, layout, prime, edit rest[..size])
    } else {
      residues.of_product<this_thread>(
        factor,
        other,
        layout,
        prime,
        edit rest[..size],
        edit rest[size..],
      )
    }
  }

  add_columns(scratch, size, layout, 0, edit product)
}

// One slice needs the factor under only one prime at a time.
spec fn scratch_rows(factor_size: Size, other_size: Size, layout: Layout) -> Int {
  require factor_size <= layout.factor_words

  if other_size > layout.slice_words {
    2 * layout.operand_rows()
  } else {
    (layout.shape.primes + 1) * layout.rows_for(factor_size, other_size)
  }
}

// Sets `product` to `other` times a factor of `factor_size` words. `spectra` has its spectrum under
// each prime in turn.
pub fn multiply_kept(
  spectra: [Row],
  factor_size: Size,
  other: [u64],
  layout: Layout,
  edit product: [u64],
  edit scratch: [Row],
) {
  require factor_size <= layout.factor_words, spectra.size == layout.operand_rows()
  require product.size == factor_size + other.size
  require scratch.size
    >= layout.shape.primes * layout.rows_for(factor_size, layout.even_slice_words(other.size))

  // Callers have to prove it too, so it never fails on the scratch that a Factor announces.
  proved require scratch.size
    >= layout.shape.primes * layout.rows_for(factor_size, layout.even_slice_words(other.size))

  each_slice(factor_size, other, layout, edit product, (slice, filled, edit sum) => {
    // The scratch has room for the longest slice, and so for this one.
    proof shorter_needs_fewer_rows(
      layout,
      factor_size,
      layout.even_slice_words(other.size),
      slice.size,
    )
    add_slice(spectra, factor_size, slice, layout, filled, edit sum, edit scratch)
  })
}

fn add_slice(
  spectra: [Row],
  factor_size: Size,
  slice: [u64],
  layout: Layout,
  filled: Size,
  edit sum: [u64],
  edit scratch: [Row],
) {
  require factor_size <= layout.factor_words, slice.size <= layout.slice_words
  require spectra.size == layout.operand_rows()
  require scratch.size >= layout.shape.primes * layout.rows_for(factor_size, slice.size)
  proved require filled <= sum.size == factor_size + slice.size

  size = layout.rows_for(factor_size, slice.size)
  for prime in 0..layout.shape.primes {
    residues.of_slice<this_thread>(
      spectra.chunk(prime, layout.rows),
      proof_only(factor_size),
      slice,
      layout,
      prime,
      edit scratch.chunk(prime, size),
    )
  }

  add_columns(scratch, size, layout, filled, edit sum)
}

// Calls `add` with each slice, and the words that its product goes in. Its second argument says how
// many of those the earlier slices have filled.
pub inline fn each_slice(
  factor_size: Size,
  other: [u64],
  layout: Layout,
  edit product: [u64],
  add: fn([u64], Size, edit [u64]),
) {
  require product.size == factor_size + other.size

  slice_words = layout.even_slice_words(other.size)
  if other.is_empty() { product.fill(0) }
  var start: Size = 0
  while start < other.size {
    // The sum will be the factor times other[..end], so no carry leaves these words.
    end = min(start + slice_words, other.size)
    add(
      other[start..end],
      if start == 0 { 0 } else { factor_size },
      edit product[start..factor_size + end],
    )
    start = end
  }
}

// `scratch` starts with `size` rows for each prime in turn.
fn add_columns(scratch: [Row], size: Size, layout: Layout, filled: Size, edit sum: [u64]) {
  proved require layout.shape.primes * size <= scratch.size, filled <= sum.size
  proved require layout.shape.can_stop_at(size)

  var shares = [scratch; max_primes]
  for prime in 0..layout.shape.primes { shares[prime] = scratch.chunk(prime, size) }
  _ = columns.add(shares[..layout.shape.primes], layout, 0, filled, edit sum)
}
