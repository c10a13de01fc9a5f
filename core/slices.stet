// Multiplies by transforms. The factor is transformed once, and the other operand a slice at a
// time.

import ./cut { cut }
import ./layout { Layout }
import ./recombine
import ./rows { Row }
import ./transform

// Sets `spectra` to the factor's spectrum under each prime in turn.
pub fn transform_factor(factor: [u64], layout: Layout, edit spectra: [Row]) {
  require factor.size <= layout.factor_words, spectra.size == layout.operand_rows()

  shape = layout.shape
  cut(factor, shape, edit spectra)
  for prime in 0..layout.primes {
    scale = recombine.scale(layout.primes, shape.log_length, prime)
    transform.to_spectrum(
      edit spectra.chunk(prime, shape.rows()),
      transform.Part { prime, start: 0, block_rows: shape.rows() },
      scale,
    )
  }
}

// Sets `product` to `other` times the factor of `factor_size` words that `spectra` was made from.
pub fn multiply(
  spectra: [Row],
  factor_size: Size,
  other: [u64],
  layout: Layout,
  edit product: [u64],
  edit work: [Row],
) {
  require factor_size <= layout.factor_words, product.size == factor_size + other.size
  require spectra.size == layout.operand_rows(), work.size == layout.operand_rows()

  shape = layout.shape
  product[..factor_size].fill(0)
  for start in 0..other.size by layout.slice_words {
    end = min(start + layout.slice_words, other.size)
    cut(other[start..end], shape, edit work)
    for prime in 0..layout.primes {
      spectrum = spectra.chunk(prime, shape.rows())
      transform.convolve(edit work.chunk(prime, shape.rows()), spectrum, transform.Part {
        prime,
        start: 0,
        block_rows: shape.rows(),
      })
    }

    // The sum so far is the factor times other[..end], so no carry leaves these words.
    product[factor_size + start..factor_size + end].fill(0)
    recombine.add_columns(
      work,
      layout.primes,
      shape.piece_bits,
      edit product[start..factor_size + end],
    )
  }
}
