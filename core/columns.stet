// Turns the residues of a product's columns into its words, by whichever code suits the layout.

import parallel
import ./digits { low_digit_bits }
import ./layout { Layout }
import ./primes { PrimeIndex, max_primes, primes }
import ./quick_recombine
import ./recombine
import ./rows { Modulus, Row }
import ./schoolbook
import ./threading { all_threads, least_threaded_rows }

// Threads share a product out in parts of whole batches.
const max_parts = 64
const least_part_batches = 4

// Returns the scale to give a factor's spectrum, so that a convolution leaves what `add` needs.
// It's at most 0.51p.
pub fn scale(layout: Layout, prime: PrimeIndex) -> F64 {
  // The transforms multiply by half the length of sixteen blocks.
  over_length = F64(-((primes[prime] - 1) >> (6 + layout.shape.block_rows().trailing_zeros())))
  modulus = Modulus.of(prime)
  rest = if layout.quick_bits() is none {
    Row.filled(recombine.scale(layout.primes, prime))
  } else {
    // Cutting divides each operand by its low digit's base.
    modulus.reduce(Row.filled(F64(1 << low_digit_bits) * F64(1 << low_digit_bits)))
  }

  modulus.product(Row.filled(over_length), rest).lane[0]
}

// Sets `product` to its first `filled` words plus each column at its place value. It has to be long
// enough for that. Each prime has an equal share of `work`, which starts with its `size` rows.
pub fn add<threads>(work: [Row], size: Size, layout: Layout, filled: Size, edit product: [u64]) {
  var residues = [work; max_primes]
  for prime in 0..layout.primes {
    residues[prime] = work.chunk(prime, work.size / layout.primes)[..size]
  }

  if threads == all_threads {
    if size >= least_threaded_rows {
      return add_in_parts(residues[..layout.primes], layout, filled, edit product)
    }
  }

  _ = add_part(residues[..layout.primes], layout, 0, filled, edit product)
}

fn add_in_parts(residues: [[Row]], layout: Layout, filled: Size, edit product: [u64]) {
  batches = max(product.size.ceil_div(max_parts * layout.shape.piece_bits), least_part_batches)
  size = batches * layout.shape.piece_bits
  count = product.size.ceil_div(size)
  var carries = [i128(0); max_parts]
  parallel.each_index(count, part => {
    edit words = product.chunk_up_to(part, size)
    carries[part] = add_part(
      residues,
      layout,
      part * batches,
      (filled - part * size).clamp(0, words.size),
      edit words,
    )
  })

  for part in 1..count {
    schoolbook.add_carry(edit product[part * size..], carries[part - 1])
  }
}

fn add_part(
  residues: [[Row]],
  layout: Layout,
  first: Size,
  filled: Size,
  edit words: [u64],
) -> i128 {
  if layout.quick_bits() is some(bits) {
    quick_recombine.add_columns(residues, bits, first, filled, edit words)
  } else {
    recombine.add_columns(residues, layout.shape.piece_bits, first, filled, edit words)
  }
}
