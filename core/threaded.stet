// Does the work of `slices` on several threads. It's kept apart because a parallel loop counts as
// allocating.
//
// Each prime has a thread, which allocates its own rows. If the caller's thread cleared them all,
// moving them between the cores' caches would take as long as the transforms do.

part proofs/threaded

must only panic explicitly

import parallel
import ./columns
import ./layout { Layout, shorter_is_exact }
import ./primes { max_primes }
import ./residues
import ./rows { Row, zero_row }
import ./schoolbook
import ./slices
import ./threading { any_threads }
import ./words { place, places_multiply, value, value_splits }

// For a transform of fewer rows than this, other threads cost more than they save.
const least_threaded_rows = 64

// Threads recombine a product in parts of whole batches.
const max_parts = 64
const least_part_batches = 4

// The rows of each prime.
type Shares = [List<Row>; max_primes]

// Returns `factor * other`.
pub fn multiply(factor: [u64], other: [u64], layout: Layout) -> List<u64> {
  require factor.size <= layout.factor_words

  claim result.size == factor.size + other.size

  if other.size > layout.slice_words {
    return multiply_kept(spectra_of(factor, layout), factor.size, other, layout)
  }

  size = layout.rows_for(factor.size, other.size)
  if layout.rows < least_threaded_rows {
    var product = List.filled(factor.size + other.size, u64(0))
    var scratch = List.filled((layout.shape.primes + 1) * size, zero_row)
    slices.multiply(factor, other, layout, edit product, edit scratch)
    return product
  }

  is_square = factor == other
  var shares: Shares = [List<Row>(); max_primes]
  parallel.each_index(layout.shape.primes, prime => {
    var rows = List.filled(size, zero_row)
    if is_square {
      residues.of_square<any_threads>(factor, layout, prime, edit rows)
    } else {
      var spare = List.filled(spare_rows(size, layout), zero_row)
      residues.of_product<any_threads>(factor, other, layout, prime, edit rows, edit spare)
    }

    shares[prime] = rows
  })

  var product = List.filled(factor.size + other.size, u64(0))
  add_columns(shares, layout, 0, edit product)
  product
}

// Once a prime's rows outgrow a core's cache, cutting the factor again costs less than clearing and
// filling more memory.
fn spare_rows(size: Size, layout: Layout) -> Size {
  proved require layout.shape.can_stop_at(size)

  // So a prime never has more than the two transforms that were announced for it.
  claim 0 < result <= size

  block_rows = layout.shape.block_rows()
  if block_rows < 1024 {
    size
  } else if block_rows < 32768 {
    8 * block_rows
  } else {
    4 * block_rows
  }
}

// Returns the factor's spectrum under each prime in turn.
pub fn spectra_of(factor: [u64], layout: Layout) -> List<Row> {
  proved require factor.size <= layout.factor_words

  claim result.size == layout.operand_rows()

  var spectra = List.filled(layout.operand_rows(), zero_row)
  parallel.each_index(layout.shape.primes, prime => {
    residues.find_spectrum<any_threads>(
      factor,
      layout,
      prime,
      edit spectra.chunk(prime, layout.rows),
    )
  })

  spectra
}

// Returns `other` times the factor of `factor_size` words that `spectra` was made from.
pub fn multiply_kept(spectra: [Row], factor_size: Size, other: [u64], layout: Layout) -> List<u64> {
  require factor_size <= layout.factor_words, spectra.size == layout.operand_rows()

  claim result.size == factor_size + other.size

  var product = List.filled(factor_size + other.size, u64(0))
  size = layout.rows_for(factor_size, layout.even_slice_words(other.size))
  if size < least_threaded_rows {
    var scratch = List.filled(layout.shape.primes * size, zero_row)
    slices.multiply_kept(spectra, factor_size, other, layout, edit product, edit scratch)
    return product
  }

  var shares: Shares = [List<Row>(); max_primes]
  slices.each_slice(factor_size, other, layout, edit product, (slice, filled, edit sum) => {
    proof shorter_is_exact(
      layout,
      factor_size,
      layout.even_slice_words(other.size),
      factor_size,
      slice.size,
      size,
    )
    find_shares(spectra, factor_size, slice, layout, size, edit shares)
    add_columns(shares, layout, filled, edit sum)
  })

  product
}

// The first slice allocates `size` rows for each prime, and the others use them again.
fn find_shares(
  spectra: [Row],
  factor_size: Size,
  slice: [u64],
  layout: Layout,
  size: Size,
  edit shares: Shares,
) {
  require spectra.size == layout.operand_rows()
  proved require layout.is_exact_for(factor_size, slice.size, size), size <= layout.rows
  proved require are_empty_or_sized(shares, size)

  claim are_empty_or_sized(shares, size)
  claim every prime in 0..layout.shape.primes { shares[prime].size == size }

  kept_size: ProofOnly<Size> = proof_only(factor_size)
  parallel.each_index(layout.shape.primes, prime => {
    invariant are_empty_or_sized(shares, size)
    invariant every done in 0..prime { shares[done].size == size }

    if shares[prime].is_empty() { shares[prime] = List.filled(size, zero_row) }
    residues.of_slice<any_threads>(
      spectra.chunk(prime, layout.rows),
      kept_size,
      slice,
      layout,
      prime,
      edit shares[prime],
    )
  })
}

spec fn are_empty_or_sized(shares: Shares, size: Int) -> Bool {
  every share in shares { share.is_empty() or share.size == size }
}

fn add_columns(shares: Shares, layout: Layout, filled: Size, edit sum: [u64]) {
  proved require every prime in 0..layout.shape.primes { shares[prime].size == shares[0].size }
  proved require layout.shape.can_stop_at(shares[0].size)

  var rows = [shares[0][..]; max_primes], carries = [i128(0); max_parts]
  for prime in 0..layout.shape.primes { rows[prime] = shares[prime][..] }

  batches = max(sum.size.ceil_div(max_parts * layout.shape.piece_bits), least_part_batches)
  part_words = batches * layout.shape.piece_bits
  count = sum.size.ceil_div(part_words)
  parallel.each_index(count, part => {
    edit words = sum.chunk_up_to(part, part_words)
    carries[part] = columns.add(
      rows[..layout.shape.primes],
      layout,
      part * batches,
      (filled - part * part_words).clamp(0, words.size),
      edit words,
    )
  })

  join_parts(edit sum, part_words, carries[..count])
}

// Adds the carry out of each part to the words after it, and drops what's carried out of them all.
fn join_parts(edit sum: [u64], part_words: Size, carries: [i128]) {
  require part_words > 0, carries.size == sum.size.ceil_div(part_words)

  claim (value(sum) - total_of_parts(old sum, part_words, carries, carries.size)) % place(sum.size)
    == 0

  spec var dropped = 0
  for part in 1..carries.size {
    invariant value(sum) + place(sum.size) * dropped
      == value(old sum) + carried(part_words, carries, part - 1)

    start = part * part_words
    spec before = sum
    out = schoolbook.add_carry(edit sum[start..], carries[part - 1])
    spec dropped += out
    proof {
      value_splits(before, start)
      value_splits(sum, start)
      places_multiply(start, sum.size - start)
    }
  }

  proof parts_add_up(old sum, part_words, carries, carries.size)
}

// What the first `count` parts are worth, each with the carry out of it.
spec fn total_of_parts(words: [u64], part_words: Int, carries: [i128], count: Int) -> Int {
  require part_words > 0, 0 <= count <= carries.size, (count - 1) * part_words < words.size

  if count == 0 { return 0 }
  start = (count - 1) * part_words
  part = words[start..min(start + part_words, words.size)]
  total_of_parts(words, part_words, carries, count - 1)
    + place(start) * (value(part) + place(part.size) * carries[count - 1])
}
