// Turns the residues of a product's columns into its words, by whichever code suits the layout.

must only panic explicitly

import ./bit_fields { low_field_bits }
import ./layout { Layout, Shape, quick_primes }
import ./primes { PrimeIndex, primes }
import ./quick_recombine
import ./recombine
import ./rows { Modulus, Row }

// Returns the scale to give a factor's spectrum, so that a convolution leaves what `add` needs.
// It's at most 0.51p.
pub fn scale(layout: Layout, prime: PrimeIndex) -> F64 {
  modulus = Modulus.of(prime)
  rest = if layout.quick_bits() is none {
    Row.filled(recombine.scale(layout.shape.primes, prime))
  } else {
    // Cutting divides each operand by its low field's base.
    modulus.reduce(Row.filled(F64(1 << low_field_bits) * F64(1 << low_field_bits)))
  }

  modulus.product(Row.filled(over_length(layout.shape, prime)), rest).lane[0]
}

// The transforms multiply by half the length of sixteen blocks. This scale undoes that.
pub fn over_length(shape: Shape, prime: PrimeIndex) -> F64 {
  F64(-((primes[prime] - 1) >> (6 + shape.block_rows().trailing_zeros())))
}

// Works out the part of a product that starts at batch `first`, without the carry into it, and
// returns the carry out of its last whole batch. The first `filled` words are added to, and the
// rest are replaced. `residues` has the rows of each prime.
pub fn add(
  residues: [[Row]],
  layout: Layout,
  first: Size,
  filled: Size,
  edit words: [u64],
) -> i128 {
  proved require residues.size == layout.shape.primes, filled <= words.size
  proved require every rows in residues { rows.size == residues[0].size }
  proved require layout.shape.can_stop_at(residues[0].size)

  // Either way of recombining has the primes and the pieces that the layout was accepted for.
  claim before recombine.add_columns(rows, bits, _, _, _) {
    rows.size == layout.shape.primes and bits == layout.shape.piece_bits
  }

  claim before quick_recombine.add_columns(rows, bits, _, _, _) {
    rows.size == layout.shape.primes == quick_primes and bits == layout.shape.piece_bits
  }

  if layout.quick_bits() is some(bits) {
    quick_recombine.add_columns(residues, bits, first, filled, edit words)
  } else {
    recombine.add_columns(residues, layout.shape.piece_bits, first, filled, edit words)
  }
}
