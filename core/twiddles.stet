// The roots of unity that a transform multiplies by, worked out as they're needed.
//
// A transform splits a polynomial in two again and again. Block j of any level is a remainder
// modulo x^2m - root(j)^2. Its halves, which are blocks 2j and 2j + 1 of the next level, are the
// remainders modulo x^m - root(j) and x^m + root(j). So root(j) is the product, over each bit s
// that's set in j, of the root of unity of order 2^(s + 2), and it doesn't depend on the
// transform's length.
//
// A table of them all would be as large as the data. But each level visits its blocks in order, and
// the ratio between neighbors depends only on how far the carry runs when 1 is added to j.

import ./primes { PrimeIndex, max_log_length, max_primes }
import ./rows { Modulus, Row, lanes, zero_row }

pub type Direction = forward | inverse

// The roots for splitting each of eight neighboring blocks in eight. Group g is blocks 8g to 8g +
// 7, one in each lane. For block j, the rows hold the roots of j, 2j, 2j + 1, and 4j to 4j + 3.
// Each is at most 0.54p.
pub data Twiddles { rows: [Row; 7] = [zero_row; 7] }

// The last level of the longest transform has a group for every 64 residues.
const group_bits = max_log_length - 6

// `steps[t]` leads to a group whose number ends in t zero bits, from the one before. It has a ratio
// for each of the three splits.
pub type Roots { first: Twiddles, steps: [[F64; 3]; group_bits] }

pub const forward_roots: List<Roots> =
  List.filled_by(max_primes, prime => Roots.of(prime, :forward))

pub const inverse_roots: List<Roots> =
  List.filled_by(max_primes, prime => Roots.of(prime, :inverse))

// Which of the three splits each row of a Twiddles is for.
const split_of_row = [0, 1, 1, 2, 2, 2, 2]

// Moves on to `group`, which has to be 0 or else follow the one that it has now.
pub inline fn Twiddles.move_to(edit self, group: Int, roots: Roots, modulus: Modulus) {
  if group == 0 {
    @rows = roots.first.rows
  } else {
    step = roots.steps[group.trailing_zeros()]
    for j in 0..7 {
      @rows[j] = modulus.product(@rows[j], Row.filled(step[split_of_row[j]]))
    }
  }
}

// Returns the roots of one of the group's blocks, in every lane.
pub inline fn Twiddles.of_block(self, block: Int) -> Twiddles {
  var spread = Twiddles {}
  for j in 0..7 { spread.rows[j] = Row.filled(@rows[j].lane[block]) }
  spread
}

// Returns root(1), which is a square root of -1.
pub inline fn Roots.quarter_turn(self) -> Row { Row.filled(@first.rows[0].lane[1]) }

fn Roots.of(prime: PrimeIndex, direction: Direction) -> Roots {
  bit_roots = roots_of_bits(prime, direction)
  var first = Twiddles {}
  for j, split in split_of_row {
    for block in 0..lanes {
      part = j + 1 - (1 << split)
      first.rows[j].lane[block] =
        primes.centered(root((block << split) + part, bit_roots, prime), prime)
    }
  }

  // Adding 1 sets one bit, and clears all those below it.
  undoing = roots_of_bits(prime, if direction is :forward { :inverse } else { :forward })
  var steps = [[0.0; 3]; group_bits]
  for split in 0..3 {
    var cleared = 1
    for zeros in 0..group_bits {
      bit = zeros + 3 + split
      steps[zeros][split] = primes.centered(primes.times(bit_roots[bit], cleared, prime), prime)
      cleared = primes.times(cleared, undoing[bit], prime)
    }
  }

  Roots { first, steps }
}

// Returns root(2^s) for each s, or their inverses.
fn roots_of_bits(prime: PrimeIndex, direction: Direction) -> List<Int> {
  finest = primes.root_of_unity(prime, max_log_length)
  var roots: List<Int> = [
    if direction is :forward { finest } else { primes.inverse(finest, prime) },
  ]
  for at in 0..max_log_length - 2 { roots.push(primes.times(roots[at], roots[at], prime)) }
  roots.reversed()
}

fn root(block: Int, bit_roots: [Int], prime: PrimeIndex) -> Int {
  var product = 1
  for bit in 0..block.bit_width() {
    if (block >> bit) & 1 == 1 { product = primes.times(product, bit_roots[bit], prime) }
  }

  product
}
