// The roots of unity that a transform multiplies by, worked out as they're needed.
//
// A transform splits a polynomial in two again and again. Block j of any level is a remainder
// modulo x^2m - root(j)^2. Its halves, which are blocks 2j and 2j + 1 of the next level, are the
// remainders modulo x^m - root(j) and x^m + root(j). So root(j) is the product, over each bit s
// that's set in j, of the root of unity of order 2^(s + 2), and it doesn't depend on the
// transform's length.
//
// A table of them all would be as large as the data. But the roots that are l levels inside block j
// are those inside block 0, times root(j * 2^l). A row of those for l from 0 to 7 is the block's
// *seed*. Every root that's returned here is at most 0.51p.

import ./primes { PrimeIndex, max_log_length, max_primes }
import ./rows { Modulus, Multiplier, Row, lanes, zero_row }

pub type Direction = forward | inverse

// The roots for splitting block j in eight: those of j, 2j, 2j + 1, and 4j to 4j + 3.
pub type Twiddles = [Multiplier; 7]

// How many levels inside its block each of those is.
const depths = [0, 1, 1, 2, 2, 2, 2, 3]

// A block's number is taken five bits at a time. One that has a seed has at least 2^9 columns, or
// else is among the first few, so there are at most 30 bits.
const digit_bits = 5
const digit_values = 1 << digit_bits
const digit_count = (max_log_length - 9) / digit_bits

pub type Roots {
  // `seeds[place][digit]` is the seed of the block whose number has only that digit.
  seeds: [[Row; digit_values]; digit_count],
  // The twiddles of block 0, one in each lane.
  first_block: Row,
  // The twiddles of blocks 0 to 7, with a block in each lane.
  first_eight: [Row; 7],
  // The first three twiddles of blocks 0 to 63, likewise.
  first_sixty_four: [[Row; 3]; 8],
}

pub const forward_roots: List<Roots> =
  List.filled_by(max_primes, prime => Roots.of(prime, :forward))

pub const inverse_roots: List<Roots> =
  List.filled_by(max_primes, prime => Roots.of(prime, :inverse))

pub inline fn Roots.seed(self, block: Size, modulus: Modulus) -> Row {
  var seed = @seeds[0][block % digit_values], rest = block >> digit_bits, place = 1
  while rest > 0 {
    seed = modulus.product(seed, @seeds[place][rest % digit_values])
    (rest, place) = (rest >> digit_bits, place + 1)
  }

  seed
}

// Returns the twiddles of the block that has this seed, in every lane.
pub inline fn Roots.of_block(self, seed: Row, modulus: Modulus) -> Twiddles {
  levels = seed.lane
  var lane = [0.0; lanes], twiddles = [Multiplier {}; 7]
  for k in 0..lanes { lane[k] = levels[depths[k]] }
  packed = modulus.multiplier(modulus.product(Row { lane }, @first_block))
  for j in 0..7 { twiddles[j] = packed.spread(j) }
  twiddles
}

// Returns the twiddles of the block's eighths, one in each lane.
pub inline fn Roots.of_eighths(self, seed: Row, modulus: Modulus) -> Twiddles {
  levels = modulus.multiplier(seed)
  var twiddles = [Multiplier {}; 7]
  for j in 0..7 {
    twiddles[j] =
      modulus.multiplier(modulus.multiply(@first_eight[j], levels.spread(3 + depths[j])))
  }

  twiddles
}

// Returns the twiddles in lane `k`, in every lane.
pub inline fn spread(eighths: Twiddles, k: Int) -> Twiddles {
  var twiddles = [Multiplier {}; 7]
  for j in 0..7 { twiddles[j] = eighths[j].spread(k) }
  twiddles
}

// Returns the first three twiddles of the eighths of one of the block's eighths, one in each lane.
pub inline fn Roots.of_sixty_fourths(
  self,
  seed: Row,
  eighth: Int,
  modulus: Modulus,
) -> [Multiplier; 3] {
  levels = modulus.multiplier(seed)
  var twiddles = [Multiplier {}; 3]
  for j in 0..3 {
    first = @first_sixty_four[eighth][j]
    twiddles[j] = modulus.multiplier(modulus.multiply(first, levels.spread(6 + depths[j])))
  }

  twiddles
}

fn Roots.of(prime: PrimeIndex, direction: Direction) -> Roots {
  bit_roots = roots_of_bits(prime, direction)
  var seeds = [[zero_row; digit_values]; digit_count]
  for place in 0..digit_count {
    for digit in 0..digit_values {
      seeds[place][digit] = row_of_roots(bit_roots, prime, k => digit << (digit_bits * place + k))
    }
  }

  var first_eight = [zero_row; 7], first_sixty_four = [[zero_row; 3]; 8]
  for j in 0..7 {
    first_eight[j] = row_of_roots(bit_roots, prime, k => inside(k, j))
  }

  for eighth in 0..8 {
    for j in 0..3 {
      first_sixty_four[eighth][j] = row_of_roots(bit_roots, prime, k => inside(8 * eighth + k, j))
    }
  }

  first_block = row_of_roots(bit_roots, prime, j => inside(0, j))
  Roots { seeds, first_block, first_eight, first_sixty_four }
}

// Returns the block whose root is twiddle `j` of `block`.
fn inside(block: Int, j: Int) -> Int { ((block - 1) << depths[j]) + j + 1 }

fn row_of_roots(bit_roots: [Int], prime: PrimeIndex, block_in_lane: fn(Int) -> Int) -> Row {
  var row = zero_row
  for k in 0..lanes {
    row.lane[k] = primes.centered(root(block_in_lane(k), bit_roots, prime), prime)
  }

  row
}

// Returns root(2^s) for each s, or their inverses.
fn roots_of_bits(prime: PrimeIndex, direction: Direction) -> List<Int> {
  finest = primes.root_of_unity(prime, max_log_length)
  var roots: List<Int> = [
    if direction is :forward { finest } else { primes.inverse(finest, prime) },
  ]
  for at in 0..max_log_length - 2 { roots.push(primes.times(roots[at], roots[at], prime)) }
  roots.reversed()
}

fn root(block: Int, bit_roots: [Int], prime: PrimeIndex) -> Int {
  var product = 1
  for bit in 0..block.bit_width() {
    if (block >> bit) & 1 == 1 { product = primes.times(product, bit_roots[bit], prime) }
  }

  product
}
