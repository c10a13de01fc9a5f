import random
import ./primes { PrimeIndex }
import ./rows { any_row, is_within, residue }
import ./twiddles { Twiddles, forward_roots, inverse_roots }

fn any_tile(edit rng: random.Rng, prime: PrimeIndex, limit: F64) -> Tile {
  var tile = [zero_row; 8]
  for j in 0..8 { tile[j] = any_row(edit rng, prime, limit) }
  tile
}

// Roots as large as they may be. For the bounds it doesn't matter whether they're roots of unity.
fn any_roots(edit rng: random.Rng, prime: PrimeIndex) -> Twiddles {
  var roots = [Multiplier {}; 7]
  for j in 0..7 {
    roots[j] = Modulus.of(prime).multiplier(any_row(edit rng, prime, 0.51))
  }

  roots
}

test "the largest inputs stay within the bounds" (seed: Int, prime: PrimeIndex) {
  var rng = random.new(seed)
  for _ in 0..100 {
    var x = any_tile(edit rng, prime, 9.7), y = any_tile(edit rng, prime, 2.3)
    split(edit x, any_roots(edit rng, prime), Modulus.of(prime))
    merge(edit y, any_roots(edit rng, prime), Modulus.of(prime))
    expect x.all(row => is_within(row, 11.6, prime))
    expect y.all(row => is_within(row, 2.3, prime))
  }
}

test "merging undoes splitting" (seed: Int, prime: PrimeIndex) {
  var rng = random.new(seed)
  modulus = Modulus.of(prime)
  forward = forward_roots[prime]
  inverse = inverse_roots[prime]
  before = any_tile(edit rng, prime, 9.7)
  var x = copy before
  split(edit x, forward.of_eighths(forward.seed(77, modulus), modulus), modulus)
  for j in 0..8 { x[j] = modulus.reduce(x[j]) }
  merge(edit x, inverse.of_eighths(inverse.seed(77, modulus), modulus), modulus)
  for j in 0..8 {
    for k in 0..lanes {
      expected = primes.times(8, residue(before[j].lane[k], prime), prime)
      expect residue(x[j].lane[k], prime) == expected
    }
  }
}
