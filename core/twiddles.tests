import ./rows { is_within, residue }

fn table_for(prime: PrimeIndex, direction: Direction) -> Roots {
  if direction is :forward { forward_roots[prime] } else { inverse_roots[prime] }
}

pub fn root_of_block(block: Int, prime: PrimeIndex) -> Int {
  root(block, roots_of_bits(prime, :forward), prime)
}

test "the roots of a block's halves square to its own root and to minus that" {
  prime = each(0..max_primes)
  bit_roots = roots_of_bits(prime, :forward)
  for block in [0, 1, 2, 7, 12_345, (1 << 37) - 1] {
    parent = root(block, bit_roots, prime)
    low = root(2 * block, bit_roots, prime)
    high = root(2 * block + 1, bit_roots, prime)
    expect primes.times(low, low, prime) == parent
    expect primes.times(high, high, prime) == primes.primes[prime] - parent
    expect primes.times(parent, root(block, roots_of_bits(prime, :inverse), prime), prime) == 1
  }
}

// Compares lane `k` of some twiddles with the definition of those of block `j`.
fn check_twiddles(twiddles: [Multiplier], k: Int, j: Int, bit_roots: [Int], prime: PrimeIndex) {
  blocks = [j, 2 * j, 2 * j + 1, 4 * j, 4 * j + 1, 4 * j + 2, 4 * j + 3]
  for at, twiddle in twiddles {
    expect residue(twiddle.value.lane[k], prime) == root(blocks[at], bit_roots, prime)
    expect is_within(twiddle.value, 0.51, prime)
    expect twiddle == Modulus.of(prime).multiplier(twiddle.value)
  }
}

test "the roots inside a block are right and small, up to those of a transform too long to run" {
  prime = each(0..max_primes)
  direction = each(Direction.all)
  bit_roots = roots_of_bits(prime, direction)
  roots = table_for(prime, direction)
  modulus = Modulus.of(prime)
  for block in List.filled_by(70, j => j) + List.filled_by(30, zeros => (1 << 30) - (1 << zeros)) {
    seed = roots.seed(block, modulus)
    for k in 0..lanes {
      check_twiddles(roots.of_block(seed, modulus), k, block, bit_roots, prime)
      check_twiddles(roots.of_eighths(seed, modulus), k, 8 * block + k, bit_roots, prime)
      smallest = roots.of_sixty_fourths(seed, block % 8, modulus)
      check_twiddles(smallest, k, 64 * block + block % 8 * 8 + k, bit_roots, prime)
    }
  }
}
