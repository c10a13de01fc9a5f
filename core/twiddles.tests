import ./rows { is_within, residue }

// Works a group's roots out from their definition.
fn exact_group(group: Int, bit_roots: [Int], prime: PrimeIndex) -> Twiddles {
  var exact = Twiddles {}
  for lane in 0..lanes {
    j = 8 * group + lane
    for row, block in [j, 2 * j, 2 * j + 1, 4 * j, 4 * j + 1, 4 * j + 2, 4 * j + 3] {
      exact.rows[row].lane[lane] = primes.centered(root(block, bit_roots, prime), prime)
    }
  }

  exact
}

fn residues(twiddles: Twiddles, prime: PrimeIndex) -> List<Int> {
  twiddles.rows.flat_map(row => row.lane.map(x => residue(x, prime)))
}

fn table_for(prime: PrimeIndex, direction: Direction) -> Roots {
  if direction is :forward { forward_roots[prime] } else { inverse_roots[prime] }
}

test "the roots of a block's halves square to its own root and to minus that" {
  prime = each(0..max_primes)
  bit_roots = roots_of_bits(prime, :forward)
  for block in [0, 1, 2, 7, 12_345, (1 << 37) - 1] {
    parent = root(block, bit_roots, prime)
    low = root(2 * block, bit_roots, prime)
    high = root(2 * block + 1, bit_roots, prime)
    expect primes.times(low, low, prime) == parent
    expect primes.times(high, high, prime) == primes.primes[prime] - parent
    expect primes.times(parent, root(block, roots_of_bits(prime, :inverse), prime), prime) == 1
  }
}

test "walking through the groups gives their roots, which stay small" {
  prime = each(0..max_primes)
  direction = each(Direction.all)
  bit_roots = roots_of_bits(prime, direction)
  var twiddles = Twiddles {}
  for group in 0..70 {
    twiddles.move_to(group, table_for(prime, direction), Modulus.of(prime))
    expect residues(twiddles, prime) == residues(exact_group(group, bit_roots, prime), prime)
    expect twiddles.rows.all(row => is_within(row, 0.54, prime))
  }
}

test "every step is right, up to those of a transform too long to run" {
  prime = each(0..max_primes)
  direction = each(Direction.all)
  bit_roots = roots_of_bits(prime, direction)
  for zeros in 0..group_bits {
    group = (1 << group_bits) - (1 << zeros)
    var twiddles = exact_group(group - 1, bit_roots, prime)
    twiddles.move_to(group, table_for(prime, direction), Modulus.of(prime))
    expect residues(twiddles, prime) == residues(exact_group(group, bit_roots, prime), prime)
  }
}
