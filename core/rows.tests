import random

// Returns whole numbers of either sign, up to `limit` times the prime. Half are close to the limit.
pub fn any_row(edit rng: random.Rng, prime: PrimeIndex, limit: F64) -> Row {
  most = whole(limit * F64(primes[prime]))
  var row = zero_row
  for k in 0..lanes {
    magnitude = most - rng.below(if k % 2 == 0 { most } else { 1000 })
    row.lane[k] = F64(if rng.below(2) == 0 { magnitude } else { -magnitude })
  }

  row
}

fn whole(x: F64) -> Int { x.to_int() else panic("{x} is out of range") }

pub fn residue(x: F64, prime: PrimeIndex) -> Int {
  if x != x.floor() { panic("{x} isn't a whole number") }
  whole(x).floor_mod(primes[prime])
}

pub fn is_within(row: Row, limit: F64, prime: PrimeIndex) -> Bool {
  row.lane.all(x => x.abs() <= limit * F64(primes[prime]) + 1.0)
}

test "a product is exact and small, up to the largest operands" (seed: Int, prime: PrimeIndex) {
  var rng = random.new(seed)
  for (a_limit, b_limit) in [(0.5, 0.5), (15.0, 0.513), (11.6, 0.663), (2.774, 2.774)] {
    for _ in 0..50 {
      a = any_row(edit rng, prime, a_limit)
      b = any_row(edit rng, prime, b_limit)
      product = Modulus.of(prime).product(a, b)
      expect is_within(product, 0.5 + a_limit * b_limit / 46.0, prime)
      for k in 0..lanes {
        exact = i128(residue(a.lane[k], prime)) * residue(b.lane[k], prime)
        expect residue(product.lane[k], prime) == exact % primes[prime]
      }
    }
  }
}

test "reducing keeps the residue, and leaves half the prime" (seed: Int, prime: PrimeIndex) {
  var rng = random.new(seed)
  for limit in [0.5, 1.5, 15.5, 16.0, 63.5, 64.0] {
    x = any_row(edit rng, prime, limit)
    reduced = Modulus.of(prime).reduce(x)
    expect is_within(reduced, 0.5, prime)
    for k in 0..lanes {
      expect residue(reduced.lane[k], prime) == residue(x.lane[k], prime)
    }
  }
}

// The quotient is then as near as it can be to rounding the other way.
test "a product that lies halfway between two multiples of the prime" (
  seed: Int,
  prime: PrimeIndex,
) {
  var rng = random.new(seed), x = zero_row
  p = primes[prime]
  by = p / 2 - rng.below(p / 100)
  for k in 0..lanes {
    halfway = primes.times(p / 2 + k - 3, primes.inverse(by, prime), prime)
    x.lane[k] = F64(halfway + if k % 2 == 0 { 14 * p } else { -15 * p })
  }

  product = Modulus.of(prime).product(x, Row.filled(F64(by)))
  expect is_within(product, 0.5 + 7.5 / 46.0, prime)
  for k in 0..lanes { expect residue(product.lane[k], prime) == p / 2 + k - 3 }
}

test "reducing is exact on a residue times 2^48, as cutting needs" (seed: Int, prime: PrimeIndex) {
  var rng = random.new(seed)
  x = any_row(edit rng, prime, 1.0)
  reduced = Modulus.of(prime).reduce(x * F64(1 << 48))
  expect is_within(reduced, 0.54, prime)
  for k in 0..lanes {
    expect residue(reduced.lane[k], prime)
      == primes.times(residue(x.lane[k], prime), 1 << 48, prime)
  }
}
