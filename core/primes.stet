// The primes that transforms work under, and exact arithmetic for the tables that are made from
// them at build time.

pub const max_primes = 7

// Every prime is under 2^47.
pub const prime_bits = 47

// Every prime is 1 more than a multiple of 2^39, so it has the roots of unity for that length.
pub const max_log_length = 39

pub type PrimeIndex = Int where 0 <= it < max_primes
pub type PrimeCount = Int where 2 <= it <= max_primes

// Each prime p is k * 2^m + 1, with k so small that 7.7 * k * p is under 2^53. So a float holds any
// multiple of p - 1 up to 7.7p^2 exactly, which saves a third of the work in Modulus.multiply.
// These are the largest such primes. A plan that needs fewer takes the first ones.
pub const primes: [Int; max_primes] = [
  (11 << 43) + 1,
  (9 << 43) + 1,
  (21 << 41) + 1,
  (23 << 41) + 1,
  (9 << 42) + 1,
  (27 << 40) + 1,
  (3 << 41) + 1,
]

// For each prime, a number that isn't a square modulo it.
const non_squares: [Int; max_primes] = [3, 5, 5, 3, 5, 5, 5]

// Returns a root of unity whose order is exactly 2^log_order. It's the square of the next one.
pub fn root_of_unity(prime: PrimeIndex, log_order: Int) -> Int {
  require 0 <= log_order <= max_log_length

  power(non_squares[prime], (primes[prime] - 1) >> log_order, prime)
}

pub fn times(a: Int, b: Int, prime: PrimeIndex) -> Int { Int(i128(a) * b % primes[prime]) }

pub fn inverse(a: Int, prime: PrimeIndex) -> Int { power(a, primes[prime] - 2, prime) }

fn power(base: Int, exponent: Int, prime: PrimeIndex) -> Int {
  var total = 1
  for bit in reverse 0..prime_bits {
    total = times(total, total, prime)
    if (exponent >> bit) & 1 == 1 { total = times(total, base, prime) }
  }

  total
}

// Returns the residue nearest to zero, as the float that a transform works with.
pub fn centered(a: Int, prime: PrimeIndex) -> F64 {
  require 0 <= a < primes[prime]

  F64(if a > primes[prime] / 2 { a - primes[prime] } else { a })
}
