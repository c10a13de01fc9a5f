// The primes that transforms work under, and exact arithmetic for the tables that are made from
// them at build time.

pub const max_primes = 7

// Every prime is a little under 2^49. That leaves four bits of a float's 53 for sums that haven't
// been reduced yet.
pub const prime_bits = 49

// Every prime is 1 more than a multiple of 2^39, so it has the roots of unity for that length.
pub const max_log_length = 39

pub type PrimeIndex = Int where 0 <= it < max_primes
pub type PrimeCount = Int where 2 <= it <= max_primes

// The seven largest primes of that form. A plan that needs fewer takes the first ones.
pub const primes: [Int; max_primes] = [
  (1020 << 39) + 1,
  (1017 << 39) + 1,
  (1002 << 39) + 1,
  (975 << 39) + 1,
  (945 << 39) + 1,
  (942 << 39) + 1,
  (935 << 39) + 1,
]

// For each prime, a number that isn't a square modulo it.
const non_squares: [Int; max_primes] = [7, 5, 5, 7, 11, 5, 3]

// Returns a root of unity whose order is exactly 2^log_order. It's the square of the next one.
pub fn root_of_unity(prime: PrimeIndex, log_order: Int) -> Int {
  require 0 <= log_order <= max_log_length

  power(non_squares[prime], (primes[prime] - 1) >> log_order, prime)
}

pub fn times(a: Int, b: Int, prime: PrimeIndex) -> Int { Int(i128(a) * b % primes[prime]) }

pub fn inverse(a: Int, prime: PrimeIndex) -> Int { power(a, primes[prime] - 2, prime) }

fn power(base: Int, exponent: Int, prime: PrimeIndex) -> Int {
  var total = 1
  for bit in reverse 0..prime_bits {
    total = times(total, total, prime)
    if (exponent >> bit) & 1 == 1 { total = times(total, base, prime) }
  }

  total
}

// Returns the residue nearest to zero, as the float that a transform works with.
pub fn centered(a: Int, prime: PrimeIndex) -> F64 {
  require 0 <= a < primes[prime]

  F64(if a > primes[prime] / 2 { a - primes[prime] } else { a })
}
