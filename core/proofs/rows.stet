// Why `reduce` and `multiply` are exact, and how small their results are.
//
// The prover can't follow a rounding that's exact, so this is about a model of their lines, in
// whole numbers. A fraction is a count of parts, of which `unit` make 1. The model only assumes
// what IEEE 754 promises: a result that a float can hold is exact, any other is off by at most
// 2^-53 of itself, and one from 2^52 to 2^53 goes to the nearest whole number.

part of rows

const whole_rounder = 3 << 51

claim F64(whole_rounder) == rounder

pub spec fn size_of(n: Int) -> Int { max(n, -n) }

// Says that a float holds `n`, as 53 bits times 2^zeros.
pub spec fn is_float(n: Int, zeros: Int) -> Bool {
  require zeros >= 0

  n % (1 << zeros) == 0 and size_of(n) <= (1 << 53) * (1 << zeros)
}

pub spec fn is_rounded(rounded: Int, exact: Int) -> Bool {
  (1 << 53) * size_of(rounded - exact) <= size_of(exact)
}

pub spec fn is_nearest(whole: Int, parts: Int, unit: Int) -> Bool {
  2 * size_of(whole * unit - parts) <= unit
}

// Each prime is 1 more than an odd number times 2 to this power.
const prime_zeros: List<Int> = primes.map(p => (p - 1).trailing_zeros())

// `reduce` returns x - quotient * p, where `reciprocal` is the float for 1 / p.
pub proof fn reducing_is_exact(
  prime: PrimeIndex,
  x: Int,
  reciprocal: Int,
  quotient: Int,
  unit: Int,
) {
  spec p = primes[prime]

  require unit > 0, size_of(x) <= (1 << 48) * p
  require is_rounded(reciprocal * p, unit), is_nearest(quotient, x * reciprocal, unit)

  // Adding `rounder` lands where floats are 1 apart, and the last step has nothing to round.
  claim size_of(quotient) < 1 << 51 and is_float(x - quotient * p, 0)
  claim 100 * size_of(x - quotient * p) <= 54 * p
  claim if size_of(x) <= 64 * p { 2 * size_of(x - quotient * p) <= p + 2 }

  slip_scales(x, reciprocal * p, unit)
  remainder_is_small(p, x, x * reciprocal, quotient, unit, 1000)
}

// `multiply` returns x * value - quotient * p, where `ratio` is the float for value * reciprocal.
pub proof fn multiplying_is_exact(
  prime: PrimeIndex,
  x: Int,
  value: Int,
  reciprocal: Int,
  ratio: Int,
  quotient: Int,
  unit: Int,
) {
  spec p = primes[prime]
  spec raised = whole_rounder + quotient
  spec taken = raised * (1 - p) + whole_rounder * p
  spec remainder = x * value + taken - raised

  require unit > 0, 10 * size_of(x * value) <= 77 * p * p
  require is_rounded(reciprocal * p, unit), is_rounded(ratio, value * reciprocal)
  require is_nearest(quotient, x * ratio, unit)

  // `raised` is where floats are 1 apart, and a float holds each later value.
  claim 1 << 52 < raised < 1 << 53
  claim is_float(whole_rounder * p, 51) and is_float(taken, prime_zeros[prime])
  claim is_float(x * value + taken, 0) and is_float(remainder, 0)

  // If the product is c * p^2, what's left is at most (0.5 + c / 46) * p.
  claim remainder == x * value - quotient * p
  claim 46 * p * size_of(remainder) <= 23 * p * p + size_of(x * value)

  slip_scales(x * value, reciprocal * p, unit)
  slip_scales(x * p, ratio, value * reciprocal)
  remainder_is_small(p, x * value, x * ratio, quotient, unit, 2001)
}

pub proof fn slip_scales(by: Int, rounded: Int, exact: Int) {
  require is_rounded(rounded, exact)

  claim is_rounded(by * rounded, by * exact)
}

// `parts` is n / p, off by at most `slips` thousandths of a rounding.
pub proof fn remainder_is_small(p: Int, n: Int, parts: Int, quotient: Int, unit: Int, slips: Int) {
  require p > 0, unit > 0, slips >= 0, is_nearest(quotient, parts, unit)
  require (1 << 53) * 1000 * size_of(parts * p - n * unit) <= slips * size_of(n * unit)

  claim (1 << 53) * 1000 * size_of(n - quotient * p) <= (1 << 52) * 1000 * p + slips * size_of(n)

  prove 2 * size_of(quotient * unit * p - parts * p) <= unit * p
  prove (1 << 53) * 1000 * size_of(n - quotient * p) * unit
    <= ((1 << 52) * 1000 * p + slips * size_of(n)) * unit
}
