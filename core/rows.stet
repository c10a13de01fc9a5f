// Exact arithmetic modulo a prime, on eight residues at a time.
//
// A residue is a whole number that's held in a float, because vector units multiply floats of 53
// bits much faster than integers of that size. It may be negative, and needn't be fully reduced.
// Comments give its magnitude as a multiple of the prime p. As p < 2^47, sums are exact up to 64p.

part proofs/rows

import ./primes { PrimeIndex, primes }

pub const lanes = 8
pub const row_bytes = 8 * lanes

pub data Row { lane: [F64; lanes] }

pub Row is vector

pub const zero_row = Row { lane: [0.0; lanes] }

pub inline fn Row.filled(x: F64) -> Row { Row { lane: [x; lanes] } }

// Returns `self * by + plus`, rounded once.
pub inline fn Row.mul_add(self, by: Row, plus: Row) -> Row {
  var lane = [0.0; lanes]
  for k in 0..lanes { lane[k] = @lane[k].mul_add(by.lane[k], plus.lane[k]) }
  Row { lane }
}

// This is the operator `*`.
pub inline fn Row.times(self, by: Row) -> Row {
  var lane = [0.0; lanes]
  for k in 0..lanes { lane[k] = @lane[k] * by.lane[k] }
  Row { lane }
}

// 1.5 * 2^52. The floats around it are 1 apart, so adding it to a number of magnitude under 2^51
// rounds that number to a whole one.
pub const rounder = 6_755_399_441_055_744.0

// `step` is 1 - p, and `lift` is rounder * p. Both are exact.
pub data Modulus { p: F64, reciprocal: F64, step: F64, lift: F64 }

const moduli: List<Modulus> = primes.map(p => Modulus {
  p: F64(p),
  reciprocal: 1.0 / F64(p),
  step: F64(1 - p),
  lift: rounder * F64(p),
})

pub inline fn Modulus.of(prime: PrimeIndex) -> Modulus { moduli[prime] }

// Takes the nearest multiple of p from `x`. For x up to 64p the result is within 1 of 0.5p or less,
// and for x up to 2^48 * p it's at most 0.54p.
pub inline fn Modulus.reduce(self, x: Row) -> Row {
  quotient = x.mul_add(Row.filled(@reciprocal), Row.filled(rounder)) - Row.filled(rounder)
  (-quotient).mul_add(Row.filled(@p), x)
}

// A row that's ready to multiply by. `ratio` is about value / p.
pub data Multiplier { value: Row = zero_row, ratio: Row = zero_row }

pub inline fn Modulus.multiplier(self, value: Row) -> Multiplier {
  Multiplier { value, ratio: value * Row.filled(@reciprocal) }
}

// Returns one of its lanes, in every lane.
pub inline fn Multiplier.spread(self, k: Int) -> Multiplier {
  Multiplier { value: Row.filled(@value.lane[k]), ratio: Row.filled(@ratio.lane[k]) }
}

// Returns `x * by` modulo p. If the product is c * p^2, then c has to be at most 7.7, and the
// result is at most (0.5 + c / 46) * p.
pub inline fn Modulus.multiply(self, x: Row, by: Multiplier) -> Row {
  // Only this line rounds. It gives rounder + q, where q is the quotient by p.
  raised = x.mul_add(by.ratio, Row.filled(rounder))

  // This is rounder + q - q * p, which a float holds because p - 1 has so few bits.
  taken = raised.mul_add(Row.filled(@step), Row.filled(@lift))
  x.mul_add(by.value, taken) - raised
}

// The same, for a `b` that's used only once.
pub inline fn Modulus.product(self, a: Row, b: Row) -> Row { @multiply(a, @multiplier(b)) }
