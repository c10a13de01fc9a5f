import random
import ./rows { is_within, residue }

// Returns v0 + p0 * (v1 + p1 * (v2 + p2 * v3)) modulo a prime.
fn column_modulo(digits: [Int; 4], prime: primes.PrimeIndex) -> Int {
  var total = 0
  for j in reverse 0..4 {
    total = (primes.times(total, primes[j], prime) + digits[j]).floor_mod(primes[prime])
  }

  total
}

// `terms_make_the_column` counts on these magnitudes.
test "the digits of a column are right and small, from residues as large as they may be" (
  seed: Int,
) {
  var rng = random.new(seed), residues = [[zero_row; 4]; 4], tops = [[0; lanes]; 4]
  for row in 0..4 {
    for k in 0..lanes {
      // The lower digits are near half of their primes, and the top one is near an end of its
      // range.
      var digits = [0; 4]
      for j in 0..3 { digits[j] = primes[j] / 2 - 500 + rng.below(1000) }
      digits[3] = if k % 2 == 0 { rng.below(2) } else { 7 * primes[3] / 10 - 2 }
      tops[row][k] = digits[3]
      for j in 0..4 {
        residues[j][row].lane[k] =
          F64(column_modulo(digits, j) + primes[j] * if rng.below(2) == 0 { 7 } else { -8 })
      }
    }
  }

  v = mixed_radix([residues[0][..], residues[1][..], residues[2][..], residues[3][..]], 0)
  for row in 0..4 {
    for j, limit in [0.5, 0.6, 0.52] { expect is_within(v[j][row], limit, j) }
    for k in 0..lanes {
      var digits = [0; 4]
      for j in 0..4 {
        digits[j] = v[j][row].lane[k].to_int() else panic("a digit isn't a number")
      }

      expect 0 <= digits[3] - tops[row][k] <= 1
      for j in 0..4 {
        expect column_modulo(digits, j) == residue(residues[j][row].lane[k], j)
      }
    }
  }
}
