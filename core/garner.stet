// The constants of Garner's method, which finds a column from its residues under up to four primes.
// It writes the column as v0 + p0 * (v1 + p1 * (v2 + p2 * v3)), and finds each v in turn.

import ./primes { primes }
import ./rows { Modulus, Multiplier, Row }

// `inverses[j][i]` is 1 / primes[i] modulo primes[j].
pub const inverses = find_inverses()

fn find_inverses() -> [[Multiplier; 3]; 4] {
  var table = [[Multiplier {}; 3]; 4]
  for j in 1..4 {
    for i in 0..j {
      inverse = primes.centered(primes.inverse(primes[i], j), j)
      table[j][i] = Modulus.of(j).multiplier(Row.filled(inverse))
    }
  }

  table
}
