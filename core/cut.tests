import ../plain { Pattern, operand }
import ./primes { max_primes, primes }
import ./rows { is_within, lanes, residue }

// Reads a piece a bit at a time.
fn piece_modulo(words: [u64], piece: Int, piece_bits: Int, p: Int) -> Int {
  var total = 0
  for bit in reverse piece * piece_bits..(piece + 1) * piece_bits {
    total = (2 * total + Int(((words.get(bit / 64) else 0) >> (bit % 64)) & 1)) % p
  }

  total
}

test "each residue is its piece modulo its prime, and the rest are zero" {
  shape = Shape { piece_bits: each(24, 48, 49, 64, 96, 97, 144, 171), primes: 7, log_length: 7 }

  size = each(0, 1, shape.piece_bits, shape.piece_bits + 1, 2 * shape.piece_bits)
  words = operand(each(Pattern.ones, Pattern.noise), size)
  var residues = List.filled(max_primes * shape.rows(), Row.filled(F64.nan()))
  cut(words, shape, edit residues)
  for prime in 0..max_primes {
    for at, row in residues.chunk(prime, shape.rows()) {
      expect is_within(row, 0.5, prime)
      for k, x in row.lane {
        expected = piece_modulo(words, at * lanes + k, shape.piece_bits, primes[prime])
        expect residue(x, prime) == expected
      }
    }
  }
}
