import ../plain { Pattern, operand }
import ./primes { max_primes, primes }
import ./quick_cut
import ./rows { is_within, lanes, residue }

// Reads a piece a bit at a time.
fn piece_modulo(words: [u64], piece: Int, piece_bits: Int, p: Int) -> Int {
  var total = 0
  for bit in reverse piece * piece_bits..(piece + 1) * piece_bits {
    total = (2 * total + Int(((words.get(bit / 64) else 0) >> (bit % 64)) & 1)) % p
  }

  total
}

test "each residue is its piece modulo its prime, and the rest are zero" {
  piece_bits = each(24, 48, 49, 64, 96, 97, 144, 171)
  size = each(0, 1, piece_bits, piece_bits + 1, 2 * piece_bits, 4 * piece_bits - 1)
  words = operand(each(Pattern.ones, Pattern.noise), size)
  for prime in 0..max_primes {
    var strip = [zero_row; 128]
    for first in 0..2 {
      cut(words, piece_bits, prime, first, 2, edit strip)
      for at, row in strip[..16] {
        expect is_within(row, 0.5, prime)
        for k, x in row.lane {
          piece = 64 * (first + at / 8 * 2) + at % 8 * lanes + k
          expect residue(x, prime) == piece_modulo(words, piece, piece_bits, primes[prime])
        }
      }
    }
  }
}

test "the quick residues are the same, apart from a factor of 2^41" {
  bits = each(80..=84)
  words = operand(each(Pattern.all), each(0, 1, bits, bits + 1, 5 * bits - 1, 32 * bits))
  for prime in 0..layout.quick_primes {
    var quick = [zero_row; 128], usual = [zero_row; 128]
    for first in 0..2 {
      quick_cut.cut(words, bits, prime, first, 2, edit quick)
      cut(words, bits, prime, first, 2, edit usual)
      for at, row in quick {
        for k, x in row.lane {
          expect -1.0 <= x / F64(primes[prime]) <= 0.2
          expect primes.times(residue(x, prime), 1 << 41, prime)
            == residue(usual[at].lane[k], prime)
        }
      }
    }
  }
}
