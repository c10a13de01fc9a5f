import ./layout { Shape, quick_primes }
import ./rows { residue }

test "the scale is small, and undoes what a transform of any length multiplies by" {
  (piece_bits, count) =
    each((24, 2), (64, 3), (79, 4), (80, 4), (84, 4), (100, 5), (136, 6), (157, 7))
  for log_length in 6..=39 {
    chosen = Layout.new(Shape { piece_bits, primes: count, log_length }, 1)
    for prime, p in primes[..chosen.shape.primes] {
      found = scale(chosen, prime)
      expect found.abs() <= 0.51 * F64(p)

      // A quick cut divides each operand by 2^41. The usual recombining multiplies by the cofactor.
      var total = primes.times(residue(found, prime), 1 << (max(log_length, 7) - 1), prime)
      if count == quick_primes and piece_bits >= 80 {
        expect total == primes.times(1 << 41, 1 << 41, prime)
      } else {
        for other in primes[..chosen.shape.primes] {
          if other != p { total = primes.times(total, other, prime) }
        }

        expect total == 1
      }
    }
  }
}
