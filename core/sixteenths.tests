import random
import ../plain { Pattern, operand }
import ./layout { Shape }
import ./rows { any_row, is_within, lanes, residue }

test "the first blocks of a number that fills them give back 16 times its pieces" {
  shape = Shape { piece_bits: each(64, 83), primes: 7, log_length: each(6..=11) }
  step = max(shape.block_rows(), 8)
  for size in 8 * shape.block_rows()..=shape.rows() by step {
    prime = size / step % primes.max_primes
    words =
      operand(if size % 3 == 0 { Pattern.ones } else { Pattern.noise }, size / 8 * shape.piece_bits)
    var rows = List.filled(size, Row.filled(F64.nan()))
    split_number(words, Layout.new(shape, 1), prime, edit rows)
    expect rows.all(row => is_within(row, 4.0, prime))

    for edit row in rows { row = Modulus.of(prime).reduce(row) }
    merge_product(edit rows, shape.block_rows(), prime)
    var strip = [zero_row; 128]
    for at, row in rows {
      if at % 8 == 0 {
        cut(words, shape.piece_bits, prime, at / 8, size, edit strip)
      }

      for k in 0..lanes {
        expect residue(row.lane[k], prime) == residue(16.0 * strip[at % 8].lane[k], prime)
      }
    }
  }
}

test "the largest blocks are merged exactly, and stay within the bound" (
  seed: Int,
  prime: PrimeIndex,
) {
  var rng = random.new(seed)
  for count in 8..=16 {
    var large = List<Row>()
    for _ in 0..8 * count { large.push(any_row(edit rng, prime, 2.3)) }

    var small = large.map(row => Modulus.of(prime).reduce(row))
    merge_product(edit large, 8, prime)
    merge_product(edit small, 8, prime)
    for at, row in large {
      expect is_within(row, 8.0, prime)
      expect (row - small[at]).lane.all(x => residue(x, prime) == 0)
    }
  }
}

// The ranges are those of a quick cut's residues, added or taken apart, and of the usual cut's.
test "the first split stays within its bound, with each row at either end of its range" {
  prime = each(0..primes.max_primes)
  (low, high) = each((-2.0, 0.5), (-1.25, 1.25), (0.0, 2.5))
  modulus = Modulus.of(prime)
  roots = forward_roots[prime]
  var rng = random.new(prime)
  for ends in 0..256 {
    var x = [zero_row; 8]
    for j in 0..8 {
      for k in 0..lanes {
        inward = 0.02 * F64(k) * rng.float()
        x[j].lane[k] =
          (modulus.p * if (ends >> j) & 1 == 0 { low + inward } else { high - inward }).trunc()
      }
    }

    var usual = copy x
    split_first(edit x, roots.of_block(roots.seed(0, modulus), modulus), modulus)
    split(edit usual, roots.of_block(roots.seed(0, modulus), modulus), modulus)
    for j in 0..8 {
      expect is_within(x[j], 3.6, prime)
      expect (x[j] - usual[j]).lane.all(difference => residue(difference, prime) == 0)
    }
  }
}
