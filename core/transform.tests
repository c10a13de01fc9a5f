import random
import ./rows { any_row, is_within, lanes, residue }

fn residues(rows: [Row], prime: PrimeIndex) -> List<Int> {
  rows.flat_map(row => row.lane.map(x => residue(x, prime)))
}

// Convolves noise, as large as it may be, and compares some columns with their definition.
fn check_columns(log_length: Int, prime: PrimeIndex, columns: [Int]) {
  length = 1 << log_length
  var rng = random.new(log_length), a = List<Row>(), b = List<Row>()
  for _ in 0..length / lanes {
    a.push(any_row(edit rng, prime, 4.0))
    b.push(any_row(edit rng, prime, 4.0))
  }

  xs = residues(a, prime)
  ys = residues(b, prime)
  part = Part { prime, start: 0, block_rows: a.size }
  to_spectrum(edit b, part, primes.centered(primes.inverse(length / 2, prime), prime))
  convolve(edit a, b, part)
  expect b.all(row => is_within(row, 0.63, prime))
  expect a.all(row => is_within(row, 2.3, prime))

  found = residues(a, prime)
  for column in columns {
    var sum: i128 = 0
    for i, x in xs { sum += i128(x) * ys[(column + length - i) % length] }
    expect found[column] == sum % primes.primes[prime]
  }
}

test "every column of a short convolution is right" {
  log_length = each(6..=9)
  check_columns(log_length, each(0..primes.max_primes), List.filled_by(1 << log_length, i => i))
}

test "some columns of a long convolution are right" {
  log_length = each(10..=17)
  length = 1 << log_length
  columns = [0, 1, 77, length / 3, length / 2, length - 1]
  check_columns(log_length, log_length % primes.max_primes, columns)
}

test "a square is a convolution with the rows' own spectrum" {
  part = Part { prime: 3, start: 1024, block_rows: 1 << each(0..=10) }
  var rng = random.new(1), rows = List<Row>()
  for _ in 0..max(part.block_rows, 32) { rows.push(any_row(edit rng, part.prime, 4.0)) }

  var spectrum = copy rows, squared = copy rows
  to_spectrum(edit spectrum, part, 12_345.0)
  convolve(edit rows, spectrum, part)
  square(edit squared, part, 12_345.0)
  expect residues(squared, part.prime) == residues(rows, part.prime)
}

// Noise stays far below the bound. Here every level adds half of p to the first coefficient, since
// its roots are all 1.
test "a row that grows at every level is still small enough to multiply" {
  part = Part { prime: each(0, 3), start: 0, block_rows: 1 << each(3..=16) }
  p = F64(primes.primes[part.prime])
  half = (0.4999 * p).floor()
  var rows = List.filled(part.block_rows, zero_row), largest = 0.0
  rows[0].lane = [4.0 * p, 0.0, half, 0.0, half, 0.0, 0.0, 0.0]
  for level in 0..part.block_rows.trailing_zeros() { rows[1 << level].lane[0] = half }

  split_odd_levels(edit rows, part)
  each_patch(edit rows, part, :split, (start, edit patch) => {
    multiply_patch(edit patch, Part { ..part, start }, (_, row) => {
      for x in row.lane { largest = max(largest, x.abs() / p) }
      zero_row
    })
  })

  expect largest <= 11.6
  if part.block_rows == 2048 { expect largest > 10.0 }
}

test "a block anywhere in a transform too long to run is multiplied modulo its own polynomial" {
  block_rows = each(64, 128, 256, 512)
  blocks = (1 << (primes.max_log_length - 3)) / block_rows
  block = each(1, 12_345, blocks / 3, blocks - 1)
  part = Part { prime: block % primes.max_primes, start: block * block_rows, block_rows }
  var rng = random.new(block), a = List<Row>(), b = List<Row>()
  for _ in 0..block_rows {
    a.push(any_row(edit rng, part.prime, 4.0))
    b.push(any_row(edit rng, part.prime, 4.0))
  }

  (xs, ys) = (residues(a, part.prime), residues(b, part.prime))
  to_spectrum(edit b, part, primes.centered(primes.inverse(xs.size / 2, part.prime), part.prime))
  convolve(edit a, b, part)

  // In this block, x^length is the square of its root.
  root = twiddles.root_of_block(block, part.prime)
  wrap = primes.times(root, root, part.prime)
  found = residues(a, part.prime)
  for column in [0, 1, 77, xs.size / 3, xs.size - 1] {
    var sum: i128 = 0
    for i, x in xs {
      y = if i <= column {
        ys[column - i]
      } else {
        primes.times(ys[column + xs.size - i], wrap, part.prime)
      }

      sum += i128(x) * y
    }

    expect found[column] == sum % primes.primes[part.prime]
  }
}
