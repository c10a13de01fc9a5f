import random
import ./rows { any_row, is_within, lanes, residue }

fn residues(rows: [Row], prime: PrimeIndex) -> List<Int> {
  rows.flat_map(row => row.lane.map(x => residue(x, prime)))
}

// Convolves noise, as large as it may be, and compares some columns with their definition.
fn check_columns(log_length: Int, prime: PrimeIndex, columns: [Int]) {
  length = 1 << log_length
  var rng = random.new(log_length), a = List<Row>(), b = List<Row>()
  for _ in 0..length / lanes {
    a.push(any_row(edit rng, prime, 4.0))
    b.push(any_row(edit rng, prime, 4.0))
  }

  xs = residues(a, prime)
  ys = residues(b, prime)
  part = Part { prime, start: 0, block_rows: a.size }
  to_spectrum(edit b, part, primes.centered(primes.inverse(length / 2, prime), prime))
  convolve(edit a, b, part)
  expect b.all(row => is_within(row, 0.63, prime))
  expect a.all(row => is_within(row, 2.3, prime))

  found = residues(a, prime)
  for column in columns {
    var sum: i128 = 0
    for i, x in xs { sum += i128(x) * ys[(column + length - i) % length] }
    expect found[column] == sum % primes.primes[prime]
  }
}

test "every column of a short convolution is right" {
  log_length = each(6..=9)
  check_columns(log_length, each(0..primes.max_primes), List.filled_by(1 << log_length, i => i))
}

test "some columns of a long convolution are right" {
  log_length = each(10..=17)
  length = 1 << log_length
  columns = [0, 1, 77, length / 3, length / 2, length - 1]
  check_columns(log_length, log_length % primes.max_primes, columns)
}

test "a square is a convolution with the rows' own spectrum" {
  part = Part { prime: 3, start: 1024, block_rows: 1 << each(0..=10) }
  var rng = random.new(1), rows = List<Row>()
  for _ in 0..max(part.block_rows, 32) { rows.push(any_row(edit rng, part.prime, 4.0)) }

  var spectrum = copy rows, squared = copy rows
  to_spectrum(edit spectrum, part, 12_345.0)
  convolve(edit rows, spectrum, part)
  square(edit squared, part, 12_345.0)
  expect residues(squared, part.prime) == residues(rows, part.prime)
}
