import big { Nat }
import random
import ../plain { Pattern, operand }
import ./layout { Shape, max_piece_bits, min_piece_bits }

fn nat(n: Int) -> Nat { Nat.from_u64(u64(n)) }

fn divide(a: Nat, b: Int) -> big.NatDivision { a.div_rem(nat(b)) else panic("b is zero") }

fn modulo(a: Nat, p: Int) -> Int {
  Int(divide(a, p).remainder.to_u64() else panic("p is a word"))
}

fn capacity_of(count: PrimeCount) -> Nat {
  var product = nat(1)
  for p in primes[..count] { product = product.mul(nat(p)) }
  product
}

// Gives 64 columns to `add_columns` as residues of up to 5p, and compares with big integers.
fn check_columns(columns: [Nat], count: PrimeCount, piece_bits: PieceBits) {
  var rng = random.new(piece_bits), residues = List.filled(8 * count, zero_row)
  for prime, p in primes[..count] {
    cofactor = modulo(divide(capacity_of(count), p).quotient, p)
    over_cofactor = primes.inverse(cofactor, prime)
    for i, column in columns {
      share = primes.times(modulo(column, p), over_cofactor, prime)
      residues[8 * prime + i / 8].lane[i % 8] = F64(share + (rng.below(10) - 5) * p)
    }
  }

  // Adding to ones makes a carry run the whole way.
  var product = operand(:ones, piece_bits + 6) + [0]
  var expected = Nat.from_limbs(product)
  for i, column in columns { expected = expected.add(column.shl(i * piece_bits)) }
  add_columns(residues, count, piece_bits, edit product)
  expect Nat.from_limbs(product) == expected
}

test "columns from 0 to the largest come back, at every width of piece" {
  count: PrimeCount = each(2..=max_primes)
  largest = divide(capacity_of(count).mul(nat(7)), 10).quotient
  for piece_bits in min_piece_bits..=max_piece_bits {
    var columns = List<Nat>()
    for i in 0..64 {
      columns.push(match (i + piece_bits) % 4 {
        0 => largest
        1 => nat(i % 3)
        else => largest.mul(Nat.from_limbs(operand(:noise, 6, seed: i))).shr(6 * 64)
      })
    }

    check_columns(columns, count, piece_bits)
  }
}

// These columns' residues are all near p / 2 or -p / 2, which pushes `high` and the excess
// furthest.
test "columns whose shares are all as large as they can be" {
  count: PrimeCount = each(2..=max_primes)
  capacity = capacity_of(count)
  largest = divide(capacity.mul(nat(7)), 10).quotient
  var columns = List<Nat>()
  for i in 0..64 {
    var sum = nat(0)
    for p in primes[..count] {
      share = if i % 2 == 0 { p / 2 - i } else { p / 2 + i }
      sum = sum.add(divide(capacity, p).quotient.mul(nat(share)))
    }

    column = (sum.div_rem(capacity) else panic("P isn't zero")).remainder
    columns.push(if column.compare(largest) <= 0 { column } else { largest })
  }

  check_columns(columns, count, each(24, 47, 48, 96, 144))
}

test "the scale undoes the cofactor and half the length" (count: PrimeCount, shape: Shape) {
  for prime, p in primes[..count] {
    cofactor = modulo(divide(capacity_of(count), p).quotient, p)
    undone = primes.times(cofactor, max(shape.length(), 128) / 2, prime)
    expect primes.times(rows.residue(scale(count, shape.block_rows(), prime), prime), undone, prime)
      == 1
    expect scale(count, shape.block_rows(), prime).abs() <= 0.51 * F64(p)
  }
}
