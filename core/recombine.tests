import big { Nat }
import random
import ../plain { Pattern, operand }
import ./layout { QuickBits, max_piece_bits, min_piece_bits, quick_primes }
import ./quick_recombine

fn nat(n: Int) -> Nat { Nat.from_u64(u64(n)) }

fn divide(a: Nat, b: Int) -> big.NatDivision { a.div_rem(nat(b)) else panic("b is zero") }

fn modulo(a: Nat, p: Int) -> Int {
  Int(divide(a, p).remainder.to_u64() else panic("p is a word"))
}

fn capacity_of(count: PrimeCount) -> Nat {
  var product = nat(1)
  for p in primes[..count] { product = product.mul(nat(p)) }
  product
}

// Returns the columns' residues, times `scale`, as numbers of up to 8p.
fn residues_of(columns: [Nat], prime: PrimeIndex, scale: Int) -> List<Row> {
  p = primes[prime]
  var rng = random.new(modulo(columns[1], p)), rows = List.filled(columns.size / 8, zero_row)
  for i, column in columns {
    rows[i / 8].lane[i % 8] =
      F64(primes.times(modulo(column, p), scale, prime) + (rng.below(16) - 8) * p)
  }

  rows
}

// Gives whole batches of columns to `add_columns`, and to the quick one if it applies.
fn check_columns(columns: [Nat], count: PrimeCount, piece_bits: PieceBits) {
  shares = List.filled_by(count, prime => {
    cofactor = modulo(divide(capacity_of(count), primes[prime]).quotient, primes[prime])
    residues_of(columns, prime, primes.inverse(cofactor, prime))
  })

  check_sum(columns, piece_bits, (first, filled, edit words) => {
    add_columns(shares.map(rows => rows[..]), piece_bits, first, filled, edit words)
  })

  if count == quick_primes and QuickBits.of(piece_bits) is some(bits) {
    residues = List.filled_by(count, prime => residues_of(columns, prime, 1))
    check_sum(columns, piece_bits, (first, filled, edit words) => {
      quick_recombine.add_columns(residues.map(rows => rows[..]), bits, first, filled, edit words)
    })
  }
}

// Compares with big integers. The product is made whole, and then with its first batch apart.
fn check_sum(columns: [Nat], piece_bits: PieceBits, add: fn(Size, Size, edit [u64]) -> i128) {
  var sum = nat(0)
  for i, column in columns { sum = sum.add(column.shl(i * piece_bits)) }
  size = columns.size / 64 * piece_bits + 7
  for (first, filled) in [(0, size - 1), (0, piece_bits), (1, 0), (1, size - 1)] {
    // Adding to ones makes a carry run the whole way.
    var product = operand(:ones, size)
    expected = sum.add(Nat.from_limbs(product[..filled]))
    at = first * piece_bits
    carry = add(0, min(filled, at), edit product[..at])
    _ = add(first, max(filled - at, 0), edit product[at..])
    _ = schoolbook.add_carry(edit product[at..], carry)
    expect Nat.from_limbs(product) == expected
  }
}

test "columns from 0 to the largest come back, at every width of piece" {
  count: PrimeCount = each(2..=max_primes)
  largest = divide(capacity_of(count).mul(nat(7)), 10).quotient
  for piece_bits in min_piece_bits..=max_piece_bits {
    var columns = List<Nat>()
    for i in 0..64 {
      columns.push(match (i + piece_bits) % 4 {
        0 => largest
        1 => nat(i % 3)
        else => largest.mul(Nat.from_limbs(operand(:noise, 6, seed: i))).shr(6 * 64)
      })
    }

    check_columns(columns, count, piece_bits)
  }
}

// These columns' residues are all near p / 2 or -p / 2, which pushes `high` and the excess
// furthest.
test "columns whose shares are all as large as they can be" {
  count: PrimeCount = each(2..=max_primes)
  capacity = capacity_of(count)
  largest = divide(capacity.mul(nat(7)), 10).quotient
  var columns = List<Nat>()
  for i in 0..64 {
    var sum = nat(0)
    for p in primes[..count] {
      share = if i % 2 == 0 { p / 2 - i } else { p / 2 + i }
      sum = sum.add(divide(capacity, p).quotient.mul(nat(share)))
    }

    column = (sum.div_rem(capacity) else panic("P isn't zero")).remainder
    columns.push(if column.compare(largest) <= 0 { column } else { largest })
  }

  check_columns(columns, count, each(24, 47, 48, 80, 84, 96, 144))
}

test "carries that run through whole batches, and columns that are nearly empty" {
  bits = each(80..=84)
  piece = Nat.from_limbs([u64.max_value(), (u64(1) << (bits - 64)) - 1])
  (usual, rare) = each((piece, piece.add(nat(1))), (nat(0), piece), (piece.mul(piece), nat(1)))
  check_columns(List.filled_by(256, i => if i % 150 == 3 { rare } else { usual }), 4, bits)
}

test "the scale undoes the cofactor" {
  count: PrimeCount = each(2..=max_primes)
  for prime, p in primes[..count] {
    cofactor = modulo(divide(capacity_of(count), p).quotient, p)
    expect primes.times(rows.residue(scale(count, prime), prime), cofactor, prime) == 1
    expect scale(count, prime).abs() <= 0.5 * F64(p)
  }
}
