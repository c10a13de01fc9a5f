// Rebuilds a product from the residues of its columns, by the Chinese remainder theorem and a carry
// pass.
//
// Let P be the product of the primes, and call P / p the *cofactor* of p. If each residue of a
// column has been divided by its cofactor, the column is the sum of residue * cofactor, less some
// multiple of P. That sum is worked out a field at a time, on the same grid of fields as the
// pieces, so that neighboring columns line up and only the carry pass has to be serial.

part proofs/recombine

import ./bit_fields { Fields, batch_pieces, batch_rows, field_at, max_piece_fields }
import ./layout { PieceBits }
import ./primes { PrimeCount, PrimeIndex, max_primes, prime_bits, primes }
import ./rows { Modulus, Row, lanes, rounder, zero_row }
import ./schoolbook
import ./words { place, value, value_after_store, word_base }

// P has at most this many fields, so a column reaches no more pieces than that past its own.
const max_column_fields = 16

// P has at most six words, and `field_at` needs one more.
type Wide = [u64; 7]

type Basis { product: Wide, cofactors: [Wide; max_primes], inverses: [F64; max_primes] }

const bases: List<Basis> = List.filled_by(max_primes + 1, count => Basis.of(count))

// One field of P and of each cofactor. Past the cofactors' last field, `terms` is 0.
type Place {
  product: F64 = 0.0,
  cofactors: [F64; max_primes] = [0.0; max_primes],
  terms: Int where 0 <= it <= max_primes = 0,
}

// `sums[j][i]` is field j of piece i of a batch, before carrying. It may be negative, and its
// magnitude is under 2^56. The pieces past the batch's end belong to the next one.
type Sums = [[Int; batch_pieces + max_column_fields]; max_piece_fields]

// Returns what a prime's residues have to be multiplied by, which is 1 over its cofactor.
pub fn scale(count: PrimeCount, prime: PrimeIndex) -> F64 { bases[count].inverses[prime] }

// Works out the part of a product that starts at batch `first`, without the carry into it, and
// returns the carry out of its last whole batch. The first `filled` words are added to, and the
// rest are replaced. `residues` has the rows of each prime, and each is at most 8p. No column may
// be over 0.7P.
pub simd fn add_columns(
  residues: [[Row]],
  piece_bits: PieceBits,
  first: Size,
  filled: Size,
  edit words: [u64],
) -> i128 {
  words[filled..].fill(0)
  fields = Fields.of(piece_bits)
  var places = [Place {}; max_column_fields]
  place_count = find_places(residues.size, fields, edit places)

  var shares = [[zero_row; batch_rows]; max_primes], carry = 0
  var sums: Sums = [[0; batch_pieces + max_column_fields]; max_piece_fields]

  // The columns of the batch before the first reach into these words too.
  for batch in max(first - 1, 0)..first + words.size.ceil_div(piece_bits) {
    // The top of a product can lie past the last column.
    if batch * batch_rows < residues[0].size {
      excess = load_shares(residues, batch, edit shares)
      add_fields(shares, excess, places[..place_count], fields, edit sums)
    }

    if batch >= first {
      carry = carry_into(edit words.chunk_up_to(batch - first, piece_bits), sums, fields, carry)
    }

    for j in 0..fields.count {
      for i in 0..max_column_fields { sums[j][i] = sums[j][batch_pieces + i] }
      sums[j][max_column_fields..].fill(0)
    }
  }

  carry
}

// Reduces a batch's residues, and returns the multiple of P to take from each column's sum, which
// is from -4 to 4.
inline fn load_shares(
  residues: [[Row]],
  batch: Int,
  edit shares: [[Row; batch_rows]; max_primes],
) -> [Row; batch_rows] {
  // The sum of residue / p is that multiple plus column / P, which is from 0 to 0.7. Centering that
  // range leaves 0.15 on each side for rounding errors, which are under 2^-48.
  var excess = [Row.filled(-0.35); batch_rows]
  for prime, rows in residues {
    modulus = Modulus.of(prime)
    tile = rows.chunk(batch, batch_rows)
    for row in 0..batch_rows {
      share = modulus.reduce(tile[row])
      shares[prime][row] = share
      excess[row] = share.mul_add(Row.filled(modulus.reciprocal), excess[row])
    }
  }

  for row in 0..batch_rows {
    excess[row] = (excess[row] + Row.filled(rounder)) - Row.filled(rounder)
  }

  excess
}

// Adds the fields of a batch's columns to `sums`.
inline fn add_fields(
  shares: [[Row; batch_rows]; max_primes],
  excess: [Row; batch_rows],
  places: [Place],
  fields: Fields,
  edit sums: Sums,
) {
  var passed_up = [[0; lanes]; batch_rows], j = 0, offset = 0
  for place in places {
    // Each product is split between two totals. `high` starts among floats that are 2^width apart,
    // so it takes whole units of the next field, and `low` gets exactly what it rounds away. Seven
    // shares of under 2^46 move `high` by under 2^49 steps. `low` moves by at most 2^50, and under
    // 2^50 more for the excess. Both stay within the 2^51 steps where floats are evenly spaced.
    high_start = rounder * F64(1 << fields.widths[j])
    var high = [Row.filled(high_start); batch_rows], low = [zero_row; batch_rows]
    for row in 0..batch_rows {
      low[row] = excess[row].mul_add(Row.filled(-place.product), Row.filled(rounder))
    }

    for prime in 0..place.terms {
      cofactor = Row.filled(place.cofactors[prime])
      for row in 0..batch_rows {
        raised = shares[prime][row].mul_add(cofactor, high[row])
        low[row] = low[row] + shares[prime][row].mul_add(cofactor, high[row] - raised)
        high[row] = raised
      }
    }

    // The bound on Sums rules out an overflow, and a guard here would spoil the vector code.
    edit plane = sums[j][offset..offset + batch_pieces]
    for row in 0..batch_rows {
      (lows, highs) = (low[row].lane, high[row].lane)
      for k in 0..lanes {
        field = passed_up[row][k] +% steps_from(rounder, lows[k])
        plane[lanes * row + k] = plane[lanes * row + k] +% field
        passed_up[row][k] = steps_from(high_start, highs[k])
      }
    }

    (j, offset) = if j + 1 == fields.count { (0, offset + 1) } else { (j + 1, offset) }
  }
}

// Counts the floats from `start` up or down to `x`.
inline fn steps_from(start: F64, x: F64) -> Int { Int.wrap(x.bits() -% start.bits()) }

// Adds a batch's fields and `carry` to its words, and returns the carry into the next batch.
fn carry_into(edit words: [u64], sums: Sums, fields: Fields, carry: Int) -> Int {
  proved require 1 <= words.size <= fields.piece_bits

  claim if are_small(sums) {
    value(words) + place(words.size) * result
      == value(old words) + carry + fields_below(sums, fields, 64 * words.size)
  }

  // `low` and `high` are the two words of a signed total that starts at words[at]. At most three
  // fields start in a word, so the magnitude of `high` stays under 2^57.
  var low = u64.wrap(carry), high = carry >> 63, at: Size = 0
  var filled = 0

  // This is 64 pieces in all but the last batch. With a constant there, the loop is unrolled, and
  // slower.
  for piece in 0..(64 * words.size).ceil_div(fields.piece_bits) {
    invariant if are_small(sums) { has_room_to_add(high, filled) }

    // Each field so far is either in the words or in the total.
    invariant if are_small(sums) {
      value(words) + place(at) * (low + word_base * high)
        == value(old words) + carry + fields_below(sums, fields, 64 * at + filled)
    }

    for j in 0..fields.count {
      invariant 64 * at + filled
        == piece * fields.piece_bits
          + if j == fields.count { fields.piece_bits } else { fields.starts[j] }
      invariant if are_small(sums) {
        value(words) + place(at) * (low + word_base * high)
          == value(old words) + carry + fields_below(sums, fields, 64 * at + filled)
      }

      spec total = low + word_base * high
      spec start = 64 * at + filled
      spec shift = filled
      field = sums[j][piece]
      (low, high) = add_shifted(low, high, field, filled)
      prove if are_small(sums) {
        low + word_base * high == total + field * (1 << shift) and has_room_to_add(high, shift + 24)
      }

      proof {
        next_field(sums, fields, piece, j, start + fields.widths[j])
        next_field(sums, fields, piece, j, min(start + fields.widths[j], 64 * words.size))
        prove start / 64 == at and start % 64 == shift
      }

      spec reached = min(start + fields.widths[j], 64 * words.size)
      spec wanted = value(old words) + carry + fields_below(sums, fields, reached)
      prove if are_small(sums) {
        value(words) + place(at) * (low + word_base * high) == wanted
      }

      end = filled + fields.widths[j]
      filled = end & 63
      if end >= 64 {
        word = words[at] +% low
        proof value_after_store(words, at, word)
        prove word + word_base * Int(word < low) == words[at] + low
        words[at] = word
        high = high +% Int(word < low)
        at += 1
        prove if are_small(sums) { value(words) + place(at) * high == wanted }
        if at == words.size { return high }
        prove u64.wrap(high) + word_base * (high >> 63) == high
        (low, high) = (u64.wrap(high), high >> 63)
      }
    }
  }

  panic("a batch has more words than fields")
}

// Adds `field * 2^shift` to the signed number that has these two words.
inline fn add_shifted(low: u64, high: Int, field: Int, shift: Int) -> (u64, Int) {
  proved require 0 <= shift < 64

  claim if -(1 << 56) <= field <= 1 << 56 and -(1 << 62) <= high <= 1 << 62 {
    result.0 + word_base * result.1 == low + word_base * high + field * (1 << shift)
      and -(1 << 56) <= result.1 - high <= 1 << 56
  }

  shifted = u64.wrap(field) <<% shift
  sum = low +% shifted
  (sum, high +% ((field >> 1) >> (63 - shift)) +% Int(sum < shifted))
}

// Cuts P and the cofactors into fields, and returns how many P has. No cofactor reaches the last.
fn find_places(count: PrimeCount, fields: Fields, edit places: [Place; max_column_fields]) -> Int {
  basis = bases[count]
  var start = 0, found = 0
  while start <= prime_bits * count {
    width = fields.widths[found % fields.count]
    edit place = places[found]
    place.product = field_at(basis.product, start, width)
    place.terms = if start < prime_bits * (count - 1) { count } else { 0 }
    for prime in 0..place.terms {
      place.cofactors[prime] = field_at(basis.cofactors[prime], start, width)
    }

    (start, found) = (start + width, found + 1)
  }

  found
}

fn Basis.of(count: Int) -> Basis {
  var cofactors: [Wide; max_primes] = [[0; 7]; max_primes], inverses = [0.0; max_primes]
  for prime in 0..count {
    others = primes[..count].filter(other => other != primes[prime])
    var residue = 1
    for other in others { residue = primes.times(residue, other, prime) }
    cofactors[prime] = product_of(others)
    inverses[prime] = primes.centered(primes.inverse(residue, prime), prime)
  }

  Basis { product: product_of(primes[..count]), cofactors, inverses }
}

fn product_of(factors: [Int]) -> Wide {
  var product: Wide = [1, 0, 0, 0, 0, 0, 0], longer = [u64(0); 8]
  for factor in factors {
    schoolbook.multiply([u64(factor)], product, edit longer)
    product.copy_from(longer[..7])
  }

  product
}
