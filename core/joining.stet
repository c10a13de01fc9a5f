// Joins two neighboring parts of a number, as low + high * power, by transforms of their limbs.
//
// Each part has a *slot* of rows, and the power has as many. A limb is one piece. Three primes hold
// the columns of even the longest transform, so there's no shape to choose.

part proofs/joining

must only panic explicitly

import parallel
import ./columns
import ./garner { inverses }
import ./layout { Shape, capacity }
import ./limbs { Radix, is_within, moved_up, tile_rows }
import ./primes { PrimeIndex, max_log_length, primes }
import ./residues
import ./rows { Modulus, Row, lanes, size_of, zero_row }
import ./sixteenths { split_pieces }
import ./threading { any_threads }

const limb_primes = 3

// A Shape has to give a piece's width, and a limb of 15 digits has 50 bits. Nothing reads it here,
// since limbs aren't cut from words, and the claims on `shape_at` go by the limbs' own bounds.
const widest_limb_bits = 50

// Shorter transforms come in enough pairs to keep the threads busy, or are too short to share.
const least_threaded_rows = 512

// A slot has 2^level tiles, and its transform is twice as long.
pub const max_level = max_log_length - 7

pub type Level = Int where 0 <= it <= max_level

pub fn slot_rows(level: Level) -> Size { tile_rows << level }

// Returns how many rows one operand takes, under all the primes.
pub fn operand_rows(level: Level) -> Size { limb_primes * 2 * slot_rows(level) }

fn shape_at(level: Level) -> Shape {
  claim result.rows() == 2 * slot_rows(level)
    and result.rows().is_power_of_two()
    and result.can_stop_at(result.rows())

  // The last column comes before the transform wraps around. The primes hold the largest column of
  // either sign, which has a product for each limb of a slot.
  spec slot_limbs = lanes * slot_rows(level)
  claim 2 * slot_limbs - 1 <= result.length()
  claim every radix: Radix {
    100 * slot_limbs * radix.largest_limb() * radix.largest_limb() <= 35 * capacity(result.primes)
  }

  Shape { piece_bits: widest_limb_bits, primes: limb_primes, log_length: level + 7 }
}

// Sets `spectra` to the power's spectrum under each prime in turn.
pub fn find_spectra<threads>(power: [Row], level: Level, edit spectra: [Row]) {
  proved require power.size == slot_rows(level), spectra.size == operand_rows(level)

  each_prime<threads>(edit spectra, 2 * slot_rows(level), (prime, edit spectrum) => {
    find_spectrum<threads>(power, level, prime, edit spectrum)
  })
}

fn find_spectrum<threads>(power: [Row], level: Level, prime: PrimeIndex, edit spectrum: [Row]) {
  require power.size == slot_rows(level), spectrum.size == 2 * slot_rows(level)

  shape = shape_at(level)
  split_pieces(power, prime, edit spectrum)
  residues.transform_blocks<threads>(edit spectrum, shape, prime, columns.over_length(shape, prime))
}

// Replaces a low slot, and the high part after it, with low + high * power. The high part may be
// shorter than a slot.
pub fn join<threads>(
  radix: Radix,
  spectra: [Row],
  level: Level,
  edit pair: [Row],
  edit scratch: [Row],
) {
  proved require slot_rows(level) <= pair.size <= 2 * slot_rows(level)
  proved require spectra.size == operand_rows(level), scratch.size == operand_rows(level)

  slot = slot_rows(level)
  high = pair[slot..]
  each_prime<threads>(edit scratch, 2 * slot, (prime, edit rows) => {
    find_residues<threads>(spectra.chunk(prime, 2 * slot), high, level, prime, edit rows)
  })

  add_columns(radix, scratch, slot, edit pair)
}

fn find_residues<threads>(
  spectrum: [Row],
  high: [Row],
  level: Level,
  prime: PrimeIndex,
  edit rows: [Row],
) {
  require high.size <= slot_rows(level), spectrum.size == rows.size == 2 * slot_rows(level)

  split_pieces(high, prime, edit rows)
  residues.convolve_blocks<threads>(edit rows, spectrum, shape_at(level), prime)
}

// `rows` has `size` for each prime in turn.
inline fn each_prime<threads>(
  edit rows: [Row],
  size: Size,
  visit: pure fn(PrimeIndex, edit [Row]),
) {
  require rows.size == limb_primes * size

  if threads == any_threads {
    if size >= least_threaded_rows {
      return parallel.each_index(limb_primes, prime => visit(prime, edit rows.chunk(prime, size)))
    }
  }

  for prime in 0..limb_primes { visit(prime, edit rows.chunk(prime, size)) }
}

// Adds a product to the first `slot` rows of `sum`, and replaces the rest. `found` has two slots of
// residues for each prime, of up to 8p. A column may be negative, and is at most 0.35 of the
// primes' product.
simd fn add_columns(radix: Radix, found: [Row], slot: Size, edit sum: [Row]) {
  proved require found.size == limb_primes * 2 * slot, sum.size <= 2 * slot

  var seconds = zero_row, thirds = zero_row, carries = zero_row
  for at in 0..sum.size {
    (first, second, third) =
      limbs_of_column(radix, found[at], found[2 * slot + at], found[4 * slot + at])
    low = if at < slot { sum[at] } else { zero_row }
    from_below = moved_up(second + moved_up(third, edit thirds), edit seconds)
    sum[at] = radix.carry(low + first + from_below, edit carries)
  }
}

// Returns a row of columns as three limbs each, which are at most 0.72, 0.8 and 0.01 of the base.
inline fn limbs_of_column(radix: Radix, r0: Row, r1: Row, r2: Row) -> (Row, Row, Row) {
  // Garner's method writes a column as v0 + p0 * (v1 + p1 * v2). Their magnitudes are at most 0.5,
  // 0.6 and 0.52 of their primes.
  v0 = Modulus.of(0).reduce(r0)
  v1 = Modulus.of(1).multiply(r1 - v0, inverses[1][0])
  v2 = Modulus.of(2).multiply(Modulus.of(2).multiply(r2 - v0, inverses[2][0]) - v1, inverses[2][1])

  (inner_high, inner_low) = radix.divide(v2, F64(primes[1]))
  (carried, first) = radix.divide(inner_low + v1, F64(primes[0]))
  (third, second) = radix.divide(inner_high, F64(primes[0]))
  (first + v0, second + carried, third)
}
