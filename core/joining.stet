// Joins two neighboring parts of a number, as low + high * power, by transforms of their limbs.
//
// Each part has a *slot* of rows, and the power has as many. A limb is one piece. Three primes hold
// the columns of even the longest transform, so there's no shape to choose.

must only panic explicitly

import parallel
import ./columns
import ./layout { Shape }
import ./limbs { Radix, moved_up, tile_rows }
import ./primes { PrimeIndex, max_log_length, primes }
import ./quick_recombine { inverses }
import ./residues { any_threads, each_part }
import ./rows { Modulus, Row, zero_row }
import ./sixteenths { merge_product, split_pieces }
import ./transform

const limb_primes = 3

// Shorter transforms come in enough pairs to keep the threads busy, or are too short to share.
const least_threaded_rows = 512

// A slot has 2^level tiles, and its transform is twice as long.
pub const max_level = max_log_length - 7

pub type Level = Int where 0 <= it <= max_level

pub fn slot_rows(level: Level) -> Size { tile_rows << level }

// Returns how many rows one operand takes, under all the primes.
pub fn operand_rows(level: Level) -> Size { limb_primes * 2 * slot_rows(level) }

fn shape_at(level: Level) -> Shape {
  Shape { piece_bits: 50, primes: limb_primes, log_length: level + 7 }
}

// Sets `spectra` to the power's spectrum under each prime in turn.
pub fn find_spectra<threads>(power: [Row], level: Level, edit spectra: [Row]) {
  proved require power.size == slot_rows(level), spectra.size == operand_rows(level)

  shape = shape_at(level)
  each_prime<threads>(edit spectra, level, (prime, edit spectrum) => {
    scale = columns.over_length(shape, prime)
    split_pieces(power, prime, edit spectrum)
    each_part<threads>(edit spectrum, shape, prime, (part, edit block) => {
      transform.to_spectrum(edit block, part, scale)
    })
  })
}

// Replaces a low slot, and the high part after it, with low + high * power. The high part may be
// shorter than a slot.
pub fn join<threads>(
  radix: Radix,
  spectra: [Row],
  level: Level,
  edit pair: [Row],
  edit scratch: [Row],
) {
  proved require slot_rows(level) <= pair.size <= 2 * slot_rows(level)
  proved require spectra.size == operand_rows(level), scratch.size == operand_rows(level)

  shape = shape_at(level)
  high = pair[slot_rows(level)..]
  each_prime<threads>(edit scratch, level, (prime, edit rows) => {
    spectrum = spectra.chunk(prime, rows.size)
    split_pieces(high, prime, edit rows)
    each_part<threads>(edit rows, shape, prime, (part, edit block) => {
      transform.convolve(edit block, spectrum[part.start..part.start + block.size], part)
    })

    merge_product(edit rows, shape.block_rows(), prime)
  })

  add_columns(radix, scratch, slot_rows(level), edit pair)
}

inline fn each_prime<threads>(
  edit rows: [Row],
  level: Level,
  visit: pure fn(PrimeIndex, edit [Row]),
) {
  proved require rows.size == operand_rows(level)

  size = 2 * slot_rows(level)
  if threads == any_threads {
    if size >= least_threaded_rows {
      return parallel.each_index(limb_primes, prime => visit(prime, edit rows.chunk(prime, size)))
    }
  }

  for prime in 0..limb_primes { visit(prime, edit rows.chunk(prime, size)) }
}

// Adds a product to the first `slot` rows of `sum`, and replaces the rest. `residues` has two slots
// for each prime, of up to 8p. A column may be negative, and is at most 0.35 of the primes'
// product.
simd fn add_columns(radix: Radix, residues: [Row], slot: Size, edit sum: [Row]) {
  proved require residues.size == limb_primes * 2 * slot, sum.size <= 2 * slot

  var seconds = zero_row, thirds = zero_row, carries = zero_row
  for at in 0..sum.size {
    (first, second, third) =
      limbs_of_column(radix, residues[at], residues[2 * slot + at], residues[4 * slot + at])
    low = if at < slot { sum[at] } else { zero_row }
    from_below = moved_up(second + moved_up(third, edit thirds), edit seconds)
    sum[at] = radix.carry(low + first + from_below, edit carries)
  }
}

// Returns a row of columns as three limbs each, which are at most 0.72, 0.8 and 0.01 of the base.
inline fn limbs_of_column(radix: Radix, r0: Row, r1: Row, r2: Row) -> (Row, Row, Row) {
  // Garner's method writes a column as v0 + p0 * (v1 + p1 * v2). Their magnitudes are at most 0.5,
  // 0.6 and 0.52 of their primes.
  v0 = Modulus.of(0).reduce(r0)
  v1 = Modulus.of(1).multiply(r1 - v0, inverses[1][0])
  v2 = Modulus.of(2).multiply(Modulus.of(2).multiply(r2 - v0, inverses[2][0]) - v1, inverses[2][1])

  (inner_high, inner_low) = radix.divide(v2, F64(primes[1]))
  (carried, first) = radix.divide(inner_low + v1, F64(primes[0]))
  (third, second) = radix.divide(inner_high, F64(primes[0]))
  (first + v0, second + carried, third)
}
