// Does `cut`'s work for pieces of 80 to 84 bits under the first four primes.
//
// Each of those is 1 + k * 2^41 for some small k. So a piece low + high * 2^41, divided by 2^41, is
// just high - k * low. The factor's scale makes up for the division.

import ./cut { Strip }
import ./bit_fields { batch_rows, is_field, low_field_bits }
import ./layout { QuickBits, quick_primes }
import ./primes { PrimeIndex, primes }
import ./rows { Row, lanes }

// 2^52. A field is made a float by putting it in this one's low bits.
const origin = 4_503_599_627_370_496.0

// Like `cut.cut`, but each residue is divided by 2^41, and is from -p to 0.2p.
pub fn cut(
  words: [u64],
  piece_bits: QuickBits,
  prime: PrimeIndex,
  first: Size,
  step: Size,
  edit strip: Strip,
) {
  require prime < quick_primes

  match piece_bits {
    80 => cut_batches<80>(words, prime, first, step, edit strip)
    81 => cut_batches<81>(words, prime, first, step, edit strip)
    82 => cut_batches<82>(words, prime, first, step, edit strip)
    83 => cut_batches<83>(words, prime, first, step, edit strip)
    else => cut_batches<84>(words, prime, first, step, edit strip)
  }
}

simd fn cut_batches<bits>(
  words: [u64],
  prime: PrimeIndex,
  first: Size,
  step: Size,
  edit strip: Strip,
) {
  k = F64(primes[prime] >> low_field_bits)
  var tile = 0
  while tile * step * bits < words.size {
    rest = words[min((first + tile * step) * bits, words.size)..]
    if rest.size >= bits {
      // The next strip will need the next batch.
      for line in 0..(bits + 7) / 8 { rest.prefetch(bits + 8 * line + 7) }
      cut_batch<bits>(rest[..bits], k, edit strip.chunk(tile, batch_rows))
    } else {
      var padded = [u64(0); bits]
      padded[..rest.size].copy_from(rest)
      cut_batch<bits>(padded, k, edit strip.chunk(tile, batch_rows))
    }

    tile += 1
  }
}

// All the indexes and shifts here are constants.
inline fn cut_batch<bits>(words: [u64], k: F64, edit tile: [Row]) {
  require words.size == bits, tile.size == batch_rows

  var residues = [Row.filled(0.0); batch_rows]
  for row in 0..batch_rows {
    base = min(lanes * row * bits / 64, bits - 2 * lanes)
    start = lanes * row * bits - 64 * base
    var near = [u64(0); 2 * lanes]
    for at in 0..2 * lanes { near[at] = words[base + at] }

    // A piece lies in three words. Each field lies in the middle one and one of the others.
    var first = [u64(0); lanes], middle = [u64(0); lanes], other = [u64(0); lanes]
    for j in 0..lanes { first[j] = near[(start + j * bits) / 64] }
    for j in 0..lanes { middle[j] = near[(start + j * bits) / 64 + 1] }
    for j in 0..lanes {
      at = start + j * bits
      other[j] = near[at / 64 + if at % 64 + bits > 128 { 2 } else { 0 }]
    }

    var low = [0.0; lanes], high = [0.0; lanes]
    for j in 0..lanes {
      shift = (start + j * bits) % 64
      low[j] = above_origin(low_field(first[j], middle[j], shift))
      high[j] = above_origin(high_field(other[j], middle[j], shift, bits))
    }

    residues[row] = Row { lane: low }.mul_add(Row.filled(-k), Row.filled((k - 1.0) * origin))
      + Row { lane: high }
  }

  for row in 0..batch_rows { tile[row] = residues[row] }
}

inline fn above_origin(field: u64) -> F64 { F64.from_bits(field | origin.bits()) }

// The piece starts at bit `shift` of `first`.
inline fn low_field(first: u64, middle: u64, shift: Int) -> u64 {
  proved require 0 <= shift < 64

  claim is_field(result, first, middle, shift, low_field_bits) by bits

  field(first, middle, u64.max_value() <<% shift, shift, low_field_bits)
}

// `other` is the piece's third word if it has one, or else its first.
inline fn high_field(other: u64, middle: u64, shift: Int, bits: QuickBits) -> u64 {
  proved require 0 <= shift < 64

  spec start = shift + low_field_bits
  spec width = bits - low_field_bits
  claim if start < 64 { is_field(result, other, middle, start, width) } by bits
  claim if start >= 64 { is_field(result, middle, other, start - 64, width) } by bits

  in_other = if shift + bits > 128 {
    (u64(1) << 20) - 1
  } else if shift + low_field_bits < 64 {
    (u64.max_value() <<% shift) <<% low_field_bits
  } else {
    0
  }

  field(other, middle, in_other, (shift + low_field_bits) % 64, bits - low_field_bits)
}

// The bits of `mask` come from `outer` and the rest from `middle`,
// and the field starts at bit `shift` and wraps around.
inline fn field(outer: u64, middle: u64, mask: u64, shift: Int, width: Int) -> u64 {
  joined = middle ^ ((outer ^ middle) & mask)
  joined.rotate_right(shift) & ((u64(1) << width) - 1)
}
