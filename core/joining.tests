import big
import random
import ./rows { lanes }
import ./threading { this_thread }

fn largest_limb(radix: Radix) -> Int { radix.base * 51 / 100 }

type Limbs = largest | least | alternating | noise

// The last limb is zero, so that the number is far under a quarter of what its rows hold.
fn number(radix: Radix, kind: Limbs, size: Size, seed: Int) -> List<Row> {
  var rng = random.new(seed), rows = List.filled(size, zero_row)
  most = largest_limb(radix)
  for at in 0..lanes * size - 1 {
    rows[at / lanes].lane[at % lanes] = F64(match kind {
      :largest => most
      :least => -most
      :alternating => if at % 2 == 0 { most } else { -most }
      :noise => rng.below(2 * most + 1) - most
    })
  }

  rows
}

fn joined(radix: Radix, level: Level, low: [Row], high: [Row], power: [Row]) -> List<Row> {
  var spectra = List.filled(operand_rows(level), Row.filled(F64.nan()))
  var scratch = copy spectra, pair = low + high
  find_spectra<this_thread>(power, level, edit spectra)
  join<this_thread>(radix, spectra, level, edit pair, edit scratch)
  pair
}

test "a pair becomes low + high * power, in limbs that are in range" {
  (radix, level) = (each(Radix.all), each(0..=4))
  slot = slot_rows(level)
  low = number(radix, :noise, slot, 1)
  high = number(radix, each(Limbs.all), each(1, slot), 2)
  power = number(radix, each(Limbs.largest, Limbs.noise), slot, 3)
  expect limbs.worth(radix, joined(radix, level, low, high, power))
    == limbs.worth(radix, low).add(limbs.worth(radix, high).mul(limbs.worth(radix, power)))
}

const modulus = (1 << 61) - 1

fn checksum(radix: Radix, rows: [Row]) -> i128 {
  var total: i128 = 0
  for at in reverse 0..lanes * rows.size {
    limb = limbs.limb_at(rows, at)
    if limb.abs() > largest_limb(radix) { panic("{limb} is no limb") }
    total = (total * radix.base + limb).floor_mod(modulus)
  }

  total
}

test "long pairs are exact when every limb is as large as it can be" {
  (radix, level) = (each(Radix.all), each(5, 6, 7, 10))
  high = number(radix, each(Limbs.largest, Limbs.least), slot_rows(level), 1)
  power = number(radix, :largest, slot_rows(level), 1)
  (x, y) = (checksum(radix, high), checksum(radix, power))
  expect checksum(radix, joined(radix, level, high, high, power)) == (x + x * y) % modulus
}

// No transform that fits in memory has columns this large.
test "the largest columns of either sign become the right limbs" (radix: Radix, seed: Int) {
  var rng = random.new(seed), residues = [zero_row; limb_primes], expected = List<big.Integer>()
  for k in 0..lanes {
    top = primes[2] * 35 / 100 - 1 - rng.below(if k < 4 { 9 } else { primes[2] / 3 })
    digits = [rng.below(primes[0]), rng.below(primes[1]), if k % 2 == 0 { top } else { -top }]
    column = big.Integer.from_int(digits[2]).mul_int(primes[1]).add_int(digits[1])
    expected.push(column.mul_int(primes[0]).add_int(digits[0]))
    for prime in 0..limb_primes {
      p = primes[prime]
      residue = ((i128(digits[2]) * primes[1] + digits[1]) % p * primes[0] + digits[0]).floor_mod(p)
      residues[prime].lane[k] = F64(Int(residue) + if rng.below(2) == 0 { 7 * p } else { -8 * p })
    }
  }

  (first, second, third) = limbs_of_column(radix, residues[0], residues[1], residues[2])
  for k in 0..lanes {
    var total = big.Integer.from_int(0)
    for (row, limit) in [(third, 0.01), (second, 0.8), (first, 0.72)] {
      expect row.lane[k].abs() <= limit * F64(radix.base)
      total = total.mul_int(radix.base).add_int(limbs.limb_at([row], k))
    }

    expect total == expected[k]
  }
}
