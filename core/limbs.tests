import big
import random

// Returns what limbs are worth, and panics if one isn't whole or is out of its range.
pub fn worth(radix: Radix, rows: [Row]) -> big.Integer {
  var total = big.Integer.from_int(0)
  for row in reverse rows {
    for limb in reverse row.lane {
      if limb != limb.floor() or limb.abs() > 0.51 * F64(radix.base) { panic("{limb} is no limb") }
      total = total.mul_int(radix.base).add_int(whole(limb))
    }
  }

  total
}

fn whole(x: F64) -> Int { x.to_int() else panic("{x} is out of range") }

test "dividing is exact, even halfway between two multiples of the base" (radix: Radix, seed: Int) {
  var rng = random.new(seed)
  for by in [1, radix.group_base, 11 << 43 | 1, 9 << 43 | 1] {
    var x = zero_row
    for k in 0..lanes {
      halfway = Int((i128(2 * rng.below(by / 2 + 1) + 1) * radix.base) / (2 * by))
      magnitude = [halfway, halfway + 1, rng.below(radix.base), radix.base * 9 / 10][k / 2]
      x.lane[k] = F64(if k % 2 == 0 { magnitude } else { -magnitude })
    }

    (quotient, remainder) = radix.divide(x, F64(by))
    for k in 0..lanes {
      expect i128(whole(quotient.lane[k])) * radix.base + whole(remainder.lane[k])
        == i128(whole(x.lane[k])) * by
      expect remainder.lane[k].abs() <= 0.54 * F64(radix.base)
    }
  }
}

test "a tile's groups are worth under a quarter of what it holds" {
  radix = each(Radix.all)
  most = big.Integer.from_int(radix.group_base).pow(tile_groups)
  expect most.mul_int(4).compare(big.Integer.from_int(radix.base).pow(lanes * tile_rows)) < 0
}

type GroupCount = Int where 0 <= it <= tile_groups

test "a tile is worth what its groups are, before and after it's settled" (
  radix: Radix,
  missing: GroupCount,
  is_full: Bool,
  seed: Int,
) {
  var rng = random.new(seed), expected = big.Integer.from_int(0)
  groups = List.filled_by(tile_groups - missing, _ => {
    if is_full { radix.group_base - 1 } else { rng.below(radix.group_base) }
  })

  for group in reverse groups { expected = expected.mul_int(radix.group_base).add_int(group) }

  var tile = [Row.filled(F64.nan()); tile_rows]
  evaluate(radix, groups.size, at => F64(groups[at]), edit tile)
  expect worth(radix, tile) == expected

  count = settle(radix, edit tile)
  var settled = big.Integer.from_int(0)
  for at in reverse 0..count {
    expect Int(at == count - 1) <= limb_at(tile, at) < radix.base
    settled = settled.mul_int(radix.base).add_int(limb_at(tile, at))
  }

  expect settled == expected
}

test "a borrow runs through any number of zeros" {
  var rows = [zero_row; 3]
  (rows[0].lane[0], rows[2].lane[4]) = (-1.0, 1.0)
  expect settle(:decimal, edit rows) == 20
  for at in 0..20 { expect limb_at(rows, at) == 999_999_999_999_999 }
}
