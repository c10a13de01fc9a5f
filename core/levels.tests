import big
import random
import ./threading { this_thread }

// Starts with rubbish in a scratch of just the size that's needed.
fn converted<threads>(radix: Radix, groups: [Int]) -> big.Integer {
  tiles = tiles_for(groups.size)
  var scratch = List.filled(scratch_rows(tiles), Row.filled(F64.nan()))
  powers = find_powers<threads>(radix, tiles, edit scratch)
  scratch.fill(Row.filled(F64.nan()))
  count = convert<threads>(radix, groups.size, at => F64(groups[at]), powers, edit scratch)
  horner(List.filled_by(count, at => limbs.limb_at(scratch, at)), radix.base)
}

fn horner(digits: [Int], base: Int) -> big.Integer {
  var total = big.Integer.from_int(0)
  for digit in reverse digits { total = total.mul_int(base).add_int(digit) }
  total
}

test "a number keeps its value, at and just past the end of each tile" {
  radix = each(Radix.all)
  count = each(0..=13) * tile_groups + each(0, 1)
  var rng = random.new(count)
  groups = if each(true, false) {
    List.filled(count, radix.group_base - 1)
  } else {
    List.filled_by(count, _ => rng.below(radix.group_base))
  }

  expect converted<this_thread>(radix, groups) == horner(groups, radix.group_base)
}

test "a number that's shared out in runs keeps its value, whether or not the last is whole" {
  radix = each(Radix.all)
  var rng = random.new(1)
  groups = List.filled_by(
    each(16, 24, 32, 48, 64, 96) * tile_groups + each(0, 1),
    _ => rng.below(radix.group_base),
  )
  expect converted<any_threads>(radix, groups) == horner(groups, radix.group_base)
}

test "each power is what one slot's groups make" {
  radix = each(Radix.all)
  var scratch = List.filled(scratch_rows(48), zero_row)
  powers = find_powers<this_thread>(radix, 48, edit scratch)
  for level in 0..=4 {
    expect limbs.worth(radix, powers[power_start(level)..power_end(level)])
      == big.Integer.from_int(radix.group_base).pow(tile_groups << level)
  }
}
