// Changes a number's radix, without dividing. Each tile is made from its own groups. Then each
// level joins its slots in pairs, in the new radix, by the power that one slot's groups make.

part proofs/levels

must only panic explicitly

import parallel
import ./joining { Level, find_spectra, join, max_level, operand_rows, slot_rows }
import ./limbs { Radix, evaluate, settle, tile_groups, tile_rows }
import ./rows { Row, lanes, zero_row }
import ./threading { any_threads }

// The top level has up to three slots. So a number that's just over two slots doesn't need a power
// as long as itself, and the longest transform can convert the longest factor.
const top_slots = 3

// Threads take a number in *runs* of whole tiles or pairs.
const max_runs = 64
const least_run_rows = 16 * tile_rows

pub type Tiles = Int where 0 <= it <= top_slots << max_level
pub type Groups = Int where 0 <= it <= tile_groups * (top_slots << max_level)

pub fn tiles_for(groups: Groups) -> Tiles { groups.ceil_div(tile_groups) }

fn top_level(tiles: Tiles) -> Level { (max(tiles - 1, 0) / top_slots).bit_width() }

// The powers lie one after another, from the lowest level's.
fn power_start(level: Level) -> Size { slot_rows(level) - tile_rows }

fn power_end(level: Level) -> Size { power_start(level) + slot_rows(level) }

pub fn power_rows(tiles: Tiles) -> Size {
  if tiles <= 1 { 0 } else { power_end(top_level(tiles)) }
}

// A scratch has the number's limbs, a power's spectra, and the residues of a product.
pub fn scratch_rows(tiles: Tiles) -> Size {
  tile_rows * tiles + if tiles <= 1 { 0 } else { 2 * operand_rows(top_level(tiles)) }
}

// Says that there are enough powers and scratch for a number of this many groups.
pub spec fn can_convert(count: Int, powers: [Row], scratch: [Row]) -> Bool {
  Groups.of(count) is some(groups)
    and powers.size >= power_rows(tiles_for(groups))
    and scratch.size >= scratch_rows(tiles_for(groups))
}

// Returns the powers for any number of up to this many tiles.
pub fn find_powers<threads>(radix: Radix, tiles: Tiles, edit scratch: [Row]) -> List<Row> {
  proved require scratch.size >= scratch_rows(tiles)

  claim result.size == power_rows(tiles)

  var powers = List.filled(power_rows(tiles), zero_row)
  if tiles <= 1 { return powers }
  evaluate(radix, tile_groups + 1, at => F64(Int(at == tile_groups)), edit powers[..tile_rows])
  for level in 0..top_level(tiles) {
    // The next power is 0 + power * power.
    (start, slot, size) = (power_start(level), slot_rows(level), operand_rows(level))
    powers.copy_items(start, start + 2 * slot, slot)
    find_spectra<threads>(powers[start..start + slot], level, edit scratch[..size])
    join<threads>(
      radix,
      scratch[..size],
      level,
      edit powers[start + slot..start + 3 * slot],
      edit scratch[size..2 * size],
    )
  }

  powers
}

// Leaves a number's settled limbs at the start of `scratch`, and returns how many there are without
// the zeros on top. Group 0 is the lowest.
pub fn convert<threads>(
  radix: Radix,
  groups: Groups,
  group_at: pure fn(Size) -> F64,
  powers: [Row],
  edit scratch: [Row],
) -> Size {
  proved require can_convert(groups, powers, scratch)

  claim result <= lanes * scratch.size

  convert_tiles<threads>(
    radix,
    tiles_for(groups),
    (index, edit tile) => make_tile(radix, groups, group_at, index, edit tile),
    powers,
    edit scratch,
  )
}

// The same, for a caller that makes each tile itself. The tiles lie at the start of `scratch`, and
// each is given to `make` as the caller left it.
pub fn convert_tiles<threads>(
  radix: Radix,
  tiles: Tiles,
  make: pure fn(Size, edit [Row]),
  powers: [Row],
  edit scratch: [Row],
) -> Size {
  proved require powers.size >= power_rows(tiles), scratch.size >= scratch_rows(tiles)

  claim result <= lanes * scratch.size

  size = tile_rows * tiles
  make_tiles<threads>(make, edit scratch[..size])
  if tiles > 1 {
    join_tiles<threads>(radix, top_level(tiles), powers, edit scratch[..size], edit scratch[size..])
  }

  settle(radix, edit scratch[..size])
}

fn make_tiles<threads>(make: pure fn(Size, edit [Row]), edit number: [Row]) {
  proved require number.size % tile_rows == 0

  if threads == any_threads {
    if number.size > least_run_rows {
      return number.parallel_chunks(tile_rows, (start, edit tile) => {
        make(start / tile_rows, edit tile)
      })
    }
  }

  for at in 0..number.size / tile_rows { make(at, edit number.chunk(at, tile_rows)) }
}

fn make_tile(
  radix: Radix,
  groups: Groups,
  group_at: pure fn(Size) -> F64,
  index: Size,
  edit tile: [Row],
) {
  proved require index < tiles_for(groups), tile.size == tile_rows

  first = index * tile_groups
  evaluate(radix, min(groups - first, tile_groups), at => group_at(first + at), edit tile)
}

fn join_tiles<threads>(
  radix: Radix,
  top: Level,
  powers: [Row],
  edit number: [Row],
  edit scratch: [Row],
) {
  proved require powers.size >= power_end(top), scratch.size >= 2 * operand_rows(top)

  for level in 0..=top {
    size = operand_rows(level)
    find_spectra<threads>(powers[power_start(level)..power_end(level)], level, edit scratch[..size])
    if level < top {
      join_runs<threads>(radix, scratch[..size], level, edit number, edit scratch[size..])
    } else {
      join_all<threads>(radix, scratch[..size], level, edit number, edit scratch[size..2 * size])
    }
  }
}

// Each run has its own part of the scratch. Below the top level there's room for at least three.
fn join_runs<threads>(
  radix: Radix,
  spectra: [Row],
  level: Level,
  edit number: [Row],
  edit scratch: [Row],
) {
  proved require spectra.size == operand_rows(level), scratch.size >= operand_rows(level)

  size = operand_rows(level)
  if threads == any_threads {
    if number.size > least_run_rows {
      most_runs = min(scratch.size / size, max_runs)
      shortest = max(number.size.ceil_div(most_runs), least_run_rows)
      run_rows = shortest.round_up(2 * slot_rows(level))
      spec (number_size, scratch_size) = (number.size, scratch.size)
      return parallel.each_index(number.size.ceil_div(run_rows), run => {
        proof run_has_room(number_size, run_rows, most_runs, run, size, scratch_size)
        edit pairs = number.chunk_up_to(run, run_rows)
        join_pairs<threads>(radix, spectra, level, edit pairs, edit scratch.chunk(run, size))
      })
    }
  }

  join_pairs<threads>(radix, spectra, level, edit number, edit scratch[..size])
}

fn join_pairs<threads>(
  radix: Radix,
  spectra: [Row],
  level: Level,
  edit number: [Row],
  edit scratch: [Row],
) {
  proved require spectra.size == operand_rows(level), scratch.size == operand_rows(level)

  slot = slot_rows(level)
  for start in 0..number.size - slot by 2 * slot {
    edit pair = number[start..min(start + 2 * slot, number.size)]
    join<threads>(radix, spectra, level, edit pair, edit scratch)
  }
}

// Horner's rule, from the top slot down. Each pass multiplies the slots above `lowest` by the
// power, one at a time, and adds them to it. The upper half of each pair is the next one's carry.
fn join_all<threads>(
  radix: Radix,
  spectra: [Row],
  level: Level,
  edit number: [Row],
  edit scratch: [Row],
) {
  proved require spectra.size == operand_rows(level), scratch.size == operand_rows(level)

  slot = slot_rows(level)
  for lowest in reverse 0..number.size.ceil_div(slot) - 1 {
    for start in lowest * slot..number.size - slot by slot {
      edit pair = number[start..min(start + 2 * slot, number.size)]
      join<threads>(radix, spectra, level, edit pair, edit scratch)
    }
  }
}
