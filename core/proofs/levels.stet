// Lemmas about the memory that a conversion takes.

part of levels

proof fn run_has_room(rows: Int, run_rows: Int, most_runs: Int, run: Int, size: Int, scratch: Int) {
  require rows >= 0, run_rows > 0, size > 0, scratch >= 0, 0 < most_runs <= scratch / size
  require run_rows >= rows.ceil_div(most_runs), 0 <= run < rows.ceil_div(run_rows)

  claim run * size + size <= scratch
}

pub proof fn more_tiles_need_more_rows(fewer: Tiles, more: Tiles) {
  require fewer <= more

  claim power_rows(fewer) <= power_rows(more) and scratch_rows(fewer) <= scratch_rows(more)
}

// A top slot is at most two thirds of the number.
pub proof fn rows_are_linear(tiles: Tiles) {
  claim 2 * power_rows(tiles) + scratch_rows(tiles) <= if tiles <= 1 { 8 } else { 94 * tiles }
}
