// Lemmas about the memory that a conversion takes.

part of levels

proof fn run_has_room(rows: Int, run_rows: Int, most_runs: Int, run: Int, size: Int, scratch: Int) {
  require rows >= 0, run_rows > 0, size > 0, scratch >= 0, 0 < most_runs <= scratch / size
  require run_rows >= rows.ceil_div(most_runs), 0 <= run < rows.ceil_div(run_rows)

  claim run * size + size <= scratch

  prove run * run_rows < rows <= most_runs * run_rows
  prove run < most_runs
}
