// Why a transform is only ever given whole parts.

part of residues

// The rows from `start` can be taken a part at a time, with none left over.
spec fn is_run_of_parts(block_rows: Int, start: Int, size: Int) -> Bool {
  opaque

  0 < block_rows <= 1 << 32
    and block_rows.is_power_of_two()
    and start % max(block_rows, patch_rows) == 0
    and size % max(block_rows, 8) == 0
}

proof fn lot_is_a_run(shape: layout.Shape, size: Size, start: Size, lot_rows: Size) {
  spec block_rows = shape.block_rows()
  spec lot = min(start + lot_rows, size) - start

  require shape.can_stop_at(size), start < size, lot_rows > 0, start % lot_rows == 0
  require lot_rows >= size or lot_rows % max(block_rows, patch_rows) == 0

  claim is_run_of_parts(block_rows, start, lot)
    and start % block_rows == 0
    and lot % block_rows == 0

  if lot_rows >= size {
    prove start == 0
  } else {
    multiples_add_up(max(block_rows, patch_rows), lot_rows, start)
  }
}

proof fn multiples_add_up(small: Int, large: Int, n: Int) {
  require small > 0, large > 0, n >= 0, large % small == 0, n % large == 0

  claim n % small == 0
}

proof fn part_is_whole(part: Part, first: Size, size: Size) {
  spec step = max(part.block_rows, patch_rows)

  require is_run_of_parts(part.block_rows, first, size)
  require first <= part.start < first + size, (part.start - first) % step == 0

  claim part.describes(min(step, first + size - part.start))
  claim if part.block_rows >= patch_rows { size % step == 0 }
}
