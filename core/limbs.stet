// Numbers in a base that suits floats. A scratch holds floats and can't be borrowed as words, so a
// conversion works in these.
//
// A number's *limbs* are whole floats, with the lowest first. Until they're *settled*, each is from
// -0.51 to 0.51 of the base. So no carry goes further than the next limb, and rows can be vectors.
//
// What's carried out of the last limb is dropped, which changes a number by a multiple of the next
// limb's place. Any limbs are worth under 0.52 of that place, and every number here is under 0.25
// of it, so the multiple is zero.

part proofs/limbs

must only panic explicitly

import ./butterflies { Tile }
import ./rows { Row, is_float, is_nearest, is_rounded, lanes, rounder, size_of, zero_row }

// A conversion's input is taken in *groups*, of 48 bits or of 14 digits. The cases are named for
// its output, whose limbs have 15 digits or 48 bits.
pub table Radix | base: Int             | group_base: Int {
  decimal       | 1_000_000_000_000_000 | 1 << 48
  binary        | 1 << 48               | 100_000_000_000_000
}

pub const tile_rows = 8

// This many groups are worth under a quarter of what a tile's 64 limbs hold, in either radix.
pub const tile_groups = 66

// Returns the quotient and the remainder of `x * by` over the base. If the product is at most 2^48
// bases, they're exact, and the remainder is at most 0.54 of the base.
pub inline fn Radix.divide(self, x: Row, by: F64) -> (Row, Row) {
  base = F64(@base)
  quotient = x.mul_add(Row.filled(by / base), Row.filled(rounder)) - Row.filled(rounder)

  // Neither product fits in a float, but each one's distance from `near` does.
  near = quotient * base
  (quotient, x.mul_add(Row.filled(by), -near) - quotient.mul_add(Row.filled(base), -near))
}

// Moves a row up by one limb, and returns it with the last of `below` as its first. The row is then
// `below` for the next one.
pub inline fn moved_up(row: Row, edit below: Row) -> Row {
  (before, after) = (below.lane, row.lane)
  var lane = [0.0; lanes]
  for k in 0..lanes {
    lane[k] = if k == 0 { before[lanes - 1] } else { after[k - 1] }
  }

  below = row
  Row { lane }
}

// Brings a row of up to 4 bases within a limb's range. `carries` goes from each row to the next.
pub inline fn Radix.carry(self, row: Row, edit carries: Row) -> Row {
  (quotient, remainder) = @divide(row, 1.0)
  remainder + moved_up(quotient, edit carries)
}

// Sets a tile to the number that has `count` groups. Group 0 is the lowest. It's Horner's rule, so
// it's only for short numbers.
pub simd fn evaluate(radix: Radix, count: Size, group_at: fn(Size) -> F64, edit tile: [Row]) {
  require tile.size == tile_rows

  // A group's base is under 0.36 of a limb's, so these stay under 0.9 of a limb's.
  var rows: Tile = [zero_row; tile_rows]
  for at in reverse 0..count {
    var carries = Row.filled(group_at(at))
    for j in 0..tile_rows {
      (quotient, remainder) = radix.divide(rows[j], F64(radix.group_base))
      rows[j] = remainder + moved_up(quotient, edit carries)
    }
  }

  var carries = zero_row
  for j in 0..tile_rows { tile[j] = radix.carry(rows[j], edit carries) }
}

// Makes each limb at least 0 and less than the base, and returns how many there are without the
// zeros on top.
pub fn settle(radix: Radix, edit rows: [Row]) -> Size {
  claim result <= lanes * rows.size

  var borrow = 0, count: Size = 0
  for at in 0..lanes * rows.size {
    rest = limb_at(rows, at) - borrow
    borrow = Int(rest < 0)
    limb = rest + borrow * radix.base
    rows[at / lanes].lane[at % lanes] = F64(limb)
    if limb != 0 { count = at + 1 }
  }

  if borrow != 0 { panic("a number is never negative") }
  count
}

pub inline fn limb_at(rows: [Row], at: Size) -> Int {
  require at < lanes * rows.size

  rows[at / lanes].lane[at % lanes].to_int(-(1 << 50), 1 << 50) else panic("a limb is under 2^50")
}

pub inline fn settled_limb_at(rows: [Row], at: Size) -> u64 {
  require at < lanes * rows.size

  u64.of(limb_at(rows, at)) else panic("a settled limb isn't negative")
}
