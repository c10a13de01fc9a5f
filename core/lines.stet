// Digits in lines. There's no memory for a copy of a text, so writing breaks the digits up where
// they lie, and reading gathers those of one tile at a time.

part proofs/lines

must only panic explicitly

import ./decimal { BadText, are_digits, digit_set, group_of_digits, groups_in_digits, is_number }
import ./levels { Groups, can_convert }
import ./limbs { evaluate, tile_groups, tile_rows }
import ./rows { Row, lanes }

const tile_digits = tile_groups * decimal.group_digits
const nonzero_set = ascii_set("123456789")

pub type Width = Int where it >= 1

// Reading skips each byte of an ending wherever it stands, so a digit in one would be lost from the
// number too.
pub fn is_ending(ending: [u8]) -> Bool {
  not ending.is_empty() and ending.all(byte => byte < 128 and not byte.is_digit())
}

pub fn size_in_lines(digits: Int, width: Width, ending: [u8]) -> Int {
  require digits >= 0

  size = digits + i128(digits.ceil_div(width)) * ending.size
  Int.of(size) else panic("the lines' size fits in an Int")
}

// Spreads the digits at the start of `text` over all of it. The last line moves first, so that no
// digit is overwritten before it has moved.
pub fn break_into_lines(edit text: [u8], digits: Size, width: Width, ending: [u8]) {
  require text.size == size_in_lines(digits, width, ending)

  claim text == in_lines((old text)[..digits], width, ending)

  for line in reverse 0..digits.ceil_div(width) {
    invariant text[..min(line * width, digits)] == (old text)[..min(line * width, digits)]
    invariant text[min(line * width, digits) + line * ending.size..]
      == in_lines((old text)[min(line * width, digits)..digits], width, ending)

    first = line * width
    (start, size) = (first + line * ending.size, min(width, digits - first))
    text.copy_items(first, start, size)
    text[start + size..start + size + ending.size].copy_from(ending)
  }
}

pub simd fn count_digits(text: [u8]) -> Size { text.count(byte => byte.is_digit()) }

// Returns the text from its first digit that isn't zero. Any byte in that which isn't a digit is
// one of the ending's.
pub fn significant_lines(text: [u8], ending: [u8]) -> [u8] fails BadText {
  require is_ending(ending)

  claim succeeds == is_number_in_lines(text, ending)
  claim (fails :empty) == is_all_skipped(text, ending)
  claim if fails :not_digit(at) { is_first_bad_byte_in_lines(text, ending, at) }
  claim if succeeds {
    result.size <= text.size and result == text[text.size - result.size..]
  }

  claim if succeeds {
    every byte in text[..text.size - result.size] { byte == '0' or ending.has(byte) }
  }

  claim if succeeds { count_digits(result) <= count_digits(text) }

  end = text.skip(0, ascii_set_where(byte => byte.is_digit() or ending.has(byte)))
  if end < text.size { fail :not_digit(end) }
  if text.find_in(digit_set) is none { fail :empty }
  text[text.find_in_or_end(nonzero_set)..]
}

// Does what `decimal.convert_digits` does, for a text whose digits make this many groups.
pub fn convert<threads>(text: [u8], groups: Groups, powers: [Row], edit scratch: [Row]) -> Size {
  proved require can_convert(groups, powers, scratch)

  claim result <= lanes * scratch.size

  // Lines may have any lengths, so only counting finds a tile's digits. Each tile is first given
  // the position where they end. Then threads can read the tiles in any order.
  tiles = levels.tiles_for(groups)
  var end: Size = text.size
  for at in 0..tiles {
    leave_end(end, edit scratch[tile_rows * at])
    end = start_of_last_digits(text[..end], tile_digits)
  }

  levels.convert_tiles<threads>(
    :binary,
    tiles,
    (_, edit tile) => read_tile(text, edit tile),
    powers,
    edit scratch,
  )
}

// There's no other memory for a tile's end, so until the tile is read, its first row holds that
// position in place of limbs. A float holds it exactly, in a text of up to a petabyte.
inline fn leave_end(end: Size, edit row: Row) { row.lane[0] = F64(end) }

inline fn end_left_in(row: Row) -> Int {
  row.lane[0].to_int(0, 1 << 50) else panic("the tile was given its end")
}

// Returns where the last `count` digits start, or 0 if there are fewer.
fn start_of_last_digits(text: [u8], count: Size) -> Size {
  claim result <= text.size
  claim digits_of(text[result..]).size == min(count, digits_of(text).size)

  var start: Size = text.size, missing: Size = count
  while missing > 0 and start > 0 {
    invariant start <= text.size and digits_of(text[start..]).size == count - missing
    decreases start

    // A step of `missing` bytes can't pass too many digits.
    next = max(start - missing, 0)
    missing -= count_digits(text[next..start])
    start = next
  }

  start
}

// Replaces a tile that was given an end with the number that the digits before that end make.
fn read_tile(text: [u8], edit tile: [Row]) {
  require tile.size == tile_rows

  before = text.slice(0, end_left_in(tile[0])) else panic("the tile's end is in the text")
  var room = [u8(0); tile_digits]
  first = gather_last_digits(before, edit room)
  digits = room[first..]
  evaluate(:binary, groups_in_digits(digits.size), at => group_of_digits(digits, at), edit tile)
}

// Puts as many of a text's last digits as fit at the end of `room`, and returns where they start.
fn gather_last_digits(text: [u8], edit room: [u8]) -> Size {
  claim room.size - result == min(room.size, digits_of(text).size)
  claim digits_of(text).ends_with(room[result..])

  var first: Size = room.size
  for at, byte in reverse text {
    invariant first <= room.size and room[first..] == digits_of(text[at..])

    if first == 0 { break }
    if byte.is_digit() {
      first -= 1
      room[first] = byte
    }
  }

  first
}
