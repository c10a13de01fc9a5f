// Writes and reads decimal digits. A text is ASCII, with the highest digit first.

part of hugemul

// Why a text isn't a number: it's `:empty`, or `:not_digit(at)` gives its first bad byte, from 0.
pub type BadText = decimal.BadText

// Returns a number's digits, with no zeros in front.
pub fn to_decimal(words: [u64]) -> Text {
  require words.size <= max_factor_words

  number = decimal.significant_words(words)
  groups = decimal.groups_in_words(number.size)
  (rows, count) = convert_once(:decimal, groups, at => decimal.group_of_words(number, at))
  var digits = List.filled(decimal.digits_in(rows, count), u8(0))
  decimal.store_digits(rows, count, edit digits)
  digits.into_text() else panic("digits are ASCII")
}

// Returns the number that a text spells, with no zero words on top.
pub fn from_decimal(text: [u8]) -> List<u64> fails BadText {
  require text.size <= room_for_digits(max_factor_words)

  digits = decimal.significant_digits(text)
  groups = decimal.groups_in_digits(digits.size)
  (rows, count) = convert_once(:binary, groups, at => decimal.group_of_digits(digits, at))
  var words = List.filled(decimal.words_in(rows, count), u64(0))
  decimal.store_words(rows, count, edit words)
  words
}

// Returns a scratch that starts with the number's limbs, and how many there are.
fn convert_once(radix: Radix, groups: Groups, group_at: pure fn(Size) -> F64) -> (List<Row>, Size) {
  tiles = levels.tiles_for(groups)
  var rows = List.filled(levels.scratch_rows(tiles), zero_row)
  powers = levels.find_powers<this_thread>(radix, tiles, edit rows)
  count = levels.convert<this_thread>(radix, groups, group_at, powers, edit rows)
  (rows, count)
}

// Returns how many digits a number of this many words can have, or very rarely one more.
pub fn room_for_digits(words: Size) -> Int { decimal.room_for_digits(words) }

// Returns how many words a number of this many digits can have, or very rarely one more.
pub fn room_for_words(digits: Size) -> Size { decimal.room_for_words(digits) }
