// Writes and reads decimal digits in lines. Each call has a twin in converting.stet. Writing does
// what its twin does, and then breaks the digits up. Reading skips the bytes of the ending.

part of hugemul

// How many digits are in a line, which is 1 or more.
pub type LineWidth = lines.Width

// An ending is ASCII, isn't empty, and has no digits. A call that's given any other panics.
pub fn is_line_ending(ending: [u8]) -> Bool { lines.is_ending(ending) }

// Returns how many bytes a number of this many words can take in lines, or very rarely one digit
// and one ending more.
pub fn room_for_lines(words: Size, width: LineWidth, ending: [u8]) -> Int {
  require is_line_ending(ending)

  lines.size_in_lines(room_for_digits(words), width, ending)
}

// Returns the same digits as `to_decimal`, with `ending` after every `width` of them and after the
// last. It uses threads and memory in the same way.
pub fn to_decimal_lines(words: [u64], width: LineWidth, ending: [u8]) -> Text {
  require words.size <= max_factor_words, is_line_ending(ending)

  claim are_lines(result.bytes, width, ending)

  (rows, count) = decimal_limbs(words)
  digits = decimal.digits_in(rows, count)
  var text = List.filled(lines.size_in_lines(digits, width, ending), u8(0))
  decimal.store_digits(rows, count, edit text[..digits])
  proof lines.digits_make_lines(text[..digits], width, ending)
  lines.break_into_lines(edit text, digits, width, ending)
  text.into_text() else panic("digits and endings are ASCII")
}

// Returns what `from_decimal` would if each byte of `ending` were taken out of the text, wherever
// it stands. A bad byte's position counts those too. It makes no copy of the text.
pub fn from_decimal_lines(text: [u8], ending: [u8]) -> List<u64> fails BadText {
  require is_line_ending(ending)

  claim succeeds == is_number_in_lines(text, ending)
  claim (fails :empty) == is_all_skipped(text, ending)
  claim if fails :not_digit(at) { is_first_bad_byte_in_lines(text, ending, at) }

  // As a `require`, this loop would give each caller a warning.
  if lines.count_digits(text) > room_for_digits(max_factor_words) {
    panic("the text has no more digits than the longest number")
  }

  number = lines.significant_lines(text, ending)
  groups = decimal.groups_in_digits(lines.count_digits(number))
  (rows, count) = convert_once(:binary, groups, (powers, edit scratch) => {
    lines.convert<any_threads>(number, groups, powers, edit scratch)
  })

  words_of(rows, count)
}

// Puts a number's lines at the start of `text`, on this thread and without allocating. It returns
// how many bytes they take, and leaves the rest as it was.
pub fn Converter.to_decimal_lines_into(
  self,
  words: [u64],
  width: LineWidth,
  ending: [u8],
  edit text: [u8],
  edit scratch: Scratch,
) -> Size {
  require is_line_ending(ending)
  require words.size <= @max_words, text.size >= room_for_lines(words.size, width, ending)
  require scratch.bytes() >= @scratch_bytes()

  claim 1 <= result <= text.size and are_lines(text[..result], width, ending)
  claim text[result..] == (old text)[result..]
  claim never allocates
  claim scratch.bytes() == (old scratch).bytes()
  claim scratch.is_untouched_beyond(@scratch_bytes(), old scratch)

  digits = @to_decimal_into(words, edit text, edit scratch)
  size = lines.size_in_lines(digits, width, ending)
  proof lines.digits_make_lines(text[..digits], width, ending)
  lines.break_into_lines(edit text[..size], digits, width, ending)
  size
}

// Does what `from_decimal_into` does, for a text that's read as `from_decimal_lines` reads it. Only
// its digits count against the converter's limit and the room in `words`.
pub fn Converter.from_decimal_lines_into(
  self,
  text: [u8],
  ending: [u8],
  edit words: [u64],
  edit scratch: Scratch,
) fails BadText | TooLong {
  require is_line_ending(ending), scratch.bytes() >= @scratch_bytes()

  spec digits = lines.digits_of(text).size
  spec fits = digits <= room_for_digits(@max_words) and room_for_words(digits) <= words.size
  claim succeeds == (is_number_in_lines(text, ending) and fits)
  claim (fails :too_long) == (is_number_in_lines(text, ending) and not fits)
  claim (fails :empty) == is_all_skipped(text, ending)
  claim if fails :not_digit(at) { is_first_bad_byte_in_lines(text, ending, at) }
  claim if fails { words == old words }
  claim never allocates
  claim scratch.bytes() == (old scratch).bytes()
  claim scratch.is_untouched_beyond(@scratch_bytes(), old scratch)

  number = lines.significant_lines(text, ending)
  if not @can_read(lines.count_digits(text), words.size) { fail :too_long }

  groups = decimal.groups_in_digits(lines.count_digits(number))
  edit rows = scratch.rows[..@scratch_rows()]
  count = lines.convert<this_thread>(number, groups, @binary_powers, edit rows)
  fill_words(rows, count, edit words)
}
