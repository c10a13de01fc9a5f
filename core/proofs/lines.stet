// What it means for digits to be in lines.

part of lines

// Returns the digits with the ending after every `width` of them, and after the last.
pub spec fn in_lines(digits: [u8], width: Width, ending: [u8]) -> [u8] {
  decreases digits.size

  if digits.size == 0 { return [] }
  size = min(width, digits.size)
  digits[..size] + ending + in_lines(digits[size..], width, ending)
}

// Each line is digits and then the ending. The last has from 1 to `width`, and the others `width`.
pub spec fn are_lines(text: [u8], width: Width, ending: [u8]) -> Bool {
  decreases text.size

  size = min(width, text.size - ending.size)
  size >= 1
    and are_digits(text[..size])
    and text[size..size + ending.size] == ending
    and (text.size == size + ending.size or are_lines(text[size + ending.size..], width, ending))
}

pub proof fn digits_make_lines(digits: [u8], width: Width, ending: [u8]) {
  require is_number(digits)
  decreases digits.size

  claim are_lines(in_lines(digits, width, ending), width, ending)

  if digits.size > width { digits_make_lines(digits[width..], width, ending) }
}

pub spec fn are_digits_or_skipped(text: [u8], ending: [u8]) -> Bool {
  every byte in text { '0' <= byte <= '9' or ending.has(byte) }
}

pub spec fn is_all_skipped(text: [u8], ending: [u8]) -> Bool {
  every byte in text { ending.has(byte) }
}

pub spec fn is_number_in_lines(text: [u8], ending: [u8]) -> Bool {
  are_digits_or_skipped(text, ending) and not is_all_skipped(text, ending)
}

pub spec fn is_first_bad_byte_in_lines(text: [u8], ending: [u8], at: Int) -> Bool {
  0 <= at < text.size
    and are_digits_or_skipped(text[..at], ending)
    and not ('0' <= text[at] <= '9' or ending.has(text[at]))
}

pub spec fn digits_of(text: [u8]) -> [u8] { text.filter(byte => '0' <= byte <= '9') }

// Lines neither lose a digit nor add one, and reading never refuses them.
pub proof fn lines_keep_their_digits(digits: [u8], width: Width, ending: [u8]) {
  require is_number(digits), is_ending(ending)
  decreases digits.size

  spec text = in_lines(digits, width, ending)

  claim digits_of(text) == digits
  claim is_number_in_lines(text, ending)

  if digits.size > width { lines_keep_their_digits(digits[width..], width, ending) }
}
