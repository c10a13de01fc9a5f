// Decimal text: which bytes are a number, and how much room its digits and its words take.

must only panic explicitly

pub type BadText = empty | not_digit(Size)

pub BadText is Shown {
  fn text(self) -> Text {
    match self {
      :empty => "the text is empty"
      :not_digit(at) => "the byte at position {at} isn't a digit"
    }
  }
}

const digit_set = ascii_set("0123456789")

// Returns the text without the zeros in front, so zero has no digits.
pub fn significant_digits(text: [u8]) -> [u8] fails BadText {
  if text.is_empty() { fail :empty }
  end = text.skip(0, digit_set)
  if end < text.size { fail :not_digit(end) }
  text[text.skip(0, "0")..]
}

// Returns the number without the zeros on top, so zero has no words.
pub fn significant_words(words: [u64]) -> [u64] {
  top = words.find_last_where(word => word != 0) else return words[..0]
  words[..top + 1]
}

// 64 * log10(2) and its reciprocal, in 2^64ths. Both are rounded up, so a room is never too small,
// and by so little that even the largest Size gains under 2^-8.
const digits_per_word: i128 = 0x13_4413_509f_79fe_f312
const words_per_digit: i128 = 0x0d49_a784_bcd1_b8b0

pub fn room_for_digits(words: Size) -> Int { Int((digits_per_word * words) >> 64) + 1 }

pub fn room_for_words(digits: Size) -> Size { Int(-((-words_per_digit * digits) >> 64)) }
