// The two ends of a conversion. It checks a text, takes words or digits in groups, and stores the
// settled limbs that they become.

must only panic explicitly

import ./bit_fields { field_in }
import ./levels { can_convert }
import ./limbs { settled_limb_at }
import ./rows { Row, lanes }

// These go with the bases in `Radix`.
const group_bits = 48
pub const group_digits = 14
const limb_bits = 48
const limb_digits = 15

pub type BadText = empty | not_digit(Size)

pub BadText is Shown {
  fn text(self) -> Text {
    match self {
      :empty => "the text is empty"
      :not_digit(at) => "the byte at position {at} isn't a digit"
    }
  }
}

pub const digit_set = ascii_set("0123456789")

// Returns the text without the zeros in front, so zero has no digits.
pub fn significant_digits(text: [u8]) -> [u8] fails BadText {
  claim succeeds == is_number(text)
  claim (fails :empty) == text.is_empty()
  claim if fails :not_digit(at) { is_first_bad_byte(text, at) }
  claim if succeeds {
    result.size <= text.size and result == text[text.size - result.size..]
  }

  claim if succeeds {
    every byte in text[..text.size - result.size] { byte == '0' }
  }

  if text.is_empty() { fail :empty }
  end = text.skip(0, digit_set)
  if end < text.size { fail :not_digit(end) }
  text[text.skip(0, "0")..]
}

pub spec fn is_number(text: [u8]) -> Bool { text.size > 0 and are_digits(text) }

pub spec fn are_digits(text: [u8]) -> Bool {
  every byte in text { '0' <= byte <= '9' }
}

pub spec fn is_first_bad_byte(text: [u8], at: Int) -> Bool {
  0 <= at < text.size and are_digits(text[..at]) and not ('0' <= text[at] <= '9')
}

// Returns the number without the zeros on top, so zero has no words.
pub fn significant_words(words: [u64]) -> [u64] {
  claim result.size <= words.size and result == words[..result.size]
  claim every word in words[result.size..] { word == 0 }

  top = words.find_last_where(word => word != 0) else return words[..0]
  words[..top + 1]
}

// 64 * log10(2) and its reciprocal, in 2^64ths. Both are rounded up, so a room is never too small,
// and by so little that even the largest Size gains under 2^-8.
const digits_per_word: i128 = 0x13_4413_509f_79fe_f312
const words_per_digit: i128 = 0x0d49_a784_bcd1_b8b0

pub fn room_for_digits(words: Size) -> Int { Int((digits_per_word * words) >> 64) + 1 }

pub fn room_for_words(digits: Size) -> Size { Int(-((-words_per_digit * digits) >> 64)) }

pub fn groups_in_words(words: Size) -> Int { (64 * words).ceil_div(group_bits) }

pub fn groups_in_digits(digits: Size) -> Size { digits.ceil_div(group_digits) }

inline fn group_of_words(words: [u64], group: Size) -> F64 {
  require group < groups_in_words(words.size)

  (at, shift) = (group_bits * group / 64, group_bits * group % 64)
  field_in(words[at], words.get(at + 1) else 0, shift, group_bits)
}

pub inline fn group_of_digits(digits: [u8], group: Size) -> F64 {
  require group < groups_in_digits(digits.size)

  end = digits.size - group_digits * group
  F64(digits[max(end - group_digits, 0)..end].parse_digits(10) else panic("the text was checked"))
}

// Leaves a number's decimal limbs at the start of `scratch`, and returns how many there are.
pub fn convert_words<threads>(words: [u64], powers: [Row], edit scratch: [Row]) -> Size {
  proved require can_convert(groups_in_words(words.size), powers, scratch)

  claim result <= lanes * scratch.size

  groups = groups_in_words(words.size)
  levels.convert<threads>(:decimal, groups, at => group_of_words(words, at), powers, edit scratch)
}

// The same for the binary limbs of a text that has only digits.
pub fn convert_digits<threads>(digits: [u8], powers: [Row], edit scratch: [Row]) -> Size {
  proved require can_convert(groups_in_digits(digits.size), powers, scratch)

  claim result <= lanes * scratch.size

  groups = groups_in_digits(digits.size)
  levels.convert<threads>(:binary, groups, at => group_of_digits(digits, at), powers, edit scratch)
}

// Returns how many digits are in `count` decimal limbs, of which the last isn't zero.
pub fn digits_in(rows: [Row], count: Size) -> Size {
  require count <= lanes * rows.size

  claim result >= 1

  if count == 0 { return 1 }
  top = settled_limb_at(rows, count - 1)
  if top == 0 { panic("the last limb isn't zero") }
  limb_digits * (count - 1) + top.ilog10() + 1
}

// Fills `digits` with the lowest digits of `count` decimal limbs, or of zero if there are none.
pub fn store_digits(rows: [Row], count: Size, edit digits: [u8]) {
  require count <= lanes * rows.size

  claim are_digits(digits)

  for at in 0..digits.size.ceil_div(limb_digits) {
    invariant every i in max(digits.size - limb_digits * at, 0)..digits.size {
      '0' <= digits[i] <= '9'
    }

    end = digits.size - limb_digits * at
    spell(limb_or_zero(rows, count, at), edit digits[max(end - limb_digits, 0)..end])
  }
}

inline fn spell(number: u64, edit digits: [u8]) {
  claim are_digits(digits)

  var rest = number
  for at in reverse 0..digits.size {
    digits[at] = '0' + u8(rest % 10)
    rest /= 10
  }
}

// Returns how many words are in `count` binary limbs, of which the last isn't zero.
pub fn words_in(rows: [Row], count: Size) -> Size {
  require count <= lanes * rows.size

  if count == 0 { return 0 }
  (limb_bits * (count - 1) + settled_limb_at(rows, count - 1).bit_width()).ceil_div(64)
}

// Fills `words` with the lowest words of `count` binary limbs.
pub fn store_words(rows: [Row], count: Size, edit words: [u64]) {
  require count <= lanes * rows.size

  for at in 0..words.size {
    // A word starts 0, 16 or 32 bits into a limb, so it ends in the next one.
    (first, shift) = (64 * at / limb_bits, 64 * at % limb_bits)
    (low, high) = (limb_or_zero(rows, count, first), limb_or_zero(rows, count, first + 1))
    words[at] = (low >> shift) | (high <<% (limb_bits - shift))
  }
}

inline fn limb_or_zero(rows: [Row], count: Size, at: Size) -> u64 {
  require count <= lanes * rows.size

  if at < count { settled_limb_at(rows, at) } else { 0 }
}
