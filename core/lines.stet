// Digits in lines. It breaks digits up where they lie, so it needs no memory of its own.

must only panic explicitly

pub type Width = Int where it >= 1

// Reading skips each byte of an ending wherever it stands, so a digit in one would be lost from the
// number too.
pub fn is_ending(ending: [u8]) -> Bool {
  not ending.is_empty() and ending.all(byte => byte < 128 and not byte.is_digit())
}

pub fn size_in_lines(digits: Int, width: Width, ending: [u8]) -> Int {
  require digits >= 0

  size = digits + i128(digits.ceil_div(width)) * ending.size
  Int.of(size) else panic("the lines' size fits in an Int")
}

// Spreads the digits at the start of `text` over all of it. The last line moves first, so that no
// digit is overwritten before it has moved.
pub fn break_into_lines(edit text: [u8], digits: Size, width: Width, ending: [u8]) {
  require text.size == size_in_lines(digits, width, ending)

  for line in reverse 0..digits.ceil_div(width) {
    first = line * width
    (start, size) = (first + line * ending.size, min(width, digits - first))
    text.copy_items(first, start, size)
    text[start + size..start + size + ending.size].copy_from(ending)
  }
}
