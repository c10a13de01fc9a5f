// Writes and reads decimal digits. A text is ASCII, with the highest digit first.

part of hugemul

// Why a text isn't a number: it's `:empty`, or `:not_digit(at)` gives its first bad byte, from 0.
pub type BadText = decimal.BadText

// Returns how many digits a number of this many words can have, or very rarely one more.
pub fn room_for_digits(words: Size) -> Int { decimal.room_for_digits(words) }

// Returns how many words a number of this many digits can have, or very rarely one more.
pub fn room_for_words(digits: Size) -> Size { decimal.room_for_words(digits) }
