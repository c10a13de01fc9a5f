test "every byte but a digit is refused, wherever it comes first" {
  (at, byte) = (each(0, 1, 15, 16, 63, 64, 99), u8(each(0..256)))
  var text = List.filled(100, u8('7'))
  text[at] = byte
  if byte is '0'..='9' {
    expect significant_digits(text) succeeds
  } else {
    expect significant_digits(text) fails :not_digit(at)
    expect significant_digits(text + text) fails :not_digit(at)
  }
}

expect significant_digits("") fails :empty
expect significant_digits("000").is_empty()
expect significant_digits("00102") == "102".bytes

expect significant_words([0, 0]).is_empty()
expect significant_words([0, 5, 0]) == [0, 5]
