test "every piece is covered exactly by its digits" {
  for piece_bits in layout.min_piece_bits..=layout.max_piece_bits {
    digits = Digits.of(piece_bits)
    expect digits.widths[..digits.count].sum(width => Int(width)) == piece_bits
  }
}

test digit_at {
  [0xabcd_ef01_2345_6789, 0xfedc], 0, 24  => 0x45_6789
  [0xabcd_ef01_2345_6789, 0xfedc], 16, 48 => 0xabcd_ef01_2345
  [0xabcd_ef01_2345_6789, 0xfedc], 52, 24 => 0xed_cabc
}
