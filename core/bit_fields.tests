test "every piece is covered exactly by its fields" {
  for piece_bits in layout.min_piece_bits..=layout.max_piece_bits {
    fields = Fields.of(piece_bits)
    expect fields.widths[..fields.count].sum(width => Int(width)) == piece_bits
  }
}

test "a field may lie in one word or across two" {
  words: [u64; 2] = [0xabcd_ef01_2345_6789, 0xfedc]
  expect field_at(words, 0, 24) == F64(0x45_6789)
  expect field_at(words, 16, 48) == F64(0xabcd_ef01_2345)
  expect field_at(words, 52, 24) == F64(0xed_cabc)
}
