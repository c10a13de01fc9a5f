import big

test room_for_digits {
  0      => 1
  1      => 20
  52_000 => 1_001_828
}

test room_for_words {
  0         => 0
  19        => 1
  20        => 2
  1_000_000 => 51_906
}

test "each small room is just what the largest number needs" {
  var nines = big.Nat.zero()
  for size in 1..=300 {
    ones = big.Nat.from_limbs(List.filled(size, u64.max_value()))
    expect room_for_digits(size) == ones.decimal().size

    nines = nines.mul(big.Nat.from_u64(10)).add(big.Nat.from_u64(9))
    expect room_for_words(size) == nines.limbs.size
  }
}

// A power of 2^64 is closer to a power of 10 at these sizes than at any smaller ones. What they
// need was worked out separately, by logarithms of 100 digits.
test "a room is enough, and at most one too many, where it's hardest to tell" {
  (words, digits_needed, digits, words_needed) = each(
    (517_754, 9_975_008, 9_975_007, 517_754),
    (17_471_096, 336_596_733, 336_596_733, 17_471_097),
    (4_847_040_787, 93_382_698_695, 93_382_698_694, 4_847_040_787),
    (7_751_411_263, 149_338_067_129, 149_338_067_129, 7_751_411_264),
    (1_099_453_352_488_400, 21_181_980_027_669_290, 21_181_980_027_669_289, 1_099_453_352_488_400),
    (1_543_237_730_015_991, 29_731_894_219_213_181, 29_731_894_219_213_181, 1_543_237_730_015_992),
    (1 << 56, 1_388_255_822_130_839_284, 1 << 56, 3_740_158_532_571_577),
  )
  expect digits_needed <= room_for_digits(words) <= digits_needed + 1
  expect words_needed <= room_for_words(digits) <= words_needed + 1
}
