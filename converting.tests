import big
import random
import ./plain { Pattern, operand, trimmed }

const full = u64.max_value()

fn written(words: [u64]) -> Text { to_decimal(words) }

fn parsed(text: [u8]) -> List<u64> fails BadText { from_decimal(text) }

test written {
  []                           => "0"
  [0, 0, 0]                    => "0"
  [full]                       => "18446744073709551615"
  [0, 1, 0]                    => "18446744073709551616"
  [0, 0, 1]                    => "340282366920938463463374607431768211456"
  [10_000_000_000_000_000_000] => "10000000000000000000"
}

test parsed {
  "000"                     => []
  "00018446744073709551616" => [0, 1]
  "99999999999999999999"    => [7_766_279_631_452_241_919, 5]
}

test "a text that isn't a number is refused" {
  expect parsed("") fails :empty
  expect parsed("-5") fails :not_digit(0)
  expect parsed("1/") fails :not_digit(1)
  expect parsed("1:") fails :not_digit(1)
  expect parsed("12a4x") fails :not_digit(2)
  expect parsed("12\n") fails :not_digit(2)
  expect parsed(List.filled(1_000_000, u8('7')) + [u8(255)]) fails :not_digit(1_000_000)
}

test "any words are written as on paper, and read back" (words: List<u64>) {
  expect written(words) == plain.decimal(words)
  expect parsed(plain.decimal(words)) == trimmed(words)
}

type Words = Int where 0 <= it <= 1300

test "so are longer ones of every pattern" (pattern: Pattern, size: Words, seed: Int) {
  words = operand(pattern, size, seed)
  digits = plain.decimal(words)
  expect written(words) == digits
  expect parsed(digits) == trimmed(words)
}

test "long runs of zeros and nines are read, and written back" (size: Words, seed: Int) {
  var rng = random.new(seed), text = "1"
  while text.size < 19 * size {
    text.add(["0", "9", "5", "4"][rng.below(4)].repeat(1 << rng.below(11)))
  }

  words = parsed("0".repeat(size) + text)
  expect plain.decimal(words) == text
  expect written(words + operand(:zeros, size)) == text
}

test "each power of ten up to three tiles, and the number before it" {
  var power: List<u64> = [1]
  for zeros in 1..2900 {
    power = trimmed(plain.product(power, [10]))
    expect_both_ways(power, "1" + "0".repeat(zeros))
    expect_both_ways(plus(power, -1), "9".repeat(zeros))
  }
}

fn expect_both_ways(words: [u64], text: Str) {
  expect written(words) == text
  expect parsed(text) == words
}

fn plus(take words: List<u64>, small: Int) -> List<u64> {
  var sum = words
  expect schoolbook.add_carry(edit sum, small) == 0
  trimmed(sum)
}

fn power(base: u64, exponent: Size) -> List<u64> {
  var total: List<u64> = [1]
  for bit in reverse 0..exponent.bit_width() {
    total = trimmed(multiply(total, total))
    if (exponent >> bit) & 1 == 1 { total = trimmed(multiply(total, [base])) }
  }

  total
}

fn digit_sum(digits: [u8]) -> Int { digits.sum(digit => Int(digit - '0')) }

test "a power of 3 with a million digits" {
  set_time_limit(120s)
  words = power(3, 2_095_903)
  text = written(words)
  expect words.size == 51_906 and text.size == 1_000_000 and digit_sum(text) == 4_495_707
  expect text.starts_with("739827899128") and text.ends_with("145495146027")
  expect parsed(text) == words
}

test "10^1,000,000 and its neighbors" {
  set_time_limit(120s)
  (step, text) = match each(-1, 0, 1) {
    -1 => (-1, "9".repeat(1_000_000))
    0 => (0, "1" + "0".repeat(1_000_000))
    else => (1, "1" + "0".repeat(999_999) + "1")
  }

  expect_both_ways(plus(power(10, 1_000_000), step), text)
}

test room_for_digits {
  0      => 1
  1      => 20
  52_000 => 1_001_828
}

test room_for_words {
  0         => 0
  19        => 1
  20        => 2
  1_000_000 => 51_906
}

test "each small room is just what the largest number needs" {
  var nines = big.Nat.zero()
  for size in 1..=300 {
    ones = big.Nat.from_limbs(List.filled(size, u64.max_value()))
    expect room_for_digits(size) == ones.decimal().size

    nines = nines.mul(big.Nat.from_u64(10)).add(big.Nat.from_u64(9))
    expect room_for_words(size) == nines.limbs.size
  }
}

// A power of 2^64 is closer to a power of 10 at these sizes than at any smaller ones. What they
// need was worked out separately, by logarithms of 100 digits.
test "a room is enough, and at most one too many, where it's hardest to tell" {
  (words, digits_needed, digits, words_needed) = each(
    (517_754, 9_975_008, 9_975_007, 517_754),
    (17_471_096, 336_596_733, 336_596_733, 17_471_097),
    (4_847_040_787, 93_382_698_695, 93_382_698_694, 4_847_040_787),
    (7_751_411_263, 149_338_067_129, 149_338_067_129, 7_751_411_264),
    (1_099_453_352_488_400, 21_181_980_027_669_290, 21_181_980_027_669_289, 1_099_453_352_488_400),
    (1_543_237_730_015_991, 29_731_894_219_213_181, 29_731_894_219_213_181, 1_543_237_730_015_992),
    (1 << 56, 1_388_255_822_130_839_284, 1 << 56, 3_740_158_532_571_577),
  )
  expect digits_needed <= room_for_digits(words) <= digits_needed + 1
  expect words_needed <= room_for_words(digits) <= words_needed + 1
}
