// The plain version that the package is compared with, and operands to try. Nothing here calls the
// package.

import random

// Multiplies as on paper, with digits of 32 bits so that no step can overflow.
pub fn product(a: [u64], b: [u64]) -> List<u64> {
  xs = halves(a)
  ys = halves(b)
  var digits = List.filled(xs.size + ys.size, u64(0))
  for i, x in xs {
    var carry: u64 = 0
    for j, y in ys {
      total = digits[i + j] + x * y + carry
      digits[i + j] = total & 0xffff_ffff
      carry = total >> 32
    }

    digits[i + ys.size] = carry
  }

  List.filled_by(a.size + b.size, at => digits[2 * at] | (digits[2 * at + 1] << 32))
}

fn halves(words: [u64]) -> List<u64> { words.flat_map(word => [word & 0xffff_ffff, word >> 32]) }

// Divides by 10^9 again and again, with digits of 32 bits.
pub fn decimal(words: [u64]) -> Text {
  var rest = halves(words), groups = List<Text>()
  while rest.size > 0 {
    var left: u64 = 0
    for at in reverse 0..rest.size {
      total = (left << 32) + rest[at]
      (rest[at], left) = (total / 1_000_000_000, total % 1_000_000_000)
    }

    groups.push(left.zero_pad(9))
    rest = trimmed(rest)
  }

  digits = groups.reversed().join("")
  if digits.bytes.all(digit => digit == '0') { "0" } else { digits.trim_start_chars("0") }
}

// Puts digits in lines, one digit at a time.
pub fn in_lines(digits: Str, width: Int, ending: Str) -> Text {
  var text = ""
  for at in 0..digits.size {
    text.add(digits[at..at + 1])
    if (at + 1) % width == 0 or at + 1 == digits.size { text.add(ending) }
  }

  text
}

pub fn trimmed(take words: List<u64>) -> List<u64> {
  var kept = words
  while kept.last() == 0 { _ = kept.pop() }
  kept
}

// `ones` gives the largest column sums, `top_bit` the smallest, and `runs` long carries.
pub type Pattern = ones | noise | runs | top_bit | zeros

pub fn operand(pattern: Pattern, size: Size, seed: Int = 1) -> List<u64> {
  var rng = random.new(seed), words = List<u64>()
  for at in 0..size {
    words.push(match pattern {
      :ones => u64.max_value()
      :noise => (u64(rng.below(1 << 32)) << 32) | u64(rng.below(1 << 32))
      :runs => if rng.below(8) == 0 { u64(rng.below(2)) } else { u64.max_value() }
      :top_bit => if at == size - 1 { u64(1) << 63 } else { 0 }
      :zeros => 0
    })
  }

  words
}

// With x = 2^64, (x^short - 1) * (x^long - 1) is x^(short + long) - x^long - x^short + 1.
pub fn product_of_ones(short: Size, long: Size) -> List<u64> {
  require 1 <= short <= long

  var words = operand(:ones, short + long)
  words[..short].fill(0)
  words[0] = 1
  words[long] -= 1
  words
}

expect product_of_ones(3, 5) == product(operand(:ones, 3), operand(:ones, 5))

// Returns a number modulo 2^61 - 1, to check products that are too long for `product`.
pub fn checksum(words: [u64]) -> i128 {
  var total: i128 = 0
  for word in reverse words { total = (total * (i128(1) << 64) + word) % checksum_modulus }
  total
}

pub const checksum_modulus = (1 << 61) - 1
