// Operands for the benchmarks, and checks of answers that are too long for a plain version.

pub data WrongProduct { a_words: Int, b_words: Int }
pub data WrongDigits { words: Int }
pub data WrongLines { at: Int }

// 2^64 - 59 and 2^64 - 83.
const moduli: [u64; 2] = [0xffff_ffff_ffff_ffc5, 0xffff_ffff_ffff_ffad]

fn remainder(words: [u64], modulus: u64) -> u64 {
  var left: u64 = 0
  for word in reverse words { left = left.div_wide(word, modulus).1 }
  left
}

// Compares a product with its operands modulo two primes.
pub fn check(a: [u64], b: [u64], product: [u64]) {
  for modulus in moduli {
    (x, y) = (remainder(a, modulus), remainder(b, modulus))
    if remainder(product, modulus) != remainder([x *% y, x.mul_high(y)], modulus) {
      fail WrongProduct { a_words: a.size, b_words: b.size }
    }
  }
}

// Compares a number with its digits modulo two primes, and checks that they have no zero in front.
pub fn check_digits(words: [u64], digits: [u8]) {
  if digits.size > 1 and digits[0] == '0' { fail WrongDigits { words: words.size } }
  for modulus in moduli {
    var left: u64 = 0
    for group in digits.chunks(18) {
      number = group.parse_digits_u64(10) else fail WrongDigits { words: words.size }
      place = u64(10).pow(group.size)
      low = left *% place +% number
      left = remainder([low, left.mul_high(place) + u64(low < number)], modulus)
    }

    if left != remainder(words, modulus) { fail WrongDigits { words: words.size } }
  }
}

// Checks that a text is these digits in lines, and nothing else.
pub fn check_lines(digits: [u8], width: Int, ending: [u8], text: [u8]) {
  var rest = text
  for line in digits.chunks(width) {
    at = text.size - rest.size
    rest = rest.strip_prefix(line)?.strip_prefix(ending) else fail WrongLines { at }
  }

  if not rest.is_empty() { fail WrongLines { at: text.size - rest.size } }
}

// A word holds 19.266 digits.
pub fn words_for(digits: Int) -> Int { (digits * 1000).ceil_div(19_266) }

pub fn noise(digits: Int, seed: u64) -> List<u64> { noise_words(words_for(digits), seed) }

pub fn noise_words(size: Size, seed: u64) -> List<u64> {
  var state = seed, words = List.filled(size, u64(0))
  for edit word in words {
    state = state *% 6_364_136_223_846_793_005 +% 1_442_695_040_888_963_407
    word = state ^ (state >> 32)
  }

  words
}
