import big
import cores
import random
import sim
import tasks
import ./hugemul { spoiled_scratch }
import ./plain { Pattern, operand, trimmed }

const full = u64.max_value()

// What an output holds before a call.
const old_byte = u8('x')
const old_word = u64(0x7777_7777_7777_7777)

type UpTo100Words = Int where 0 <= it <= 100
type UpTo300Words = Int where 0 <= it <= 300
type ShortWidth = Int where 1 <= it <= 2000
type UpTo1300Words = Int where 0 <= it <= 1300

table Ending | text: Str {
  line_feed  | "\n"
  two_bytes  | "\r\n"
  space      | " "
  continued  | " \\\n    "
  neighbors  | "/:\u{0}\u{7f}"
}

// A width and an ending. A helper makes the call for lines if it's given these, or an ending alone.
type Lines = (LineWidth, Str)

fn room_for(words: Size, in_lines: Lines?) -> Int {
  (width, ending) = in_lines else return room_for_digits(words)
  room_for_lines(words, width, ending)
}

fn write_simply(words: [u64], in_lines: Lines?) -> Text {
  (width, ending) = in_lines else return to_decimal(words)
  to_decimal_lines(words, width, ending)
}

fn read_simply(text: [u8], ending: Str?) -> List<u64> fails BadText {
  from_decimal_lines(text, ending else return from_decimal(text))
}

fn Converter.write_into(
  self,
  words: [u64],
  in_lines: Lines?,
  edit out: [u8],
  edit scratch: Scratch,
) -> Size {
  (width, ending) = in_lines else return @to_decimal_into(words, edit out, edit scratch)
  @to_decimal_lines_into(words, width, ending, edit out, edit scratch)
}

fn Converter.read_into(self, text: [u8], ending: Str?, edit out: [u64], edit scratch: Scratch)
    fails BadText | TooLong {
  skipped = ending else return @from_decimal_into(text, edit out, edit scratch)
  @from_decimal_lines_into(text, skipped, edit out, edit scratch)
}

// Writes the simple way, and checks that the converter agrees, given just the room for the number.
fn Converter.checked_write(self, words: [u64], in_lines: Lines?, edit scratch: Scratch) -> Text {
  text = write_simply(words, in_lines)
  var out = List.filled(room_for(words.size, in_lines), old_byte)
  expect @write_into(words, in_lines, edit out, edit scratch) == text.size
  expect out.starts_with(text) and out[text.size..].all(byte => byte == old_byte)
  text
}

// Reads the simple way, and checks that the converter gives the same refusal, or else fills the
// output with the same number or finds it too long. A refusal has to leave the output alone. Unless
// it's given a size, the output has just the room for the text's digits.
fn Converter.checked_read(
  self,
  text: [u8],
  ending: Str?,
  output_words: Size?,
  edit scratch: Scratch,
) -> List<u64> fails BadText | TooLong {
  var out = List.filled(output_words else room_for_words(digit_count(text)), old_word)
  words = read_simply(text, ending) catch refusal {
    expect @read_into(text, ending, edit out, edit scratch) fails BadText(same) and same == refusal
    expect out.all(word => word == old_word)
    fail refusal
  }

  @read_into(text, ending, edit out, edit scratch) catch refusal {
    expect refusal is TooLong(_) and out.all(word => word == old_word)
    fail refusal
  }

  expect out[..words.size] == words and out[words.size..].all(word => word == 0)
  words
}

// These two make those checks in a spoiled scratch of just the announced size.
fn Converter.written(self, words: [u64], in_lines: Lines? = none) -> Text {
  var scratch = spoiled_scratch(@scratch_bytes())
  @checked_write(words, in_lines, edit scratch)
}

fn Converter.parsed(self, text: [u8], ending: Str? = none, output_words: Size? = none) -> List<u64>
    fails BadText | TooLong {
  var scratch = spoiled_scratch(@scratch_bytes())
  @checked_read(text, ending, output_words, edit scratch)
}

// These two use the smallest converter that takes their input.
fn written(words: [u64]) -> Text { Converter.new(words.size).written(words) }

fn parsed(text: [u8], ending: Str? = none) -> List<u64> fails BadText | TooLong {
  digits = digit_count(text)
  var words = room_for_words(digits)
  while words > 0 and room_for_digits(words - 1) >= digits { words -= 1 }
  Converter.new(words).parsed(text, ending)
}

fn digit_count(text: [u8]) -> Size { text.count(byte => byte is '0'..='9') }

fn digit_sum(digits: [u8]) -> Int { digits.sum(digit => Int(digit - '0')) }

fn power(base: u64, exponent: Size) -> List<u64> {
  var total: List<u64> = [1]
  for bit in reverse 0..exponent.bit_width() {
    total = trimmed(multiply(total, total))
    if (exponent >> bit) & 1 == 1 { total = trimmed(multiply(total, [base])) }
  }

  total
}

// Writing and reading.

test written {
  []                           => "0"
  [0, 0, 0]                    => "0"
  [full]                       => "18446744073709551615"
  [0, 1, 0]                    => "18446744073709551616"
  [0, 0, 1]                    => "340282366920938463463374607431768211456"
  [10_000_000_000_000_000_000] => "10000000000000000000"
}

test parsed {
  "000"                     => []
  "00018446744073709551616" => [0, 1]
  "99999999999999999999"    => [7_766_279_631_452_241_919, 5]
}

test "any words are written as on paper, and read back" (words: List<u64>) {
  expect written(words) == plain.decimal(words)
  expect parsed(plain.decimal(words)) == trimmed(words)
}

test "longer numbers of every pattern are written as on paper, and read back" (
  pattern: Pattern,
  size: UpTo1300Words,
  seed: Int,
) {
  words = operand(pattern, size, seed)
  digits = plain.decimal(words)
  expect written(words) == digits
  expect parsed(digits) == trimmed(words)
}

test "long runs of zeros and nines are read, and written back" (size: UpTo1300Words, seed: Int) {
  var rng = random.new(seed), text = "1"
  while text.size < 19 * size {
    text.add(["0", "9", "5", "4"][rng.below(4)].repeat(1 << rng.below(11)))
  }

  words = parsed("0".repeat(size) + text)
  expect plain.decimal(words) == text
  expect written(words + operand(:zeros, size)) == text
}

fn expect_both_ways(words: [u64], text: Str) {
  expect written(words) == text
  expect parsed(text) == words
}

fn plus(take words: List<u64>, small: Int) -> List<u64> {
  var sum = words
  expect schoolbook.add_carry(edit sum, small) == 0
  trimmed(sum)
}

test "each power of ten up to three tiles, and the number before it, is written and read" {
  set_time_limit(120s)
  var power: List<u64> = [1]
  for zeros in 1..2900 {
    power = trimmed(plain.product(power, [10]))
    expect_both_ways(power, "1" + "0".repeat(zeros))
    expect_both_ways(plus(power, -1), "9".repeat(zeros))
  }
}

test "a power of 3 with a million digits is written and read back" {
  set_time_limit(120s)
  words = power(3, 2_095_903)
  text = written(words)
  expect words.size == 51_906 and text.size == 1_000_000 and digit_sum(text) == 4_495_707
  expect text.starts_with("739827899128") and text.ends_with("145495146027")
  expect parsed(text) == words
}

test "10^1,000,000 and its neighbors are written and read" {
  set_time_limit(120s)
  (step, text) = match each(-1, 0, 1) {
    -1 => (-1, "9".repeat(1_000_000))
    0 => (0, "1" + "0".repeat(1_000_000))
    else => (1, "1" + "0".repeat(999_999) + "1")
  }

  expect_both_ways(plus(power(10, 1_000_000), step), text)
}

test "a converter for one word reads twenty nines, and fills a longer output" {
  expect Converter.new(1).parsed("9".repeat(20), output_words: 4) == [7_766_279_631_452_241_919, 5]
}

test "a converter for no words writes zero, and reads one digit" {
  converter = Converter.new(0)
  expect Converter.kept_bytes_for(0) == 0 and converter.scratch_bytes() == 512
  expect room_for_digits(0) == 1 and converter.written([]) == "0"
  expect converter.parsed("7", output_words: 1) == [7]
  expect converter.parsed("0", output_words: 1) == []
  expect converter.parsed(each("00", "10"), output_words: 1) fails :too_long
  expect converter.parsed("0", output_words: 0) fails :too_long
}

// Writing and reading in lines.

test is_line_ending {
  "\n"   => true
  "\r\n" => true
  ""     => false
  "0"    => false
  "\n9"  => false
  "é"    => false
}

test "every line has its ending, and only the last may be short" {
  converter = Converter.new(100_000)
  expect converter.written([0, 1], (8, "\n")) == "18446744\n07370955\n1616\n"
  expect converter.written([0, 1], (10, ";")) == "1844674407;3709551616;"
  for width in [20, 1000, Int.max_value()] {
    expect converter.written([0, 1], (width, "\n")) == "18446744073709551616\n"
  }

  expect converter.written([], (5, "\n")) == "0\n"
  expect converter.written([0, 0], (5, "\n")) == "0\n"
  expect converter.written([1204], (1, "\r\n")) == "1\r\n2\r\n0\r\n4\r\n"
}

test "a converter leaves the output after its lines as it was" {
  converter = Converter.new(2)
  var out = List.filled(60, u8('x')), scratch = Scratch.new(converter.scratch_bytes())
  expect converter.to_decimal_lines_into([0, 1], 8, "\n", edit out, edit scratch) == 23
  expect out.utf8_lossy() == "18446744\n07370955\n1616\n" + "x".repeat(37)
}

test "what's written in lines reads back" {
  converter = Converter.new(100_000)
  expect converter.parsed("18446744\n07370955\n1616\n", "\n") == [0, 1]
  expect converter.parsed("1844674407;3709551616;", ";") == [0, 1]
  expect converter.parsed("18446744073709551616\n", "\n") == [0, 1]
  expect converter.parsed("0\n", "\n") == []
  expect converter.parsed("1\r\n2\r\n0\r\n4\r\n", "\r\n") == [1204]
}

test "each byte of the ending is skipped wherever it stands" {
  converter = Converter.new(100_000)
  expect converter.parsed("\n000\r\n\r\n01844674407\n37095\r51616", "\r\n") == [0, 1]
  expect converter.parsed("0\r\n0\r\n", "\r\n") == []
  expect converter.parsed("1204", "\r\n") == [1204]
}

test "any number is written in lines as on paper, and its converter reads it back" (
  pattern: Pattern,
  size: UpTo300Words,
  width: ShortWidth,
  ending: Ending,
) {
  (words, converter) = (operand(pattern, size), Converter.new(size))
  text = converter.written(words, (width, ending.text))
  expect text == plain.in_lines(plain.decimal(words), width, ending.text)
  expect converter.parsed(text, ending.text) == trimmed(words)
}

test "lines of any lengths are read, after any zeros and between any runs of the ending" (
  size: UpTo1300Words,
  ending: Ending,
  seed: Int,
) {
  (words, skipped) = (operand(:noise, size, seed), ending.text.bytes)
  var rng = random.new(seed), text = List<u8>(), at = 0
  digits = "0".repeat(rng.below(1 << rng.below(12))) + to_decimal(words)
  while at < digits.size {
    for _ in 0..rng.below(1 << rng.below(12)) { text.push(skipped[rng.below(skipped.size)]) }
    end = min(at + (1 << rng.below(12)), digits.size)
    text.extend(digits[at..end])
    at = end
  }

  expect parsed(text, ending.text) == trimmed(words)
}

// A tile takes 924 digits, and threads share more than 16 tiles.
test "lines are read at and around the end of a tile" {
  (size, width) = (924 * each(1, 2, 3, 17) + each(-1, 0, 1), each(1, 923, 924, 925))
  digits = to_decimal(operand(:noise, 900)).first_bytes(size)
  expect parsed(plain.in_lines(digits, width, "\r\n"), "\r\n") == from_decimal(digits)
}

test "a power of 3 with a million digits is written in lines and read back" {
  set_time_limit(120s)
  (words, converter) = (power(3, 2_095_903), Converter.new(100_000))
  hundreds = converter.written(words, (100, "\n"))
  expect hundreds.size == 1_010_000 and hundreds.lines().size == 10_000
  expect hundreds.starts_with("739827899128") and hundreds.lines()[1].starts_with("366945409714")
  expect hundreds.ends_with("145495146027\n") and hundreds.lines().all(line => line.size == 100)

  seventies = converter.written(words, (70, "\r\n"))
  expect seventies.size == 1_028_572 and seventies.lines().size == 14_286
  expect seventies.lines().last() is some(last)
    and last.size == 50
    and last.starts_with("819288050968")

  expect words.size == 51_906 and converter.parsed(hundreds, "\n") == words
  expect converter.parsed(seventies, "\r\n") == words
}

// Rooms.

test room_for_digits {
  0      => 1
  1      => 20
  52_000 => 1_001_828
}

test room_for_words {
  0         => 0
  19        => 1
  20        => 2
  1_000_000 => 51_906
}

test "each small room is just what the largest number needs" {
  var nines = big.Nat.zero()
  for size in 1..=300 {
    ones = big.Nat.from_limbs(List.filled(size, u64.max_value()))
    expect room_for_digits(size) == ones.decimal().size

    nines = nines.mul(big.Nat.from_u64(10)).add(big.Nat.from_u64(9))
    expect room_for_words(size) == nines.limbs.size
  }
}

// A power of 2^64 is closer to a power of 10 at these sizes than at any smaller ones. What they
// need was worked out separately, by logarithms of 100 digits.
test "a room is enough, and at most one too many, where it's hardest to tell" {
  (words, digits_needed, digits, words_needed) = each(
    (517_754, 9_975_008, 9_975_007, 517_754),
    (17_471_096, 336_596_733, 336_596_733, 17_471_097),
    (4_847_040_787, 93_382_698_695, 93_382_698_694, 4_847_040_787),
    (7_751_411_263, 149_338_067_129, 149_338_067_129, 7_751_411_264),
    (1_099_453_352_488_400, 21_181_980_027_669_290, 21_181_980_027_669_289, 1_099_453_352_488_400),
    (1_543_237_730_015_991, 29_731_894_219_213_181, 29_731_894_219_213_181, 1_543_237_730_015_992),
    (1 << 56, 1_388_255_822_130_839_284, 1 << 56, 3_740_158_532_571_577),
  )
  expect digits_needed <= room_for_digits(words) <= digits_needed + 1
  expect words_needed <= room_for_words(digits) <= words_needed + 1
}

test "52,000 words with every bit set take all of their room" {
  expect written(operand(:ones, 52_000)).size == 1_001_828
}

test "each small room for lines is just what the largest number needs" {
  (size, width, ending) = (each(0..=12), each(1, 2, 19, 20, 21, 39, 1000), each(Ending.all))
  expect room_for_lines(size, width, ending.text)
    == plain.in_lines(plain.decimal(operand(:ones, size)), width, ending.text).size
}

test "52,000 words with every bit set take all of their room in lines" {
  expect room_for_lines(52_000, 100, "\n") == 1_011_847
  expect Converter.new(52_000).written(operand(:ones, 52_000), (100, "\n")).size == 1_011_847
}

// Using a converter or its scratch again.

type Number { pattern: Pattern, size: UpTo1300Words }
type Numbers = List<Number> where it.size <= 4

test "one converter serves any run of numbers, and keeps to the scratch that it announced" (
  spare_words: UpTo1300Words,
  numbers: Numbers,
) {
  converter = Converter.new((numbers.map(number => number.size).max() else 0) + spare_words / 8)
  var scratch = spoiled_scratch(converter.scratch_bytes() + 4096)
  for seed, number in numbers {
    words = operand(number.pattern, number.size, seed)
    text = converter.checked_write(words, none, edit scratch)
    expect converter.checked_read(text, none, none, edit scratch) == trimmed(words)
  }

  beyond = scratch.rows[converter.scratch_bytes() / row_bytes..]
  expect beyond.size == 64 and beyond.all(row => row.lane.all(x => x.is_nan()))
}

// Returns the product of the numbers from `low` to `high`.
fn range_product(low: u64, high: u64) -> List<u64> {
  if low == high { return [low] }
  middle = (low + high) / 2
  trimmed(multiply(range_product(low, middle), range_product(middle + 1, high)))
}

test "a long converter writes 100,000! in a scratch that a product has used" {
  set_time_limit(120s)
  converter = Converter.new(520_000)
  var scratch = Scratch.new(Converter.scratch_bytes_for(520_000)), product = operand(:zeros, 2000)
  (a, b) = (operand(:noise, 1000, seed: 1), operand(:noise, 1000, seed: 2))
  Plan.new(1000, 1000).multiply_into(a, b, edit product, edit scratch)

  factorial = range_product(1, 100_000)
  var out = List.filled(500_000, u8('x')), size = 0, back = operand(:ones, 24_000)
  expect sim.bytes_allocated(() => {
    size = converter.to_decimal_into(factorial, edit out, edit scratch)
    converter.from_decimal_into(out[..size], edit back, edit scratch)
  }) == 0

  expect size == 456_574 and out.starts_with("282422940796") and digit_sum(out[..size]) == 1_938_780
  expect out[..size].trim_end_chars("0").size == size - 24_999
  expect out[size..] == "x".repeat(43_426).bytes and trimmed(back) == factorial

  var word = [u64(0); 2]
  expect sim.bytes_allocated(() => {
    size = converter.to_decimal_into([full], edit out, edit scratch)
    converter.from_decimal_into(out[..size], edit word, edit scratch)
  }) == 0

  expect word == [full, 0]
}

test "a scratch that a converter has written in serves a plan, and then a kept factor" {
  (converter, ones) = (Converter.new(52_000), operand(:ones, 52_000))
  expect converter.scratch_bytes() == 3_701_248

  (a, b) = (ones[..1000], ones[..2000])
  var scratch = Scratch.new(converter.scratch_bytes())
  var digits = List.filled(room_for_digits(ones.size), u8(0))
  for is_kept in [false, true] {
    expect converter.to_decimal_into(ones, edit digits, edit scratch) == digits.size
    var product = operand(:noise, 3000)
    if is_kept {
      Factor.new(a, Plan.for_keeping(1000, 2000)).multiply_into(b, edit product, edit scratch)
    } else {
      Plan.new(1000, 2000).multiply_into(a, b, edit product, edit scratch)
    }

    expect product == plain.product_of_ones(1000, 2000)
  }
}

test "several threads use one converter at the same time" {
  converter = Converter.new(800)
  numbers = List.filled_by(8, seed => operand(:noise, 100 * seed, seed))
  texts = cores.map(numbers, words => {
    var scratch = Scratch.new(converter.scratch_bytes()), back = operand(:ones, 801)
    var out = List.filled(room_for_digits(words.size), u8(0))
    out.truncate(converter.to_decimal_into(words, edit out, edit scratch))
    converter.from_decimal_into(out, edit back, edit scratch)
    (out.utf8_lossy(), trimmed(back))
  })

  expect texts == numbers.map(words => (plain.decimal(words), words))
}

// Memory.

fn total_bytes(words: FactorWords) -> Int {
  Converter.kept_bytes_for(words) + Converter.scratch_bytes_for(words)
}

test "making a converter, and the simple way, allocate no more than was announced" {
  size = each(0, 1, 47, 48, 49, 50, 143, 144, 149, 1000, 4700, 20_000)
  expect sim.bytes_allocated(() => { _ = Converter.new(size) }) == total_bytes(size)
  converter = Converter.new(size)
  expect (converter.decimal_powers.size + converter.binary_powers.size) * row_bytes
    == Converter.kept_bytes_for(size)

  words = operand(each(Pattern.ones, Pattern.zeros), size)
  text = to_decimal(words)
  expect sim.bytes_allocated(() => { _ = to_decimal(words) }) <= text.size + total_bytes(size)

  nines = "9".repeat(room_for_digits(size))
  answer_bytes = 8 * from_decimal(nines).size
  expect sim.bytes_allocated(() => { _ = from_decimal(nines) }) <= answer_bytes + total_bytes(size)
}

test "lines take no more memory than was announced, and a converter allocates none for them" {
  (size, width) = (each(0, 1, 48, 49, 144, 1000, 4700), each(1, 100))
  (words, converter) = (operand(:ones, size), Converter.new(size))
  text = to_decimal_lines(words, width, "\r\n")
  expect sim.bytes_allocated(() => { _ = to_decimal_lines(words, width, "\r\n") })
    <= text.size + total_bytes(size)
  expect sim.bytes_allocated(() => { _ = from_decimal_lines(text, "\r\n") })
    <= 8 * size + total_bytes(size)

  var out = List.filled(text.size, u8(0)), back = operand(:ones, size + 1)
  var scratch = Scratch.new(converter.scratch_bytes())
  expect sim.bytes_allocated(() => {
    _ = converter.to_decimal_lines_into(words, width, "\r\n", edit out, edit scratch)
    converter.from_decimal_lines_into(out, "\r\n", edit back, edit scratch)
  }) == 0

  expect trimmed(back) == words
}

// Texts that are refused.

test "an empty text, and one that's too long, are refused in plain words" {
  expect "{BadText.empty}" == "the text is empty"
  expect "{TooLong.too_long}" == "the text has too many digits for the converter or its output"
}

test "a text that isn't a number is refused" {
  expect parsed("") fails :empty
  expect parsed("-5") fails :not_digit(0)
  expect parsed("1/") fails :not_digit(1)
  expect parsed("1:") fails :not_digit(1)
  expect parsed("12a4x") fails :not_digit(2)
  expect parsed("12\n") fails :not_digit(2)
  expect parsed(List.filled(1_000_000, u8('7')) + [u8(255)]) fails :not_digit(1_000_000)
}

test "lines that aren't a number are refused, at a position that counts the endings" {
  converter = Converter.new(100_000)
  expect converter.parsed("", "\n") fails :empty
  expect converter.parsed("\n\n", "\n") fails :empty
  expect converter.parsed("12\n3x\n", "\n") fails :not_digit(4)
  expect converter.parsed("12\r\n", "\n") fails :not_digit(2)
  expect converter.parsed("\n\n-5", "\n") fails :not_digit(2)
  expect converter.parsed("\nx\n", "\n") fails :not_digit(1)
  expect converter.parsed("1\n".bytes + [u8(128 + '\n')], "\n") fails :not_digit(2)
}

test "refused lines leave a longer output alone, and a number in lines fills it" {
  converter = Converter.new(1)
  expect converter.parsed(each("", "\n\n"), "\n", output_words: 3) fails :empty
  expect converter.parsed("12\n04\n", "\n", output_words: 3) == [1204]
}

test "a bad text is refused as the simple way does, whatever its size and the output's" {
  converter = Converter.new(1)
  expect converter.parsed("18446744073709551615\n", output_words: 2) fails :not_digit(20)
  expect converter.parsed("x" + "9".repeat(30), output_words: 2) fails :not_digit(0)
  expect converter.parsed("9".repeat(30) + "x", output_words: 2) fails :not_digit(30)
  expect converter.parsed("1234567890123456789\n", output_words: 1) fails :not_digit(19)
  expect converter.parsed("12x", output_words: 0) fails :not_digit(2)
  expect converter.parsed("", output_words: 0) fails :empty
}

test "a bad text in lines is refused as the simple way does, whatever its size and the output's" {
  converter = Converter.new(1)
  expect converter.parsed("1844674407\n37095516160\nx", "\n", output_words: 2) fails :not_digit(23)
  page = "<html>404 404 404 404 404 404 404 404</html>\n"
  expect converter.parsed(page, "\n", output_words: 2) fails :not_digit(0)
  expect converter.parsed("\n".repeat(1000), "\n", output_words: 0) fails :empty
}

test "a number is too long if the converter or the output has no room for its digits" {
  converter = Converter.new(1)
  expect converter.parsed("184467440737095516160", output_words: 2) fails :too_long
  expect converter.parsed("000000000000000000001", output_words: 2) fails :too_long
  expect converter.parsed("18446744073709551616", output_words: 2) == [0, 1]
  expect converter.parsed("18446744073709551615", output_words: 1) fails :too_long
  expect converter.parsed("1234567890123456789", output_words: 1) == [1_234_567_890_123_456_789]
  expect from_decimal("184467440737095516160") == [0, 10]
}

test "one zero too many, or one word too few, makes a text too long" {
  (zero, ending) = each(("0", none), ("0\n", some("\n")))
  (converter, longest) = (Converter.new(100), zero.repeat(room_for_digits(100)))
  expect converter.parsed(longest, ending, output_words: 101) == []
  expect converter.parsed(longest + zero, ending, output_words: 101) fails :too_long
  expect converter.parsed(longest, ending, output_words: 100) fails :too_long
  expect converter.parsed("x" + longest + zero, ending, output_words: 100) fails :not_digit(0)
}

test "only digits count against a converter's limit" {
  converter = Converter.new(1)
  expect converter.parsed("9\r\n".repeat(20), "\r\n") == [7_766_279_631_452_241_919, 5]
  expect converter.parsed("9\r\n".repeat(20), "\n") fails :not_digit(1)
  expect converter.parsed("\n".repeat(1000), "\n") fails :empty
}

test "the bytes that are skipped don't make lines too long" {
  (converter, padded) = (Converter.new(1), "1844674407\n3709551616" + "\n".repeat(1000))
  expect converter.parsed("1844674407\n37095516160\n", "\n", output_words: 2) fails :too_long
  expect converter.parsed(padded, "\n", output_words: 2) == [0, 1]
  expect converter.parsed(padded, "\n", output_words: 1) fails :too_long
}

// Returns the limit, one either side of it, or any size up to three times as large.
fn size_around(limit: Size, edit rng: random.Rng) -> Size {
  if rng.below(4) == 0 { rng.below(3 * limit + 1) } else { max(limit + rng.below(3) - 1, 0) }
}

test "a converter reads or refuses any text, whatever its size and the output's" (
  max_words: UpTo100Words,
  ending: Ending?,
  stray_byte: u8?,
  seed: Int,
) {
  var rng = random.new(seed), text = List<u8>()
  size = size_around(room_for_digits(max_words), edit rng)
  zeros = size_around(size * rng.below(2), edit rng)
  for at in 0..size {
    text.push(if at < zeros { '0' } else { '0' + u8(rng.below(10)) })
  }

  skipped = ending?.text else ""
  for byte in skipped.repeat(rng.below(40)).bytes { text.insert(rng.below(text.size + 1), byte) }
  if stray_byte is some(byte) { text.insert(rng.below(text.size + 1), byte) }

  digits = digit_count(text)
  output_words = size_around(room_for_words(digits), edit rng)
  is_too_long = digits > room_for_digits(max_words) or output_words < room_for_words(digits)
  _ = Converter.new(max_words).parsed(text, ending?.text, output_words) catch refusal {
    expect refusal is BadText(_) or is_too_long
    return
  }

  expect not is_too_long
}

// A caller's mistakes.

type Misuse = long_input | short_output | short_scratch

test "writing with sizes that don't match the converter panics, even if the number is zero" {
  sim.allow_panics(1)
  (misuse, converter) = (each(Misuse.all), Converter.new(100))
  in_lines: Lines? = each(none, some((8, "\n")))
  words = operand(:zeros, 100 + Int(misuse is :long_input))
  expect tasks.isolated(() => {
    var scratch = Scratch.new(converter.scratch_bytes() - Int(misuse is :short_scratch))
    var out = List.filled(room_for(words.size, in_lines) - Int(misuse is :short_output), u8(0))
    _ = converter.write_into(words, in_lines, edit out, edit scratch)
  }) fails tasks.StopReport { reason: :panic, .. }
}

test "writing in lines panics on a width or an ending that isn't allowed" {
  sim.allow_panics(1)
  (width, ending) =
    each((0, "\n"), (-1, "\n"), (5, ""), (5, "0"), (5, "\n7"), (5, "<h1>"), (5, "é"))
  (call, converter) = (each(0..3), Converter.new(1))
  expect tasks.isolated(() => {
    var out = List.filled(100, u8(0)), scratch = Scratch.new(converter.scratch_bytes())
    match call {
      0 => { _ = room_for_lines(1, width, ending) }
      1 => { _ = to_decimal_lines([1204], width, ending) }
      else => {
        _ = converter.to_decimal_lines_into([1204], width, ending, edit out, edit scratch)
      }
    }
  }) fails tasks.StopReport { reason: :panic, .. }
}

test "reading lines panics on an ending that isn't allowed, whatever the text" {
  sim.allow_panics(1)
  (ending, is_simple) = (each("", "0", "\n7", "<h1>", "é"), each(true, false))
  (text, converter) = (each("12", "1204", "", "12x", "184467440737095516160"), Converter.new(1))
  expect tasks.isolated(() => {
    var out = [full; 2], scratch = Scratch.new(converter.scratch_bytes())
    if is_simple {
      _ = from_decimal_lines(text, ending)
    } else {
      converter.from_decimal_lines_into(text, ending, edit out, edit scratch)
    }
  }) fails tasks.StopReport { reason: :panic, .. }
}

test "reading with too small a scratch panics, whatever the text" {
  sim.allow_panics(1)
  (text, ending) = (each("12", "", "12x", "184467440737095516160"), each(none, some("\n")))
  converter = Converter.new(1)
  bytes = each(0, converter.scratch_bytes() - 1)
  expect tasks.isolated(() => {
    var out = [full; 2], scratch = Scratch.new(bytes)
    converter.read_into(text, ending, edit out, edit scratch)
  }) fails tasks.StopReport { reason: :panic, .. }
}

test "asking for a room for lines that doesn't fit in an Int panics" {
  sim.allow_panics(1)
  expect room_for_lines(1 << 56, 1, " ".repeat(5)) == 8_329_534_932_785_035_704
  expect tasks.isolated(() => room_for_lines(1 << 56, 1, " ".repeat(6))) fails tasks.StopReport {
    reason: :panic,
    ..,
  }
}
