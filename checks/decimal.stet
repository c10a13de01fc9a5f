// Converts numbers on the real vector instructions and on real threads, for test/decimal.sh. It
// fails if an answer is wrong, or if short numbers are slow under a long converter.

import hugemul { Converter, Scratch }
import parallel
import ../bench/numbers { check_digits, check_lines, noise_words }
import ../bench/timing { Race }

data Disagreement { words: Int }
data WrongPrime {}
data TooSlow { words: Int }

const ending = "\r\n"

type Job { scratch: Scratch, digits: List<u8>, words: List<u64> }

fn Job.new(converter: Converter) -> Job {
  digits = List.filled(hugemul.room_for_digits(converter.max_words), u8(0))
  words = List.filled(hugemul.room_for_words(digits.size), u64.max_value())
  Job { scratch: Scratch.new(converter.scratch_bytes()), digits, words }
}

// Writes a number and reads it back, and returns how many digits it has.
fn Job.round_trip(edit self, converter: Converter, number: [u64]) -> Size {
  size = converter.to_decimal_into(number, edit @digits, edit @scratch)
  edit back = @words[..hugemul.room_for_words(size)]
  converter.from_decimal_into(@digits[..size], edit back, edit @scratch)
  if back[..number.size] != number or back[number.size..].any(word => word != 0) {
    fail Disagreement { words: number.size }
  }

  size
}

// Returns the number's digits, once both ways have agreed on them and read them back.
fn Job.both_ways(edit self, converter: Converter, number: [u64]) -> Text {
  text = hugemul.to_decimal(number)
  check_digits(number, text)
  size = @round_trip(converter, number)
  if @digits[..size] != text.bytes or hugemul.from_decimal(text) != number {
    fail Disagreement { words: number.size }
  }

  text
}

// Checks that both ways put the number's digits in lines, and read them back.
fn Job.in_lines(edit self, converter: Converter, number: [u64], digits: [u8], width: Int) {
  text = hugemul.to_decimal_lines(number, width, ending)
  check_lines(digits, width, ending, text)
  var out = List.filled(hugemul.room_for_lines(number.size, width, ending), u8(0))
  size = converter.to_decimal_lines_into(number, width, ending, edit out, edit @scratch)
  edit back = @words[..hugemul.room_for_words(digits.size)]
  back.fill(u64.max_value())
  converter.from_decimal_lines_into(text, ending, edit back, edit @scratch)
  if out[..size] != text.bytes
      or hugemul.from_decimal_lines(text, ending) != number
      or back != number + List.filled(back.size - number.size, u64(0)) {
    fail Disagreement { words: number.size }
  }
}

// 2^136,279,841 - 1.
fn largest_known_prime() {
  prime = List.filled(2_129_372, u64.max_value()) + [(u64(1) << 33) - 1]
  converter = Converter.new(prime.size)
  var job = Job.new(converter)
  text = job.both_ways(converter, prime)
  if text.size != 41_024_320
      or not text.starts_with("881694327503")
      or not text.ends_with("219486871551")
      or text.bytes.sum(digit => Int(digit - '0')) != 184_595_719 {
    fail WrongPrime {}
  }

  job.in_lines(converter, prime, text, 100)
}

// The widths go around the vectors' sizes and a tile's 924 digits.
fn lines_of_many_widths() {
  converter = Converter.new(20_000)
  var job = Job.new(converter)
  for width in [1, 2, 14, 31, 32, 33, 63, 64, 65, 923, 924, 925, 100_000] {
    for size in [1, 48, 49, 800, 20_000] {
      number = noise_words(size, u64(width))
      digits = job.both_ways(converter, number)
      job.in_lines(converter, number, digits, width)
    }
  }
}

// A tile takes 49.5 words or 924 digits. These fill two or three slots, or start one more.
fn edges_of_each_level() {
  converter = Converter.new(160_000)
  var job = Job.new(converter)
  for level in 0..=10 {
    for tiles in [2 << level, 3 << level] {
      for extra in 0..2 {
        _ = job.both_ways(converter, noise_words(99 * tiles / 2 + extra, u64(level)))
        _ = job.both_ways(converter, List.filled(99 * tiles / 2 + extra, u64.max_value()))
        for text in ["9".repeat(924 * tiles + extra), "1" + "0".repeat(924 * tiles + extra - 1)] {
          number = hugemul.from_decimal(text)
          if job.both_ways(converter, number) != text { fail Disagreement { words: number.size } }
        }
      }
    }
  }
}

fn one_converter_on_several_threads() {
  converter = Converter.new(40_000)
  parallel.each_index(32, k => {
    var job = Job.new(converter)
    number = noise_words(40_000 - 1000 * k, u64(k))
    size = job.round_trip(converter, number)
    digits = copy job.digits[..size]
    check_digits(number, digits)
    job.in_lines(converter, number, digits, 70 + k)
  })
}

// This should take a few tens of milliseconds.
fn short_numbers_under_a_long_converter() {
  converter = Converter.new(520_000)
  var job = Job.new(converter)
  numbers = noise_words(100_000, 1)
  deadline = Clock.monotonic() + 1s
  for word in numbers { _ = job.round_trip(converter, [word]) }
  if Clock.monotonic() > deadline { fail TooSlow { words: 1 } }

  for size in [100, 1000] {
    own = Converter.new(size)
    var race = Race {}
    race.run(turns: 20, runs: 10, work: side => {
      _ = job.round_trip(if side is :trial { converter } else { own }, numbers[..size])
    })

    if race.is_lost(times: 2.0) { fail TooSlow { words: size } }
  }
}

fn main() {
  largest_known_prime()
  edges_of_each_level()
  lines_of_many_widths()
  one_converter_on_several_threads()
  short_numbers_under_a_long_converter()
}
