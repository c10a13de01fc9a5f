// Times writing and reading in lines of 100 beside the same calls without lines, for numbers of up
// to a given count of digits, ten million by default. It fails if the lines are wrong, or if from a
// million digits up they take over half as long again.

import hugemul { Converter, Scratch }
import ./numbers { check_digits, check_lines, noise }
import ./timing { Race, milliseconds, most_digits, runs_for }

data Disagreement { digits: Int }
data TooSlow { digits: Int }

const width = 100
const most_ratio = 1.5

// `work` is told whether to use lines.
fn compare<E>(digits: Int, job: Str, work: fn(Bool) fails E) {
  var race = Race {}
  race.run(turns: 5, runs: runs_for(digits), work: side => work(side is :trial))

  (plain, lined) = (milliseconds(race.baseline), milliseconds(race.trial))
  times = "{plain.to_fixed(3)} ms, and {(lined / plain).to_fixed(2)} times that in lines"
  Console.print("{digits.with_commas()} digits, {job}: {times}")
  if digits >= 1_000_000 and race.is_lost(times: most_ratio) { fail TooSlow { digits } }
}

fn simple_way(digits: Int, number: [u64]) {
  var plain = "", lined = "", words = List<u64>()
  compare(digits, "simple writing", in_lines => {
    if in_lines {
      lined = hugemul.to_decimal_lines(number, width, "\n")
    } else {
      plain = hugemul.to_decimal(number)
    }
  })

  check_digits(number, plain)
  check_lines(plain, width, "\n", lined)
  compare(digits, "simple reading", in_lines => {
    if in_lines {
      words = hugemul.from_decimal_lines(lined, "\n")
    } else {
      _ = hugemul.from_decimal(plain)
    }
  })

  if words != number { fail Disagreement { digits } }
}

fn with_converter(digits: Int, number: [u64]) {
  converter = Converter.new(number.size)
  var scratch = Scratch.new(converter.scratch_bytes())
  var plain = List.filled(hugemul.room_for_digits(number.size), u8(0)), plain_size: Size = 0
  var lined = List.filled(hugemul.room_for_lines(number.size, width, "\n"), u8(0)), size: Size = 0
  compare(digits, "converter writing", in_lines => {
    if in_lines {
      size = converter.to_decimal_lines_into(number, width, "\n", edit lined, edit scratch)
    } else {
      plain_size = converter.to_decimal_into(number, edit plain, edit scratch)
    }
  })

  check_digits(number, plain[..plain_size])
  check_lines(plain[..plain_size], width, "\n", lined[..size])
  var words = List.filled(number.size + 1, u64(0)), plain_words = copy words
  compare(digits, "converter reading", in_lines => {
    if in_lines {
      converter.from_decimal_lines_into(lined[..size], "\n", edit words, edit scratch)
    } else {
      converter.from_decimal_into(plain[..plain_size], edit plain_words, edit scratch)
    }
  })

  if words != number + [u64(0)] or words != plain_words { fail Disagreement { digits } }
}

fn main() -> u8 {
  most = most_digits("lines") else return 2
  for exponent in 4..=most.ilog10() {
    digits = 10.pow(exponent)
    number = noise(digits, 1)
    simple_way(digits, number)
    with_converter(digits, number)
  }

  0
}
