// Times writing and reading numbers of up to a given count of digits, ten million by default,
// beside a product of two numbers of that size. It fails if a conversion is wrong, or if from a
// million digits up it takes more products' time than it's allowed.

import hugemul { Converter, Plan, Scratch }
import ./numbers { check_digits, noise }
import ./timing { best_time, most_digits }

data Disagreement { digits: Int }
data TooSlow { digits: Int }

const most_products_to_write = 30.0
const most_products_to_read = 15.0

type Times { product: F64, writing: F64, reading: F64 }

fn simple_times(a: [u64], b: [u64]) -> Times {
  var text = "", words = List<u64>()
  product = best_time(2 * a.size, () => { words = hugemul.multiply(a, b) })
  writing = best_time(4 * a.size, () => { text = hugemul.to_decimal(a) })
  reading = best_time(4 * a.size, () => { words = hugemul.from_decimal(text) })
  check_digits(a, text)
  if words != a { fail Disagreement { digits: text.size } }
  Times { product, writing, reading }
}

fn converter_times(a: [u64], b: [u64]) -> Times {
  (plan, converter) = (Plan.new(a.size, b.size), Converter.new(a.size))
  var scratch = Scratch.new(max(plan.scratch_bytes(), converter.scratch_bytes()))
  var text = List.filled(hugemul.room_for_digits(a.size), u8(0)), size: Size = 0
  var words = List.filled(2 * a.size, u64(0))
  product = best_time(2 * a.size, () => plan.multiply_into(a, b, edit words, edit scratch))
  writing =
    best_time(4 * a.size, () => { size = converter.to_decimal_into(a, edit text, edit scratch) })
  reading =
    best_time(4 * a.size, () => converter.from_decimal_into(text[..size], edit words, edit scratch))
  check_digits(a, text[..size])
  if words != a + List.filled(a.size, u64(0)) { fail Disagreement { digits: size } }
  Times { product, writing, reading }
}

fn report(digits: Int, way: Str, times: Times) {
  (to_write, to_read) = (times.writing / times.product, times.reading / times.product)
  writing = "{times.writing.to_fixed(3)} ms or {to_write.to_fixed(1)} products to write"
  reading = "{times.reading.to_fixed(3)} ms or {to_read.to_fixed(1)} to read"
  Console.print("{digits.with_commas()} digits, {way}: {writing}, {reading}")
  if digits >= 1_000_000
      and (to_write > most_products_to_write or to_read > most_products_to_read) {
    fail TooSlow { digits }
  }
}

fn measure(digits: Int) {
  (a, b) = (noise(digits, 1), noise(digits, 2))
  report(digits, "simple", simple_times(a, b))
  kib = (Converter.kept_bytes_for(a.size) + Converter.scratch_bytes_for(a.size)) / 1024
  report(digits, "converter of {kib} KiB", converter_times(a, b))
}

fn main() -> u8 {
  most = most_digits("decimal") else return 2
  for exponent in 4..=most.ilog10() { measure(10.pow(exponent)) }
  if most != 10.pow(most.ilog10()) { measure(most) }
  0
}
