// Works out a power of 3 that has a million digits, and then shows each way to multiply by it, and
// to write and read its digits, with and without lines.

import hugemul { Converter, Factor, Plan, Scratch, Shape }

// A product may have a zero on top, which would otherwise pile up.
fn trimmed(take words: List<u64>) -> List<u64> {
  var kept = words
  while kept.last() == 0 { _ = kept.pop() }
  kept
}

fn power(base: u64, exponent: Size) -> List<u64> {
  var total: List<u64> = [1]
  for bit in reverse 0..exponent.bit_width() {
    total = trimmed(hugemul.multiply(total, total))
    if (exponent >> bit) & 1 == 1 { total = trimmed(hugemul.multiply(total, [base])) }
  }

  total
}

fn last_digits(words: [u64]) -> Text {
  var left: u64 = 0
  for word in reverse words { left = left.div_wide(word, 1_000_000_000_000).1 }
  "...{left.zero_pad(12)}"
}

fn show_digits(x: [u64]) {
  text = hugemul.to_decimal(x)
  Console.print("x = {text.first_bytes(12)}...{text.last_bytes(12)}, in {text.size} digits")
  Console.print("they read back as x: {hugemul.from_decimal(text) == x}")
  _ = hugemul.from_decimal("12a4x") catch refusal { Console.print("12a4x: {refusal}") }

  // A converter says how much memory it needs before it's made.
  (kept, needed) = (Converter.kept_bytes_for(x.size), Converter.scratch_bytes_for(x.size))
  Console.print("a converter for x keeps {kept} bytes, and needs {needed} of scratch")
  converter = Converter.new(x.size)
  var scratch = Scratch.new(needed), digits = List.filled(hugemul.room_for_digits(x.size), u8(0))
  size = converter.to_decimal_into(x, edit digits, edit scratch)
  var words = List.filled(hugemul.room_for_words(size), u64(0))
  converter.from_decimal_into(digits[..size], edit words, edit scratch)
  Console.print("it agrees: {digits[..size] == text.bytes and trimmed(words) == x}")
}

fn show_lines(x: [u64]) {
  text = hugemul.to_decimal_lines(x, 50, "\n")
  lines = text.lines()
  Console.print("x takes {lines.size} lines of 50, which begin:\n{lines[0]}\n{lines[1]}")
  Console.print("they read back as x: {hugemul.from_decimal_lines(text, "\n") == x}")

  converter = Converter.new(x.size)
  var scratch = Scratch.new(converter.scratch_bytes())
  var out = List.filled(hugemul.room_for_lines(x.size, 50, "\n"), u8(0))
  size = converter.to_decimal_lines_into(x, 50, "\n", edit out, edit scratch)
  var words = List.filled(hugemul.room_for_words(size), u64(0))
  converter.from_decimal_lines_into(out[..size], "\n", edit words, edit scratch)
  Console.print("a converter agrees: {out[..size] == text.bytes and trimmed(words) == x}")
}

fn main() {
  x = power(3, 2_095_903)
  Console.print("x = 3^2095903 = {last_digits(x)}, in {x.size} words")

  // A plan says how much memory it needs, and then uses only what it's given.
  plan = Plan.new(x.size, x.size)
  if plan.shape() is some(shape) { Console.print("{shape} needs {plan.scratch_bytes()} bytes") }
  var scratch = Scratch.new(plan.scratch_bytes()), square = List.filled(2 * x.size, u64(0))
  plan.multiply_into(x, x, edit square, edit scratch)
  Console.print("x * x = {last_digits(square)}")

  // A factor is transformed once, and then multiplies numbers of any size.
  factor = Factor.new(x, Plan.for_keeping(x.size, x.size))
  for base in [u64(2), 5, 7] {
    Console.print("x * {base}^1000000 = {last_digits(factor.multiply(power(base, 1_000_000)))}")
  }

  // A plan of your own is refused if it could give a wrong product.
  _ = Plan.with_shape(x.size, Shape { piece_bits: 70, primes: 3, log_length: 17 }) catch refusal {
    Console.print("70-bit pieces under 3 primes: {refusal}")
  }

  show_digits(x)
  show_lines(x)
}
