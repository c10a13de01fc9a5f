// Multiplies or converts long numbers once, in the way that its argument names, and fails if the
// process grew by more than the result and what was announced. It's for test/memory.sh. A process
// has only one peak, so each way needs a run of its own.

import hugemul { Converter, Factor, Plan, Scratch }
import unix { Process }
import ../bench/numbers { check, check_digits, noise, noise_words }

data TooMuchMemory { grown: Int, announced: Int }
data NoPeak {}
data NoSuchWay {}

type Way = longest | sliced | kept | into
type Conversion = writing | reading | converter | writing_lines | reading_lines

// This allows for the runtime's threads, the program's code and partly used pages.
const runtime_bytes = 16 << 20

fn peak_bytes() -> Int {
  :ok(_, _, peak) = Process.resource_usage() else fail NoPeak {}
  peak
}

fn measure(a: [u64], b: [u64], announced: Int, multiply: fn() -> List<u64>) {
  before = peak_bytes()
  product = multiply()
  grown = peak_bytes() - before - 8 * product.size
  check(a, b, product)
  report(grown, announced)
}

fn measure_conversion(conversion: Conversion) {
  line = if conversion is :reading_lines { "1234567890\n" } else { "1234567890" }
  var text = line.repeat(5_000_000).into_bytes()
  var words = noise_words(hugemul.room_for_words(50_000_000), 1)
  announced = Converter.kept_bytes_for(words.size) + Converter.scratch_bytes_for(words.size)
  before = peak_bytes()
  result_bytes = match conversion {
    :writing => {
      text = hugemul.to_decimal(words).into_bytes()
      text.size
    }
    :reading => {
      words = hugemul.from_decimal(text)
      8 * words.size
    }
    :converter => {
      converter = Converter.new(words.size)
      var scratch = Scratch.new(converter.scratch_bytes())
      converter.from_decimal_into(text, edit words, edit scratch)
      0
    }
    :writing_lines => {
      text = hugemul.to_decimal_lines(words, 10, "\n").into_bytes()
      text.size
    }
    :reading_lines => {
      words = hugemul.from_decimal_lines(text, "\n")
      8 * words.size
    }
  }

  grown = peak_bytes() - before - result_bytes
  if conversion is :writing_lines | :reading_lines { text.retain(byte => byte != '\n') }
  check_digits(words, text)
  report(grown, announced)
}

fn report(grown: Int, announced: Int) {
  Console.print("took {grown >> 20} MiB, of {announced >> 20} MiB announced")
  if grown > announced + runtime_bytes { fail TooMuchMemory { grown, announced } }
}

fn main() {
  [name] = Env.args() else fail NoSuchWay {}
  if Conversion.from_name(name) is some(conversion) { return measure_conversion(conversion) }
  way = Way.from_name(name) else fail NoSuchWay {}

  // At 250 million digits, the planner has gone past the widths that have code of their own.
  (a_digits, b_digits) = match way {
    :longest => (250_000_000, 250_000_000)
    :sliced | :kept => (20_000_000, 200_000_000)
    :into => (50_000_000, 50_000_000)
  }

  a = noise(a_digits, 1)
  b = noise(b_digits, 2)
  plan = if way is :kept { Plan.for_keeping(a.size, b.size) } else { Plan.new(a.size, b.size) }
  match way {
    :longest | :sliced => measure(a, b, plan.scratch_bytes(), () => hugemul.multiply(a, b))
    :kept => measure(a, b, 8 * a.size + plan.scratch_bytes(), () => Factor.new(a, plan).multiply(b))
    :into => measure(a, b, plan.scratch_bytes(), () => {
      var product = List.filled(a.size + b.size, u64(0))
      var scratch = Scratch.new(plan.scratch_bytes())
      plan.multiply_into(a, b, edit product, edit scratch)
      product
    })
  }
}
