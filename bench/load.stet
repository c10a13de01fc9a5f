// Times the products of a long computation, one after another, with sizes that are spread evenly on
// a logarithmic scale. With --check, it also checks each product, outside the times.

import hugemul { Factor, Plan }
import random
import ./numbers { check, noise, words_for }

type Run {
  rng: random.Rng,
  is_checked: Bool,
  digest: u64 = 0,
  part: Duration = 0s,
  total: Duration = 0s,
}

fn Run.any_digits(edit self, least: Int, most: Int) -> Int {
  (F64(least) * (F64(most) / F64(least)).pow(@rng.float())).to_int_clamped(least, most)
}

// Operands are taken from one pool of noise, so that making them takes no time.
fn Run.any_range(edit self, pool: [u64], digits: Int) -> (Int, Int) {
  start = @rng.below(pool.size - words_for(digits) + 1)
  (start, start + words_for(digits))
}

fn Run.time(edit self, a: [u64], b: [u64], multiply: fn() -> List<u64>) {
  start = Clock.monotonic()
  product = multiply()
  @part += Clock.monotonic() - start
  @digest = @digest.rotate_left(1) ^ product[product.size / 2]
  if @is_checked { check(a, b, product) }
}

fn Run.report(edit self, name: LogLine) {
  Log.line("{name}: {@part.ms()} ms")
  @total += @part
  @part = 0s
}

// Neither operand is over twice as long as the other, and one product in four is a square.
fn Run.balanced(edit self, pool: [u64], count: Int, least: Int, most: Int) {
  for _ in 0..count {
    digits = @any_digits(least, most)
    other_digits = @any_digits(max(least, digits.ceil_div(2)), min(most, 2 * digits))
    first = @any_range(pool, digits)
    second = if @rng.below(4) == 0 { first } else { @any_range(pool, other_digits) }
    (a, b) = (pool[first.0..first.1], pool[second.0..second.1])
    @time(a, b, () => hugemul.multiply(a, b))
  }
}

fn Run.lopsided(edit self, pool: [u64]) {
  for _ in 0..10 {
    digits = @any_digits(10_000, 1_000_000)
    short = @any_range(pool, digits)
    long = @any_range(pool, 30_000_000)
    (a, b) = (pool[short.0..short.1], pool[long.0..long.1])
    @time(a, b, () => hugemul.multiply(a, b))
  }
}

fn Run.kept(edit self, pool: [u64]) {
  words = pool[..words_for(1_000_000)]
  start = Clock.monotonic()
  factor = Factor.new(words, Plan.for_keeping(words.size, words.size))
  @part += Clock.monotonic() - start
  for _ in 0..300 {
    digits = @any_digits(500_000, 2_000_000)
    (from, to) = @any_range(pool, digits)
    @time(words, pool[from..to], () => factor.multiply(pool[from..to]))
  }
}

fn main() {
  pool = noise(110_000_000, 1)
  var run = Run { rng: random.new(1), is_checked: Env.args().any(arg => arg == "--check") }
  run.balanced(pool, 10_000, 1000, 100_000)
  run.report("small")
  run.balanced(pool, 100, 1_000_000, 10_000_000)
  run.report("large")
  run.balanced(pool, 2, 50_000_000, 100_000_000)
  run.report("huge")
  run.lopsided(pool)
  run.report("lopsided")
  run.kept(pool)
  run.report("kept")
  Log.line("all: {run.total.ms()} ms")
  Console.print("digest {run.digest.hex(16)}")
}
