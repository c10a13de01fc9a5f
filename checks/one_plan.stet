// Runs jobs of many sizes under one plan and one scratch, and fails if a product is wrong or a job
// takes over a second. It's for test/one_plan.sh. Each job should take a few milliseconds, or tens.

import hugemul { Plan, Scratch }
import ../bench/numbers { check, noise_words }

data TooSlow { a_words: Int, b_words: Int }
data WrongFactorial { words: Int }

type Job { plan: Plan, scratch: Scratch, deadline: MonotonicTime }

fn Job.new(plan: Plan) -> Job {
  scratch = Scratch.new(plan.scratch_bytes())
  Job { plan, scratch, deadline: Clock.monotonic() + 1s }
}

fn Job.multiply(edit self, a: [u64], b: [u64]) -> List<u64> {
  var product = List.filled(a.size + b.size, u64(0))
  @plan.multiply_into(a, b, edit product, edit @scratch)
  if Clock.monotonic() > @deadline { fail TooSlow { a_words: a.size, b_words: b.size } }
  check(a, b, product)
  product
}

// Returns the product of the numbers from `low` to `high`, with no zero on top.
fn Job.range_product(edit self, low: u64, high: u64) -> List<u64> {
  require low <= high
  decreases high - low

  if low == high { return [low] }
  middle = (low + high) / 2
  (a, b) = (@range_product(low, middle), @range_product(middle + 1, high))
  var product = @multiply(a, b)
  while product.last() == 0 { _ = product.pop() }
  product
}

fn factorial() {
  var job = Job.new(Plan.new(15_000, 15_000))
  found = job.range_product(1, 100_000)
  if found.size != 23_699 or found.last() != 4_845_251_104 {
    fail WrongFactorial { words: found.size }
  }
}

fn short_products(plan: Plan, count: Int, words: Size) {
  (a, b) = (noise_words(words, 1), noise_words(words, 2))
  var job = Job.new(plan)
  for _ in 0..count { _ = job.multiply(a, b) }
}

fn main() {
  factorial()
  for plan in [Plan.new(1_000_000, 1_000_000), Plan.for_keeping(1_000_000, 1_000_000)] {
    short_products(plan, 100_000, 1)
    short_products(plan, 1000, 1000)
  }
}
