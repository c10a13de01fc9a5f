// Times products of up to a given number of decimal digits, ten million by default. They're too
// long for the schoolbook method, so each is checked against its operands modulo two primes.

import hugemul { Factor, Plan, Scratch }
import ./numbers { check, noise }
import ./timing { best_time, most_digits }

fn measure(a_digits: Int, b_digits: Int) {
  var a = noise(a_digits, 1), b = noise(b_digits, 2)
  plan = Plan.new(a.size, b.size)
  kept_plan = Plan.for_keeping(a.size, b.size)
  var product = List.filled(a.size + b.size, u64(0))
  var scratch = Scratch.new(max(plan.scratch_bytes(), kept_plan.scratch_bytes() / 2))

  single = best_time(product.size, () => plan.multiply_into(a, b, edit product, edit scratch))
  check(a, b, product)

  threaded = best_time(product.size, () => { product = hugemul.multiply(a, b) })
  check(a, b, product)

  product.fill(0)
  factor = Factor.new(a, kept_plan)
  factor.multiply_into(b, edit product, edit scratch)
  check(a, b, product)

  kept = best_time(product.size, () => { product = factor.multiply(b) })
  check(a, b, product)

  a.fill(u64.max_value())
  b.fill(u64.max_value())
  plan.multiply_into(a, b, edit product, edit scratch)
  check(a, b, product)
  check(a, b, hugemul.multiply(a, b))
  check(a, b[1..], hugemul.multiply(a, b[1..]))

  sizes = "{a_digits.with_commas()} by {b_digits.with_commas()} digits"
  times = "{threaded.to_fixed(3)} ms, {kept.to_fixed(3)} ms if kept"
  alone = "{single.to_fixed(3)} ms on one thread"
  Console.print("{sizes}: {times}, {alone}, {plan.scratch_bytes() / 1024} KiB of scratch")
}

fn main() -> u8 {
  most = most_digits("bench") else return 2
  for exponent in 4..=most.ilog10() { measure(10.pow(exponent), 10.pow(exponent)) }
  measure(10_000, most)
  0
}
