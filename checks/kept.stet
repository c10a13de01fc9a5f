// Times kept factors beside fresh products of the same operands, and fails if a product is wrong or
// keeping made it over twice as slow. It's for test/kept.sh.

import hugemul { Factor, Plan, Scratch }
import ../bench/numbers { check, noise_words }
import ../bench/timing { Race, Side }

data TooSlow { factor_words: Int, other_words: Int, kept: Duration, fresh: Duration }

// The kept factor is on trial. A busy machine may need many turns to show its best time.
fn race_with_fresh(factor_words: Int, other_words: Int, multiply: fn(Side)) {
  deadline = Clock.monotonic() + 20s
  var race = Race {}
  race.run(turns: 10, runs: 1, work: multiply)
  while race.is_lost(times: 2.0, slack: 2us) {
    if Clock.monotonic() > deadline {
      fail TooSlow { factor_words, other_words, kept: race.trial, fresh: race.baseline }
    }

    race.run(turns: 1, runs: 1, work: multiply)
  }

  times = "{race.trial} kept, {race.baseline} fresh"
  Console.print("{factor_words} by {other_words} words: {times}")
}

fn compare(factor: Factor, other_words: Size) {
  (a, b) = (factor.words[..], noise_words(other_words, 2))
  own = Plan.new(a.size, b.size)
  var product = List.filled(a.size + b.size, u64(0)), scratch = Scratch.new(factor.scratch_bytes())
  factor.multiply_into(b, edit product, edit scratch)
  check(a, b, product)
  check(a, b, factor.multiply(b))

  race_with_fresh(a.size, b.size, side => match side {
    :trial => factor.multiply_into(b, edit product, edit scratch)
    :baseline => own.multiply_into(a, b, edit product, edit scratch)
  })

  race_with_fresh(a.size, b.size, side => {
    product = if side is :trial { factor.multiply(b) } else { hugemul.multiply(a, b) }
  })
}

fn main() {
  for plan in [Plan.for_keeping(52_000, 5_200_000), Plan.new(2_000_000, 10_000_000)] {
    short = Factor.new(noise_words(5000, 1), plan)
    compare(short, 30_000)
    compare(short, 1000)

    long = Factor.new(noise_words(52_000, 1), plan)
    compare(long, 100)
    compare(long, 5_200_000)
  }
}
