// Times kept factors beside fresh products of the same operands, and fails if a product is wrong or
// keeping made it over twice as slow. It's for test/kept.sh.

import hugemul { Factor, Plan, Scratch }
import ../bench/numbers { check, noise_words }

data TooSlow { factor_words: Int, other_words: Int, kept: Duration, fresh: Duration }

type Way = kept | fresh

const least_rounds = 10

// Compares each way's best time. A busy machine may need many rounds to show it.
fn race(factor_words: Int, other_words: Int, multiply: fn(Way)) {
  var best = [forever; 2], rounds = 0
  deadline = Clock.monotonic() + 20s
  while rounds < least_rounds or best[0] > best[1] * 2 + 2us {
    if rounds >= least_rounds and Clock.monotonic() > deadline {
      fail TooSlow { factor_words, other_words, kept: best[0], fresh: best[1] }
    }

    for way in Way.all {
      start = Clock.monotonic()
      multiply(way)
      best[Int(way)] = min(best[Int(way)], Clock.monotonic() - start)
    }

    rounds += 1
  }

  Console.print("{factor_words} by {other_words} words: {best[0]} kept, {best[1]} fresh")
}

fn compare(factor: Factor, other_words: Size) {
  (a, b) = (factor.words[..], noise_words(other_words, 2))
  own = Plan.new(a.size, b.size)
  var product = List.filled(a.size + b.size, u64(0)), scratch = Scratch.new(factor.scratch_bytes())
  factor.multiply_into(b, edit product, edit scratch)
  check(a, b, product)
  check(a, b, factor.multiply(b))

  race(a.size, b.size, way => match way {
    :kept => factor.multiply_into(b, edit product, edit scratch)
    :fresh => own.multiply_into(a, b, edit product, edit scratch)
  })

  race(a.size, b.size, way => {
    product = if way is :kept { factor.multiply(b) } else { hugemul.multiply(a, b) }
  })
}

fn main() {
  for plan in [Plan.for_keeping(52_000, 5_200_000), Plan.new(2_000_000, 10_000_000)] {
    short = Factor.new(noise_words(5000, 1), plan)
    compare(short, 30_000)
    compare(short, 1000)

    long = Factor.new(noise_words(52_000, 1), plan)
    compare(long, 100)
    compare(long, 5_200_000)
  }
}
