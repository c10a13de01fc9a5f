# hugemul
Multiplies huge unsigned integers exactly. It cuts each operand into pieces, transforms them modulo two to seven 49-bit primes, and rebuilds the product by the Chinese remainder theorem and a carry pass. Two numbers of a million digits take about 4 ms.

A number is a slice of 64-bit words with the lowest first, like the `limbs` of a `big.Nat`. A product has as many words as its operands together, so it may have zeros on top.

Add the package with `stet add PATH/TO/THIS/FOLDER local/hugemul`, and then:

```stet
import local/hugemul { Factor, Plan, Scratch }

fn main() {
  a = List.filled(52_000, u64.max_value())  // About a million digits.
  b = List.filled(80_000, u64(7))
  product = hugemul.multiply(a, b)

  // To know the memory beforehand, make a plan. Its scratch can be used again and again.
  plan = Plan.new(a.size, b.size)
  Console.print("this needs {plan.scratch_bytes()} bytes of scratch")
  var scratch = Scratch.new(plan.scratch_bytes()), out = List.filled(a.size + b.size, u64(0))
  plan.multiply_into(a, b, edit out, edit scratch)

  // To multiply by one number often, transform it once and keep it.
  factor = Factor.new(a, Plan.for_keeping(a.size, b.size))
  Console.print("all three agree: {out == product and factor.multiply(b) == product}")
}
```

| Call | What it does |
|-|-|
| `multiply(a, b)` | Plans, allocates and returns the product. |
| `Plan.new(a_words, b_words)` | Picks the piece width, the primes and the transform's length, or the schoolbook method if an operand is short. A much longer operand is taken in slices. |
| `Plan.for_keeping(factor_words, other_words)` | The same, for a factor that will be kept. |
| `Plan.with_shape(factor_words, shape)` | Takes your own `Shape { piece_bits, primes, log_length }`, or fails with `:primes_too_small` or `:transform_too_short`. |
| `plan.scratch_bytes()`, `plan.shape()` | Say what the plan needs, and what it chose. |
| `plan.multiply_into(a, b, edit out, edit scratch)` | Multiplies without allocating. The shorter operand may have up to `plan.factor_words`, and the longer any size. |
| `Factor.new(words, plan)` | Transforms a number and keeps it, in half of `plan.scratch_bytes()` besides its words. |
| `factor.multiply(b)`, `factor.multiply_into(b, edit out, edit scratch)` | Multiply it by a number of any size. They need the other half, which is `factor.scratch_bytes()`. |

A call panics if its output has the wrong size, its scratch is too small, or its factor is longer than its plan allows. No plan allows over 2^39 words (4 TiB), as the primes have no longer transform.

demo/main.stet shows all of this on a power of 3. Build it with `stet build demo/main.stet -o tmp/demo`, and run `tmp/demo`.

## Speed
These are from bench/main.stet, on one core of a shared Xeon with AVX-512. They vary by up to half from run to run, and AVX2 takes nearly twice as long. A development build is many times slower.

| Digits | Time | With a kept factor | Scratch | GMP's `mpn_mul` |
|-|-:|-:|-:|-:|
| 10,000 by 10,000 | 27 µs | 18 µs | 48 KiB | 39 µs |
| 1 million by 1 million | 3.7 ms | 2.6 ms | 5 MiB | 14 ms |
| 100 million by 100 million | 0.96 s | 0.54 s | 448 MiB | 3.3 s |
| 1 billion by 1 billion | 12 s | 6.9 s | 5 GiB | |
| 10,000 by 100 million | 0.16 s | 0.15 s | 384 KiB | |

## What's proved
- No plan exists, whether the planner's or yours, unless the product of its primes exceeds the largest possible column sum. So no column of any operands is changed by taking it modulo that product.
- No plan exists unless its transform has a place for every column of the factor times a slice.
- Neither `multiply_into` allocates, or changes the size of its scratch. A Scratch that's made from an announced size is exactly that size. The stack isn't counted.

## What's only tested
- **That the product is right.** The transforms, their arithmetic in floats, the cutting and the recombining aren't proved. The bounds that keep the floats exact are argued in comments, and tested near their limits. Whole products are compared word for word with a plain schoolbook version, up to a few thousand words. With every bit set they're compared with a formula, at a million digits and on plans that have no bit to spare. Other long products, of up to ten million digits, are checked by their remainders.
- That the primes are primes, that good shapes are accepted, and that the planner finds one.
- That a kept factor, or a scratch that was used before, gives the same products.
- That `multiply` and `factor.multiply` allocate their result and the announced scratch, to the byte, and nothing else.

Sizes and indexes that aren't proved are checked at run time.

## How the code is laid out
hugemul.stet is the interface. In core/, `layout` decides what's exact and `planner` what's fast. `slices` runs a product through `cut`, `transform` and `recombine`, which are built on the modular arithmetic in `rows`.
