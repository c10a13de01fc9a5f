# hugemul
Multiplies huge unsigned integers exactly. It cuts each operand into pieces, transforms them modulo several primes of about 46 bits (usually four), and rebuilds the product by the Chinese remainder theorem and a carry pass. Two numbers of a million digits take under 1 ms on four cores.

A number is a slice of 64-bit words with the lowest first, like the `limbs` of a `big.Nat`. A product has as many words as its operands together, so it may have zeros on top.

Add the package with `stet add PATH/TO/THIS/FOLDER local/hugemul`, and then:

```stet
import local/hugemul { Factor, Plan, Scratch }

fn main() {
  a = List.filled(52_000, u64.max_value())  // About a million digits.
  b = List.filled(80_000, u64(7))
  product = hugemul.multiply(a, b)

  // To know a job's memory beforehand, make one plan and one scratch, for its largest product.
  plan = Plan.new(a.size, b.size)
  Console.print("this job needs {plan.scratch_bytes()} bytes of scratch")
  var scratch = Scratch.new(plan.scratch_bytes()), out = List.filled(a.size + b.size, u64(0))
  for size in [1, 1000, a.size] {
    plan.multiply_into(a[..size], b[..size], edit out[..2 * size], edit scratch)
  }

  plan.multiply_into(a, b, edit out, edit scratch)

  // To multiply by one number often, transform it once and keep it.
  factor = Factor.new(a, Plan.for_keeping(a.size, b.size))
  Console.print("all three agree: {out == product and factor.multiply(b) == product}")
}
```

| Call | What it does |
|-|-|
| `multiply(a, b)` | Plans, allocates and returns the product. It uses several threads if the product is long, and saves nearly a third of the work if the operands are equal. |
| `Plan.new(a_words, b_words)` | Picks the piece width, the primes and the transform's length, or the schoolbook method if an operand is short. A much longer operand is taken in slices. |
| `Plan.for_keeping(factor_words, other_words)` | The same, for a factor that will be kept. It's tuned for operands of `other_words`, and has room for longer ones. |
| `Plan.with_shape(factor_words, shape)` | Takes your own `Shape { piece_bits, primes, log_length }`, or fails with `:primes_too_small` or `:transform_too_short`. |
| `plan.scratch_bytes()`, `plan.shape()` | Say what the plan needs, and what it chose. |
| `plan.multiply_into(a, b, edit out, edit scratch)` | Multiplies on one thread, without allocating, by a method that suits the operands. The shorter operand may have up to `plan.factor_words`, and the longer any size. |
| `Factor.new(words, plan)` | Transforms a number and keeps it, in half of `plan.scratch_bytes()` besides its words. |
| `factor.multiply(b)`, `factor.multiply_into(b, edit out, edit scratch)` | Multiply it by a number of any size. They need the other half, which is `factor.scratch_bytes()`. Only the first uses threads. |

**For a job of many sizes, make one plan and one scratch,** for the product whose shorter operand is longest. Under a plan from `Plan.new` or `Plan.for_keeping`, `plan.multiply_into` runs what `Plan.new` would pick for the operands that it's given, if that announces no more scratch. Otherwise it runs the shape that the plan reports. It never uses more than the plan announced, even if it's handed more.

Don't size a scratch by the largest product and then make a plan for each, since **a smaller product's own plan may announce more.** 133 by 100,000 words announces 983,040 bytes, and 400 by 300,000 only 524,288.

Under `Plan.with_shape`, `plan.multiply_into` always runs your shape. So each product costs at least half of that transform, however short the operands are. Leave room beside the factor too, since each slice that fits there costs a whole transform.

A shape of your own has a transform of 2^log_length columns. A number of n words has ⌈64n / piece_bits⌉ pieces, and a slice is the most whole words whose pieces, with the factor's, come to at most one more than the columns. An empty factor counts as one piece. If not even one word fits, the shape fails with `:transform_too_short`. Otherwise let *terms* be the pieces of the factor or of a slice, whichever are fewer. The shape is accepted if 2 × piece_bits + ⌈log₂ terms⌉ is at most the bits below, and fails with `:primes_too_small` if not. A plan uses exactly the primes that `shape()` reports.

| Primes | 2 | 3 | 4 | 5 | 6 | 7 |
|-|-:|-:|-:|-:|-:|-:|
| Bits in a column | 92 | 137 | 183 | 228 | 272 | 315 |

A call panics if its output has the wrong size, its scratch is too small, or its factor is longer than its plan allows. No plan allows over 2^39 words (4 TiB), as no transform is longer than 2^39.

demo/main.stet shows all of this on a power of 3. Build it with `stet build demo/main.stet -o tmp/demo`, and run `tmp/demo`.

## Speed
These are from bench/main.stet, on four cores of a shared Xeon with AVX-512. They vary by up to three times with the host's load, and AVX2 takes nearly twice as long. A development build is many times slower. `STET_CORES` limits the threads.

| Digits | `multiply` | `factor.multiply` | `plan.multiply_into` | Announced scratch |
|-|-:|-:|-:|-:|
| 10,000 by 10,000 | 14 µs | 8 µs | 16 µs | 52 KiB |
| 1 million by 1 million | 0.72 ms | 0.52 ms | 1.8 ms | 5 MiB |
| 100 million by 100 million | 0.31 s | 0.23 s | 0.79 s | 512 MiB |
| 1 billion by 1 billion | 5.1 s | 3.7 s | 10 s | 5.5 GiB |
| 10,000 by 100 million | 42 ms | 60 ms | 0.11 s | 1 MiB |

`multiply` often needs less than is announced: half for a long square, and about two thirds for two operands of over 25 million digits.

bench/load.stet times a long computation's mix of 10,412 products, of 1,000 to 100 million digits. It took 1.5 s on a busy host, and should take about half of that on a quiet one. It peaks at 323 MB, of which 44 MB are operands.

## What's proved
**That a product by transforms is right is not proved as a whole.** The prover can't follow a float's exact rounding, so the proofs stop where the floats begin.

Plans:
- No plan exists, whether the planner's or yours, unless the product of its shape's primes exceeds the largest possible column sum. So no column of any operands is changed by taking it modulo that product.
- No plan exists unless its transform has a place for every column of the factor times a slice.
- Every product, on one thread or several, has those two guarantees for the operands and the shortened transform that it really uses. Cutting and recombining are given the plan's width of piece, recombining is given its count of primes, and a transform is given only whole blocks.
- `Plan.with_shape` accepts a shape exactly when its transform has room for the factor and one more word, and its longest column's terms times 2^(2 × piece bits) are at most 2 to the power of the table's bits. Those are the most whole bits within 0.7 of the primes' product, which is what recombining can take. If it lacks the room, the failure says so. Its plan announces scratch for the shape's primes and no others.
- `Plan.new` and `Plan.for_keeping` find a transform whenever the factor has at least 1,024 words, where `Plan.new`'s factor is the shorter operand. Their transforms always have room for a slice that's a tenth as long as the factor.
- Under a plan from `Plan.new` or `Plan.for_keeping`, `plan.multiply_into` runs just the method that `Plan.new` picks for the operands' own sizes, whenever that announces no more scratch. Otherwise, and always under `Plan.with_shape`, it runs the plan's. The first three guarantees hold of whichever it runs.
- If the plan that it runs allows either operand as the factor, `plan.multiply_into` slices the shorter one.

Products:
- Wherever a call uses the schoolbook method, its result is the true product, whatever was in the output before.
- If each slice's product is added rightly, the slices make the whole product. If each thread's part and its carry are right, joining them loses no carry.
- In cutting, the digits cover a piece exactly, and each has the right bits of the words that it's given. That it's given the right words, and how the digits become a residue, are only tested.
- In recombining, each step that carries in integers keeps the total, given digits within their bounds. The quick way's digits are always in range before they're packed. The floats that feed those steps, the order of the steps and the packing are only tested.

Scratch:
- Neither `multiply_into` allocates, or changes the size of its scratch. Everything that either one takes from a scratch of the announced size lies inside it. `plan.multiply_into` leaves the rest of a larger scratch untouched. A Scratch that's made from an announced size is exactly that size. The stack isn't counted.

Floats, on a model in whole numbers and not on the code itself:
- Under each prime, reducing and multiplying are exact and leave small results, for all operands within their stated bounds.
- A row that goes through the most levels without being reduced stays within those bounds, and so do the totals in both ways of recombining, if their inputs do.

## What's only tested
- **That a product by transforms is right,** including the transforms, their shortened forms and their roots. Whole products are compared word for word with a plain version, up to a few thousand words. With every bit set they're compared with a formula.
- **The built program,** with AVX-512 and AVX2 and on real threads. Every width of piece, under every count of primes that takes it, is compared word for word with the proved schoolbook method. The fullest columns that each count of primes takes are compared with a formula, up to 50 million digits (800 million in slow/longest.sh, which the gate doesn't run). Other long products, of up to 250 million digits, are checked by their remainders. Of longer transforms, only the roots, the scale and single blocks are tested.
- That the floats follow their model, and that each stage keeps within the next one's bounds. The tests use inputs that are built to be the worst, as well as noise.
- That the primes are primes, and that the planner finds a transform from 200 words.
- That choosing a method takes little time. test/one_plan.sh times 100,000! and other short products under one long plan.
- That `multiply` and kept factors use the transform that was planned, and that a kept factor never picks a method that's many times the work of the other.
- That a kept factor, or a scratch that was used before, gives the same products.
- That `multiply`, `Factor.new` and `factor.multiply` allocate their result and no more than was announced. That's counted to the byte on one thread, under generated shapes and for long products. On real threads the process's peak is measured, with 16 MiB allowed for the runtime.

A caller's sizes are checked at run time, and so are the indexes inside cutting, the transforms and recombining that aren't proved.

## How the code is laid out
hugemul.stet is the interface. In core/, `layout` decides what's exact and `planner` what's fast. `slices` runs a product on one thread, and `threaded` on several. Both take two steps:
1. For each prime, `residues` finds the product's columns. `cut` makes the pieces, `sixteenths` does a transform's first four levels and leaves out what the product doesn't need, and `transform` does the rest.
2. `columns` turns those into words, by `recombine`.

`quick_cut` and `quick_recombine` stand in for `cut` and `recombine` under four primes with pieces of 80 to 84 bits, which the planner picks up to about 200 million digits. Everything is built on the modular arithmetic in `rows`.

core/proofs/ has the lemmas and the floats' model, and `words` says what a list of words is worth. checks/ has the programs that test/shapes.sh, test/memory.sh and test/one_plan.sh build.
