# hugemul
Multiplies huge unsigned integers exactly. It cuts each operand into pieces, transforms them modulo several primes of about 46 bits (usually four), and rebuilds the product by the Chinese remainder theorem and a carry pass. Two numbers of a million digits take under 1 ms on four cores. It also [writes and reads decimal digits](#decimal-digits), with or without [lines](#digits-in-lines), in the time of a few products.

A number is a slice of 64-bit words with the lowest first, like the `limbs` of a `big.Nat`. A product has as many words as its operands together, so it may have zeros on top.

Add the package with `stet add PATH/TO/THIS/FOLDER local/hugemul`, and then:

```stet
import local/hugemul { Factor, Plan, Scratch }

fn main() {
  a = List.filled(52_000, u64.max_value())  // About a million digits.
  b = List.filled(80_000, u64(7))
  product = hugemul.multiply(a, b)

  // To know a job's memory beforehand, make one plan and one scratch, for its largest product.
  plan = Plan.new(a.size, b.size)
  Console.print("this job needs {plan.scratch_bytes()} bytes of scratch")
  var scratch = Scratch.new(plan.scratch_bytes()), out = List.filled(a.size + b.size, u64(0))
  for size in [1, 1000, a.size] {
    plan.multiply_into(a[..size], b[..size], edit out[..2 * size], edit scratch)
  }

  plan.multiply_into(a, b, edit out, edit scratch)

  // To multiply by one number often, transform it once and keep it.
  factor = Factor.new(a, Plan.for_keeping(a.size, b.size))
  Console.print("all three agree: {out == product and factor.multiply(b) == product}")
}
```

| Call | What it does |
|-|-|
| `multiply(a, b)` | Plans, allocates and returns the product. It uses several threads if the product is long, and saves nearly a third of the work if the operands are equal. |
| `Plan.new(a_words, b_words)` | Picks the piece width, the primes and the transform's length, or the schoolbook method if an operand is short. A much longer operand is taken in slices. |
| `Plan.for_keeping(factor_words, other_words)` | The same, for a factor that will be kept. It's tuned for operands of `other_words`, and has room for longer ones. |
| `Plan.with_shape(factor_words, shape)` | Takes your own `Shape { piece_bits, primes, log_length }`, or fails with `:primes_too_small` or `:transform_too_short`. |
| `plan.scratch_bytes()`, `plan.shape()` | Say what the plan needs, and what it chose. |
| `plan.slice_words()` | Says the most words that one slice takes under the shape that the plan reports. It's none if the plan has no shape. |
| `plan.multiply_into(a, b, edit out, edit scratch)` | Multiplies on one thread, without allocating, by a method that suits the operands. The shorter operand may have up to `plan.factor_words`, and the longer any size. |
| `Factor.new(words, plan)` | Transforms a number and keeps it, in half of `plan.scratch_bytes()` besides its words. |
| `factor.multiply(b)`, `factor.multiply_into(b, edit out, edit scratch)` | Multiply it by a number of any size. They need the other half, which is `factor.scratch_bytes()`. Only the first uses threads. |

**For a job of many sizes, make one plan and one scratch,** for the product whose shorter operand is longest. Under a plan from `Plan.new` or `Plan.for_keeping`, `plan.multiply_into` runs what `Plan.new` would pick for the operands that it's given, if that announces no more scratch. Otherwise it runs the shape that the plan reports. It never uses more than the plan announced, even if it's handed more.

**One plan serves kept factors of many sizes too.** Under a plan from `Plan.new` or `Plan.for_keeping`, a factor multiplies as if it hadn't been kept wherever that's faster, if the operands' own plan announces no more than `factor.scratch_bytes()`. On such operands it takes at most about twice as long as a fresh product, plus a microsecond or two. It still keeps all of its plan's transform, however short it is.

Don't size a scratch by the largest product and then make a plan for each, since **a smaller product's own plan may announce more.** 133 by 100,000 words announces 983,040 bytes, and 400 by 300,000 only 524,288.

Under `Plan.with_shape`, `plan.multiply_into` always runs your shape. So each product costs at least half of that transform, however short the operands are. A kept factor runs your shape or the schoolbook method.

**Leave room beside the factor too, or a product can take minutes,** since each slice that fits there costs a whole transform. The shape below is accepted for a factor of 81,920 words, but its slices are one word long. Multiplying by 100,000 words under it takes over a minute, where the planner takes 2 ms. The planner's slices are at least a tenth as long as the factor, so check yours against that:

```stet
import local/hugemul { Plan, Shape }

fn main() {
  for log_length in [16, 17] {
    plan = Plan.with_shape(81_920, Shape { piece_bits: 80, primes: 4, log_length })
    if plan.slice_words() is some(words) and 10 * words < plan.factor_words {
      Console.print("2^{log_length} columns will be slow, in slices of {words}")  // Only 2^16.
    }
  }
}
```

A shape of your own has a transform of 2^log_length columns. A number of n words has ⌈64n / piece_bits⌉ pieces, and a slice is the most whole words whose pieces, with the factor's, come to at most one more than the columns. An empty factor counts as one piece. If not even one word fits, the shape fails with `:transform_too_short`. Otherwise let *terms* be the pieces of the factor or of a slice, whichever are fewer. The shape is accepted if 2 × piece_bits + ⌈log₂ terms⌉ is at most the bits below, and fails with `:primes_too_small` if not. A plan uses exactly the primes that `shape()` reports.

| Primes | 2 | 3 | 4 | 5 | 6 | 7 |
|-|-:|-:|-:|-:|-:|-:|
| Bits in a column | 92 | 137 | 183 | 228 | 272 | 315 |

A call panics if its output has the wrong size, its scratch is too small, or its factor is longer than its plan allows. No plan allows over 2^39 words (4 TiB), as no transform is longer than 2^39.

## Decimal digits
```stet
import local/hugemul { Converter, Scratch }

fn main() {
  x = hugemul.from_decimal("00018446744073709551616")  // [0, 1]
  Console.print(hugemul.to_decimal(x))

  // To know a job's memory beforehand, make one converter and one scratch, for its longest number.
  (kept, needed) = (Converter.kept_bytes_for(52_000), Converter.scratch_bytes_for(52_000))
  Console.print("this job keeps {kept} bytes, and needs {needed} of scratch")
  converter = Converter.new(52_000)
  var scratch = Scratch.new(needed), digits = List.filled(hugemul.room_for_digits(x.size), u8(0))
  size = converter.to_decimal_into(x, edit digits, edit scratch)

  var words = List.filled(hugemul.room_for_words(size), u64(0))
  converter.from_decimal_into(digits[..size], edit words, edit scratch)
}
```

| Call | What it does |
|-|-|
| `to_decimal(words)` | Returns a Text of ASCII digits, highest first, with no zeros in front. Zero is `0`. |
| `from_decimal(text)` | Takes any bytes, and returns a number with no zero words on top. It allows zeros in front. It fails with `:empty`, or with `:not_digit(at)` for the first byte that isn't a digit, counted from 0. |
| `room_for_digits(words)`, `room_for_words(digits)` | Say how large an output has to be for an input of that size. Each is enough, and at most one more than can be needed. |
| `Converter.kept_bytes_for(n)`, `Converter.scratch_bytes_for(n)` | Say what a converter for n words will keep, and the scratch that its calls need. Neither is less for a larger n. From three words up, their total is at most 25 times the bytes of n words, and for a long number it's 8 to 16 times. |
| `Converter.new(n)` | Makes a converter that writes up to n words, and reads up to `room_for_digits(n)` digits. Zeros on top or in front count. It allocates that total, and frees the scratch's part. Threads can share it, each with its own scratch. |
| `converter.to_decimal_into(words, edit digits, edit scratch)` | Puts the digits at the start of the output, returns how many there are, and leaves the rest as it was. |
| `converter.from_decimal_into(text, edit words, edit scratch)` | Takes any bytes, and fills the whole output, with zeros on top. If it refuses the text, the output is as it was. |

`to_decimal` and `from_decimal` use several threads on long numbers. Besides the answer, they allocate no more than the total for the smallest converter that takes their input. A converter's calls keep to your thread, don't allocate, and do no more work under a long converter than under a short one. They can share a scratch with products.

**No text makes a converter's reading panic,** so you can give it other people's files. It decides in this order:
1. It refuses an empty text, or one with a bad byte, just as the simple way does, whatever the sizes of the text and the output. Those failures are a `BadText`.
2. It fails with `:too_long` if the text has more digits than it reads, or the output is smaller than `room_for_words` of that many. That's a `TooLong`, which the simple way never fails with.
3. Otherwise it reads the text.

Your own mistakes do panic, whatever the text: a scratch that's smaller than `converter.scratch_bytes()`, and in writing, a number that's too long or an output that's smaller than its room. Either way takes up to 2^39 words, or the room for their digits.

## Digits in lines
```stet
import local/hugemul { Converter, Scratch }

fn main() {
  x = hugemul.from_decimal_lines("1844674407\r\n3709551616\r\n", "\r\n")  // [0, 1]
  Console.print(hugemul.to_decimal_lines(x, 8, "\n"))  // "18446744\n07370955\n1616\n"

  converter = Converter.new(52_000)
  var scratch = Scratch.new(converter.scratch_bytes())
  var text = List.filled(hugemul.room_for_lines(x.size, 8, "\n"), u8(0))
  size = converter.to_decimal_lines_into(x, 8, "\n", edit text, edit scratch)

  var words = List.filled(hugemul.room_for_words(size), u64(0))
  converter.from_decimal_lines_into(text[..size], "\n", edit words, edit scratch)
}
```

| Call | What it does |
|-|-|
| `to_decimal_lines(words, width, ending)` | Returns the digits of `to_decimal` in lines of `width`, counted from the first digit. Only the last line may be shorter, and the ending follows every line. |
| `from_decimal_lines(text, ending)` | Reads lines of any lengths, and skips each byte of the ending wherever it stands. It fails with `:empty` if nothing is left, or with `:not_digit(at)` for the first other byte that isn't a digit. `at` counts the skipped bytes too. |
| `room_for_lines(words, width, ending)` | Says how large an output has to be for that many words. It's enough, and at most one digit and one ending more than can be needed. |
| `converter.to_decimal_lines_into(words, width, ending, edit text, edit scratch)` | Puts the lines at the start of the output, returns how many bytes they take, and leaves the rest as it was. |
| `converter.from_decimal_lines_into(text, ending, edit words, edit scratch)` | Fills the whole output, with zeros on top. If it refuses the text, the output is as it was. |
| `is_line_ending(ending)` | Says whether an ending is allowed. |

A width is 1 or more. An ending is ASCII, isn't empty, and **has no digits,** since reading would drop them from the number too. A call panics if it's given any other width or ending.

These use the same threads and memory as the calls without lines. A converter refuses a text in the same order, and panics on the same mistakes. In reading, only a text's digits count against a converter's limit and the room for its words. So `room_for_words` of its count of digits is enough, and of its size in bytes is too.

demo/main.stet shows all of this on a power of 3. Build it with `stet build demo/main.stet -o tmp/demo`, and run `tmp/demo`.

## Speed
These are from bench/main.stet, on four cores of a shared Xeon with AVX-512. They vary by up to three times with the host's load, and AVX2 takes nearly twice as long. A development build is many times slower. `STET_CORES` limits the threads.

| Digits | `multiply` | `factor.multiply` | `plan.multiply_into` | Announced scratch |
|-|-:|-:|-:|-:|
| 10,000 by 10,000 | 14 µs | 8 µs | 16 µs | 52 KiB |
| 1 million by 1 million | 0.72 ms | 0.52 ms | 1.8 ms | 5 MiB |
| 100 million by 100 million | 0.31 s | 0.23 s | 0.79 s | 512 MiB |
| 1 billion by 1 billion | 5.1 s | 3.7 s | 10 s | 5.5 GiB |
| 10,000 by 100 million | 42 ms | 60 ms | 0.11 s | 1 MiB |

`multiply` often needs less than is announced: half for a long square, and about two thirds for two operands of over 25 million digits.

bench/load.stet times a long computation's mix of 10,412 products, of 1,000 to 100 million digits. It took 1.5 s on a busy host, and should take about half of that on a quiet one. It peaks at 323 MB, of which 44 MB are operands.

Conversions are timed by bench/decimal.stet. These are from four cores of a shared EPYC with AVX-512, where a product takes about two thirds as long as above. In brackets is how many products of two different numbers of that size would take as long: threaded ones for the simple way, and ones on one thread for a converter. The simple way's counts vary by up to half with the host's load.

| Digits | `to_decimal` | `from_decimal` | `to_decimal_into` | `from_decimal_into` | Kept and scratch |
|-|-:|-:|-:|-:|-:|
| 10,000 | 43 µs (6) | 35 µs (5) | 38 µs (4) | 30 µs (3) | 36 KiB |
| 1 million | 5.1 ms (11) | 4.1 ms (9) | 7.8 ms (6) | 7.0 ms (5) | 4.5 MiB |
| 10 million | 59 ms (9) | 47 ms (7) | 0.11 s (6) | 98 ms (5) | 37 MiB |
| 100 million | 0.74 s (4) | 0.55 s (3) | 1.5 s (5) | 1.4 s (4) | 565 MiB |
| 1 billion | 11 s (4) | 9.9 s (3) | 27 s (4) | 24 s (4) | 4.5 GiB |

Making a converter takes about as long as one threaded product. One for 520,000 words writes and reads back 100,000 numbers of one word in 28 ms.

bench/lines.stet times lines of 100 beside the same calls without lines. From 10,000 to 100 million digits, writing takes about as long, and reading up to a fifth longer.

## What's proved
**That a product by transforms is right is not proved as a whole, and nor is a conversion.** The prover can't follow a float's exact rounding, so the proofs stop where the floats begin.

The rules below are about calls that return. That a call with the right sizes never panics is only tested. So is that no text makes a converter's reading panic.

A *column* is the sum of the products of pieces that have the same place value. A *limb* is a conversion's piece, of 15 digits or 48 bits.

Plans:
- No plan exists, whether the planner's or yours, unless the product of its shape's primes exceeds the largest possible column sum. So no column of any operands is changed by taking it modulo that product.
- No plan exists unless its transform has a place for every column of the factor times a slice.
- Every product, on one thread or several, has those two guarantees for the operands and the shortened transform that it really uses. Cutting and recombining are given the plan's width of piece, recombining is given its count of primes, and a transform is given only whole blocks.
- `Plan.with_shape` accepts and refuses shapes exactly by the rule that's given with the table of bits above, and names the right reason. The table has the most whole bits that fit in 0.7 of the primes' product, as recombining is designed to take that much. The plan announces scratch for the shape's primes and no others, and its `slice_words()` is that rule's slice.
- `Plan.new` and `Plan.for_keeping` find a transform whenever the factor has at least 1,024 words, where `Plan.new`'s factor is the shorter operand. Their transforms always have room for a slice that's a tenth as long as the factor. That's about the plan: a kept factor may still use the schoolbook method or a fresh product, and no time is proved.
- Under a plan from `Plan.new` or `Plan.for_keeping`, `plan.multiply_into` runs the method that `Plan.new` would pick for the operands that it's given, if that announces no more scratch. Otherwise, and always under `Plan.with_shape`, it runs the plan's own. Either way, the primes and the transform are large enough.
- A kept factor only chooses a fresh product if the operands' own plan announces no more scratch than it does, and never under `Plan.with_shape`.
- If both operands are short enough to be the factor, `plan.multiply_into` slices the shorter one.

Products:
- Wherever a call uses the schoolbook method, its result is the true product, whatever was in the output before.
- If each slice's product is added rightly, the slices make the whole product. If each thread's part and its carry are right, joining them loses no carry.
- Cutting splits each piece into a few runs of bits. They cover the piece exactly, and each has the right bits of the words that it's taken from. That those are the right words, and how the runs become a residue, are only tested.
- In recombining, each step that carries in integers keeps the total, if its inputs are within their bounds. Under the planner's usual shapes, no piece is too large when it's packed into words. The floats that feed those steps, what one step hands to the next, and the packing are only tested.

Scratch:
- Neither `multiply_into` allocates, or changes the size of its scratch. Everything that either one takes from a scratch of the announced size lies inside it. `plan.multiply_into` leaves the rest of a larger scratch untouched. A Scratch that's made from an announced size is exactly that size. The stack isn't counted.
- The memory of the calls that allocate, such as `multiply` and `to_decimal`, is only tested.

Conversions:
- Without lines, both ways of reading refuse a text as bad exactly when it's empty or has a byte that isn't a digit, and say which, with the first such byte's position.
- With or without lines, a converter refuses a text as too long exactly when it isn't bad, and has more digits than the converter reads or the output has room for. After any refusal, the output is as it was.
- Without lines, a converter writes at least one digit and nothing but digits. It leaves the output as it was past the count that it returns. That they're the right digits is only tested.
- A converter's reading and writing, with or without lines, don't allocate or change the size of the scratch. They need no more of it than was announced, and leave the rest untouched.
- A converter keeps just the bytes that were announced. Neither those nor its scratch are less for a larger size, and from three words up their total is at most 25 times the bytes of the words.
- Each of a conversion's transforms has a place for every column, and its three primes hold the largest column of either sign, if the limbs are within their bounds.

Lines:
- Both ways write only lines of digits, each followed by the ending. Every line but the last has exactly the width, and the last has from one digit to the width. A converter leaves the output after them as it was.
- Breaking digits into lines keeps all of them, in order, adds none, and gives a text that reading doesn't refuse. That they're the number's digits is only tested.
- Both ways of reading refuse a text as empty exactly when it has only bytes of the ending. Otherwise they refuse it as bad exactly when it has a byte that's neither a digit nor the ending's, and give the first one's position in the whole text.
- Reading drops only zeros and the ending's bytes from the front. It takes the other digits in runs. Finding where a run starts and copying it out each get exactly its digits, however the lines are broken. That the runs make the right number is only tested.

Floats, on a model in whole numbers and not on the code itself:
- Under each prime, reducing and multiplying are exact and leave small results, for all operands within their stated bounds.
- A row that goes through the most levels without being reduced stays within those bounds, and so do the totals in both ways of recombining, if their inputs do.
- In a conversion, dividing by a limb's base is exact, a column becomes three limbs that are worth the same, and each step leaves limbs within their bounds, if its inputs are within theirs.

## What's only tested
- **That a product by transforms is right,** including the transforms, their shortened forms and their roots. Whole products are compared word for word with a plain version, up to a few thousand words. With every bit set they're compared with a formula.
- **The built program,** with AVX-512 and AVX2 and on real threads. Every width of piece, under every count of primes that takes it, is compared word for word with the proved schoolbook method. The fullest columns that each count of primes takes are compared with a formula, up to 50 million digits (800 million in slow/longest.sh, which the gate doesn't run). Other long products, of up to 250 million digits, are checked by their remainders. Of longer transforms, only the roots, the scale and single blocks are tested.
- That the floats follow their model, and that each stage keeps within the next one's bounds. The tests use inputs that are built to be the worst, as well as noise.
- That the primes are primes, and that the planner finds a transform from 200 words.
- That choosing a method takes little time. test/one_plan.sh times 100,000! and other short products under one long plan.
- That `multiply` and kept factors use the transform that was chosen, and that under a shape of your own, a kept factor never picks a method that's many times the work of the other.
- That a kept factor takes at most about twice as long as a fresh product that fits in its scratch. Its work is counted for drawn plans and sizes of up to 2^30 words, and test/kept.sh times a few, on one thread and on several.
- That a kept factor, or a scratch that was used before, gives the same products.
- That `multiply`, `Factor.new` and `factor.multiply` allocate their result and no more than was announced. That's counted to the byte on one thread, under generated shapes and for long products. On real threads the process's peak is measured, with 16 MiB allowed for the runtime.
- **That a conversion is right,** and that a converter agrees with the simple way, whatever was in its scratch or its output. Numbers of up to 1,300 words are compared digit for digit with a plain version, and each power of ten is tried up to 2,899 zeros. The built program checks longer ones by their remainders and reads them back, at both vector widths: at each change of method up to 3 million digits, and at 41 million. slow/decimal.sh, which the gate doesn't run, goes up to a billion at one width.
- That a number in lines is right, and that the two ways agree. Written lines are compared with a plain version. Reading is tried on lines and runs of the ending of many lengths. The built program writes and reads back widths from 1 to 100,000, and 41 million digits in lines of 100. The room for lines is tried up to 12 words and at 52,000.
- That no text makes a converter's reading panic. Texts and outputs are drawn at and around each limit, for converters of up to 100 words, with zeros in front, skipped bytes and bad ones.
- That each room without lines is enough and at most one too many, at every size up to 300 and at some of the hardest sizes above that.
- That `Converter.new` and the simple way allocate no more than was announced, with or without lines. It's counted and measured as for products.
- The speed of conversions. test/decimal.sh times short numbers under a long converter, and slow/decimal.sh fails if a long one takes over 30 products' time to write, or 15 to read. slow/lines.sh, which the gate doesn't run either, fails if lines of 100 take over half as long again.
- That the examples on this page run, and build without a warning in a project of their own. That's test/readme.sh.

A caller's sizes are checked at run time, and so are the indexes inside cutting, the transforms and recombining that aren't proved. So is that a conversion's answer fits in its room.

## How the code is laid out
hugemul.stet is the interface, with converting.stet for decimal digits. In core/, `layout` decides what's exact and `planner` what's fast. `slices` runs a product on one thread, and `threaded` on several. Both take two steps:
1. For each prime, `residues` finds the product's columns. `cut` makes the pieces, `sixteenths` does a transform's first four levels and leaves out what the product doesn't need, and `transform` does the rest.
2. `columns` turns those into words, by `recombine`.

`quick_cut` and `quick_recombine` stand in for `cut` and `recombine` under four primes with pieces of 80 to 84 bits, which the planner picks up to about 200 million digits. Everything is built on the modular arithmetic in `rows`.

A conversion never divides long numbers. It works in the radix of its output, in `limbs` of 15 digits or 48 bits, which are floats so that a scratch can hold them. `levels` makes short runs of them from the input, and has `joining` put those together in pairs by the same transforms as a product's. `decimal` checks a text, and moves digits and words in and out. `lines` breaks written digits up in place, and finds each run's digits in a text that has lines.

core/proofs/ has the lemmas and the floats' model, and `words` says what a list of words is worth. checks/ has the programs that test/shapes.sh, test/memory.sh, test/one_plan.sh, test/kept.sh and test/decimal.sh build.
