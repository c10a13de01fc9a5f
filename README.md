# hugemul
hugemul is a Stet package that multiplies huge unsigned integers exactly, and reads and writes their decimal digits. It's for numbers of thousands to billions of digits, where multiplying as on paper (the *schoolbook* method) is too slow. Two numbers of a million digits take under 1 ms on four cores. A program that has to limit its memory can ask beforehand how much a job will need.

Much of it is proved, but that a long product or a conversion is right is only tested. [The details are below.](#whats-proved-and-whats-only-tested)

## Multiplying two numbers
Make a project, and add the package to it:

```sh
stet new product tool empty
cd product
stet add PATH/TO/THIS/FOLDER local/hugemul
```

Put this in src/main.stet:

```stet
import local/hugemul

fn main() {
  a = hugemul.from_decimal("123456789012345678901234567890")
  b = hugemul.from_decimal("987654321098765432109876543210")
  product = hugemul.multiply(a, b)
  Console.print(hugemul.to_decimal(product))
}
```

Then `stet run` prints:

```text
121932631137021795226185032733622923332237463801111263526900
```

For long numbers use `stet build`, since a development build is many times slower.

A number is a slice of 64-bit words with the lowest first, like the `limbs` of a `big.Nat`. Signs are left to you.

| Call | What it does |
|-|-|
| `from_decimal(text)` | Takes any bytes, and returns a number with no zero words on top. It allows zeros in front. It fails with `:empty`, or with `:not_digit(at)` for the first byte that isn't a digit, counted from 0. |
| `multiply(a, b)` | Returns the product, which has as many words as `a` and `b` together, and so may have zeros on top. It saves nearly a third of the work if they're equal. |
| `to_decimal(words)` | Returns a Text of ASCII digits, with no zeros in front. Zero is `0`. |

These three calls are the *simple way*, and most programs need no more. They allocate their own memory, and use several threads on long numbers. `STET_CORES` limits the threads.

A product's shorter operand may have up to 2^39 words (4 TiB), and so may a number that's written. A text may have as many digits as such a number. Anything longer panics.

demo/main.stet shows the rest of this page on a power of 3. Build it with `stet build demo/main.stet -o tmp/demo`, and run `tmp/demo`.

## Knowing a product's memory beforehand
A *plan* says how to multiply, and announces how much working memory, or *scratch*, that needs. Its *factor* is the operand whose size it limits. The other operand may have any size.

```stet
import local/hugemul { Factor, Plan, Scratch }

fn main() {
  a = List.filled(52_000, u64.max_value())  // About a million digits.
  b = List.filled(80_000, u64(7))

  plan = Plan.new(a.size, b.size)
  Console.print("this job needs {plan.scratch_bytes()} bytes of scratch")
  var scratch = Scratch.new(plan.scratch_bytes()), out = List.filled(a.size + b.size, u64(0))

  // The same plan and scratch serve smaller products too.
  plan.multiply_into(a[..1000], b[..1000], edit out[..2000], edit scratch)
  plan.multiply_into(a, b, edit out, edit scratch)

  // To multiply by one number often, keep it as a Factor.
  factor = Factor.new(a, Plan.for_keeping(a.size, b.size))
  Console.print("the kept factor agrees: {factor.multiply(b) == out}")
}
```

| Call | What it does |
|-|-|
| `Plan.new(a_words, b_words)` | Plans for operands of these sizes. The shorter is the factor. `multiply` allocates no more than this plan announces, besides its result. |
| `Plan.for_keeping(factor_words, other_words)` | Plans for a factor that will be kept. It's tuned for operands of `other_words`, and has room for longer ones. |
| `plan.scratch_bytes()` | Says how much scratch the plan needs. |
| `plan.multiply_into(a, b, edit out, edit scratch)` | Multiplies on your thread, without allocating. The shorter operand may have up to `plan.factor_words`. |
| `Factor.new(words, plan)` | Does the factor's share of the work once, and keeps that in half of `plan.scratch_bytes()`, besides its words. Threads can share it, each with its own scratch. |
| `factor.multiply(b)`, `factor.multiply_into(b, edit out, edit scratch)` | Multiply it by a number of any size. They need the other half, which is `factor.scratch_bytes()`. Only the first allocates or uses threads. |

**A call panics** if its output has the wrong size, its scratch is too small, or its factor is longer than its plan allows. Zeros on top count toward a size.

**For a job of many sizes, make one plan and one scratch,** for the product whose shorter operand is longest. `plan.multiply_into` then does what the operands' own plan would, if that announces no more scratch, and otherwise keeps to its plan. It never uses more than its plan announced, even if it's handed more.

Don't size a scratch by the largest product and then make a plan for each, since **a smaller product's own plan may announce more.** The plan for 133 by 100,000 words announces 983,040 bytes, and the one for 400 by 300,000 only 524,288.

**One plan serves kept factors of many sizes too.** A factor multiplies as if it hadn't been kept wherever that's faster, if the operands' own plan announces no more than `factor.scratch_bytes()`. On such operands it takes at most about twice as long as a fresh product, plus a microsecond or two. It still keeps all the memory that its plan calls for, however short it is.

## Choosing a shape of your own
Few programs need this. A long product is found by cutting each operand into *pieces*. A *column* is the sum of the products of pieces that have the same place value. A *transform* finds all the columns modulo a prime of about 46 bits, and the results under several primes, usually four, are recombined into the product. If the other operand doesn't fit in the transform beside the factor, it's taken a *slice* at a time.

A *shape* gives the bits in a piece, the count of primes and the transform's length, which is 2^`log_length` columns and at most 2^39.

| Call | What it does |
|-|-|
| `Plan.with_shape(factor_words, shape)` | Makes a plan from your `Shape { piece_bits, primes, log_length }`, or fails if that could give a wrong product. |
| `plan.shape()` | Returns any plan's shape, or none if it uses the schoolbook method. A plan uses exactly the primes that this reports. |
| `plan.slice_words()` | Returns the most words that one slice takes under that shape, or none if there's no shape. |

Such a plan never gives way to the operands' own. `plan.multiply_into` always runs your shape, so **each product costs at least half of that transform,** however short the operands are. A kept factor runs your shape or the schoolbook method.

**Leave room beside the factor, or a product can take minutes,** since each slice costs a whole transform. The first shape below is accepted for a factor of 81,920 words, but its slices are one word long. Multiplying by 100,000 words under it takes over a minute, where `multiply` takes 2 ms. The slices of the package's own plans are at least a tenth as long as the factor, so check yours against that:

```stet
import local/hugemul { Plan, Shape }

fn main() {
  for log_length in [16, 17] {
    plan = Plan.with_shape(81_920, Shape { piece_bits: 80, primes: 4, log_length })
    if plan.slice_words() is some(words) and 10 * words < plan.factor_words {
      Console.print("2^{log_length} columns will be slow, in slices of {words}")  // Only 2^16.
    }
  }
}
```

A shape is judged in two steps. A number of n words has ⌈64n / piece_bits⌉ pieces.
1. A slice is the most whole words whose pieces, with the factor's, come to at most one more than the columns. An empty factor counts as one piece. If not even one word fits, the shape fails with `:transform_too_short`.
2. Let *terms* be the pieces of the factor or of a slice, whichever are fewer. If 2 × piece_bits + ⌈log₂ terms⌉ is more than the bits below, the shape fails with `:primes_too_small`.

| Primes | 2 | 3 | 4 | 5 | 6 | 7 |
|-|-:|-:|-:|-:|-:|-:|
| Bits in a column | 92 | 137 | 183 | 228 | 272 | 315 |

## Knowing a conversion's memory beforehand
A *converter* writes and reads digits in memory that you give it. Make one converter and one scratch, for your longest number.

```stet
import local/hugemul { Converter, Scratch }

fn main() {
  (kept, needed) = (Converter.kept_bytes_for(52_000), Converter.scratch_bytes_for(52_000))
  Console.print("this job keeps {kept} bytes, and needs {needed} of scratch")
  converter = Converter.new(52_000)

  x: List<u64> = [0, 1]
  var scratch = Scratch.new(needed), digits = List.filled(hugemul.room_for_digits(x.size), u8(0))
  size = converter.to_decimal_into(x, edit digits, edit scratch)  // "18446744073709551616"

  var words = List.filled(hugemul.room_for_words(size), u64(0))
  converter.from_decimal_into(digits[..size], edit words, edit scratch)
}
```

| Call | What it does |
|-|-|
| `room_for_digits(words)`, `room_for_words(digits)` | Say how large an output has to be for an input of that size. This *room* is enough, and at most one more than can be needed. |
| `Converter.kept_bytes_for(n)`, `Converter.scratch_bytes_for(n)` | Say what a converter for n words will keep, and the scratch that its calls need. Neither is less for a larger n. From three words up, their total is at most 25 times the bytes of n words, and for a long number it's 8 to 16 times. |
| `Converter.new(n)` | Makes a converter that writes up to n words, and reads up to `room_for_digits(n)` digits. Zeros on top or in front count. It allocates that total, and frees the scratch's part. Threads can share it, each with its own scratch. |
| `converter.to_decimal_into(words, edit digits, edit scratch)` | Puts the digits at the start of the output, returns how many there are, and leaves the rest as it was. |
| `converter.from_decimal_into(text, edit words, edit scratch)` | Takes any bytes, and fills the whole output, with zeros on top. If it refuses the text, the output is as it was. |

A converter's calls keep to your thread, don't allocate, and do no more work under a long converter than under a short one. They can share a scratch with products. Besides its answer, the simple way allocates no more than the total for the smallest converter that takes its input.

**No text makes a converter's reading panic,** so you can give it other people's files. It decides in this order:
1. It refuses an empty text, or one with a bad byte, just as the simple way does, whatever the sizes of the text and the output. Those failures are a `BadText`.
2. It fails with `:too_long` if the text has more digits than it reads, or the output is smaller than `room_for_words` of that many. That's a `TooLong`, which the simple way never fails with.
3. Otherwise it reads the text.

**Your own mistakes do panic,** whatever the input. Those are a scratch that's smaller than `converter.scratch_bytes()`, and in writing, a number that's too long or an output that's smaller than its room. No converter is for more than 2^39 words.

## Digits in lines
Each conversion has a twin for digits that are broken into lines. It uses the same threads and memory, refuses a text in the same order, and panics on the same mistakes.

```stet
import local/hugemul { Converter, Scratch }

fn main() {
  x = hugemul.from_decimal_lines("1844674407\r\n3709551616\r\n", "\r\n")  // [0, 1]
  Console.print(hugemul.to_decimal_lines(x, 8, "\n"))  // "18446744\n07370955\n1616\n"

  converter = Converter.new(52_000)
  var scratch = Scratch.new(converter.scratch_bytes())
  var text = List.filled(hugemul.room_for_lines(x.size, 8, "\n"), u8(0))
  size = converter.to_decimal_lines_into(x, 8, "\n", edit text, edit scratch)

  var words = List.filled(hugemul.room_for_words(size), u64(0))
  converter.from_decimal_lines_into(text[..size], "\n", edit words, edit scratch)
}
```

Writing makes lines of a given width, counted from the first digit. Only the last line may be shorter, and the ending follows every line. `room_for_lines` is enough, and at most one digit and one ending more than can be needed. A converter returns how many bytes it wrote.

Reading takes lines of any lengths, and skips each byte of the ending wherever it stands. It fails with `:empty` if nothing is left, and the position in `:not_digit(at)` counts the skipped bytes too. Only a text's digits count against a converter's limit and the room for its words. So `room_for_words` of its count of digits is enough, and of its size in bytes is too.

A width is 1 or more. An ending is ASCII, isn't empty, and **has no digits,** since reading would drop them from the number too. A call panics if it's given any other width or ending, and `is_line_ending(ending)` says whether an ending is allowed.

## Speed
These times are from bench/main.stet, on four cores of a shared Xeon with AVX-512. They vary by up to three times with the host's load, and AVX2 takes nearly twice as long.

| Digits | `multiply` | `factor.multiply` | `plan.multiply_into` | Announced scratch |
|-|-:|-:|-:|-:|
| 10,000 by 10,000 | 14 µs | 8 µs | 16 µs | 52 KiB |
| 1 million by 1 million | 0.72 ms | 0.52 ms | 1.8 ms | 5 MiB |
| 100 million by 100 million | 0.31 s | 0.23 s | 0.79 s | 512 MiB |
| 1 billion by 1 billion | 5.1 s | 3.7 s | 10 s | 5.5 GiB |
| 10,000 by 100 million | 42 ms | 60 ms | 0.11 s | 1 MiB |

These are from bench/decimal.stet, on a shared EPYC where a product takes about two thirds as long as above.

| Digits | `to_decimal` | `from_decimal` | `to_decimal_into` | `from_decimal_into` | Kept and scratch |
|-|-:|-:|-:|-:|-:|
| 10,000 | 43 µs | 35 µs | 38 µs | 30 µs | 36 KiB |
| 1 million | 5.1 ms | 4.1 ms | 7.8 ms | 7.0 ms | 4.5 MiB |
| 100 million | 0.74 s | 0.55 s | 1.5 s | 1.4 s | 565 MiB |
| 1 billion | 11 s | 9.9 s | 27 s | 24 s | 4.5 GiB |

A conversion takes as long as 3 to 11 products of its size, and making a converter about as long as one. In lines of 100, writing takes about as long, and reading up to a fifth longer.

## What's proved and what's only tested
The proofs are about calls that return. That a call with the right sizes never panics is only tested. A caller's sizes are checked at run time, and so is that a conversion's answer fits in its room.

### The product is the schoolbook product
- **Proved:** Wherever a call uses the schoolbook method, its result is the true product, whatever was in the output before.
- **Only tested:** That a product by transforms is right, with a kept factor or a used scratch too. The transforms work in floats, and the prover can't follow their exact rounding. Products of up to a few thousand words are compared word for word with a plain version. The built program tries every width of piece under every count of primes that takes it, on real threads, with AVX-512 and AVX2. It compares the fullest columns with a formula up to 50 million digits, and checks products of up to 250 million by their remainders. slow/longest.sh goes to 800 million. Of longer transforms, only parts are tested.

### No plan is too small for its product
- **Proved:** No plan exists unless the product of its primes exceeds the largest possible column, and its transform has a place for every column of the factor times a slice. Both also hold for the operands and the transform that each product really uses, and it's recombined from just the plan's primes. `Plan.with_shape` accepts and refuses shapes exactly by the two steps above, and names the right reason. Its plan has that rule's slice, and announces scratch for its own primes and no others.
- **Only tested:** That the primes are primes.

### No call uses more memory than was announced
- **Proved:** No `_into` call allocates or changes the size of its scratch, and each needs no more scratch than was announced. A plan's and a converter's calls leave the rest of a larger scratch untouched. A Scratch that's made from an announced size is exactly that size. A converter keeps just the bytes that were announced. Neither those nor its scratch are less for a larger size, and from three words up their total is at most 25 times the bytes of the words. The stack isn't counted.
- **Only tested:** The memory of the calls that allocate, such as `multiply`, `to_decimal`, `Factor.new` and `Converter.new`. It's counted to the byte on one thread. On real threads the process's peak is measured, with 16 MiB allowed for the runtime.

### Every digit is exact, and reads back
- **Proved:** A converter writes at least one digit, and without lines nothing but digits. It leaves the output as it was past the count that it returns. In lines, it and the simple way write only lines of digits, each followed by the ending. Every line but the last has exactly the width, and the last has from one digit to the width.
- **Only tested:** That they're the right digits, that reading gives the right number, and that a converter agrees with the simple way, whatever was in its scratch or its output. Numbers of up to 1,300 words are compared with a plain version. The built program checks longer ones by their remainders and reads them back, up to 41 million digits, with and without lines. slow/decimal.sh goes to a billion. The sizes of the rooms are only tested too.

### A bad text is refused
- **Proved:** The simple way and a converter refuse a text as empty exactly when it has no bytes, or in lines only the ending's. Otherwise they refuse it as bad exactly when it has a byte that's neither a digit nor the ending's, and give the first one's position. A converter refuses a text as too long exactly when it isn't empty or bad, and has more digits than the converter reads or the output has room for. After any refusal, the output is as it was.
- **Only tested:** That no text makes a converter's reading panic. Texts and outputs are drawn at and around each limit, for converters of up to 100 words.

### A plan suits its operands
- **Proved:** `Plan.new` and `Plan.for_keeping` find a transform for any factor of at least 1,024 words, and their slices are at least a tenth as long as the factor. Under those plans, `plan.multiply_into` runs the method of the operands' own plan if that announces no more scratch. Otherwise, and always under your shape, it runs the plan's own. If both operands are short enough to be the factor, it slices the shorter. A kept factor only chooses a fresh product if that announces no more scratch than it does, and never under your shape.
- **Only tested:** How long anything takes, including a kept factor's bound of about twice a fresh product. That a transform is found from 200 words, and that the other calls use the transform that was chosen. That under your shape, a kept factor never picks a method that's many times the work of the other.

### The stages inside
These are proved of single stages. They don't add up to a proof of a whole product or conversion, since what one stage hands to the next is only tested, with inputs that are built to be the worst. Indexes that aren't proved are checked at run time.
- **Slices and threads:** If each slice's product is added rightly, the slices make the whole product. If each thread's part and its carry are right, joining them loses no carry.
- **Cutting:** A piece's fields of bits cover it exactly, and each has the right bits of the words that it's taken from. That those are the right words, and how the fields become a residue, are only tested.
- **Recombining:** Each step that carries in integers keeps the total, if its inputs are within their bounds. Under the usual shapes, no piece is too large when it's packed into words. The floats that feed those steps, and the packing, are only tested.
- **Conversions:** These work in *limbs* of 15 digits or 48 bits. Each transform has a place for every column, and its three primes hold the largest, if the limbs are within their bounds.
- **Lines:** Breaking digits into lines keeps all of them in order, adds none, and gives a text that reading doesn't refuse. Reading drops only zeros and the ending's bytes from the front, and takes the rest in runs. Finding a run and copying it out each get exactly its digits.
- **Floats,** on a model in whole numbers and not on the code itself: reducing and multiplying under each prime, and dividing and carrying limbs, are exact and leave small results, if their inputs are within their bounds. That the floats follow the model is only tested.

## How the code is laid out
hugemul.stet has the calls for products, converting.stet those for digits, and converting_lines.stet those for lines.

In core/, `layout` decides what's exact and `planner` what's fast. `slices` runs a product on one thread, and `threaded` on several. Both take two steps:
1. For each prime, `residues` finds the product's columns. `cut` makes the pieces from their `bit_fields`, `sixteenths` does a transform's first four levels and leaves out what the product doesn't need, and `transform` does the rest.
2. `columns` turns those into words, by `recombine`.

`quick_cut` and `quick_recombine` stand in for `cut` and `recombine` under four primes with pieces of 80 to 84 bits, which the planner picks up to about 200 million digits.

A conversion never divides long numbers. It works in `limbs` in the radix of its output, which are floats so that a scratch can hold them. `levels` makes short runs of them from the input, and has `joining` put those together in pairs by the same transforms as a product's. `decimal` checks a text, and moves digits and words in and out. `lines` breaks written digits up in place, and finds each run's digits in a text that has lines.

Products and conversions share the modular arithmetic in `rows`, the constants in `garner` and the choice in `threading`. core/proofs/ has the lemmas and the floats' model, and `words` says what a list of words is worth.

To check a change, run `stet prove --thorough`, and then `stet test --thorough --scripts`. That runs the scripts in test/, which build the programs in checks/ and bench/, and the examples on this page. It leaves out the scripts in slow/, which take minutes and up to 8 GB, so run those by hand from the project's top.
