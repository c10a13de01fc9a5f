# Reviews

## 2027-01-07, at 51a6272
**No bug was found.**

### What was tried
All of it went through callers in a separate project that added this package.
- **About 115,000 generated cases, compared with Go's math/big,** with AVX-512 and with AVX2. Most had up to 2,000 words, and the longest up to 1.5 million. Some ran with `STET_CORES` at 1, 3 and 64, and 1,200 more in a development build.
  - Products: every call, in both orders, under the operands' own plan, a longer one, one for keeping and a shape of the caller's. Operands were empty, equal, lopsided, all ones, made of extreme pieces, or chosen to make a product with a long run of ones or zeros. Outputs and a shared scratch were dirty. Each shape's acceptance was compared with README.md's rule.
  - Conversions: both ways, at the edges of tiles and levels, around powers of ten, with limbs near half of their base, and with zeros on top.
  - Lines: widths from 1 to the largest Int, endings of any allowed bytes, ragged lines, long runs of the ending, and bad bytes of any value. Positions and untouched outputs were compared too.
- **Past the sizes that the tests reach.** A product of 2 billion digits by 2 billion had the right remainders. So did 2.2 billion digits written in lines, which also read back. Each peaked under what was announced plus its inputs and results. Texts of 5 GB, mostly zeros or line feeds, were read rightly, and a bad byte was reported at 4,999,999,999. Plans, announcements and rooms were asked for at 2^39 words.
- **Times.** Lines of 100 took at most 1.41 times as long as no lines, from 10,000 to 10 million digits, with endings of up to 8 bytes. `plan.multiply_into` under a longer plan took at most three times as long as under the operands' own.
- README.md's three examples build and run, and the third was also made into a release.

### For the owner to decide
NOTES.md or README.md allows each of these, but each could hurt a user.
1. **A converter panics on a bad text that's also too long, and doesn't refuse it.** `Converter.new(1)` reads 20 digits, but `from_decimal_into` panics on `18446744073709551615\n`. It also panics on `1234567890123456789\n` with an output of `room_for_words(19)`. So a caller that reads other people's files has to check sizes first. For lines that means counting the digits, and the package has no call for it. Should a text that's too long be a refusal?
2. **A kept factor that's much shorter than its plan can be far slower than not keeping it.** Under `Plan.for_keeping(5_200_000, 5_200_000)`, a factor of 20,000 words times 20,000 words took 80 ms, and `multiply` took 1.5 ms. Under `Plan.for_keeping(2_000_000, 10_000_000)`, 5,000 by 30,000 words took about 350 times as long as under their own plan. The products are right. README.md advises one plan for a job of many sizes, and doesn't warn that this suits only `plan.multiply_into`.
3. **An ending with a digit in it panics,** as `<h1>` does, though the ticket allows any short ASCII text. This is NOTES.md's open question. The refusal protects reading, but it also stops a caller who only writes.

Also noticed: `stet check` gives a caller a `slow-guard` warning where it reads lines, even in README.md's own example. The guard is a pass that counts the text's digits, and it's included in the times above.

## 2027-01-07, at 953de7c
**No bug was found.** This review looked where the one above didn't.

### What was tried
Most of it went through a separate project that added this package, built as a C library and compared word for word with GMP.
- **Every small size.** Each pair of operands up to 330 words went through every way to multiply. Each number's size up to 5,000 words went through every conversion, with and without lines.
- **Where the plan changes.** Products were tried on both sides of each change of shape or scratch, up to 3 million words, with operands of 1 to 1, 1 to 3 and 1 to 40. The planner also answered for 20 million pairs of sizes, up to 2^39 by 2^56 words, without a panic.
- **Long shapes of the caller's.** These had 2 to 7 primes, transforms of 2^19 to 2^24 columns, the widest pieces that were accepted, and full columns.
- **Callers at the same time.** Twelve of a host's threads, in all four rounding modes, shared a factor and a converter while they made other products, with AVX-512 and AVX2. A Stet caller found 1,000,000! in nested parallel loops, and its lines matched GMP's. Answers were still right after each of 20 jobs that a CPU limit stopped partway.
- **Memory, counted to the byte on real threads,** with `STET_CORES` at 1, 2, 4 and 64. Nothing leaked, and the `_into` calls allocated nothing. On one core, no call went over what was announced. On several, the most was 5,624 bytes over, whatever the sizes, and NOTES.md leaves out what the runtime needs for its threads.
- **The three rooms,** against 90-digit arithmetic, at 155,000 sizes up to 2^56. They included the hardest ones, from continued fractions.
- **Times.** Calls without lines take as long as they did before lines were added, within the noise. Lines of 100 took at most 1.22 times as long from 10,000 to 41 million digits, at both vector widths, with endings of 2 and 23 bytes. Under the planner's plans, no product from 1 by 1 to a million by a million words took over 3.6 times as long as GMP's.
- **Other targets.** The 117 tests that can run as Wasm pass there. As JavaScript, five long tests ran out of time, and none gave a wrong answer.

Not tried: ARM, macOS and Windows, whose runtimes weren't installed, and x86 without AVX2.

### For the owner to decide
The three above still stand. README.md warns of this one, but not of how slow it can be.
1. **A shape of your own that the factor all but fills is accepted, and can take minutes.** `Plan.with_shape(81_920, Shape { piece_bits: 80, primes: 4, log_length: 16 })` leaves slices of one word. Multiplying 81,920 words by 100,000 under it took 150 s by `plan.multiply_into`, and 13.5 s by a kept factor. `multiply` took 3 ms. With a factor of 80,920 words, the first took 0.15 s. The products are right. A caller that takes the shortest accepted transform can meet this, and no call says how long a plan's slices are. Should a plan report that, or such a shape be refused?
