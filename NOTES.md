# Notes

## Open questions
SPEC.md is a short brief. These are the choices that were made where it's silent.
- **Signs and digits.** Numbers are unsigned, and are passed as 64-bit words. Signs and decimal text are left to the caller.
- **What counts as scratch.** It's taken to mean the heap that a product uses besides its operands and its result. The stack isn't counted.
- **Threads.** A product runs on one thread, because a parallel loop allocates memory that no plan could announce.

## Rules that must always hold
1. My product is the schoolbook product, word for word, even when every bit is set.
2. A plan is never accepted unless its primes can hold the largest possible column sum.
3. A plan is never accepted if the top of a product could wrap around onto its bottom.
4. A product never uses more scratch memory than I was told beforehand.
5. A factor that I keep gives the same products as a fresh one, however often I use it, and whatever I multiply it by.
6. What was left in my scratch or my output by earlier work never changes an answer.

## Other rules
- A plan needs a little room to spare. It's accepted only if its column's terms, rounded up to a power of two, times 2^(2 × piece bits), are at most 2^(49 × primes − 1). So a shape within three bits of the limit may be refused though it would fit.
- A plan goes by the operands' sizes in words, and zeros on top count.
- A plan that uses the schoolbook method has no shape, and announces no scratch.
- A kept factor uses the schoolbook method for an operand so short that it's faster, whatever its plan's shape.
- `Scratch.new` rounds a size down to a multiple of 64 bytes. Every announced size is one already.
