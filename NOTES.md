# Notes

## Open questions
None.

## Rules that must always hold
1. My product is the schoolbook product, word for word, even when every bit is set.
2. A plan is never accepted unless the primes that it reports can hold the largest possible column sum, and it uses no others.
3. A plan is never accepted if the top of a product could wrap around onto its bottom.
4. A product never uses more scratch memory than I was told beforehand.
5. A factor that I keep gives the same products as a fresh one, within the scratch that it announced, however often I use it, and whatever I multiply it by.
6. What was left in my scratch or my output by earlier work never changes an answer.
7. Under one plan, operands of every size that it allows get the schoolbook product, word for word, within the scratch that it announced.
8. Every decimal digit is exact, and what's written reads back as the same number.
9. A conversion never uses more memory than was announced beforehand.
10. A converter agrees with the simple way, however often I use it, and whatever earlier work left in my scratch or my output.
11. Every line but the last has exactly the width that I asked for.
12. Calls that ask for no lines keep their answers, refusals and speed.
13. No text, whatever its size or bytes, makes a converter's reading panic, and a refused text leaves my output as it was.

## Other rules
- Numbers are unsigned, and are passed as 64-bit words. Signs are left to the caller.
- Scratch is the heap that a product or a conversion uses besides its input, its result and what a converter keeps. It doesn't count the stack, or what the runtime needs for its threads.
- Both `multiply_into`s keep to the caller's thread, because they promise never to allocate, and a parallel loop can't promise that. `multiply`, `Factor.new` and `factor.multiply` use several threads on long operands.
- The planner takes four primes, unless a factor is too long for them, which takes terabytes.
- A plan from `Plan.new` may use as little as half of its shape's length, and announces only that. Its `slice_words()` is the longest slice that it really takes, which may be shorter than the same shape would allow as a shape of your own.
- A plan goes by the operands' sizes in words, and zeros on top count.
- A plan that uses the schoolbook method has no shape, and announces no scratch.
- `Plan.for_keeping` leaves room for long operands even if it expects only short ones. So a factor of more than about 50 words is always transformed, which takes several times its own memory.
- A kept factor uses the schoolbook method if it or the other operand is so short that it's faster, whatever its plan's shape.
- A kept factor chooses between its transform and a fresh product by the planner's estimates of their times, and chooses the same on one thread as on several.
- If `plan.multiply_into` runs the plan's own shape and both operands fit in `plan.factor_words`, it transforms the longer one whole, and slices the shorter.
- `Scratch.new` rounds a size down to a multiple of 64 bytes. Every announced size is one already.
- An ending with a digit in it isn't allowed, in writing too, so that what's written reads back.
- The size of a text in lines is its count of digits, with the zeros in front. Other bytes don't count against a converter's limit or the room for its words, so a converter reads whatever it writes.
- The room for no digits is no words, so an empty text is refused as empty whatever the output's size.
- A converter's call needs all of the scratch that it announced, however short the input is.
- Making a long converter uses several threads, as making a Factor does. Its calls don't.
- A width or an ending that isn't allowed is the caller's mistake, and panics, as a wrong size in writing does. Neither has an upper limit, though asking for a room that doesn't fit in an Int panics.
