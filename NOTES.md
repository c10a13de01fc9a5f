# Notes

## Open questions
None.

## Rules that must always hold
1. My product is the schoolbook product, word for word, even when every bit is set. That holds for operands of every size that a plan allows, and for a kept factor whatever I multiply it by.
2. A plan is never accepted unless the primes that it reports can hold the largest possible column sum, and it uses no others.
3. A plan is never accepted if the top of a product could wrap around onto its bottom.
4. A product or a conversion never uses more memory than its plan, kept factor or converter announced beforehand.
5. Earlier work never changes an answer, however often I use a kept factor or a converter, and whatever was left in my scratch or my output.
6. Every decimal digit is exact, so a converter agrees with the simple way, and what's written reads back as the same number.
7. Every line but the last has exactly the width that I asked for.
8. No text, whatever its size or bytes, makes a converter's reading panic, and a refused text leaves my output as it was.

## Other rules
- Scratch is the heap that a product or a conversion uses besides its input, its result and what a converter keeps. It doesn't count the stack, or what the runtime needs for its threads.
- `Scratch.new` rounds a size down to a multiple of 64 bytes. Every announced size is one already.
- Making a long Factor or a long converter uses several threads.
- The planner takes four primes, unless a factor is too long for them, which takes terabytes.
- A plan from `Plan.new` may use as little as half of its shape's length, and announces only that. Its `slice_words()` is the longest slice that it really takes, which may be shorter than the same shape would allow as a shape of your own.
- A plan that uses the schoolbook method announces no scratch.
- Under `Plan.for_keeping`, a factor of more than about 50 words is always transformed, even if only short operands are expected. That takes several times its own memory.
- A kept factor uses the schoolbook method if it or the other operand is so short that it's faster, whatever its plan's shape.
- A kept factor chooses between its transform and a fresh product by the planner's estimates of their times, and chooses the same on one thread as on several.
- The room for no digits is no words.
- Neither a line's width nor its ending has an upper limit, though asking for a room that doesn't fit in an Int panics.
