import ./layout { max_factor_words }
import ./rows

fn chosen(factor_words: FactorWords, other_words: Size, use: Use) -> Layout {
  choose(factor_words, other_words, use) else panic("the schoolbook method was chosen")
}

test "a short operand is multiplied by the schoolbook method" {
  expect choose(each(0, 1, 4), each(4, 1000, 1 << 56), :once) is none
}

test "operands too short for the proof get a transform too, from 200 words" {
  for words in 200..surely_transformed_words {
    for other_words in [words, words + 1, 3 * words, 1 << 20, 1 << 56] {
      expect Use.all.all(use => choose(words, other_words, use) is not none)
    }

    expect [0, 1, 10].all(expected => choose(words, expected, :kept) is not none)
  }
}

test "a kept factor uses its spectra on operands as long as were expected, and not on one word" (
  factor_words: FactorWords,
  sizes: (Size, Size),
) {
  expected = max(sizes.0, 1024)
  kept = chosen(max(factor_words, 1024), expected, :kept)
  expect beats_schoolbook(kept, kept.factor_words, expected)
  expect beats_schoolbook(kept, kept.factor_words, max(sizes.1, expected))
  expect not beats_schoolbook(kept, kept.factor_words, 1)
}

// The worst case is just past a power of two, where a ninth of the rows is padding. Two transforms
// of 4 floats for each 72-bit piece of both operands are then 8 times their size.
test "balanced operands of any size get a transform, in at most 8 times their own memory" {
  var words = 500
  while words < max_factor_words {
    expect 2 * chosen(words, words, :once).operand_rows() * rows.row_bytes <= 8 * (2 * 8 * words)
    words += words / 16
  }

  expect chosen(max_factor_words, each(max_factor_words, 1 << 56), each(Use.all)).shape.log_length
    >= 38
}

test "a lopsided product is sliced, so its transform goes by the short operand" {
  sliced = chosen(1000, each(1 << 20, 1 << 40), each(Use.all))
  expect 1000 < sliced.slice_words < 100_000
}

test "every shape that's proposed has primes enough" (
  factor_words: FactorWords,
  count: PrimeCount,
  log_length: layout.LogLength,
) {
  shape = widest_shape(factor_words, count, log_length)
  _ = Layout.new(shape, factor_words) catch e { expect e == :transform_too_short }
}
