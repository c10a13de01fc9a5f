// Why the planner finds a transform for any long factor.

part of planner

// Under four primes, a transform of this length has room for a slice of an eighth of the factor.
spec fn roomy_log_length(factor_words: FactorWords) -> Int {
  min(factor_words.bit_width(), max_log_length)
}

proof fn roomy_length_is_accepted(factor_words: FactorWords) {
  require factor_words >= surely_transformed_words

  spec shape = widest_shape(factor_words, quick_primes, roomy_log_length(factor_words))
  claim Layout.new(shape, factor_words) returns whole and 9 * whole.slice_words >= factor_words
}

// Evening out an operand's slices doesn't make them much shorter.
proof fn slices_stay_long(whole: Layout, even: Layout, longest: Size) {
  spec factor_words = whole.factor_words

  require 9 * whole.slice_words >= factor_words, longest >= factor_words
  require longest.ceil_div(even.slice_words) <= longest.ceil_div(whole.slice_words)

  claim longest.ceil_div(even.slice_words) * factor_words <= 9 * longest + factor_words
  claim 10 * even.slice_words >= factor_words
}

proof fn long_slices_beat_schoolbook(chosen: Layout, other_words: Size) {
  spec longest = max(chosen.factor_words, other_words)

  require is_long(chosen.factor_words)
  require chosen.shape.primes == quick_primes, 4 * chosen.rows <= chosen.factor_words
  require longest.ceil_div(chosen.slice_words) * chosen.factor_words
    <= 9 * longest + chosen.factor_words

  spec limit = schoolbook_time(chosen.factor_words, longest)
  spec time =
    slices_time(chosen, chosen.factor_words, other_words) + waits_time(chosen, other_words)
  claim time + factor_time(chosen) < limit and time + 0.0 < limit

  spec slices = other_words.ceil_div(chosen.slice_words)
  spec rows = chosen.rows_for(chosen.factor_words, chosen.even_slice_words(other_words))
  prove 0 <= slices <= longest.ceil_div(chosen.slice_words) <= longest
  prove slices * chosen.factor_words <= 9 * longest + chosen.factor_words
  transform_time_is_linear(chosen, rows)
  transform_time_is_linear(chosen, chosen.rows)
  prove F64(slices) * F64(chosen.factor_words)
    <= 9.01 * F64(longest) + 1.01 * F64(chosen.factor_words)
  spec per_slice = 2.0 * transform_time(chosen, rows) + 5.0 * F64(chosen.shape.primes * rows)
  spec waits = F64(max(slices - 1, 0))
  prove identical(time, F64(slices) * per_slice + waits * waiting_time)
  prove 0.0 <= per_slice <= 70.0 * F64(chosen.factor_words)
  prove 0.0 <= waits <= 1.01 * F64(slices)
  linear_beats_quadratic(
    F64(chosen.factor_words),
    F64(longest),
    F64(slices),
    waits,
    per_slice,
    factor_time(chosen),
  )
}

proof fn linear_beats_quadratic(
  factor: F64,
  other: F64,
  slices: F64,
  waits: F64,
  per_slice: F64,
  once: F64,
) {
  require 1023.0 <= factor <= 1e12, 1023.0 <= other <= 1e17
  require slices == 0.0 or 1.0 <= slices <= 1e17
  require slices * factor <= 9.01 * other + 1.01 * factor, 0.0 <= waits <= 1.01 * slices
  require 0.0 <= per_slice <= 70.0 * factor, 0.0 <= once <= 32.0 * factor

  spec time = slices * per_slice + waits * waiting_time
  claim time + once < 1.1 * factor * other and time + 0.0 < 1.1 * factor * other

  prove 0.0 <= slices * per_slice <= 70.1 * (slices * factor)
  prove 0.0 <= waits * waiting_time <= 20.0 * (slices * factor)
  prove 0.0 <= time <= 815.0 * other + 92.0 * factor
  prove 1.1 * factor * other >= 1100.0 * other
  prove 1.1 * factor * other >= 1100.0 * factor
}

proof fn transform_time_is_linear(chosen: Layout, rows: Size) {
  require chosen.shape.primes == quick_primes,
    chosen.factor_words >= surely_transformed_words,
    4 * rows <= chosen.factor_words

  claim 0.0 <= transform_time(chosen, rows) <= 32.0 * F64(chosen.factor_words)
}
