// Lemmas about a layout's rows and the size of its columns.

part of layout

// Rows that are enough for some operands are enough for shorter ones.
pub proof fn shorter_is_exact(
  layout: Layout,
  a_words: Int,
  b_words: Int,
  less_a: Int,
  less_b: Int,
  rows: Int,
) {
  require layout.is_exact_for(a_words, b_words, rows),
    0 <= less_a <= a_words,
    0 <= less_b <= b_words

  claim layout.is_exact_for(less_a, less_b, rows)

  prove pieces_in(less_a, layout.shape) <= pieces_in(a_words, layout.shape)
  prove pieces_in(less_b, layout.shape) <= pieces_in(b_words, layout.shape)
}

pub proof fn shorter_needs_fewer_rows(
  layout: Layout,
  factor_words: Size,
  longer: Size,
  shorter: Size,
) {
  require factor_words <= layout.factor_words, shorter <= longer <= layout.slice_words

  spec most = layout.rows_for(factor_words, longer)
  claim layout.rows_for(factor_words, shorter) <= most

  shorter_is_exact(layout, factor_words, longer, factor_words, shorter, most)
}

// `most` is any place to stop that has the rows that are needed.
proof fn rounding_finds_stop(shape: Shape, needed: Size, most: Int) {
  require shape.can_stop_at(most), needed <= most

  spec found = max(needed, 8 * shape.block_rows()).round_up(max(shape.block_rows(), 8))
  claim shape.can_stop_at(found) and needed <= found <= most by { cases shape.log_length }
  claim every rows in needed..found { not shape.can_stop_at(rows) }
}

proof fn column_is_bounded(xs: [Int], ys: [Int], most: Int) {
  require xs.size == ys.size, every x in xs { 0 <= x <= most }, every y in ys { 0 <= y <= most }

  claim 0 <= column(xs, ys) <= xs.size * (most * most)

  if not xs.is_empty() { column_is_bounded(xs[1..], ys[1..], most) }
}

proof fn columns_fit(terms: Size, bits: PieceBits, count: PrimeCount) {
  require bits <= widest_piece(count, terms)

  claim 10 * (terms * ((two_to(bits) - 1) * (two_to(bits) - 1))) <= 7 * capacity(count)

  spec log_terms = term_bits(terms)
  shift_is_power(log_terms)
  powers_multiply(bits, bits)
  powers_multiply(log_terms, 2 * bits)
  powers_grow(log_terms + 2 * bits, column_bits[count])
  primes_are_large(count)
}

// A column has no more terms than the factor has pieces, or than half of the transform.
pub proof fn narrow_pieces_are_allowed(shape: Shape, factor_words: FactorWords, most_terms: Size) {
  require min(pieces_in(factor_words, shape), 1 << (shape.log_length - 1)) <= most_terms
  require shape.piece_bits <= widest_piece(shape.primes, most_terms)

  claim if has_room(shape, factor_words) { is_within_allowance(shape, factor_words) }

  if has_room(shape, factor_words) {
    term_bits_decide(most_terms, 2 * shape.piece_bits, column_bits[shape.primes])
  }
}

proof fn primes_are_large(count: PrimeCount) {
  claim 10 * two_to(column_bits[count]) <= 7 * capacity(count)

  // One more bit would be too many.
  claim 10 * two_to(column_bits[count] + 1) > 7 * capacity(count)
}

// Rounding the terms up to a power of two doesn't change how they compare with another power.
proof fn term_bits_decide(terms: Size, bits: Int, limit: Int) {
  require bits >= 0, limit >= 0

  claim (term_bits(terms) + bits <= limit) == (max(terms, 1) * two_to(bits) <= two_to(limit))

  spec log_terms = term_bits(terms)
  shift_is_power(log_terms)
}

proof fn powers_multiply(a: Int, b: Int) {
  require a >= 0, b >= 0

  claim two_to(a + b) == two_to(a) * two_to(b)

  if a > 0 { powers_multiply(a - 1, b) }
}

proof fn powers_grow(a: Int, b: Int) {
  require 0 <= a <= b

  claim two_to(a) <= two_to(b)

  if a < b { powers_grow(a, b - 1) }
}

proof fn shift_is_power(n: Int) {
  require 0 <= n <= 62

  claim 1 << n == two_to(n)

  if n > 0 { shift_is_power(n - 1) }
}
