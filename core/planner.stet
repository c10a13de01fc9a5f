// Chooses the fastest way to multiply. It only proposes shapes, and Layout.new decides whether each
// is exact, so a mistake here can cost time but can't spoil a product.

import ./layout { FactorWords, Layout, Shape, ShapePrimes, widest_piece }
import ./primes { max_log_length, max_primes }
import ./transform { min_log_length }

// A factor that's kept is transformed only once, so that work isn't counted.
pub type Use = once | kept

// Returns none if the schoolbook method is the fastest.
pub fn choose(factor_words: FactorWords, other_words: Size, use: Use) -> Layout? {
  claim if result is some(chosen) { chosen.factor_words == factor_words }

  var best: Layout? = none, best_time = schoolbook_time(factor_words, other_words)
  if best_time <= least_transform_time { return none }

  for count in 2..max_primes {
    // Pieces are never wider than this, so no shorter transform has room for the factor.
    fewest_pieces = 64 * factor_words / widest_piece(count, 1)
    for log_length in max(fewest_pieces.bit_width(), min_log_length)..=max_log_length {
      shape = widest_shape(factor_words, count, log_length)
      candidate = Layout.new(shape, factor_words) catch _ { continue }
      time = slices_time(candidate, other_words)
        + if use is :once { factor_time(candidate) } else { 0.0 }
      if time < best_time { (best, best_time) = (candidate, time) }

      // Once one slice holds all of the other operand, a longer transform only adds work.
      if candidate.slice_words >= other_words { break }
    }
  }

  best
}

// Says whether a kept factor's spectra are worth using on an operand of this size.
pub fn beats_schoolbook(chosen: Layout, other_words: Size) -> Bool {
  slices_time(chosen, other_words) < schoolbook_time(chosen.factor_words, other_words)
}

// Wider pieces are fewer, so they never cost more.
fn widest_shape(
  factor_words: FactorWords,
  count: ShapePrimes,
  log_length: layout.LogLength,
) -> Shape {
  // The factor and a slice share the transform, so the shorter has at most half of it. A short
  // factor has fewer pieces still, which can leave room for another bit or two in each.
  half = 1 << (log_length - 1)
  safe = Shape { piece_bits: widest_piece(count, half), primes: count, log_length }
  Shape { ..safe, piece_bits: widest_piece(count, min(safe.pieces(factor_words), half)) }
}

// The times below are rough counts of nanoseconds, fitted on a processor with AVX-512.

// Below this, even planning a transform isn't worth the time.
const least_transform_time = 2500.0

fn schoolbook_time(a_words: Size, b_words: Size) -> F64 { 1.1 * F64(a_words) * F64(b_words) }

fn factor_time(chosen: Layout) -> F64 {
  transform_time(chosen.shape) + cut_time(chosen.factor_words)
}

fn slices_time(chosen: Layout, other_words: Size) -> F64 {
  slices = F64(other_words.ceil_div(chosen.slice_words))
  recombined_words = F64(other_words) + slices * F64(chosen.factor_words)
  slices * 2.0 * transform_time(chosen.shape)
    + cut_time(other_words)
    + recombine_time(chosen.shape, recombined_words)
}

fn transform_time(shape: Shape) -> F64 {
  F64(shape.primes) * (125.0 + 1.4 * F64(shape.rows() * shape.log_length))
}

fn cut_time(words: Size) -> F64 { 1.2 * F64(words) }

fn recombine_time(shape: Shape, words: F64) -> F64 { words * (3.3 + 0.3 * F64(shape.primes)) }
