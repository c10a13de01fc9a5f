// Chooses the fastest way to multiply. It only proposes shapes, and Layout decides whether each is
// exact, so a mistake here can cost time but can't spoil a product.

part proofs/planner

must only panic explicitly

import ./layout {
  FactorWords, Layout, LogLength, Shape, has_room, max_quick_bits, quick_primes, widest_piece,
}
import ./primes { PrimeCount, max_log_length, max_primes }
import ./transform { min_log_length }

// A factor that's kept is transformed only once, so that work isn't counted.
pub type Use = once | kept

// The planner is proved to find a transform for a factor of this many words. It takes one for far
// fewer, but there the times are close.
pub const surely_transformed_words = 1024

// Returns none if the schoolbook method is the fastest.
pub fn choose(factor_words: FactorWords, other_words: Size, use: Use) -> Layout? {
  claim if result is some(chosen) { chosen.factor_words == factor_words }
  claim suits_any_operand(result, factor_words)

  // A kept factor may meet longer operands than were expected, and can still use the schoolbook
  // method on short ones. So it's transformed unless that method wins even at its own size.
  longest = max(factor_words, other_words)
  var best: Layout? = none, best_time = schoolbook_time(factor_words, longest)
  if best_time <= least_transform_time { return none }

  // More primes save few residues and cost more to recombine, so they're only for a factor that
  // four can hardly hold.
  for count in quick_primes..max_primes + 1 {
    invariant if is_long(factor_words) and best is none {
      count == quick_primes and identical(best_time, schoolbook_time(factor_words, longest))
    }

    // Pieces are never wider than this, so no shorter transform has room for the factor.
    fewest_pieces = 64 * factor_words / widest_piece(count, 1)
    for log_length in max(fewest_pieces.bit_width(), min_log_length)..max_log_length + 1 {
      invariant best is none or suits_any_operand(best, factor_words)
      invariant if is_long(factor_words) and best is none {
        log_length <= roomy_log_length(factor_words)
          and identical(best_time, schoolbook_time(factor_words, longest))
      }

      proof if is_long(factor_words) { roomy_length_is_accepted(factor_words) }
      whole = Layout.new(widest_shape(factor_words, count, log_length), factor_words) catch _ {
        continue
      }

      // If the factor all but fills the transform, a long operand would take too many slices.
      if 9 * whole.slice_words < factor_words { continue }

      // A kept factor has its whole spectrum, to be ready for longer operands than were expected.
      candidate = if use is :kept { whole } else { whole.fitted_to(longest) }
      proof slices_stay_long(whole, candidate, longest)
      time = product_time(candidate, factor_words, other_words, use)
      proof if is_long(factor_words) and best is none {
        long_slices_beat_schoolbook(candidate, other_words)
      }

      if time < best_time { (best, best_time) = (candidate, time) }

      // Once one slice holds all of the other operand, more room only adds work.
      if whole.slice_words >= other_words { return best }
    }

    if best is some(chosen) and chosen.shape.log_length < max_log_length { break }
  }

  best
}

// Says whether a kept factor's spectra are worth using on an operand of this size. The factor may
// be shorter than its layout allows. Waiting isn't counted, since it only rivals the work on a
// short transform, and the shortest have no threads.
pub fn beats_schoolbook(chosen: Layout, factor_size: Size, other_words: Size) -> Bool {
  require factor_size <= chosen.factor_words

  slices_time(chosen, factor_size, other_words) < schoolbook_time(factor_size, other_words)
}

// Returns the layout of a fresh product, if it's faster than using a kept factor's spectra. It can
// be, as those cost at least half of their transform however short the operands are.
pub fn faster_fresh_layout(kept: Layout, factor_size: FactorWords, other_words: Size) -> Layout? {
  require factor_size <= kept.factor_words

  if schoolbook_time(factor_size, other_words) <= least_transform_time { return none }
  kept_time = product_time(kept, factor_size, other_words, :kept)
  if kept_time <= least_replanned_time { return none }

  (short, long) = (min(factor_size, other_words), max(factor_size, other_words))
  fresh = try choose(short, long, :once)
  if product_time(fresh, short, long, :once) < kept_time { fresh } else { none }
}

// Wider pieces are fewer, so they cost less, unless they're too wide for the quick code.
fn widest_shape(factor_words: FactorWords, count: PrimeCount, log_length: LogLength) -> Shape {
  claim result.primes == count and result.log_length == log_length
  claim if has_room(result, factor_words) { Layout.new(result, factor_words) succeeds }

  // The factor and a slice share the transform, so the shorter has at most half of it. A short
  // factor has fewer pieces still, which can leave room for another bit or two in each.
  half = 1 << (log_length - 1)
  safe = Shape { piece_bits: widest_piece(count, half), primes: count, log_length }
  terms = min(safe.pieces(factor_words), half)
  widest = widest_piece(count, terms)
  shape = Shape {
    ..safe,
    piece_bits: if count == quick_primes { min(widest, max_quick_bits) } else { widest },
  }

  proof if shape.piece_bits <= safe.piece_bits {
    layout.narrow_pieces_are_allowed(shape, factor_words, half)
  } else {
    prove shape.pieces(factor_words) <= safe.pieces(factor_words)
    layout.narrow_pieces_are_allowed(shape, factor_words, terms)
  }

  shape
}

// The times below are rough counts of nanoseconds, fitted on a processor with AVX-512.

// Below this, even planning a transform isn't worth the time.
const least_transform_time = 2000.0

// A kept factor that takes less than this doesn't stop to plan a fresh transform, since none takes
// much less than half of it.
const least_replanned_time = 6000.0

// Threads wait for each other twice for each further slice. This is their time added together.
const waiting_time = 20_000.0

fn schoolbook_time(a_words: Size, b_words: Size) -> F64 { 1.1 * F64(a_words) * F64(b_words) }

fn product_time(chosen: Layout, factor_size: Size, other_words: Size, use: Use) -> F64 {
  require factor_size <= chosen.factor_words

  slices_time(chosen, factor_size, other_words)
    + waits_time(chosen, other_words)
    + if use is :once { factor_time(chosen) } else { 0.0 }
}

fn factor_time(chosen: Layout) -> F64 { transform_time(chosen, chosen.rows) }

fn slices_time(chosen: Layout, factor_size: Size, other_words: Size) -> F64 {
  require factor_size <= chosen.factor_words

  rows = chosen.rows_for(factor_size, chosen.even_slice_words(other_words))
  recombine_time = 5.0 * F64(chosen.shape.primes * rows)
  slices = other_words.ceil_div(chosen.slice_words)
  F64(slices) * (2.0 * transform_time(chosen, rows) + recombine_time)
}

fn waits_time(chosen: Layout, other_words: Size) -> F64 {
  F64(max(other_words.ceil_div(chosen.slice_words) - 1, 0)) * waiting_time
}

fn transform_time(chosen: Layout, rows: Size) -> F64 {
  F64(chosen.shape.primes) * (125.0 + 0.8 * F64(rows * chosen.shape.log_length))
}

spec fn is_long(factor_words: Int) -> Bool { factor_words >= surely_transformed_words }

// Says that no operand takes quadratic time. A long factor has a transform, and each slice, which
// costs a whole one, can be at least a tenth as long as the factor.
pub spec fn suits_any_operand(chosen: Layout?, factor_words: Int) -> Bool {
  if chosen is some(layout) {
    10 * layout.slice_words >= factor_words
  } else {
    not is_long(factor_words)
  }
}
