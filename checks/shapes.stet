// Runs shapes that the planner seldom or never picks, in each of the four ways to multiply. It's
// for test/shapes.sh, as only a built program has the real vector instructions and threads.

import hugemul { Factor, Plan, Scratch, Shape }
import ../bench/numbers { check, noise_words }
import ../core/layout { Layout, max_piece_bits, min_piece_bits, widest_piece }
import ../core/schoolbook
import ../core/threaded

data WaysDiffer { shape: Shape, a_words: Int, b_words: Int }
data NotTheProduct { shape: Shape, a_words: Int, b_words: Int }
data NotRefused { shape: Shape }
data ShapesMissed { found: Int }

// `ones` gives the largest column sums, and `runs` long carries.
type Pattern = ones | noise | runs

fn operand(pattern: Pattern, size: Size, seed: u64) -> List<u64> {
  noise_words(size, seed).map(word => match pattern {
    :ones => u64.max_value()
    :noise => word
    :runs => if word % 512 == 0 { word >> 63 } else { u64.max_value() }
  })
}

// Returns the product, if every way gives the same one.
fn product_by(shape: Shape, a: [u64], b: [u64]) -> List<u64> {
  product = threaded.multiply(a, b, Layout.new(shape, a.size))

  // The second call finds the scratch as the first one left it.
  plan = Plan.with_shape(a.size, shape)
  factor = Factor.new(a, plan)
  var scratch = Scratch.new(plan.scratch_bytes())
  var fresh = noise_words(product.size, 3), kept = noise_words(product.size, 4)
  plan.multiply_into(a, b, edit fresh, edit scratch)
  factor.multiply_into(b, edit kept, edit scratch)
  if fresh != product or kept != product or factor.multiply(b) != product {
    fail WaysDiffer { shape, a_words: a.size, b_words: b.size }
  }

  product
}

fn compare(shape: Shape, a: [u64], b: [u64], expected: [u64]) {
  if product_by(shape, a, b) != expected {
    fail NotTheProduct { shape, a_words: a.size, b_words: b.size }
  }
}

// Compares each width of piece, under each count of primes with room for it, with the schoolbook
// method. Some transforms are shortened, to each count of sixteenths, and some products are sliced.
fn every_width() {
  var compared = 0
  for piece_bits in min_piece_bits..=max_piece_bits {
    log_length = 9 + piece_bits % 4
    sixteenth = (piece_bits << log_length) / 64 / 16
    for pattern in Pattern.all {
      a = operand(pattern, 4 * sixteenth, 1)
      for b_sixteenths in [4, 4 + piece_bits % 9, 30] {
        b = operand(pattern, b_sixteenths * sixteenth, if b_sixteenths == 4 { 1 } else { 2 })
        expected = schoolbook.product_of(a, b)
        for primes in 2..=7 {
          shape = Shape { piece_bits, primes, log_length }
          if piece_bits > widest_piece(primes, 1 << (log_length - 2)) { continue }
          compare(shape, a, b, expected)
          compared += 1
        }
      }
    }
  }

  if compared < 4000 { fail ShapesMissed { found: compared } }
}

// The last few widths that a count of primes takes leave room for only a short factor.
fn widest_pieces() {
  for primes in 2..=7 {
    for log_terms in 0..=9 {
      piece_bits = widest_piece(primes, 1 << log_terms)
      for pattern in Pattern.all {
        a = operand(pattern, (piece_bits << log_terms) / 64, 1)
        for b_words in [30 * piece_bits, 150 * piece_bits] {
          b = operand(pattern, b_words, 2)
          compare(Shape { piece_bits, primes, log_length: 12 }, a, b, schoolbook.product_of(a, b))
        }
      }
    }
  }
}

fn is_accepted(shape: Shape, factor_words: Size) -> Bool {
  _ = Plan.with_shape(factor_words, shape) catch _ { return false }
  true
}

// Multiplies two numbers of 2^log_terms pieces with every bit set, and then the same with the
// lowest bit of one cleared, since a square has code of its own.
fn fill_columns(shape: Shape, log_terms: Int) {
  size = (shape.piece_bits << log_terms) / 64
  wider = Shape { ..shape, piece_bits: shape.piece_bits + 1 }
  if is_accepted(wider, size) { fail NotRefused { shape: wider } }

  // With x = 2^(64 * size), (x - 1) * (x - k) is (x - k - 1) * x + k.
  ones = operand(:ones, size, 1)
  for k in [u64(1), 2] {
    var other = copy ones, expected = List.filled(size, u64(0)) + ones
    other[0] -= k - 1
    expected[0] = k
    expected[size] -= k
    compare(shape, ones, other, expected)
  }
}

// The widest pieces that are accepted for each count of terms. Under four primes, each further step
// is the longest factor that the planner gives one more width.
fn fullest_columns(most_log_terms: Int) {
  for primes in 2..=7 {
    for log_terms in 8..=if primes == 4 { most_log_terms } else { 17 } {
      if log_terms > 17 and log_terms % 2 == 0 { continue }
      shape = Shape {
        piece_bits: widest_piece(primes, 1 << log_terms),
        primes,
        log_length: log_terms + 1,
      }

      fill_columns(shape, log_terms)
    }
  }
}

// These are too long for the schoolbook method. From 2^16 columns, threads share a prime's blocks.
// From 2^17 only half of the factor's spectrum is kept at a time, and from 2^22 only a quarter.
fn long_products() {
  for primes in 2..=7 {
    for log_length in 16..=18 {
      piece_bits = widest_piece(primes, 1 << (log_length - 2))
      long_product(Shape { piece_bits, primes, log_length }, 9 + (primes + 3 * log_length) % 8)
    }
  }

  // The planner's widths for its longest operands.
  for piece_bits in 72..=79 {
    long_product(Shape { piece_bits, primes: 4, log_length: 17 }, piece_bits - 63)
  }

  long_product(Shape { piece_bits: 79, primes: 4, log_length: 22 }, 11)
  long_product(Shape { piece_bits: 36, primes: 2, log_length: 22 }, 13)
}

fn long_product(shape: Shape, sixteenths: Int) {
  size = sixteenths * (shape.piece_bits << shape.log_length) / 64 / 16
  a = operand(:noise, size / 4, 1)
  b = operand(:noise, size - a.size - 2, 2)
  check(a, b, product_by(shape, a, b))
}

fn main() {
  every_width()
  widest_pieces()
  fullest_columns(if Env.args().any(arg => arg == "--longest") { 25 } else { 21 })
  long_products()
}
