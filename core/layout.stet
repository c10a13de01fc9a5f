// Decides whether a way of cutting up a product is exact.
//
// One operand, the *factor*, is transformed whole. The other is taken a *slice* at a time. Both are
// cut into *pieces*, and a *column* is the sum of the products of pieces that have the same place
// value. A transform only finds the columns modulo its primes and its length, so both have to be
// large enough. A Layout can't be made unless they are.

part proofs/layout

must only panic explicitly

import ./primes { PrimeCount, max_log_length, primes }
import ./rows { lanes }
import ./transform { min_log_length }

// Even two primes hold any column of 27-bit pieces, so narrower ones gain nothing. A shape may ask
// for up to 171 bits, but is refused over 157, where seven primes can't hold even one product.
pub const min_piece_bits = 24
pub const max_piece_bits = 171

// The longest transform has room for two operands of this many words, which is 4 TiB each.
pub const max_factor_words = 1 << 39

pub type PieceBits = Int where min_piece_bits <= it <= max_piece_bits
pub type LogLength = Int where min_log_length <= it <= max_log_length
pub type FactorWords = Int where 0 <= it <= max_factor_words

// Four primes with pieces of these widths have code of their own, which is several times faster.
pub const quick_primes = 4
pub const max_quick_bits = 84

pub type QuickBits = Int where 80 <= it <= max_quick_bits

// The transform has 2^log_length columns.
pub data Shape { piece_bits: PieceBits, primes: PrimeCount, log_length: LogLength }

pub type Refusal = transform_too_short | primes_too_small

pub Refusal is Shown {
  fn text(self) -> Text {
    match self {
      :transform_too_short =>
        "the transform has no room for the factor and a word of the other operand"
      :primes_too_small => "the primes can't hold the largest possible column sum"
    }
  }
}

pub type Layout {
  pub readonly shape: Shape,
  pub readonly factor_words: FactorWords,
  pub readonly slice_words: Int where 1 <= it <= 1 << 41,
  // How many of the transform's rows are ever used.
  pub readonly rows: Int where 8 <= it <= 1 << 36,
}
  // The shape's own primes hold the largest column, with the room to spare that recombining needs.
  claim 10 * largest_column(@shape, @factor_words, @slice_words) <= 7 * capacity(@shape.primes)

  // The last column comes before the transform wraps around.
  claim pieces_in(@factor_words, @shape) + pieces_in(@slice_words, @shape) - 1 <= lanes * @rows
  claim lanes * @rows <= 1 << @shape.log_length
  claim @shape.can_stop_at(@rows)

  // Each operand fits in the transform, even if the other is empty.
  claim pieces_in(max(@factor_words, @slice_words), @shape) <= 1 << @shape.log_length

// Takes the longest slices that fit beside the factor.
pub fn Layout.new(shape: Shape, factor_words: FactorWords) -> Layout fails Refusal {
  claim succeeds == (has_room(shape, factor_words) and is_within_allowance(shape, factor_words))
  claim (fails :transform_too_short) == not has_room(shape, factor_words)
  claim if succeeds {
    result.shape == shape and result.factor_words == factor_words
  }

  claim if succeeds { result.slice_words == longest_slice(shape, factor_words) }

  factor_pieces = shape.pieces(factor_words)
  room = shape.length() - max(factor_pieces - 1, 0)
  if room * shape.piece_bits < 64 { fail :transform_too_short }

  slice_words = room * shape.piece_bits / 64
  terms = min(factor_pieces, shape.pieces(slice_words))
  proof term_bits_decide(terms, 2 * shape.piece_bits, column_bits[shape.primes])
  if shape.piece_bits > widest_piece(shape.primes, terms) { fail :primes_too_small }

  proof columns_fit(terms, shape.piece_bits, shape.primes)
  Layout { shape, factor_words, slice_words, rows: shape.rows() }
}

// Returns the same layout, with no more room than an operand of this size needs.
pub fn Layout.fitted_to(self, other_words: Size) -> Layout {
  claim result.shape == @shape and result.factor_words == @factor_words
  claim result.rows <= @rows

  // The operand takes no more slices than before.
  claim other_words.ceil_div(result.slice_words) <= other_words.ceil_div(@slice_words)

  slice_words = @even_slice_words(other_words)
  Layout { ..self, slice_words, rows: @rows_for(@factor_words, slice_words) }
}

// Returns the size of an operand's slices, if they're as few and as even as they can be.
pub fn Layout.even_slice_words(self, other_words: Size) -> Size {
  claim 1 <= result <= @slice_words
  claim other_words.ceil_div(result) <= other_words.ceil_div(@slice_words)

  if other_words <= @slice_words { return max(other_words, 1) }
  other_words.ceil_div(other_words.ceil_div(@slice_words))
}

// Returns how many rows of the transform a factor and a slice of these sizes need. They come in
// whole blocks and whole tiles, and are at least half of it.
pub fn Layout.rows_for(self, factor_words: Size, slice_words: Size) -> Size {
  require factor_words <= @factor_words, slice_words <= @slice_words

  claim @is_exact_for(factor_words, slice_words, result)
  claim 8 <= result <= @rows

  // No fewer rows would do.
  claim every rows in 0..result { not @is_exact_for(factor_words, slice_words, rows) }

  needed = (@shape.pieces(factor_words) + @shape.pieces(slice_words) + lanes - 2) / lanes
  proof {
    shorter_is_exact(self, @factor_words, @slice_words, factor_words, slice_words, @rows)
    rounding_finds_stop(@shape, needed, @rows)
  }

  min(max(needed, 8 * @shape.block_rows()).round_up(max(@shape.block_rows(), 8)), @rows)
}

// For each count of primes, the most bits that a column may have. It's then at most 0.7 of their
// product.
const column_bits = [0, 45, 92, 137, 183, 228, 272, 315]

// Returns the pieces' width, if this layout has code of its own.
pub fn Layout.quick_bits(self) -> QuickBits? {
  if @shape.primes == quick_primes { QuickBits.of(@shape.piece_bits) } else { none }
}

// Returns how many rows one operand takes, under all the primes.
pub fn Layout.operand_rows(self) -> Int { @shape.primes * @rows }

// Returns the most bits that a piece may have if a column adds up `terms` products.
pub fn widest_piece(count: PrimeCount, terms: Size) -> Int {
  (column_bits[count] - term_bits(terms)) / 2
}

fn term_bits(terms: Size) -> Int { max(terms - 1, 0).bit_width() }

pub fn Shape.length(self) -> Int { 1 << @log_length }

pub fn Shape.rows(self) -> Int { @length() / lanes }

// A transform is first split into sixteen blocks. The shortest is taken as half of the next.
pub fn Shape.block_rows(self) -> Size { max(@rows() / 16, 1) }

// Returns how many pieces a number of this many words is cut into.
pub fn Shape.pieces(self, words: Size) -> Int {
  claim result == pieces_in(words, self)

  (64 * words + @piece_bits - 1) / @piece_bits
}

// Says that this many rows under each prime give every column of a factor times a slice, unchanged.
// Whatever works out a product has to prove this of the sizes that it really has.
pub spec fn Layout.is_exact_for(self, factor_words: Int, slice_words: Int, rows: Int) -> Bool {
  0 <= factor_words <= @factor_words
    and 0 <= slice_words <= @slice_words
    and 10 * largest_column(@shape, factor_words, slice_words) <= 7 * capacity(@shape.primes)
    and pieces_in(factor_words, @shape) + pieces_in(slice_words, @shape) - 1 <= lanes * rows
    and @shape.can_stop_at(rows)
}

// A shortened transform has 8 to 16 whole blocks, which make whole tiles.
pub spec fn Shape.can_stop_at(self, rows: Int) -> Bool {
  8 * @block_rows() <= rows <= @rows() and rows % @block_rows() == 0 and rows % 8 == 0
}

// The fewest pieces that have as many bits as the words do.
pub spec fn pieces_in(words: Int, shape: Shape) -> Int { (64 * words).ceil_div(shape.piece_bits) }

// When every bit is set, the fullest column has a product for each piece of the shorter operand.
pub spec fn largest_column(shape: Shape, a_words: Int, b_words: Int) -> Int {
  largest_piece = two_to(shape.piece_bits) - 1
  min(pieces_in(a_words, shape), pieces_in(b_words, shape)) * (largest_piece * largest_piece)
}

// A transform has to hold the factor times one word. An empty factor counts as one piece.
pub spec fn has_room(shape: Shape, factor_words: Int) -> Bool {
  max(pieces_in(factor_words, shape), 1) + pieces_in(1, shape) - 1 <= 1 << shape.log_length
}

// The most words that fit beside the factor.
pub spec fn longest_slice(shape: Shape, factor_words: Int) -> Int {
  ((1 << shape.log_length) + 1 - max(pieces_in(factor_words, shape), 1)) * shape.piece_bits / 64
}

// A little over the largest column of the factor times its longest slice.
pub spec fn column_ceiling(shape: Shape, factor_words: Int) -> Int {
  terms = min(pieces_in(factor_words, shape), pieces_in(longest_slice(shape, factor_words), shape))
  max(terms, 1) * two_to(2 * shape.piece_bits)
}

// A column is allowed the highest power of two that's at most 0.7 of the product of the primes.
pub spec fn is_within_allowance(shape: Shape, factor_words: Int) -> Bool {
  column_ceiling(shape, factor_words) <= two_to(column_bits[shape.primes])
}

// The product of the first `count` primes. Residues tell apart all the numbers below it.
pub spec fn capacity(count: Int) -> Int {
  if count <= 0 or count > primes.size { 1 } else { capacity(count - 1) * primes[count - 1] }
}

pub spec fn two_to(n: Int) -> Int {
  claim result >= 1

  if n <= 0 { 1 } else { 2 * two_to(n - 1) }
}

// Whatever the operands are, no column that a layout allows is too large for its primes. `xs` and
// `ys` are the pieces of the factor and of a slice that meet in the column.
pub proof fn no_column_is_lost(layout: Layout, xs: [Int], ys: [Int]) {
  require xs.size == ys.size
  require xs.size <= pieces_in(layout.factor_words, layout.shape)
  require ys.size <= pieces_in(layout.slice_words, layout.shape)
  require every x in xs { 0 <= x < two_to(layout.shape.piece_bits) }
  require every y in ys { 0 <= y < two_to(layout.shape.piece_bits) }

  claim column(xs, ys) % capacity(layout.shape.primes) == column(xs, ys)

  column_is_bounded(xs, ys, two_to(layout.shape.piece_bits) - 1)
}

pub spec fn column(xs: [Int], ys: [Int]) -> Int {
  if xs.is_empty() or ys.is_empty() { 0 } else { xs[0] * ys[0] + column(xs[1..], ys[1..]) }
}
