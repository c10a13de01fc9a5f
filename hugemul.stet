// Multiplies huge unsigned integers exactly, and writes and reads their decimal digits.
//
// A number is a slice of 64-bit words, with the lowest first. It may be empty, or have zeros on
// top. A product always has as many words as its two operands together.

pub module

part converting, converting_lines

import ./core/decimal { are_digits, is_first_bad_byte, is_number }
import ./core/layout { Layout, has_room, is_within_allowance, longest_slice }
import ./core/levels { Groups, Tiles }
import ./core/limbs { Radix }
import ./core/lines { are_lines, is_all_skipped, is_first_bad_byte_in_lines, is_number_in_lines }
import ./core/planner { Use }
import ./core/primes
import ./core/rows { Row, row_bytes, zero_row }
import ./core/schoolbook
import ./core/slices
import ./core/threaded
import ./core/threading { any_threads, this_thread }
import ./core/words { value }

// The size of the operand that's transformed whole. It's at most 2^39 words, or 4 TiB, since no
// transform is longer than 2^39.
pub type FactorWords = layout.FactorWords
pub const max_factor_words = layout.max_factor_words

// A width of piece from 24 to 171 bits, 2 to 7 primes, and a transform of 2^6 to 2^39 columns.
pub type Shape = layout.Shape
pub type PieceBits = layout.PieceBits
pub type PrimeCount = primes.PrimeCount
pub type LogLength = layout.LogLength

// Why a shape isn't accepted: `:transform_too_short` or `:primes_too_small`.
pub type Refusal = layout.Refusal

// Returns `a * b`, using several threads if it's long. Besides the result, it allocates at most
// `Plan.new(a.size, b.size).scratch_bytes()`.
pub fn multiply(a: [u64], b: [u64]) -> List<u64> {
  require min(a.size, b.size) <= max_factor_words

  claim result.size == a.size + b.size
  claim if Plan.new(a.size, b.size).shape() is none { value(result) == value(a) * value(b) }

  chosen = Plan.new(a.size, b.size).layout else return schoolbook.product_of(a, b)
  transformed_product(a, b, chosen)
}

fn transformed_product(a: [u64], b: [u64], chosen: Layout) -> List<u64> {
  require min(a.size, b.size) <= chosen.factor_words

  claim result.size == a.size + b.size

  if a.size <= b.size { threaded.multiply(a, b, chosen) } else { threaded.multiply(b, a, chosen) }
}

// How to multiply a factor of up to `factor_words` by a number of any size. It holds no memory.
pub type Plan { pub readonly factor_words: FactorWords, layout: Layout?, origin: Origin }
  claim if @layout is some(layout) { layout.factor_words == @factor_words }
  claim if @origin is :new(longer) { @layout == planner.choose(@factor_words, longer, :once) }

// Which function made a plan. `new` has the size of the longer operand that it was given.
type Origin = new(Size) | for_keeping | with_shape

// Makes the plan that's likely to be fastest for operands of these sizes, in either order.
pub fn Plan.new(a_words: Size, b_words: Size) -> Plan {
  require min(a_words, b_words) <= max_factor_words

  claim result.factor_words == min(a_words, b_words) and result.origin is :new(_)
  claim planner.suits_any_operand(result.layout, result.factor_words)

  factor_words = min(a_words, b_words)
  longer = max(a_words, b_words)
  Plan { factor_words, layout: planner.choose(factor_words, longer, :once), origin: :new(longer) }
}

// Makes the plan that's likely to be fastest for a Factor, if the numbers that it will multiply
// have about `other_words` each.
pub fn Plan.for_keeping(factor_words: FactorWords, other_words: Size) -> Plan {
  claim result.factor_words == factor_words and result.origin is :for_keeping
  claim planner.suits_any_operand(result.layout, factor_words)

  Plan {
    factor_words,
    layout: planner.choose(factor_words, other_words, :kept),
    origin: :for_keeping,
  }
}

// Makes a plan of your own choosing, unless it could give a wrong product.
pub fn Plan.with_shape(factor_words: FactorWords, shape: Shape) -> Plan fails Refusal {
  claim succeeds == (has_room(shape, factor_words) and is_within_allowance(shape, factor_words))
  claim (fails :transform_too_short) == not has_room(shape, factor_words)
  claim if succeeds {
    result.factor_words == factor_words and result.shape() == shape and result.origin is :with_shape
  }

  claim if succeeds { result.slice_words() == longest_slice(shape, factor_words) }

  // It announces two transforms of 8-byte floats for each of the shape's primes, and no others.
  claim if succeeds {
    result.scratch_bytes() == 2 * 8 * shape.primes * (1 << shape.log_length)
  }

  Plan { factor_words, layout: Layout.new(shape, factor_words), origin: :with_shape }
}

// Returns none if the plan is to use the schoolbook method.
pub fn Plan.shape(self) -> Shape? { @layout?.shape }

// Returns the most words of the other operand that one slice takes under the plan's shape, or none
// if it has no shape. Each slice costs a whole transform, so short ones are slow.
pub fn Plan.slice_words(self) -> Size? {
  claim (result is none) == (@shape() is none)

  @layout?.slice_words
}

// Returns how much scratch `multiply_into` needs. It doesn't depend on the longer operand's size. A
// Factor keeps half of this for good, and needs only the other half as scratch.
pub fn Plan.scratch_bytes(self) -> Size {
  claim result % 128 == 0

  2 * @operand_rows() * row_bytes
}

fn Plan.operand_rows(self) -> Size { @layout?.operand_rows() else 0 }

// Sets `product` to `a * b`, on this thread and without allocating. Either operand may be the
// longer. Unless the plan has a shape of your own, the method suits the sizes that it's given.
pub fn Plan.multiply_into(self, a: [u64], b: [u64], edit product: [u64], edit scratch: Scratch) {
  require min(a.size, b.size) <= @factor_words, product.size == a.size + b.size
  require scratch.bytes() >= @scratch_bytes()

  claim never allocates
  claim scratch.bytes() == (old scratch).bytes()
  claim scratch.is_untouched_beyond(@scratch_bytes(), old scratch)
  claim if @shape() is none { value(product) == value(a) * value(b) }

  // It runs the method of the operands' own plan, unless that needs more scratch or the caller
  // chose the shape.
  spec own = Plan.new(a.size, b.size)
  spec suits = @origin is not :with_shape and own.scratch_bytes() <= @scratch_bytes()
  spec due = if suits { own.layout } else { @layout }
  claim before slices.multiply(_, _, running, _, _) { running == due }
  claim before schoolbook.multiply(_, _, _) { due is none }
  claim if due is none { value(product) == value(a) * value(b) }
  claim before slices.multiply(_, sliced, running, _, _) { slices_least(a, b, sliced, running) }

  match @method_for(min(a.size, b.size), max(a.size, b.size), :once) {
    :schoolbook => schoolbook.multiply(a, b, edit product)
    :planned(chosen) | :fresh(chosen) =>
      transformed_product_into(a, b, chosen, edit product, edit scratch)
  }
}

fn transformed_product_into(
  a: [u64],
  b: [u64],
  chosen: Layout,
  edit product: [u64],
  edit scratch: Scratch,
) {
  proved require min(a.size, b.size) <= chosen.factor_words, product.size == a.size + b.size
  proved require scratch.rows.size >= 2 * chosen.operand_rows()

  // The longer operand is transformed whole if it can be, since that leaves the fewest slices.
  (short, long) = if a.size <= b.size { (a, b) } else { (b, a) }
  (factor, other) = if long.size <= chosen.factor_words { (long, short) } else { (short, long) }
  edit rows = scratch.rows[..2 * chosen.operand_rows()]
  slices.multiply(factor, other, chosen, edit product, edit rows)
}

// Each slice costs a whole transform, so no more is sliced than the layout makes necessary.
spec fn slices_least(a: [u64], b: [u64], sliced: [u64], running: Layout) -> Bool {
  (a.size > running.factor_words or sliced.size <= b.size)
    and (b.size > running.factor_words or sliced.size <= a.size)
}

// How one product is worked out. `planned` has the plan's layout, which a Factor's spectra are in.
// `fresh` has the layout that the operands would get by themselves.
type Method = schoolbook | planned(Layout) | fresh(Layout)

// Returns the method that's likely to be fastest within what this plan or its Factor announces.
// Unless the factor is kept, it has to be the shorter operand. It's inline so that each caller has
// only the code for its own `use`, which shows in the shortest products.
inline fn Plan.method_for(self, factor_size: FactorWords, other_size: Size, use: Use) -> Method {
  require factor_size <= @factor_words

  spec own_plan = Plan.new(factor_size, other_size)
  claim if use is :kept and result is :fresh(chosen) {
    @origin is not :with_shape
      and chosen == own_plan.layout
      and 2 * own_plan.scratch_bytes() <= @scratch_bytes()
  }

  if @origin is not :with_shape and @own_method(factor_size, other_size, use) is some(own) {
    // A fresh product needs room for two operands, and a Factor announces room for only one.
    needed_rows = if own is :fresh(chosen) { 2 * chosen.operand_rows() } else { 0 }
    announced_rows = if use is :kept { @operand_rows() } else { 2 * @operand_rows() }
    if needed_rows <= announced_rows { return own }
  }

  planned = @layout else return :schoolbook
  if use is :once or planner.beats_schoolbook(planned, factor_size, other_size) {
    :planned(planned)
  } else {
    :schoolbook
  }
}

// Returns the method of the operands' own plan, or none if it has nothing to add to this one.
inline fn Plan.own_method(self, factor_size: FactorWords, other_size: Size, use: Use) -> Method? {
  require factor_size <= @factor_words

  if use is :kept {
    return :fresh(try planner.faster_fresh_layout(try @layout, factor_size, other_size))
  }

  // At the plan's own sizes, planning again would only find the same layout.
  if factor_size == @factor_words and @origin == :new(other_size) { return none }

  :fresh(planner.choose(factor_size, other_size, :once) else return :schoolbook)
}

// A number that has been transformed once, which saves up to a third of the work in a product that
// uses its spectra. On short operands another method may be faster, and it then uses that. It never
// changes, so threads can share it, each with its own scratch.
pub type Factor { pub readonly words: List<u64>, plan: Plan, spectra: List<Row> }
  claim @words.size <= @plan.factor_words and @spectra.size == @plan.operand_rows()

pub fn Factor.new(take words: List<u64>, plan: Plan) -> Factor {
  require words.size <= plan.factor_words

  claim result.words == old words
  claim 2 * result.scratch_bytes() == plan.scratch_bytes()

  spectra = if plan.layout is some(chosen) {
    threaded.spectra_of(words, chosen)
  } else {
    List<Row>()
  }

  Factor { words, plan, spectra }
}

// Returns how much scratch `multiply_into` needs, whatever the other operand's size.
pub fn Factor.scratch_bytes(self) -> Size { @plan.operand_rows() * row_bytes }

// Returns the factor times `other`, using several threads if it's long. Besides the result, it
// allocates at most `scratch_bytes()`.
pub fn Factor.multiply(self, other: [u64]) -> List<u64> {
  spec method = @plan.method_for(@words.size, other.size, :kept)
  claim result.size == @words.size + other.size
  claim if method is :schoolbook { value(result) == value(@words) * value(other) }

  match @plan.method_for(@words.size, other.size, :kept) {
    :schoolbook => schoolbook.product_of(@words, other)
    :planned(chosen) => threaded.multiply_kept(@spectra, @words.size, other, chosen)
    :fresh(chosen) => transformed_product(@words, other, chosen)
  }
}

// Sets `product` to the factor times `other`, on this thread and without allocating.
pub fn Factor.multiply_into(self, other: [u64], edit product: [u64], edit scratch: Scratch) {
  require product.size == @words.size + other.size, scratch.bytes() >= @scratch_bytes()

  claim never allocates
  claim scratch.bytes() == (old scratch).bytes()

  spec method = @plan.method_for(@words.size, other.size, :kept)
  claim if method is :schoolbook { value(product) == value(@words) * value(other) }

  // A fresh product runs as it would under the operands' own plan, which announces no more scratch.
  spec own = Plan.new(@words.size, other.size)
  claim before slices.multiply(_, sliced, running, _, _) {
    running == own.layout
      and own.scratch_bytes() <= @scratch_bytes()
      and slices_least(@words, other, sliced, running)
  }

  claim if method is :fresh(_) {
    scratch.is_untouched_beyond(own.scratch_bytes(), old scratch)
  }

  match @plan.method_for(@words.size, other.size, :kept) {
    :schoolbook => schoolbook.multiply(@words, other, edit product)
    :planned(chosen) =>
      slices.multiply_kept(@spectra, @words.size, other, chosen, edit product, edit scratch.rows)
    :fresh(chosen) => transformed_product_into(@words, other, chosen, edit product, edit scratch)
  }
}

// Working memory, which can be used again with any plan or converter that needs no more.
pub type Scratch { rows: List<Row> }

// Pass it a `scratch_bytes()`. Any other size is rounded down to a multiple of 64.
pub fn Scratch.new(bytes: Size) -> Scratch {
  claim result.bytes() == bytes - bytes % 64

  Scratch { rows: List.filled(bytes / row_bytes, zero_row) }
}

pub fn Scratch.bytes(self) -> Int { @rows.size * row_bytes }

// Says that a call has left alone any scratch beyond what was announced.
spec fn Scratch.is_untouched_beyond(self, announced_bytes: Size, before: Scratch) -> Bool {
  announced = announced_bytes / row_bytes
  announced <= min(@rows.size, before.rows.size)
    and identical(@rows[announced..], before.rows[announced..])
}
