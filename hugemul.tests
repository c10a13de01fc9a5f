import cores
import random
import sim
import tasks
import ./plain { Pattern, operand }

const full = u64.max_value()

type UpTo400Words = Int where 0 <= it <= 400
type SmallLogLength = Int where 6 <= it <= 11

// A NaN spoils any answer that it's read into, and shows which rows were never written.
pub fn spoiled_scratch(bytes: Size) -> Scratch {
  var scratch = Scratch.new(bytes)
  scratch.rows.fill(Row.filled(F64.nan()))
  scratch
}

// Starts with rubbish in the output and in the scratch, which is just the size that was announced.
fn by_plan(plan: Plan, a: [u64], b: [u64]) -> List<u64> {
  var product = operand(:noise, a.size + b.size), scratch = spoiled_scratch(plan.scratch_bytes())
  plan.multiply_into(a, b, edit product, edit scratch)
  product
}

// Starts with rubbish in the output and in the scratch, which is just the size that was announced.
fn by_factor(factor: Factor, other: [u64]) -> List<u64> {
  var product = operand(:noise, factor.words.size + other.size)
  var scratch = spoiled_scratch(factor.scratch_bytes())
  expect sim.bytes_allocated(() => factor.multiply_into(other, edit product, edit scratch)) == 0
  product
}

// Returns how many bytes a product of these operands allocates besides its result.
fn scratch_taken(a: [u64], b: [u64], work: fn() -> List<u64>) -> Int {
  sim.bytes_allocated(() => { _ = work() }) - 8 * (a.size + b.size)
}

fn shaped(
  factor_words: FactorWords,
  piece_bits: PieceBits,
  primes: PrimeCount,
  log_length: LogLength,
) -> Plan fails Refusal {
  Plan.with_shape(factor_words, Shape { piece_bits, primes, log_length })
}

// README.md's table of the bits that a column may have, under 2 to 7 primes.
fn column_bits(primes: PrimeCount) -> Int { [92, 137, 183, 228, 272, 315][primes - 2] }

// Returns the fewest primes that hold a column of this many bits, or all seven if none do.
fn primes_for(bits: Int) -> PrimeCount {
  for primes in 2..7 {
    if bits <= column_bits(primes) { return primes }
  }

  7
}

// Returns a size of up to `most`, with each count of bits as likely as the others.
fn any_size(most: Size, edit rng: random.Rng) -> Size {
  rng.below((most >> rng.below(most.bit_width() + 1)) + 1)
}

// Products under the planner's plans.

test multiply {
  [], []                     => []
  [], [7, 8]                 => [0, 0]
  [6], [7]                   => [42, 0]
  [6, 0], [7]                => [42, 0, 0]
  [full], [full]             => [1, full - 1]
  [full, full], [full, full] => [1, 0, full - 1, full]
}

test "any words multiply as they do on paper" (a: List<u64>, b: List<u64>) {
  expect multiply(a, b) == plain.product(a, b)
}

test "short operands of every pattern" {
  a = operand(each(Pattern.all), each(1, 2, 9), seed: 1)
  b = operand(each(Pattern.all), each(1, 3, 20), seed: 2)
  expect multiply(a, b) == plain.product(a, b)
}

test "the planner's products, on both sides of each change of plan" {
  pattern = each(Pattern.ones, Pattern.noise)
  ratio = each(1, 5)
  var changes = 0
  for size in 2..700 {
    if Plan.new(size, ratio * size).shape() == Plan.new(size - 1, ratio * (size - 1)).shape() {
      continue
    }

    changes += 1
    for short in [size - 1, size] {
      a = operand(pattern, short, seed: 1)
      b = operand(pattern, ratio * short, seed: 2)
      expect multiply(a, b) == plain.product(a, b)
    }
  }

  expect changes >= 5
}

test "the planner's products, for any sizes and patterns" (
  sizes: (UpTo400Words, UpTo400Words),
  patterns: (Pattern, Pattern),
  seed: Int,
) {
  a = operand(patterns.0, 2 * sizes.0, seed)
  b = operand(patterns.1, 5 * sizes.1)
  expect multiply(a, b) == plain.product(a, b)
}

// 51,906 words hold a million decimal digits.
test "a million digits, with every bit set" {
  short = each(300, 51_906)
  expect multiply(operand(:ones, 51_906), operand(:ones, short))
    == plain.product_of_ones(short, 51_906)
}

test "a million digits of noise" {
  a = operand(:noise, each(300, 51_906), seed: 1)
  b = operand(:noise, 51_906, seed: 2)
  expected = plain.checksum(a) * plain.checksum(b) % plain.checksum_modulus
  expect plain.checksum(multiply(a, b)) == expected
}

test "a square, and a product whose operands differ in one bit" {
  a = operand(each(Pattern.all), each(60, 333, 1500))
  var b = copy a
  b[a.size - 1] ^= each(u64(0), 1)
  expected = plain.product(a, b)
  expect multiply(a, b) == expected

  // The second keeps to a shape that is longer than they need.
  roomy = Plan.new(2 * a.size, 9 * a.size)
  expect by_plan(roomy, a, b) == expected
  expect by_plan(Plan { ..roomy, origin: :with_shape }, a, b) == expected
}

// What a plan reports.

test "a plan announces two transforms of floats for each prime" {
  plan = Plan.with_shape(100, Shape { piece_bits: 80, primes: 4, log_length: 8 })
  expect plan.scratch_bytes() == 2 * 4 * 256 * 8
  expect Scratch.new(plan.scratch_bytes()).bytes() == plan.scratch_bytes()
}

test "Plan.new announces only the part of its shape that it uses, and other plans all of it" {
  shape = Shape { piece_bits: 83, primes: 4, log_length: 17 }
  (plan, slice_words, bytes) = each(
    (Plan.new(52_000, 52_000), 52_000, 5_242_880),
    (Plan.with_shape(52_000, shape), 117_984, 8_388_608),
    (Plan.for_keeping(52_000, 52_000), 117_984, 8_388_608),
  )
  expect plan.shape() == shape and plan.slice_words() == slice_words
  expect plan.scratch_bytes() == bytes
}

test "the longest operands have a plan" {
  by_one_word = Plan.new(1 << 56, 1)
  expect by_one_word.shape() is none and by_one_word.scratch_bytes() == 0

  longest = Plan.new(1 << 56, 1 << 39)
  expect longest.shape() is not none and longest.factor_words == 1 << 39
}

test "a shape's slices are as long as the factor leaves room for" {
  expect shaped(81_920, 80, 4, 16).slice_words() == 1
  expect shaped(80_920, 80, 4, 16).slice_words() == 1001
  expect shaped(40_000, 80, 4, 16).slice_words() == 41_921
  expect shaped(81_921, 80, 4, 16) fails :transform_too_short
}

test "a plan with no shape has no slices" {
  expect each(Plan.new(1, 1), Plan.for_keeping(1, 1)).slice_words() is none
}

test "an operand is taken in one slice if it has a plan's slice_words, and in two if it has more" {
  plan = each(
    Plan.new(1000, 1000),
    Plan.new(300, 50_000),
    Plan.for_keeping(900, 100),
    shaped(20, 64, 3, 6),
  )
  chosen = plan.layout else panic("the plan has a shape")
  most = plan.slice_words() else panic("the plan has slices")
  for extra in 0..=1 {
    other = operand(:zeros, most + extra)
    var product = copy other, count = 0
    slices.each_slice(0, other, chosen, edit product, (_, _, edit _) => { count += 1 })
    expect count == 1 + extra
  }
}

// Shapes of your own.

test "a shape is refused if its own primes can't hold its columns" {
  expect shaped(52_000, 64, 3, 17) fails :primes_too_small
  expect shaped(52_000, 64, 3, 15) fails :transform_too_short
  expect shaped(20, 66, 3, 6).scratch_bytes() == 3072
  expect shaped(20, 67, 3, 6) fails :primes_too_small
  expect shaped(2, 157, 7, 6).scratch_bytes() == 7168
  expect shaped(2, 171, 7, 6) fails :primes_too_small
}

test "a transform that's too short is refused in plain words" {
  expect "{Refusal.transform_too_short}"
    == "the transform has no room for the factor and a word of the other operand"
}

test "narrower pieces or another prime make room for the same factor" {
  (piece_bits, primes, bytes) = each((60, 3, 6_291_456), (64, 4, 8_388_608))
  plan = shaped(52_000, piece_bits, primes, 17)
  expect plan.scratch_bytes() == bytes

  ones = operand(:ones, 52_000)
  expect by_plan(plan, ones, ones) == [u64(1)] + operand(:zeros, 51_999) + [full - 1] + ones[1..]
}

test "every shape of the shortest transform is exact if it's accepted" {
  primes = each(2..=7)
  pattern = each(Pattern.ones, Pattern.noise)
  var accepted = 0
  for piece_bits in 24..=171 {
    a = operand(pattern, piece_bits / 2, seed: 1)
    b = operand(pattern, piece_bits + 3, seed: 2)
    plan = shaped(a.size, piece_bits, primes, 6) catch _ { continue }
    expect by_plan(plan, a, b) == plain.product(a, b)
    accepted += 1
  }

  expect accepted == (column_bits(primes) - 5) / 2 - 23
}

test "any accepted plan is exact for any operands that it takes" (
  piece_bits: layout.PieceBits,
  sizes: (UpTo400Words, UpTo400Words, UpTo400Words),
  patterns: (Pattern, Pattern),
  spare: (Bool, Bool),
) {
  a = operand(patterns.0, sizes.0, seed: piece_bits)
  b = operand(patterns.1, 3 * sizes.1)
  factor_words = min(a.size, b.size) + sizes.2 / 8
  shape = Shape {
    piece_bits,
    primes: min(primes_for(2 * piece_bits + 11) + Int(spare.0), 7),
    log_length: max((64 * factor_words / piece_bits + 3).bit_width(), 6) + Int(spare.1),
  }

  plan = Plan.with_shape(factor_words, shape) catch _ { return }
  expect by_plan(plan, a, b) == plain.product(a, b)
}

test "operands that end at, just before and just after the end of a slice" {
  plan = Plan.with_shape(20, Shape { piece_bits: 64, primes: 3, log_length: 6 })
  a = operand(each(Pattern.all), each(0, 1, 20), seed: 1)
  b = operand(each(Pattern.ones, Pattern.runs), each(0, 44, 45, 46, 90, 91), seed: 2)
  expect by_plan(plan, a, b) == plain.product(a, b)
  expect by_plan(plan, b, a) == plain.product(a, b)
}

// This is one transform. With the factor taken in slices it would be 65,536, and run out of time.
test "a factor that fills its transform is multiplied by one word, in either order" {
  plan = Plan.with_shape(1 << 16, Shape { piece_bits: 64, primes: 3, log_length: 16 })
  a = operand(:noise, plan.factor_words, seed: 1)
  b = operand(:noise, 1, seed: 2)
  expect by_plan(plan, a, b) == plain.product(a, b)
  expect by_plan(plan, b, a) == plain.product(a, b)
}

// Each of these has a column of just under 2^column_bits, or half of that if the terms' bits
// leave an odd number for the two pieces.
test "every bit is set, and the primes have no bit to spare" {
  primes = each(2..=7)
  log_terms = each(6..=15)
  piece_bits = (column_bits(primes) - log_terms) / 2
  shape = Shape { piece_bits, primes, log_length: log_terms + 1 }
  ones = operand(:ones, (piece_bits << log_terms) / 64)
  plan = Plan.with_shape(ones.size, shape)
  expect by_plan(plan, ones, ones) == plain.product_of_ones(ones.size, ones.size)

  wider = Shape { ..shape, piece_bits: piece_bits + 1 }
  expect Plan.with_shape(ones.size, wider) fails :primes_too_small
}

test "each width of piece that has code of its own is exact" (
  piece_bits: layout.QuickBits,
  sizes: (UpTo400Words, UpTo400Words),
  patterns: (Pattern, Pattern),
) {
  a = operand(patterns.0, sizes.0, seed: piece_bits)
  b = operand(patterns.1, 5 * sizes.1)
  plan = Plan.with_shape(a.size, Shape { piece_bits, primes: 4, log_length: 9 })
  expect by_plan(plan, a, b) == plain.product(a, b)
  expect Factor.new(a, plan).multiply(b) == plain.product(a, b)
}

test "a product that's shared out among threads is the same as one that isn't" {
  (piece_bits, primes) = each((24, 2), (63, 3), (80, 4), (84, 4), (153, 7))
  a = operand(each(Pattern.all), 700, seed: 1)
  b = operand(each(Pattern.ones, Pattern.runs), 12_000, seed: 2)
  plan = Plan.with_shape(a.size, Shape { piece_bits, primes, log_length: 12 })
  expect Factor.new(a, plan).multiply(b) == by_plan(plan, a, b)
}

// One plan or one scratch for products of many sizes.

test "one large scratch serves plans of different shapes in turn" {
  var scratch = Scratch.new(1 << 20)
  for size in [600, 10, 150, 333, 600] {
    a = operand(:noise, size, seed: size)
    var product = operand(:ones, 2 * size)
    Plan.new(size, size).multiply_into(a, a, edit product, edit scratch)
    expect product == plain.product(a, a)
  }
}

// With the plan's own transform for each of these products, this would run out of time.
test "short operands don't pay for the whole of a long plan" {
  plan = Plan.new(1_000_000, 1_000_000)
  expect plan.scratch_bytes() == 109_051_904

  var scratch = Scratch.new(plan.scratch_bytes()), product = [full, full]
  for _ in 0..100_000 { plan.multiply_into([3], [5], edit product, edit scratch) }
  expect product == [15, 0]
}

test "a plan's scratch is enough even where the operands' own plan would announce more" {
  set_time_limit(120s)
  plan = Plan.new(400, 300_000)
  expect plan.scratch_bytes() == 524_288
  expect Plan.new(133, 100_000).scratch_bytes() == 983_040

  sizes = each((133, 100_000), (400, 900_000), (200, 200), (1, 300_000), (0, 5))
  pattern = each(Pattern.noise, Pattern.ones)
  (a, b) = (operand(pattern, sizes.0, seed: 1), operand(pattern, sizes.1, seed: 2))
  expected = multiply(a, b)
  var scratch = Scratch.new(plan.scratch_bytes())
  for (x, y) in [(a[..], b[..]), (b[..], a[..])] {
    var product = List.filled(a.size + b.size, full)
    expect sim.bytes_allocated(() => plan.multiply_into(x, y, edit product, edit scratch)) == 0
    expect product == expected
  }
}

// Checks a product, and returns how far it reached into a scratch that has plenty to spare.
fn bytes_reached(plan: Plan, a: [u64], b: [u64]) -> Int {
  var product = operand(:noise, a.size + b.size)
  var scratch = spoiled_scratch(plan.scratch_bytes() + (1 << 20))
  plan.multiply_into(a, b, edit product, edit scratch)
  expect product == plain.product(a, b)

  last = scratch.rows.find_last_where(row => not row.lane.all(x => x.is_nan())) else return 0
  (last + 1) * row_bytes
}

// How far a product reaches shows how long its transform was.
test "under one plan, any operands take the scratch of their own plan, or at most the announced" (
  planned: (UpTo400Words, UpTo400Words),
  is_kept: Bool,
  sizes: (UpTo400Words, UpTo400Words),
  patterns: (Pattern, Pattern),
) {
  plan = if is_kept {
    Plan.for_keeping(2 * planned.0, 5 * planned.1)
  } else {
    Plan.new(2 * planned.0, 5 * planned.1)
  }

  short = operand(patterns.0, plan.factor_words * (400 - sizes.0) / 400, seed: 1)
  other = operand(patterns.1, 7 * sizes.1, seed: 2)
  own = Plan.new(short.size, other.size)
  for reached in [bytes_reached(plan, short, other), bytes_reached(plan, other, short)] {
    expect reached <= min(own.scratch_bytes(), plan.scratch_bytes())
  }
}

test "a shape of your own runs even on one word by one" {
  expect bytes_reached(shaped(1000, 80, 4, 12), [3], [5]) >= 4 * (1 << 11) * 8
}

// A kept factor's products.

type Operand { pattern: Pattern, size: UpTo400Words }
type Operands = List<Operand> where it.size <= 6

test "a kept factor multiplies any run of operands, in one scratch" (
  kept: Operand,
  expected_size: UpTo400Words,
  others: Operands,
) {
  words = operand(kept.pattern, kept.size)
  factor = Factor.new(words, Plan.for_keeping(words.size, expected_size))
  var scratch = Scratch.new(factor.scratch_bytes())
  for seed, each_other in others {
    other = operand(each_other.pattern, 3 * each_other.size, seed)
    var product = operand(:ones, words.size + other.size)
    factor.multiply_into(other, edit product, edit scratch)
    expect product == plain.product(words, other)
  }
}

test "a kept factor may be longer than what it multiplies, or shorter than was planned" {
  pattern = each(Pattern.ones, Pattern.noise)
  plan = Plan.for_keeping(900, each(100, 900))
  expect plan.shape() is not none

  words = operand(pattern, each(0, 450, 900), seed: 1)
  other = operand(pattern, each(0, 1, 100, 2000), seed: 2)
  expect Factor.new(words, plan).multiply(other) == plain.product(words, other)
}

// The schoolbook method would run out of time here, and so would slices of the 17 words that fit
// beside this factor in the shortest transform.
test "a factor that was kept for short operands multiplies a long one too" {
  ones = operand(:ones, 86_000)
  factor = Factor.new(ones, Plan.for_keeping(ones.size, each(0, 1, 16)))
  expect factor.multiply(ones) == plain.product_of_ones(ones.size, ones.size)
}

test "a factor that's far shorter than its plan announces the same, and is exact" {
  factor = Factor.new(operand(:ones, 5000), Plan.for_keeping(52_000, 5_200_000))
  expect factor.scratch_bytes() == 33_554_432

  other = operand(:ones, 30_000)
  expected = [u64(1)] + operand(:zeros, 4999) + other[..25_000] + [full - 1] + other[..4999]
  expect factor.multiply(other) == expected
  expect by_factor(factor, other) == expected
}

test "a kept factor's scratch is enough even where the operands' own plan would announce more" {
  factor = Factor.new(operand(:ones, 133), Plan.new(400, 300_000))
  expect factor.scratch_bytes() == 262_144 < Plan.new(133, 100_000).scratch_bytes()

  other = operand(:ones, 100_000)
  expect by_factor(factor, other) == plain.product_of_ones(133, 100_000)
  expect factor.multiply(other) == plain.product_of_ones(133, 100_000)
}

test "a kept factor of any size is exact, within the scratch that it announced" (
  planned: (UpTo400Words, UpTo400Words),
  is_kept: Bool,
  patterns: (Pattern, Pattern),
  seed: Int,
) {
  var rng = random.new(seed)
  (most, expected) = (5 * planned.0, 20 * planned.1)
  plan = if is_kept { Plan.for_keeping(most, expected) } else { Plan.new(most, expected) }
  words = operand(patterns.0, rng.below(plan.factor_words + 1), seed: 1)
  factor = Factor.new(words, plan)
  for other in [
    operand(patterns.1, any_size(1000, edit rng), seed: 2),
    operand(patterns.1, rng.below(1000), seed: 3),
    words,
  ] {
    product = multiply(words, other)
    expect by_factor(factor, other) == product and factor.multiply(other) == product
    expect scratch_taken(words, other, () => factor.multiply(other)) <= factor.scratch_bytes()
  }
}

test "several threads use one kept factor at the same time" {
  words = operand(:noise, 300)
  factor = Factor.new(words, Plan.for_keeping(300, each(300, 30_000)))
  others = List.filled_by(8, seed => operand(:noise, 100 * seed, seed))
  products = cores.map(others, other => factor.multiply(other))
  expect products == others.map(other => plain.product(words, other))
}

// A kept factor's choice of method.

test "a factor that's far shorter than was planned uses the schoolbook method" {
  expect Plan.for_keeping(50_000, 50_000).method_for(1, each(100, 100_000), :kept) is :schoolbook
}

test "a factor with a small transform uses it on a long operand" {
  expect Plan.new(100, 100).method_for(100, 100_000, :kept) is :planned(_)
}

test "a kept factor leaves its spectra aside on short operands, and not at its plan's sizes" {
  plan = Plan.for_keeping(52_000, 5_200_000)
  (factor_size, other_size) = each((5000, 30_000), (5000, 1000), (52_000, 100), (71, 71))
  expect plan.method_for(factor_size, other_size, :kept) is :fresh(_)
  expect plan.method_for(52_000, 5_200_000, :kept) is :planned(_)

  own_shape = Plan.with_shape(52_000, plan.shape() else panic("the plan has a shape"))
  expect own_shape.method_for(factor_size, other_size, :kept) is not :fresh(_)
}

// Counts the steps on rows that the slices' transforms take. Each is about as slow as one of the
// schoolbook method's products of two words, or up to four times slower in the shortest transform.
fn transform_steps(chosen: Layout, factor_size: Size, other_size: Size) -> Int {
  rows = chosen.rows_for(factor_size, chosen.even_slice_words(other_size))
  other_size.ceil_div(chosen.slice_words) * 2 * chosen.shape.primes * rows * chosen.shape.log_length
}

test "a kept factor never picks a method that's many times the work of the other" (
  piece_bits: layout.PieceBits,
  log_length: SmallLogLength,
  sixty_fourths: u8,
  halvings: u8,
) {
  words = (piece_bits << log_length) / 64 * (Int(sixty_fourths) % 64) / 64
  shape = Shape { piece_bits, primes: primes_for(2 * piece_bits + log_length - 1), log_length }
  plan = Plan.with_shape(words, shape) catch _ { return }
  chosen = plan.layout else panic("a plan with a shape has a layout")
  factor_size = words >> (halvings % 12)
  for size in [1, 10, 100, 1000, 10_000, 100_000] {
    by_schoolbook = factor_size * size
    by_transform = transform_steps(chosen, factor_size, size)
    picked = if plan.method_for(factor_size, size, :kept) is :schoolbook {
      by_schoolbook
    } else {
      by_transform
    }

    expect picked <= 4 * min(by_schoolbook, by_transform)
  }
}

// A fresh product transforms its shorter operand too, which is half as many steps as a slice.
fn fresh_steps(a_size: Size, b_size: Size) -> Int {
  (short, long) = (min(a_size, b_size), max(a_size, b_size))
  chosen = Plan.new(short, long).layout else return short * long
  transform_steps(chosen, short, long) + transform_steps(chosen, short, chosen.slice_words) / 2
}

fn kept_steps(plan: Plan, factor_size: Size, other_size: Size) -> Int {
  match plan.method_for(factor_size, other_size, :kept) {
    :schoolbook => factor_size * other_size
    :planned(chosen) => transform_steps(chosen, factor_size, other_size)
    :fresh(_) => fresh_steps(factor_size, other_size)
  }
}

test "a kept factor does at most twice the work of a fresh product that fits in its scratch" (
  is_kept: Bool,
  seed: Int,
) {
  var rng = random.new(seed)
  for _ in 0..100 {
    planned = (any_size(1 << 30, edit rng), any_size(1 << 30, edit rng))
    plan = if is_kept {
      Plan.for_keeping(planned.0, planned.1)
    } else {
      Plan.new(planned.0, planned.1)
    }

    for factor_size in [plan.factor_words, any_size(plan.factor_words, edit rng)] {
      for other_size in [planned.1, any_size(1 << 30, edit rng)] {
        if 2 * Plan.new(factor_size, other_size).scratch_bytes() > plan.scratch_bytes() { continue }

        // A step takes about a nanosecond.
        expect kept_steps(plan, factor_size, other_size)
          <= 2 * fresh_steps(factor_size, other_size) + 2000
      }
    }
  }
}

// Memory.

test "a scratch's size is rounded down to a multiple of 64" {
  expect Scratch.new(63).bytes() == 0 and Scratch.new(127).bytes() == 64
}

test "a product allocates its result and no more than the announced scratch" {
  // A short product needs room for the factor under only one of its four primes at a time.
  (a_words, b_words, eighths) = each((3, 500, 8), (200, 200, 5), (100, 20_000, 8), (5000, 7000, 8))
  a = operand(:noise, a_words, seed: 1)
  b = operand(:noise, b_words, seed: 2)
  result_bytes = 8 * (a_words + b_words)
  announced = Plan.new(a_words, b_words).scratch_bytes()
  expect sim.bytes_allocated(() => { _ = multiply(a, b) }) == result_bytes + announced * eighths / 8

  // A kept factor needs all of it only if a slice is full.
  factor = Factor.new(a, Plan.for_keeping(a_words, b_words))
  expect sim.bytes_allocated(() => { _ = factor.multiply(b) })
    <= result_bytes + factor.scratch_bytes()
  slice = operand(:noise, factor.plan.layout?.slice_words else 1)
  expect sim.bytes_allocated(() => { _ = factor.multiply(slice) })
    == 8 * (a_words + slice.size) + factor.scratch_bytes()
}

test "a long square allocates half of the announced scratch" {
  a = operand(:noise, 5000)
  expect sim.bytes_allocated(() => { _ = multiply(a, a) })
    == 16 * a.size + Plan.new(a.size, a.size).scratch_bytes() / 2
}

test "under any shape, no call allocates more than was announced" (
  piece_bits: layout.PieceBits,
  log_length: SmallLogLength,
  sixty_fourths: (u8, u8, u8),
) {
  // The factor fills up to three quarters of the transform, and the other up to four of them.
  words = (piece_bits << log_length) / 64
  shape = Shape { piece_bits, primes: primes_for(2 * piece_bits + log_length - 1), log_length }
  plan = Plan.with_shape(words * (sixty_fourths.0 % 49) / 64, shape) catch _ { return }
  chosen = plan.layout else panic("a plan with a shape has a layout")
  a = operand(:noise, max(plan.factor_words - sixty_fourths.1 % 4 * words / 8, 0), seed: 1)
  b = operand(:noise, min(words * sixty_fourths.2 / 64, 9 * chosen.slice_words), seed: 2)
  expect scratch_taken(a, b, () => threaded.multiply(a, b, chosen)) <= plan.scratch_bytes()

  // It copies the words too, since they're used again here.
  expect sim.bytes_allocated(() => { _ = Factor.new(a, plan) })
    == 8 * a.size + plan.scratch_bytes() / 2
  factor = Factor.new(a, plan)
  expect scratch_taken(a, b, () => factor.multiply(b)) <= factor.scratch_bytes()
}

test "a long product has room for only a half or a quarter of its factor's spectrum" {
  set_time_limit(120s)
  (log_length, spare_blocks) = each((16, 9), (17, 8), (22, 4))
  shape = Shape { piece_bits: 24, primes: 2, log_length }
  plan = Plan.with_shape(5, shape)
  chosen = plan.layout else panic("a plan with a shape has a layout")

  // This needs nine of the sixteen blocks.
  a = operand(:ones, 5)
  b = List.filled((24 << log_length) / 128, full)
  taken = scratch_taken(a, b, () => threaded.multiply(a, b, chosen))
  expect taken == (9 + spare_blocks) * plan.scratch_bytes() / 32
}

// A caller's mistakes.

type Misuse = short_scratch | long_factor | short_product | long_product

test "a call that doesn't match its plan panics, and gives no wrong answer" {
  sim.allow_panics(1)
  misuse = each(Misuse.all)
  plan = Plan.new(200, 200)
  a = operand(:ones, 200 + Int(misuse is :long_factor))
  product_size = 2 * a.size + Int(misuse is :long_product) - Int(misuse is :short_product)
  bytes = plan.scratch_bytes() - Int(misuse is :short_scratch)
  expect tasks.isolated(() => {
    var product = operand(:zeros, product_size), scratch = Scratch.new(bytes)
    plan.multiply_into(a, a, edit product, edit scratch)
  }) fails tasks.StopReport { reason: :panic, .. }
}

test "a call that doesn't match its kept factor panics" {
  sim.allow_panics(1)
  misuse = each(Misuse.all)
  plan = Plan.for_keeping(200, 200)
  a = operand(:ones, 200 + Int(misuse is :long_factor))
  product_size = 2 * a.size + Int(misuse is :long_product) - Int(misuse is :short_product)
  bytes = plan.scratch_bytes() / 2 - Int(misuse is :short_scratch)
  expect tasks.isolated(() => {
    var product = operand(:zeros, product_size), scratch = Scratch.new(bytes)
    Factor.new(a, plan).multiply_into(a, edit product, edit scratch)
  }) fails tasks.StopReport { reason: :panic, .. }
}

test "zeros on top count against a plan, so too many of them panic" {
  sim.allow_panics(1)
  expect tasks.isolated(() => by_plan(Plan.new(1, 1), [6, 0], [7, 0])) fails tasks.StopReport {
    reason: :panic,
    ..,
  }
}

test "planning for a factor that no transform can hold panics" {
  sim.allow_panics(1)
  words = (1 << 39) + 1
  expect tasks.isolated(() => Plan.new(words, words)) fails tasks.StopReport { reason: :panic, .. }
}
