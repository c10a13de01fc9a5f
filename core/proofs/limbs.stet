// Why arithmetic on limbs is exact, and how small its results are. Like proofs/rows, this is about
// a model of the code's lines in whole numbers.

part of limbs

pub spec fn Radix.largest_limb(self) -> Int { 51 * @base / 100 }

pub spec fn is_within(n: Int, hundredths: Int, whole: Int) -> Bool {
  100 * size_of(n) <= hundredths * whole
}

pub spec fn Radix.can_divide(self, n: Int) -> Bool { size_of(n) <= (1 << 48) * @base }

// What `divide` returns, if its product is `n` and it can divide that.
pub spec fn Radix.is_division(self, n: Int, quotient: Int, remainder: Int) -> Bool {
  quotient * @base + remainder == n
    and (1 << 53) * size_of(remainder) <= (1 << 52) * @base + size_of(n)
}

// `ratio` is the float for by / base, and `near` the one for quotient * base.
pub proof fn dividing_is_exact(
  radix: Radix,
  x: Int,
  by: Int,
  ratio: Int,
  quotient: Int,
  near: Int,
  unit: Int,
) {
  spec base = radix.base
  spec remainder = (x * by - near) - (quotient * base - near)

  require unit > 0, radix.can_divide(x * by)
  require is_rounded(ratio * base, by * unit), is_nearest(quotient, x * ratio, unit)
  require is_rounded(near, quotient * base)

  // Adding `rounder` lands where floats are 1 apart, and the last three steps have nothing to
  // round.
  claim size_of(quotient) < 1 << 51
  claim is_float(x * by - near, 0)
    and is_float(quotient * base - near, 0)
    and is_float(remainder, 0)
  claim radix.is_division(x * by, quotient, remainder) and is_within(remainder, 54, base)

  rows.slip_scales(x, ratio * base, by * unit)
  rows.remainder_is_small(base, x * by, x * ratio, quotient, unit, 1000)
}

// One step of `evaluate`. A limb passes `quotient` up, and gets a group or another such quotient.
pub proof fn evaluating_stays_small(
  radix: Radix,
  limb: Int,
  quotient: Int,
  remainder: Int,
  from_below: Int,
) {
  spec product = limb * radix.group_base

  require is_within(limb, 90, radix.base), size_of(from_below) <= radix.group_base

  claim radix.can_divide(product)
  claim if radix.is_division(product, quotient, remainder) {
    size_of(quotient) <= radix.group_base and is_within(remainder + from_below, 90, radix.base)
  }
}

// One lane of `carry`.
pub proof fn carrying_makes_a_limb(
  radix: Radix,
  x: Int,
  quotient: Int,
  remainder: Int,
  from_below: Int,
) {
  require is_within(x, 400, radix.base), size_of(from_below) <= 4

  claim radix.can_divide(x)
  claim if radix.is_division(x, quotient, remainder) {
    size_of(quotient) <= 4 and size_of(remainder + from_below) <= radix.largest_limb()
  }
}
