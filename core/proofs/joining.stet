// Why a column becomes the right limbs, on the model in proofs/limbs.

part of joining

// Each pair is a quotient and a remainder from `limbs_of_column`, in the order that it finds them.
pub proof fn column_becomes_limbs(
  radix: Radix,
  column: Int,
  v: (Int, Int, Int),
  inner: (Int, Int),
  lower: (Int, Int),
  upper: (Int, Int),
) {
  spec base = radix.base
  spec mixed = v.0 + primes[0] * (v.1 + primes[1] * v.2)
  spec (first, second, third) = (lower.1 + v.0, upper.1 + lower.0, upper.0)
  spec products = (v.2 * primes[1], (inner.1 + v.1) * primes[0], inner.0 * primes[0])

  require is_within(column, 35, capacity(limb_primes)),
    (mixed - column) % capacity(limb_primes) == 0
  require is_within(v.0, 51, primes[0]),
    is_within(v.1, 61, primes[1]),
    is_within(v.2, 53, primes[2])
  require if radix.can_divide(products.0) { radix.is_division(products.0, inner.0, inner.1) }
  require if radix.can_divide(products.1) { radix.is_division(products.1, lower.0, lower.1) }
  require if radix.can_divide(products.2) { radix.is_division(products.2, upper.0, upper.1) }

  claim first + base * (second + base * third) == column

  // So with a limb of the low slot, they add up to less than `carry` can take.
  claim is_within(first, 72, base) and is_within(second, 80, base) and is_within(third, 1, base)

  prove capacity(limb_primes) == primes[0] * primes[1] * primes[2]
  prove mixed == column
}
