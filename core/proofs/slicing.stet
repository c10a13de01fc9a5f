// Proves that `each_slice` makes the whole product, if each slice's own product is added rightly.
// Here the schoolbook method stands in for the transforms. No product runs this code.

import ../layout { Layout }
import ../schoolbook
import ../slices { each_slice }
import ../words { place, places_multiply, value, value_of_zeros, value_splits }

// Whatever `product` held before, and wherever the layout puts the ends of the slices.
pub fn multiply_by_slices(factor: [u64], other: [u64], layout: Layout, edit product: [u64]) {
  require product.size == factor.size + other.size

  claim value(product) == value(factor) * value(other)

  spec var done = 0
  each_slice(factor.size, other, layout, edit product, (slice, filled, edit sum) => {
    invariant 0 <= done <= other.size
    invariant done == 0
      or value(product[..factor.size + done]) == value(factor) * value(other[..done])

    prove done + slice.size <= other.size and slice == other[done..done + slice.size]
    prove filled == if done == 0 { 0 } else { factor.size }
    spec before = product[..done + filled]
    prove before[done..] == sum[..filled]
    add_product(factor, slice, filled, edit sum)
    proof next_slice_follows(
      value(factor),
      other,
      done,
      before,
      before[..done] + sum,
      done + slice.size,
    )
    spec done += slice.size
  })

  proof if other.is_empty() { value_of_zeros(product) }
}

proof fn next_slice_follows(
  factor: Int,
  other: [u64],
  done: Int,
  before: [u64],
  after: [u64],
  end: Int,
) {
  require 0 <= done <= end <= other.size, done <= before.size, done <= after.size
  require before[..done] == after[..done], value(before) == factor * value(other[..done])
  require value(after[done..]) == value(before[done..]) + factor * value(other[done..end])

  claim value(after) == factor * value(other[..end])

  value_splits(before, done)
  value_splits(after, done)
  value_splits(other[..end], done)
}

// This is what a transform has to do with a slice.
fn add_product(factor: [u64], slice: [u64], filled: Size, edit sum: [u64]) {
  require filled <= factor.size, sum.size == factor.size + slice.size

  claim value(sum) == value((old sum)[..filled]) + value(factor) * value(slice)

  sum[filled..].fill(0)
  proof {
    value_splits(sum, filled)
    value_of_zeros(sum[filled..])
    places_multiply(factor.size, slice.size)
    places_multiply(filled, factor.size - filled)
    prove value(factor) * value(slice) <= place(factor.size) * (place(slice.size) - 1)
  }

  _ = schoolbook.add_multiple(edit sum, schoolbook.product_of(factor, slice), 1)
}
