// Multiplies huge unsigned integers exactly.
//
// A number is a slice of 64-bit words, with the lowest first. It may be empty, or have zeros on
// top. A product always has as many words as its two operands together.

pub module

import ./core/schoolbook

// Returns `a * b`.
pub fn multiply(a: [u64], b: [u64]) -> List<u64> {
  claim result.size == a.size + b.size

  var product = List.filled(a.size + b.size, u64(0))
  schoolbook.multiply(a, b, edit product)
  product
}
