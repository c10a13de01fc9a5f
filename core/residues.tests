import ../plain { operand }
import ./layout { Shape }
import ./threading { this_thread }

test "a product is the same however few of the factor's blocks there's room for" {
  whole = Layout.new(Shape { piece_bits: each(64, 84), primes: 4, log_length: 13 }, 5000)
  factor = operand(:noise, each(2000, 5000), seed: 1)
  other = operand(:noise, each(1000, 2300, whole.slice_words), seed: 2)
  size = whole.rows_for(factor.size, other.size)
  var expected = List.filled(size, Row.filled(F64.nan())), spare = copy expected
  of_product<this_thread>(factor, other, whole, 1, edit expected, edit spare)
  for blocks in [1, 3, 4, 8] {
    var found = List.filled(size, Row.filled(F64.nan()))
    of_product<any_threads>(
      factor,
      other,
      whole,
      1,
      edit found,
      edit spare[..blocks * whole.shape.block_rows()],
    )
    expect found == expected
  }
}
