import ./plain { Pattern, operand }

const full = u64.max_value()

test multiply {
  [], []                     => []
  [], [7, 8]                 => [0, 0]
  [6], [7]                   => [42, 0]
  [6, 0], [7]                => [42, 0, 0]
  [full], [full]             => [1, full - 1]
  [full, full], [full, full] => [1, 0, full - 1, full]
}

test "any words multiply as they do on paper" (a: List<u64>, b: List<u64>) {
  expect multiply(a, b) == plain.product(a, b)
}

test "short operands of every pattern" {
  a = operand(each(Pattern.all), each(1, 2, 9), seed: 1)
  b = operand(each(Pattern.all), each(1, 3, 20), seed: 2)
  expect multiply(a, b) == plain.product(a, b)
}
