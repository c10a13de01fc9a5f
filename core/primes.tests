// By Proth's theorem, k * 2^n + 1 with k < 2^n is prime if some number's power (p - 1) / 2 is -1.
test "each modulus is a prime of at most 47 bits, with a small odd part" {
  prime = each(0..max_primes)
  p = primes[prime]
  expect p.bit_width() <= prime_bits and p % (1 << max_log_length) == 1
  expect 77 * ((p - 1) >> (p - 1).trailing_zeros()) * p + (1 << 20) < 10 << 53
  expect power(non_squares[prime], (p - 1) / 2, prime) == p - 1
  expect primes.count(other => other == p) == 1
}

test "each root of unity is a square root of the one before" {
  prime = each(0..max_primes)
  expect root_of_unity(prime, 0) == 1 and root_of_unity(prime, 1) == primes[prime] - 1
  for log_order in 1..=max_log_length {
    root = root_of_unity(prime, log_order)
    expect times(root, root, prime) == root_of_unity(prime, log_order - 1)
  }
}

test "an inverse undoes a product" (a: u32, prime: PrimeIndex) {
  expect times(Int(a) + 1, inverse(Int(a) + 1, prime), prime) == 1
}
