import system { FakeLog, FakeStdout }

// The last digits were worked out separately, by powers modulo 10^12, and the first by powers that
// were rounded to 150 digits.
test "the demo's products end in the right digits" {
  set_time_limit(120s)
  var stdout = FakeStdout.new()
  with Console = edit stdout, Log = FakeLog.new() { expect main() == 0 }
  expect stdout.out.utf8_lossy() == """
    x = 3^2095903 = ...145495146027, in 51906 words
    Shape \{ piece_bits: 83, primes: 4, log_length: 17 } needs 5242880 bytes
    x * x = ...418053884729
    x * 2^1000000 = ...133260849152
    x * 5^1000000 = ...170654296875
    x * 7^1000000 = ...321695146027
    70-bit pieces under 3 primes: the primes can't hold the largest possible column sum
    x = 739827899128...145495146027, in 1000000 digits
    they read back as x: true
    12a4x: the byte at position 2 isn't a digit
    a converter for x keeps 1047552 bytes, and needs 3700224 of scratch
    it agrees: true
    x takes 20000 lines of 50, which begin:
    73982789912850200356003913571886781740609280530676
    53210154280121213198107189777516169044041252368176
    they read back as x: true
    a converter agrees: true

    """
}
