import big { Nat }
import ../tests/exact { fraction, nat }

test scaled {
  0  => Scaled { high: 0x8000_0000_0000_0000, low: 0 }
  1  => Scaled { high: 0xa000_0000_0000_0000, low: 0 }
  -1 => Scaled { high: 0xcccc_cccc_cccc_cccc, low: 0xcccc_cccc_cccc_cccc }
}

// Having exactly 128 bits also shows that floor_log2_pow10 is right.
test "every entry is the leading 128 bits of its power" {
  for power in min_power..=max_power {
    entry = scaled(power)
    expected = fraction(nat(1), 127 - floor_log2_pow10(power), power).floor()
    expect expected.bit_length() == 128
    expect expected.limbs == [entry.low, entry.high]
  }
}

test "a product has all of its 192 bits" (entry: Scaled, n: u64) {
  product = entry.times(n)
  expected = Nat.from_limbs([entry.low, entry.high]).mul(nat(n))
  expect Nat.from_limbs([product.low, product.middle, product.high]) == expected
}
