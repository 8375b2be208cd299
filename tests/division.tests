// The reader's proofs take it as given that the processor divides as IEEE 754 says. These try the
// divisions that `rounding.division_is_correct` covers.

import random
import ./exact { fraction, nat }
import ./model

const sign_bit: u64 = 1 << 63

fn check(digits: u64) {
  for places in 0..=22 {
    divisor = F64.from_decimal(1, places)
    expect model.value_of(divisor.bits()).compare(fraction(nat(1), 0, places)) == 0

    bits = (F64(digits) / divisor).bits()
    expect model.rounds_to(fraction(nat(digits), 0, -places), bits)
    expect (F64(digits) / -divisor).bits() == sign_bit + bits
  }
}

test "zero, and numbers around each power of two, divide correctly" {
  for width in 0..=53 {
    for digits in (u64(1) << width) - 1..=min((u64(1) << width) + 1, 1 << 53) { check(digits) }
  }
}

test "random numbers of up to 53 bits divide correctly" (seed: u64) {
  var rng = random.new(seed)
  check(rng.next() >> (11 + rng.below(53)))
}
