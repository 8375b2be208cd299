// Kinds of values to time and to test.

import random

const infinity_bits: u64 = 0x7ff << 52

pub type Kind = any_bits | typed | computed | whole

pub fn draw(kind: Kind, edit rng: random.Rng) -> F64 {
  match kind {
    :any_bits => F64.from_bits(rng.next() % infinity_bits).copysign(rng.float() - 0.5)
    :typed => F64.from_decimal(rng.below(10_000), -rng.below(4))
    :computed => rng.float() * 100.0
    :whole => F64(rng.next() >> rng.below(64))
  }
}
