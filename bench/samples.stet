// Kinds of values to time and to test.

import random

const infinity_bits: u64 = 0x7ff << 52

pub type Kind = any_bits | typed | computed | whole | kites

pub fn draw(kind: Kind, edit rng: random.Rng) -> F64 {
  match kind {
    :any_bits => F64.from_bits(rng.next() % infinity_bits).copysign(rng.float() - 0.5)
    :typed => F64.from_decimal(rng.below(10_000), -rng.below(4))
    :computed => rng.float() * 100.0
    :whole => F64(rng.next() >> rng.below(64))
    :kites => kite_magnitude(edit rng) * if rng.below(4) == 0 { -1.0 } else { 1.0 }
  }
}

// Half of a library of plans is typed measures, and most of the rest is computed lengths.
fn kite_magnitude(edit rng: random.Rng) -> F64 {
  match rng.below(60) {
    0..=29 => F64.from_decimal(with_digits(1 + rng.below(5), edit rng), -rng.below(5))
    30..=56 => F64(10).pow(rng.float() * 6.0 - 3.0)
    57 => 0.0
    58 => F64.from_decimal(with_digits(2, edit rng), -6 - rng.below(3))
    else => rng.float() * 1e-16
  }
}

fn with_digits(count: Int, edit rng: random.Rng) -> Int {
  lowest = 10.pow(count - 1)
  lowest + rng.below(9 * lowest)
}
