// The table of scaled powers of ten that the printer and the reader share.

import big { Nat }
import ./rounding { compare }

// The reader needs the lowest, for 19 digits near the smallest double. The printer needs the
// highest, to scale the smallest double up to a whole number.
pub const min_power = -342
pub const max_power = 324

pub type Power = Int where min_power <= it <= max_power

// The leading 128 bits of a power of ten, rounded down. So with s = high * 2^64 + low,
//
//     s <= 10^power * 2^(127 - floor_log2_pow10(power)) < s + 1
pub data Scaled { high: u64, low: u64 }

pub spec fn Scaled.value(self) -> Int { Int(@high) * (1 << 64) + @low }

// A 192-bit number.
pub data Product { high: u64, middle: u64, low: u64 }

pub spec fn Product.value(self) -> Int { Int(@high) * (1 << 128) + Int(@middle) * (1 << 64) + @low }

// Big numbers are used only here, while the program is built.
const scaled_powers: List<Scaled> =
  List.filled_by(max_power - min_power + 1, i => scale(i + min_power))

pub inline fn scaled(power: Power) -> Scaled { scaled_powers[power - min_power] }

pub spec fn is_entry_right(power: Power) -> Bool {
  entry = scaled(power)
  twos = floor_log2_pow10(power) - 127
  entry.high >= 1 << 63
    and entry.low < u64.max_value()
    and compare(1, power, entry.value(), twos) >= 0
    and compare(1, power, entry.value() + 1, twos) < 0
}

// The prover checks each entry of the table that was built.
pub proof fn entry_is_right(power: Power) {
  claim is_entry_right(power)

  prove every each in min_power..max_power + 1 { is_entry_right(each) }
}

// Multiplies by log2(10) in fixed point.
pub inline fn floor_log2_pow10(power: Power) -> Int { (power * 1_741_647) >> 19 }

pub inline fn Scaled.times(self, n: u64) -> Product {
  claim result.value() == @value() * n

  carried = @low.mul_high(n)
  middle = @high *% n +% carried

  // The whole product fits in 192 bits, so the last sum never wraps.
  Product { high: @high.mul_high(n) +% u64(middle < carried), middle, low: @low *% n }
}

fn scale(power: Int) -> Scaled {
  magnitude = Nat.from_u64(10).pow(power.abs())
  bits = magnitude.bit_length()
  leading = if power >= 0 {
    magnitude.shl(128).shr(bits)
  } else {
    (Nat.from_u64(1).shl(127 + bits).div_rem(magnitude) else never).quotient
  }

  limbs = leading.low_limbs(2)
  Scaled { high: limbs[1], low: limbs[0] }
}
