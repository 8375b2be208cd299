// Finds the shortest decimal for a double of everyday size, with one exact product and no branches.
//
// This is the method of digits.stet. But at these sizes the scaled interval's width fits in 64 bits
// after the point, so no comparison is ever too close to call.

part proofs/everyday

import ./binary { Significand, fraction_bits }
import ./brevity { Ruler }
import ./digits { Digits }
import ./rounding

// The exponent fields from 2^-13, which is about 0.00012, up to but not including 2^52. All of
// these numbers are written without an exponent.
const first_field = 1023 - 13
const field_count = 13 + 52

// The doubles that share one of those fields.
pub type Binade = Int where 0 <= it < field_count

pub inline fn find_binade(bits: u64) -> Binade? { Binade.of(binary.field(bits) - first_field) }

// Divided by 10^exponent, the doubles of a binade are `width` apart. That counts 2^-64ths, and is
// at least 0.1 and less than 1. `factor` and `rounding` are worked out from it ahead of time.
data Scale { width: u64, factor: Significand, rounding: u64, exponent: ScaleExponent }
type ScaleExponent = Int where -19 <= it <= 0

// A significand is moved up this far, to the top of its word.
const lift = 63 - fraction_bits

// In binary, only 0.25 and 0.75 are halfway between two tenths, and their even neighbors are 0.2
// and 0.8. So tenths are rounded as (fraction + 0.05) * 10, on a line that's tilted very slightly
// about 0.5. That moves it by less than 2^-56, which is too little to affect anything but a tie.
const tilted_ten: u64 = (10 << 56) + 1
const tilted_twentieth: u64 = u64.max_value() / 20 - 14

const scales: [Scale; field_count] = all_scales()

fn all_scales() -> [Scale; field_count] {
  var made = [Scale { width: 0, factor: 0, rounding: 0, exponent: 0 }; field_count]
  for i, edit scale in made {
    twos = binary.unpack(u64(first_field + i) << fraction_bits).exponent
    exponent = digits.interval_log10(twos, false) + 1
    width = u64(5).pow(-exponent) << (64 + twos - exponent)
    scale = Scale {
      width,
      factor: width >> lift,
      rounding: tilted_twentieth -% width / 2,
      exponent,
    }
  }

  made
}

// Ignores the sign.
//
// No interval here ends on a whole number, so it doesn't matter who owns the ends. A power of two
// needs no care either, since it scales to a whole number, and so is its own shortest decimal.
pub inline fn shortest(bits: u64, binade: Binade) -> Digits {
  proved require binary.field(bits) == first_field + binade
  claim never panics
  claim result.is_shortest_for(bits % (1 << 63)), -4 <= result.place() <= 15

  scale = scales[binade]

  // The interval's upper end is the significand, with its hidden bit, and a half.
  upper_end = (bits <<% lift) | ((1 << 63) | (1 << (lift - 1)))
  whole = upper_end.mul_high(scale.factor)
  past_whole = upper_end *% scale.factor

  // The interval holds that whole number if it's within a width. If not, the value needs tenths.
  tenths = (past_whole +% scale.rounding).mul_high(tilted_ten) >> 56
  proof {
    significand = bits % (1 << 52) + (1 << 52)
    prove upper_end == significand * 2048 + 1024
    product_decides(binade, significand, whole, past_whole, tenths)
  }

  Digits {
    leading: whole,
    last: u8(tenths),
    has_last: past_whole >= scale.width,
    exponent: scale.exponent,
  }
}
