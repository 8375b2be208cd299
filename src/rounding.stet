// What it means for a decimal to round to a double, as IEEE 754 defines it. This module is only for
// claims. Its numbers have no limit, and it uses none of the package's code.

part proofs/rounding

// Returns -1, 0 or 1, as digits * 10^tens is less than, equal to or greater than count * 2^twos. A
// power is 1 if its exponent is negative, so such a factor only counts on the other side.
pub spec fn compare(digits: Int, tens: Int, count: Int, twos: Int) -> Int {
  opaque

  claim -1 <= result <= 1

  left = digits * (pow10(tens) * pow2(-twos))
  right = count * (pow2(twos) * pow10(-tens))
  if left < right { -1 } else if left == right { 0 } else { 1 }
}

// The value of a double's bits, without a sign, as a multiple of 2^-1074. The bits of infinity give
// 2^1024, as rounding treats them.
pub spec fn units(bits: Int) -> Int {
  opaque

  field = bits / (1 << 52)
  fraction = bits % (1 << 52)
  if field <= 0 { fraction } else { (fraction + (1 << 52)) * pow2(field - 1) }
}

// Compares a decimal with the number that's halfway from this double to the next.
pub spec fn compare_halfway(digits: Int, tens: Int, bits: Int) -> Int {
  compare(digits, tens, units(bits) + units(bits + 1), -1075)
}

// Whether this double is the nearest to digits * 10^tens, and is the even one if there's a tie. It
// may be zero or infinity.
pub spec fn rounds_to(digits: Int, tens: Int, bits: Int) -> Bool {
  opaque

  margin = bits % 2
  0 <= bits <= 0x7ff << 52
    and (bits == 0 or compare_halfway(digits, tens, bits - 1) >= margin)
    and (bits == 0x7ff << 52 or compare_halfway(digits, tens, bits) <= -margin)
}

// Whether a tie between two doubles is within two parts in 10^places of a decimal.
pub spec fn is_near_a_tie(digits: Int, tens: Int, places: Int) -> Bool {
  opaque

  any bits: u64 {
    bits < 0x7ff << 52 and is_near_halfway(digits, tens, places, bits)
  }
}

pub spec fn is_near_halfway(digits: Int, tens: Int, places: Int, bits: Int) -> Bool {
  compare_halfway(digits * (pow10(places) - 2), tens - places, bits) <= 0
    and compare_halfway(digits * (pow10(places) + 2), tens - places, bits) >= 0
}

// Whether a decimal is one of those that the reader may need big numbers for: very near a tie, less
// than twice the smallest double, or too large for any.
pub spec fn is_hard(digits: Int, tens: Int) -> Bool {
  opaque

  digits > 0
    and (is_near_a_tie(digits, tens, if digits < pow10(19) { 37 } else { 18 })
      or compare(digits, tens, 2, -1074) < 0
      or rounds_to(digits, tens, 0x7ff << 52))
}

// A check of these definitions on known values: 1.3, a tie, the smallest double and the largest.
claim rounds_to(13, -1, 0x3ff4_cccc_cccc_cccd), not rounds_to(13, -1, 0x3ff4_cccc_cccc_cccc)
claim rounds_to(9_007_199_254_740_993, 0, 0x4340_0000_0000_0000)
claim rounds_to(24_703_282_292_062_327, -340, 0), rounds_to(24_703_282_292_062_328, -340, 1)
claim rounds_to(17_976_931_348_623_158, 292, 0x7fef_ffff_ffff_ffff)
claim rounds_to(17_976_931_348_623_159, 292, 0x7ff0_0000_0000_0000)

// IEEE 754 says that a division is rounded correctly, but the prover doesn't know that. So a claim
// that relies on one has this as its condition. It covers a whole number of up to 53 bits, divided
// by a double that's exactly a power of ten, with either sign.
pub spec fn division_is_correct() -> Bool {
  opaque

  every digits: Int {
    every places: Int {
      every divisor: F64 {
        if 0 <= digits <= 1 << 53 and is_power_of_ten(divisor, places) {
          is_quotient(F64(digits) / divisor, digits, places, divisor.bits() / (1 << 63))
        }
      }
    }
  }
}

pub spec fn is_power_of_ten(value: F64, n: Int) -> Bool {
  opaque

  0 <= n <= 22 and compare(1, n, units(value.bits() % (1 << 63)), -1074) == 0
}

pub spec fn is_quotient(value: F64, digits: Int, places: Int, sign: Int) -> Bool {
  rounds_to(digits, -places, value.bits() - sign * (1 << 63))
}

// A check of that condition on known values. If it were false, the claims under it would say
// nothing.
claim is_power_of_ten(1e22, 22), is_power_of_ten(-10.0, 1), not is_power_of_ten(10.0, 2)
claim is_quotient(F64(13) / 10.0, 13, 1, 0), is_quotient(F64(0) / -1.0, 0, 0, 1)
claim is_quotient(F64(1 << 53) / -1e22, 1 << 53, 22, 1)
