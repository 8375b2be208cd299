// Finds the double that's nearest to a decimal. A tie goes to the even significand.

import big { Nat }
import ./binary { fraction_bits, infinity_bits, max_exponent, min_exponent }
import ./syntax { Numeral }

// A number whose first digit is outside these places rounds to zero or to infinity.
const min_place = -324
const max_place = 308

// A number that's halfway between two doubles has at most this many significant digits. So beyond
// them, all that matters is whether any digit isn't 0.
const decisive_digits = 768

// Returns the double's bits.
pub fn round_exactly(numeral: Numeral) -> u64 {
  first = numeral.leading_zeros()
  place = numeral.exponent + numeral.size() - first - 1
  if first == numeral.size() or place < min_place { return 0 }
  if place > max_place { return infinity_bits }

  var kept = "", has_more = false
  for index in first..numeral.size() {
    digit = numeral.digit(index)
    if kept.size < decisive_digits { kept.push('0' + digit) } else if digit != 0 { has_more = true }
  }

  if has_more { kept.push('1') }
  digits = Nat.parse_decimal(kept) else panic("only digits were kept")
  tens = place + 1 - kept.size
  ten = Nat.from_u64(10)
  round_fraction(digits.mul(ten.pow(max(tens, 0))), ten.pow(max(-tens, 0)))
}

fn round_fraction(top: Nat, bottom: Nat) -> u64 {
  // The fraction's first bit is at the difference of the two lengths, or just below.
  lengths = top.bit_length() - bottom.bit_length()
  is_below = top.shl(max(-lengths, 0)).compare(bottom.shl(max(lengths, 0))) < 0
  exponent = max(lengths - Int(is_below) - fraction_bits, min_exponent)
  if exponent > max_exponent { return infinity_bits }

  divisor = bottom.shl(max(exponent, 0))
  division = top.shl(max(-exponent, 0)).div_rem(divisor) else panic("a power of ten isn't 0")
  significand = division.quotient.to_u64() else panic("the quotient has at most 53 bits")
  side = division.remainder.shl(1).compare(divisor)
  binary.pack(significand + u64(side > 0 or (side == 0 and significand % 2 == 1)), exponent)
}
