// Finds the shortest decimal in the interval of reals that round to a double.
//
// The method is Raffaello Giulietti's Schubfach. Scale the interval by the power of ten that makes
// it at least 1 wide and less than 10. It then holds at most one multiple of ten, which is the
// shortest if it's there. Otherwise the whole numbers in it are equally short, and the closest is
// one of the two next to the value.

import ./binary { Binary, Exponent }
import ./powers { Scaled, floor_log2_pow10 }

// The number digits * 10^exponent. The digits may end in zeros.
pub data Digits { digits: u64, exponent: Int }

// The value can't be zero.
pub fn shortest(value: Binary) -> Digits {
  is_lopsided = value.is_lopsided()
  exponent = interval_log10(value.exponent, is_lopsided)
  power = powers.scaled(-exponent)
  shift = value.exponent + floor_log2_pow10(-exponent) + 1

  // These count quarters, so that the interval's ends are whole numbers before they're scaled.
  quarters = value.significand * 4
  middle = scale_to_odd(quarters << shift, power)
  lower_end = scale_to_odd((quarters - if is_lopsided { 1 } else { 2 }) << shift, power)
  upper_end = scale_to_odd((quarters + 2) << shift, power)

  // A reader gives a tie to the even significand, so an odd one doesn't own its ends.
  lowest = lower_end + (value.significand & 1)
  highest = upper_end - (value.significand & 1)

  ten_below = middle / 40 * 10
  if lowest <= ten_below * 4 { return Digits { digits: ten_below, exponent } }
  if (ten_below + 10) * 4 <= highest { return Digits { digits: ten_below + 10, exponent } }

  // Where the number above is the closer, it's in the interval, which reaches at least half a unit
  // up. But a lopsided interval can leave out the number below.
  below = middle / 4
  halfway = below * 4 + 2
  is_above_closer = middle > halfway or (middle == halfway and below % 2 == 1)
  Digits { digits: below + u64(is_above_closer or below * 4 < lowest), exponent }
}

// Returns log10 of the interval's width, rounded down. That width is 2^exponent, or 3/4 of that if
// it's lopsided. The constants are log10(2) and log10(4/3) in fixed point.
inline fn interval_log10(exponent: Exponent, is_lopsided: Bool) -> Int {
  (exponent * 1_262_611 - if is_lopsided { 524_031 } else { 0 }) >> 22
}

// Returns n * power / 2^128, with the lowest bit set if that isn't a whole number. The result then
// compares with any even number just as the exact product would.
//
// The table's entry is rounded up here, which makes the 192-bit product too large by at most n. So
// a remainder of up to n counts as none. That's right because no product that the printer needs
// comes so close to a whole number without being one, as a test shows for every exponent.
inline fn scale_to_odd(n: u64, power: Scaled) -> u64 {
  product = Scaled { ..power, low: power.low + 1 }.times(n)
  product.high | u64((product.middle != 0) | (product.low > n))
}
