// Finds the shortest decimal in the interval of reals that round to a double.
//
// The method is Raffaello Giulietti's Schubfach. Scale the interval by the power of ten that makes
// it at least 1 wide and less than 10. It then holds at most one multiple of ten, which is the
// shortest if it's there. Otherwise the whole numbers in it are equally short, and the closest is
// one of the two next to the value.

part proofs/digits

import ./binary { Binary, Exponent, hidden_bit }
import ./brevity { Ruler, bits_of, is_ordinary }
import ./powers { Scaled, floor_log2_pow10 }
import ./rounding

const smallest_of_sixteen: u64 = 1_000_000_000_000_000

pub type Leading = u64 where it < 10 * smallest_of_sixteen

// The number leading * 10^exponent, where `leading` has 15 or 16 digits and may end in zeros. With
// `has_last`, one more digit follows, which isn't 0. Without it, `last` has to be 0 if its place is
// before the point, and is otherwise ignored.
pub data Digits { leading: Leading, last: u8, has_last: Bool, exponent: Int }

// All of the digits as one number, whose last stands for 10^(exponent - 1).
pub spec fn Digits.value(self) -> Int {
  @leading * 10 + if @has_last { @last } else { 0 }
}

pub spec fn Digits.is_valid(self) -> Bool {
  @leading >= smallest_of_sixteen / 10
    and if @has_last { 1 <= @last <= 9 } else { @last == 0 or @exponent <= 0 }
}

pub spec fn Digits.is_shortest_for(self, magnitude: Int) -> Bool {
  @is_valid() and brevity.is_shortest(@value(), @exponent - 1, magnitude)
}

pub inline fn Digits.is_short(self) -> Bool { @leading < smallest_of_sixteen }

// The first digit stands for 10^place.
pub inline fn Digits.place(self) -> Int { @exponent + 15 - Int(@is_short()) }

// The estimate's fractions count 2^-64ths. Each is too low by less than 2, or by less than 20 once
// it's multiplied by ten, so a comparison that's won by more than this margin is right.
const margin: u64 = 32
const half: u64 = 1 << 63

// The value can't be zero.
pub inline fn shortest(value: Binary) -> Digits {
  proved require is_ordinary(value)
  claim never panics
  claim result.is_shortest_for(bits_of(value))

  if value.significand > hidden_bit and estimate(value) is some(digits) { return digits }
  find_exactly(value)
}

// Decides with one product in place of three, or returns none if any comparison is too close to
// call. It scales by a further tenth, so the multiples of ten become the whole numbers.
inline fn estimate(value: Binary) -> Digits? {
  require value.significand > hidden_bit
  claim if result is some(found) { found.is_shortest_for(bits_of(value)) }

  exponent = interval_log10(value.exponent, false) + 1
  power = powers.scaled(-exponent)
  shift = value.exponent + floor_log2_pow10(-exponent) + 5
  proof estimate_scale_is_right(value.exponent)
  sixteenths = power.times(value.significand << shift)
  whole = sixteenths.high >> 4
  fraction = (sixteenths.high <<% 60) | (sixteenths.middle >> 4)

  // The interval reaches this far to each side, which is at least 0.05 and less than 0.5.
  reach = power.high >> (5 - shift)
  upper_end = fraction +% reach
  past_tenth = fraction *% 10
  if is_close(fraction, reach) or is_close(upper_end, 0) or is_close(past_tenth, half) {
    return none
  }

  // Which of these holds is close to random, so there are no branches from here on.
  holds_above = upper_end < fraction
  holds_whole = holds_above | (fraction < reach)
  tenths = fraction.mul_high(10) + (past_tenth >> 63)
  proof {
    prove value.significand << shift == value.significand * pow2(shift) by { cases shift }
    prove reach == power.value() * pow2(shift) / (1 << 69)
    prove whole * (1 << 64) + fraction == sixteenths.value() / (1 << 68)
    estimate_is_near(value, power.value() * pow2(shift), whole * (1 << 64) + fraction)
    margin_is_enough(brevity.ruler(value, exponent - 1), whole, fraction, reach, tenths)
  }

  Digits {
    leading: whole + u64(holds_above),
    last: u8(tenths * u64(not holds_whole)),
    has_last: not holds_whole,
    exponent,
  }
}

// Compares two fractions around a circle, so 0.999… is close to 0.
inline fn is_close(a: u64, b: u64) -> Bool {
  claim result or (Int(a) - b).abs() > margin

  a -% b +% margin <= 2 * margin
}

fn find_exactly(value: Binary) -> Digits {
  proved require is_ordinary(value)
  claim never panics
  claim result.is_shortest_for(bits_of(value))

  is_lopsided = value.is_lopsided()
  exponent = interval_log10(value.exponent, is_lopsided)
  power = powers.scaled(-exponent)
  shift = value.exponent + floor_log2_pow10(-exponent) + 1

  spec r = brevity.ruler(value, exponent)
  proof scale_is_right(value, is_lopsided)

  // These count quarters, so that the interval's ends are whole numbers before they're scaled.
  quarters = value.significand * 4
  middle = scale_to_odd(quarters << shift, power)
  lower_end = scale_to_odd((quarters - if is_lopsided { 1 } else { 2 }) << shift, power)
  upper_end = scale_to_odd((quarters + 2) << shift, power)
  proof {
    scales_exactly(value.exponent, is_lopsided, quarters, middle)
    scales_exactly(value.exponent, is_lopsided, quarters - r.reach_down(), lower_end)
    scales_exactly(value.exponent, is_lopsided, quarters + 2, upper_end)
    quarters_decide(r, lower_end, middle, upper_end)
  }

  // A reader gives a tie to the even significand, so an odd one doesn't own its ends.
  lowest = lower_end + (value.significand & 1)
  highest = upper_end - (value.significand & 1)

  bits: ProofOnly<Int> = proof_only(bits_of(value))
  ten_below = middle / 40 * 10
  if lowest <= ten_below * 4 { return pad(ten_below, exponent, bits) }
  if (ten_below + 10) * 4 <= highest { return pad(ten_below + 10, exponent, bits) }

  // Where the number above is the closer, it's in the interval, which reaches at least half a unit
  // up. But a lopsided interval can leave out the number below.
  below = middle / 4
  halfway = below * 4 + 2
  is_above_closer = middle > halfway or (middle == halfway and below % 2 == 1)
  pad(below + u64(is_above_closer or below * 4 < lowest), exponent, bits)
}

// Returns number * 10^exponent.
inline fn pad(number: u64, exponent: Int, bits: ProofOnly<Int>) -> Digits {
  require number > 0
  proved require number < 100 * smallest_of_sixteen, exponent.abs() <= 400
  proved require brevity.is_shortest(number, exponent, bits)
  claim never panics
  claim result.is_shortest_for(bits)

  var padded = number, tens = exponent + 1
  while padded < 10 * smallest_of_sixteen {
    invariant padded == number * pow10(exponent + 1 - tens), 0 < padded < 100 * smallest_of_sixteen
    invariant 0 <= exponent + 1 - tens <= 16
    decreases 16 - (exponent + 1 - tens)

    prove pow10(16) == 10 * smallest_of_sixteen
    padded *= 10
    tens -= 1
  }

  // Zeros at the end don't count toward a decimal's length.
  proof brevity.stays_shortest(number, exponent, bits, exponent + 1 - tens)
  Digits { leading: padded / 10, last: u8(padded % 10), has_last: padded % 10 != 0, exponent: tens }
}

// Returns log10 of the interval's width, rounded down. That width is 2^exponent, or 3/4 of that if
// it's lopsided. The constants are log10(2) and log10(4/3) in fixed point.
pub inline fn interval_log10(exponent: Exponent, is_lopsided: Bool) -> Int {
  (exponent * 1_262_611 - if is_lopsided { 524_031 } else { 0 }) >> 22
}

// Returns n * power / 2^128, with the lowest bit set if that isn't a whole number. The result then
// compares with any even number just as the exact product would.
//
// The table's entry is rounded up here, which makes the 192-bit product too large by at most n. So
// a remainder of up to n counts as none. That's right because no product that the printer needs
// comes so close to a whole number without being one, which is proved for every exponent.
inline fn scale_to_odd(n: u64, power: Scaled) -> u64 {
  proved require power.low < u64.max_value()
  claim result == to_odd(n, power.value() + 1)

  product = Scaled { ..power, low: power.low + 1 }.times(n)
  product.high | u64((product.middle != 0) | (product.low > n))
}
