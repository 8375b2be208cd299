// Why 128 bits of each power are enough to find the shortest decimal. What depends on the exponent
// is checked by the prover for each of them.

part of digits

// No end of an interval is this many quarters.
const quarter_limit = 1 << 55

// The table's entry, moved up by `shift`, is just below gap / step * 2^bits.
spec fn is_near(twos: Exponent, tens: Int, entry: Int, shift: Int, bits: Int) -> Bool {
  step = brevity.step(twos, tens)
  gap = brevity.gap(twos, tens)
  entry * pow2(shift) * step <= gap * pow2(bits) < (entry + 1) * pow2(shift) * step
}

spec fn is_estimate_scale_right(twos: Exponent) -> Bool {
  tens = interval_log10(twos, false) + 1
  power = powers.scaled(-tens)
  shift = twos + floor_log2_pow10(-tens) + 5
  step = 10 * brevity.step(twos, tens - 1)
  gap = brevity.gap(twos, tens - 1)
  if not 1 <= shift <= 4 { return false }
  factor = power.value() * pow2(shift)
  reach = factor / (1 << 69)
  factor * step <= gap * (1 << 132) <= (factor + 16) * step
    and reach * step <= gap * (1 << 63) <= (reach + 2) * step
}

proof fn estimate_scale_is_right(twos: Exponent) {
  claim is_estimate_scale_right(twos)

  prove every each in -1074..972 { is_estimate_scale_right(each) }
}

// Whether a count of 2^-64ths of ten steps is below the double by less than 2.
spec fn is_just_below(r: Ruler, count: Int) -> Bool {
  count * 10 * r.step <= r.value.significand * r.gap * (1 << 64) <= (count + 2) * 10 * r.step
}

proof fn estimate_is_near(value: Binary, factor: Int, count: Int) {
  spec r = brevity.ruler(value, interval_log10(value.exponent, false))

  require value.significand > hidden_bit
  require factor * 10 * r.step <= r.gap * (1 << 132) <= (factor + 16) * 10 * r.step
  require count == factor * value.significand / (1 << 68), factor >= 0

  claim r.is_true(), r.is_fit(), is_just_below(r, count)

  scale_is_right(value, false)
  rounding.keeps_order(factor * 10 * r.step, r.gap * (1 << 132), value.significand)
  rounding.keeps_order(count * (1 << 68), factor * value.significand, r.step)
  rounding.keeps_order((factor + 16) * value.significand, (count + 2) * (1 << 68), r.step)
}

// Each of the estimate's three answers is the shortest, if no comparison was within the margin.
proof fn margin_is_enough(r: Ruler, whole: Int, fraction: u64, reach: u64, tenths: Int) {
  spec holds_above = fraction + reach >= 1 << 64
  spec picked = whole * 10 + if holds_above { 10 } else if fraction < reach { 0 } else { tenths }

  require r.is_true(), r.is_fit(), r.value.significand > hidden_bit
  require is_just_below(r, whole * (1 << 64) + fraction)
  require reach * 10 * r.step <= r.gap * (1 << 63) <= (reach + 2) * 10 * r.step
  require (Int(fraction) - reach).abs() > margin, (Int(fraction) + reach - (1 << 64)).abs() > margin
  require (Int(fraction) * 10 - tenths * (1 << 64)).abs() < half - margin

  claim brevity.is_shortest(picked, r.tens, bits_of(r.value))
  claim smallest_of_sixteen / 10 <= whole < 10 * smallest_of_sixteen - 1
  claim holds_above or fraction < reach or 1 <= tenths <= 9

  rounding.keeps_order(0, fraction, r.step)
  rounding.keeps_order(fraction, 1 << 64, r.step)
  rounding.keeps_order(r.value.significand, 1 << 53, r.gap)
  if fraction < reach {
    rounding.keeps_order(Int(fraction) + margin, reach, r.step)
  } else if not holds_above {
    rounding.keeps_order(Int(fraction) + reach, (1 << 64) - margin, r.step)
    rounding.keeps_order(Int(reach) + margin, fraction, r.step)
    error = Int(fraction) * 10 - tenths * (1 << 64)
    rounding.keeps_order(error, half - margin, r.step)
    rounding.keeps_order(-error, half - margin, r.step)

    // The tenths are less than half a step from the double, so they're the closest, and inside.
    prove r.midpoint(picked) > 0, r.midpoint(picked - 1) < 0, r.holds(picked)
  }

  brevity.pick_is_shortest(r, picked)
}

// Euclid's algorithm, on two multiples of a fraction that miss a whole number on opposite sides.
// It's true if no multiple up to the limit misses one by as little as `tolerance`, other than by 0.
spec fn misses_widely(
  earlier: Int,
  earlier_miss: Int,
  later: Int,
  miss: Int,
  tolerance: Int,
) -> Bool {
  opaque

  decreases max(miss, 0)

  if miss <= 0 or earlier_miss < 0 or later > quarter_limit { return earlier_miss > tolerance }
  misses_widely(later, miss, earlier + earlier_miss / miss * later, earlier_miss % miss, tolerance)
}

// Every multiple is x of the earlier one and y of the later, for some whole numbers x and y.
proof fn none_is_nearer(
  earlier: Int,
  earlier_miss: Int,
  later: Int,
  miss: Int,
  tolerance: Int,
  x: Int,
  y: Int,
) {
  spec its_miss = x * earlier_miss - y * miss

  require earlier >= 0, earlier_miss >= 0, later >= 0, miss >= 0
  require misses_widely(earlier, earlier_miss, later, miss, tolerance)
  require 0 < x * earlier + y * later <= quarter_limit
  decreases miss

  claim its_miss == 0 or its_miss.abs() > tolerance

  if miss > 0 and later <= quarter_limit {
    times = earlier_miss / miss
    none_is_nearer(
      later,
      miss,
      earlier + times * later,
      earlier_miss % miss,
      tolerance,
      y - times * x,
      x,
    )
  }
}

spec fn shift_for(twos: Exponent, is_lopsided: Bool) -> Int {
  twos + floor_log2_pow10(-interval_log10(twos, is_lopsided)) + 1
}

spec fn is_scale_right(twos: Exponent, is_lopsided: Bool) -> Bool {
  tens = interval_log10(twos, is_lopsided)
  step = brevity.step(twos, tens)
  gap = brevity.gap(twos, tens)
  shift = shift_for(twos, is_lopsided)
  width = if is_lopsided { 3 * gap } else { 4 * gap }
  1 <= shift <= 4
    and powers.scaled(-tens).low < u64.max_value()
    and 0 < 4 * step <= width < 40 * step
    and (twos > -1074 or is_lopsided or 49 * step < 10 * gap < 50 * step)
    and rounding.compare(gap, tens, step, twos) == 0
    and is_near(twos, tens, powers.scaled(-tens).value(), shift, 128)
    and misses_widely(0, step, 1, gap, step * pow2(shift) * quarter_limit / (1 << 128))
}

proof fn every_scale_is_right(twos: Exponent, is_lopsided: Bool) {
  claim is_scale_right(twos, is_lopsided)

  prove every each in -1074..972 { is_scale_right(each, false) }
  prove every each in -1074..972 { is_scale_right(each, true) }
}

proof fn scale_is_right(value: Binary, is_lopsided: Bool) {
  spec tens = interval_log10(value.exponent, is_lopsided)
  spec r = brevity.ruler(value, tens)

  require is_ordinary(value), is_lopsided == value.is_lopsided()

  claim r.is_true(), r.is_fit(), 4 * r.step <= (2 + r.reach_down()) * r.gap
  claim 1 <= shift_for(value.exponent, is_lopsided) <= 4, powers.scaled(-tens).low < u64.max_value()

  every_scale_is_right(value.exponent, is_lopsided)
}

// What scale_to_odd works out, in numbers of any size.
spec fn to_odd(n: Int, factor: Int) -> Int {
  whole = factor * n / (1 << 128)
  if factor * n % (1 << 128) > n and whole % 2 == 0 { whole + 1 } else { whole }
}

// Whether `rounded` is top / bottom, or is odd and less than 1 from it.
spec fn is_rounded_to_odd(rounded: Int, top: Int, bottom: Int) -> Bool {
  opaque

  if rounded % 2 == 0 {
    top == rounded * bottom
  } else {
    (rounded - 1) * bottom < top < (rounded + 1) * bottom
  }
}

proof fn scales_exactly(twos: Exponent, is_lopsided: Bool, quarters: Int, rounded: Int) {
  spec tens = interval_log10(twos, is_lopsided)
  spec shift = shift_for(twos, is_lopsided)
  spec entry = powers.scaled(-tens).value()

  require 0 < quarters <= quarter_limit, shift >= 0, rounded == to_odd(quarters << shift, entry + 1)

  claim is_rounded_to_odd(rounded, quarters * brevity.gap(twos, tens), brevity.step(twos, tens))

  every_scale_is_right(twos, is_lopsided)
  prove quarters << shift == quarters * pow2(shift)
  error_is_harmless(quarters, entry, pow2(shift), brevity.step(twos, tens), brevity.gap(twos, tens))
}

// An entry that's rounded up gives the same answer as the exact fraction gap / step.
proof fn error_is_harmless(quarters: Int, entry: Int, lift: Int, step: Int, gap: Int) {
  spec n = quarters * lift
  spec tolerance = step * lift * quarter_limit / (1 << 128)

  require 0 < quarters <= quarter_limit, entry >= 0, lift > 0, step > 0, gap > 0
  require entry * lift * step <= gap * (1 << 128) < (entry + 1) * lift * step
  require misses_widely(0, step, 1, gap, tolerance)

  claim is_rounded_to_odd(to_odd(n, entry + 1), quarters * gap, step)

  whole = (entry + 1) * n / (1 << 128)
  rest = (entry + 1) * n % (1 << 128)
  rounding.keeps_order(gap * (1 << 128), (entry + 1) * lift * step, quarters)
  rounding.keeps_order(rest, n, step)

  // A remainder above n is too large to be only the error. A smaller one could hide a near miss,
  // but there are none.
  if rest <= n { none_is_nearer(0, step, 1, gap, tolerance, whole, quarters) }
}

// A number that's rounded to odd compares with an even one as the exact number does.
proof fn compares_exactly(rounded: Int, top: Int, bottom: Int, half_of: Int) {
  require is_rounded_to_odd(rounded, top, bottom), bottom > 0
  claim (rounded < 2 * half_of) == (top < 2 * half_of * bottom)
  claim (rounded > 2 * half_of) == (top > 2 * half_of * bottom)
}

spec fn are_quarters(r: Ruler, lower_end: Int, middle: Int, upper_end: Int) -> Bool {
  quarters = 4 * r.value.significand
  r.step > 0
    and is_rounded_to_odd(lower_end, (quarters - r.reach_down()) * r.gap, r.step)
    and is_rounded_to_odd(middle, quarters * r.gap, r.step)
    and is_rounded_to_odd(upper_end, (quarters + 2) * r.gap, r.step)
}

proof fn holds_by_quarters(r: Ruler, lower_end: Int, middle: Int, upper_end: Int, n: Int) {
  spec quarters = 4 * r.value.significand
  spec odd = r.value.significand % 2

  require are_quarters(r, lower_end, middle, upper_end), r.gap > 0

  claim if 4 * n <= middle { r.holds(n) == (lower_end + odd <= 4 * n) }
  claim if 4 * n > middle { r.holds(n) == (4 * n <= upper_end - odd) }

  compares_exactly(upper_end, (quarters + 2) * r.gap, r.step, 2 * n)
}

// Each of find_exactly's three answers is the shortest, where it's given.
proof fn quarters_decide(r: Ruler, lower_end: Int, middle: Int, upper_end: Int) {
  spec odd = r.value.significand % 2
  spec ten_below = middle / 40 * 10
  spec below = middle / 4
  spec goes_up = middle > 4 * below + 2
    or (middle == 4 * below + 2 and below % 2 == 1)
    or 4 * below < lower_end + odd
  spec picked = if lower_end + odd <= 4 * ten_below {
    ten_below
  } else if 4 * ten_below + 40 <= upper_end - odd {
    ten_below + 10
  } else {
    below + Int(goes_up)
  }

  require r.is_true(), r.is_fit(), 4 * r.step <= (2 + r.reach_down()) * r.gap
  require are_quarters(r, lower_end, middle, upper_end), middle >= 0

  claim 0 < picked < 100 * smallest_of_sixteen,
    brevity.is_shortest(picked, r.tens, bits_of(r.value))
  claim 0 < upper_end, middle < 1 << 60, lower_end < 1 << 60

  count = Int(r.value.significand)
  exact = 4 * count * r.gap
  compares_exactly(middle, exact, r.step, 190 * smallest_of_sixteen)
  holds_by_quarters(r, lower_end, middle, upper_end, ten_below)
  holds_by_quarters(r, lower_end, middle, upper_end, ten_below + 10)
  if not r.holds(ten_below) and not r.holds(ten_below + 10) {
    holds_by_quarters(r, lower_end, middle, upper_end, below)
    compares_exactly(middle, exact, r.step, 2 * below)
    compares_exactly(middle, exact, r.step, 2 * below + 2)
  }

  brevity.pick_is_shortest(r, picked)
}
