// Lemmas about comparing decimals with binary numbers, and about rounding.

part of rounding

// If 10^tens / 2^twos is at least top / bottom, that fraction can stand in for it from below.
pub proof fn compare_from_below(
  digits: Int,
  tens: Int,
  count: Int,
  twos: Int,
  top: Int,
  bottom: Int,
) {
  require digits >= 0, bottom > 0, compare(bottom, tens, top, twos) >= 0
  claim if digits * top >= count * bottom { compare(digits, tens, count, twos) >= 0 }
  claim if digits * top > count * bottom { compare(digits, tens, count, twos) > 0 }

  chain(digits, count, top, bottom, pow10(tens) * pow2(-twos), pow2(twos) * pow10(-tens))
}

// The same from above.
pub proof fn compare_from_above(
  digits: Int,
  tens: Int,
  count: Int,
  twos: Int,
  top: Int,
  bottom: Int,
) {
  require digits >= 0, bottom > 0, compare(bottom, tens, top, twos) <= 0
  claim if digits * top <= count * bottom { compare(digits, tens, count, twos) <= 0 }
  claim if digits * top < count * bottom { compare(digits, tens, count, twos) < 0 }
  claim if digits * top <= count * bottom and digits > 0 and compare(bottom, tens, top, twos) < 0 {
    compare(digits, tens, count, twos) < 0
  }

  chain(digits, -count, -top, bottom, -(pow10(tens) * pow2(-twos)), pow2(twos) * pow10(-tens))
}

// If a / b >= top / bottom >= count / digits, then a / b >= count / digits.
proof fn chain(digits: Int, count: Int, top: Int, bottom: Int, a: Int, b: Int) {
  require digits >= 0, bottom > 0, b > 0, bottom * a >= top * b
  claim if digits * top >= count * bottom { digits * a >= count * b }
  claim if digits * top > count * bottom { digits * a > count * b }
  claim if digits * top >= count * bottom and digits > 0 and bottom * a > top * b {
    digits * a > count * b
  }
}

// Multiplying by a positive number keeps two numbers in order.
pub proof fn keeps_order(a: Int, b: Int, factor: Int) {
  require factor >= 0
  claim if a <= b { a * factor <= b * factor }
  claim if a >= b { a * factor >= b * factor }
  claim if factor > 0 {
    (a < b) == (a * factor < b * factor) and (a > b) == (a * factor > b * factor)
  }
}

pub proof fn compare_doubled(digits: Int, tens: Int, count: Int, twos: Int) {
  claim compare(digits, tens, 2 * count, twos - 1) == compare(digits, tens, count, twos)
}

pub proof fn compare_tenfold(digits: Int, tens: Int, count: Int, twos: Int) {
  claim compare(10 * digits, tens - 1, count, twos) == compare(digits, tens, count, twos)
}

// A power of two can move from the exponent to the count.
pub proof fn move_twos(digits: Int, tens: Int, count: Int, twos: Int, n: Int) {
  require n >= 0
  decreases n
  claim compare(digits, tens, count * pow2(n), twos - n) == compare(digits, tens, count, twos)

  if n > 0 {
    move_twos(digits, tens, count, twos, n - 1)
    compare_doubled(digits, tens, count * pow2(n - 1), twos - n + 1)
  }
}

// A power of ten can move from the exponent to the digits.
pub proof fn move_tens(digits: Int, tens: Int, count: Int, twos: Int, n: Int) {
  require n >= 0
  decreases n
  claim compare(digits * pow10(n), tens - n, count, twos) == compare(digits, tens, count, twos)

  if n > 0 {
    move_tens(digits, tens, count, twos, n - 1)
    compare_tenfold(digits * pow10(n - 1), tens - n + 1, count, twos)
  }
}

// A larger decimal, or a smaller binary number, compares higher.
pub proof fn compare_grows(digits: Int, more: Int, tens: Int, count: Int, fewer: Int, twos: Int) {
  require digits <= more, fewer <= count
  claim compare(digits, tens, count, twos) <= compare(more, tens, fewer, twos)
  claim if digits < more or fewer < count {
    compare(digits, tens, count, twos) < 0 or compare(more, tens, fewer, twos) > 0
  }
}

// The bits of significand * 2^exponent.
pub spec fn packed(significand: Int, exponent: Int) -> Int {
  (exponent + 1074) * (1 << 52) + significand
}

// Whether a significand has as many bits as its exponent calls for. It may have carried to 2^53.
pub spec fn is_normalized(significand: Int, exponent: Int) -> Bool {
  exponent >= -1074
    and 0 <= significand <= 1 << 53
    and (significand >= 1 << 52 or exponent == -1074)
}

pub proof fn units_of_packed(significand: Int, exponent: Int) {
  require is_normalized(significand, exponent)
  claim units(packed(significand, exponent)) == significand * pow2(exponent + 1074)
}

// The next double is one step of this one's exponent away.
pub proof fn halfway_above(digits: Int, tens: Int, significand: Int, exponent: Int) {
  require is_normalized(significand, exponent), significand < 1 << 53
  claim compare_halfway(digits, tens, packed(significand, exponent))
    == compare(digits, tens, 2 * significand + 1, exponent - 1)

  units_of_packed(significand + 1, exponent)
  move_twos(digits, tens, 2 * significand + 1, exponent - 1, exponent + 1074)
}

pub proof fn units_grow(low: Int, high: Int) {
  require 0 <= low <= high
  decreases high - low
  claim units(low) + (high - low) <= units(high)

  if low < high { units_grow(low, high - 1) }
}

// A decimal rounds to only one double.
pub proof fn rounding_is_unique(digits: Int, tens: Int, one: Int, other: Int) {
  require rounds_to(digits, tens, one), rounds_to(digits, tens, other)
  claim one == other

  low = min(one, other)
  high = max(one, other)
  if low + 1 < high {
    units_grow(low, high - 1)
    units_grow(low + 1, high)
    compare_grows(
      digits,
      digits,
      tens,
      units(high - 1) + units(high),
      units(low) + units(low + 1),
      -1075,
    )
  }
}

// Trailing zeros don't change what a decimal rounds to.
pub proof fn rounds_with_zeros(digits: Int, tens: Int, bits: Int, zeros: Int) {
  require zeros >= 0
  claim rounds_to(digits * pow10(zeros), tens - zeros, bits) == rounds_to(digits, tens, bits)

  move_tens(digits, tens, units(bits - 1) + units(bits), -1075, zeros)
  move_tens(digits, tens, units(bits) + units(bits + 1), -1075, zeros)
}

// What lies between two decimals that round alike does too.
pub proof fn rounds_between(low: Int, digits: Int, high: Int, tens: Int, bits: Int) {
  require low <= digits <= high, rounds_to(low, tens, bits), rounds_to(high, tens, bits)
  claim rounds_to(digits, tens, bits)
}

// A decimal rounds to a significand that's within half a step, if the exponent is the decimal's
// own.
pub proof fn rounds_to_packed(digits: Int, tens: Int, significand: Int, exponent: Int) {
  require is_normalized(significand, exponent), exponent <= 971
  require exponent == -1074 or compare(digits, tens, 1 << 53, exponent - 1) >= 0
  require compare(digits, tens, 2 * significand - 1, exponent - 1) >= significand % 2
  require compare(digits, tens, 2 * significand + 1, exponent - 1) <= -(significand % 2)
  claim rounds_to(digits, tens, packed(significand, exponent))

  bits = packed(significand, exponent)
  if significand == 1 << 53 {
    halfway_above(digits, tens, 1 << 52, exponent + 1)
    compare_doubled(digits, tens, (1 << 53) + 1, exponent)
  }

  if is_normalized(significand - 1, exponent) {
    halfway_above(digits, tens, significand - 1, exponent)
  } else if bits > 0 {
    halfway_above(digits, tens, (1 << 53) - 1, exponent - 1)
    compare_doubled(digits, tens, 1 << 53, exponent - 1)
  }
}

// Anything from 2^1024 up is infinity.
pub proof fn rounds_to_infinity(digits: Int, tens: Int, exponent: Int) {
  require exponent > 971, compare(digits, tens, 1 << 53, exponent - 1) >= 0
  claim rounds_to(digits, tens, 0x7ff << 52)

  halfway_above(digits, tens, (1 << 53) - 1, 971)
  move_twos(digits, tens, 1 << 53, exponent - 1, exponent - 971)
}

// A number whose first digit is above the place of 10^308 is infinity.
pub proof fn overflows(digits: Int, tens: Int, size: Int) {
  require size >= 1, digits >= pow10(size - 1), tens + size - 1 > 308
  claim rounds_to(digits, tens, 0x7ff << 52)

  place = tens + size - 1
  move_tens(1, place, 1 << 53, 971, place - 309)
  compare_grows(1, pow10(place - 309), 309, 1 << 53, 1 << 53, 971)
  move_tens(1, place, 1 << 53, 971, size - 1)
  rounds_to_infinity(digits, tens, 972)
}

// Zero is zero, and so is a number whose first digit is below the place of 10^-324.
pub proof fn underflows(digits: Int, tens: Int, size: Int) {
  require size >= 0, digits < pow10(size), digits == 0 or tens + size - 1 < -324
  claim rounds_to(digits, tens, 0)

  if digits != 0 {
    move_tens(1, -324, 1, -1075, -324 - tens)
    pow10_grows(size, -324 - tens)
  }
}

pub proof fn divides(digits: Int, places: Int, divisor: F64) {
  require 0 <= digits <= 1 << 53, 0 <= places <= 22, is_power_of_ten(divisor, places)
  claim if division_is_correct() {
    is_quotient(F64(digits) / divisor, digits, places, divisor.bits() / (1 << 63))
  }
}
