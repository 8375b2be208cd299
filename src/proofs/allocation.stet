// Why the reader only turns to big numbers for a decimal that's hard.

part of nearest

pub spec fn is_answer(numeral: Numeral, answer: u64?) -> Bool {
  digits = numeral.value()
  if answer is some(bits) {
    rounds_to(digits, numeral.exponent, bits)
  } else {
    is_hard(digits, numeral.exponent)
  }
}

pub spec fn is_estimate(digits: Int, tens: Int, answer: u64?) -> Bool {
  if answer is some(bits) { rounds_to(digits, tens, bits) } else { is_doubtful(digits, tens) }
}

// The cases in which the estimate may give up.
pub spec fn is_doubtful(digits: Int, tens: Int) -> Bool {
  digits > 0
    and (tens > powers.max_power
      or compare(digits, tens, 1, -1074) < 0
      or rounding.is_near_a_tie(digits, tens, 37))
}

proof fn is_below_the_table(digits: u64, tens: Int) {
  require tens < powers.min_power
  claim compare(digits, tens, 1, -1074) < 0

  zeros = powers.min_power - 1 - tens
  rounding.move_tens(1 << 64, powers.min_power - 1, 1, -1074, zeros)
  rounding.compare_grows(digits, (1 << 64) * pow10(zeros), tens, 1, 1, -1074)
}

proof fn is_below_every_double(digits: Int, tens: Int, high: Int, twos: Int) {
  require compare(digits, tens, high, twos - 128) < 0, high <= 1 << 192, twos <= -1074 - 64
  claim compare(digits, tens, 1, -1074) < 0

  shift = -1074 - (twos - 128)
  prove pow2(192) == 1 << 192
  rounding.move_twos(digits, tens, 1, -1074, shift)
  rounding.compare_grows(digits, digits, tens, pow2(shift), high, twos - 128)
}

spec fn fails_a_test(product: powers.Product, extra_bits: Int) -> Bool {
  require 10 <= extra_bits <= 63

  half = u64(1) << (extra_bits - 1)
  extra = product.high & (2 * half - 1)
  (product.middle == 0 and extra == half)
    or (product.middle == u64.max_value() and extra == half - 1)
}

proof fn is_next_to_the_tie(product: powers.Product, extra_bits: Int) {
  require 10 <= extra_bits <= 63, fails_a_test(product, extra_bits)
  claim ((2 * (product.high >> extra_bits) + 1) * pow2(extra_bits + 127) - product.value()).abs()
    <= 1 << 64

  cases extra_bits
}

// A product that fails one of the estimate's two tests is near a tie.
proof fn finds_the_tie(digits: u64, tens: Int, product: powers.Product, twos: Int, exponent: Int) {
  spec is_close = fails_a_test(product, exponent - twos)

  require compare(digits, tens, product.value(), twos - 128) >= 0
  require compare(digits, tens, product.value() + (1 << 64), twos - 128) < 0
  require product.high >= 1 << 62, exponent - twos <= 63, exponent <= max_exponent
  require exponent == max(twos + 10 + Int(product.high >> 63), min_exponent)

  claim if is_close { rounding.is_near_a_tie(digits, tens, 37) }

  if is_close {
    extra_bits = exponent - twos
    significand = product.high >> extra_bits
    tie = (2 * significand + 1) * pow2(extra_bits + 127)
    is_next_to_the_tie(product, extra_bits)
    prove pow10(37) == 10_000_000_000_000_000_000_000_000_000_000_000_000
    low = digits * (pow10(37) - 2)
    high = digits * (pow10(37) + 2)
    rounding.move_tens(digits, tens, product.value(), twos - 128, 37)
    rounding.move_tens(digits, tens, product.value() + (1 << 64), twos - 128, 37)
    rounding.compare_from_above(
      low,
      tens - 37,
      tie,
      twos - 128,
      product.value() + (1 << 64),
      digits * pow10(37),
    )
    rounding.keeps_order((pow10(37) + 2) * product.value(), tie * pow10(37), digits)
    rounding.keeps_order((pow10(37) - 2) * (product.value() + (1 << 64)), tie * pow10(37), digits)
    rounding.compare_from_below(
      high,
      tens - 37,
      tie,
      twos - 128,
      product.value(),
      digits * pow10(37),
    )
    rounding.move_twos(low, tens - 37, 2 * significand + 1, exponent - 1, extra_bits + 127)
    rounding.move_twos(high, tens - 37, 2 * significand + 1, exponent - 1, extra_bits + 127)
    rounding.halfway_above(low, tens - 37, significand, exponent)
    rounding.halfway_above(high, tens - 37, significand, exponent)
  }
}

proof fn word_is_hard(digits: Int, tens: Int) {
  require is_doubtful(digits, tens), digits < pow10(word_digits)
  claim is_hard(digits, tens)

  if tens > powers.max_power { rounding.overflows(digits, tens, 1) }
}

// The number is from `leading` up to one more, and the estimate doesn't give those the same answer.
proof fn long_number_is_hard(
  digits: Int,
  leading: u64,
  tens: Int,
  dropped: Int,
  low: u64?,
  high: u64?,
) {
  require dropped > 0, pow10(word_digits - 1) <= leading < pow10(word_digits)
  require leading * pow10(dropped) <= digits < (leading + 1) * pow10(dropped)
  require is_estimate(leading, tens, low),
    is_estimate(leading + 1, tens, high),
    low is none or low != high
  claim is_hard(digits, tens - dropped)

  prove pow10(18) == 1_000_000_000_000_000_000, pow10(19) == 10 * pow10(18)

  rounding.compare_grows(leading, leading + 1, tens, 1, 1, -1074)
  if tens > powers.max_power {
    rounding.overflows(digits, tens - dropped, dropped + 1)
  } else if compare(leading, tens, 1, -1074) < 0 {
    rounding.move_tens(2 * leading, tens, 2, -1074, dropped)
  } else {
    prove every bits: u64 {
      if is_close_to(leading, tens, bits) { rounding.is_near_a_tie(digits, tens - dropped, 18) }
    } by {
      stays_near(digits, leading, tens, dropped, bits)
    }

    if low is some(one) and high is some(other) {
      if rounds_to(leading + 1, tens, one) {
        rounding.rounding_is_unique(leading + 1, tens, one, other)
      }

      crosses_a_tie(leading, tens, one)
    }

    near_is_close(leading, leading, tens)
    near_is_close(leading + 1, leading, tens)
  }
}

// Whether the tie above a double is from one below `leading` to two above it.
spec fn is_close_to(leading: Int, tens: Int, bits: Int) -> Bool {
  opaque

  bits < infinity_bits
    and rounding.compare_halfway(leading - 1, tens, bits) <= 0
    and rounding.compare_halfway(leading + 2, tens, bits) >= 0
}

proof fn crosses_a_tie(leading: Int, tens: Int, bits: Int) {
  require rounds_to(leading, tens, bits), not rounds_to(leading + 1, tens, bits)
  claim is_close_to(leading, tens, bits)

  unfold rounds_to(leading, tens, bits)
  unfold rounds_to(leading + 1, tens, bits)
}

proof fn near_is_close(digits: Int, leading: u64, tens: Int) {
  require leading <= digits <= leading + 1
  claim if rounding.is_near_a_tie(digits, tens, 37) {
    any bits: u64 { is_close_to(leading, tens, bits) }
  }

  prove every bits: u64 {
    if bits < infinity_bits and rounding.is_near_halfway(digits, tens, 37, bits) {
      is_close_to(leading, tens, bits)
    }
  } by {
    halfway_grows(leading - 1, digits * (pow10(37) - 2), tens, bits, 37)
    halfway_grows(leading + 2, digits * (pow10(37) + 2), tens, bits, 37)
  }
}

proof fn stays_near(digits: Int, leading: Int, tens: Int, dropped: Int, bits: u64) {
  require dropped > 0, leading >= pow10(18), is_close_to(leading, tens, bits)
  require leading * pow10(dropped) <= digits < (leading + 1) * pow10(dropped)
  claim rounding.is_near_a_tie(digits, tens - dropped, 18)

  unfold is_close_to(leading, tens, bits)
  pow10_of_sum(dropped, 18)
  halfway_grows(leading - 1, digits * (pow10(18) - 2), tens, bits, dropped + 18)
  halfway_grows(leading + 2, digits * (pow10(18) + 2), tens, bits, dropped + 18)
}

// Compares two decimals with one tie, where the second has `extra` more places.
proof fn halfway_grows(digits: Int, other: Int, tens: Int, bits: Int, extra: Int) {
  spec first = rounding.compare_halfway(digits, tens, bits)
  spec second = rounding.compare_halfway(other, tens - extra, bits)

  require extra >= 0

  claim if digits * pow10(extra) <= other { first <= second } else { first >= second }
  claim digits * pow10(extra) != other or first == second

  tie = rounding.units(bits) + rounding.units(bits + 1)
  rounding.move_tens(digits, tens, tie, -1075, extra)
}

// A decimal whose exponent is beyond the scanner's limit is hard anyway, unless it's zero.
pub proof fn limit_keeps_it_hard(text: [u8], shift: Int) {
  spec digits = grammar.digits(text)
  spec end = grammar.digits_end(text)
  spec limited = syntax.limited(grammar.exponent_at(text, end)) - grammar.places(text) - shift
  spec tens = grammar.tens(text) - shift

  require text.size <= 1 << 56, shift.abs() <= 1 << 56

  claim if is_hard(digits, limited) { is_hard(digits, tens) }

  if digits > 0 and tens > limited {
    rounding.overflows(digits, tens, 1)
  } else if tens < limited {
    grammar.number_is_bounded(text[..end])
    rounding.underflows(digits, tens, end)
    rounding.compare_grows(digits, digits, tens, 4, 1, -1075)
    rounding.compare_doubled(digits, tens, 2, -1074)
  }
}

// A check that the definition isn't so wide as to let every number allocate.
pub proof fn a_typed_measure_is_not_hard() {
  claim not is_hard(13, -1)

  nearest = 0x3ff4_cccc_cccc_cccd
  prove every bits: u64 { not rounding.is_near_halfway(13, -1, 37, bits) } by {
    if bits < nearest {
      ties_grow(13 * (pow10(37) - 2), -38, bits, nearest - 1)
    } else {
      ties_grow(13 * (pow10(37) + 2), -38, nearest, bits)
    }
  }
}

proof fn ties_grow(digits: Int, tens: Int, low: Int, high: Int) {
  require 0 <= low <= high
  claim rounding.compare_halfway(digits, tens, low) >= rounding.compare_halfway(digits, tens, high)

  rounding.units_grow(low, high)
  rounding.units_grow(low + 1, high + 1)
}
