// Lemmas for the reader's rounding.

part of nearest

// Digits that are moved to the top of their word, times the table's entry, are too low by less than
// one in the product's middle word.
pub proof fn product_is_near(digits: u64, power: Power, zeros: Int, product: Int) {
  spec twos = floor_log2_pow10(power) + 1 - zeros

  require digits > 0, zeros == digits.leading_zeros()
  require product == powers.scaled(power).value() * (digits <<% zeros)

  claim zeros < 64, product >= 1 << 190
  claim compare(digits, power, product, twos - 128) >= 0
  claim compare(digits, power, product + (1 << 64), twos - 128) < 0

  entry = powers.scaled(power).value()
  lifted = Int(digits <<% zeros)
  powers.entry_is_right(power)
  lifts_to_the_top(digits, zeros)
  rounding.keeps_order(1 << 127, entry, lifted)
  rounding.move_twos(1, power, entry, twos + zeros - 128, zeros)
  rounding.move_twos(1, power, entry + 1, twos + zeros - 128, zeros)
  rounding.compare_from_above(
    digits,
    power,
    product + (1 << 64),
    twos - 128,
    (entry + 1) * pow2(zeros),
    1,
  )
}

pub proof fn lifts_to_the_top(digits: u64, zeros: Int) {
  require digits > 0, zeros == digits.leading_zeros()
  claim zeros < 64, digits <<% zeros >= 1 << 63, digits <<% zeros == digits * pow2(zeros)
}

// A number that's at least this product has all 53 bits at the exponent that goes with it.
pub proof fn has_hidden_bit(digits: Int, tens: Int, product: Int, twos: Int, exponent: Int) {
  require compare(digits, tens, product, twos - 128) >= 0
  require product >= 1 << 190, exponent == twos + if product >= 1 << 191 { 11 } else { 10 }
  claim compare(digits, tens, 1 << 53, exponent - 1) >= 0

  shift = exponent - twos + 127
  prove pow2(137) == 1 << 137, pow2(138) == 1 << 138
  rounding.move_twos(digits, tens, 1 << 53, exponent - 1, shift)
}

proof fn one_division_is_enough(digits: Int, places: Int) {
  require 0 <= digits <= 1 << 53, 0 <= places < exact_powers.size
  claim if rounding.division_is_correct() {
    rounds_to(digits, -places, (F64(digits) / exact_powers[places]).bits())
  }

  rounding.divides(digits, places, exact_powers[places])
}

// If a number is from `low` up to `high`, in units of 2^twos, and no tie is, then it's decided.
pub proof fn rounds_from_bounds(
  digits: Int,
  tens: Int,
  low: Int,
  high: Int,
  twos: Int,
  significand: Int,
  exponent: Int,
) {
  spec half = pow2(exponent - 1 - twos)

  require compare(digits, tens, low, twos) >= 0, compare(digits, tens, high, twos) < 0
  require rounding.is_normalized(significand, exponent), twos < exponent <= max_exponent
  require exponent == min_exponent or compare(digits, tens, 1 << 53, exponent - 1) >= 0
  require (2 * significand - 1) * half < low, high <= (2 * significand + 1) * half

  claim rounds_to(digits, tens, rounding.packed(significand, exponent))

  rounding.move_twos(digits, tens, 2 * significand - 1, exponent - 1, exponent - 1 - twos)
  rounding.move_twos(digits, tens, 2 * significand + 1, exponent - 1, exponent - 1 - twos)
  rounding.rounds_to_packed(digits, tens, significand, exponent)
}

// A product that passes the estimate's two tests is clear of both ties.
proof fn is_clear_of_ties(product: powers.Product, extra_bits: Int, significand: Int) {
  spec half = u64(1) << (extra_bits - 1)
  spec extra = product.high & (2 * half - 1)

  require 10 <= extra_bits <= 63
  require significand == (product.high >> extra_bits) + u64(extra >= half)
  require not (product.middle == 0 and extra == half)
  require not (product.middle == u64.max_value() and extra == half - 1)

  claim (2 * significand - 1) * pow2(extra_bits + 127) < product.value()
  claim product.value() + (1 << 64) <= (2 * significand + 1) * pow2(extra_bits + 127)

  cases extra_bits
}

proof fn rounds_from_product(
  digits: Int,
  tens: Int,
  product: powers.Product,
  twos: Int,
  significand: Int,
  exponent: Int,
) {
  spec low = product.value()
  spec extra_bits = exponent - twos
  spec half = u64(1) << (extra_bits - 1)

  require compare(digits, tens, low, twos - 128) >= 0,
    compare(digits, tens, low + (1 << 64), twos - 128) < 0
  require rounding.is_normalized(significand, exponent),
    10 <= extra_bits <= 63,
    exponent <= max_exponent
  require exponent == min_exponent or compare(digits, tens, 1 << 53, exponent - 1) >= 0
  require significand == (product.high >> extra_bits) + u64(product.high & (2 * half - 1) >= half)
  require not fails_a_test(product, extra_bits)

  claim rounds_to(digits, tens, rounding.packed(significand, exponent))

  is_clear_of_ties(product, extra_bits, significand)
  rounds_from_bounds(digits, tens, low, low + (1 << 64), twos - 128, significand, exponent)
}

// The number is from `leading` up to one more, and both of those round to these bits.
proof fn rounds_as_its_ends(digits: Int, leading: Int, tens: Int, dropped: Int, bits: Int) {
  spec unit = pow10(dropped)

  require dropped >= 0, leading * unit <= digits <= (leading + 1) * unit
  require rounds_to(leading, tens, bits), rounds_to(leading + 1, tens, bits)

  claim rounds_to(digits, tens - dropped, bits)

  rounding.rounds_with_zeros(leading, tens, bits, dropped)
  rounding.rounds_with_zeros(leading + 1, tens, bits, dropped)
  rounding.rounds_between(leading * unit, digits, (leading + 1) * unit, tens - dropped, bits)
}

proof fn fits_in_a_word(numeral: Numeral, first: Int) {
  spec all = numeral.digits()

  require numeral.is_valid(),
    0 <= first <= all.size <= first + word_digits,
    number_in(all[..first]) == 0

  claim numeral.low_bits == numeral.value(), numeral.value() < pow10(word_digits)

  grammar.size_of_number(all, first)
  pow10_grows(all.size - first, word_digits)
}

// The big numbers' claims have powers of their own.
proof fn same_powers(n: Int) {
  decreases n.abs()
  claim big.power(2, max(n, 0)) == pow2(n), big.power(10, max(n, 0)) == pow10(n)
  claim big.power(2, max(-n, 0)) == pow2(-n), big.power(10, max(-n, 0)) == pow10(-n)

  if n != 0 { same_powers(n - n.sign()) }
}

proof fn as_fraction(digits: Int, tens: Int, count: Int, twos: Int) {
  spec left = digits * pow10(tens) * pow2(-twos)
  spec right = count * (pow10(-tens) * pow2(twos))

  claim compare(digits, tens, count, twos)
    == if left < right { -1 } else if left == right { 0 } else { 1 }
}

proof fn first_bit_is_near(digits: Int, tens: Int, top_bits: Int, bottom_bits: Int) {
  spec top = digits * pow10(tens)
  spec bottom = pow10(-tens)

  require digits > 0, top_bits >= 0, bottom_bits >= 0
  require top < big.power(2, top_bits), top_bits == 0 or big.power(2, top_bits - 1) <= top
  require bottom < big.power(2, bottom_bits),
    bottom_bits == 0 or big.power(2, bottom_bits - 1) <= bottom

  claim compare(digits, tens, 1, top_bits - bottom_bits - 1) >= 0
  claim compare(digits, tens, 1, top_bits - bottom_bits + 1) < 0

  same_powers(top_bits - 1)
  same_powers(bottom_bits)
  same_powers(bottom_bits - 1)  // The divisor's least value gives the upper bound.
  quotient_of_powers(top_bits - 1, bottom_bits)
  high = top_bits - bottom_bits + 1
  quotient_of_powers(top_bits, bottom_bits - 1)
  rounding.keeps_order(top, pow2(top_bits), pow2(-high))
}

proof fn quotient_of_powers(a: Int, b: Int) {
  require a >= 0, b >= 0
  claim pow2(a) * pow2(b - a) == pow2(b) * pow2(a - b)
}

// `first` is the place of a number's first bit.
proof fn has_53_bits(digits: Int, tens: Int, first: Int, exponent: Int) {
  require compare(digits, tens, 1, first) >= 0, compare(digits, tens, 1, first + 1) < 0
  require exponent == max(first - 52, min_exponent)
  claim exponent == min_exponent or compare(digits, tens, 1 << 53, exponent - 1) >= 0
  claim compare(digits, tens, 1 << 53, exponent) < 0

  rounding.move_twos(digits, tens, 1, first, 53)
  rounding.move_twos(digits, tens, 1, first + 1, 53)
  rounding.move_twos(digits, tens, 1 << 53, exponent, exponent - first + 52)
}

proof fn rounds_by_remainder(digits: Int, tens: Int, exponent: Int, quotient: Int, remainder: Int) {
  spec divisor = pow10(-tens) * pow2(exponent)
  spec goes_up = 2 * remainder > divisor or (2 * remainder == divisor and quotient % 2 == 1)

  require min_exponent <= exponent <= max_exponent, quotient >= 0, 0 <= remainder < divisor
  require digits * pow10(tens) * pow2(-exponent) == quotient * divisor + remainder
  require exponent == min_exponent or compare(digits, tens, 1 << 53, exponent - 1) >= 0
  require compare(digits, tens, 1 << 53, exponent) < 0

  claim quotient < 1 << 53
  claim rounds_to(digits, tens, rounding.packed(quotient + Int(goes_up), exponent))

  significand = quotient + Int(goes_up)
  rounding.keeps_order(1 << 53, quotient, divisor)
  halves_as_fraction(digits, tens, 2 * significand - 1, exponent)
  halves_as_fraction(digits, tens, 2 * significand + 1, exponent)
  rounding.rounds_to_packed(digits, tens, significand, exponent)
}

proof fn halves_as_fraction(digits: Int, tens: Int, halves: Int, twos: Int) {
  spec left = 2 * (digits * pow10(tens) * pow2(-twos))
  spec right = halves * (pow10(-tens) * pow2(twos))

  claim compare(digits, tens, halves, twos - 1)
    == if left < right { -1 } else if left == right { 0 } else { 1 }
}

spec fn decisive(all: [u8]) -> [u8] {
  size = min(all.size, decisive_digits)
  if number_in(all[size..]) > 0 { all[..size] + ['1'] } else { all[..size] }
}

// A number rounds as its decisive digits do. `place` is that of the first digit.
proof fn decisive_digits_are_enough(all: [u8], kept: [u8], place: Int, bits: Int) {
  require are_digits(all, 0, all.size), all.size > 0, all[0] != '0', kept == decisive(all)
  require place <= max_place, rounds_to(number_in(kept), place + 1 - kept.size, bits)
  claim rounds_to(number_in(all), place + 1 - all.size, bits)

  size = min(all.size, decisive_digits)
  leading = number_in(all[..size])
  tens = place + 1 - size
  grammar.splits_at(all, size)
  if number_in(all[size..]) == 0 {
    rounding.rounds_with_zeros(leading, tens, bits, all.size - size)
  } else {
    grammar.size_of_number(all[..size], 0)
    prove number_in(kept) == leading * 10 + 1
    prove pow10(1) == 10
    same_side_of_tie(leading, tens, 1, 1, bits)
    same_side_of_tie(leading, tens, number_in(all[size..]), all.size - size, bits)
    if bits > 0 {
      same_side_of_tie(leading, tens, 1, 1, bits - 1)
      same_side_of_tie(leading, tens, number_in(all[size..]), all.size - size, bits - 1)
    }
  }
}

// No tie lies between two neighbors that have all the decisive digits, so any more digits that
// aren't all 0 have the same effect.
proof fn same_side_of_tie(leading: Int, tens: Int, more: Int, size: Int, bits: Int) {
  require leading >= pow10(decisive_digits - 1),
    tens < 0,
    size >= 0,
    0 < more < pow10(size),
    bits >= 0
  claim rounding.compare_halfway(leading * pow10(size) + more, tens - size, bits)
    == if rounding.compare_halfway(leading, tens, bits) >= 0 { 1 } else { -1 }

  exponent = max(bits / (1 << 52), 1) - 1075
  significand = bits - rounding.packed(0, exponent)
  halves = 2 * significand + 1
  longer = leading * pow10(size) + more
  rounding.halfway_above(leading, tens, significand, exponent)
  rounding.halfway_above(longer, tens - size, significand, exponent)
  no_tie_between(leading, tens, halves, exponent - 1)
  rounding.move_tens(leading, tens, halves, exponent - 1, size)
  rounding.move_tens(leading + 1, tens, halves, exponent - 1, size)
  rounding.compare_grows(leading * pow10(size), longer, tens - size, halves, halves, exponent - 1)
  rounding.compare_grows(
    longer,
    (leading + 1) * pow10(size),
    tens - size,
    halves,
    halves,
    exponent - 1,
  )
}

proof fn no_tie_between(leading: Int, tens: Int, halves: Int, twos: Int) {
  require leading >= pow10(decisive_digits - 1), tens < 0, 0 < halves < 1 << 54, twos >= -1075
  claim compare(leading, tens, halves, twos) >= 0 or compare(leading + 1, tens, halves, twos) <= 0

  if tens <= twos {
    // The tie is a whole number of these units.
    five_to_the(-tens)
    whole = halves * pow2(twos - tens) * Int(5).power(-tens)
    rounding.move_twos(whole, tens, halves, twos, twos - tens)
    as_fraction(whole, tens, halves * pow2(twos - tens), tens)
    prove compare(whole, tens, halves, twos) == 0
    if whole <= leading {
      rounding.compare_grows(whole, leading, tens, halves, halves, twos)
    } else {
      rounding.compare_grows(leading + 1, whole, tens, halves, halves, twos)
    }
  } else {
    // The tie has too few digits to reach this far.
    prove every n in -1074..0 { compare(pow10(decisive_digits - 1), n, 1 << 54, n - 1) >= 0 }
    rounding.move_twos(leading, tens, 1 << 54, tens - 1, tens - 1 - twos)
    rounding.compare_grows(pow10(decisive_digits - 1), leading, tens, 1 << 54, 1 << 54, tens - 1)
    rounding.compare_grows(leading, leading, tens, (1 << 54) * pow2(tens - 1 - twos), halves, twos)
  }
}

proof fn five_to_the(n: Int) {
  require n >= 0
  decreases n
  claim pow10(n) == Int(5).power(n) * pow2(n)

  if n > 0 { five_to_the(n - 1) }
}

// An exponent that's beyond the scanner's limit gives the same answer as that limit.
proof fn limit_is_harmless(text: [u8], shift: Int, bits: Int) {
  spec digits = grammar.digits(text)
  spec exponent = grammar.exponent_at(text, grammar.digits_end(text))
  spec limited = syntax.limited(exponent) - grammar.places(text) - shift
  spec tens = grammar.tens(text) - shift

  require text.size <= 1 << 56, shift.abs() <= 1 << 56

  claim if rounds_to(digits, limited, bits) { rounds_to(digits, tens, bits) }

  if rounds_to(digits, limited, bits) and exponent.abs() > syntax.huge_exponent {
    end = grammar.digits_end(text)
    if exponent < 0 or digits == 0 {
      grammar.number_is_bounded(text[..end])
      rounding.underflows(digits, limited, end)
      rounding.underflows(digits, tens, end)
      rounding.rounding_is_unique(digits, limited, bits, 0)
    } else {
      rounding.overflows(digits, limited, 1)
      rounding.overflows(digits, tens, 1)
      rounding.rounding_is_unique(digits, limited, bits, infinity_bits)
    }
  }
}

// The bits that the scanner's parts round to, with the text's sign, are the text's value.
pub proof fn completes(text: [u8], shift: Int, digits: Int, tens: Int, magnitude: u64, bits: u64) {
  spec exponent = grammar.exponent_at(text, grammar.digits_end(text))

  require text.size <= 1 << 56, shift.abs() <= 1 << 56
  require grammar.is_decimal(text), digits == grammar.digits(text)
  require tens == syntax.limited(exponent) - grammar.places(text) - shift
  require bits == (u64(grammar.sign(text)) << 63) | magnitude

  claim if rounds_to(digits, tens, magnitude) {
    grammar.rounds_to(text, F64.from_bits(bits).bits(), shift)
  }

  limit_is_harmless(text, shift, magnitude)
  if magnitude <= infinity_bits {
    prove bits == grammar.sign(text) * (1 << 63) + magnitude
    prove F64.from_bits(bits).bits() == bits
  }
}
