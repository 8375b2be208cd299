// Lemmas for the reader's rounding.

part of nearest

// Digits that are moved to the top of their word, times the table's entry, are too low by less than
// one in the product's middle word.
pub proof fn product_is_near(digits: u64, power: Power, zeros: Int, product: powers.Product) {
  spec twos = floor_log2_pow10(power) + 1 - zeros

  require digits > 0, zeros == digits.leading_zeros()
  require product.value() == powers.scaled(power).value() * (digits <<% zeros)

  claim zeros < 64, product.high >= 1 << 62
  claim compare(digits, power, product.value(), twos - 128) >= 0
  claim compare(digits, power, product.value() + (1 << 64), twos - 128) < 0

  entry = powers.scaled(power).value()
  lifted = Int(digits <<% zeros)
  powers.entry_is_right(power)
  lifts_to_the_top(digits, zeros)
  rounding.keeps_order(1 << 127, entry, lifted)
  rounding.move_twos(1, power, entry, twos + zeros - 128, zeros)
  rounding.move_twos(1, power, entry + 1, twos + zeros - 128, zeros)
  rounding.compare_from_below(digits, power, product.value(), twos - 128, entry * pow2(zeros), 1)
  rounding.compare_from_above(
    digits,
    power,
    product.value() + (1 << 64),
    twos - 128,
    (entry + 1) * pow2(zeros),
    1,
  )
}

proof fn lifts_to_the_top(digits: u64, zeros: Int) {
  require digits > 0, zeros == digits.leading_zeros()
  claim zeros < 64, digits <<% zeros >= 1 << 63, digits <<% zeros == digits * pow2(zeros)

  cases zeros
}

// A number that's at least this product has all 53 bits at the exponent that goes with it.
pub proof fn has_hidden_bit(digits: Int, tens: Int, product: Int, twos: Int, exponent: Int) {
  require compare(digits, tens, product, twos - 128) >= 0
  require product >= 1 << 190, exponent == twos + if product >= 1 << 191 { 11 } else { 10 }
  claim compare(digits, tens, 1 << 53, exponent - 1) >= 0

  shift = exponent - twos + 127
  prove pow2(137) == 1 << 137, pow2(138) == 1 << 138
  rounding.move_twos(digits, tens, 1 << 53, exponent - 1, shift)
  rounding.compare_grows(digits, digits, tens, product, (1 << 53) * pow2(shift), twos - 128)
}

// If a number is from `low` up to `high`, in units of 2^twos, and no tie is, then it's decided.
pub proof fn rounds_from_bounds(
  digits: Int,
  tens: Int,
  low: Int,
  high: Int,
  twos: Int,
  significand: Int,
  exponent: Int,
) {
  spec half = pow2(exponent - 1 - twos)

  require compare(digits, tens, low, twos) >= 0, compare(digits, tens, high, twos) < 0
  require rounding.is_normalized(significand, exponent), twos < exponent <= max_exponent
  require exponent == min_exponent or compare(digits, tens, 1 << 53, exponent - 1) >= 0
  require (2 * significand - 1) * half < low, high <= (2 * significand + 1) * half

  claim rounds_to(digits, tens, rounding.packed(significand, exponent))

  rounding.move_twos(digits, tens, 2 * significand - 1, exponent - 1, exponent - 1 - twos)
  rounding.move_twos(digits, tens, 2 * significand + 1, exponent - 1, exponent - 1 - twos)
  rounding.compare_grows(digits, digits, tens, low, (2 * significand - 1) * half, twos)
  rounding.compare_grows(digits, digits, tens, (2 * significand + 1) * half, high, twos)
  rounding.rounds_to_packed(digits, tens, significand, exponent)
}

// A product that passes the estimate's two tests is clear of both ties.
proof fn is_clear_of_ties(product: powers.Product, extra_bits: Int, significand: Int) {
  spec half = u64(1) << (extra_bits - 1)
  spec extra = product.high & (2 * half - 1)

  require 10 <= extra_bits <= 63
  require significand == (product.high >> extra_bits) + u64(extra >= half)
  require not (product.middle == 0 and extra == half)
  require not (product.middle == u64.max_value() and extra == half - 1)

  claim (2 * significand - 1) * pow2(extra_bits + 127) < product.value()
  claim product.value() + (1 << 64) <= (2 * significand + 1) * pow2(extra_bits + 127)

  cases extra_bits
}
