// Finds the double that's nearest to a decimal. A tie goes to the even significand.
//
// One multiplication by a scaled power nearly always decides it, as in the Eisel-Lemire method. Big
// numbers are only used when that lands too near halfway between two doubles.

part proofs/allocation, proofs/nearest

import big { Nat }
import ./binary { fraction_bits, infinity_bits, max_exponent, min_exponent }
import ./grammar { are_digits, number_in }
import ./powers { Power, floor_log2_pow10 }
import ./rounding { compare, is_hard, rounds_to }
import ./syntax { Numeral }

// A number whose first digit is outside these places rounds to zero or to infinity.
const min_place = -324
const max_place = 308

// A number that's halfway between two doubles has at most this many significant digits. So beyond
// them, all that matters is whether any digit isn't 0.
const decisive_digits = 768

// Any number with this many digits fits in a u64.
const word_digits = 19

// The powers of ten that a double holds exactly.
const exact_powers: List<F64> = List.filled_by(23, n => F64(5.pow(n)) * F64(1 << n))

// Returns the double's bits, or none for a hard number, which needs `round_exactly`.
pub inline fn try_round(numeral: Numeral) -> u64? {
  proved require numeral.is_valid()
  claim if rounding.division_is_correct() { is_answer(numeral, result) }
  claim result is not none or is_hard(numeral.value(), numeral.exponent)

  if numeral.size() > word_digits { return round_long(numeral) }
  proof fits_in_a_word(numeral, 0)

  // If the digits and the power of ten are both doubles, one division rounds correctly.
  if numeral.low_bits <= 1 << 53 and 0 <= -numeral.exponent < exact_powers.size {
    proof one_division_is_enough(numeral.low_bits, -numeral.exponent)
    return (F64(Int(numeral.low_bits)) / exact_powers[-numeral.exponent]).bits()
  }

  round_word(numeral)
}

// Rounds a number whose digits fit in a word.
inline fn round_word(numeral: Numeral) -> u64? {
  proved require numeral.is_valid(),
    numeral.low_bits == numeral.value(),
    numeral.value() < pow10(word_digits)
  claim is_answer(numeral, result)

  bits = estimate(numeral.low_bits, numeral.exponent)
  proof if bits is none { word_is_hard(numeral.value(), numeral.exponent) }
  bits
}

fn round_long(numeral: Numeral) -> u64? {
  proved require numeral.is_valid()
  claim is_answer(numeral, result)

  first = numeral.leading_zeros()
  dropped = numeral.size() - first - word_digits
  if dropped <= 0 {
    proof fits_in_a_word(numeral, first)
    return round_word(numeral)
  }

  spec all = numeral.digits()
  var leading = u64(0)
  for index in first..first + word_digits {
    invariant leading == number_in(all[..index]), leading < pow10(index - first)

    proof { pow10_grows(index + 1 - first, word_digits) }

    leading = leading * 10 + u64(numeral.digit(index))
  }

  // The number is between these two, so if they round alike, it does too.
  tens = numeral.exponent + dropped
  proof {
    grammar.splits_at(all, first + word_digits)
    grammar.size_of_number(all[..first + word_digits], first)
  }

  if estimate(leading, tens) is some(bits) and estimate(leading + 1, tens) == bits {
    proof rounds_as_its_ends(numeral.value(), leading, tens, dropped, bits)
    return bits
  }

  proof long_number_is_hard(
    numeral.value(),
    leading,
    tens,
    dropped,
    estimate(leading, tens),
    estimate(leading + 1, tens),
  )
  none
}

// Returns the bits of the double nearest to digits * 10^tens, or none if it can't be sure of them.
pub inline fn estimate(digits: u64, tens: Int) -> u64? {
  claim never panics
  claim is_estimate(digits, tens, result)

  if digits == 0 { return 0 }
  proof if tens < powers.min_power { is_below_the_table(digits, tens) }
  power = try Power.of(tens)
  zeros = digits.leading_zeros()
  product = powers.scaled(power).times(digits <<% zeros)

  // The number is about product.high * 2^twos, and product.high has 63 or 64 bits.
  twos = floor_log2_pow10(power) + 1 - zeros
  exponent = max(twos + 10 + Int(product.high >> 63), min_exponent)
  proof product_is_near(digits, power, zeros, product.value())
  proof if exponent > min_exponent {
    has_hidden_bit(digits, tens, product.value(), twos, exponent)
  }

  proof if exponent > max_exponent { rounding.rounds_to_infinity(digits, tens, exponent) }
  if exponent > max_exponent { return infinity_bits }
  extra_bits = exponent - twos
  proof if extra_bits > 63 {
    is_below_every_double(digits, tens, product.value() + (1 << 64), twos)
  }

  if extra_bits > 63 { return none }

  // The table rounds down, so the true product is larger by less than one in its middle word. That
  // only matters if this one is halfway between two doubles, or just short of it.
  half = u64(1) << (extra_bits - 1)
  extra = product.high & (2 * half - 1)
  proof finds_the_tie(digits, tens, product, twos, exponent)
  if product.middle == 0 and extra == half { return none }
  if product.middle == u64.max_value() and extra == half - 1 { return none }
  significand = (product.high >> extra_bits) + u64(extra >= half)
  proof rounds_from_product(digits, tens, product, twos, significand, exponent)
  binary.pack(significand, exponent)
}

// This is the only part of the reader that allocates.
pub fn round_exactly(numeral: Numeral) -> u64 {
  proved require numeral.is_valid()
  claim rounds_to(numeral.value(), numeral.exponent, result)

  first = numeral.leading_zeros()
  place = numeral.exponent + numeral.size() - first - 1
  spec all = numeral.digits()
  proof {
    grammar.size_of_number(all, first)
    if first == all.size or place < min_place {
      rounding.underflows(numeral.value(), numeral.exponent, all.size - first)
    } else if place > max_place {
      rounding.overflows(numeral.value(), numeral.exponent, all.size - first)
    }
  }

  if first == numeral.size() or place < min_place { return 0 }
  if place > max_place { return infinity_bits }

  kept = keep_decisive(numeral, first)
  digits = Nat.parse_decimal(kept) else never
  proof {
    grammar.same_as_std(kept)
    grammar.size_of_number(kept, 0)
    pow10_grows(kept.size, decisive_digits + 1)
  }

  bits = round_big(digits, place + 1 - kept.size)
  proof decisive_digits_are_enough(all[first..], kept, place, bits)
  bits
}

// Returns the decisive digits, followed by a 1 if any of the others isn't 0.
fn keep_decisive(numeral: Numeral, first: Size) -> Text {
  proved require numeral.is_valid(), first <= numeral.size()
  claim result == decisive(numeral.digits()[first..]), are_digits(result, 0, result.size)

  spec all = numeral.digits()[first..]
  var kept = "", has_more = false
  for index in first..numeral.size() {
    invariant kept == all[..min(index - first, decisive_digits)]
    invariant has_more == (number_in(all[kept.size..index - first]) > 0)

    digit = numeral.digit(index)
    if kept.size < decisive_digits { kept.push('0' + digit) } else if digit != 0 { has_more = true }
  }

  if has_more { kept.push('1') }
  kept
}

fn round_big(digits: Nat, tens: Int) -> u64 {
  proved require 0 < digits.value() < pow10(decisive_digits + 1),
    min_place - decisive_digits <= tens <= max_place
  claim never panics except ["deep recursion"]
  claim rounds_to(digits.value(), tens, result)

  ten = Nat.from_u64(10)
  top = digits.mul(ten.pow(max(tens, 0)))
  bottom = ten.pow(max(-tens, 0))
  proof same_powers(tens)

  // The fraction's first bit is at the difference of the two lengths, or just below.
  lengths = top.bit_length() - bottom.bit_length()
  is_below = top.shl(max(-lengths, 0)).compare(bottom.shl(max(lengths, 0))) < 0
  exponent = max(lengths - Int(is_below) - fraction_bits, min_exponent)
  proof {
    same_powers(lengths)
    first_bit_is_near(digits.value(), tens, top.bit_length(), bottom.bit_length())
    has_53_bits(digits.value(), tens, lengths - Int(is_below), exponent)
    if exponent > max_exponent { rounding.rounds_to_infinity(digits.value(), tens, exponent) }
  }

  if exponent > max_exponent { return infinity_bits }

  divisor = bottom.shl(max(exponent, 0))
  proof same_powers(exponent)
  division = top.shl(max(-exponent, 0)).div_rem(divisor) else never
  proof rounds_by_remainder(
    digits.value(),
    tens,
    exponent,
    division.quotient.value(),
    division.remainder.value(),
  )
  significand = division.quotient.to_u64() else never
  side = division.remainder.shl(1).compare(divisor)
  binary.pack(significand + u64(side > 0 or (side == 0 and significand % 2 == 1)), exponent)
}
