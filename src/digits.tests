import random
import ../tests/exact { fraction, nat }
import ../tests/model { Found }
import ./binary { hidden_bit, infinity_bits, max_exponent, min_exponent }
import ./everyday

fn trimmed(number: Digits) -> Found {
  last = if number.has_last { number.last } else { 0 }
  model.without_zeros(number.leading * 10 + u64(last), number.exponent - 1)
}

fn found(bits: u64) -> Found { trimmed(shortest(binary.unpack(bits))) }

// The estimate decides most values, so this tries the other two methods on them too.
fn check(bits: u64) {
  expect (bits, found(bits)) == (bits, model.search(bits))
  expect trimmed(find_exactly(binary.unpack(bits))) == found(bits)
  if everyday.find_binade(bits) is some(binade) {
    expect (bits, trimmed(everyday.shortest(bits, binade))) == (bits, found(bits))
  }
}

test "the code and the search both give known answers" {
  known: List<(F64, u64, Int)> = [
    (1.3, 13, -1),
    (0.1 + 0.2, 30_000_000_000_000_004, -17),
    (5e-324, 5, -324),
    (1e-323, 1, -323),  // 9e-324 is as short, but further away.
    (2.2250738585072014e-308, 22_250_738_585_072_014, -324),
    (1.7976931348623157e308, 17_976_931_348_623_157, 292),
    (1e23, 1, 23),                                      // This is the very end of the interval.
    (1125899906842624.25, 11_258_999_068_426_242, -1),  // Two ties, which go to the even digit.
    (1125899906842624.75, 11_258_999_068_426_248, -1),
    (5.9604644775390625e-8, 5_960_464_477_539_063, -23),  // At 2^-24, ...062 is outside.
  ]

  for (value, digits, exponent) in known {
    expect found(value.bits()) == Found { digits, exponent }
    expect model.search(value.bits()) == Found { digits, exponent }
  }
}

test "the scale makes every interval at least 1 wide, and less than 10" {
  for exponent in min_exponent..=max_exponent {
    for is_lopsided in [false, true] {
      tens = interval_log10(exponent, is_lopsided)
      width = fraction(nat(if is_lopsided { 3 } else { 4 }), exponent - 2, -tens)
      expect 1 <= (width.floor().to_u64() else 0) <= 9
    }
  }
}

test "every power of two and its neighbors agree with the search" {
  set_time_limit(120s)
  for field in u64(1)..2047 {
    for bits in field * hidden_bit - 1..=field * hidden_bit + 1 { check(bits) }
  }
}

test "the tiniest values, and subnormals of every width, agree with the search" {
  for bits in u64(1)..=300 { check(bits) }
  for width in 8..52 {
    for bits in (u64(1) << width) - 1..=(u64(1) << width) + 1 { check(bits) }
  }
}

// Here an interval's end, or the value, is often exactly a short decimal or halfway between two.
test "values with exact ties agree with the search" {
  set_time_limit(120s)
  for field in u64(1060)..1100 {
    for step in u64(0)..100 { check(field * hidden_bit + step) }
  }
}

test "random values agree with the search" (seed: u64) {
  var rng = random.new(seed)
  for _ in 0..10 { check(1 + rng.next() % (infinity_bits - 1)) }
}

// No end of an interval is this many quarters.
const max_quarters: u64 = 1 << 55

// This covers every double, without trying each. scale_to_odd's error is at most its argument over
// 2^128, so it's exact as long as no product misses a whole number by that little.
test "128 bits of each power are enough for every significand" {
  set_time_limit(120s)
  for exponent in min_exponent..=max_exponent {
    for is_lopsided in [false, true] {
      tens = interval_log10(exponent, is_lopsided)
      shift = exponent + floor_log2_pow10(-tens) + 1
      expect 1 <= shift <= 4
      expect powers.scaled(-tens).low < u64.max_value()

      miss = fraction(nat(1), exponent, -tens).nearest_miss(max_quarters) else continue
      expect miss.distance.compare(fraction(nat(max_quarters), shift - 128, 0)) > 0
    }
  }
}

test "values that barely miss a decimal or a tie agree with the search" {
  set_time_limit(120s)
  for field in u64(1)..2047 {
    exponent = Int(field) - 1075
    scale = fraction(nat(1), exponent + 1, -interval_log10(exponent, false))
    miss = scale.nearest_miss(2 * hidden_bit) else continue

    // This many halves is a double, or the end that two doubles' intervals share.
    halves = (2 * hidden_bit).round_up(miss.multiple)
    below = (field - 1) * hidden_bit + halves / 2
    check(below)
    check(below + 1)
  }
}

test "the estimate decides ordinary values, and leaves ties alone" {
  expect estimate(binary.unpack(F64(1.3).bits())) is not none
  expect estimate(binary.unpack(F64.max_value().bits())) is not none
  expect estimate(binary.unpack(F64(1e23).bits())) is none
  expect estimate(binary.unpack(F64(1125899906842624.25).bits())) is none
}

// The count of digits changes here, and with it the layout.
test "the values around every power of ten agree with the search" {
  set_time_limit(120s)
  for tens in -322..=308 {
    middle = F64.from_decimal(1, tens).bits()
    for bits in middle - 2..=middle + 2 { check(bits) }
  }
}

test "random values of everyday size agree with the search" (seed: u64) {
  var rng = random.new(seed)
  for _ in 0..10 { check(1009 * hidden_bit + rng.next() % (67 * hidden_bit)) }
}

// Scaled, these are multiples of a quarter. So half of them are ties between two tenths.
test "the ties at each everyday size, and their neighbors, agree with the search" {
  set_time_limit(120s)
  for field in u64(1010)..1075 {
    twos = Int(field) - 1075
    step = u64(1) << max(interval_log10(twos, false) + 1 - twos - 2, 0)
    for quarters in u64(0)..4 {
      for tie in [
        field * hidden_bit + quarters * step,
        (field + 1) * hidden_bit - quarters * step,
      ] {
        for bits in tie - 1..=tie + 1 { check(bits) }
      }
    }
  }
}
