// Lemmas for the vector reader. The plans aren't proved from the code that makes them. The prover
// checks each entry of the tables that were built.

part of glance

// Whether a text is a decimal with no exponent and no plus sign.
spec fn is_plain(text: [u8]) -> Bool {
  grammar.has_form(text, grammar.point(text), text.size)
    and grammar.is_decimal(text)
    and grammar.digits(text) == number_in(text)
    and grammar.tens(text) == -grammar.places(text)
}

spec fn is_divisor(divisor: F64, places: Int, sign: Int) -> Bool {
  0 <= places <= 22
    and rounding.is_power_of_ten(divisor, places)
    and divisor.bits() / (1 << 63) == sign
}

spec fn is_fraction(text: [u8], digits: Int, divisor: F64) -> Bool {
  is_plain(text)
    and digits == number_in(text)
    and digits <= 1 << 53
    and is_divisor(divisor, grammar.places(text), grammar.sign(text))
}

spec fn is_scale(plan: LongPlan, places: Int, sign: Int) -> Bool {
  0 <= places < max_long
    and 0 <= sign <= 1
    and plan.power == powers.scaled(-places).high
    and plan.base == sign * (1 << 63) + rounding.packed(0, powers.floor_log2_pow10(-places) + 11)
}

// Which of a text's bytes is loaded into a lane. This is the text's size if none is.
spec fn offset(lane: Int, size: Int) -> Int {
  if lane >= 16 { return size }
  if size > max_medium { return lane }
  if size > max_short {
    return if lane < 8 { lane } else { size - 16 + lane }
  }

  match lane {
    0..=7 if size >= 4 => if lane < 4 { lane } else { size - 8 + lane }
    8 => 0
    9 => size / 2
    10 => size - 1
    else => size
  }
}

spec fn is_loaded(text: [u8], row: Row) -> Bool {
  every lane in 0..16 { row[lane] == grammar.byte_at(text, offset(lane, text.size)) }
}

// Counts the bytes from `at` to `end`, apart from the point.
spec fn remaining(at: Int, point: Int, end: Int) -> Int { end - at - Int(at <= point < end) }

spec fn takes(picks: [u8], k: Int, at: Int, size: Int) -> Bool {
  0 <= k < picks.size and picks[k] >= rows.pick_mark and offset(picks[k] % 16, size) == at
}

// Whether the picks end with each byte before `end`, apart from the sign and the point. If there
// are none of those, they have to take the first byte, which is then no digit.
spec fn lines_up(picks: [u8], size: Int, sign: Int, point: Int, end: Int) -> Bool {
  count = remaining(sign, point, end)
  if count == 0 { return takes(picks, picks.size - 1, 0, size) }
  count <= picks.size
    and (every k in 0..picks.size - count { picks[k] == 0 })
    and every at in sign..end {
      at == point or takes(picks, picks.size - remaining(at, point, end), at, size)
    }
}

spec fn is_plan_right(lane: Int, size: Int, sign: Sign) -> Bool {
  opaque

  require 0 <= lane <= 16, 1 <= size <= max_long

  point = if size > max_medium and lane >= 8 { size } else { offset(lane, size) }
  places = max(size - point - 1, 0)
  if point < sign { return true }  // A minus sign isn't a point.
  if size <= max_short {
    plan = short_plans[lane][size - 1][sign]
    lines_up(plan.picks, size, sign, point, size) and is_divisor(plan.divisor, places, sign)
  } else if size <= max_medium {
    plan = medium_plans[lane][size - max_short - 1][sign]
    lines_up(plan.picks, size, sign, point, size) and is_divisor(plan.divisor, places, sign)
  } else {
    plan = long_plans[min(lane, 8)][size - max_medium - 1][sign]
    lines_up(plan.picks, size, sign, point, size - 8) and is_scale(plan, places, sign)
  }
}

proof fn plan_is_right(lane: Int, size: Int, sign: Sign) {
  require 0 <= lane <= 16, 1 <= size <= max_long
  claim is_plan_right(lane, size, sign)

  prove every k in 0..17 {
    every n in 1..max_long + 1 { is_plan_right(k, n, 0) and is_plan_right(k, n, 1) }
  }
}

// The number in a row's first lanes.
spec fn lanes_value(digits: Row, count: Int) -> Int {
  if 0 < count <= 16 { lanes_value(digits, count - 1) * 10 + digits[count - 1] } else { 0 }
}

proof fn adds_up(digits: Row) {
  claim lanes_value(digits, 8) == rows.eight_at(digits, 0)
  claim lanes_value(digits, 16) == rows.eight_at(digits, 0) * 100_000_000 + rows.eight_at(digits, 8)
}

// If all that was picked is digits, so are all those bytes, and they spell the same number.
proof fn picks_the_digits(text: [u8], row: Row, picks: [u8], digits: Row, point: Int, end: Int) {
  spec sign = grammar.sign(text)

  require is_loaded(text, row), 1 <= end <= text.size, picks.size <= 16
  require sign <= point, point >= end or text[point] == '.'
  require lines_up(picks, text.size, sign, point, end)
  require every k in 0..picks.size {
    digits[k] == min(picks[k], row[picks[k] % 16] -% '0') and digits[k] <= 9
  }

  claim grammar.has_form(text, min(point, end), end)
  claim number_in(text[..end]) == lanes_value(digits, picks.size)

  count = remaining(sign, point, end)

  prove every k in 0..picks.size - count + 1 { lanes_value(digits, k) == 0 }
  prove every at in sign..end + 1 {
    number_in(text[..at]) == lanes_value(digits, picks.size - remaining(at, point, end))
  }
}

proof fn ends_in_eight_digits(text: [u8], digits: Row) {
  spec start = text.size - 8

  require start >= 0, every k in 0..8 { digits[k] == text[start + k] -% '0' and digits[k] <= 9 }

  claim grammar.are_digits(text, start, text.size)
  claim number_in(text) == number_in(text[..start]) * 100_000_000 + rows.eight_at(digits, 0)
}

proof fn is_all_read(text: [u8], point: Int) {
  require grammar.has_form(text, point, text.size)
  claim is_plain(text), grammar.places(text) == max(text.size - point - 1, 0)
}

// The number is from `product` up to 2 more. The rounding test keeps both ties out of that range.
proof fn ten_bits_are_enough(
  digits: u64,
  power: powers.Power,
  product: u64,
  rounded: u64,
  exponent: Int,
) {
  spec zeros = digits.leading_zeros()
  spec twos = powers.floor_log2_pow10(power) + 1 - zeros

  require digits > 0, -max_long < power <= 0
  require product == (digits <<% zeros).mul_high(powers.scaled(power).high)
  require rounded == (if product >= 1 << 63 { product / 2 } else { product }) + 513,
    rounded % 1024 >= 2
  require exponent == twos + 10 + Int(product >= 1 << 63)

  claim zeros < 64, rounding.rounds_to(digits, power, rounding.packed(rounded / 1024, exponent))

  lifted = digits <<% zeros
  entry = powers.scaled(power)
  full = entry.value() * lifted
  nearest.lifts_to_the_top(digits, zeros)
  nearest.product_is_near(digits, power, zeros, full)
  low = product * (1 << 128)
  high = (product + 2) * (1 << 128)
  prove low <= full, full + (1 << 64) <= high, product >= 1 << 62
  rounding.compare_grows(digits, digits, power, full, low, twos - 128)
  rounding.compare_grows(digits, digits, power, high, full + (1 << 64), twos - 128)
  nearest.has_hidden_bit(digits, power, low, twos, exponent)
  prove pow2(137) == 1 << 137, pow2(138) == 1 << 138
  is_between_ties(product, rounded, pow2(exponent - 1 - (twos - 128)))
  nearest.rounds_from_bounds(digits, power, low, high, twos - 128, rounded / 1024, exponent)
}

// This is a lemma of its own to keep the search short, since an importer has no saved proofs.
proof fn is_between_ties(product: u64, rounded: u64, half: Int) {
  require half == if product >= 1 << 63 { 1 << 138 } else { 1 << 137 }
  require rounded == (if product >= 1 << 63 { product / 2 } else { product }) + 513,
    rounded % 1024 >= 2

  claim (2 * (rounded / 1024) - 1) * half < product * (1 << 128)
  claim (product + 2) * (1 << 128) <= (2 * (rounded / 1024) + 1) * half
}
