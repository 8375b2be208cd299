// Reads the usual kinds of decimal, such as -12.5, with no loop over their digits.
//
// The text goes into a vector. Its size, its sign and the lane of its first point choose a plan,
// which picks out all the other bytes and lines them up. They're then tested and added up together.
//
// This never refuses a text. It returns none for all that it can't be sure of, and the caller then
// reads those the long way.

part proofs/glance

import ./binary { Sign, fraction_bits }
import ./grammar { number_in }
import ./nearest
import ./powers
import ./rounding
import ./rows { Row }
import ./syntax

const max_short = 8
const max_medium = 15
const max_long = 24

// Whatever is read here is a decimal, and is rounded correctly.
pub spec fn is_right(text: [u8], answer: F64?) -> Bool {
  value = answer else return true
  grammar.is_decimal(text)
    and (not rounding.division_is_correct() or grammar.rounds_to(text, value.bits(), 0))
}

// Reads a number that has no exponent. A caller that searches for the end of a line 16 bytes at a
// time has just made the first choice here, so it's predicted even if the sizes are shuffled.
pub inline fn read_plain(text: [u8]) -> F64? {
  claim never panics
  claim never allocates
  claim is_right(text, result)

  if text.size > max_medium {
    return if text.size <= max_long { read_long(text) } else { none }
  }

  if 1 <= text.size <= max_short { return read_short(text) }
  if text.size > max_short { read_medium(text) } else { none }
}

// Reads a number in the form that the printer gives one with an exponent: a digit, any others after
// a point, and then a suffix of three to five bytes, as in -4.5e-5.
pub inline fn read_scientific(text: [u8]) -> F64? {
  claim never panics
  claim never allocates
  claim is_right(text, result)

  if text.size < 4 { return none }
  end = text.size - suffix_size(text)
  sign = sign_of(text)
  if end <= sign or (end > sign + 1 and text[sign + 1] != '.') { return none }
  tens = syntax.scan_exponent(text, end) catch _ { return none }
  digits = try scan_digits(text[..end])
  places = max(end - sign - 2, 0)
  bits = try nearest.estimate(digits, tens - places)
  proof {
    grammar.reads_form(text, sign + 1, end)
    nearest.completes(text, 0, digits, tens - places, bits, (u64(sign) << 63) | bits)
  }

  F64.from_bits((u64(sign) << 63) | bits)
}

// This is only right if there is a suffix.
inline fn suffix_size(text: [u8]) -> Int {
  require text.size >= 4

  if text[text.size - 3] == 'e' { return 3 }
  if text[text.size - 4] == 'e' { 4 } else { 5 }
}

// Returns a plain decimal's digits as a whole number, without its sign or its point.
inline fn scan_digits(text: [u8]) -> u64? {
  require text.size >= 1
  claim if result is some(digits) { is_plain(text) and digits == number_in(text) }

  if text.size <= max_short { return u64((try scan_short(text)).0) }
  if text.size <= max_medium { return (try scan_medium(text)).0 }
  if text.size <= max_long { (try scan_long(text)).0 } else { none }
}

// In these two, the digits and the power of ten are both doubles, so one division rounds correctly.
// The divisor has the number's sign.
data ShortPlan { picks: [u8; 8], divisor: F64 }
data MediumPlan { picks: Row, divisor: F64 }

// `picks` is for all but the last eight digits. `power` is the leading 64 bits of the power of ten,
// and `base` has the sign and the exponent that go with it, in their places in a double.
data LongPlan { picks: Row, power: u64, base: u64 }

// Plans are listed by the point's lane, then the size, and then the sign. The last lane is for a
// text with no point.
const short_plans: [[[ShortPlan; 2]; max_short]; 17] = plans(1, short_plan)

const medium_plans: [[[MediumPlan; 2]; max_medium - max_short]; 17] =
  plans(max_short + 1, medium_plan)

const long_plans: [[[LongPlan; 2]; max_long - max_medium]; 9] = plans(max_medium + 1, long_plan)

// This is read in place of a text that's too short to have a word, which saves a branch.
const no_text = [u8(0); 4]

simd fn read_short(text: [u8]) -> F64? {
  require 1 <= text.size <= max_short
  claim is_right(text, result)

  (digits, divisor) = try scan_short(text)
  F64(digits) / divisor
}

// Returns the digits as a whole number, and what to divide that by.
inline fn scan_short(text: [u8]) -> (u32, F64)? {
  require 1 <= text.size <= max_short
  claim if result is some((digits, divisor)) { is_fraction(text, digits, divisor) }

  source = if text.size >= 4 { text } else { no_text[..] }
  words = [source.load_le32(0), source.load_le32(source.size - 4), 0, 0]
  var row = [u8(0); 16]
  for k in 0..4 { row.store_le32(4 * k, words[k]) }
  row[8] = text[0]
  row[9] = text[text.size >> 1]
  row[10] = text[text.size - 1]

  prove is_loaded(text, row)
  lane = rows.points(row).trailing_zeros()
  plan = short_plans[lane][text.size - 1][sign_of(text)]
  digits = rows.pick(row, rows.twice(plan.picks.load_le64(0)))
  if not rows.are_digits(digits, digits) { return none }
  proof {
    plan_is_right(lane, text.size, sign_of(text))
    picks_the_digits(text, row, plan.picks, digits, offset(lane, text.size), text.size)
    is_all_read(text, offset(lane, text.size))
    adds_up(digits)
  }

  (rows.eights(digits, digits).load_le32(0), plan.divisor)
}

fn short_plan(lane: Int, size: Int, sign: Sign) -> ShortPlan {
  words = List.filled_by(8, k => if size < 4 {
    none
  } else {
    some(if k < 4 { k } else { size - 8 + k })
  })

  shape = Shape.new(words + [some(0), some(size >> 1), some(size - 1)], lane, size, sign)
  ShortPlan { picks: shape.picks(size).load_le64(8).le_bytes(), divisor: shape.divisor() }
}

simd fn read_medium(text: [u8]) -> F64? {
  require max_short < text.size <= max_medium
  claim is_right(text, result)

  (digits, divisor) = try scan_medium(text)
  F64(Int(digits)) / divisor
}

inline fn scan_medium(text: [u8]) -> (u64, F64)? {
  require max_short < text.size <= max_medium
  claim if result is some((digits, divisor)) { is_fraction(text, digits, divisor) }

  row = rows.join(text.load_le64(0), text.load_le64(text.size - 8))
  prove is_loaded(text, row)
  lane = rows.points(row).trailing_zeros()
  plan = medium_plans[lane][text.size - max_short - 1][sign_of(text)]
  digits = rows.pick(row, plan.picks)
  if not rows.are_digits(digits, digits) { return none }
  proof {
    plan_is_right(lane, text.size, sign_of(text))
    picks_the_digits(text, row, plan.picks, digits, offset(lane, text.size), text.size)
    is_all_read(text, offset(lane, text.size))
    adds_up(digits)
    grammar.number_is_bounded(text)
  }

  (sixteen(rows.eights(digits, digits)), plan.divisor)
}

fn medium_plan(lane: Int, size: Int, sign: Sign) -> MediumPlan {
  shape = Shape.new(
    List.filled_by(16, k => some(if k < 8 { k } else { size - 16 + k })),
    lane,
    size,
    sign,
  )
  MediumPlan { picks: shape.picks(size), divisor: shape.divisor() }
}

simd fn read_long(text: [u8]) -> F64? {
  require max_medium < text.size <= max_long
  claim is_right(text, result)

  (digits, plan) = try scan_long(text)
  round(digits, plan, proof_only(grammar.places(text)), proof_only(grammar.sign(text)))
}

// Any point has to be in the first eight bytes, so the last eight need no picking.
inline fn scan_long(text: [u8]) -> (u64, read LongPlan)? {
  require max_medium < text.size <= max_long
  claim if result is some((digits, plan)) {
    is_plain(text)
      and digits == number_in(text)
      and is_scale(plan, grammar.places(text), grammar.sign(text))
  }

  var row = [u8(0); 16]
  for k in 0..16 { row[k] = text[k] }
  lane = u8.wrap(rows.points(row)).trailing_zeros()
  plan = long_plans[lane][text.size - max_medium - 1][sign_of(text)]
  front = rows.pick(row, plan.picks)
  back = rows.values(rows.twice(text.load_le64(text.size - 8)))
  if not rows.are_digits(front, back) { return none }
  proof {
    point = if lane < 8 { lane } else { text.size }
    prove lane == 8 or lane == rows.points(row).trailing_zeros()
    prove is_loaded(text, row)
    prove every k in 0..8 { back[k] == text[text.size - 8 + k] -% '0' }
    plan_is_right(lane, text.size, sign_of(text))
    unfold is_plan_right(lane, text.size, sign_of(text))
    picks_the_digits(text, row, plan.picks, front, point, text.size - 8)
    adds_up(front)
    ends_in_eight_digits(text, back)
    is_all_read(text, point)
  }

  // More than 19 digits may not fit in a word.
  groups = rows.eights(front, back)
  if u32.wrap(groups.load_le64(0)) >= 1000 { return none }
  (sixteen(groups) * 100_000_000 + groups.load_le32(8), plan)
}

// This is nearest.stet's estimate, with half of the power, for a number that's well within range.
inline fn round(digits: u64, plan: LongPlan, places: ProofOnly<Int>, sign: ProofOnly<Int>) -> F64? {
  proved require is_scale(plan, places, sign)
  claim if result is some(value) { rounding.is_quotient(value, digits, places, sign) }

  if digits == 0 { return none }
  zeros = digits.leading_zeros()
  product = (digits <<% zeros).mul_high(plan.power)
  top = product >> 63

  // That leaves ten bits to round off, which are too low by less than 2. So they decide it unless
  // they're a half or just below, which adding this turns into 1 or 0.
  rounded = (product >> Int(top)) + (1 << 9) + 1
  if (rounded & ((1 << 10) - 2)) == 0 { return none }
  bits = plan.base +% ((top -% u64(zeros)) <<% fraction_bits) +% (rounded >> 10)
  proof {
    exponent = powers.floor_log2_pow10(-places) + 11 + top - zeros
    ten_bits_are_enough(digits, -places, product, rounded, exponent)
    prove bits == sign * (1 << 63) + rounding.packed(rounded >> 10, exponent)
    prove F64.from_bits(bits).bits() == bits
  }

  F64.from_bits(bits)
}

fn long_plan(lane: Int, size: Int, sign: Sign) -> LongPlan {
  shape = Shape.new(List.filled_by(16, k => some(k)), if lane < 8 { lane } else { 16 }, size, sign)
  tens = -shape.places()
  exponent = powers.floor_log2_pow10(tens) + 11
  LongPlan {
    picks: shape.picks(size - 8),
    power: powers.scaled(tens).high,
    base: (u64(sign) << 63) + binary.pack(0, exponent),
  }
}

inline fn sign_of(text: [u8]) -> Sign { Int(text[0] == '-') }

inline fn sixteen(groups: Row) -> u64 {
  claim result == groups.load_le32(0) * 100_000_000 + groups.load_le32(4)

  pair = groups.load_le64(0)
  u64(u32.wrap(pair)) * 100_000_000 + (pair >> 32)
}

fn plans<Plan: Plain, lanes, sizes>(
  first_size: Int,
  make: fn(Int, Int, Sign) -> Plan,
) -> [[[Plan; 2]; sizes]; lanes] {
  var made = [[[make(0, first_size, 0); 2]; sizes]; lanes]
  for lane in 0..lanes {
    for i in 0..sizes {
      for sign in 0..=1 { made[lane][i][sign] = make(lane, first_size + i, sign) }
    }
  }

  made
}

// What a plan knows of a text. `offsets` says which of its bytes each lane holds.
data Shape { offsets: List<Int?>, point: Int?, size: Int, sign: Sign }

fn Shape.new(take offsets: List<Int?>, point_lane: Int, size: Int, sign: Sign) -> Shape {
  point = if point_lane < offsets.size { offsets[point_lane] } else { none }
  Shape { offsets, point, size, sign }
}

// Lines up the digits before `end` at the end of a row. If there's no room for a digit, as in "-.",
// it picks the first byte, which then fails the test.
fn Shape.picks(self, end: Int) -> Row {
  var wanted = List.filled_by(end - @sign, i => @sign + i).filter(at => @point != at)
  if wanted.is_empty() { wanted.push(0) }
  var row = [u8(0); 16]
  for i, at in wanted {
    lane = @offsets.find(some(at)) else panic("every byte is in a lane")
    row[16 - wanted.size + i] = rows.pick_mark + u8(lane)
  }

  row
}

// Counts the digits after the point.
fn Shape.places(self) -> Int {
  if @point is some(at) { @size - 1 - at } else { 0 }
}

fn Shape.divisor(self) -> F64 { F64((1 - 2 * @sign) * 10.pow(@places())) }
