import random
import ./src/digits
import ./tests/helpers { check_round_trip }
import ./tests/model

test to_text {
  1.3                      => "1.3"
  -1.3                     => "-1.3"
  0.1 + 0.2                => "0.30000000000000004"
  0.0                      => "0"
  -0.0                     => "-0"
  1.0                      => "1"
  1200.0                   => "1200"
  0.0001                   => "0.0001"
  0.00009                  => "9e-5"
  9999999999999998.0       => "9999999999999998"
  1e16                     => "1e16"
  1125899906842624.25      => "1125899906842624.2"
  5e-324                   => "5e-324"
  -2.2250738585072014e-308 => "-2.2250738585072014e-308"
  F64.max_value()          => "1.7976931348623157e308"
  F64.infinity()           => "inf"
  -F64.infinity()          => "-inf"
  F64.nan()                => "nan"
}

test "every kind of NaN prints the same" {
  for bits in [binary.infinity_bits + 1, sign_bit + binary.infinity_bits + 1, u64.max_value()] {
    expect to_text(F64.from_bits(bits)) == "nan"
  }
}

test "each count of digits is laid out right, in each place" {
  set_time_limit(120s)
  for count in 1..=17 {
    for exponent in -25..=20 {
      value = F64.from_decimal(12_345_678_912_345_678 / 10.pow(17 - count), exponent)
      expect to_text(value) == model.text_of(value.bits())
      expect to_text(-value) == model.text_of((-value).bits())
    }
  }
}

test "every exponent is written" {
  for exponent in -323..=308 {
    if -4 <= exponent <= 15 { continue }
    expect to_text(F64.from_decimal(1, exponent)) == "1e{exponent}"
  }
}

test "random values print as the model says" (seed: u64) {
  var rng = random.new(seed)
  for _ in 0..10 {
    value = F64.from_bits(rng.next())
    if value.is_finite() { expect to_text(value) == model.text_of(value.bits()) }
  }
}

// The first word is read and stored again, so each byte here is different.
test "a text of each size and form leaves the bytes after it as they were" {
  before = List.filled_by(40, i => u8(200 + i))
  for count in 1..=17 {
    for exponent in [-300, -30, -20, -17, -8, -5, -4, -3, -2, -1, 0, 1, 2, 8, 16, 200] {
      magnitude = F64.from_decimal(12_345_678_912_345_678 / 10.pow(17 - count), exponent)
      for value in [magnitude, -magnitude] {
        var buffer = copy before
        size = write(value, edit buffer)
        expect buffer == concat([model.text_of(value.bits()), before[size..]])
      }
    }
  }
}

test "a buffer of any size gets the whole text and nothing else, or is left alone" (value: F64) {
  text = to_text(value)
  for size in 0..=40 {
    var buffer = List.filled(size, u8('#'))
    if size < text.size {
      expect write(value, edit buffer) fails BufferTooSmall { needed: text.size }
      expect buffer.all(byte => byte == '#')
    } else {
      expect write(value, edit buffer) == text.size
      expect buffer == text.pad_end(size, '#').bytes
    }
  }
}

test "each failure's message has its number" {
  expect "{BufferTooSmall { needed: 19 }}" == "the number needs a buffer of 19 bytes"
  expect "{NotANumber { offset: 3 }}" == "not a number, at byte 3"
}

// Values that are drawn from all the doubles are seldom powers of two or ties, so the next two
// tests draw just those. Each run makes few calls, so that `write`'s tested claim is checked on
// them all.
type NormalField = u64 where 1 <= it <= 2046

test "drawn powers of two read back" (field: NormalField) {
  check_round_trip(field * binary.hidden_bit)
}

// Only in these binades can a double be halfway between the two closest decimals.
type TieField = u64 where 998 <= it <= 1073

// Scaled so that its interval is from 1 to 10 wide, the value is an odd number of halves.
fn tie_in(field: TieField, pick: u64) -> u64 {
  twos = Int(field) - 1075
  half = u64(1) << (digits.interval_log10(twos, false) - twos - 1)
  field * binary.hidden_bit + ((pick | 1) *% half) % binary.hidden_bit
}

// The everyday method decides most ties, so each run also has one that's too small for it.
test "drawn ties read back" (field: TieField, pick: u64) {
  check_round_trip(tie_in(field, pick))
  check_round_trip(tie_in(998 + field % 12, pick))
}
