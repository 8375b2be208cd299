import random
import shortest { NotANumber, parse }
import ./helpers { check_round_trip, draw_decimal, parsed, short_texts, tie_and_nudges }
import ./model

const hidden_bit: u64 = 1 << 52
const infinity_bits: u64 = 0x7ff << 52

test "each way to write a number is read" {
  known: List<(Str, F64)> = [
    ("1.3", 1.3),
    ("+1.3", 1.3),
    ("-.5", -0.5),
    ("2.", 2.0),
    ("007.500", 7.5),
    ("6.02E+23", 6.02e23),
    ("1.e-0002", 0.01),
    ("0", 0.0),
    ("-0.000", -0.0),
    ("9007199254740993", 9007199254740992.0),
    ("9007199254740995", 9007199254740996.0),
    ("18446744073709551616", 18446744073709551616.0),
    ("2.2250738585072011e-308", 2.225073858507201e-308),
    ("2.4703282292062327e-324", 0.0),
    ("2.4703282292062328e-324", 5e-324),
    ("1.7976931348623158e308", F64.max_value()),
    ("1.7976931348623159e308", F64.infinity()),
    ("1e99999999999999999999999999", F64.infinity()),
    ("0e99999999999999999999999999", 0.0),
    ("-1e-99999999999999999999999999", -0.0),
    ("inf", F64.infinity()),
    ("-Infinity", -F64.infinity()),
  ]

  for (text, value) in known { expect (text, parse(text).bits()) == (text, value.bits()) }
  expect parse("nan").is_nan() and parse("-NaN").is_nan()
}

test "other text is refused, at the byte where it goes wrong" {
  refused: List<(Str, Int)> = [
    ("", 0),
    ("-", 1),
    (".", 1),
    ("-.e1", 2),
    ("e5", 0),
    ("--1", 1),
    (" 1", 0),
    ("1 ", 1),
    ("1\n", 1),
    ("1,3", 1),
    ("1.2.3", 3),
    ("1_000", 1),
    ("0x10", 1),
    ("1e", 2),
    ("1e+", 3),
    ("1e1.5", 3),
    ("1e--1", 3),
    ("1.3m", 3),
    ("infinit", 0),
    ("nan1", 0),
    ("½", 0),
  ]

  for (text, at) in refused { expect parse(text) fails NotANumber { offset: at } }
}

test "no stray byte passes for a digit, wherever it is" {
  for at in 3..20 {
    for byte in u8(0)..=255 {
      if byte.is_digit() or byte is 'e' | 'E' { continue }
      var text = copy "1.234567890123456789".bytes
      text[at] = byte
      expect parse(text) fails NotANumber { offset: at }
    }
  }
}

test "zeros, the tiniest values, powers of two and their neighbors come back bit for bit" {
  for bits in u64(0)..1000 { check_round_trip(bits) }
  for width in 1..52 { check_round_trip(u64(1) << width) }
  for field in u64(1)..2047 {
    for bits in field * hidden_bit - 1..=field * hidden_bit + 1 { check_round_trip(bits) }
  }

  check_round_trip(infinity_bits - 1)
  check_round_trip(infinity_bits)
}

test "random values come back bit for bit" (seed: u64) {
  var rng = random.new(seed)
  for _ in 0..100 { check_round_trip(rng.next() % infinity_bits) }
}

test "random decimals round to the nearest double" (seed: u64) {
  var rng = random.new(seed)
  for size in 1..=40 {
    exponent = rng.below(700) - 360
    (text, number) = draw_decimal(size, exponent, edit rng)
    expect model.rounds_to(number, parse(text).bits())
  }
}

// Nudges the tie just after the last digit that any tie has, and far beyond any that the reader
// keeps.
fn check_halfway(bits: u64) {
  for places in [1076, 2000] {
    for (text, expected) in tie_and_nudges(bits, places) { expect parse(text).bits() == expected }
  }
}

test "a tie goes to the even double, and the least nudge decides it" {
  set_time_limit(120s)
  for bits in [u64(0), 1, 2, 2 * hidden_bit - 2, infinity_bits - 1] { check_halfway(bits) }
  for field in u64(1)..2047 by 3 {
    check_halfway(field * hidden_bit - 1)
    check_halfway(field * hidden_bit)
  }
}

test "a long run of zeros can be made up for by the exponent" {
  zeros = "0".repeat(100_000)
  expect parse("0.{zeros}13e100001") == 1.3
  expect parse("13{zeros}e-100001") == 1.3
  expect parse("{zeros}1.3{zeros}") == 1.3
  expect parse("1.3e{zeros}1") == 13.0
}

test "every short text is read or refused as by the standard library, apart from overflow" {
  set_time_limit(120s)
  for text in short_texts(["0", "7", ".", "e", "+", "-", "x"], 6) {
    expected = std_reading(text).map(value => value.bits())
    match parsed(text) {
      :accepted(bits) => expect (text, some(bits)) == (text, expected)
      :refused(_) => expect (text, expected) == (text, none)
    }
  }
}

test "any bytes are read, or refused at an offset inside them" (text: List<u8>) {
  _ = parse(text) catch problem { expect problem.offset <= text.size }
}

// The standard library refuses a number that's too large, which this package rounds to infinity.
// Such a text is well formed, so it's accepted once its sevens are zeros.
fn std_reading(text: [u8]) -> F64? {
  text.to_float() else text.replace("7", "0").to_float().map(zero => F64.infinity().copysign(zero))
}
