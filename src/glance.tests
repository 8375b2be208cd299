import random
import ../tests/exact { fraction, nat }
import ./nearest
import ./syntax

// This is the long way, which has a loop for each part of the text. It returns none if that isn't a
// number.
fn bits_the_long_way(text: [u8]) -> u64? {
  (is_negative, start) = syntax.scan_sign(text, 0)
  numeral = syntax.scan_numeral(text, start) catch _ { return none }
  (u64(is_negative) << 63) | (nearest.try_round(numeral) else nearest.round_exactly(numeral))
}

// Returns whether there was an answer to check.
fn check(text: [u8]) -> Bool {
  value = read_plain(text) else read_scientific(text) else return false
  expect (text, some(value.bits())) == (text, bits_the_long_way(text))
  true
}

// Returns a text of this size for each sign and each place of the point, and with no point.
fn shapes(digits: [u8], size: Size) -> List<List<u8>> {
  var texts = List<List<u8>>()
  for sign in 0..=min(size, 1) {
    for point in sign..=size {
      var text = copy digits[..size]
      if sign == 1 { text[0] = '-' }
      if point < size { text[point] = '.' }
      texts.push(text)
    }
  }

  texts
}

test "every shape of text reads as it does the long way" {
  for digits in ["0", "9", "1234567", "0000000000000000031", "000009876543210987"] {
    for size in 0..=max_long + 2 {
      for text in shapes(digits.repeat(30), size) { _ = check(text) }
    }
  }
}

test "random digits in every shape read as they do the long way" (seed: u64) {
  var rng = random.new(seed)
  zeros = rng.below(7)
  digits = List.filled_by(max_long, i => u8(48 + if i < zeros { 0 } else { rng.below(10) }))
  for text in shapes(digits, 1 + rng.below(max_long)) { _ = check(text) }
}

test "no stray byte passes, in any shape or place" {
  set_time_limit(120s)
  for size in 1..=max_long {
    for shape in shapes("000000123456789123456789", size) {
      var text = copy shape
      for at in 0..size {
        for byte in [u8(0), ' ', '+', '-', '.', '/', ':', 'e', 0xb5, 0xff] {
          text[at] = byte
          _ = check(text)
        }

        text[at] = shape[at]
      }
    }
  }
}

test "the vectors read ordinary numbers, and leave ties alone" {
  for text in [
    "0", "-0", "7", "1.3", "120", "-0.325", "12345678", "-0.0012345", "123456789.12345",
  ] {
    expect check(text)
  }

  for text in ["1.23456789012345", "0.30000000000000004", "-0.00012345678901234567"] {
    expect check(text)
  }

  for text in ["9007199254740993", "9007199254740995", "18446744073709551616"] {
    expect not check(text)
  }
}

test "long numbers around a tie read as they do the long way" (seed: u64) {
  var rng = random.new(seed)
  for places in 8..=22 {
    // This is halfway between two doubles, and has 19 digits before the point once it's scaled.
    twos = fraction(nat(1), 100, 18 - places).floor().bit_length() - 100 - 53
    tie = fraction(nat((1 << 53) | (rng.next() >> 11) | 1), twos, places).floor().to_u64()
      else never
    for digits in tie - 2..=tie + 2 {
      text = digits.zero_pad(places + 1)
      _ = check("{text[..text.size - places]}.{text[text.size - places..]}")
    }
  }
}

test "every shape of text before every kind of suffix reads as it does the long way" {
  set_time_limit(120s)
  suffixes = [
    "e5", "e-5", "e16", "e+22", "e-17", "E-308", "e308", "e-323", "e-999", "e999", "e0005",
  ]
  broken = ["e", "e-", "ee5", "e--5", "e5e5", "e1.5", "e5x", "x-5", "e 5"]
  for size in 0..=max_long + 1 {
    for shape in shapes("4512345678912345678912345", size) {
      for suffix in suffixes[..] + broken { _ = check(concat([shape, suffix])) }
    }
  }
}

test "the vectors read the printer's exponents" {
  for text in ["4.5e-5", "-9e-5", "1e16", "6.123233995736766e-17", "1.2345678912e100"] {
    expect check(text)
  }

  expect check("-2.2250738585072014e-308")
}
