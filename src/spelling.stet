// How a decimal is written, a byte at a time, as README.md says. This module is only for claims,
// and it uses none of the printer's code.

part proofs/spelling

import ./brevity { length }
import ./grammar { number_in }

// Whether this is the text of the double with these bits. For a number, it's the shortest decimal,
// spelled in the usual way.
pub spec fn is_text_of(written: [u8], bits: u64) -> Bool {
  opaque

  magnitude = bits % (1 << 63)
  sign = bits / (1 << 63)
  if magnitude > 0x7ff << 52 { return written == "nan" }
  if magnitude == 0x7ff << 52 {
    return written == if sign == 1 { "-inf" } else { "inf" }
  }

  if magnitude == 0 {
    return written == if sign == 1 { "-0" } else { "0" }
  }

  digits = grammar.digits(written)
  tens = grammar.tens(written)
  grammar.rounds_to(written, bits, 0)
    and grammar.is_tidy(written)
    and brevity.is_shortest(digits, tens, magnitude)
    and written == text(digits, tens, sign)
}

// The text of (-1)^sign * digits * 10^tens.
pub spec fn text(digits: Int, tens: Int, sign: Int) -> [u8] {
  place = first_place(digits, tens)
  if -4 <= place <= 15 { return plain(digits, tens, sign) }
  plain(digits, tens - place, sign) + suffix(place)
}

pub spec fn suffix(place: Int) -> [u8] {
  opaque
  ['e'] + signed_decimal(place)
}

pub spec fn plain(digits: Int, tens: Int, sign: Int) -> [u8] {
  opaque

  claim result.size
    == max(plain_size(point(first_place(digits, tens), sign), tens + zeros(digits)), 0)
  claim every at in 0..result.size { result[at] == plain_byte(digits, tens, sign, at) }

  size = plain_size(point(first_place(digits, tens), sign), tens + zeros(digits))
  range_list(0, size).map(at => plain_byte(digits, tens, sign, at))
}

pub spec fn plain_byte(digits: Int, tens: Int, sign: Int, at: Int) -> u8 {
  middle = point(first_place(digits, tens), sign)
  if at < sign { return '-' }
  if at == middle { '.' } else { u8(48 + digit(digits, place_at(at, middle) - tens)) }
}

// The first digit stands for 10^place.
pub spec fn first_place(digits: Int, tens: Int) -> Int { tens + length(digits) - 1 }

// At least one digit comes before the point.
pub spec fn point(first: Int, sign: Int) -> Int { sign + max(first, 0) + 1 }

// The text ends at the last digit that isn't 0, or else just before the point.
pub spec fn plain_size(middle: Int, last: Int) -> Int {
  if last < 0 { middle + 1 - last } else { middle }
}

pub spec fn place_at(at: Int, middle: Int) -> Int {
  if at < middle { middle - 1 - at } else { middle - at }
}

// Counts from a number's last digit.
pub spec fn digit(n: Int, index: Int) -> Int {
  claim 0 <= result <= 9

  if index < 0 or n < 0 { 0 } else { dropped(n, index) % 10 }
}

// Takes this many digits off a number's end.
pub spec fn dropped(n: Int, count: Int) -> Int {
  decreases max(count, 0)
  claim n < 0 or result >= 0

  if count <= 0 { n } else { dropped(n, count - 1) / 10 }
}

// Counts the zeros that a number ends in.
pub spec fn zeros(n: Int) -> Int {
  decreases max(n, 0)
  claim result >= 0

  if n > 0 and n % 10 == 0 { 1 + zeros(n / 10) } else { 0 }
}

// A check of these definitions on known texts.
claim text(1300, -3, 1) == "-1.3", text(12, 2, 0) == "1200", text(25, -4, 0) == "0.0025"
claim text(45, -6, 0) == "4.5e-5", text(1, 16, 0) == "1e16"
