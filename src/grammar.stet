// Which texts are numbers, and what they stand for. This module is only for claims, and it uses
// none of the package's code.
//
//     decimal  = [sign] (digits ["." [digits]] | "." digits) [exponent]
//     exponent = ("e" | "E") [sign] digits

part proofs/grammar

import ./rounding

// Past the text's end this is 0, which no number has.
pub spec fn byte_at(text: [u8], at: Int) -> u8 { text.get(at) else 0 }

pub spec fn is_digit(byte: u8) -> Bool { '0' <= byte <= '9' }

pub spec fn after_sign(text: [u8], at: Int) -> Int {
  if byte_at(text, at) is '+' | '-' { at + 1 } else { at }
}

pub spec fn after_digits(text: [u8], at: Int) -> Int {
  decreases max(text.size - at, 0)
  claim at <= result <= max(at, text.size)

  if is_digit(byte_at(text, at)) { after_digits(text, at + 1) } else { at }
}

// Where the point is, or would be.
pub spec fn point(text: [u8]) -> Int { after_digits(text, after_sign(text, 0)) }

// Where the exponent starts, or would start.
pub spec fn digits_end(text: [u8]) -> Int {
  if byte_at(text, point(text)) == '.' { after_digits(text, point(text) + 1) } else { point(text) }
}

// Counts the digits after the point.
pub spec fn places(text: [u8]) -> Int { max(digits_end(text) - point(text) - 1, 0) }

pub spec fn has_digits(text: [u8]) -> Bool { point(text) > after_sign(text, 0) or places(text) > 0 }

// Returns the offset where an exponent that starts here goes wrong, or none if it fills the text.
pub spec fn exponent_fault(text: [u8], start: Int) -> Int? {
  if byte_at(text, start) is not 'e' | 'E' { return start }
  first = after_sign(text, start + 1)
  end = after_digits(text, first)
  if first < end and end == text.size { none } else { end }
}

// Returns the offset where a text stops being a decimal, or none if it is one.
pub spec fn fault(text: [u8]) -> Int? {
  end = digits_end(text)
  if not has_digits(text) { return end }
  if end == text.size { none } else { exponent_fault(text, end) }
}

pub spec fn is_decimal(text: [u8]) -> Bool { fault(text) is none }

// Whether a text is this word in any case, after any sign.
pub spec fn is_word(text: [u8], word: [u8]) -> Bool {
  text[after_sign(text, 0)..].equals_no_case_ascii(word)
}

pub spec fn is_infinity(text: [u8]) -> Bool { is_word(text, "inf") or is_word(text, "infinity") }

pub spec fn is_nan(text: [u8]) -> Bool { is_word(text, "nan") }

pub spec fn is_number(text: [u8]) -> Bool { is_decimal(text) or is_infinity(text) or is_nan(text) }

// The whole number that some digits spell. It passes over other bytes, such as a sign or a point.
pub spec fn number_in(text: [u8]) -> Int {
  decreases text.size
  claim result >= 0

  last = text.last() else return 0
  before = number_in(text[..text.size - 1])
  if is_digit(last) { before * 10 + (last - 48) } else { before }
}

pub spec fn exponent_at(text: [u8], start: Int) -> Int {
  require 0 <= start <= text.size

  if byte_at(text, start + 1) == '-' { -number_in(text[start..]) } else { number_in(text[start..]) }
}

// A decimal stands for (-1)^sign * digits * 10^tens.
pub spec fn sign(text: [u8]) -> Int { Int(byte_at(text, 0) == '-') }
pub spec fn digits(text: [u8]) -> Int { number_in(text[..digits_end(text)]) }
pub spec fn tens(text: [u8]) -> Int { exponent_at(text, digits_end(text)) - places(text) }

// Whether a decimal has no zeros to spare: none at the end of its fraction, and none at its start
// unless that's all there is before the point.
pub spec fn is_tidy(text: [u8]) -> Bool {
  (places(text) == 0 or digits(text) % 10 != 0)
    and (point(text) == sign(text) + 1 or byte_at(text, sign(text)) != '0')
}

// Whether a text is a decimal that, divided by 10^shift, rounds to the double with these bits, with
// the same sign.
pub spec fn rounds_to(text: [u8], bits: u64, shift: Int) -> Bool {
  is_decimal(text)
    and rounding.rounds_to(digits(text), tens(text) - shift, bits - sign(text) * (1 << 63))
}

// Whether this is the right value for a text that's a number.
pub spec fn reads_as(text: [u8], value: F64, shift: Int) -> Bool {
  if is_decimal(text) { return rounds_to(text, value.bits(), shift) }
  if is_nan(text) { value.is_nan() } else { value.bits() == sign(text) * (1 << 63) + (0x7ff << 52) }
}

pub spec fn is_hard(text: [u8], shift: Int) -> Bool {
  is_decimal(text) and rounding.is_hard(digits(text), tens(text) - shift)
}

// A check of these definitions on known texts.
claim is_decimal("-.5"), is_decimal("+2."), sign("-0") == 1, sign("+1") == 0
claim digits("-06.020E+23") == 6020, tens("-06.020E+23") == 20, tens("1e-07") == -7
claim fault("") == 0, fault("-.e1") == 2, fault("1.2.3") == 3, fault("1e+") == 3, fault("1 ") == 1
claim rounds_to("1300", 0x3ff4_cccc_cccc_cccd, 3), rounds_to("0.013", 0x3ff4_cccc_cccc_cccd, -2)
