// Where a text divides into a number and a unit. This module is only for claims, and it uses none
// of the package's code.

part proofs/longest_number, proofs/quantity

import unicode
import ./grammar { after_digits, after_sign, byte_at, digits_end, is_decimal, is_number }

// Whether the number is the text's first `size` bytes, and the rest can be its unit.
pub spec fn splits_at(text: [u8], size: Int) -> Bool {
  is_longest_number(text, size)
    and ends_cleanly(text, size)
    and has_no_stray_digit(trim(text[size..]))
    and not has_control(trim(text[size..]))
    and (is_space_at(text, size) or may_touch(trim(text[size..])))
}

pub spec fn is_longest_number(text: [u8], size: Int) -> Bool {
  0 <= size <= text.size
    and is_number(text[..size])
    and every longer in size + 1..=text.size { not is_number(text[..longer]) }
}

// A decimal isn't followed by a broken exponent, nor its point by a #, nor a word by a letter.
pub spec fn ends_cleanly(text: [u8], size: Int) -> Bool {
  require 0 <= size <= text.size

  if not is_decimal(text[..size]) { return not is_letter_at(text, size) }
  not (size == digits_end(text) and is_broken_exponent(text, size)) and not has_hash_at_point(text)
}

pub spec fn has_hash_at_point(text: [u8]) -> Bool {
  byte_at(text, grammar.point(text)) == '.' and byte_at(text, grammar.point(text) + 1) == '#'
}

pub spec fn is_broken_exponent(text: [u8], at: Int) -> Bool {
  byte_at(text, at) is 'e' | 'E'
    and (at + 1 == text.size or byte_at(text, at + 1) is '+' | '-' or is_space_at(text, at + 1))
}

// A text without the spaces around it.
pub spec fn trim(text: [u8]) -> [u8] {
  rest = trim_start(text)
  rest[..last_spaces(rest, 0)]
}

pub spec fn trim_start(text: [u8]) -> [u8] {
  decreases text.size
  claim result.size <= text.size, result == text[text.size - result.size..]

  if is_space_at(text, 0) { trim_start(text[utf8_width(text[0])..]) } else { text }
}

// The first offset, from this one on, that has only spaces after it.
pub spec fn last_spaces(text: [u8], at: Int) -> Int {
  require 0 <= at <= text.size
  decreases text.size - at
  claim at <= result <= text.size

  if trim_start(text[at..]).is_empty() { at } else { last_spaces(text, at + 1) }
}

// Each digit comes after a letter other than e or x, apart from the 1 in the likes of "1/min".
pub spec fn has_no_stray_digit(unit: [u8]) -> Bool {
  every at in 0..unit.size {
    if is_digit_at(unit, at) and not (at == 0 and is_reciprocal(unit)) {
      any before in 0..at {
        is_letter_at(unit, before) and unit[before] is not 'e' | 'E' | 'x' | 'X'
      }
    }
  }
}

// A unit needs no space before it if it's one word, with none of the digits 0 to 9.
pub spec fn may_touch(unit: [u8]) -> Bool {
  every at in 0..unit.size { not is_space_at(unit, at) and not grammar.is_digit(unit[at]) }
}

pub spec fn has_control(unit: [u8]) -> Bool {
  any at in 0..unit.size { is_control_at(unit, at) }
}

pub spec fn is_reciprocal(unit: [u8]) -> Bool {
  byte_at(unit, 0) == '1' and byte_at(unit, 1) == '/' and is_letter_at(unit, 2)
}

// The character that starts at an offset, if one does. No real text is over the limit.
spec fn char_at(text: [u8], at: Int) -> Char? {
  if text.size <= Size.max_items() and text.decode_char(at) is some((char, _)) {
    char
  } else {
    none
  }
}

pub spec fn is_letter_at(text: [u8], at: Int) -> Bool {
  char_at(text, at) is some(char)
    and unicode.category(char) is :uppercase_letter | :lowercase_letter | :titlecase_letter
      | :modifier_letter | :other_letter
}

pub spec fn is_digit_at(text: [u8], at: Int) -> Bool {
  char_at(text, at) is some(char)
    and unicode.category(char) is :decimal_number | :letter_number | :other_number
}

pub spec fn is_control_at(text: [u8], at: Int) -> Bool {
  char_at(text, at) is some(char) and unicode.category(char) is :control
}

pub spec fn is_space_at(text: [u8], at: Int) -> Bool {
  char_at(text, at) is some(char)
    and (unicode.category(char) is :space_separator or char is '\t' | '\n' | '\r' | '\u{c}')
}

// Whether these bytes are just one space, of any kind.
pub spec fn is_space(bytes: [u8]) -> Bool {
  is_space_at(bytes, 0) and bytes.size == utf8_width(bytes[0])
}

// A check of these definitions on known texts.
claim splits_at("1.3 m", 3), splits_at("2em", 1), not splits_at("2e3m", 1), not splits_at("2e-m", 1)

claim has_no_stray_digit("m2"), has_no_stray_digit("1/s")
claim not has_no_stray_digit("1/2"), not has_no_stray_digit("x10"), not has_no_stray_digit("½")
claim trim("\u{a0}\tsq ft \u{3000}") == "sq ft".bytes, trim("\u{202f}").is_empty()
claim may_touch("g/m²"), may_touch(""), not may_touch("m2"), not may_touch("sq ft")
claim has_control("sq\tft"), has_control("m\u{85}"), not has_control("м…")
