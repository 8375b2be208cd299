// Takes the text of a number apart.

import ./binary { infinity_bits, nan_bits }
import ./grammar { after_digits, are_digits, number_in }

// The text stops being a decimal at this offset, which is its size if it ends too soon.
pub data NotANumber { offset: Size }

NotANumber is Shown {
  fn text(self) -> Text { "not a number, at byte {@offset}" }
}

// No text has enough digits to bring an exponent this large back into a double's range, even with a
// shift, so all larger ones give the same answer.
pub const huge_exponent = 1 << 58

// A number without its sign. Its value is all of its digits, as one whole number, times
// 10^exponent.
// `low_bits` is that whole number modulo 2^64.
pub data Numeral { whole: [u8], fraction: [u8], exponent: Int, low_bits: u64 }

pub spec fn Numeral.digits(self) -> [u8] { @whole + @fraction }

pub spec fn Numeral.value(self) -> Int { number_in(@digits()) }

pub spec fn Numeral.is_valid(self) -> Bool {
  are_digits(@digits(), 0, @digits().size)
    and @low_bits == @value() % (1 << 64)
    and @exponent.abs() <= 2 * huge_exponent
}

pub spec fn limited(exponent: Int) -> Int { min(max(exponent, -huge_exponent), huge_exponent) }

pub inline fn Numeral.size(self) -> Int { @whole.size + @fraction.size }

// Divides by 10^shift.
pub inline fn Numeral.shifted(self, shift: Int) -> Numeral {
  Numeral { ..self, exponent: @exponent - shift }
}

// Counts from the first digit, and passes over the point.
pub inline fn Numeral.digit(self, index: Int) -> u8 {
  proved require @is_valid(), 0 <= index < @digits().size
  claim result == @digits()[index] - 48

  (if index < @whole.size { @whole[index] } else { @fraction[index - @whole.size] }) - '0'
}

pub fn Numeral.leading_zeros(self) -> Int {
  proved require @is_valid()
  claim never panics
  claim 0 <= result <= @size(), number_in(@digits()[..result]) == 0
  claim result == @size() or @digits()[result] != '0'

  var count = 0
  while count < @size() and @digit(count) == 0 { count += 1 }

  count
}

// Returns whether there's a minus sign at this offset, and the offset after any sign.
pub inline fn scan_sign(text: [u8], at: Size) -> (Bool, Size) {
  byte = text.get(at) else return (false, at)
  (byte == '-', at + Int((byte == '-') | (byte == '+')))
}

// Returns the bits that a word stands for, if it's one of the three that are numbers.
pub fn word_bits(word: [u8]) -> u64? {
  if word.equals_no_case_ascii("inf") or word.equals_no_case_ascii("infinity") {
    return infinity_bits
  }

  if word.equals_no_case_ascii("nan") { nan_bits } else { none }
}

// The sizes of those words, with the longest first.
pub const word_sizes = [8, 3]

// Reads from `start` to the end of the text.
pub inline fn scan_numeral(text: [u8], start: Size) -> Numeral fails NotANumber {
  require start <= text.size
  proved require start == grammar.after_sign(text, 0)
  claim never panics
  claim succeeds == grammar.is_decimal(text)
  claim if fails problem { grammar.fault(text) == problem.offset }
  claim if succeeds { result.is_valid() and result.value() == grammar.digits(text) }
  claim if succeeds {
    result.exponent + grammar.places(text)
      == limited(grammar.exponent_at(text, grammar.digits_end(text)))
  }

  var low_bits = u64(0)
  var at = scan_digits(text, start, edit low_bits)
  whole = text[start..at]
  var fraction = text[at..at]
  if at < text.size and text[at] == '.' {
    end = scan_digits(text, scan_eights(text, at + 1, edit low_bits), edit low_bits)
    fraction = text[at + 1..end]
    at = end
  }

  proof grammar.joins_the_digits(text, whole, fraction)
  if whole.size + fraction.size == 0 { fail NotANumber { offset: at } }
  exponent = if at < text.size { scan_exponent(text, at) } else { 0 }
  Numeral { whole, fraction, exponent: exponent - fraction.size, low_bits }
}

// Appends a run of digits to `number`, modulo 2^64, and returns where the run ends.
inline fn scan_digits(text: [u8], start: Size, edit number: u64) -> Size {
  proved require start <= text.size, number == number_in(text[..start]) % (1 << 64)
  claim result == after_digits(text, start), number == number_in(text[..result]) % (1 << 64)

  var at = start
  while at < text.size and text[at].is_digit() {
    number = number *% 10 +% u64(text[at] - '0')
    at += 1
  }

  at
}

// Does the same for as long as there are eight digits in a row.
inline fn scan_eights(text: [u8], start: Size, edit number: u64) -> Size {
  proved require start <= text.size, number == number_in(text[..start]) % (1 << 64)
  claim result <= text.size, after_digits(text, result) == after_digits(text, start)
  claim number == number_in(text[..result]) % (1 << 64)

  var at = start
  while at + 8 <= text.size {
    invariant number == number_in(text[..at]) % (1 << 64)

    word = text.load_le64(at)
    if not has_eight_digits(word) { break }
    prove every k in 0..8 { text[at + k] == lane(word, k) }
    proof {
      grammar.skips_digits(text, at, at + 8)
      grammar.eight_more_digits(text, at)
    }

    number = number *% 100_000_000 +% join_eight(word)
    at += 8
  }

  at
}

const zeros: u64 = 0x3030_3030_3030_3030

spec fn lane(word: u64, k: Int) -> u8 {
  require 0 <= k < 8

  u8((word >> (8 * k)) & 0xff)
}

// A byte below '0' gets its top bit from the subtraction, and one above '9' from the sum.
inline fn has_eight_digits(word: u64) -> Bool {
  claim result == every k in 0..8 { grammar.is_digit(lane(word, k)) }

  (((word -% zeros) | (word +% 0x4646_4646_4646_4646)) & 0x8080_8080_8080_8080) == 0
}

// Each round joins every lane with its neighbor.
inline fn join_eight(word: u64) -> u64 {
  proved require every k in 0..8 { grammar.is_digit(lane(word, k)) }
  claim result == grammar.eight_digits(k => lane(word, k & 7) - 48)

  twos = (((word -% zeros) *% (10 * (1 << 8) + 1)) >> 8) & 0x00ff_00ff_00ff_00ff
  fours = ((twos *% (100 * (1 << 16) + 1)) >> 16) & 0x0000_ffff_0000_ffff
  (fours *% (10_000 * (1 << 32) + 1)) >> 32
}

pub inline fn scan_exponent(text: [u8], start: Size) -> Int fails NotANumber {
  proved require start < text.size
  claim succeeds == (grammar.exponent_fault(text, start) is none)
  claim if fails problem { grammar.exponent_fault(text, start) == problem.offset }
  claim if succeeds { result == limited(grammar.exponent_at(text, start)) }

  if text[start] is not 'e' | 'E' { fail NotANumber { offset: start } }
  (is_negative, first) = scan_sign(text, start + 1)
  if first == text.size { fail NotANumber { offset: first } }

  var exponent = 0
  for at in first..text.size {
    invariant after_digits(text, at) == after_digits(text, first)

    if not text[at].is_digit() { fail NotANumber { offset: at } }
    exponent = min(exponent * 10 + Int(text[at] - '0'), huge_exponent)
  }

  if is_negative { -exponent } else { exponent }
}
