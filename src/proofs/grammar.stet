// Lemmas about runs of digits.

part of grammar

pub spec fn are_digits(text: [u8], from: Int, to: Int) -> Bool {
  0 <= from <= to <= text.size and every at in from..to { is_digit(text[at]) }
}

pub proof fn skips_digits(text: [u8], from: Int, to: Int) {
  require are_digits(text, from, to)
  decreases to - from
  claim after_digits(text, from) == after_digits(text, to)

  if from < to { skips_digits(text, from + 1, to) }
}

pub proof fn skips_only_digits(text: [u8], from: Int) {
  require 0 <= from <= text.size
  decreases text.size - from
  claim are_digits(text, from, after_digits(text, from))

  if is_digit(byte_at(text, from)) { skips_only_digits(text, from + 1) }
}

// Digits that follow a number move it up.
pub proof fn splits_at(text: [u8], at: Int) {
  require are_digits(text, at, text.size)
  decreases text.size
  claim number_in(text) == number_in(text[..at]) * pow10(text.size - at) + number_in(text[at..])
  claim number_in(text[at..]) < pow10(text.size - at)

  if at < text.size {
    shorter = text[..text.size - 1]
    splits_at(shorter, at)
  }
}

// The number whose eight digits these are.
pub spec fn eight_digits(digit: fn(Int) -> Int) -> Int {
  (digit(0) * 1000 + digit(1) * 100 + digit(2) * 10 + digit(3)) * 10_000
    + (digit(4) * 1000 + digit(5) * 100 + digit(6) * 10 + digit(7))
}

pub proof fn eight_more_digits(text: [u8], at: Int) {
  require are_digits(text, at, at + 8)
  claim number_in(text[..at + 8])
    == number_in(text[..at]) * 100_000_000 + eight_digits(k => byte_at(text, at + k) - 48)
}

// The digits on both sides of the point make one number.
pub proof fn joins_the_digits(text: [u8], whole: [u8], fraction: [u8]) {
  require whole == text[after_sign(text, 0)..point(text)]
  require fraction == text[digits_end(text) - places(text)..digits_end(text)]
  claim are_digits(whole + fraction, 0, whole.size + fraction.size)
  claim number_in(whole + fraction) == digits(text)

  start = after_sign(text, 0)
  middle = point(text)
  end = digits_end(text)
  splits_at(text[..middle], start)
  prove number_in(text[..start]) == 0
  if middle < end {
    splits_at(text[..end], middle + 1)
    splits_at(whole + fraction, whole.size)
  }
}

// The digits from `first` on, if those before it are zeros, are at least as large as their first.
pub proof fn size_of_number(text: [u8], first: Int) {
  require are_digits(text, 0, text.size), 0 <= first <= text.size, number_in(text[..first]) == 0
  claim number_in(text) == number_in(text[first..]), number_in(text) < pow10(text.size - first)
  claim if first < text.size and text[first] != '0' {
    number_in(text) >= pow10(text.size - first - 1)
  }
}

pub proof fn same_as_std(text: [u8]) {
  require are_digits(text, 0, text.size)
  decreases text.size
  claim number_in(text) == value_of_digits(text, 10)

  if text.size > 0 { same_as_std(text[..text.size - 1]) }
}

// Whether a text starts as the printer's do: any minus sign, and then digits up to `end`, with a
// point among them unless `middle` is `end`.
pub spec fn has_form(text: [u8], middle: Int, end: Int) -> Bool {
  sign(text) <= middle <= end <= text.size
    and end - sign(text) > Int(middle < end)
    and (middle == end or text[middle] == '.')
    and every at in sign(text)..end { at == middle or is_digit(text[at]) }
}

pub proof fn reads_form(text: [u8], middle: Int, end: Int) {
  require has_form(text, middle, end), end == text.size or text[end] is 'e' | 'E'
  claim point(text) == middle, digits_end(text) == end, has_digits(text)

  skips_digits(text, sign(text), middle)
}

pub proof fn number_is_bounded(text: [u8]) {
  decreases text.size
  claim number_in(text) < pow10(text.size)

  if text.size > 0 { number_is_bounded(text[..text.size - 1]) }
}

// A decimal has no spaces, separators or units.
pub proof fn has_no_other_bytes(text: [u8]) {
  require is_decimal(text)
  claim every at in 0..text.size {
    is_digit(text[at]) or text[at] is '+' | '-' | '.' | 'e' | 'E'
  }
}

pub proof fn has_one_reading(text: [u8], shift: Int, one: u64, other: u64) {
  require rounds_to(text, one, shift), rounds_to(text, other, shift)
  claim one == other

  rounding.rounding_is_unique(
    digits(text),
    tens(text) - shift,
    one - sign(text) * (1 << 63),
    other - sign(text) * (1 << 63),
  )
}
