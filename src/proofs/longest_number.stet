// Lemmas about the longest number that a text starts with.

part of quantity

proof fn digits_stop_at_the_cut(text: [u8], size: Int, at: Int) {
  require 0 <= at <= size <= text.size
  decreases size - at
  claim after_digits(text[..size], at) == min(after_digits(text, at), size)

  if at < size { digits_stop_at_the_cut(text, size, at + 1) }
}

// Where the longest decimal ends, in a text that has digits.
pub spec fn decimal_size(text: [u8]) -> Int {
  first = after_sign(text, digits_end(text) + 1)
  has_exponent = byte_at(text, digits_end(text)) is 'e' | 'E' and after_digits(text, first) > first
  if has_exponent { after_digits(text, first) } else { digits_end(text) }
}

proof fn cut_decimal(text: [u8], size: Int) {
  require 0 <= size <= text.size
  claim if is_decimal(text[..size]) { grammar.has_digits(text) and size <= decimal_size(text) }
  claim if grammar.has_digits(text) and size == decimal_size(text) { is_decimal(text[..size]) }

  start = after_sign(text, 0)
  point = grammar.point(text)
  if start <= size { digits_stop_at_the_cut(text, size, start) }

  // The cut may also fall in the digits after the point.
  if point < size { digits_stop_at_the_cut(text, size, point + 1) }
}

spec fn starts_with_word(text: [u8], word: [u8]) -> Bool {
  end = after_sign(text, 0) + word.size
  end <= text.size and text[after_sign(text, 0)..end].equals_no_case_ascii(word)
}

pub spec fn has_word(text: [u8]) -> Bool {
  starts_with_word(text, "inf") or starts_with_word(text, "nan")
}

// Where the longest word ends, in a text that has one.
pub spec fn word_size(text: [u8]) -> Int {
  after_sign(text, 0) + if starts_with_word(text, "infinity") { 8 } else { 3 }
}

pub proof fn has_one_longest_number(text: [u8]) {
  spec longest = if grammar.has_digits(text) { decimal_size(text) } else { word_size(text) }
  spec has_number = grammar.has_digits(text) or has_word(text)
  claim not (grammar.has_digits(text) and has_word(text))
  claim if has_number {
    is_longest_number(text, longest) and is_decimal(text[..longest]) == grammar.has_digits(text)
  }

  claim every size in 0..=text.size {
    if is_longest_number(text, size) { has_number and size == longest }
  }

  prove every size in 0..=text.size {
    if is_number(text[..size]) { has_number and size <= longest }
  } by {
    cut_decimal(text, size)
  }
}
