// Finds where a number ends and its unit starts. `longest_number` only finds the end, and
// `breaks_a_rule` has every reason to refuse what follows it.

import unicode
import ./grammar
import ./quantity { is_control_at, is_digit_at, is_letter_at }
import ./syntax

// Returns the size of the number that a text starts with. It's none if there's no number, or if
// what follows can't be its unit, since "1,3 m" mustn't be read as 1 with the unit ",3 m".
pub fn number_size(text: [u8]) -> Size? {
  claim never allocates
  claim never panics
  claim terminates
  claim if result is some(size) { quantity.splits_at(text, size) }
  claim if result is none {
    every size in 0..=text.size { not quantity.splits_at(text, size) }
  }

  proof quantity.has_one_longest_number(text)
  number = try longest_number(text)
  if breaks_a_rule(text, number) { none } else { number.size }
}

data Number { size: Size, ending: Ending }

// A number's last part, as in "1.3", "2.", "4.5e-5" and "inf".
type Ending = digits | point | exponent | word

inline fn longest_number(text: [u8]) -> Number? {
  (_, start) = syntax.scan_sign(text, 0)
  longest_decimal(text, start) else longest_word(text, start)
}

// `syntax.scan_numeral` can't do this, since it needs the decimal to fill the text. It takes any
// `e` for an exponent, even in "2em", and adds up the digits as it goes. This only skips them, and
// leaves the value to `parse`.
fn longest_decimal(text: [u8], start: Size) -> Number? {
  proved require start == grammar.after_sign(text, 0)
  claim (result is not none) == grammar.has_digits(text)
  claim if result is some(found) {
    found.size == quantity.decimal_size(text)
      and found.ending is not :word
      and (found.ending is :point) == (found.size == grammar.point(text) + 1)
      and (found.ending is :exponent) == (found.size > grammar.digits_end(text))
  }

  point = skip_digits(text, start)
  has_point = text.get(point) == '.'
  digits_end = if has_point { skip_digits(text, point + 1) } else { point }
  if digits_end - start == Int(has_point) { return none }

  if text.get(digits_end) is some('e' | 'E') {
    (_, first) = syntax.scan_sign(text, digits_end + 1)
    end = skip_digits(text, first)
    if end > first { return Number { size: end, ending: :exponent } }
  }

  Number { size: digits_end, ending: if digits_end == point + 1 { :point } else { :digits } }
}

fn skip_digits(text: [u8], start: Size) -> Size {
  claim result == grammar.after_digits(text, start)

  var at = start
  while at < text.size and text[at].is_digit() { at += 1 }

  at
}

fn longest_word(text: [u8], start: Size) -> Number? {
  proved require start == grammar.after_sign(text, 0)
  claim (result is not none) == quantity.has_word(text)
  claim if result is some(found) {
    found.size == quantity.word_size(text) and found.ending is :word
  }

  for size in syntax.word_sizes {
    word = text[start..].first_items(size)
    if syntax.word_bits(word) is not none {
      return Number { size: start + word.size, ending: :word }
    }
  }

  none
}

// Whether the rest of the text can't be this number's unit.
inline fn breaks_a_rule(text: [u8], number: Number) -> Bool {
  end = number.size

  // Older Windows programs write infinities and NaNs as "1.#INF", "-1.#IND" and the like.
  if number.ending is :point and text.get(end) == '#' { return true }
  if number.ending is :digits | :point and is_broken_exponent(text, end) { return true }

  // No letter may touch a word, or "nanometers" would be a NaN.
  if number.ending is :word and kind_at(text, end) is :letter { return true }

  unit = trim(text[end..])
  if space_size(text, end) is none and not may_touch(unit) { return true }
  has_stray_digit(unit) or has_control(unit)
}

// An `e` starts the unit in "2em", but in "2e" or "2e-m" it's an exponent that has lost its digits.
inline fn is_broken_exponent(text: [u8], at: Size) -> Bool {
  claim result == quantity.is_broken_exponent(text, at)

  if text.get(at) is not some('e' | 'E') { return false }
  next = text.get(at + 1) else return true
  next is '+' | '-' or space_size(text, at + 1) is not none
}

// Whether the unit is one word with none of 0 to 9. Any other that touches its number may be a
// slip, as in "1O0" or "12O mm", with the letter O.
fn may_touch(unit: [u8]) -> Bool {
  claim result == quantity.may_touch(unit)

  for at, byte in unit {
    if byte.is_digit() or space_size(unit, at) is not none { return false }
  }

  true
}

// Whether a digit comes before the unit's first letter. An `e` or an `x` doesn't count as one,
// since it can join two parts of a number, as in "1 e5" or "2x10^3". Nor does the 1 of "1/min" as a
// digit.
fn has_stray_digit(unit: [u8]) -> Bool {
  claim result == not quantity.has_no_stray_digit(unit)

  start = if unit.starts_with("1/") and kind_at(unit, 2) is :letter { 2 } else { 0 }
  for at in start..unit.size {
    match kind_at(unit, at) {
      :digit => return true
      :letter => if unit[at] is not 'e' | 'E' | 'x' | 'X' { return false }
      :control | :other => {}
    }
  }

  false
}

// A control character is a sign of a damaged file, or a command to the terminal that shows it.
fn has_control(unit: [u8]) -> Bool {
  claim result == quantity.has_control(unit)

  for at in 0..unit.size {
    if kind_at(unit, at) is :control { return true }
  }

  false
}

type Kind = digit | letter | control | other

// Goes by Unicode, so that "½" is a digit and "м" a letter. A byte that starts no character is
// `:other`.
fn kind_at(text: [u8], at: Int) -> Kind {
  claim (result is :letter) == is_letter_at(text, at)
  claim (result is :digit) == is_digit_at(text, at)
  claim (result is :control) == is_control_at(text, at)

  (char, _) = text.decode_char(at) else return :other
  match unicode.category(char) {
    :decimal_number | :letter_number | :other_number => :digit
    :uppercase_letter | :lowercase_letter | :titlecase_letter | :modifier_letter | :other_letter =>
      :letter
    :control => :control
    else => :other
  }
}

// Like std's `trim`, but also drops no-break, thin and other spaces that aren't ASCII.
pub fn trim(text: [u8]) -> [u8] {
  claim result == quantity.trim(text)

  rest = trim_start(text)
  var end = 0
  loop {
    // The last spaces don't start before `end`.
    invariant 0 <= end <= rest.size
      and quantity.last_spaces(rest, 0) == quantity.last_spaces(rest, end)
    decreases rest.size - end

    after = trim_start(rest[end..])
    if after.is_empty() { return rest[..end] }
    proof quantity.passes_inner_spaces(rest, end)
    end = rest.size - after.size + 1
  }
}

fn trim_start(text: [u8]) -> [u8] {
  claim result == quantity.trim_start(text)

  var rest = text
  while space_size(rest, 0) is some(size) {
    decreases rest.size

    rest = rest[size..]
  }

  rest
}

// Returns the size of the space that starts at an offset, if one does.
fn space_size(text: [u8], at: Int) -> Size? {
  claim (result is not none) == quantity.is_space_at(text, at)
  claim if result is some(size) { size == utf8_width(text[at]) and at + size <= text.size }

  (char, size) = try text.decode_char(at)
  if text[at].is_space() or unicode.category(char) is :space_separator { size } else { none }
}
