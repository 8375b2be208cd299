// Lemmas about the spaces and the unit that follow a number.

part of quantity

pub proof fn splits_at_the_space(text: [u8], size: Int, space: [u8]) {
  require 0 <= size, size + space.size <= text.size <= Size.max_items(), is_number(text[..size])
  require is_space(space), text[size..size + space.size] == space
  claim is_longest_number(text, size), ends_cleanly(text, size)
  claim is_space_at(text, size), trim(text[size..]) == trim(text[size + space.size..])

  // A space isn't a letter, and no number has one. An importer's proof needs these steps.
  has_the_same_char(text, size, size + space.size, 0)
  has_the_same_char(text, size, text.size, 0)
  starts_a_space(text, size)
  prove every longer in size + 1..=text.size { not is_number(text[..longer]) } by {
    if is_decimal(text[..longer]) { grammar.has_no_other_bytes(text[..longer]) }
  }
}

proof fn starts_a_space(text: [u8], at: Int) {
  require 0 <= at < text.size, is_space_at(text, at)
  claim text[at].is_space() or text[at] >= 128, not is_letter_at(text, at)
}

// A character of a slice is also one of the whole text, and the other way round if it fits.
proof fn has_the_same_char(text: [u8], start: Int, end: Int, at: Int) {
  require 0 <= start, 0 <= at, start + at < end <= text.size <= Size.max_items()
  claim if start + at + utf8_width(text[start + at]) <= end {
    char_at(text[start..end], at) == char_at(text, start + at)
  } else {
    char_at(text[start..end], at) is none
  }
}

// If more than spaces follow an offset, the last spaces start after the first byte of that.
pub proof fn passes_inner_spaces(text: [u8], at: Int) {
  require 0 <= at <= text.size, not trim_start(text[at..]).is_empty()
  decreases text.size - at
  claim last_spaces(text, at) == last_spaces(text, text.size - trim_start(text[at..]).size + 1)

  if is_space_at(text[at..], 0) {
    width = utf8_width(text[at])
    prove every inside in at + 1..at + width {
      last_spaces(text, inside) == last_spaces(text, inside + 1)
    }

    passes_inner_spaces(text, at + width)
  }
}

pub proof fn leaves_no_space(text: [u8]) {
  require text.size <= Size.max_items()

  spec unit = trim(text)
  claim every size in 0..=unit.size { not is_space(unit[..size]) and not is_space(unit[size..]) }

  rest = trim_start(text)
  prove every size in 0..unit.size { not is_space(unit[size..]) } by {
    are_the_last_spaces(rest, 0, size)
    has_the_same_char(rest, size, unit.size, 0)
    has_the_same_char(rest, size, rest.size, 0)
  }
}

proof fn are_the_last_spaces(text: [u8], start: Int, at: Int) {
  require 0 <= start <= text.size, 0 <= at <= text.size
  decreases text.size - start
  claim trim_start(text[last_spaces(text, start)..]).is_empty()
  claim if start <= at < last_spaces(text, start) { not trim_start(text[at..]).is_empty() }

  if start < text.size { are_the_last_spaces(text, start + 1, at) }
}

pub proof fn has_no_digit_behind_a_separator(unit: [u8]) {
  require unit.size <= Size.max_items(), has_no_stray_digit(unit)
  claim if unit.size >= 2 and unit[0] is ',' | '.' | '/' { not unit[1].is_digit() }

  if unit.size >= 2 and unit[0] is ',' | '.' | '/' and unit[1].is_digit() {
    prove is_digit_at(unit, 1)
  }
}

pub proof fn has_no_digit_if_it_touches(text: [u8], size: Int) {
  require 0 <= size <= text.size <= Size.max_items()
  require not is_space_at(text, size), may_touch(trim(text[size..]))
  claim every at in size..text.size { not text[at].is_digit() }

  rest = text[size..]
  if size < text.size { has_the_same_char(text, size, text.size, 0) }
  are_the_last_spaces(rest, 0, 0)
  end = last_spaces(rest, 0)
  prove every at in size..text.size { not text[at].is_digit() } by {
    if at >= size + end { spaces_have_no_digit(rest[end..], at - size - end) }
  }
}

proof fn spaces_have_no_digit(text: [u8], at: Int) {
  require 0 <= at < text.size, trim_start(text).is_empty()
  decreases text.size
  claim not text[at].is_digit()

  width = utf8_width(text[0])
  if at >= width { spaces_have_no_digit(text[width..], at - width) }
}

pub proof fn has_no_control_byte(unit: [u8]) {
  require unit.size <= Size.max_items(), not has_control(unit)
  claim every byte in unit { byte >= ' ' and byte != 127 }
}
