// What follows from the contract of `parse_with_unit`. That contract is only as good as the
// definitions in src/quantity.stet, so each lemma here rules out a harm that a slip in those could
// let through. No real text is longer than `Size.max_items()`.

import ./shortest { parse_with_unit }
import ./src/grammar
import ./src/quantity { is_space, is_space_at }

pub proof fn a_bare_number_is_read_whole(text: [u8]) {
  require text.size <= Size.max_items(), grammar.is_number(text)
  claim parse_with_unit(text) returns read and read.number == text and read.unit.is_empty()
}

// A space there would hide a unit that's known.
pub proof fn no_space_is_left_around_a_unit(text: [u8]) {
  require text.size <= Size.max_items()
  claim if parse_with_unit(text) returns read {
    every size in 0..=read.unit.size {
      not is_space(read.unit[..size]) and not is_space(read.unit[size..])
    }
  }

  if parse_with_unit(text) returns read { quantity.leaves_no_space(text[read.number.size..]) }
}

// The separators are a decimal comma, a second point and a fraction's bar.
pub proof fn no_digit_is_lost_behind_a_separator(text: [u8]) {
  require text.size <= Size.max_items()
  claim if parse_with_unit(text) returns read
      and read.unit.size >= 2
      and read.unit[0] is ',' | '.' | '/' {
    not read.unit[1].is_digit()
  }

  if parse_with_unit(text) returns read { quantity.has_no_digit_behind_a_separator(read.unit) }
}

// Whatever is typed into a number, only a space can end it before a digit.
pub proof fn no_digit_is_lost_behind_a_slip(text: [u8]) {
  require text.size <= Size.max_items()
  claim if parse_with_unit(text) returns read and not is_space_at(text, read.number.size) {
    every at in read.number.size..text.size { not text[at].is_digit() }
  }

  if parse_with_unit(text) returns read and not is_space_at(text, read.number.size) {
    quantity.has_no_digit_if_it_touches(text, read.number.size)
  }
}

// Older Windows programs start every kind of infinity and NaN in one of these ways.
pub proof fn a_windows_infinity_or_nan_is_refused(text: [u8]) {
  require text.size <= Size.max_items()
  require text.starts_with("1.#") or text.starts_with("-1.#") or text.starts_with("+1.#")
  claim parse_with_unit(text) fails
}

// So zero bytes from a damaged file never pass for a unit, and nor does a terminal's escape code.
pub proof fn a_unit_has_no_control_byte(text: [u8]) {
  require text.size <= Size.max_items()
  claim if parse_with_unit(text) returns read {
    every byte in read.unit { byte >= ' ' and byte != 127 }
  }

  if parse_with_unit(text) returns read { quantity.has_no_control_byte(read.unit) }
}
