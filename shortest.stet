// Prints doubles as the shortest decimals that read back exactly, or rounded to set places, and
// reads them back, with or without a unit.

pub module

import ./src/binary { sign_bit }
import ./src/fixed
import ./src/grammar
import ./src/layout
import ./src/measure { is_rounded_text_of }
import ./src/printer
import ./src/quantity
import ./src/reader
import ./src/rounding
import ./src/spelling { is_text_of }
import ./src/syntax
import ./src/units

// A buffer of this many bytes is always enough for `write`.
pub const max_size = layout.max_size

// The size of the longest rounded text: a sign, 339 digits, a point and 400 places.
pub const max_rounded_size = 741

// From 0 to 400. For a number from outside, `Places.of(n)` is none if it's out of range.
pub type Places = fixed.Places

// A power of ten, from -30 to 30. A shift of 3 prints meters as millimeters, and reads them back.
pub type Shift = fixed.Shift

// `:nearest` takes a half away from zero. `:up` is toward infinity and `:down` toward minus
// infinity, but both give a number that's less than a millionth of the last place away.
pub type Direction = fixed.Direction

// How to round, as in `Format { places: 1, shift: 3, direction: :up }`. If they're left out, the
// shift is 0 and the direction is `:nearest`.
pub type Format = fixed.Format

// The text takes `needed` bytes, and the buffer has fewer.
pub type BufferTooSmall = printer.BufferTooSmall

// The text stops being a decimal at `offset`, which is its size if it ends too soon. So a wrong
// word, such as "infinit" or "nan1", is refused at its first letter.
pub type NotANumber = syntax.NotANumber

// A value, and the parts of its text that are the number and the unit. The unit is empty if there's
// none.
pub data Quantity { value: F64, number: [u8], unit: [u8] }

// Writes a value at the start of the buffer, in ASCII, and returns how many bytes that took.
pub fn write(value: F64, edit buffer: [u8]) -> Size fails BufferTooSmall {
  claim never allocates
  claim terminates
  claim never panics

  // The buffer gets the value's whole text and nothing else, or is left alone.
  claim if succeeds { is_text_of(buffer[..result], value.bits()) }
  claim if succeeds { buffer[result..] == (old buffer)[result..] } else { buffer == old buffer }

  // It only fails if that text doesn't fit, and then says how long it is.
  claim if buffer.size >= max_size { succeeds }
  claim if fails problem {
    problem.needed > buffer.size and printer.is_size_of(problem.needed, value)
  }

  // This also tries the processor's division, which the proof of the round trip takes as given.
  tested claim if succeeds and not value.is_nan() {
    parse(buffer[..result]) returns read and read.bits() == value.bits()
  }

  if buffer.size >= max_size { return printer.write_with_room(value, edit buffer) }
  printer.write_if_fits(value, edit buffer)
}

// Returns what `write` would write, as a new Text.
pub fn to_text(value: F64) -> Text {
  claim terminates
  claim never panics
  claim is_text_of(result, value.bits())

  var buffer = [u8(0); max_size]
  size = write(value, edit buffer) catch _ { never }
  proof { spelling.is_ascii(buffer[..size], value.bits()) }

  buffer[..size].utf8() else never
}

// Like `write`, but multiplies the decimal that `write` gives by 10^shift, and rounds that to
// exactly the format's places, with no exponent. Infinities and NaNs are written as by `write`.
pub fn write_rounded(value: F64, format: Format, edit buffer: [u8]) -> Size fails BufferTooSmall {
  claim never allocates
  claim terminates
  claim never panics

  // The buffer gets the whole rounded text and nothing else, or is left alone.
  claim if succeeds { is_rounded_text_of(buffer[..result], value.bits(), format) }
  claim if succeeds { buffer[result..] == (old buffer)[result..] } else { buffer == old buffer }

  // It's within half a place of the measure for nearest. For up or down it's within one, and is on
  // the wrong side only by noise.
  claim if succeeds and value.is_finite() {
    measure.is_close(buffer[..result], value.bits(), format)
  }

  // It only fails if that text doesn't fit, and then says how long it is.
  claim if buffer.size >= max_rounded_size { succeeds }
  claim if fails problem {
    problem.needed > buffer.size and is_rounded_size_of(problem.needed, value, format)
  }

  if not value.is_finite() { return write(value, edit buffer) }

  number = fixed.round(value.bits(), format)
  size = number.size(format.places)
  prove every text: List<u8> {
    if is_rounded_text_of(text, value.bits(), format) { text.size == size }
  } by {
    measure.has_one_size(text, number.count(), value.bits(), format)
  }

  if size > buffer.size { fail BufferTooSmall { needed: size } }
  number.write(format.places, edit buffer[..size])
  proof measure.stays_close(buffer[..size], value.bits(), format)
  size
}

// Returns what `write_rounded` would write, as a new Text.
pub fn to_rounded_text(value: F64, format: Format) -> Text {
  claim terminates
  claim never panics
  claim is_rounded_text_of(result, value.bits(), format)
  claim if value.is_finite() { measure.is_close(result, value.bits(), format) }

  var buffer = [u8(0); max_rounded_size]
  size = write_rounded(value, format, edit buffer) catch _ { never }
  proof measure.is_ascii(buffer[..size], value.bits(), format)
  buffer[..size].utf8() else never
}

// Returns the double that's nearest to a decimal of any length, and gives a tie to the even one. A
// number that's too large becomes an infinity, and one that's too small becomes a zero.
//
// The whole text has to be the number, as in "1.3", "-.5", "+2." or "6.02E23", with no spaces. It
// can also be "inf", "infinity" or "nan", in any case and with a sign.
pub fn parse(text: [u8]) -> F64 fails NotANumber {
  claim terminates

  // The big numbers' library has recursions, whose depth isn't proved. No number here has 4,000
  // bits.
  claim never panics except ["deep recursion"]

  // Just the numbers are accepted, and anything else is refused where it goes wrong.
  claim succeeds == grammar.is_number(text)
  claim if fails problem { grammar.fault(text) == problem.offset }

  // A decimal reads as the nearest double, and a tie goes to the even one.
  claim if succeeds and division_is_correct() { grammar.reads_as(text, result, 0) }

  // The one step that allocates only gets a decimal that's very near a tie, or at either end of a
  // double's range.
  claim before reader.finish_with_big_numbers(_, _) { grammar.is_hard(text, 0) }

  reader.try_vectors_then_loops(text) else reader.finish_with_big_numbers(text, 0)
}

// Like `parse`, but divides the decimal exactly by 10^shift before it's rounded. So with a shift of
// 3, "700.1" is read just as `parse` reads "0.7001".
pub fn parse_shifted(text: [u8], shift: Shift) -> F64 fails NotANumber {
  claim terminates
  claim never panics except ["deep recursion"]
  claim succeeds == grammar.is_number(text)
  claim if fails problem { grammar.fault(text) == problem.offset }
  claim if succeeds and division_is_correct() { grammar.reads_as(text, result, shift) }
  claim before reader.finish_with_big_numbers(_, _) { grammar.is_hard(text, shift) }

  reader.try_loops(text, shift) else reader.finish_with_big_numbers(text, shift)
}

// Reads a number as `parse` does, and then any unit, as in "1.3 m" or "-1.5°". The unit is the rest
// of the text, without the spaces of any kind around it, and nothing is converted.
//
// If there's no number, or the rest looks like more of it, as in "1,3 m" or "1½ in", the text is
// refused just as `parse` refuses it. So is a unit that holds a control character, or that
// touches its number and isn't one word with none of the digits 0 to 9.
//
// The claims here are its contract. The consequences that check it are in proved.stet.
pub fn parse_with_unit(text: [u8]) -> Quantity fails NotANumber {
  claim terminates
  claim never panics except ["deep recursion"]

  // The number is the longest that the text starts with, and the unit is the rest.
  claim if succeeds { quantity.splits_at(text, result.number.size) }
  claim if succeeds {
    result.number == text[..result.number.size]
      and result.unit == quantity.trim(text[result.number.size..])
  }

  // The value is what `parse` gives for that number.
  claim if succeeds {
    parse(result.number) returns value and value.bits() == result.value.bits()
  }

  claim if succeeds and division_is_correct() { grammar.reads_as(result.number, result.value, 0) }

  // Only a text that can't be split is refused, and at the offset that `parse` gives.
  claim if fails {
    every size in 0..=text.size { not quantity.splits_at(text, size) }
  }

  claim if fails problem { grammar.fault(text) == problem.offset }

  // A text that can't be split is all left to `parse`, which says where it goes wrong.
  size = units.number_size(text) else text.size
  number = text[..size]
  Quantity { value: parse(number), number, unit: units.trim(text[size..]) }
}

// What's saved comes back bit for bit. A NaN comes back as a NaN, and those all count as identical.
pub proof fn reads_back(value: F64, text: [u8]) {
  require is_text_of(text, value.bits()), text.size <= Size.max_items()
  claim parse(text) succeeds
  claim if division_is_correct() { identical(parse(text), value) }

  if value.is_finite() and parse(text) returns read and division_is_correct() {
    grammar.has_one_reading(text, 0, read.bits(), value.bits())
  }
}

// So does a finite value's rounded text, in every direction, if no digit was lost and it's read
// with the same shift. Only negative zero comes back as zero.
pub proof fn rounded_reads_back(value: F64, format: Format, text: [u8]) {
  require value.is_finite(), holds_all_digits(value, format)
  require is_rounded_text_of(text, value.bits(), format), text.size <= Size.max_items()
  claim parse_shifted(text, format.shift) succeeds
  claim if division_is_correct() {
    parse_shifted(text, format.shift).bits()
      == if value.bits() == sign_bit { 0 } else { value.bits() }
  }

  measure.reads_back(text, value.bits(), format)
  if parse_shifted(text, format.shift) returns read and division_is_correct() {
    expected = if value.bits() == sign_bit { u64(0) } else { value.bits() }
    grammar.has_one_reading(text, format.shift, read.bits(), expected)
  }
}

// A saved value also comes back with a space of any kind and a unit after it, and so does the unit.
pub proof fn reads_back_with_unit(value: F64, number: [u8], unit: [u8], text: [u8]) {
  require number.size + unit.size <= text.size

  spec space = text[number.size..text.size - unit.size]

  require is_text_of(number, value.bits()), quantity.is_space(space), is_unit(unit)
  require text == number + space + unit, text.size <= Size.max_items()

  claim parse_with_unit(text) succeeds
  claim parse_with_unit(text).number == number, parse_with_unit(text).unit == unit
  claim if division_is_correct() { identical(parse_with_unit(text).value, value) }

  reads_back(value, number)
  quantity.splits_at_the_space(text, number.size, space)
}

// Whether these bytes have no spaces around them and no control character, and don't look like more
// of a number.
pub spec fn is_unit(unit: [u8]) -> Bool {
  unit == quantity.trim(unit)
    and quantity.has_no_stray_digit(unit)
    and not quantity.has_control(unit)
}

// Whether the format's places hold all of the digits of a finite value's measure.
pub spec fn holds_all_digits(value: F64, format: Format) -> Bool {
  measure.holds_all_digits(value.bits(), format)
}

// Whether floats are divided as IEEE 754 says. Stet promises that, but its prover doesn't know it.
// So a claim of yours about the value that `parse` returns needs this as a condition too.
pub spec fn division_is_correct() -> Bool { rounding.division_is_correct() }

// A value has only one rounded text in a format, and it has this size.
spec fn is_rounded_size_of(size: Int, value: F64, format: Format) -> Bool {
  every text: List<u8> {
    if is_rounded_text_of(text, value.bits(), format) { text.size == size }
  }
}
