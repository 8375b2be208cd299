// Prints doubles as the shortest decimals that read back exactly.

pub module

import ./src/binary { infinity_bits, sign_bit }
import ./src/digits
import ./src/layout

// The size of the longest text, such as -2.2250738585072014e-308.
pub const max_size = 24

// The text takes `needed` bytes, and the buffer has fewer.
pub data BufferTooSmall { needed: Size }

BufferTooSmall is Shown {
  fn text(self) -> Text { "the number needs a buffer of {@needed} bytes" }
}

// Writes a value at the start of the buffer, in ASCII, and returns how many bytes that took.
pub fn write(value: F64, edit buffer: [u8]) -> Size fails BufferTooSmall {
  var scratch = [u8(0); 32]
  size = write_with_leftovers(value, edit scratch)
  if size > buffer.size { fail BufferTooSmall { needed: size } }
  buffer[..size].copy_from(scratch[..size])
  size
}

// Returns what `write` would write, as a new Text.
pub fn to_text(value: F64) -> Text {
  var buffer = [u8(0); max_size]
  size = write(value, edit buffer) catch _ { never }
  buffer[..size].utf8() else panic("a number's text is ASCII")
}

inline fn write_with_leftovers(value: F64, edit out: [u8]) -> Size {
  require out.size >= 1 + layout.room

  magnitude = value.bits() & ~sign_bit
  if magnitude > infinity_bits { return write_word("nan", edit out) }

  // If there's no sign, what follows overwrites this one.
  out[0] = '-'
  start = Int(value.bits() >> 63)
  if magnitude == infinity_bits { return start + write_word("inf", edit out[start..]) }
  if magnitude == 0 { return start + write_word("0", edit out[start..]) }
  start + layout.write(digits.shortest(binary.unpack(magnitude)), edit out[start..])
}

inline fn write_word(word: Str, edit out: [u8]) -> Size {
  out[..word.size].copy_from(word)
  word.size
}
