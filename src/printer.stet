// The steps of `write`. They choose how to find a value's digits, and get its text into the buffer.
//
// The digits come from scaling the value's rounding interval by a power of ten, in fixed-width
// integers. From 2^-13 to 2^52, one exact product decides them (everyday.stet). Elsewhere a 128-bit
// power decides most values, and the Schubfach method decides the rest (digits.stet). A vector and
// a template then lay out the text (layout.stet).

import ./binary { infinity_bits, sign_bit }
import ./digits
import ./everyday { Binade }
import ./layout { TextSize, max_size }
import ./spelling { is_text_of }

pub data BufferTooSmall { needed: Size }

BufferTooSmall is Shown {
  fn text(self) -> Text { "the number needs a buffer of {@needed} bytes" }
}

// A value has only one text, and it has this size.
pub spec fn is_size_of(size: Int, value: F64) -> Bool {
  every text: List<u8> {
    if is_text_of(text, value.bits()) { text.size == size }
  }
}

// Writes straight into a buffer that's large enough for any text.
pub inline fn write_with_room(value: F64, edit out: [u8]) -> Size {
  require out.size >= max_size
  claim result <= max_size,
    is_text_of(out[..result], value.bits()),
    out[result..] == (old out)[result..]

  bits = value.bits()
  binade = everyday.find_binade(bits) else return write_any(bits, edit out)
  write_everyday(bits, binade, edit out)
}

// Writes into a smaller buffer by way of a copy, so that it's left alone if the text doesn't fit.
pub fn write_if_fits(value: F64, edit buffer: [u8]) -> Size fails BufferTooSmall {
  claim if succeeds { is_text_of(buffer[..result], value.bits()) }
  claim if succeeds { buffer[result..] == (old buffer)[result..] } else { buffer == old buffer }
  claim if fails problem {
    problem.needed > buffer.size and is_size_of(problem.needed, value)
  }

  var scratch = [u8(0); max_size]
  size = write_with_room(value, edit scratch)
  prove every text: List<u8> {
    if is_text_of(text, value.bits()) { text == scratch[..size] }
  } by {
    spelling.is_unique(text, scratch[..size], value.bits())
  }

  if size > buffer.size { fail BufferTooSmall { needed: size } }
  buffer[..size].copy_from(scratch[..size])
  size
}

// These two are `simd` so that each is compiled by itself for the newest instructions. That keeps
// the first free of the registers and stack that the second needs.
simd fn write_everyday(bits: u64, binade: Binade, edit out: [u8]) -> TextSize {
  require out.size >= max_size
  proved require everyday.find_binade(bits) == binade
  claim is_text_of(out[..result], bits), out[result..] == (old out)[result..]

  number = everyday.shortest(bits, binade)
  proof layout.spells(number, bits)
  layout.write_plain(number, Int(bits >> 63), edit out)
}

simd fn write_any(bits: u64, edit out: [u8]) -> TextSize {
  require out.size >= max_size
  claim is_text_of(out[..result], bits), out[result..] == (old out)[result..]

  magnitude = bits & ~sign_bit
  is_negative = bits >= sign_bit
  if magnitude > infinity_bits { return write_word("nan", edit out) }
  if magnitude == infinity_bits {
    return write_word(if is_negative { "-inf" } else { "inf" }, edit out)
  }

  if magnitude == 0 {
    return write_word(if is_negative { "-0" } else { "0" }, edit out)
  }

  number = digits.shortest(binary.unpack(magnitude))
  proof layout.spells(number, bits)
  layout.write(number, Int(is_negative), edit out)
}

inline fn write_word(word: Str, edit out: [u8]) -> Size {
  out[..word.size].copy_from(word)
  word.size
}
