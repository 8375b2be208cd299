// Prints and reads five million values, and compares the digits with the standard library's, which
// someone else wrote.

import random
import shortest
import ../bench/samples { Kind }

fn main() -> u8 {
  var rng = random.new(2)
  for kind in Kind.all {
    for _ in 0..1_000_000 {
      value = samples.draw(kind, edit rng)
      text = shortest.to_text(value)
      (digits, _) = value.abs().decimal_digits() else panic("the samples are finite")
      is_right = shortest.parse(text).bits() == value.bits()
        and text.to_float() == value
        and significant_digits(text) == digits

      if not is_right {
        Log.line("the bits {value.bits().hex(16)} print as {text}")
        return 1
      }
    }
  }

  0
}

fn significant_digits(text: Str) -> Int {
  var digits = 0
  for byte in text.cut('e').0.bytes {
    if byte.is_digit() { digits = digits * 10 + Int(byte - '0') }
  }

  while digits != 0 and digits % 10 == 0 { digits /= 10 }
  digits
}
