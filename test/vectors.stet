// Tests run vector code a lane at a time, so this compares the real instructions with the standard
// library. It writes two million values into a dirty buffer, and reads five million made-up texts.

import random
import shortest
import ../bench/samples { Kind }

fn main() -> u8 {
  var rng = random.new(3)
  for kind in Kind.all {
    for _ in 0..400_000 {
      value = samples.draw(kind, edit rng)
      if not is_written_right(value, edit rng) {
        Log.line("the bits {value.bits().hex(16)} were written wrongly")
        return 1
      }
    }
  }

  for _ in 0..5_000_000 {
    text = any_text(edit rng)
    if not is_read_right(text) {
      Log.line("{text.utf8_lossy()} was read wrongly")
      return 1
    }
  }

  0
}

fn is_written_right(value: F64, edit rng: random.Rng) -> Bool {
  before = List.filled_by(shortest.max_size + 2, _ => u8.wrap(rng.next()))
  var buffer = copy before
  size = shortest.write(value, edit buffer) catch _ { return false }
  buffer == concat([std_text(value), before[size..]])
}

// Lays out the standard library's digits as README.md says.
fn std_text(value: F64) -> Text {
  if value.bits() >= 1 << 63 { "-" + unsigned_text(-value) } else { unsigned_text(value) }
}

fn unsigned_text(value: F64) -> Text {
  if value == 0.0 { return "0" }

  (number, exponent) = value.decimal_digits() else panic("the samples are finite")
  digits = "{number}"
  point = digits.size + exponent
  if point < -3 or point > 16 {
    rest = if digits.size > 1 { ".{digits[1..]}" } else { "" }
    return "{digits[..1]}{rest}e{point - 1}"
  }

  if point <= 0 { return "0.{"0".repeat(-point)}{digits}" }
  if point >= digits.size { return digits.pad_end(point, '0') }
  "{digits[..point]}.{digits[point..]}"
}

// Most of these are numbers, and the others are one byte away from one.
fn any_text(edit rng: random.Rng) -> List<u8> {
  zeros = rng.below(2) * rng.below(8)
  var text =
    List.filled_by(1 + rng.below(25), i => u8(48 + if i < zeros { 0 } else { rng.below(10) }))
  if rng.below(8) > 0 { text.insert(rng.below(1 + rng.below(text.size + 1)), '.') }
  if rng.below(4) == 0 { text.insert(0, '-') }
  if rng.below(4) == 0 { text.extend("e{rng.below(620) - 340}") }
  if rng.below(8) == 0 { text[rng.below(text.size)] = "+-./:eE x"[rng.below(9)] }
  text
}

// The standard library refuses a number that's too large, which this package rounds to infinity.
fn is_read_right(text: [u8]) -> Bool {
  expected = text.to_float()
  value = shortest.parse(text) catch _ { return expected is none }
  if expected is some(number) {
    value.bits() == number.bits()
  } else {
    value.abs() == F64.infinity()
  }
}
