// What the tests of the three readers share.

import big { Nat }
import random
import shortest { NotANumber, Shift, parse, parse_shifted, parse_with_unit, to_text }
import ./exact { Fraction, fraction, nat }
import ./model

// The bits that a reader gave, or the offset at which it refused the text.
pub type Outcome = accepted(u64) | refused(Size)

pub fn parsed(text: [u8]) -> Outcome { outcome_of(() => parse(text)) }

pub fn parsed_shifted(text: [u8], shift: Shift) -> Outcome {
  outcome_of(() => parse_shifted(text, shift))
}

pub fn parsed_with_unit(text: [u8]) -> Outcome { outcome_of(() => parse_with_unit(text).value) }

fn outcome_of(reader: fn() -> F64 fails NotANumber) -> Outcome {
  value = reader() catch problem { return :refused(problem.offset) }
  :accepted(value.bits())
}

// Prints the double with each sign, and reads it back.
pub fn check_round_trip(bits: u64) {
  for signed in [bits, bits | (1 << 63)] {
    expect parse(to_text(F64.from_bits(signed))).bits() == signed
  }
}

// Returns every way to join up to `max_count` pieces, with repeats.
pub fn short_texts(pieces: [Str], max_count: Int) -> List<Text> {
  var texts: List<Text> = [""], longest: List<Text> = [""]
  for _ in 0..max_count {
    longest = longest.flat_map(text => pieces.map(piece => "{text}{piece}"))
    texts.extend(longest)
  }

  texts
}

expect short_texts(["a", "bc"], 2) == ["", "a", "bc", "aa", "abc", "bca", "bcbc"]

// Draws a decimal of `size` digits, with its point anywhere. Returns its text and its exact value.
pub fn draw_decimal(size: Size, exponent: Int, edit rng: random.Rng) -> (Text, Fraction) {
  digits = Text.from_latin1(List.filled_by(size, _ => u8(48 + rng.below(10))))
  point = rng.below(size + 1)
  number = fraction(Nat.parse_decimal(digits) else never, 0, exponent - (size - point))
  ("{digits[..point]}.{digits[point..]}e{exponent}", number)
}

// Writes out the number that's halfway to the next double, times 10^shift, and then nudges its last
// place each way. Returns those three texts, with the bits that each should read as.
pub fn tie_and_nudges(bits: u64, places: Int, shift: Shift = 0) -> List<(Text, u64)> {
  halfway = model.value_of(bits).halfway_to(model.value_of(bits + 1))
  digits = halfway.times_pow10(places + shift).floor()
  [
    ("{digits}e-{places}", bits + bits % 2),
    ("{digits.add(nat(1))}e-{places}", bits + 1),
    ("{digits.checked_sub(nat(1)) else never}e-{places}", bits),
  ]
}
