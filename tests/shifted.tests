import random
import shortest { Direction, Format, NotANumber, Shift, parse_shifted, to_rounded_text }
import ../bench/samples { Kind }
import ./helpers { draw_decimal, parsed, parsed_shifted, short_texts, tie_and_nudges }
import ./model

fn shown(text: Str, shift: Shift) -> Text { shortest.to_text(parse_shifted(text, shift)) }

test shown {
  "700.1", 3                      => "0.7001"
  "+.5", -2                       => "50"
  "2.", 3                         => "0.002"
  "6.02E+23", 3                   => "6.02e20"
  "-0", 3                         => "-0"
  "1e310", 3                      => "1e307"
  "1e-322", 3                     => "0"
  "9007199254740993000", 3        => "9007199254740992"
  "9007199254740993000.1", 3      => "9007199254740994"
  "1e-330", -30                   => "1e-300"
  "1e300", -30                    => "inf"
  "1e99999999999999999999", 30    => "inf"
  "-1e-99999999999999999999", -30 => "-0"
}

test "the words and the refusals are the same with every shift" {
  for shift in -30..=30 {
    expect ["inf", "-Infinity", "nan"].map(word => shown(word, shift)) == ["inf", "-inf", "nan"]
    expect parse_shifted("700.1 mm", shift) fails NotANumber { offset: 5 }
  }
}

test "every short text is read as by parse with no shift, and refused as by it with any" {
  set_time_limit(120s)
  for i, text in short_texts(["0", "7", ".", "e", "+", "-", "x"], 5) {
    unshifted = parsed(text)
    shifted = parsed_shifted(text, i % 61 - 30)  // This takes each shift in turn.
    expect (text, parsed_shifted(text, 0)) == (text, unshifted)
    expect if unshifted is :refused(_) { shifted == unshifted } else { shifted is :accepted(_) }
  }
}

test "random decimals are divided exactly, and then rounded once" (seed: u64, shift: Shift) {
  var rng = random.new(seed)
  for size in 1..=25 {
    exponent = if rng.below(2) == 0 { 0 } else { rng.below(760) - 390 }
    (text, number) = draw_decimal(size, exponent, edit rng)
    expect model.rounds_to(number.times_pow10(-shift), parse_shifted(text, shift).bits())
  }
}

test "a tie after the shift goes to the even double, and the least nudge decides it" {
  for bits in [u64(0), 1, F64(0.7001).bits(), F64(1.3).bits(), F64.max_value().bits()] {
    for shift in [Shift(-30), -1, 3, 30] {
      for (text, expected) in tie_and_nudges(bits, 1200, shift) {
        expect parse_shifted(text, shift).bits() == expected
      }
    }
  }
}

// Tries the fewest places that hold all of the measure's digits, and the most that are allowed.
fn check_rounded_round_trip(value: F64, shift: Shift) {
  fewest = if value == 0.0 { 0 } else { max(-model.search(value.abs().bits()).exponent - shift, 0) }
  for places in [fewest, 400] {
    for direction in Direction.all {
      text = to_rounded_text(value, Format { places, shift, direction })
      expect parse_shifted(text, shift).bits() == if value == 0.0 { 0 } else { value.bits() }
    }
  }
}

test "the far ends come back bit for bit, and negative zero as zero" {
  for value in [0.0, 5e-324, 2.2250738585072014e-308, 1e23, F64.max_value()] {
    for shift in [Shift(-30), 0, 30] {
      check_rounded_round_trip(value, shift)
      check_rounded_round_trip(-value, shift)
    }
  }
}

test "each kind of value comes back if the places hold all of its digits" (
  seed: u64,
  shift: Shift,
) {
  var rng = random.new(seed)
  for kind in Kind.all {
    check_rounded_round_trip(samples.draw(kind, edit rng), shift)
  }
}
