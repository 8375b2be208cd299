import random
import ../tests/exact { fraction, nat }
import ../tests/model

fn round(numeral: Numeral) -> u64 { try_round(numeral) else round_exactly(numeral) }

// The reader seldom needs big numbers, so its own tests give them few ordinary values.
test "the estimate and the big numbers each round correctly, at every power" {
  set_time_limit(120s)
  var rng = random.new(1)
  for tens in -350..=330 {
    for digits in [u64(1), 9, u64.max_value(), rng.next(), rng.next() >> rng.below(64)] {
      text = "{digits}e{tens}"
      bits = round_exactly(syntax.scan_numeral(text, 0))
      expect model.rounds_to(fraction(nat(digits), 0, tens), bits)
      if estimate(digits, tens) is some(estimated) { expect estimated == bits }
    }
  }
}

test "the estimate decides ordinary numbers, and leaves ties alone" {
  expect estimate(13, -1) == F64(1.3).bits()
  expect estimate(5, -1) == F64(0.5).bits()
  expect estimate(17_976_931_348_623_157, 292) == F64.max_value().bits()
  expect estimate(9_007_199_254_740_993, 0) is none
  expect estimate(45_035_996_273_704_975, -1) is none
}

test "19 digits that barely miss a tie or a double round correctly" {
  set_time_limit(120s)
  for tens in powers.min_power..=289 {
    // In these units, the doubles near 10^(tens + 18) and the ties between them are whole numbers.
    unit = max(fraction(nat(1), 1300, tens + 18).floor().bit_length() - 1300 - 54, -1075)
    miss = fraction(nat(1), -unit, tens).nearest_miss(1_000_000_000_000_000_000) else continue
    first = u64(1_000_000_000_000_000_000).round_up(miss.multiple)
    for digits in [first, first + miss.multiple] {
      text = "{digits}e{tens}"
      expect model.rounds_to(fraction(nat(digits), 0, tens), round(syntax.scan_numeral(text, 0)))
    }
  }
}

test "the one division is only used where it's exact" {
  for tens in -25..=2 {
    for digits in (u64(1) << 53) - 20..(u64(1) << 53) + 20 {
      text = "{digits}e{tens}"
      expect model.rounds_to(fraction(nat(digits), 0, tens), round(syntax.scan_numeral(text, 0)))
    }
  }
}
