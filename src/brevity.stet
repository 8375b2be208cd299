// What it means for a decimal to be the shortest for a double. This module is only for claims, and
// it uses none of the printer's code.

part proofs/brevity

import ./binary { Binary }
import ./rounding { compare, rounds_to, units }

// The number digits * 10^tens, of any size.
pub spec data Rival { digits: Int, tens: Int }

// Whether digits * 10^tens, once any zeros are taken off its end, rounds to this double and beats
// every other decimal that does.
pub spec fn is_shortest(digits: Int, tens: Int, bits: Int) -> Bool {
  opaque

  decreases max(digits, 0)

  if digits > 0 and digits % 10 == 0 { return is_shortest(digits / 10, tens + 1, bits) }
  digits > 0 and rounds_to(digits, tens, bits) and every rival: Rival {
    if rival.digits > 0 and rounds_to(rival.digits, rival.tens, bits) {
      beats(digits, tens, rival, bits)
    }
  }
}

// The one with fewer digits wins, then the closer one, and then the even one. A number beats
// itself.
pub spec fn beats(digits: Int, tens: Int, rival: Rival, bits: Int) -> Bool {
  opaque

  if length(digits) != length(rival.digits) { return length(digits) < length(rival.digits) }

  // Line the two up, and see on which side of the double their midpoint is.
  ours = digits * pow10(tens - rival.tens)
  theirs = rival.digits * pow10(rival.tens - tens)
  side = compare(ours + theirs, min(tens, rival.tens), 2 * units(bits), -1074)
  ours == theirs or if ours < theirs { side >= digits % 2 } else { side <= -(digits % 2) }
}

pub spec fn length(digits: Int) -> Int {
  decreases max(digits, 0)
  claim result >= 1

  if digits < 10 { 1 } else { 1 + length(digits / 10) }
}

// A check of these definitions on known values: 1.3, twice the smallest double, and a tie.
claim beats(13, -1, Rival { digits: 130, tens: -2 }, 0x3ff4_cccc_cccc_cccd)

claim beats(1, -323, Rival { digits: 9, tens: -324 }, 2),
  not beats(9, -324, Rival { digits: 1, tens: -323 }, 2)

claim not beats(
  11_258_999_068_426_243,
  -1,
  Rival { digits: 11_258_999_068_426_242, tens: -1 },
  0x4310_0000_0000_0001,
)
