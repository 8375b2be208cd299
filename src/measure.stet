// What it means to round a saved decimal to set places. This module is only for claims, and it uses
// none of the printer's code.

part proofs/measure

import ./brevity { length }
import ./fixed { Direction, Format }
import ./grammar
import ./rounding
import ./spelling { is_text_of }

// Whether this is the rounded text of the double with these bits.
pub spec fn is_rounded_text_of(written: [u8], bits: u64, format: Format) -> Bool {
  opaque

  if bits % (1 << 63) >= 0x7ff << 52 { return is_text_of(written, bits) }
  has_places(written, format.places) and is_count_of(signed_digits(written), bits, format)
}

// Whether a text is a decimal with just this many places, and no exponent. It has a point only if
// it has places, and at least one digit before that, with no zeros to spare. Its only sign is a
// minus, which a zero never has.
pub spec fn has_places(text: [u8], places: Int) -> Bool {
  first = grammar.sign(text)
  point = grammar.point(text)
  grammar.is_decimal(text)
    and grammar.digits_end(text) == text.size
    and text.size - point == (if places == 0 { 0 } else { 1 + places })
    and grammar.is_digit(grammar.byte_at(text, first))
    and (point == first + 1 or grammar.byte_at(text, first) != '0')
    and (first == 0 or grammar.digits(text) > 0)
}

// A decimal's digits as one whole number, with its sign.
pub spec fn signed_digits(text: [u8]) -> Int {
  if grammar.sign(text) == 1 { -grammar.digits(text) } else { grammar.digits(text) }
}

// Counted in last places, the measure of a saved decimal is its signed digits times 10^this.
pub spec fn tens_of(saved: [u8], format: Format) -> Int {
  grammar.tens(saved) + format.shift + format.places
}

// Whether the measure of the double with these bits rounds to this many last places.
pub spec fn is_count_of(count: Int, bits: u64, format: Format) -> Bool {
  opaque

  any saved: List<u8> {
    is_text_of(saved, bits) and is_count_for(count, saved, format)
  }
}

pub spec fn is_count_for(count: Int, saved: [u8], format: Format) -> Bool {
  is_rounded(count, signed_digits(saved), tens_of(saved, format), format.direction)
}

// Whether `count` is the whole number that digits * 10^tens rounds to. A power is 1 if its exponent
// is negative, so `above / unit` is how far the count is above that measure.
pub spec fn is_rounded(count: Int, digits: Int, tens: Int, direction: Direction) -> Bool {
  opaque

  unit = pow10(-tens)
  above = count * unit - digits * pow10(tens)
  match direction {
    :nearest => 2 * above.abs() < unit or (2 * above.abs() == unit and (above > 0) == (digits > 0))
    :up => is_next(above, unit)
    :down => is_next(-above, unit)
  }
}

// Whether a number that's `past / unit` beyond the measure is the one to take. It is if only noise
// parts them. Otherwise it has to be the first that isn't short of the measure, and the one before
// it has to be short by more than noise.
pub spec fn is_next(past: Int, unit: Int) -> Bool {
  is_noise(past, unit) or (0 <= past < unit and not is_noise(past - unit, unit))
}

pub spec fn is_noise(distance: Int, unit: Int) -> Bool { 1_000_000 * distance.abs() < unit }

// Whether a decimal is as near to a finite double's measure as the workshop needs, whatever the
// rule for rounding is.
pub spec fn is_close(written: [u8], bits: u64, format: Format) -> Bool {
  every saved: List<u8> {
    if is_text_of(saved, bits) { is_close_to(written, saved, format) }
  }
}

pub spec fn is_close_to(written: [u8], saved: [u8], format: Format) -> Bool {
  measure_tens = grammar.tens(saved) + format.shift
  lowest = min(min(measure_tens, grammar.tens(written)), -format.places)

  // These three are in units of 10^lowest.
  exact = signed_digits(saved) * pow10(measure_tens - lowest)
  shown = signed_digits(written) * pow10(grammar.tens(written) - lowest)
  last_place = pow10(-format.places - lowest)
  match format.direction {
    :nearest => 2 * (shown - exact).abs() <= last_place
    :up => shown - exact < last_place and 1_000_000 * (exact - shown) < last_place
    :down => exact - shown < last_place and 1_000_000 * (shown - exact) < last_place
  }
}

// Whether a finite double's measure is a whole number of last places.
pub spec fn holds_all_digits(bits: u64, format: Format) -> Bool {
  every saved: List<u8> {
    if is_text_of(saved, bits) { is_whole(saved, format) }
  }
}

pub spec fn is_whole(saved: [u8], format: Format) -> Bool {
  signed_digits(saved) % pow10(-tens_of(saved, format)) == 0
}

// A check of these definitions on known texts.
claim has_places("-0.13", 2), has_places("10", 0), not has_places("1.0", 2), not has_places("1.", 0)
claim not has_places("-0.00", 2), not has_places("01.0", 1), not has_places(".5", 1)
claim not has_places("+1", 0), not has_places("1e1", 0)
claim is_whole("0.7001", Format { places: 1, shift: 3 }), not is_whole("1.25", Format { places: 1 })
claim is_whole("1200", Format { places: 0, shift: -2 })
claim is_close_to("1531", "1.5305", Format { places: 0, shift: 3, direction: :up })
claim not is_close_to("1530", "1.5305", Format { places: 0, shift: 3, direction: :up })

// And on known values: two halves, and the edge of the noise on each side.
claim is_rounded(268, 2675, -1, :nearest), not is_rounded(267, 2675, -1, :nearest)
claim is_rounded(-13, -125, -1, :nearest), not is_rounded(-12, -125, -1, :nearest)
claim is_rounded(-1, -15, -1, :up), is_rounded(-2, -15, -1, :down), is_rounded(1200, 12, 2, :up)
claim is_rounded(300, 3_000_000_009, -7, :up), not is_rounded(301, 3_000_000_009, -7, :up)
claim is_rounded(301, 300_000_001, -6, :up), not is_rounded(300, 300_000_001, -6, :up)
claim is_rounded(800, 7_999_999_991, -7, :down), is_rounded(799, 799_999_999, -6, :down)
