// Slow, exact versions of the package's jobs, written from SPEC.md, NOTES.md and IEEE 754. Nothing
// here calls the package's own code.

import big { Nat }
import ./exact { Fraction, fraction, nat }

// The number digits * 10^exponent.
pub data Found { digits: u64, exponent: Int }

pub fn without_zeros(digits: u64, exponent: Int) -> Found {
  var found = Found { digits, exponent }
  while found.digits != 0 and found.digits % 10 == 0 {
    found = Found { digits: found.digits / 10, exponent: found.exponent + 1 }
  }

  found
}

// The value of a positive double. The bits of infinity give 2^1024, as rounding treats them.
pub fn value_of(bits: u64) -> Fraction {
  field = Int(bits / (1 << 52))
  stored = bits % (1 << 52)
  if field == 0 {
    fraction(nat(stored), -1074, 0)
  } else {
    fraction(nat(stored + (1 << 52)), field - 1075, 0)
  }
}

// Tries one digit, then two, and so on, until a decimal rounds to this positive double. At each
// length, only the decimals on either side of the value can be the closest.
pub fn search(bits: u64) -> Found {
  value = value_of(bits)
  low = value.halfway_to(value_of(bits - 1))
  high = value.halfway_to(value_of(bits + 1))

  // This estimate is never below the first digit's place. A place that's too high finds nothing.
  var exponent = (value.top.bit_length() - value.bottom.bit_length()) * 30_103 / 100_000 + 2
  loop {
    digits = value.times_pow10(-exponent).floor().to_u64() else panic("there are too many digits")
    below = fraction(nat(digits), 0, exponent)
    above = fraction(nat(digits + 1), 0, exponent)
    below_fits = is_between(low, below, high, with_ends: bits % 2 == 0)
    above_fits = is_between(low, above, high, with_ends: bits % 2 == 0)

    // If the first digit hasn't been reached, one place down is just as short, and may be closer.
    if digits > 0 and (below_fits or above_fits) {
      side = value.compare(below.halfway_to(above))
      prefers_below = side < 0 or (side == 0 and digits % 2 == 0)
      takes_below = below_fits and (prefers_below or not above_fits)
      return without_zeros(if takes_below { digits } else { digits + 1 }, exponent)
    }

    exponent -= 1
  }
}

fn is_between(low: Fraction, x: Fraction, high: Fraction, with_ends: Bool) -> Bool {
  margin = min(x.compare(low), high.compare(x))
  margin > 0 or (margin == 0 and with_ends)
}

// The text of a finite double, laid out as README.md says.
pub fn text_of(bits: u64) -> Text {
  if bits >= 1 << 63 { return "-" + text_of(bits - (1 << 63)) }
  if bits == 0 { return "0" }

  found = search(bits)
  digits = "{found.digits}"
  point = digits.size + found.exponent
  if point < -3 or point > 16 {
    rest = if digits.size > 1 { ".{digits[1..]}" } else { "" }
    return "{digits[..1]}{rest}e{point - 1}"
  }

  if point <= 0 { return "0.{"0".repeat(-point)}{digits}" }
  if point >= digits.size { return digits.pad_end(point, '0') }
  "{digits[..point]}.{digits[point..]}"
}

// Whether these are the bits of the double that a number rounds to, which may be 0 or infinity.
pub fn rounds_to(number: Fraction, bits: u64) -> Bool {
  value = value_of(bits)
  margin_below = if bits == 0 { 1 } else { number.compare(value.halfway_to(value_of(bits - 1))) }
  is_infinite = bits == 0x7ff << 52
  margin_above = if is_infinite { 1 } else { value.halfway_to(value_of(bits + 1)).compare(number) }
  margin = min(margin_below, margin_above)
  margin > 0 or (margin == 0 and bits % 2 == 0)
}

// The size of a finite double's measure, counted in last places.
pub fn measure_of(bits: u64, places: Int, shift: Int) -> Fraction {
  magnitude = bits % (1 << 63)
  if magnitude == 0 { return fraction(nat(0), 0, 0) }

  found = search(magnitude)
  fraction(nat(found.digits), 0, found.exponent + shift + places)
}

// The text of a finite double with set places. The direction is "nearest", "up" or "down".
pub fn rounded_text_of(bits: u64, places: Int, shift: Int, direction: Str) -> Text {
  is_negative = bits >= 1 << 63
  count = round_size(measure_of(bits, places, shift), is_negative, direction)
  digits = "{count}".pad_start(places + 1, '0')
  point = digits.size - places
  sign = if is_negative and count != nat(0) { "-" } else { "" }
  if places == 0 { "{sign}{digits}" } else { "{sign}{digits[..point]}.{digits[point..]}" }
}

// Chooses between the whole numbers on either side of a measure's size.
fn round_size(size: Fraction, is_negative: Bool, direction: Str) -> Nat {
  inner = size.floor()
  outer = inner.add(nat(1))
  if direction == "nearest" {
    halfway = fraction(inner, 0, 0).halfway_to(fraction(outer, 0, 0))
    return if size.compare(halfway) < 0 { inner } else { outer }
  }

  millionths = inner.mul(nat(1_000_000))
  if size.compare(fraction(millionths.add(nat(1)), 0, -6)) < 0 { return inner }
  if size.compare(fraction(millionths.add(nat(999_999)), 0, -6)) > 0 { return outer }
  (below, above) = if is_negative { (outer, inner) } else { (inner, outer) }
  if direction == "up" { above } else { below }
}
