// Rounds a double's shortest decimal to a set number of places, and writes that with no exponent.

part proofs/fixed

import ./binary { Sign, infinity_bits, sign_bit }
import ./brevity { length }
import ./digits { Digits }
import ./grammar
import ./layout
import ./measure
import ./spelling { is_text_of }

pub type Places = Int where 0 <= it <= 400
pub type Shift = Int where -30 <= it <= 30
pub type Direction = nearest | up | down

// The number to round, or measure, is the value's shortest decimal times 10^shift.
pub data Format { places: Places, shift: Shift = 0, direction: Direction = :nearest }

// A whole number of last places, which is (-1)^sign * leading * 10^zeros. Zero has no sign and no
// zeros.
pub data Rounded { sign: Sign, leading: u64, zeros: Size }

pub spec fn Rounded.is_valid(self) -> Bool {
  @zeros <= 1000 and (@leading > 0 or (@sign == 0 and @zeros == 0))
}

pub spec fn Rounded.digits(self) -> Int { @leading * pow10(@zeros) }

pub spec fn Rounded.count(self) -> Int { signed(@sign, @digits()) }

spec fn signed(sign: Int, size: Int) -> Int {
  if sign == 1 { -size } else { size }
}

const zero = Rounded { sign: 0, leading: 0, zeros: 0 }

// A measure is noise if this many times its distance from a number is less than one last place.
const noise_divisor = 1_000_000

// A shortest decimal has at most 17 digits. So if more than this many digits are to be dropped, the
// whole measure is less than a millionth of the last place.
const max_dropped = 17 + 5
const digits_limit: u64 = 100_000_000_000_000_000

const powers_of_ten: List<i128> =
  List.filled_by(max_dropped + 1, n => i128(5.pow(n)) * i128(1 << n))

// Takes the bits of a finite double.
pub fn round(bits: u64, format: Format) -> Rounded {
  proved require bits % sign_bit < infinity_bits
  claim never panics
  claim result.is_valid(), length(result.leading) + result.zeros <= 309 + 30 + format.places
  claim measure.is_count_of(result.count(), bits, format)

  magnitude = bits & ~sign_bit
  proof if magnitude == 0 { zero_is_saved_as_zero(bits, format) }
  if magnitude == 0 { return zero }

  number = digits.shortest(binary.unpack(magnitude))
  proof layout.spells(number, bits)
  all_digits = number.leading * 10 + if number.has_last { u64(number.last) } else { 0 }
  tens = number.exponent - 1 + format.shift + format.places
  rounded = round_decimal(Int(bits >> 63), all_digits, tens, format.direction)
  proof has_few_digits(rounded.leading)
  proof rounds_as_saved(rounded.count(), number, bits, format)
  rounded
}

// Rounds (-1)^sign * number * 10^tens to a whole number.
fn round_decimal(sign: Sign, number: u64, tens: Int, direction: Direction) -> Rounded {
  proved require 0 < number < digits_limit, tens.abs() <= 1000
  claim never panics
  claim measure.is_rounded(result.count(), signed(sign, number), tens, direction)
  claim result.is_valid(), result.leading <= number, result.zeros == max(tens, 0)
  claim tens < 0 or result.leading == number

  if tens >= 0 { return Rounded { sign, leading: number, zeros: tens } }
  if tens < -max_dropped { return zero }

  proof power_is_right(-tens)
  unit = powers_of_ten[-tens]
  kept = number / unit
  leading = u64(kept) + u64(goes_outward(number - kept * unit, unit, sign, direction))
  if leading == 0 { zero } else { Rounded { sign, leading, zeros: 0 } }
}

// Whether a measure that's dropped / unit past a whole number rounds away from zero.
fn goes_outward(dropped: i128, unit: i128, sign: Sign, direction: Direction) -> Bool {
  if direction is :nearest { return 2 * dropped >= unit }
  if dropped * noise_divisor < unit { return false }
  if (unit - dropped) * noise_divisor < unit { return true }
  (direction is :up) == (sign == 0)
}

// The size of the number's text.
pub fn Rounded.size(self, places: Places) -> Size {
  proved require @is_valid()
  claim never panics
  claim result == measure.size_for(@count(), places)
  claim result <= 2 + max(length(@leading) + @zeros, places + 1)

  proof if @leading > 0 { zeros_add_length(@leading, @zeros) }
  var width = 1, rest = @leading
  while rest >= 10 {
    invariant width - 1 + length(rest) == length(@leading), width >= 1
    decreases rest

    rest /= 10
    width += 1
  }

  @sign + max(width + @zeros, places + 1) + Int(places > 0)
}

// Fills a buffer that's just the size of the number's text.
pub fn Rounded.write(self, places: Places, edit out: [u8]) {
  proved require @is_valid(), out.size == measure.size_for(@count(), places)
  claim never panics
  claim measure.has_places(out, places), measure.signed_digits(out) == @count()

  // With no places, this is past the end.
  point = out.size - places - Int(places > 0)

  var rest = @leading, zeros = @zeros
  for at in reverse 0..out.size {
    invariant every done in at..out.size {
      out[done] == spelling.plain_byte(@digits(), -places, @sign, done)
    }

    invariant at <= @sign
      or rest * pow10(zeros)
        == spelling.dropped(@digits(), spelling.place_at(at - 1, point) + places)

    if at < @sign {
      out[at] = '-'
    } else if at == point {
      out[at] = '.'
    } else if zeros > 0 {
      out[at] = '0'
      zeros -= 1
    } else {
      out[at] = '0' + u8(rest % 10)
      rest /= 10
    }
  }

  proof reads_back(out, @digits(), places, @sign)
}
