import random
import shortest { BufferTooSmall, Direction, Format, Places, Shift, to_rounded_text, write_rounded }
import ../bench/samples { Kind }
import ./model

fn nearest(value: F64, places: Places) -> Text { to_rounded_text(value, Format { places }) }

test nearest {
  2.675, 2               => "2.68"
  -0.125, 2              => "-0.13"
  9.995, 2               => "10.00"
  -0.004, 2              => "0.00"
  -0.0, 2                => "0.00"
  0.0, 0                 => "0"
  0.5, 0                 => "1"
  0.49999999999999994, 0 => "0"
  1.3, 20                => "1.30000000000000000000"
  1e23, 1                => "100000000000000000000000.0"
}

// To the nearest, up and down.
fn millimeters(meters: F64) -> Text {
  Direction.all
    .map(direction => to_rounded_text(meters, Format { places: 0, shift: 3, direction }))
    .join(" ")
}

test millimeters {
  1.005                 => "1005 1005 1005"
  1.5305227865013966    => "1531 1531 1530"
  -0.0015               => "-2 -1 -2"
  4.5e-5                => "0 1 0"
  -4.5e-5               => "0 0 -1"
  0.30000000000000004   => "300 300 300"
  0.3000000009          => "300 300 300"
  0.300000001           => "300 301 300"
  -0.300000001          => "-300 -300 -301"
  0.7999999999999999    => "800 800 800"
  0.799999999           => "800 800 799"
  -0.799999999          => "-800 -799 -800"
  5e-324                => "0 0 0"
  1e-9                  => "0 1 0"
  9.999999999999999e-10 => "0 0 0"
}

test "a half that a negative shift makes is rounded in each direction" {
  formats =
    [Direction.nearest, :up, :down].map(direction => Format { places: 0, shift: -2, direction })
  expect formats.map(format => to_rounded_text(1250.0, format)) == ["13", "13", "12"]
  expect formats.map(format => to_rounded_text(-1250.0, format)) == ["-13", "-12", "-13"]
}

test "the far ends have no exponent" (direction: Direction) {
  expect to_rounded_text(1200.0, Format { places: 4, shift: -6, direction }) == "0.0012"
  expect to_rounded_text(5e-324, Format { places: 354, shift: -30, direction })
    == "0.{"0".repeat(353)}5"

  longest = to_rounded_text(-F64.max_value(), Format { places: 400, shift: 30, direction })
  expect longest == "-17976931348623157{"0".repeat(322)}.{"0".repeat(400)}"
  expect longest.size == 741 and shortest.max_rounded_size == 741
}

test "infinities and non-numbers print as they're saved" (format: Format) {
  expect to_rounded_text(F64.infinity(), format) == "inf"
  expect to_rounded_text(-F64.infinity(), format) == "-inf"
  expect to_rounded_text(F64.nan(), format) == "nan"
  expect to_rounded_text(F64.from_bits(u64.max_value()), format) == "nan"
}

test "places and shifts outside their ranges can't be made" {
  expect [-1, 0, 400, 401].map(n => Places.of(n) is not none) == [false, true, true, false]
  expect [-31, -30, 30, 31].map(n => Shift.of(n) is not none) == [false, true, true, false]
}

test "a carry counts toward the size that's needed" {
  var small = copy "abcd".bytes, large = copy "abcdefgh".bytes
  expect write_rounded(9.995, Format { places: 2 }, edit small) fails BufferTooSmall { needed: 5 }
  expect small == "abcd".bytes
  expect write_rounded(9.995, Format { places: 2 }, edit large) == 5
  expect large == "10.00fgh".bytes
}

test "an infinity's sign counts toward the size that's needed" {
  var buffer = copy "abc".bytes
  expect write_rounded(-F64.infinity(), Format { places: 2 }, edit buffer) fails BufferTooSmall {
    needed: 4,
  }

  expect buffer == "abc".bytes
}

test "a negative value needs room for its sign only if it doesn't round to zero" {
  down = Format { places: 2, direction: :down }
  var small = copy "abcd".bytes, large = copy "abcde".bytes
  expect write_rounded(-0.004, down, edit small) fails BufferTooSmall { needed: 5 }
  expect small == "abcd".bytes
  expect write_rounded(-0.004, down, edit large) == 5
  expect large == "-0.01".bytes
  expect write_rounded(-0.004, Format { places: 2 }, edit small) == 4
  expect small == "0.00".bytes
}

test "a buffer gets the whole text and nothing else, or is left alone" (
  value: F64,
  format: Format,
) {
  text = to_rounded_text(value, format)
  for size in [0, text.size - 1, text.size, text.size + 1, shortest.max_rounded_size] {
    var buffer = List.filled(size, u8('#'))
    if size < text.size {
      expect write_rounded(value, format, edit buffer) fails BufferTooSmall { needed: text.size }
      expect buffer.all(byte => byte == '#')
    } else {
      expect write_rounded(value, format, edit buffer) == text.size
      expect buffer == text.pad_end(size, '#').bytes
    }
  }
}

fn check(value: F64, places: Places, shift: Shift) {
  for direction in Direction.all {
    expect (value, to_rounded_text(value, Format { places, shift, direction }))
      == (value, model.rounded_text_of(value.bits(), places, shift, direction.name))
  }
}

test "any value rounds as the model says" (value: F64, places: Places, shift: Shift) {
  if value.is_finite() { check(value, places, shift) }
}

test "each kind of value rounds as the model says" (seed: u64) {
  var rng = random.new(seed)
  for kind in Kind.all {
    check(samples.draw(kind, edit rng), rng.below(20), rng.below(13) - 6)
  }
}

// These digits are at or next to a half, a millionth or a carry, once they're in the right place.
test "digits on the edge of each rule round as the model says, wherever the last place is" {
  set_time_limit(120s)
  for digits in [1, 5, 999_999, 1_000_001, 499_999_999_999_999, 999_999_999_999_999] {
    for tens in -26..=1 {
      value = F64.from_decimal(digits, tens - 5)
      for bits in value.bits() - 1..=value.bits() + 1 {
        check(F64.from_bits(bits), 2, 3)
        check(-F64.from_bits(bits), 8, -3)
      }
    }
  }
}
