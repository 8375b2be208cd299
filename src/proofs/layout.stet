// Lemmas for the vector layout. The tables aren't proved from the code that makes them. The prover
// checks each entry that was built.

part of layout

proof fn has_its_length(number: Digits) {
  require number.is_valid()
  claim brevity.length(number.value()) == 17 - Int(number.is_short())
}

// What's written for a double's shortest digits is its text.
pub proof fn spells(number: Digits, bits: u64) {
  spec magnitude = bits % binary.sign_bit

  require number.is_shortest_for(magnitude), 0 < magnitude < binary.infinity_bits

  claim min_place <= number.place() <= max_place
  claim spelling.first_place(number.value(), number.exponent - 1) == number.place()
  claim spelling.is_text_of(
    spelling.text(number.value(), number.exponent - 1, bits / binary.sign_bit),
    bits,
  )

  has_its_length(number)
  is_in_range(number, magnitude)
  spelling.spells_the_shortest(number.value(), number.exponent - 1, bits)
}

// A decimal that rounds to a finite double other than zero has a suffix in the table.
proof fn is_in_range(number: Digits, magnitude: Int) {
  require number.is_shortest_for(magnitude), 0 < magnitude < binary.infinity_bits
  claim min_place <= number.place() <= max_place

  digits = number.value()
  tens = number.exponent - 1
  has_its_length(number)
  brevity.length_is_right(digits)
  brevity.shortest_rounds(digits, tens, magnitude)
  if number.place() < min_place {
    rounding.underflows(digits, tens, brevity.length(digits))
    rounding.rounding_is_unique(digits, tens, magnitude, 0)
  } else if number.place() > max_place {
    rounding.overflows(digits, tens, brevity.length(digits))
    rounding.rounding_is_unique(digits, tens, magnitude, binary.infinity_bits)
  }
}

spec fn is_suffix_right(place: Int) -> Bool {
  require min_place <= place <= max_place

  ending = suffixes[place - min_place]
  expected = spelling.suffix(place)
  min_plain_place <= place <= max_plain_place
    or (ending.size == expected.size
      and every at in 0..expected.size { ending.text[at] == expected[at] })
}

proof fn suffix_is_right(place: Int) {
  require min_place <= place <= max_place
  claim is_suffix_right(place)

  prove every each in min_place..max_place + 1 { is_suffix_right(each) }
}

spec fn is_spread(row: [u8; 16], n: Int) -> Bool {
  every k in 0..16 { row[k] == 48 + spelling.digit(n, k) }
}

spec fn is_quad_right(n: Int) -> Bool {
  require 0 <= n < 10_000

  quads[n]
    == 0x3030_3030 + n % 10 + n / 10 % 10 * 0x100 + n / 100 % 10 * 0x1_0000 + n / 1000 * 0x100_0000
}

proof fn drops_four(n: Int, from: Int) {
  spec rest = spelling.dropped(n, from)

  require n >= 0, from >= 0

  claim spelling.dropped(n, from + 1) == rest / 10, spelling.dropped(n, from + 2) == rest / 100
  claim spelling.dropped(n, from + 3) == rest / 1000, spelling.dropped(n, from + 4) == rest / 10_000
}

proof fn quad_is_right(n: Int, from: Int) {
  spec bytes = quads[spelling.dropped(n, from) % 10_000].le_bytes()

  require n >= 0, from >= 0

  claim bytes[0] == 48 + spelling.digit(n, from), bytes[1] == 48 + spelling.digit(n, from + 1)
  claim bytes[2] == 48 + spelling.digit(n, from + 2), bytes[3] == 48 + spelling.digit(n, from + 3)

  prove is_quad_right(spelling.dropped(n, from) % 10_000)
}

// The row has all of a number's digits but the last.
proof fn is_in_lane(number: Digits, index: Int) {
  require number.is_valid(), index > 0
  claim spelling.digit(number.value(), index) == spelling.digit(number.leading, index - 1)

  spelling.drops_last_first(number.value(), index)
}

proof fn finds_the_zeros(number: Digits, row: [u8; 16], nonzero: u32) {
  spec count = (2 * nonzero + u32(number.has_last)).trailing_zeros()

  require number.is_valid(), is_spread(row, number.leading), nonzero < 1 << 16
  require every k in 0..16 { ((nonzero >> k) & 1 == 1) == (row[k] > '0') }

  claim count == spelling.zeros(number.value()), count <= 16 - Int(number.is_short())

  n = number.value()
  top = 16 - Int(number.is_short())
  prove row[top - 1] > '0'
  prove count <= top, count == 0 or row[count - 1] > '0', (count == 0) == number.has_last
  prove every k in 0..16 { k + 1 >= count or row[k] <= '0' }
  prove every k in 0..count { spelling.digit(n, k) == 0 } by {
    if k > 0 { is_in_lane(number, k) }
  }

  spelling.counts_zeros(n, count)
}

// What a template has to hold at one offset. Past the last digit, anything will do.
spec fn is_marked(byte: u8, at: Int, place: Int, sign: Sign, is_short: Bool) -> Bool {
  opaque

  middle = spelling.point(place, sign)
  top = 16 - Int(is_short)
  index = spelling.place_at(at, middle) - place + top
  if at < sign { return byte == '-' }
  if at == middle { return byte == '.' }
  if index > top { return byte == '0' }
  if index == 0 { return byte == digit_mark + shared_lane and at >= 8 }
  index < 0 or (byte == digit_mark + index - 1 and (index - 1 != shared_lane or at < 8))
}

spec fn is_template_right(place: Int, sign: Sign, is_short: Bool) -> Bool {
  require min_plain_place <= place <= max_plain_place

  top = 16 - Int(is_short)
  form = templates[template_index(place - top + 1, sign, is_short)]
  (every at in 0..max_size { is_marked(form.text[at], at, place, sign, is_short) })
    and every count in 0..top + 1 {
      form.sizes[count] == spelling.plain_size(spelling.point(place, sign), place - top + count)
    }
}

proof fn template_is_right(place: Int, sign: Sign, is_short: Bool) {
  require min_plain_place <= place <= max_plain_place
  claim is_template_right(place, sign, is_short)

  prove every each in min_plain_place..max_plain_place + 1 {
    every minus in 0..2 {
      is_template_right(each, minus, false) and is_template_right(each, minus, true)
    }
  }
}

proof fn fills_the_byte(
  number: Digits,
  sign: Sign,
  at: Int,
  byte: u8,
  digits: [u8; 16],
  row: [u8; 16],
) {
  spec tens = number.exponent - 1

  require number.is_valid(), min_plain_place <= number.place() <= max_plain_place
  require 0 <= at < spelling.plain(number.value(), tens, sign).size
  require is_marked(byte, at, number.place(), sign, number.is_short()),
    is_spread(digits, number.leading)
  require every k in 0..16 {
    row[k] == if k == shared_lane and at >= 8 { number.last | '0' } else { digits[k] }
  }

  claim fill(byte, row) == spelling.plain_byte(number.value(), tens, sign, at)

  has_its_length(number)
  middle = spelling.point(number.place(), sign)
  index = spelling.place_at(at, middle) - tens
  if index > 16 - Int(number.is_short()) { spelling.drops_all(number.value(), index) }
}
