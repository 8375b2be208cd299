// Lemmas about rounding to set places.

part of measure

// Trailing zeros don't change what a measure rounds to.
pub proof fn ignores_zeros(count: Int, digits: Int, tens: Int, direction: Direction, zeros: Int) {
  require zeros >= 0
  decreases zeros
  claim is_rounded(count, digits * pow10(zeros), tens - zeros, direction)
    == is_rounded(count, digits, tens, direction)

  if zeros > 0 {
    ignores_zeros(count, digits, tens, direction, zeros - 1)
    ignores_a_zero(count, digits * pow10(zeros - 1), tens - zeros + 1, direction)
  }
}

proof fn ignores_a_zero(count: Int, digits: Int, tens: Int, direction: Direction) {
  claim is_rounded(count, 10 * digits, tens - 1, direction)
    == is_rounded(count, digits, tens, direction)
}

pub proof fn is_ascii(written: [u8], bits: u64, format: Format) {
  require is_rounded_text_of(written, bits, format)
  claim every byte in written { byte < 128 }

  if bits % (1 << 63) >= 0x7ff << 52 {
    spelling.is_ascii(written, bits)
  } else {
    grammar.has_no_other_bytes(written)
  }
}

// The size of the text of this many last places.
pub spec fn size_for(count: Int, places: Int) -> Int {
  Int(count < 0) + max(length(count.abs()), places + 1) + Int(places > 0)
}

// Every text that's right for a finite double has the same size.
pub proof fn has_one_size(written: [u8], count: Int, bits: u64, format: Format) {
  require bits % (1 << 63) < 0x7ff << 52
  require is_rounded_text_of(written, bits, format), is_count_of(count, bits, format)
  claim written.size == size_for(count, format.places)

  prove every saved: List<u8> {
    if is_text_of(saved, bits) and is_count_for(count, saved, format) {
      count == signed_digits(written)
    }
  } by {
    counts_for(signed_digits(written), saved, bits, format)
    has_one_count(
      count,
      signed_digits(written),
      signed_digits(saved),
      tens_of(saved, format),
      format.direction,
    )
  }

  has_its_size(written, format.places)
}

// A double has only one saved text, so that's the one that its count is for.
proof fn counts_for(count: Int, saved: [u8], bits: u64, format: Format) {
  require is_count_of(count, bits, format), is_text_of(saved, bits)
  claim is_count_for(count, saved, format)

  prove every other: List<u8> {
    if is_text_of(other, bits) { other == saved }
  } by {
    spelling.is_unique(other, saved, bits)
  }
}

proof fn has_one_count(one: Int, other: Int, digits: Int, tens: Int, direction: Direction) {
  require is_rounded(one, digits, tens, direction), is_rounded(other, digits, tens, direction)
  claim one == other
}

proof fn has_its_size(text: [u8], places: Int) {
  require places >= 0, has_places(text, places)
  claim text.size == size_for(signed_digits(text), places)

  whole = text[grammar.sign(text)..grammar.point(text)]
  fraction = text[text.size - places..]
  digits = grammar.digits(text)
  grammar.joins_the_digits(text, whole, fraction)
  grammar.size_of_number(whole + fraction, 0)
  if digits > 0 {
    brevity.length_is_right(digits)
    if length(digits) > whole.size + places { pow10_grows(whole.size + places, length(digits) - 1) }
    if length(digits) < whole.size + places { pow10_grows(length(digits), whole.size + places - 1) }
  }
}

pub proof fn stays_close(written: [u8], bits: u64, format: Format) {
  require is_rounded_text_of(written, bits, format), bits % (1 << 63) < 0x7ff << 52
  claim is_close(written, bits, format)

  prove every saved: List<u8> {
    if is_text_of(saved, bits) { is_close_to(written, saved, format) }
  } by {
    counts_for(signed_digits(written), saved, bits, format)
    prove grammar.tens(written) == -format.places
  }
}

// A text that has all of the measure's digits stands for the same number as the saved one, once the
// shift is undone.
pub proof fn reads_back(written: [u8], bits: u64, format: Format) {
  spec expected = if bits == 1 << 63 { u64(0) } else { bits }

  require is_rounded_text_of(written, bits, format), bits % (1 << 63) < 0x7ff << 52
  require holds_all_digits(bits, format)

  claim grammar.rounds_to(written, expected, format.shift)

  prove every saved: List<u8> {
    if is_text_of(saved, bits) { grammar.rounds_to(written, expected, format.shift) }
  } by {
    counts_for(signed_digits(written), saved, bits, format)
    loses_nothing(
      signed_digits(written),
      signed_digits(saved),
      tens_of(saved, format),
      format.direction,
    )
    if bits % (1 << 63) != 0 { rounds_alike(written, saved, bits, format) }
  }
}

proof fn loses_nothing(count: Int, digits: Int, tens: Int, direction: Direction) {
  require is_rounded(count, digits, tens, direction), digits % pow10(-tens) == 0
  claim count * pow10(-tens) == digits * pow10(tens)
}

proof fn rounds_alike(written: [u8], saved: [u8], bits: u64, format: Format) {
  spec tens = tens_of(saved, format)
  spec magnitude = bits % (1 << 63)

  require has_places(written, format.places), is_text_of(saved, bits), 0 < magnitude < 0x7ff << 52
  require signed_digits(written) * pow10(-tens) == signed_digits(saved) * pow10(tens)

  claim grammar.rounds_to(written, bits, format.shift)

  brevity.shortest_rounds(grammar.digits(saved), grammar.tens(saved), magnitude)
  prove grammar.tens(written) == -format.places
  prove grammar.sign(written) == grammar.sign(saved)
  if tens >= 0 {
    rounding.rounds_with_zeros(grammar.digits(saved), grammar.tens(saved), magnitude, tens)
  } else {
    rounding.rounds_with_zeros(
      grammar.digits(written),
      -format.places - format.shift,
      magnitude,
      -tens,
    )
  }
}
