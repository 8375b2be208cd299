// Why the grammar reads a spelled text as the number that it was spelled from.

part of spelling

// The printer's digits are always padded to 16 or 17.
pub proof fn spells_the_shortest(digits: Int, tens: Int, bits: u64) {
  spec magnitude = bits % (1 << 63)
  spec spelled = text(digits, tens, bits / (1 << 63))

  require 16 <= length(digits) <= 17, -324 <= first_place(digits, tens) <= 308
  require 0 < magnitude < 0x7ff << 52, brevity.is_shortest(digits, tens, magnitude)

  claim is_text_of(spelled, bits)

  reads_back(digits, tens, bits / (1 << 63))
  brevity.stays_shortest(
    grammar.digits(spelled),
    grammar.tens(spelled),
    magnitude,
    grammar.tens(spelled) - tens,
  )
  brevity.shortest_rounds(grammar.digits(spelled), grammar.tens(spelled), magnitude)
  have_one_text(
    digits,
    tens,
    grammar.digits(spelled),
    grammar.tens(spelled),
    magnitude,
    bits / (1 << 63),
  )
}

pub proof fn is_ascii(written: [u8], bits: u64) {
  require is_text_of(written, bits)
  claim every byte in written { byte < 128 }
}

// A double has only one text.
pub proof fn is_unique(one: [u8], other: [u8], bits: u64) {
  require is_text_of(one, bits), is_text_of(other, bits)
  claim one == other

  magnitude = bits % (1 << 63)
  if 0 < magnitude < 0x7ff << 52 {
    have_one_text(
      grammar.digits(one),
      grammar.tens(one),
      grammar.digits(other),
      grammar.tens(other),
      magnitude,
      bits / (1 << 63),
    )
  }
}

proof fn have_one_text(digits: Int, tens: Int, other: Int, other_tens: Int, bits: Int, sign: Int) {
  require brevity.is_shortest(digits, tens, bits), brevity.is_shortest(other, other_tens, bits)
  decreases max(digits, 0) + max(other, 0)
  claim text(digits, tens, sign) == text(other, other_tens, sign)

  if digits % 10 == 0 {
    ignores_a_zero(digits, tens, sign)
    have_one_text(digits / 10, tens + 1, other, other_tens, bits, sign)
  } else if other % 10 == 0 {
    have_one_text(digits, tens, other / 10, other_tens + 1, bits, sign)
  } else if tens <= other_tens {
    brevity.is_unique(digits, tens, other, other_tens, bits)
  } else {
    brevity.is_unique(other, other_tens, digits, tens, bits)
  }
}

proof fn ignores_a_zero(digits: Int, tens: Int, sign: Int) {
  require digits > 0, digits % 10 == 0
  claim text(digits, tens, sign) == text(digits / 10, tens + 1, sign)

  plain_ignores_a_zero(digits, tens, sign)
}

proof fn plain_ignores_a_zero(digits: Int, tens: Int, sign: Int) {
  require digits > 0, digits % 10 == 0
  claim plain(digits, tens, sign) == plain(digits / 10, tens + 1, sign)

  prove every at in 0..plain(digits, tens, sign).size {
    plain_byte(digits, tens, sign, at) == plain_byte(digits / 10, tens + 1, sign, at)
  } by {
    index = place_at(at, point(first_place(digits, tens), sign)) - tens
    if index > 0 { drops_last_first(digits, index) }
  }
}

pub proof fn reads_back(digits: Int, tens: Int, sign: Int) {
  spec spelled = text(digits, tens, sign)
  spec dropped_zeros = grammar.tens(spelled) - tens

  require 16 <= length(digits) <= 17, -324 <= first_place(digits, tens) <= 308, 0 <= sign <= 1

  claim grammar.is_decimal(spelled), grammar.is_tidy(spelled), grammar.sign(spelled) == sign
  claim dropped_zeros >= 0, grammar.digits(spelled) * pow10(dropped_zeros) == digits

  place = first_place(digits, tens)
  if -4 <= place <= 15 {
    plain_reads_back(spelled, digits, tens, sign)
  } else {
    front = plain(digits, tens - place, sign)
    suffix_is_right(place)
    plain_reads_back(spelled, digits, tens - place, sign)
    suffix_reads_back(spelled, front.size, place)
  }
}

pub spec fn is_suffix(ending: [u8], place: Int) -> Bool {
  first = if place < 0 { 2 } else { 1 }
  first < ending.size <= 5
    and ending[0] == 'e'
    and (place >= 0 or ending[1] == '-')
    and grammar.are_digits(ending, first, ending.size)
    and number_in(ending) == place.abs()
}

pub proof fn suffix_is_right(place: Int) {
  require -324 <= place <= 308
  claim is_suffix(suffix(place), place)
}

proof fn suffix_reads_back(spelled: [u8], start: Int, place: Int) {
  require 0 <= start <= spelled.size, is_suffix(spelled[start..], place)
  claim grammar.exponent_fault(spelled, start) is none, grammar.exponent_at(spelled, start) == place
}

proof fn plain_reads_back(spelled: [u8], digits: Int, tens: Int, sign: Int) {
  spec end = plain(digits, tens, sign).size
  spec count = -grammar.places(spelled) - tens

  require digits > 0, tens <= 0, 0 <= sign <= 1, end <= spelled.size
  require spelled[..end] == plain(digits, tens, sign), end == spelled.size or spelled[end] == 'e'

  claim grammar.has_digits(spelled), grammar.digits_end(spelled) == end
  claim grammar.is_tidy(spelled), grammar.sign(spelled) == sign
  claim count >= 0, grammar.digits(spelled) * pow10(count) == digits

  middle = point(first_place(digits, tens), sign)
  grammar.reads_form(spelled, middle, end)
  spells_a_prefix(spelled, digits, tens, sign, end)
  drops_zeros(digits, count)
  drops_all(digits, middle - sign - 1 - tens)
}

// Each prefix of the text spells the number's digits down to some place.
pub proof fn spells_a_prefix(spelled: [u8], digits: Int, tens: Int, sign: Int, end: Int) {
  spec middle = point(first_place(digits, tens), sign)

  require digits >= 0,
    tens <= 0,
    0 <= sign <= end <= spelled.size,
    sign <= 1,
    end <= middle + 1 - tens
  require every at in 0..end { spelled[at] == plain_byte(digits, tens, sign, at) }
  decreases end

  claim number_in(spelled[..end]) == dropped(digits, place_at(end - 1, middle) - tens)

  if end == sign {
    drops_all(digits, middle - sign - tens)
  } else {
    spells_a_prefix(spelled, digits, tens, sign, end - 1)
  }
}

pub proof fn drops_last_first(n: Int, count: Int) {
  require count > 0
  decreases count
  claim dropped(n, count) == dropped(n / 10, count - 1)

  if count > 1 { drops_last_first(n, count - 1) }
}

pub proof fn drops_all(n: Int, count: Int) {
  require n >= 0, count >= 0
  decreases count
  claim if count >= length(n) { dropped(n, count) == 0 }
  claim if n > 0 and count == length(n) - 1 { 1 <= dropped(n, count) <= 9 }

  if count > 0 {
    drops_last_first(n, count)
    drops_all(n / 10, count - 1)
  }
}

proof fn drops_zeros(n: Int, count: Int) {
  require n > 0, 0 <= count <= zeros(n)
  decreases count
  claim dropped(n, count) * pow10(count) == n, count < zeros(n) or dropped(n, count) % 10 != 0

  if count > 0 { drops_zeros(n / 10, count - 1) }
}

// The zeros end at the first digit that isn't one.
pub proof fn counts_zeros(n: Int, count: Int) {
  require n >= 0, count >= 0, digit(n, count) != 0, every k in 0..count { digit(n, k) == 0 }
  decreases count
  claim zeros(n) == count

  if count > 0 {
    prove every k in 0..count - 1 { digit(n / 10, k) == 0 } by { drops_last_first(n, k + 1) }

    counts_zeros(n / 10, count - 1)
  }
}
