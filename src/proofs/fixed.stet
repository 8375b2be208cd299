// Lemmas for rounding to set places, and for the text that it gives.

part of fixed

// The prover checks each entry of the table that was built.
proof fn power_is_right(n: Int) {
  require 0 <= n <= max_dropped
  claim powers_of_ten[n] == pow10(n)
}

// The saved text has the same number as the shortest digits, without the zeros that pad those.
proof fn rounds_as_saved(count: Int, number: Digits, bits: u64, format: Format) {
  spec sign = bits / sign_bit
  spec tens = number.exponent - 1
  spec saved = spelling.text(number.value(), tens, sign)

  require number.is_shortest_for(bits % sign_bit), 0 < bits % sign_bit < infinity_bits
  require measure.is_rounded(
    count,
    signed(sign, number.value()),
    tens + format.shift + format.places,
    format.direction,
  )

  claim measure.is_count_of(count, bits, format)

  layout.spells(number, bits)
  spelling.reads_back(number.value(), tens, sign)
  measure.ignores_zeros(
    count,
    measure.signed_digits(saved),
    measure.tens_of(saved, format),
    format.direction,
    grammar.tens(saved) - tens,
  )

  // This is the saved text that the claim says there is.
  prove is_text_of(saved, bits) and measure.is_count_for(count, saved, format)
}

proof fn zero_is_saved_as_zero(bits: u64, format: Format) {
  require bits % sign_bit == 0
  claim measure.is_count_of(0, bits, format)

  prove grammar.digits("0") == 0, grammar.digits("-0") == 0
}

proof fn zeros_add_length(leading: Int, zeros: Int) {
  require leading > 0, zeros >= 0
  decreases zeros
  claim length(leading * pow10(zeros)) == length(leading) + zeros

  if zeros > 0 { zeros_add_length(leading, zeros - 1) }
}

proof fn has_few_digits(n: Int) {
  require 0 <= n <= digits_limit
  claim length(n) <= if n < digits_limit { 17 } else { 18 }
}

// The grammar reads the bytes that were written as the number that they were written from.
proof fn reads_back(text: [u8], digits: Int, places: Int, sign: Sign) {
  require digits >= sign, places >= 0, text.size == measure.size_for(signed(sign, digits), places)
  require every at in 0..text.size { text[at] == spelling.plain_byte(digits, -places, sign, at) }
  claim measure.has_places(text, places), measure.signed_digits(text) == signed(sign, digits)

  middle = spelling.point(spelling.first_place(digits, -places), sign)
  grammar.reads_form(text, middle, text.size)
  spelling.spells_a_prefix(text, digits, -places, sign, text.size)
  spelling.drops_all(digits, middle - sign - 1 + places)
}
