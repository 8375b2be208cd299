// Lemmas for rounding to set places, and for the text that it gives.

part of fixed

// The prover checks each entry of the table that was built.
proof fn power_is_right(n: Int) {
  require 0 <= n <= max_dropped
  claim powers_of_ten[n] == pow10(n)

  prove every each in 0..max_dropped + 1 { powers_of_ten[each] == pow10(each) }
}

proof fn is_all_noise(digits: Int, tens: Int, direction: Direction) {
  require digits.abs() < digits_limit, tens < -max_dropped
  claim measure.is_rounded(0, digits, tens, direction)

  prove pow10(23) == 100_000_000_000_000_000_000_000

  pow10_grows(23, -tens)
}

// The saved text has the same number as the shortest digits, without the zeros that pad those.
proof fn rounds_as_saved(count: Int, number: Digits, bits: u64, format: Format) {
  spec sign = bits / sign_bit
  spec tens = number.exponent - 1
  spec saved = spelling.text(number.value(), tens, sign)

  require number.is_shortest_for(bits % sign_bit), 0 < bits % sign_bit < infinity_bits
  require measure.is_rounded(
    count,
    signed(sign, number.value()),
    tens + format.shift + format.places,
    format.direction,
  )

  claim measure.is_count_of(count, bits, format)

  layout.spells(number, bits)
  layout.has_its_length(number)
  spelling.reads_back(number.value(), tens, sign)
  measure.ignores_zeros(
    count,
    measure.signed_digits(saved),
    measure.tens_of(saved, format),
    format.direction,
    grammar.tens(saved) - tens,
  )
  spelling.suffix_is_right(number.place())
  prove saved.size <= 1000
  prove is_text_of(saved, bits) and measure.is_count_for(count, saved, format)
}

proof fn zero_is_saved_as_zero(bits: u64, format: Format) {
  require bits % sign_bit == 0
  claim measure.is_count_of(0, bits, format)

  prove grammar.digits("0") == 0, grammar.digits("-0") == 0

  if bits == 0 {
    prove is_text_of("0", bits) and measure.is_count_for(0, "0", format)
  } else {
    prove is_text_of("-0", bits) and measure.is_count_for(0, "-0", format)
  }
}

proof fn zeros_add_length(leading: Int, zeros: Int) {
  require leading > 0, zeros >= 0
  decreases zeros
  claim length(leading * pow10(zeros)) == length(leading) + zeros

  if zeros > 0 { zeros_add_length(leading, zeros - 1) }
}

proof fn has_few_digits(n: Int) {
  require 0 <= n <= digits_limit
  claim length(n) <= if n < digits_limit { 17 } else { 18 }
}

// The grammar reads the bytes that were written as the number that they were written from.
proof fn reads_back(text: [u8], digits: Int, places: Int, sign: Sign) {
  require digits >= sign, places >= 0, text.size == measure.size_for(signed(sign, digits), places)
  require every at in 0..text.size { text[at] == spelling.plain_byte(digits, -places, sign, at) }
  claim measure.has_places(text, places), measure.signed_digits(text) == signed(sign, digits)

  middle = spelling.point(spelling.first_place(digits, -places), sign)
  prove grammar.sign(text) == sign
  grammar.reads_form(text, middle, text.size)
  spelling.spells_a_prefix(text, digits, -places, sign, text.size)
  spelling.drops_all(digits, middle - sign - 1 + places)
}
