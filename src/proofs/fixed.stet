// Lemmas for rounding to set places, and for the text that it gives.

part of fixed

// The prover checks each entry of the table that was built.
proof fn power_is_right(n: Int) {
  require 0 <= n <= max_dropped
  claim powers_of_ten[n] == pow10(n)

  prove every each in 0..max_dropped + 1 { powers_of_ten[each] == pow10(each) }
}

proof fn is_all_noise(digits: Int, tens: Int, direction: Direction) {
  require digits.abs() < digits_limit, tens < -max_dropped
  claim measure.is_rounded(0, digits, tens, direction)

  prove pow10(23) == 100_000_000_000_000_000_000_000

  pow10_grows(23, -tens)
}

// The saved text has the same number as the shortest digits, without the zeros that pad those.
proof fn rounds_as_saved(count: Int, number: Digits, bits: u64, saved: [u8], format: Format) {
  spec sign = bits / sign_bit
  spec tens = number.exponent - 1

  require number.is_shortest_for(bits % sign_bit), 0 < bits % sign_bit < infinity_bits
  require is_text_of(saved, bits)
  require measure.is_rounded(
    count,
    signed(sign, number.value()),
    tens + format.shift + format.places,
    format.direction,
  )

  claim measure.is_count_of(count, saved, format)

  layout.spells(number, bits)
  layout.has_its_length(number)
  spelling.is_unique(saved, spelling.text(number.value(), tens, sign), bits)
  spelling.reads_back(number.value(), tens, sign)
  measure.ignores_zeros(
    count,
    measure.signed_digits(saved),
    measure.tens_of(saved, format),
    format.direction,
    grammar.tens(saved) - tens,
  )
}

proof fn zero_is_saved_as_zero(bits: u64, format: Format) {
  require bits % sign_bit == 0
  claim every saved: List<u8> {
    if is_text_of(saved, bits) { measure.is_count_of(0, saved, format) }
  }

  prove grammar.digits("0") == 0, grammar.digits("-0") == 0
  prove grammar.is_decimal("0"), grammar.is_decimal("-0")
}
