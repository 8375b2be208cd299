// The steps of `parse` and `parse_shifted`. Each gets only the texts that the one before it can't
// decide:
//
// 1. Vectors read the usual decimals with no exponent (glance.stet).
// 2. Vectors read those with an exponent like the printer's.
// 3. Loops read or refuse any text (syntax.stet), and 128-bit powers round it (nearest.stet).
//    `parse_shifted` starts here.
// 4. Big numbers round a hard decimal. Only this step allocates.
//
// The `try_` functions take the first three steps, and return none for a hard decimal.

import ./fixed { Shift }
import ./glance
import ./grammar
import ./nearest
import ./rounding
import ./syntax { NotANumber, Numeral }

pub inline fn try_vectors_then_loops(text: [u8]) -> F64? fails NotANumber {
  claim never allocates

  if glance.read_plain(text) is some(value) { value } else { try_scientific_then_loops(text) }
}

// This is `simd` so that it isn't inlined into the caller's loop.
simd fn try_scientific_then_loops(text: [u8]) -> F64? fails NotANumber {
  if glance.read_scientific(text) is some(value) { value } else { try_loops(text, 0) }
}

pub inline fn try_loops(text: [u8], shift: Shift) -> F64? fails NotANumber {
  claim never allocates
  claim never panics
  claim succeeds == grammar.is_number(text)
  claim if fails problem { grammar.fault(text) == problem.offset }
  claim if succeeds and result is none { grammar.is_hard(text, shift) }
  claim if succeeds and result is some(value) and rounding.division_is_correct() {
    grammar.reads_as(text, value, shift)
  }

  scan_and_round(text, shift, numeral => {
    proof nearest.limit_keeps_it_hard(text, shift)
    nearest.try_round(numeral)
  })
}

// This scans the text again, so that all the rest of the reader can claim never to allocate.
pub fn finish_with_big_numbers(text: [u8], shift: Shift) -> F64 {
  proved require grammar.is_decimal(text)
  claim never panics except ["deep recursion"]
  claim grammar.rounds_to(text, result.bits(), shift)

  value = scan_and_round(text, shift, numeral => nearest.round_exactly(numeral)) catch _ { never }
  value else never
}

// `round` gives the bits of a decimal without its sign, or none if it can't be sure of them.
inline fn scan_and_round(text: [u8], shift: Shift, round: fn(Numeral) -> u64?) -> F64?
    fails NotANumber {
  (is_negative, start) = syntax.scan_sign(text, 0)
  sign = u64(is_negative) << 63
  scanned = syntax.scan_numeral(text, start) catch problem {
    return F64.from_bits(sign | (syntax.word_bits(text[start..]) else fail problem))
  }

  numeral = scanned.shifted(shift)
  magnitude = try round(numeral)
  bits = sign | magnitude
  proof nearest.completes(text, shift, numeral.value(), numeral.exponent, magnitude, bits)
  F64.from_bits(bits)
}
