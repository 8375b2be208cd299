// Why one exact product is enough for everyday sizes.

part of everyday

spec fn twos_of(binade: Binade) -> Int { first_field + binade - 1075 }

// Lists all that the proof needs of a binade's scale.
spec fn is_scale_right(binade: Binade) -> Bool {
  scale = scales[binade]
  half = Int(scale.width) / 2
  rounding.compare(10 * scale.width, scale.exponent - 1, 1 << 64, twos_of(binade)) == 0
    and scale.width == scale.factor * 2048
    and scale.width * 10 > 1 << 64
    and scale.rounding == (tilted_twentieth + (1 << 64) - half) % (1 << 64)
    and scale.factor % 2 == 0
    and (scale.exponent > -19 or scale.width * (1 << 52) >= 1_000_000_000_000_000 * (1 << 64))
}

proof fn scale_is_right(binade: Binade) { claim is_scale_right(binade) }

// An odd multiple of a width has no more factors of two than the width, so no end of an interval is
// a whole number.
proof fn ends_are_not_whole(significand: Int, width: Int, whole: Int, bits: Int) {
  require 0 < width < pow2(bits)
  decreases max(bits, 0)
  claim (2 * significand + 1) * width != whole * pow2(bits)

  if width % 2 == 0 { ends_are_not_whole(significand, width / 2, whole, bits - 1) }
}

proof fn product_decides(
  binade: Binade,
  significand: Significand,
  whole: Int,
  past_whole: u64,
  tenths: u64,
) {
  spec scale = scales[binade]
  spec has_last = past_whole >= scale.width

  require significand >= 1 << 52
  require whole * (1 << 64) + past_whole == (significand * 2048 + 1024) * scale.factor
  require tenths == (past_whole +% scale.rounding).mul_high(tilted_ten) >> 56

  claim 100_000_000_000_000 <= whole < 10_000_000_000_000_000
  claim scale.exponent > -19 or whole >= 1_000_000_000_000_000
  claim not has_last or 1 <= tenths <= 9
  claim brevity.is_shortest(
    whole * 10 + if has_last { tenths } else { 0 },
    scale.exponent - 1,
    rounding.packed(significand, twos_of(binade)),
  )

  scale_is_right(binade)
  value = binary.Binary { significand, exponent: twos_of(binade) }
  r = Ruler { value, tens: scale.exponent - 1, step: 1 << 64, gap: 10 * scale.width }
  rounding.keeps_order(1 << 52, significand, scale.width)
  ends_are_not_whole(significand, scale.width, whole, 65)
  ends_are_not_whole(significand - 1, scale.width, whole, 65)

  // This is how far the double is past the whole number.
  fraction = significand * scale.width - whole * (1 << 64)
  prove fraction == past_whole - scale.width / 2
  prove fraction == 2048 * (significand * scale.factor - whole * (1 << 53))

  // A power of two is a whole number here, so its shorter reach downward doesn't matter.
  prove significand != 1 << 52 or fraction == 0
  if has_last {
    tilt_breaks_ties(fraction / 2048, tenths)

    // The nearest tenth is in the interval, and the whole numbers on either side of it aren't.
    prove r.holds(whole * 10 + tenths), not r.holds(whole * 10), not r.holds(whole * 10 + 10)
    brevity.pick_is_shortest(r, whole * 10 + tenths)
  } else {
    brevity.pick_is_shortest(r, whole * 10)
  }
}

// For a fraction that counts 2^-53ths, the tilted line gives the nearest tenth, or the even one.
proof fn tilt_breaks_ties(fraction: Int, tenths: Int) {
  require 0 <= fraction < 1 << 53,
    tenths == (fraction * 2048 + tilted_twentieth) * tilted_ten / (1 << 120)
  claim 2 * (10 * fraction - tenths * (1 << 53)).abs() <= (1 << 53) - tenths % 2
}
