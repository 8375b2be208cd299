import ../tests/exact { fraction, nat }

test "the binades reach from 2^-13 to 2^52, with either sign" {
  for value in [0.0001220703125, 1.3, -1.3, 4503599627370495.5] {
    expect find_binade(F64(value).bits()) is not none
  }

  for value in [0.0, 5e-324, 0.000122, 4503599627370496.0, F64.infinity(), F64.nan()] {
    expect find_binade(F64(value).bits()) is none
  }
}

test "each scale is exact, and no fraction is near enough to a tie for the tilt to matter" {
  for binade, scale in scales {
    twos = first_field + binade - 1075
    expect fraction(nat(1), twos + 64, -scale.exponent).compare(fraction(nat(scale.width), 0, 0))
      == 0
    expect scale.factor << lift == scale.width

    // So every fraction is a multiple of 2^-53 at the finest.
    expect scale.width.trailing_zeros() >= lift
  }
}
