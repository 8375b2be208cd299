// Lemmas about rounding to set places.

part of measure

// Trailing zeros don't change what a measure rounds to.
pub proof fn ignores_zeros(count: Int, digits: Int, tens: Int, direction: Direction, zeros: Int) {
  require zeros >= 0
  decreases zeros
  claim is_rounded(count, digits * pow10(zeros), tens - zeros, direction)
    == is_rounded(count, digits, tens, direction)

  if zeros > 0 {
    ignores_zeros(count, digits, tens, direction, zeros - 1)
    ignores_a_zero(count, digits * pow10(zeros - 1), tens - zeros + 1, direction)
  }
}

proof fn ignores_a_zero(count: Int, digits: Int, tens: Int, direction: Direction) {
  claim is_rounded(count, 10 * digits, tens - 1, direction)
    == is_rounded(count, digits, tens, direction)

  cases tens > 0
}
