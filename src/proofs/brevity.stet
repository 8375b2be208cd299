// Why it's enough to look at one scale, at which a double's interval is less than ten steps wide.

part of brevity

// A double, measured in units that make 10^tens and the double's own 2^exponent whole numbers.
// Those two are `step` and `gap`.
pub spec data Ruler { value: Binary, tens: Int, step: Int, gap: Int }

pub spec fn bits_of(value: Binary) -> Int { rounding.packed(value.significand, value.exponent) }

// A finite double that isn't zero.
pub spec fn is_ordinary(value: Binary) -> Bool {
  value.significand > 0 and rounding.is_normalized(value.significand, value.exponent)
}

pub spec fn ruler(value: Binary, tens: Int) -> Ruler {
  Ruler { value, tens, step: step(value.exponent, tens), gap: gap(value.exponent, tens) }
}

pub spec fn step(twos: Int, tens: Int) -> Int {
  opaque
  pow10(tens) * pow2(-twos)
}

pub spec fn gap(twos: Int, tens: Int) -> Int {
  opaque
  pow2(twos) * pow10(-tens)
}

pub spec fn Ruler.is_true(self) -> Bool {
  is_ordinary(@value)
    and @step > 0
    and @gap > 0
    and compare(@gap, @tens, @step, @value.exponent) == 0
}

// The interval reaches this many quarters of a gap down, and two up.
pub spec fn Ruler.reach_down(self) -> Int {
  if @value.significand == 1 << 52 and @value.exponent > -1074 { 1 } else { 2 }
}

// Whether this many steps are in the double's interval.
pub spec fn Ruler.holds(self, n: Int) -> Bool {
  past = 4 * (n * @step - @value.significand * @gap)
  margin = @value.significand % 2
  margin - @reach_down() * @gap <= past <= 2 * @gap - margin
}

// Positive if the number that's halfway from n steps to the next is above the double.
pub spec fn Ruler.midpoint(self, n: Int) -> Int {
  (2 * n + 1) * @step - 2 * @value.significand * @gap
}

// The interval is less than ten steps wide, and doesn't come near 0. Only the ten smallest doubles
// need a closer look for that.
pub spec fn Ruler.is_fit(self) -> Bool {
  @step <= @gap
    and (2 + @reach_down()) * @gap < 40 * @step
    and (@value.significand > 10 or 49 * @step < 10 * @gap < 50 * @step)
}

// Whether n is a multiple of ten in the interval, or else the closest number in one that has none.
pub spec fn Ruler.picks(self, n: Int) -> Bool {
  if n % 10 == 0 { return @holds(n) }
  @holds(n)
    and not @holds(n / 10 * 10)
    and not @holds(n / 10 * 10 + 10)
    and (not @holds(n + 1) or @midpoint(n) >= n % 2)
    and (not @holds(n - 1) or @midpoint(n - 1) <= -(n % 2))
}

pub proof fn pick_is_shortest(r: Ruler, n: Int) {
  require r.is_true(), r.is_fit(), r.picks(n)
  claim n > 0, is_shortest(n, r.tens, bits_of(r.value))

  bits = bits_of(r.value)
  stays_clear_of_zero(r, n)
  measures(r, n)
  if n % 10 == 0 {
    measures(r, n - 10)
    measures(r, n + 10)
    measures(r, 9)
    rounding.rounds_with_zeros(n / 10 - 1, r.tens + 1, bits, 1)
    rounding.rounds_with_zeros(n / 10, r.tens + 1, bits, 1)
    rounding.rounds_with_zeros(n / 10 + 1, r.tens + 1, bits, 1)
    only_one_is_shortest(n / 10, r.tens + 1, bits)
  } else {
    measures(r, n / 10 * 10)
    measures(r, n / 10 * 10 + 10)
    measures(r, n - 1)
    measures(r, 1)
    prove every rival: Rival {
      if rival.digits > 0 and rounds_to(rival.digits, rival.tens, bits) {
        beats(n, r.tens, rival, bits)
      }
    } by {
      closest_beats(n, r.tens, rival, bits)
    }
  }
}

proof fn stays_clear_of_zero(r: Ruler, n: Int) {
  require r.step > 0, r.value.significand > 0, r.is_fit(), r.holds(n)
  claim n > 1, not r.holds(1), not r.holds(9) or r.midpoint(9) < 0
}

// A ruler's arithmetic agrees with the definitions.
proof fn measures(r: Ruler, n: Int) {
  spec bits = bits_of(r.value)

  require r.is_true()

  claim rounds_to(n, r.tens, bits) == r.holds(n)
  claim compare(2 * n + 1, r.tens, 2 * units(bits), -1074) == r.midpoint(n).sign()

  count = Int(r.value.significand)
  twos = r.value.exponent
  rounding.halfway_above(n, r.tens, count, twos)
  rounding.compare_doubled(n, r.tens, 2 * count + 1, twos - 1)
  in_quarters(r, n, 4 * count + 2)
  in_quarters(r, n, 4 * count - r.reach_down())
  if r.reach_down() == 1 {
    rounding.halfway_above(n, r.tens, (1 << 53) - 1, twos - 1)
  } else {
    rounding.halfway_above(n, r.tens, count - 1, twos)
    rounding.compare_doubled(n, r.tens, 2 * count - 1, twos - 1)
  }

  rounding.move_twos(2 * n + 1, r.tens, 2 * count, twos, twos + 1074)
  by_ratio(r, 2 * n + 1, 2 * count)
}

proof fn in_quarters(r: Ruler, n: Int, quarters: Int) {
  require r.is_true()
  claim compare(n, r.tens, quarters, r.value.exponent - 2)
    == (4 * n * r.step - quarters * r.gap).sign()

  twos = r.value.exponent
  rounding.compare_doubled(4 * n, r.tens, quarters, twos)
  rounding.compare_doubled(4 * n, r.tens, 2 * quarters, twos - 1)
  by_ratio(r, 4 * n, quarters)
}

proof fn by_ratio(r: Ruler, n: Int, count: Int) {
  require r.is_true()
  claim compare(n, r.tens, count, r.value.exponent) == (n * r.step - count * r.gap).sign()

  twos = r.value.exponent
  same_ratio(n, count, r.step, r.gap, pow10(r.tens) * pow2(-twos), pow2(twos) * pow10(-r.tens))
}

proof fn same_ratio(n: Int, count: Int, top: Int, bottom: Int, a: Int, b: Int) {
  require bottom > 0, b > 0, bottom * a == top * b
  claim (n * a - count * b).sign() == (n * top - count * bottom).sign()
}

// A number whose neighbors are both outside the interval is the shortest. If it's 1, it also has to
// beat 0.9.
proof fn only_one_is_shortest(n: Int, tens: Int, bits: Int) {
  require is_only_one(n, tens, bits)
  decreases n
  claim is_shortest(n, tens, bits)

  if n % 10 == 0 {
    is_bounded_by(n, n - 1, tens, n - 10, bits)
    is_bounded_by(n, n + 1, tens, n + 10, bits)
    only_one_is_shortest(n / 10, tens + 1, bits)
  } else {
    prove every rival: Rival {
      if rival.digits > 0 and rounds_to(rival.digits, rival.tens, bits) {
        beats(n, tens, rival, bits)
      }
    } by {
      only_one_beats(n, tens, rival, bits)
    }
  }
}

spec fn is_only_one(n: Int, tens: Int, bits: Int) -> Bool {
  n > 0
    and rounds_to(n, tens, bits)
    and not rounds_to(n - 1, tens, bits)
    and not rounds_to(n + 1, tens, bits)
    and (n > 1
      or not rounds_to(9, tens - 1, bits)
      or compare(19, tens - 1, 2 * units(bits), -1074) < 0)
}

// The interval has no holes, so two numbers in it are on the same side of one that isn't.
proof fn is_bounded_by(inside: Int, bound: Int, tens: Int, other: Int, bits: Int) {
  claim if rounds_to(inside, tens, bits)
      and rounds_to(other, tens, bits)
      and not rounds_to(bound, tens, bits) {
    (inside < bound and other < bound) or (inside > bound and other > bound)
  }

  if rounds_to(inside, tens, bits)
      and rounds_to(other, tens, bits)
      and min(inside, other) <= bound <= max(inside, other) {
    rounding.rounds_between(min(inside, other), bound, max(inside, other), tens, bits)
  }
}

// The same for a rival whose last digit is in another place.
proof fn rival_is_bounded_by(inside: Int, bound: Int, tens: Int, rival: Rival, bits: Int) {
  spec theirs = rival.digits * pow10(rival.tens - tens)
  spec limit = bound * pow10(tens - rival.tens)

  require rounds_to(inside, tens, bits), rounds_to(rival.digits, rival.tens, bits)

  claim if not rounds_to(bound, tens, bits) {
    if inside < bound { theirs < limit } else { theirs > limit }
  }

  if rival.tens >= tens {
    rounding.rounds_with_zeros(rival.digits, rival.tens, bits, rival.tens - tens)
    is_bounded_by(inside, bound, tens, theirs, bits)
  } else {
    rounding.rounds_with_zeros(inside, tens, bits, tens - rival.tens)
    rounding.rounds_with_zeros(bound, tens, bits, tens - rival.tens)
  }
}

proof fn length_grows(low: Int, high: Int) {
  require low <= high
  decreases max(low, 0)
  claim length(low) <= length(high)

  if low >= 10 { length_grows(low / 10, high / 10) }
}

proof fn ends_in_zero(digits: Int, zeros: Int) {
  require digits >= 0, zeros > 0
  claim digits * pow10(zeros) % 10 == 0, digits * pow10(zeros) >= 10 * digits
}

proof fn only_one_beats(n: Int, tens: Int, rival: Rival, bits: Int) {
  require is_only_one(n, tens, bits), n % 10 != 0
  require rival.digits > 0, rounds_to(rival.digits, rival.tens, bits)
  claim beats(n, tens, rival, bits)

  rival_is_bounded_by(n, n - 1, tens, rival, bits)
  rival_is_bounded_by(n, n + 1, tens, rival, bits)
  zeros = tens - rival.tens
  if zeros > 0 and n > 1 {
    ends_in_zero(n - 1, zeros)
    length_grows(n - 1, rival.digits / 10)
  } else if zeros > 0 and rival.digits < 10 {
    rounding.rounds_with_zeros(1, tens, bits, 1)
    rival_is_bounded_by(10, 9, tens - 1, rival, bits)
    twice = 2 * units(bits)
    rounding.move_tens(19, tens - 1, twice, -1074, zeros - 1)
    rounding.compare_grows(
      pow10(zeros) + rival.digits,
      19 * pow10(zeros - 1),
      rival.tens,
      twice,
      twice,
      -1074,
    )
  }
}

proof fn closest_beats(n: Int, tens: Int, rival: Rival, bits: Int) {
  spec twice = 2 * units(bits)

  require n > 1, rounds_to(n, tens, bits), not rounds_to(1, tens, bits)
  require not rounds_to(n / 10 * 10, tens, bits), not rounds_to(n / 10 * 10 + 10, tens, bits)
  require not rounds_to(n + 1, tens, bits) or compare(2 * n + 1, tens, twice, -1074) >= n % 2
  require not rounds_to(n - 1, tens, bits) or compare(2 * n - 1, tens, twice, -1074) <= -(n % 2)
  require rival.digits > 0, rounds_to(rival.digits, rival.tens, bits)

  claim beats(n, tens, rival, bits)

  rival_is_bounded_by(n, n / 10 * 10, tens, rival, bits)
  rival_is_bounded_by(n, n / 10 * 10 + 10, tens, rival, bits)
  zeros = tens - rival.tens
  if zeros > 0 and n < 10 {
    rival_is_bounded_by(n, 1, tens, rival, bits)
  } else if zeros > 0 {
    length_grows(n / 10, rival.digits / 10 / 10)
  } else if zeros == 0 and rival.digits > n {
    rounding.rounds_between(n, n + 1, rival.digits, tens, bits)
    rounding.compare_grows(2 * n + 1, n + rival.digits, tens, twice, twice, -1074)
  } else if zeros == 0 and rival.digits < n {
    rounding.rounds_between(rival.digits, n - 1, n, tens, bits)
    rounding.compare_grows(n + rival.digits, 2 * n - 1, tens, twice, twice, -1074)
  }
}

pub proof fn stays_shortest(digits: Int, tens: Int, bits: Int, zeros: Int) {
  require digits > 0, zeros >= 0
  decreases zeros
  claim is_shortest(digits * pow10(zeros), tens - zeros, bits) == is_shortest(digits, tens, bits)

  if zeros > 0 { stays_shortest(digits, tens, bits, zeros - 1) }
}

pub proof fn shortest_rounds(digits: Int, tens: Int, bits: Int) {
  require is_shortest(digits, tens, bits)
  decreases max(digits, 0)
  claim digits > 0, rounds_to(digits, tens, bits)

  if digits > 0 and digits % 10 == 0 {
    shortest_rounds(digits / 10, tens + 1, bits)
    rounding.rounds_with_zeros(digits / 10, tens + 1, bits, 1)
  }
}

pub proof fn length_is_right(n: Int) {
  require n > 0
  decreases n
  claim pow10(length(n) - 1) <= n < pow10(length(n))

  if n >= 10 { length_is_right(n / 10) }
}

// Two shortest decimals that don't end in zeros are the same.
pub proof fn is_unique(digits: Int, tens: Int, other: Int, other_tens: Int, bits: Int) {
  require is_shortest(digits, tens, bits), is_shortest(other, other_tens, bits)
  require digits % 10 != 0, other % 10 != 0, tens <= other_tens
  claim digits == other, tens == other_tens

  prove beats(digits, tens, Rival { digits: other, tens: other_tens }, bits)
  prove beats(other, other_tens, Rival { digits, tens }, bits)

  unfold beats(digits, tens, Rival { digits: other, tens: other_tens }, bits)
  theirs = other * pow10(other_tens - tens)
  if tens < other_tens { ends_in_zero(other, other_tens - tens) }
  if theirs != digits {
    // They're both even and equally close, so an odd one between them is closer.
    twice = 2 * units(bits)
    prove digits % 2 == 0, theirs % 2 == 0, compare(digits + theirs, tens, twice, -1074) == 0
    between = if digits < theirs { digits + 1 } else { digits - 1 }
    rounding.rounds_with_zeros(other, other_tens, bits, other_tens - tens)
    rounding.rounds_between(min(digits, theirs), between, max(digits, theirs), tens, bits)
    prove beats(digits, tens, Rival { digits: between, tens }, bits)
    rounding.compare_grows(
      digits + min(between, theirs),
      digits + max(between, theirs),
      tens,
      twice,
      twice,
      -1074,
    )
  }
}
