// Exact fractions, for checking the package. Nothing here calls the package's own code.

import big { Nat }

pub data Fraction { top: Nat, bottom: Nat }

pub fn nat(n: u64) -> Nat { Nat.from_u64(n) }

// Returns n * 2^twos * 10^tens.
pub fn fraction(n: Nat, twos: Int, tens: Int) -> Fraction {
  Fraction {
    top: n.mul(nat(10).pow(max(tens, 0))).shl(max(twos, 0)),
    bottom: nat(10).pow(max(-tens, 0)).shl(max(-twos, 0)),
  }
}

pub fn Fraction.floor(self) -> Nat { (@top.div_rem(@bottom) else panic("divided by 0")).quotient }

pub fn Fraction.compare(self, other: Fraction) -> Int {
  @top.mul(other.bottom).compare(other.top.mul(@bottom))
}

pub fn Fraction.halfway_to(self, other: Fraction) -> Fraction {
  Fraction {
    top: @top.mul(other.bottom).add(other.top.mul(@bottom)),
    bottom: @bottom.mul(other.bottom).shl(1),
  }
}

pub fn Fraction.times_pow10(self, tens: Int) -> Fraction {
  factor = fraction(nat(1), 0, tens)
  Fraction { top: @top.mul(factor.top), bottom: @bottom.mul(factor.bottom) }
}

// A multiple of some fraction, and how far it is from the nearest whole number.
pub data NearMiss { multiple: u64, distance: Fraction }

// Of the multiples of this fraction up to `limit` times, returns the one that's nearest to a whole
// number without being one, or none if they're all whole. Each multiple that's nearer than all the
// smaller ones is a denominator of the continued fraction, so Euclid's algorithm visits them all.
pub fn Fraction.nearest_miss(self, limit: u64) -> NearMiss? {
  var nearest: NearMiss? = none
  var earlier_multiple = nat(0), multiple = nat(1)
  var earlier_gap = copy @bottom
  var gap = (@top.div_rem(@bottom) else panic("divided by 0")).remainder
  while multiple.to_u64() is some(n) and n <= limit and earlier_gap.div_rem(gap) is some(step) {
    nearest = NearMiss { multiple: n, distance: Fraction { top: gap, bottom: @bottom } }
    (earlier_multiple, multiple) = (multiple, multiple.mul(step.quotient).add(earlier_multiple))
    (earlier_gap, gap) = (gap, step.remainder)
  }

  nearest
}

test "the nearest miss is the one that trying every multiple finds" {
  for bottom in u64(1)..40 {
    for top in u64(0)..50 {
      var best: u64? = none
      for limit in u64(1)..45 {
        gap = min(top * limit % bottom, bottom - top * limit % bottom)
        if gap > 0 { best = min(gap, best else gap) }
        miss = Fraction { top: nat(top), bottom: nat(bottom) }.nearest_miss(limit)
        expect miss.map(each_miss => each_miss.distance.top) == best.map(n => nat(n))
      }
    }
  }
}
