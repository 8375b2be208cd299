// Exact fractions, for checking the package. Nothing here calls the package's own code.

import big { Nat }

pub data Fraction { top: Nat, bottom: Nat }

pub fn nat(n: u64) -> Nat { Nat.from_u64(n) }

// Returns n * 2^twos * 10^tens.
pub fn fraction(n: Nat, twos: Int, tens: Int) -> Fraction {
  Fraction {
    top: n.mul(nat(10).pow(max(tens, 0))).shl(max(twos, 0)),
    bottom: nat(10).pow(max(-tens, 0)).shl(max(-twos, 0)),
  }
}

pub fn Fraction.floor(self) -> Nat { (@top.div_rem(@bottom) else panic("divided by 0")).quotient }

pub fn Fraction.compare(self, other: Fraction) -> Int {
  @top.mul(other.bottom).compare(other.top.mul(@bottom))
}

pub fn Fraction.halfway_to(self, other: Fraction) -> Fraction {
  Fraction {
    top: @top.mul(other.bottom).add(other.top.mul(@bottom)),
    bottom: @bottom.mul(other.bottom).shl(1),
  }
}

pub fn Fraction.times_pow10(self, tens: Int) -> Fraction {
  factor = fraction(nat(1), 0, tens)
  Fraction { top: @top.mul(factor.top), bottom: @bottom.mul(factor.bottom) }
}
