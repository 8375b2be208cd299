// The layout of an IEEE 754 double.

pub const fraction_bits = 52
pub const hidden_bit: u64 = 1 << fraction_bits
pub const sign_bit: u64 = 1 << 63
pub const infinity_bits: u64 = 0x7ff << fraction_bits
pub const nan_bits: u64 = 0xfff << (fraction_bits - 1)

pub const min_exponent = -1074
pub const max_exponent = 971

// This is 1 for a negative number.
pub type Sign = Int where 0 <= it <= 1
pub type Exponent = Int where min_exponent <= it <= max_exponent
pub type Significand = u64 where it < 1 << 53

// The bits of a finite double, without its sign.
pub type Magnitude = u64 where it < infinity_bits

// The number significand * 2^exponent.
pub data Binary { significand: Significand, exponent: Exponent }

// Returns the exponent as it's stored.
pub inline fn field(bits: u64) -> Int { Int((bits >> fraction_bits) & 0x7ff) }

pub inline fn unpack(magnitude: Magnitude) -> Binary {
  claim (result.exponent - min_exponent) * hidden_bit + result.significand == magnitude
  claim result.significand >= hidden_bit or result.exponent == min_exponent

  biased = Int(magnitude >> fraction_bits)
  fraction = magnitude & (hidden_bit - 1)
  if biased == 0 {
    return Binary { significand: fraction, exponent: min_exponent }
  }

  Binary { significand: fraction + hidden_bit, exponent: biased - 1 + min_exponent }
}

// Returns the bits of significand * 2^exponent. The significand has its hidden bit unless it's
// subnormal. If rounding has taken it to 2^53, it carries into the exponent, and may give infinity.
pub inline fn pack(significand: u64, exponent: Exponent) -> u64 {
  require significand <= 1 << 53

  (u64(exponent - min_exponent) << fraction_bits) + significand
}

// At a power of two, the double below is half as far away as the one above. The smallest normal
// number is the exception, since the subnormals are spaced as it is.
pub inline fn Binary.is_lopsided(self) -> Bool {
  @significand == hidden_bit and @exponent > min_exponent
}
