// The vector steps of the quick reader. Each loop here compiles to one instruction, or very few.

import masks
import ./grammar

pub type Row = [u8; 16]

// A pick is this plus the lane to take a digit from. A pick of 0 gives the digit 0.
pub const pick_mark: u8 = 0xf0

pub inline fn join(low: u64, high: u64) -> Row {
  claim every k in 0..16 {
    result[k] == u8.wrap((if k < 8 { low } else { high }) >> (8 * (k % 8)))
  }

  var row = [u8(0); 16]
  row.store_le64(0, low)
  row.store_le64(8, high)
  row
}

pub inline fn twice(word: u64) -> Row { join(word, word) }

// Returns a bit for each lane that holds a point.
pub inline fn points(text: Row) -> u16 {
  claim result.trailing_zeros() == 16 or text[result.trailing_zeros()] == '.'

  masks.bitmask_x16(k => text[k] == '.')
}

// A byte that isn't a digit gets a value above 9.
pub inline fn values(text: Row) -> Row {
  claim every k in 0..16 { result[k] == text[k] -% '0' }

  var row = [u8(0); 16]
  for k in 0..16 { row[k] = text[k] -% '0' }
  row
}

// Returns the values of the bytes that are picked. One that's above 9 may change, but stays so.
pub inline fn pick(text: Row, picks: Row) -> Row {
  claim every k in 0..16 { result[k] == min(picks[k], text[picks[k] % 16] -% '0') }

  source = values(text)
  var row = [u8(0); 16]
  for k in 0..16 { row[k] = min(picks[k], source[Int(picks[k] & 15)]) }
  row
}

pub inline fn are_digits(front: Row, back: Row) -> Bool {
  claim result == every k in 0..16 { front[k] <= 9 and back[k] <= 9 }

  masks.bitmask_x16(k => max(front[k], back[k]).saturating_add(128 - 10) >= 128) == 0
}

// Returns the four numbers that 32 digits spell, eight at a time, as little-endian u32s. Each round
// joins every lane with its neighbor.
pub inline fn eights(front: Row, back: Row) -> Row {
  proved require every k in 0..16 { front[k] <= 9 and back[k] <= 9 }
  claim result.load_le32(0) == eight_at(front, 0), result.load_le32(4) == eight_at(front, 8)
  claim result.load_le32(8) == eight_at(back, 0), result.load_le32(12) == eight_at(back, 8)

  front_fours = fours(front)
  back_fours = fours(back)
  var all = [i16(0); 8]
  for k in 0..8 {
    all[k] = narrow(if k < 4 { front_fours[k % 4] } else { back_fours[k % 4] })
  }

  var row = [u8(0); 16]
  for k in 0..4 {
    row.store_le32(4 * k, u32.wrap(i32(all[2 * k]) * 10_000 + i32(all[2 * k + 1])))
  }

  row
}

pub spec fn eight_at(digits: Row, at: Int) -> Int {
  grammar.eight_digits(k => digits[(at + k) & 15])
}

const tens_and_ones: [i8; 16] = [10, 1, 10, 1, 10, 1, 10, 1, 10, 1, 10, 1, 10, 1, 10, 1]

inline fn fours(digits: Row) -> [i32; 4] {
  proved require every k in 0..16 { digits[k] <= 9 }
  claim every k in 0..4 {
    result[k]
      == digits[4 * k] * 1000 + digits[4 * k + 1] * 100 + digits[4 * k + 2] * 10 + digits[4 * k + 3]
  }

  var twos = [i16(0); 8], sums = [i32(0); 4]
  for k in 0..8 {
    tens = i32(digits[2 * k]) * i32(tens_and_ones[2 * k])
    twos[k] = narrow(tens + i32(digits[2 * k + 1]) * i32(tens_and_ones[2 * k + 1]))
  }

  for k in 0..4 { sums[k] = i32(twos[2 * k]) * 100 + i32(twos[2 * k + 1]) }
  sums
}

// No sum of digits is out of range. This is only written as a clamp because the instructions are.
inline fn narrow(sum: i32) -> i16 { i16(sum.clamp(-32_768, 32_767)) }
