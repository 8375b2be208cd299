// Writes digits as text, eight at a time.
//
// Every store is a whole word, and later ones overwrite what earlier ones got wrong. So there's no
// loop over the digits, but the bytes after the text hold leftovers.

import ./digits { Digits }

// The furthest store is an exponent's word, after 17 digits and a point.
pub const room = 26

// A number is written with no exponent if its first digit is in one of these places.
const min_plain_place = -4
const max_plain_place = 15

const min_place = -324
const max_place = 308

const eight_zeros: u64 = 0x3030_3030_3030_3030
const zero_point_zeros: u64 = 0x3030_3030_3030_2e30  // "0.000000"

// The text of each exponent, such as "e-7", with its size in the top byte.
const suffixes: List<u64> = List.filled_by(max_place - min_place + 1, i => suffix(i + min_place))

fn suffix(place: Int) -> u64 {
  text = "e{place}"
  var bytes = [u8(0); 8]
  bytes[..text.size].copy_from(text)
  bytes[7] = u8(text.size)
  bytes.load_le64(0)
}

// A number as 17 ASCII digits, of which the first isn't 0. Only zeros follow the first `count`.
// The first digit stands for 10^place.
data Spelled { front: u64, back: u64, last: u8, count: Int, place: Int }

// Writes a number that isn't zero, and returns the size of its text.
pub inline fn write(number: Digits, edit out: [u8]) -> Int {
  require out.size >= room

  spelled = spell(number)
  if 0 <= spelled.place <= max_plain_place { return write_plain(spelled, edit out) }
  if min_plain_place <= spelled.place < 0 { return write_below_one(spelled, edit out) }
  write_with_exponent(spelled, edit out)
}

// As in 1.3 or 1200.
inline fn write_plain(spelled: Spelled, edit out: [u8]) -> Int {
  point = spelled.place + 1
  out.store_le64(0, spelled.front)

  // The word that the point falls in is stored again, one byte further on.
  if point <= 8 {
    out.store_le64(point, spelled.front >> (8 * (point - 1)))
    out.store_le64(9, spelled.back)
  } else {
    out.store_le64(8, spelled.back)
    out.store_le64(point, spelled.back >> (8 * (point - 9)))
  }

  out[point] = '.'
  out[17] = spelled.last
  if spelled.count > point { spelled.count + 1 } else { point }
}

// As in 0.0025.
inline fn write_below_one(spelled: Spelled, edit out: [u8]) -> Int {
  start = 1 - spelled.place
  out.store_le64(0, zero_point_zeros)
  store_digits(spelled, start, edit out)
  start + spelled.count
}

// As in 2.5e-7 or 1e16.
inline fn write_with_exponent(spelled: Spelled, edit out: [u8]) -> Int {
  store_digits(spelled, 1, edit out)
  out[0] = u8.wrap(spelled.front)
  out[1] = '.'
  end = spelled.count + Int(spelled.count > 1)
  word = suffixes[spelled.place - min_place]
  out.store_le64(end, word)
  end + Int(word >> 56)
}

inline fn store_digits(spelled: Spelled, at: Int, edit out: [u8]) {
  out.store_le64(at, spelled.front)
  out.store_le64(at + 8, spelled.back)
  out[at + 16] = spelled.last
}

inline fn spell(number: Digits) -> Spelled {
  front = spread(number.first_sixteen / 100_000_000)
  rest = number.first_sixteen % 100_000_000
  place = number.place

  // Most numbers that were typed have no more than eight digits.
  if (rest | number.last) == 0 {
    count = used_bytes(front)
    return Spelled { front: front | eight_zeros, back: eight_zeros, last: '0', count, place }
  }

  back = spread(rest)
  count = max(8 + used_bytes(back), 17 * Int(number.last != 0))
  last = u8(number.last) + '0'
  Spelled { front: front | eight_zeros, back: back | eight_zeros, last, count, place }
}

inline fn used_bytes(word: u64) -> Int { (word.bit_width() + 7) >> 3 }

// Returns a number's eight digits, one in each byte, with the first in the lowest. Each round
// splits every lane in two, and divides them all with one multiplication.
inline fn spread(n: u64) -> u64 {
  require n < 100_000_000

  fours = n + (n / 10_000) * ((1 << 32) - 10_000)
  twos = fours + (((fours * 10_486) >> 20) & 0x7f_0000_007f) * ((1 << 16) - 100)
  ones = twos + (((twos * 103) >> 10) & 0x000f_000f_000f_000f) * ((1 << 8) - 10)
  ones.swap_bytes()
}
