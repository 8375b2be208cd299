// Writes digits as text, without a branch that depends on how many there are.
//
// All of the digits are worked out together, one in each lane of a vector. A template then moves
// them to their places among the sign, the point and any leading zeros.

import masks
import ./digits { Digits }

// The size of the longest text, such as -2.2250738585072014e-308.
pub const room = 24

// A number is written with no exponent if its first digit is in one of these places.
const min_plain_place = -4
const max_plain_place = 15

const min_place = -324
const max_place = 308

type PlainPlace = Int where min_plain_place <= it <= max_plain_place
type TextSize = u8 where 1 <= it < room

// Each byte of `text` is either a character or `digit_mark` plus a lane. `sizes` has the size of
// the text for each number of zeros that the 17 digits may end in.
data Template { text: [u8; room], sizes: [TextSize; 18] }

// A mark is above every digit, and no other character of a template is.
const digit_mark: u8 = 0x40

// There are 17 digits and 16 lanes, so the last digit shares the first one's lane.
const shared_lane = 15

const templates: List<Template> = List.filled_by(
  4 * (max_plain_place - min_plain_place + 1),
  i => template(i / 4 + min_plain_place, is_short: i % 4 >= 2, is_negative: i % 2 == 1),
)

fn template(place: Int, is_short: Bool, is_negative: Bool) -> Template {
  var text = List<u8>()
  if is_negative { text.push('-') }
  point = text.size + max(place, 0) + 1
  text.grow_by(max(-place, 0), '0')
  for lane in reverse 0..16 - Int(is_short) { text.push(digit_mark + u8(lane)) }
  text.push(digit_mark + shared_lane)
  text.insert(point, '.')

  var made = Template { text: [u8('0'); room], sizes: [TextSize(1); 18] }
  made.text[..text.size].copy_from(text)
  for zeros in 0..18 {
    end = text.size - zeros
    made.sizes[zeros] = u8(if end > point + 1 { end } else { point })
  }

  made
}

// For each size of text, the bytes of the buffer's first word that it doesn't reach.
const spared_bytes: List<u64> =
  List.filled_by(room, size => if size < 8 { u64.max_value() <<% (8 * size) } else { 0 })

data Suffix { text: [u8; 5], size: SuffixSize }
type SuffixSize = u8 where 3 <= it <= 5

// The text of each exponent, such as "e-7". No place that's plain has one that's too short.
const suffixes: List<Suffix> = List.filled_by(max_place - min_place + 1, i => suffix(i + min_place))

fn suffix(place: Int) -> Suffix {
  text = "e{place}".pad_end(3)
  var made = Suffix { text: [u8(0); 5], size: u8(text.size) }
  made.text[..text.size].copy_from(text)
  made
}

// Writes a number that isn't zero, and returns the size of its text. The bytes after it keep their
// values.
pub inline fn write(number: Digits, is_negative: Bool, edit out: [u8]) -> Size {
  require out.size >= room

  place = number.place()
  is_plain = min_plain_place <= place <= max_plain_place
  size = write_plain(number, if is_plain { place } else { 0 }, is_negative, edit out)
  if is_plain { return size }
  size + write_suffix(suffixes[place - min_place], edit out[size..])
}

// As in 1.3, 1200 or 0.0025.
inline fn write_plain(
  number: Digits,
  place: PlainPlace,
  is_negative: Bool,
  edit out: [u8],
) -> Size {
  require out.size >= room

  form = templates[4 * (place - min_plain_place) + 2 * Int(number.is_short()) + Int(is_negative)]
  var row = spread(number.leading)
  nonzero = u64(masks.bitmask_x16(k => row[k] == '0')) ^ 0x1_ffff
  size = Int(form.sizes[(2 * nonzero + u64(number.last != 0)).trailing_zeros()])

  // Three words cover any text, and overlap if it's short. The first goes in last, since only it
  // has the first digit, and since it may have to put back bytes that the text doesn't reach.
  before = out.load_le64(0)
  first = fill(form.text.load_le64(0), 0, row).load_le64(0)
  row[shared_lane] = number.last + '0'
  end = max(size - 8, 0)
  rest = fill(form.text.load_le64(end >> 1), form.text.load_le64(end), row)
  out.store_le64(end >> 1, rest.load_le64(0))
  out.store_le64(end, rest.load_le64(8))
  out.store_le64(0, first ^ ((first ^ before) & spared_bytes[size]))
  size
}

// Returns two words of a template, with each mark replaced by the digit in its lane.
inline fn fill(low: u64, high: u64, row: [u8; 16]) -> [u8; 16] {
  var text = [u8(0); 16]
  text.store_le64(0, low)
  text.store_le64(8, high)
  for k in 0..16 { text[k] = min(text[k], row[Int(text[k] & 15)]) }
  text
}

// Three pairs of bytes cover any suffix.
inline fn write_suffix(ending: Suffix, edit out: [u8]) -> Size {
  size = Int(ending.size)
  out.store_le16(0, ending.text.load_le16(0))
  out.store_le16(size >> 1, ending.text.load_le16(size >> 1))
  out.store_le16(size - 2, ending.text.load_le16(size - 2))
  size
}

// Returns a number's 16 digits in ASCII, with the last in lane 0. Each round splits every group of
// digits in two, and divides by multiplying. Adding the quotient times (2^width - divisor) leaves
// the remainder in the group's lower half, and the quotient in its upper half.
inline fn spread(n: u64) -> [u8; 16] {
  eights = [n % 100_000_000, n / 100_000_000]
  var row = [u8(0); 16], hundreds = [u8(0); 16]
  for k in 0..2 {
    quotient = ((eights[k] & 0xffff_ffff) * 109_951_163) >> 40
    row.store_le64(8 * k, eights[k] + quotient * ((1 << 32) - 10_000))
  }

  for k in 0..8 {
    hundreds.store_le16(2 * k, high_half(row.load_le16(2 * k), 5243) >> 3)
  }

  for k in 0..4 {
    row.store_le32(4 * k, row.load_le32(4 * k) +% hundreds.load_le32(4 * k) *% ((1 << 16) - 100))
  }

  for k in 0..8 {
    pair = row.load_le16(2 * k)
    row.store_le16(2 * k, pair +% high_half(pair, 6554) *% ((1 << 8) - 10))
  }

  for k in 0..16 { row[k] |= '0' }
  row
}

inline fn high_half(a: u16, b: u16) -> u16 { u16((u32(a) * u32(b)) >> 16) }
