// Writes digits as text, without a branch that depends on how many there are.
//
// The digits go into a vector, one in each lane. A template then moves them to their places among
// the sign, the point and any leading zeros, and the result is blended into the buffer.

part proofs/layout

import masks
import ./binary { Sign }
import ./brevity
import ./digits { Digits, Leading }
import ./rounding
import ./spelling

// The size of the longest text, such as -2.2250738585072014e-308.
pub const max_size = 24

pub type TextSize = Int where 1 <= it <= max_size

// A number is written with no exponent if its first digit is in one of these places.
const min_plain_place = -4
const max_plain_place = 15

const min_place = -324
const max_place = 308

// The exponents that the Digits of those plain numbers can have.
const min_plain_exponent = min_plain_place - 15
const max_plain_exponent = max_plain_place - 14

type PlainExponent = Int where min_plain_exponent <= it <= max_plain_exponent
type SmallSize = u8 where 1 <= it <= max_size

// Each byte of `text` is either a character, or `digit_mark` plus a lane. `sizes` has the text's
// size for each number of zeros that the 17 digits may end in. It's longer than that takes, which
// saves a guard and makes a template 64 bytes.
data Template { text: [u8; max_size], sizes: [SmallSize; 40] }

// A mark is above every digit, and no other character of a template is.
const digit_mark: u8 = 0x40

// There are 17 digits and 16 lanes. The first digit is always in the text's first 8 bytes and the
// last never is, so they take turns in one lane.
const shared_lane = 15

const template_count = 4 * (max_plain_exponent - min_plain_exponent + 1)
const templates: [Template; template_count] = all_templates()

inline fn template_index(exponent: PlainExponent, sign: Sign, is_short: Bool) -> Int {
  2 * (2 * (exponent - min_plain_exponent) + sign) + Int(is_short)
}

fn all_templates() -> [Template; template_count] {
  var made = [template(0, 0, false); template_count]
  for place in min_plain_place..=max_plain_place {
    for sign in 0..=1 {
      made[template_index(place - 15, sign, false)] = template(place, sign, false)
      made[template_index(place - 14, sign, true)] = template(place, sign, true)
    }
  }

  made
}

fn template(place: Int, sign: Sign, is_short: Bool) -> Template {
  var text = List.filled(sign, u8('-'))
  text.grow_by(max(-place, 0), '0')
  for lane in reverse 0..16 - Int(is_short) { text.push(digit_mark + u8(lane)) }
  text.push(digit_mark + shared_lane)
  point = sign + max(place, 0) + 1
  text.insert(point, '.')

  var made = Template { text: [u8('0'); max_size], sizes: [SmallSize(1); 40] }
  made.text[..text.size].copy_from(text)
  for zeros in 0..=16 {
    end = text.size - zeros
    made.sizes[zeros] = u8(if end > point + 1 { end } else { point })
  }

  made
}

// Read from `max_size - size` on, this has all bits set for `size` bytes, and then none.
const cover: [u8; 2 * max_size] = make_cover()

fn make_cover() -> [u8; 2 * max_size] {
  var made = [u8(0); 2 * max_size]
  made[..max_size].fill(0xff)
  made
}

// Each number's four digits in ASCII, with the last in the lowest byte.
const quads: [u32; 10_000] = all_quads()

fn all_quads() -> [u32; 10_000] {
  var made = [u32(0); 10_000]
  for n in 0..10_000 { made[n] = n.zero_pad(4).bytes.load_be32(0) }
  made
}

data Suffix { text: [u8; 5], size: SuffixSize }
type SuffixSize = u8 where 3 <= it <= 5

// The text of each exponent, such as "e-7". Only those of plain places need padding.
const suffixes: List<Suffix> = List.filled_by(max_place - min_place + 1, i => suffix(i + min_place))

fn suffix(place: Int) -> Suffix {
  text = "e{place}".pad_end(3)
  var made = Suffix { text: [u8(0); 5], size: u8(text.size) }
  made.text[..text.size].copy_from(text)
  made
}

// Writes a number that isn't zero, and returns the size of its text. The bytes after it keep their
// values.
pub inline fn write(number: Digits, sign: Sign, edit out: [u8]) -> TextSize {
  require out.size >= max_size
  proved require number.is_valid(), min_place <= number.place() <= max_place
  claim never panics
  claim out[..result] == spelling.text(number.value(), number.exponent - 1, sign)
  claim out[result..] == (old out)[result..]

  proof has_its_length(number)
  place = number.place()
  is_plain = min_plain_place <= place <= max_plain_place
  exponent = number.exponent - if is_plain { 0 } else { place }
  size = write_plain(Digits { ..number, exponent }, sign, edit out)
  if is_plain { return size }
  proof suffix_is_right(place)
  size + write_suffix(suffixes[place - min_place], edit out[size..])
}

// Does the same for a number that takes no exponent, as in 1.3, 1200 or 0.0025.
pub inline fn write_plain(number: Digits, sign: Sign, edit out: [u8]) -> TextSize {
  require out.size >= max_size, min_plain_exponent <= number.exponent <= max_plain_exponent
  proved require number.is_valid(), min_plain_place <= number.place() <= max_plain_place
  claim never panics
  claim out[..result] == spelling.plain(number.value(), number.exponent - 1, sign)
  claim out[result..] == (old out)[result..]
  claim number.place() < 0 or result <= 19

  form = templates[template_index(number.exponent, sign, number.is_short())]
  var row = spread(number.leading)
  nonzero = u32(masks.bitmask_x16(k => i8.wrap(row[k]) > i8('0')))
  size = Int(form.sizes[(2 * nonzero + u32(number.has_last)).trailing_zeros()])
  spec digits = row
  proof {
    has_its_length(number)
    template_is_right(number.place(), sign, number.is_short())
    finds_the_zeros(number, row, nonzero)
    prove size == spelling.plain(number.value(), number.exponent - 1, sign).size
  }

  // These are the text's bytes 0 to 15, and 8 to 23. Where they overlap, `back` is stored last.
  var front = [u8(0); 16], back = [u8(0); 16]
  for k in 0..16 { front[k] = fill(form.text[k], row) }
  row[shared_lane] = number.last | '0'
  for k in 0..16 { back[k] = fill(form.text[k + 8], row) }
  prove every at in 0..size {
    (if at < 8 { front[at] } else { back[at - 8] })
      == spelling.plain_byte(number.value(), number.exponent - 1, sign, at)
  } by {
    fills_the_byte(number, sign, at, form.text[at], digits, if at < 8 { digits } else { row })
  }

  store(front, back, size, edit out)
  size
}

// All 24 bytes are stored, but those after the text get the values that they had.
inline fn store(front: [u8; 16], back: [u8; 16], size: TextSize, edit out: [u8]) {
  require out.size >= max_size
  claim every at in 0..size {
    out[at] == if at < 8 { front[at] } else { back[at - 8] }
  }

  claim out[size..] == (old out)[size..]

  var low = [u8(0); 16], high = [u8(0); 16]
  for k in 0..16 { low[k] = blend(front[k], out[k], cover[max_size - size + k]) }
  for k in 0..16 {
    high[k] = blend(back[k], out[k + 8], cover[max_size - size + k + 8])
  }

  prove every k in 0..16 {
    low[k] == if k < size { front[k] } else { out[k] }
  }

  prove every k in 0..16 {
    high[k] == if k + 8 < size { back[k] } else { out[k + 8] }
  }

  for k in 0..16 { out[k] = low[k] }
  for k in 0..16 { out[k + 8] = high[k] }
}

// Returns a template's character, or the digit that its mark stands for.
inline fn fill(byte: u8, row: [u8; 16]) -> u8 { min(byte, row[Int(byte & 15)]) }

inline fn blend(new: u8, before: u8, mask: u8) -> u8 {
  claim mask != 0xff or result == new, mask != 0 or result == before

  before ^ ((before ^ new) & mask)
}

// Three pairs of bytes cover any suffix.
inline fn write_suffix(ending: Suffix, edit out: [u8]) -> Size {
  proved require out.size >= ending.size
  claim result == ending.size,
    out[..result] == ending.text[..result],
    out[result..] == (old out)[result..]

  size = Int(ending.size)
  out.store_le16(0, ending.text.load_le16(0))
  out.store_le16(size >> 1, ending.text.load_le16(size >> 1))
  out.store_le16(size - 2, ending.text.load_le16(size - 2))
  size
}

// Returns a number's 16 digits in ASCII, with the last in lane 0. No division waits for another.
inline fn spread(n: Leading) -> [u8; 16] {
  claim is_spread(result, n)

  twelve = n / 10_000
  eight = n / 100_000_000
  four = n / 1_000_000_000_000
  groups = [
    quads[Int(n - twelve * 10_000)],
    quads[Int(twelve - eight * 10_000)],
    quads[Int(eight - four * 10_000)],
    quads[Int(four)],
  ]

  var row = [u8(0); 16]
  for k in 0..4 { row.store_le32(4 * k, groups[k]) }
  proof {
    quad_is_right(n, 0)
    quad_is_right(n, 4)
    quad_is_right(n, 8)
    quad_is_right(n, 12)
    drops_four(n, 0)
    drops_four(n, 4)
    drops_four(n, 8)
    prove twelve == spelling.dropped(n, 4),
      eight == spelling.dropped(n, 8),
      four == spelling.dropped(n, 12)
  }

  row
}
