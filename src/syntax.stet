// Takes the text of a number apart.

// The text stops being a number at this offset, which is its size if it ends too soon.
pub data NotANumber { offset: Size }

NotANumber is Shown {
  fn text(self) -> Text { "not a number, at byte {@offset}" }
}

// No text has enough digits to bring an exponent this large back into a double's range, so all
// larger ones give the same answer.
const huge_exponent = 1 << 58

// A number without its sign. Its value is all of its digits, as one whole number, times
// 10^exponent.
// `low_bits` is that whole number modulo 2^64.
pub data Numeral { whole: [u8], fraction: [u8], exponent: Int, low_bits: u64 }

pub inline fn Numeral.size(self) -> Int { @whole.size + @fraction.size }

// Counts from the first digit, and passes over the point.
pub inline fn Numeral.digit(self, index: Int) -> u8 {
  (if index < @whole.size { @whole[index] } else { @fraction[index - @whole.size] }) - '0'
}

pub fn Numeral.leading_zeros(self) -> Int {
  var count = 0
  while count < @size() and @digit(count) == 0 { count += 1 }
  count
}

// Returns whether there's a minus sign at this offset, and the offset after any sign.
pub inline fn scan_sign(text: [u8], at: Size) -> (Bool, Size) {
  byte = text.get(at) else return (false, at)
  (byte == '-', at + Int((byte == '-') | (byte == '+')))
}

// Reads from `start` to the end of the text.
pub inline fn scan_numeral(text: [u8], start: Size) -> Numeral fails NotANumber {
  require start <= text.size

  var low_bits = u64(0)
  var at = scan_digits(text, start, edit low_bits)
  whole = text[start..at]
  var fraction = text[at..at]
  if at < text.size and text[at] == '.' {
    end = scan_digits(text, scan_eights(text, at + 1, edit low_bits), edit low_bits)
    fraction = text[at + 1..end]
    at = end
  }

  if whole.size + fraction.size == 0 { fail NotANumber { offset: at } }
  exponent = if at < text.size { scan_exponent(text, at) } else { 0 }
  Numeral { whole, fraction, exponent: exponent - fraction.size, low_bits }
}

// Appends a run of digits to `number`, modulo 2^64, and returns where the run ends.
inline fn scan_digits(text: [u8], start: Size, edit number: u64) -> Size {
  var at = start
  while at < text.size and text[at].is_digit() {
    number = number *% 10 +% u64(text[at] - '0')
    at += 1
  }

  at
}

// Does the same for as long as there are eight digits in a row.
inline fn scan_eights(text: [u8], start: Size, edit number: u64) -> Size {
  var at = start
  while at + 8 <= text.size {
    word = text.load_le64(at)
    ones = word -% 0x3030_3030_3030_3030

    // A byte below '0' gets its top bit from that subtraction, and one above '9' from this sum.
    if ((ones | (word +% 0x4646_4646_4646_4646)) & 0x8080_8080_8080_8080) != 0 { break }

    // Each round joins every lane with its neighbor.
    twos = ((ones *% (10 * (1 << 8) + 1)) >> 8) & 0x00ff_00ff_00ff_00ff
    fours = ((twos *% (100 * (1 << 16) + 1)) >> 16) & 0x0000_ffff_0000_ffff
    number = number *% 100_000_000 +% ((fours *% (10_000 * (1 << 32) + 1)) >> 32)
    at += 8
  }

  at
}

pub inline fn scan_exponent(text: [u8], start: Size) -> Int fails NotANumber {
  if text[start] is not 'e' | 'E' { fail NotANumber { offset: start } }
  (is_negative, first) = scan_sign(text, start + 1)
  if first == text.size { fail NotANumber { offset: first } }

  var exponent = 0
  for at in first..text.size {
    if not text[at].is_digit() { fail NotANumber { offset: at } }
    exponent = min(exponent * 10 + Int(text[at] - '0'), huge_exponent)
  }

  if is_negative { -exponent } else { exponent }
}
