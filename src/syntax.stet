// Takes the text of a number apart.

// The text stops being a number at this offset, which is its size if it ends too soon.
pub data NotANumber { offset: Size }

NotANumber is Shown {
  fn text(self) -> Text { "not a number, at byte {@offset}" }
}

// No text has enough digits to bring an exponent this large back into a double's range, so all
// larger ones give the same answer.
const huge_exponent = 1 << 58

// A number without its sign. Its value is all of its digits, as one whole number, times
// 10^exponent.
pub data Numeral { whole: [u8], fraction: [u8], exponent: Int }

pub inline fn Numeral.size(self) -> Int { @whole.size + @fraction.size }

// Counts from the first digit, and passes over the point.
pub inline fn Numeral.digit(self, index: Int) -> u8 {
  (if index < @whole.size { @whole[index] } else { @fraction[index - @whole.size] }) - '0'
}

pub fn Numeral.leading_zeros(self) -> Int {
  var count = 0
  while count < @size() and @digit(count) == 0 { count += 1 }
  count
}

// Returns whether there's a minus sign at this offset, and the offset after any sign.
pub inline fn scan_sign(text: [u8], at: Size) -> (Bool, Size) {
  byte = text.get(at) else return (false, at)
  (byte == '-', at + Int((byte == '-') | (byte == '+')))
}

// Reads from `start` to the end of the text.
pub inline fn scan_numeral(text: [u8], start: Size) -> Numeral fails NotANumber {
  require start <= text.size

  var at = skip_digits(text, start)
  whole = text[start..at]
  var fraction = text[at..at]
  if at < text.size and text[at] == '.' {
    end = skip_digits(text, at + 1)
    fraction = text[at + 1..end]
    at = end
  }

  if whole.size + fraction.size == 0 { fail NotANumber { offset: at } }
  exponent = if at < text.size { scan_exponent(text, at) } else { 0 }
  Numeral { whole, fraction, exponent: exponent - fraction.size }
}

inline fn skip_digits(text: [u8], start: Size) -> Size {
  var at = start
  while at < text.size and text[at].is_digit() { at += 1 }
  at
}

inline fn scan_exponent(text: [u8], start: Size) -> Int fails NotANumber {
  if text[start] is not 'e' | 'E' { fail NotANumber { offset: start } }
  (is_negative, first) = scan_sign(text, start + 1)
  if first == text.size { fail NotANumber { offset: first } }

  var exponent = 0
  for at in first..text.size {
    if not text[at].is_digit() { fail NotANumber { offset: at } }
    exponent = min(exponent * 10 + Int(text[at] - '0'), huge_exponent)
  }

  if is_negative { -exponent } else { exponent }
}
