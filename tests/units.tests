import shortest { NotANumber, parse, parse_shifted, parse_with_unit, to_text }
import ./helpers { parsed, parsed_with_unit, short_texts }

// These may touch their number.
const words: List<Text> = [
  "m", "°", "°C", "%", "\"", "'", "µm", "g/m²", "in.", "/s", "em", "eV", "x", "㎡",
]

const spaced_labels: List<Text> = ["m2", "м2", "sq ft", "s-1", "l/100 km", "lx2", "€/m2"]
const labels = words + spaced_labels

// Unicode's space separators, and then the control characters that count as spaces.
const spaces: List<Text> = [
  " ",
  "\u{a0}",
  "\u{1680}",
  "\u{2000}",
  "\u{2001}",
  "\u{2002}",
  "\u{2003}",
  "\u{2004}",
  "\u{2005}",
  "\u{2006}",
  "\u{2007}",
  "\u{2008}",
  "\u{2009}",
  "\u{200a}",
  "\u{202f}",
  "\u{205f}",
  "\u{3000}",
  "\t",
  "\n",
  "\r",
  "\u{c}",
]

// Returns the value as it's printed, the number and the unit.
fn parts(text: Str) -> (Text, Text, Text) {
  quantity = parse_with_unit(text)
  (to_text(quantity.value), quantity.number.utf8_lossy(), quantity.unit.utf8_lossy())
}

fn run_of_spaces(picks: [u8]) -> Text { picks.map(pick => spaces[pick % spaces.size]).join("") }

fn without_spaces(text: [u8]) -> [u8] {
  for space in spaces {
    if (text.strip_prefix(space) else text.strip_suffix(space)) is some(rest) {
      return without_spaces(rest)
    }
  }

  text
}

// Tries each start of the text with `parse`, longest first.
fn check_against_parse(text: [u8]) {
  quantity = parse_with_unit(text) catch problem {
    expect parsed(text) == :refused(problem.offset)
    return
  }

  for size in reverse 0..=text.size {
    value = parse(text[..size]) catch _ { continue }
    expect quantity.value.bits() == value.bits()
    expect (quantity.number, quantity.unit) == (text[..size], without_spaces(text[size..]))
    return
  }

  panic("the text has no number")
}

test parts {
  "1.3 m"               => ("1.3", "1.3", "m")
  "1.3m"                => ("1.3", "1.3", "m")
  "1.3m "               => ("1.3", "1.3", "m")
  "42g/m²"              => ("42", "42", "g/m²")
  "6 l/100 km"          => ("6", "6", "l/100 km")
  "1.3   m  "           => ("1.3", "1.3", "m")
  "1.3\tm\r\n"          => ("1.3", "1.3", "m")
  "-1.5°"               => ("-1.5", "-1.5", "°")
  "12 %"                => ("12", "12", "%")
  "0.715 m2"            => ("0.715", "0.715", "m2")
  "42 g/m²"             => ("42", "42", "g/m²")
  "7.7 sq ft"           => ("7.7", "7.7", "sq ft")
  "7.7 sq\u{a0}ft"      => ("7.7", "7.7", "sq\u{a0}ft")
  "4.5e-5m"             => ("4.5e-5", "4.5e-5", "m")
  "+.5 in"              => ("0.5", "+.5", "in")
  "2.in"                => ("2", "2.", "in")
  "50#"                 => ("50", "50", "#")
  "50 #"                => ("50", "50", "#")
  "50. #"               => ("50", "50.", "#")
  "50.5#"               => ("50.5", "50.5", "#")
  "-0 mm"               => ("-0", "-0", "mm")
  "9007199254740993 nm" => ("9007199254740992", "9007199254740993", "nm")
  "0.7999999999999999"  => ("0.7999999999999999", "0.7999999999999999", "")
  "120 "                => ("120", "120", "")
  "700.1 mm"            => ("700.1", "700.1", "mm")
  "2em"                 => ("2", "2", "em")
  "2E3eV"               => ("2000", "2E3", "eV")
  "2 e"                 => ("2", "2", "e")
  "4.5e°"               => ("4.5", "4.5", "e°")
  "2e5e"                => ("200000", "2e5", "e")
  "60 1/min"            => ("60", "60", "1/min")
  "1e999 m"             => ("inf", "1e999", "m")
  "-1e-999 m"           => ("-0", "-1e-999", "m")
  "-Infinity m"         => ("-inf", "-Infinity", "m")
  "inf%"                => ("inf", "inf", "%")
  "NaN mm"              => ("nan", "NaN", "mm")
  "-nan mm"             => ("nan", "-nan", "mm")
}

test "a NaN reads as the same bits with either sign, and with a unit" {
  for value in [parse("nan"), parse("-nan"), parse_with_unit("-nan mm").value] {
    expect value.bits() == 0x7ff8_0000_0000_0000
  }
}

test "the number can be read again with a shift, and the other readers still refuse the unit" {
  expect parse_shifted(parse_with_unit("700.1 mm").number, 3) == 0.7001
  expect parse("700.1 mm") fails NotANumber { offset: 5 }
  expect parse_shifted("700.1 mm", 3) fails NotANumber { offset: 5 }
}

test "a text that doesn't begin with a number is refused" {
  for text in [
    "", "mm", "about 1.3 m", " 1.3 m", "e5", "in", "nanometers", "infinit", "inférieur",
  ] {
    expect parse_with_unit(text) fails NotANumber { offset: 0 }
  }

  for text in ["-m", ". m", "- 1 m", "-info"] {
    expect parse_with_unit(text) fails NotANumber { offset: 1 }
  }
}

test "a mistyped number isn't read as a shorter one with a unit" {
  separated = ["1,3", "1.2.3", "1..3", "1. 3", "1 000", "1\u{202f}000", "1_000", "1'000", "1·3"]
  in_parts = ["1/2", "1 1/2", "1½", "1 ½", "5'6\"", "12°30'", "1-2", "1 – 2", "1=3", "1３", "nan1"]
  powers = ["1e", "1E+", "1e--1", "1e1.5", "1e -5", "1 e5", "1e5e3", "10^3", "10²", "2×10^3"]
  for number in separated[..] + in_parts + powers + ["2 x 10^3", "0x10"] {
    for text in [number, "{number} m"] {
      expect (text, parsed_with_unit(text)) == (text, parsed(text))
      expect parsed_with_unit(text) is :refused(_)
    }
  }

  expect parse_with_unit("4.5e-m") fails NotANumber { offset: 5 }
}

test "a no-break, thin or wide space counts as an ordinary one" {
  for text in ["700.1\u{a0}mm", "700.1\u{202f}mm", "700.1\u{2009} mm", "700.1 mm\u{a0}"] {
    expect parts(text) == ("700.1", "700.1", "mm")
  }

  expect parts("0.715\u{a0}m2") == ("0.715", "0.715", "m2")
  expect parts("120\u{3000}") == ("120", "120", "")
  expect parsed_with_unit("1\u{202f}000 mm") == :refused(1)
  expect parsed_with_unit("4.5e\u{a0}m") == :refused(4)
  expect parsed_with_unit("\u{a0}1.3 m") == :refused(0)
}

test "a unit that touches its number is one word, with none of the digits 0 to 9" {
  for text in ["1O0 mm", "1m30", "1\u{2bc}000 mm"] { expect parsed_with_unit(text) == :refused(1) }
  for text in ["12O mm", "12\u{ba}30'"] { expect parsed_with_unit(text) == :refused(2) }
  for text in ["4.5w-5 m", "1.5D+03", "7.7sq ft", "7.7sq\u{a0}ft"] {
    expect parsed_with_unit(text) == :refused(3)
  }

  expect parsed_with_unit("2e5e m") == :refused(3)
  expect parsed_with_unit("0.715m2") == :refused(5)
  expect parsed_with_unit("inf% m") == :refused(0)
}

test "a slip that looks like a unit is still read as one" {
  expect parts("12Omm") == ("12", "12", "Omm")
  expect parts("5 ft 6 in") == ("5", "5", "ft 6 in")
  expect parts("1 O00 mm") == ("1", "1", "O00 mm")
}

test "a label that looks like more of the number is refused" {
  expect parsed_with_unit("5 /100km") == :refused(1)
  expect parsed_with_unit("3 €/10 m") == :refused(1)
  expect parsed_with_unit("0.1 1/°") == :refused(3)
}

test "a unit with a control character is refused" {
  expect parsed_with_unit("0.\u{0}\u{0}") == :refused(2)
  for text in ["1.3 m\u{1b}[K", "1.3 m\u{7f}", "1.3 m\u{85}", "1.3\u{b}m", "7.7 sq\tft"] {
    expect (text, parsed_with_unit(text)) == (text, :refused(3))
  }
}

test "an older Windows program's infinity or NaN is refused" {
  for text in ["1.#INF", "1.#QNAN", "1.#J"] { expect parsed_with_unit(text) == :refused(2) }
  expect parsed_with_unit("-1.#IND") == :refused(3)
}

test "any value comes back with any label, which needs no space if it's a word" (value: F64) {
  number = to_text(value)
  for label in labels { expect parts("{number} {label}") == (number, number, label) }
  for label in spaced_labels { expect parsed_with_unit("{number}{label}") is :refused(_) }
  if value.is_finite() {
    for label in words { expect parts("{number}{label}") == (number, number, label) }
  }
}

test "any value comes back with any label, whatever spaces are around it" (
  value: F64,
  first: u8,
  before: List<u8>,
  after: List<u8>,
) {
  number = to_text(value)
  for label in labels {
    text = "{number}{run_of_spaces([first])}{run_of_spaces(before)}{label}{run_of_spaces(after)}"
    expect parts(text) == (number, number, label)
  }
}

test "each kind of space is read or refused just as an ordinary one is" {
  for space in spaces {
    for text in [
      "1 m", "1m ", "1 ", "inf m", "60 1/s", " 1", "1 000", "1 e5", "1e m", "1e ", "- 1",
    ] {
      other = text.replace(" ", space)
      expect (other, parsed_with_unit(other)) == (other, parsed_with_unit(text))
      if parsed_with_unit(text) is :accepted(_) { expect parts(other) == parts(text) }
    }
  }
}

test "no character that's typed into a number cuts it short" (value: F64, typed: Char) {
  if spaces.has("{typed}") { return }
  number = to_text(value)
  for at in 0..=number.size {
    // It's typed as well as the next character, or in its place.
    for rest in [number[at..], number[min(at + 1, number.size)..]] {
      mistyped = "{number[..at]}{typed}{rest}"
      if parsed(mistyped) is :accepted(_) {
        expect parts("{mistyped} mm").1 == mistyped
      } else {
        expect (mistyped, parsed_with_unit("{mistyped} mm")) == (mistyped, parsed("{mistyped} mm"))
      }
    }
  }
}

test "just the control characters are refused in a unit, and just the spaces are trimmed" {
  for code in u32(0)..0x3100 {
    char = Char.of(code) else never
    is_control = code < 0x20 or 0x7f <= code <= 0x9f
    expect (code, parsed_with_unit("1 m{char}m") is :refused(_)) == (code, is_control)
    if spaces.has("{char}") {
      expect parts("1 m{char}").2 == "m"
    } else if is_control {
      expect parsed_with_unit("1 m{char}") == :refused(1)
    } else {
      expect parts("1 m{char}").2 == "m{char}"
    }
  }
}

test "a # is a label anywhere but straight after the point" (whole: Int, rest: Text) {
  expect parsed_with_unit("{whole}.#{rest}") == :refused("{whole}.".size)
  for number in ["{whole}", "{whole}.0", "{whole}.e1"] { expect parts("{number}#").2 == "#" }
  expect parts("{whole}. #").2 == "#"
}

test "a unit needn't be UTF-8" { expect parse_with_unit([u8('5'), 0xb0]).unit == [0xb0] }

test "every short text is split after its longest number, or refused as by parse" {
  set_time_limit(120s)
  pieces = ["7", ".", "e", "-", " ", "\u{a0}", "m", "inf", "inity"]
  for text in short_texts(pieces, 5) { check_against_parse(text) }
}

test "a number with any bytes after it is split at its longest, or refused as by parse" (
  value: F64,
  rest: List<u8>,
) {
  check_against_parse(concat([to_text(value), rest]))
}
