// A kite's plan, and the text that it's saved as: a line such as `spine = 1.3 m` for each measure.

import shortest
import unicode

// A name holds nothing that the file uses as a separator, or that loading drops. Nor does it hold a
// control character, such as a line feed, an escape or a damaged file's zero bytes.
pub type Name = Text where is_name(it)

fn is_name(text: Str) -> Bool {
  not text.has('=')
    and not text.chars.any(char => unicode.category(char) is :control)
    and text == text.trim()
    and not text.starts_with("\u{feff}")
}

// A unit loads as itself after a number. It has no `=`, or it could swallow a second measure.
pub type Unit = Text where it.is_empty() or (loads_as_itself(it) and not it.has('='))

fn loads_as_itself(unit: Str) -> Bool {
  line = "0 {unit}"
  quantity = shortest.parse_with_unit(line) catch _ { return false }
  quantity.unit == unit.bytes
}

pub data Measure { name: Name, value: F64, unit: Unit = "" }
pub data Plan { measures: List<Measure> }

// What a file holds. `unended_line` is the number of its last measure's line, if no line feed
// follows that.
pub data Decoded { measures: List<Measure>, unended_line: Int? }

pub data BadLine { number: Int, reason: Text }

BadLine is Shown {
  fn text(self) -> Text { "line {@number}: {@reason}" }
}

// What follows the number on the measure's line.
pub fn Measure.suffix(self) -> Text {
  if @unit.is_empty() { "" } else { " {@unit}" }
}

pub fn Plan.encode(self) -> List<u8> {
  var file = List<u8>(), buffer = [u8(0); shortest.max_size]
  for measure in @measures {
    size = shortest.write(measure.value, edit buffer) catch _ { never }
    file.extend("{measure.name} = ")
    file.extend(buffer[..size])
    file.extend(measure.suffix())
    file.push('\n')
  }

  file
}

pub fn decode(file: Str) -> Decoded fails BadLine {
  var measures = List<Measure>(), unended_line: Int? = none
  lines = file.lines()
  for index, line in lines {
    if line.is_blank() { continue }
    number = index + 1
    measures.push(decode_line(line, number))
    if number == lines.size and not file.ends_with("\n") { unended_line = number }
  }

  Decoded { measures, unended_line }
}

fn decode_line(line: Str, number: Int) -> Measure fails BadLine {
  (label, rest) = line.cut('=')
  written = (rest else fail BadLine { number, reason: "there's no =" }).trim()
  (value, unit) = decode_quantity(written)
    else fail BadLine { number, reason: "{written} isn't a number" }
  name = Name.of(label.trim()) else fail BadLine { number, reason: "the name isn't valid" }
  Measure { name, value, unit }
}

fn decode_quantity(text: Str) -> (F64, Unit)? {
  quantity = shortest.parse_with_unit(text) catch _ { return none }
  (quantity.value, try Unit.of(quantity.unit.utf8_lossy()))
}
