// A kite's plan, and the text that it's saved as: a line such as `spine = 1.3` for each measure.

import shortest

// A name holds nothing that the file uses as a separator, or that loading drops.
pub type Name = Text where is_name(it)

fn is_name(text: Str) -> Bool {
  not text.has('=')
    and not text.has('\n')
    and text == text.trim()
    and not text.starts_with("\u{feff}")
}

pub data Measure { name: Name, value: F64 }
pub data Plan { measures: List<Measure> }
pub data BadLine { number: Int, reason: Text }

BadLine is Shown {
  fn text(self) -> Text { "line {@number}: {@reason}" }
}

pub fn Plan.encode(self) -> List<u8> {
  var file = List<u8>(), buffer = [u8(0); shortest.max_size]
  for measure in @measures {
    size = shortest.write(measure.value, edit buffer) catch _ { never }
    file.extend("{measure.name} = ")
    file.extend(buffer[..size])
    file.push('\n')
  }

  file
}

pub fn decode(file: Str) -> Plan fails BadLine {
  var measures = List<Measure>()
  for index, line in file.lines() {
    if line.is_blank() { continue }
    number = index + 1
    (label, rest) = line.cut('=')
    written = (rest else fail BadLine { number, reason: "there's no =" }).trim()
    value = shortest.parse(written) catch _ {
      fail BadLine { number, reason: "{written} isn't a number" }
    }

    name = Name.of(label.trim()) else fail BadLine { number, reason: "the name isn't valid" }
    measures.push(Measure { name, value })
  }

  Plan { measures }
}
