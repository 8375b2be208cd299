import system { FakeDisk }
import ./plan { BadLine, Plan }

with Fs, Disk, FileInfo, FileControl = FakeDisk.new()

fn bits_of(kite: Plan) -> List<(Text, u64)> {
  kite.measures.map(measure => (measure.name, measure.value.bits()))
}

test "each saved plan loads with every bit intact" {
  save("plans")
  for (name, kite) in kites.all() {
    expect bits_of(plan.decode(io.read_text("plans/{name}.kite"))) == bits_of(kite)
  }
}

test "a saved plan shows what was typed" {
  save("plans")
  expect io.read_text("plans/diamond.kite").starts_with("spine = 1.3\ncross spar = 1.1\n")
  expect io.read_text("plans/delta.kite").ends_with("left tow offset = -0\n")
}

test "a line that isn't a measure is reported" {
  expect plan.decode("spine = 1.3\n\nspar = 1,1\n") fails BadLine { number: 3, .. }
  expect plan.decode("spine 1.3") fails BadLine { number: 1, .. }
  expect plan.decode("\u{feff}spine = 1.3\n\u{feff}spar = 1.1") fails BadLine { number: 2, .. }
}

test "a line with a second = is refused, and not read as some other number" {
  for line in ["spar = 1=3", "spine = 1.3 spar = 1.1", "spine = 1.3  # was = 1.2"] {
    expect plan.decode(line) fails BadLine { number: 1, .. }
  }
}

test "any plan loads as it was saved, apart from a NaN's bits" (kite: Plan) {
  loaded = plan.decode(kite.encode().utf8_lossy()).measures
  expect loaded.size == kite.measures.size
  for i, saved in kite.measures {
    expect loaded[i].name == saved.name
    if saved.value.is_nan() {
      expect loaded[i].value.is_nan()
    } else {
      expect loaded[i].value.bits() == saved.value.bits()
    }
  }
}

test "with any stray character in it, a value is read whole or refused" {
  for at in 0..=4 {
    for byte in u8(0)..128 {
      if byte == '\n' { continue }
      written = "{"1.25"[..at]}{Char(byte)}{"1.25"[at..]}"
      line = "spar = {written}"
      if written.trim().to_float() is some(value) {
        expect bits_of(plan.decode(line)) == [("spar", value.bits())]
      } else {
        expect plan.decode(line) fails BadLine { number: 1, .. }
      }
    }
  }
}
