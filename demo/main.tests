import system { FakeDisk }
import ./plan { BadLine, Plan }

with Fs, Disk, FileInfo, FileControl = FakeDisk.new()

fn bits_of(kite: Plan) -> List<(Text, u64)> {
  kite.measures.map(measure => (measure.name, measure.value.bits()))
}

test "each saved plan loads with every bit intact" {
  save("plans")
  for (name, kite) in kites.all() {
    expect bits_of(plan.decode(io.read_text("plans/{name}.kite"))) == bits_of(kite)
  }
}

test "a saved plan shows what was typed" {
  save("plans")
  expect io.read_text("plans/diamond.kite").starts_with("spine = 1.3\ncross spar = 1.1\n")
  expect io.read_text("plans/delta.kite").ends_with("left tow offset = -0\n")
}

test "a line that isn't a measure is reported" {
  expect plan.decode("spine = 1.3\n\nspar = 1,1\n") fails BadLine { number: 3, .. }
  expect plan.decode("spine 1.3") fails BadLine { number: 1, .. }
}

test "a line with a second = is refused, and not read as some other number" {
  for line in ["spar = 1=3", "spine = 1.3 spar = 1.1", "spine = 1.3  # was = 1.2"] {
    expect plan.decode(line) fails BadLine { number: 1, .. }
  }
}
