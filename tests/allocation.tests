// The claims cover `parse`'s first attempt, and say when it makes the second. These tests cover the
// whole call.

import random
import shortest { parse, parse_shifted, parse_with_unit, to_text }
import sim
import ../bench/samples { Kind }

fn bytes_to_read(text: [u8]) -> Int {
  sim.bytes_allocated(() => {
    _ = parse(text) catch _ {}
  })
}

test "reading each kind of printed value allocates nothing" {
  var rng = random.new(4)
  for kind in Kind.all {
    for _ in 0..20 {
      text = to_text(samples.draw(kind, edit rng))
      expect (text, bytes_to_read(text)) == (text, 0)
    }
  }
}

test "reading an unusual form, or refusing a text, allocates nothing" {
  for text in ["+1.3", "6.02E+23", "0e999", "1e-323", "-Infinity", "nan", "", "1.3m"] {
    expect (text, bytes_to_read(text)) == (text, 0)
  }

  expect bytes_to_read("0.{"3".repeat(1000)}") == 0
}

test "reading or refusing an ordinary text with a shift allocates nothing" {
  for text in ["700.1", "1530.5227865013966", "1e310", "inf", "700.1 mm"] {
    bytes = sim.bytes_allocated(() => {
      _ = parse_shifted(text, 3) catch _ {}
    })

    expect (text, bytes) == (text, 0)
  }
}

test "reading or refusing an ordinary text with a unit allocates nothing" {
  for text in ["700.1 mm", "-1.5°", "42 g/m²", "120", "inf m", "1½ in", "mm"] {
    bytes = sim.bytes_allocated(() => {
      _ = parse_with_unit(text) catch _ {}
    })

    expect (text, bytes) == (text, 0)
  }
}

test "a tie's big numbers count as allocated" { expect bytes_to_read("9007199254740993") > 0 }
