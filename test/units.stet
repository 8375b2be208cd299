// Reads three million measures with units, of each everyday kind. That takes a small part of its
// limit, so that a busy machine passes too.

import random
import shortest
import ../bench/samples { Kind }

const count = 3_000_000
const limit = 10s
const labels: List<Text> = ["m", "mm", "°", "%", "m2", "g/m²", "sq ft", ""]
const gaps: List<Text> = ["", " ", "  ", "\u{a0}", "\u{202f}"]

fn main() -> u8 {
  var rng = random.new(7)
  for kind in [Kind.typed, :computed, :whole, :kites] {
    values = List.filled_by(count, _ => samples.draw(kind, edit rng))
    var page = "", ends = List.filled(count + 1, 0)
    for n, value in values {
      label = labels[n % labels.size]
      gap = gaps[n % gaps.size]
      needs_space = gap.is_empty() and label is "m2" | "sq ft"
      page.add("{shortest.to_text(value)}{if needs_space { " " } else { gap }}{label}")
      ends[n + 1] = page.size
    }

    start = Clock.monotonic()
    for n, value in values {
      text = page.bytes[ends[n]..ends[n + 1]]
      quantity = shortest.parse_with_unit(text)
      if quantity.value.bits() != value.bits() or quantity.unit != labels[n % labels.size].bytes {
        Log.line("{text.utf8_lossy()} was read wrongly")
        return 1
      }
    }

    time = Clock.monotonic() - start
    Log.line("{count} measures of the kind {kind.name} took {time} to read")
    if time > limit { return 1 }
  }

  0
}
