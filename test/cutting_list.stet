// Prints three million values of each kind with set places, and reads them with a shift. Each job
// takes a small part of its limit, so that a busy machine passes too. The values that are read are
// compared with the standard library's, for the same digits with an exponent.

import random
import shortest { Direction, Format }
import ../bench/samples { Kind }

const count = 3_000_000
const limit = 10s

fn main() -> u8 {
  var rng = random.new(6)
  for i, kind in [Kind.typed, :computed, :whole, :kites] {
    format = Format { places: 2 * i, shift: 3, direction: Direction.all[i % 3] }
    values = List.filled_by(count, _ => samples.draw(kind, edit rng))
    var page = List.filled(count * 32, u8(0)), ends = List.filled(count + 1, 0)

    start = Clock.monotonic()
    for n, value in values {
      ends[n + 1] = ends[n] + shortest.write_rounded(value, format, edit page[ends[n]..])
    }

    printed = Clock.monotonic()
    loaded = List.filled_by(count, n => shortest.parse_shifted(page[ends[n]..ends[n + 1]], 3))
    times = "{printed - start} to print and {Clock.monotonic() - printed} to read"
    Log.line("{count} values of the kind {kind.name} took {times}")
    if max(printed - start, Clock.monotonic() - printed) > limit { return 1 }

    for n, value in loaded {
      text = page[ends[n]..ends[n + 1]].utf8_lossy()
      if "{text}e-3".to_float() != value {
        Log.line("{text} was read wrongly")
        return 1
      }
    }
  }

  0
}
