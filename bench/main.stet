// Times printing and reading five million values of each kind, beside the standard library.

import random
import shortest
import ./samples { Kind }

const count = 5_000_000

fn main() {
  Console.print("ns a value    write      std    parse      std")
  for kind in Kind.all {
    var rng = random.new(1)
    values = List.filled_by(count, _ => samples.draw(kind, edit rng))
    var page = List.filled(count * shortest.max_size, u8(0))
    var ends = List.filled(count + 1, 0)

    writing = time(i => {
      ends[i + 1] = ends[i] + shortest.write(values[i], edit page[ends[i]..])
    })

    var std_page = ""
    std_page.reserve(page.size)
    std_writing = time(i => {
      if i == 0 { std_page.clear() }
      std_page.add_f64(values[i])
    })

    parsing = time(i => {
      if shortest.parse(page[ends[i]..ends[i + 1]]) != values[i] { panic("a value changed") }
    })

    std_parsing = time(i => {
      if page[ends[i]..ends[i + 1]].to_float() != values[i] { panic("a value changed") }
    })

    Console.print("{kind.name.pad_end(10)}{writing}{std_writing}{parsing}{std_parsing}")
  }
}

// Returns a column with the time for one step, in the best of three rounds.
inline fn time<E>(step: fn(Int) fails E) -> Text fails E {
  var best = F64.infinity()
  for _ in 0..3 {
    start = Clock.monotonic()
    for i in 0..count { step(i) }
    best = min(best, (Clock.monotonic() - start).float_seconds())
  }

  (best * 1e9 / F64(count)).to_fixed(1).pad_start(9)
}
