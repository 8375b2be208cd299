// SPEC.md asks for a few million values in seconds, and no proof covers that. These take a small
// part of the limit, so that a busy machine passes too.

import random
import shortest
import ../bench/samples { Kind }

const count = 3_000_000
const limit = 10s

fn main() -> u8 {
  var rng = random.new(5), page = List.filled(count * shortest.max_size, u8(0))
  for kind in Kind.all {
    values = List.filled_by(count, _ => samples.draw(kind, edit rng))
    start = Clock.monotonic()
    var at: Size = 0
    for value in values { at += shortest.write(value, edit page[at..]) }

    time = Clock.monotonic() - start
    if time > limit {
      Log.line("{count} values of the kind {kind.name} took {time} to print")
      return 1
    }
  }

  0
}
