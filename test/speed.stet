// A few million values have to print and read in seconds, and no proof covers that. Each job takes
// a small part of the limit, so that a busy machine passes too.

import random
import shortest { Direction, Format }
import ../bench/samples { Kind }

const count = 3_000_000
const limit = 10s

const everyday_kinds = [Kind.typed, :computed, :whole, :kites]
const labels: List<Text> = ["m", "mm", "°", "%", "m2", "g/m²", "sq ft", ""]
const gaps: List<Text> = ["", " ", "  ", "\u{a0}", "\u{202f}"]

type Problem = too_slow(Text) | misread(Text)

Problem is Shown {
  fn text(self) -> Text {
    match self {
      :too_slow(job) => "{job} took over {limit}"
      :misread(text) => "{text} was read wrongly"
    }
  }
}

fn main() {
  check_printing()
  check_set_places()
  check_units()
}

fn check_printing() {
  var rng = random.new(5), page = List.filled(count * shortest.max_size, u8(0))
  for kind in Kind.all {
    values = draw_values(kind, edit rng)
    start = Clock.monotonic()
    var at: Size = 0
    for value in values { at += shortest.write(value, edit page[at..]) }
    check_time("printing", kind, start)
  }
}

// What's read is compared with the standard library's value, for the same digits with an exponent.
fn check_set_places() {
  var rng = random.new(6)
  for i, kind in everyday_kinds {
    format = Format { places: 2 * i, shift: 3, direction: Direction.all[i % 3] }
    values = draw_values(kind, edit rng)
    var page = List.filled(count * 32, u8(0)), ends = List.filled(count + 1, 0)

    start = Clock.monotonic()
    for n, value in values {
      ends[n + 1] = ends[n] + shortest.write_rounded(value, format, edit page[ends[n]..])
    }

    check_time("printing with set places", kind, start)

    printed = Clock.monotonic()
    loaded = List.filled_by(count, n => shortest.parse_shifted(page[ends[n]..ends[n + 1]], 3))
    check_time("reading with a shift", kind, printed)

    for n, value in loaded {
      text = page[ends[n]..ends[n + 1]].utf8_lossy()
      if "{text}e-3".to_float() != value { fail Problem.misread(text) }
    }
  }
}

fn check_units() {
  var rng = random.new(7)
  for kind in everyday_kinds {
    values = draw_values(kind, edit rng)
    var page = "", ends = List.filled(count + 1, 0)
    for n, value in values {
      label = labels[n % labels.size]
      gap = gaps[n % gaps.size]
      needs_space = gap.is_empty() and label is "m2" | "sq ft"
      page.add("{shortest.to_text(value)}{if needs_space { " " } else { gap }}{label}")
      ends[n + 1] = page.size
    }

    start = Clock.monotonic()
    for n, value in values {
      text = page.bytes[ends[n]..ends[n + 1]]
      quantity = shortest.parse_with_unit(text)
      if quantity.value.bits() != value.bits() or quantity.unit != labels[n % labels.size].bytes {
        fail Problem.misread(text.utf8_lossy())
      }
    }

    check_time("reading with a unit", kind, start)
  }
}

fn draw_values(kind: Kind, edit rng: random.Rng) -> List<F64> {
  List.filled_by(count, _ => samples.draw(kind, edit rng))
}

// Logs how long a job has taken, and fails if that's over the limit.
fn check_time(job: Str, kind: Kind, start: MonotonicTime) {
  time = Clock.monotonic() - start
  Log.line("{job} took {time} for {count} values of the kind {kind.name}")
  if time > limit { fail Problem.too_slow(job) }
}
