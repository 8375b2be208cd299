// Saves and reloads a library of kite plans twenty times, with a line for each of its five million
// values.

import random
import shortest
import ./samples

const count = 5_000_000
const rounds = 20

fn main() {
  var rng = random.new(1)
  values = List.filled_by(count, _ => samples.draw(:kites, edit rng))
  var page = List.filled(count * (shortest.max_size + 1), u8(0))
  var saving = List<Duration>(), loading = List<Duration>()
  for _ in 0..rounds {
    start = Clock.monotonic()
    size = save(values, edit page)
    saved = Clock.monotonic()
    reload(page[..size - 1], values)
    saving.push(saved - start)
    loading.push(Clock.monotonic() - saved)
  }

  report("save", saving)
  report("reload", loading)
}

// Returns how much of the page is used.
fn save(values: [F64], edit page: [u8]) -> Size {
  var at: Size = 0
  for value in values {
    at += shortest.write(value, edit page[at..])
    page[at] = '\n'
    at += 1
  }

  at
}

fn reload(page: [u8], values: [F64]) {
  var index = 0
  for line in page.split('\n') {
    if shortest.parse(line).bits() != values[index].bits() { panic("a value changed") }
    index += 1
  }

  if index != values.size { panic("a value was lost") }
}

fn report(job: Str, times: [Duration]) {
  total = times.sum(time => time.float_seconds())
  best = (times.min() else panic("no rounds")).float_seconds() * 1e9 / F64(count)
  Console.print("{job}: {total.to_fixed(2)} s, and {best.to_fixed(1)} ns a value in the best round")
}
