#!/bin/sh
# Adds this package to a new program, and proves that program's claims about it. An importer proves
# again whatever it relies on, from the public names alone and without the files in proofs/found/.
set -eu

package=$(cd "$(dirname "$0")/.." && pwd)
program=$(mktemp -d)
trap 'rm -rf "$program"' EXIT
cd "$program"
stet new . tool empty >/dev/null
stet add "$package" kites/shortest

cat >src/main.stet <<'END'
import kites/shortest

fn reload(value: F64) -> F64 {
  claim terminates
  claim succeeds
  claim if succeeds and shortest.division_is_correct() { identical(result, value) }

  text = shortest.to_text(value)
  proof shortest.reads_back(value, text)
  shortest.parse(text)
}

fn reload_from_buffer(value: F64) -> F64 {
  claim terminates
  claim never panics except ["deep recursion"]
  claim succeeds
  claim if succeeds and shortest.division_is_correct() { identical(result, value) }

  var buffer = [u8(0); shortest.max_size]
  size = shortest.write(value, edit buffer)
  proof shortest.reads_back(value, buffer[..size])
  shortest.parse(buffer[..size])
}

fn save(value: F64, edit page: [u8]) -> Size {
  claim never allocates
  claim never panics
  claim if page.size >= 24 { succeeds }
  claim if succeeds { page[result..] == (old page)[result..] } else { page == old page }

  shortest.write(value, edit page)
}

fn reload_rounded(value: F64, format: shortest.Format) -> F64 {
  require value.is_finite()
  claim terminates
  claim if shortest.holds_all_digits(value, format) { succeeds }
  claim if succeeds and shortest.holds_all_digits(value, format) and shortest.division_is_correct() {
    result.bits() == if value.bits() == 1 << 63 { 0 } else { value.bits() }
  }

  text = shortest.to_rounded_text(value, format)
  proof if shortest.holds_all_digits(value, format) {
    shortest.rounded_reads_back(value, format, text)
  }

  shortest.parse_shifted(text, format.shift)
}

fn save_rounded(value: F64, format: shortest.Format, edit page: [u8]) -> Size {
  claim never allocates
  claim never panics
  claim if page.size >= 741 { succeeds }
  claim if succeeds { page[result..] == (old page)[result..] } else { page == old page }

  shortest.write_rounded(value, format, edit page)
}

fn reload_with_unit(value: F64, unit: [u8]) -> F64 {
  claim terminates
  claim if shortest.is_unit(unit) { succeeds }
  claim if succeeds and shortest.is_unit(unit) and shortest.division_is_correct() {
    identical(result, value)
  }

  number = shortest.to_text(value)
  text = number.bytes + [' '] + unit
  proof if shortest.is_unit(unit) { shortest.reads_back_with_unit(value, number, unit, text) }
  shortest.parse_with_unit(text).value
}

fn main() {
  var page = [u8(0); 24]
  size = save(reload(reload_from_buffer(1.3)), edit page)
  Console.print(page[..size].utf8_lossy())

  format = shortest.Format { places: 1, shift: 3, direction: :up }
  rounded_size = save_rounded(reload_rounded(0.7001, format), format, edit page)
  Console.print(page[..rounded_size].utf8_lossy())
  Console.print(shortest.to_text(reload_with_unit(1.3, "m")))
}
END

stet prove --thorough --fresh
