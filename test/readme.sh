#!/bin/sh
# Tests the example under "Units" in README.md as it's written there, since callers copy it.
set -eu

mkdir -p tmp
example=tmp/readme_units.stet
trap 'rm -f "$example"' EXIT

echo 'import shortest' >"$example"
sed -n '/^## Units$/,/^```$/p' README.md | sed '1,/^```stet$/d; $d' >>"$example"
cat >>"$example" <<'END'

test "the example gives meters for m, mm or no unit" {
  for text in ["700.1 mm", "700.1\u{a0}mm"] { expect meters(text) == 0.7001 }
  for text in ["1.3 m", "1.3"] { expect meters(text) == 1.3 }
}

test "the example fails for another unit" {
  for text in ["70.01 cm", "700.1 MM", "700.1 mm # spine"] { expect meters(text) fails }
}

test "the example never guesses what a unit means" (start: Text, end: Text) {
  for text in ["2 {start}", "2 {start}m{end}", "2 mm{end}"] {
    length = meters(text) catch _ { continue }
    unit = shortest.parse_with_unit(text).unit.utf8_lossy()
    expect (unit, length) == ("mm", 0.002) or unit is "m" | "" and length == 2.0
  }
}
END

stet test "$example" --only "the example"
