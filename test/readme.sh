#!/bin/sh
# Tests README.md's examples as they're written there, since callers copy them.
set -eu

package=$(pwd)
mkdir -p tmp
example=tmp/readme_units.stet
program=$(mktemp -d)
trap 'rm -rf "$example" "$program"' EXIT

# Prints the block that's under the heading $1 and is marked as $2.
block() {
  sed -n "/^## $1\$/,/^## /p" "$package/README.md" | sed -n '/^```'"$2"'$/,/^```$/p' | sed '1d; $d'
}

# The first example runs in a new program, as a newcomer would run it.
(
  cd "$program"
  stet new . tool empty >/dev/null
  stet add "$package" kites/shortest
  block 'Print a value and read it back' stet >src/main.stet
  stet run src/main.stet >printed.txt
  block 'Print a value and read it back' text | diff - printed.txt
)

echo 'import shortest' >"$example"
block Units stet >>"$example"
cat >>"$example" <<'END'

test "the example gives meters for m, mm or no unit" {
  for text in ["700.1 mm", "700.1\u{a0}mm"] { expect meters(text) == 0.7001 }
  for text in ["1.3 m", "1.3"] { expect meters(text) == 1.3 }
}

test "the example fails for another unit" {
  for text in ["70.01 cm", "700.1 MM", "700.1 mm # spine"] { expect meters(text) fails }
}

test "the example never guesses what a unit means" (start: Text, end: Text) {
  for text in ["2 {start}", "2 {start}m{end}", "2 mm{end}"] {
    length = meters(text) catch _ { continue }
    unit = shortest.parse_with_unit(text).unit.utf8_lossy()
    expect (unit, length) == ("mm", 0.002) or unit is "m" | "" and length == 2.0
  }
}
END

stet test "$example" --only "the example"
