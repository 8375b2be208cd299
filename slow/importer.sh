#!/bin/sh
# Adds this package to a new program, and proves that program's claims about it. An importer proves
# again whatever it relies on, from the public names alone and without the files in proofs/found/.
set -eu

package=$(cd "$(dirname "$0")/.." && pwd)
program=$(mktemp -d)
trap 'rm -rf "$program"' EXIT
cd "$program"
stet new . tool empty >/dev/null
stet add "$package" kites/shortest

cat >src/main.stet <<'END'
import kites/shortest

fn reload(value: F64) -> F64 {
  claim succeeds

  text = shortest.to_text(value)
  proof shortest.reads_back(value, text)
  shortest.parse(text)
}

fn main() { Console.print(shortest.to_text(reload(1.3))) }
END

stet prove --thorough
