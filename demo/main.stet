// Saves made-up kite plans, loads them again, and lists their measures with set places.

import io
import shortest { Format, Places }
import unicode
import ./kites
import ./plan

fn main() -> u8 {
  match Env.args() {
    ["save", folder] => save("{folder}")
    ["load", file] => load("{file}")
    ["list", file, places] => list("{file}", parse_places(places) else return usage())
    else => return usage()
  }

  0
}

// Returns the exit code.
fn usage() -> u8 {
  Log.line("usage: kites save FOLDER, kites load FILE, or kites list FILE PLACES (0 to 400)")
  2
}

fn parse_places(text: Str) -> Places? { Places.of(try text.to_int()) }

fn save(folder: Path) {
  io.make_folders(folder)
  for (name, kite) in kites.all() {
    io.save("{folder}/{name}.kite", kite.encode())
    Console.print("saved {name}.kite")
  }
}

// A plan that's typed by hand often lacks its last line end, so that only gets a warning.
fn read_plan(file: Path) -> plan.Plan {
  text = io.read_text(file)
  kite = plan.decode(text)
  if plan.unended_line(text) is some(number) {
    Log.line("warning: line {number} may be cut short, since it has no line end")
  }

  kite
}

// Shows each measure beside the bits that it was loaded as.
fn load(file: Path) {
  for measure in read_plan(file).measures {
    text = shortest.to_text(measure.value)
    bits = measure.value.bits().hex(16)
    Console.print("{measure.name.pad_end(17)} {text.pad_end(20)} {bits}{measure.suffix()}")
  }
}

// Every number has the same places, so aligning them on the right lines up their points. The
// units aren't a column, since they follow after just one space.
fn list(file: Path, places: Places) {
  measures = read_plan(file).measures
  rows = measures.map(measure => row_for(measure, places))
  for i, line in unicode.format_table(rows, [:left, :right]).lines() {
    unit = measures[i].unit
    if unit.is_empty() { Console.print(line) } else { Console.print("{line} {printable(unit)}") }
  }
}

// Replaces the marks that change the text's direction, as the table does in a name.
fn printable(text: Str) -> Text { unicode.format_table([[text]], []).trim_suffix("\n") }

fn row_for(measure: plan.Measure, places: Places) -> List<Text> {
  [measure.name, shortest.to_rounded_text(measure.value, Format { places })]
}
