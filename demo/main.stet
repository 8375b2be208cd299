// Saves made-up kite plans, loads them again, and lists their measures with set places.

import io
import shortest { Format, Places }
import unicode
import ./kites
import ./plan { Measure }

fn main() -> u8 {
  match Env.args() {
    ["save", folder] => save("{folder}")
    ["load", file] => load("{file}")
    ["list", file, places] => list("{file}", parse_places(places) else return usage())
    else => return usage()
  }

  0
}

// Returns the exit code.
fn usage() -> u8 {
  Log.line("usage: kites save FOLDER, kites load FILE, or kites list FILE PLACES (0 to 400)")
  2
}

fn parse_places(text: Str) -> Places? { Places.of(try text.to_int()) }

fn save(folder: Path) {
  io.make_folders(folder)
  for (name, kite) in kites.all() {
    io.save("{folder}/{name}.kite", kite.encode())
    Console.print("saved {name}.kite")
  }
}

// A plan that's typed by hand often lacks its last line end, so that only gets a warning.
fn read_measures(file: Path) -> List<Measure> {
  decoded = plan.decode(io.read_text(file))
  if decoded.unended_line is some(number) {
    Log.line("warning: line {number} may be cut short, since it has no line end")
  }

  decoded.measures
}

// Shows each measure beside the bits that it was loaded as.
fn load(file: Path) {
  for measure in read_measures(file) {
    text = shortest.to_text(measure.value)
    bits = measure.value.bits().hex(16)
    Console.print("{measure.name.pad_end(17)} {text.pad_end(20)} {bits}{measure.suffix()}")
  }
}

// Every number has the same places, so aligning them on the right lines up their points. The
// units aren't a column, since they follow after just one space.
fn list(file: Path, places: Places) {
  measures = read_measures(file)
  rows = measures.map(measure => row_for(measure, places))
  for i, line in unicode.format_table(rows, [:left, :right]).lines() {
    Console.print("{line}{printable(measures[i].suffix())}")
  }
}

// Cleans a text just as the table cleans a name, by replacing some marks of direction and dropping
// others. `unicode` only offers that as part of a table, and a copy of its rule could drift. Most
// units are ASCII, which has no such marks, so they skip that work.
fn printable(take text: Text) -> Text {
  if text.is_ascii() { text } else { unicode.format_table([[text]], []).trim_suffix("\n") }
}

fn row_for(measure: Measure, places: Places) -> List<Text> {
  [measure.name, shortest.to_rounded_text(measure.value, Format { places })]
}
