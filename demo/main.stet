// Saves made-up kite plans, and loads them again.

import io
import shortest
import ./kites
import ./plan

fn main() -> u8 {
  match Env.args() {
    ["save", folder] => save("{folder}")
    ["load", file] => load("{file}")
    else => {
      Log.line("usage: kites save FOLDER, or kites load FILE")
      return 2
    }
  }

  0
}

fn save(folder: Path) {
  io.make_folders(folder)
  for (name, kite) in kites.all() {
    io.save("{folder}/{name}.kite", kite.encode())
    Console.print("saved {name}.kite")
  }
}

// Shows each measure beside the bits that it was loaded as.
fn load(file: Path) {
  for measure in plan.decode(io.read_text(file)).measures {
    text = shortest.to_text(measure.value)
    Console.print("{measure.name.pad_end(17)} {text.pad_end(20)} {measure.value.bits().hex(16)}")
  }
}
