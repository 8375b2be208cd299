import system { FakeDisk }
import server/scenarios { CommandResult, run_command, write_file }
import ./plan { BadLine, Measure, Plan }

fn bits_of(measures: [Measure]) -> List<(Text, u64)> {
  measures.map(measure => (measure.name, measure.value.bits()))
}

test "each saved plan loads with every bit intact"
    with Fs, Disk, FileInfo, FileControl = FakeDisk.new() {
  save("plans")
  for (name, kite) in kites.all() {
    loaded = plan.decode(io.read_text("plans/{name}.kite"))
    expect bits_of(loaded.measures) == bits_of(kite.measures)
  }
}

test "a saved plan shows what was typed" with Fs, Disk, FileInfo, FileControl = FakeDisk.new() {
  save("plans")
  expect io.read_text("plans/diamond.kite").starts_with("spine = 1.3\ncross spar = 1.1\n")
  expect io.read_text("plans/delta.kite").ends_with("left tow offset = -0\n")
}

test "a line that isn't a measure is reported" {
  expect plan.decode("spine = 1.3\n\nspar = 1,1\n") fails BadLine { number: 3, .. }
  expect plan.decode("spine 1.3") fails BadLine { number: 1, .. }
  expect plan.decode("\u{feff}spine = 1.3\n\u{feff}spar = 1.1") fails BadLine { number: 2, .. }
}

test "a line with a second = is refused, and not read as some other number" {
  for line in ["spar = 1=3", "spine = 1.3 spar = 1.1", "spine = 1.3  # was = 1.2"] {
    expect plan.decode(line) fails BadLine { number: 1, .. }
  }
}

test "a plan has no comments" {
  expect plan.decode("# the spars") fails BadLine { number: 1, .. }
  expect plan.decode("#spine = 1.2 m # old").measures
    == [Measure { name: "#spine", value: 1.2, unit: "m # old" }]
}

test "any plan loads as it was saved, apart from a NaN's bits" (kite: Plan) {
  loaded = plan.decode(kite.encode().utf8_lossy()).measures
  expect loaded.size == kite.measures.size
  for i, saved in kite.measures {
    expect (loaded[i].name, loaded[i].unit) == (saved.name, saved.unit)
    if saved.value.is_nan() {
      expect loaded[i].value.is_nan()
    } else {
      expect loaded[i].value.bits() == saved.value.bits()
    }
  }
}

// A unit can only follow the last digit.
test "with any stray character in it, a value is read whole, given a unit or refused" {
  for at in 0..=4 {
    for byte in u8(0)..128 {
      if byte == '\n' { continue }
      written = "{"1.25"[..at]}{Char(byte)}{"1.25"[at..]}"
      line = "spar = {written}"
      if written.trim().to_float() is some(value) {
        expect plan.decode(line).measures == [Measure { name: "spar", value }]
        expect bits_of(plan.decode(line).measures) == [("spar", value.bits())]
      } else if at == 4 and not is_control(Char(byte)) and byte is not 'e' | 'E' | '=' {
        value = written[..at].to_float() else never
        expect plan.decode(line).measures == [Measure { name: "spar", value, unit: written[at..] }]
      } else {
        expect plan.decode(line) fails BadLine { number: 1, .. }
      }
    }
  }
}

test "load and list end a measure's line with its unit" with scenarios {
  scenarios.run(main, autostart: false, () => {
    write_file("units.kite", "spine = 1.3 m\nwashout = -1.5°\ncells = 2\n")
    expect run_command("load units.kite").stdout.lines() == [
      "spine             1.3                  3ff4cccccccccccd m",
      "washout           -1.5                 bff8000000000000 °",
      "cells             2                    4000000000000000",
    ]

    expect run_command("list units.kite 2").stdout.lines() == [
      "spine     1.30 m",
      "washout  -1.50 °",
      "cells     2.00",
    ]

    write_file("odd.kite", "sail = 7.7  sq ft \r\nlift = inf N\r\ncloth = 42g\u{202e}/m²")
    expect run_command("list odd.kite 1").stdout.lines()
      == ["sail    7.7 sq ft", "lift    inf N", "cloth  42.0 g\u{fffd}/m²"]
  })
}

test "list shows the delta plan with its points in one column" with scenarios {
  scenarios.run(main, autostart: false, () => {
    expect run_command("save plans").exit_code == 0
    expect run_command("list plans/delta.kite 3") == CommandResult {
      stdout: """
        span               2.400
        keel               0.950
        wing spar          1.531
        spreader           0.800
        washout           -1.500
        right tow offset   0.000
        left tow offset    0.000

        """,
    }
  })
}

test "list lines up any names and sizes" with scenarios {
  scenarios.run(main, autostart: false, () => {
    write_file("odd.kite", "凧 = 99.96\nthe line from the bridle = -1e6\nlift = inf\n")
    expect run_command("list odd.kite 1").stdout.lines() == [
      "凧                             100.0",
      "the line from the bridle  -1000000.0",
      "lift                             inf",
    ]

    write_file("one.kite", "keel = 0.95")
    expect run_command("list one.kite 0").stdout == "keel  1\n"
    expect run_command("list one.kite 400").stdout == "keel  0.95{"0".repeat(398)}\n"

    write_file("empty.kite", "")
    expect run_command("list empty.kite 3") == CommandResult {}
  })
}

test "list shows both measures that have one name" with scenarios {
  scenarios.run(main, autostart: false, () => {
    write_file("twice.kite", "spar = 1.1\nspar = 1.2 m\n")
    expect run_command("list twice.kite 2")
      == CommandResult { stdout: "spar  1.10\nspar  1.20 m\n" }
  })
}

test "load cuts neither a long name nor a long number" with scenarios {
  scenarios.run(main, autostart: false, () => {
    write_file("long.kite", "the line from the bridle = -2.2250738585072014e-308 m\n")
    expect run_command("load long.kite") == CommandResult {
      stdout: "the line from the bridle -2.2250738585072014e-308 8010000000000000 m\n",
    }
  })
}

test "bad places get the usage message" with scenarios {
  scenarios.run(main, autostart: false, () => {
    write_file("one.kite", "keel = 0.95")
    for places in ["401", "-1", "two", "1.5", "''", "", "3 4", "99999999999999999999"] {
      answer = run_command("list one.kite {places}")
      expect (answer.exit_code, answer.stdout) == (2, "")
      expect answer.stderr.starts_with("usage: kites ")
    }
  })
}

fn saved(name: Str) -> List<u8> {
  (kites.all().first_where(kite => kite.0 == name) else never).1.encode()
}

fn zeroed(file: [u8], start: Size, end: Size) -> List<u8> {
  concat([file[..start], List.filled(end - start, u8(0)), file[end..]])
}

// Returns how `load` and `list` each end.
fn load_and_list(file: [u8]) -> List<CommandResult> {
  write_file("plan.kite", file)
  [run_command("load plan.kite"), run_command("list plan.kite 3")]
}

test "load and list say why a line isn't a measure" with scenarios {
  scenarios.run(main, autostart: false, () => {
    for (line, reason) in [
      ("spine 1.3", "there's no ="),
      ("spar = 1.1 m = 3", "1.1 m = 3 isn't a number"),
      ("spine =\u{a0}700.1 mm", "\u{a0}700.1 mm isn't a number"),
      ("a\u{1b}[K = 1 m", "the name isn't valid"),
    ] {
      for answer in load_and_list("{line}\n") {
        expect answer == CommandResult { exit_code: 1, stderr: "error: line 1: {reason}\n" }
      }
    }
  })
}

test "a plan with a control character in a name or a unit is refused" with scenarios {
  scenarios.run(main, autostart: false, () => {
    delta = saved("delta")
    for file in [
      zeroed(delta, 20, delta.size),
      zeroed(delta, 13, 59),
      concat(["span = 2.4\nkeel\u{1b}[K = 0.95\n"]),
      concat(["span = 2.4\nkeel = 0.95 m\u{1b}[K\n"]),
    ] {
      for answer in load_and_list(file) {
        expect (answer.exit_code, answer.stdout) == (1, "")
        expect answer.stderr.starts_with("error: line 2: ")
      }
    }
  })
}

test "no run of zero bytes goes unnoticed, wherever it is" (kite: Plan, a: Size, b: Size) {
  for file in [saved("delta"), kite.encode()] {
    if file.is_empty() { continue }
    start = a % file.size
    damaged = zeroed(file, start, start + 1 + b % (file.size - start))
    line = file[..start].count(byte => byte == '\n') + 1
    expect plan.decode(damaged.utf8_lossy()) fails BadLine { number, .. } and number == line
  }
}

fn is_control(char: Char) -> Bool { Int(char) < 0x20 or 0x7f <= Int(char) <= 0x9f }

test "no control character in a plan reaches the terminal" with scenarios {
  scenarios.run(main, autostart: false, () => {
    line = "a b = 1 m s"
    for control in "\u{0}\u{8}\t\u{b}\r\u{1b}\u{7f}\u{85}\u{9b}".chars {
      for at in 0..=line.size {
        for answer in load_and_list("{line[..at]}{control}{line[at..]}\n") {
          shown = answer.stdout + answer.stderr
          expect not shown.chars.any(char => char != '\n' and is_control(char))
        }
      }
    }
  })
}

test "a plan that ends in the middle of a measure loads, with a warning" with scenarios {
  scenarios.run(main, autostart: false, () => {
    diamond = saved("diamond")
    cut = diamond[..diamond.size - 4]
    ended = load_and_list(concat([cut, "\n"]))
    for i, answer in load_and_list(cut) {
      expect (answer.exit_code, answer.stdout) == (0, ended[i].stdout)
      expect answer.stdout.lines().size == 6
      expect answer.stderr.lines().size == 1
      expect answer.stderr.contains("line 6") and answer.stderr.contains("may be cut short")
    }

    for answer in load_and_list(diamond) + load_and_list("") {
      expect (answer.exit_code, answer.stderr) == (0, "")
    }
  })
}

test "wherever a plan is cut, it's refused, warned of, or has only whole measures" with scenarios {
  scenarios.run(main, autostart: false, () => {
    file = "\u{feff}\nspan = 2.45 m\r\n \n\tskin = 4.5e-5\ntilt = 12°\n\u{a0} ".bytes
    whole = plan.decode(file.utf8_lossy()).measures
    for size in 0..=file.size {
      cut = file[..size]
      (_, last_line) = cut.cut_last('\n')
      number = cut.count(byte => byte == '\n') + 1
      for answer in load_and_list(cut) {
        if cut.utf8() is none or (plan.decode(cut.utf8_lossy()) catch _ { none }) is none {
          expect (answer.exit_code, answer.stdout) == (1, "")
          expect not answer.stderr.contains("may be cut short")
        } else if (last_line else cut).has('=') {
          expect (answer.exit_code, answer.stderr.lines().size) == (0, 1)
          expect answer.stderr.contains("line {number} may be cut short")
        } else {
          expect (answer.exit_code, answer.stderr) == (0, "")
          expect plan.decode(cut.utf8_lossy()).measures == whole[..answer.stdout.lines().size]
        }
      }
    }
  })
}
