// Reads numbers of a hundred million digits, whose answers depend on the very last one.

import shortest

fn main() -> u8 {
  zeros = "0".repeat(100_000_000)
  is_right = shortest.parse("9007199254740993.{zeros}0") == 9007199254740992.0
    and shortest.parse("9007199254740993.{zeros}1") == 9007199254740994.0
    and shortest.parse("0.{zeros}13e100000001") == 1.3
    and shortest.parse("1e{zeros}2") == 100.0
    and shortest.parse_shifted("9007199254740993000.{zeros}0", 3) == 9007199254740992.0
    and shortest.parse_shifted("9007199254740993000.{zeros}1", 3) == 9007199254740994.0
    and shortest.parse_shifted("0.{zeros}13e99999971", -30) == 1.3

  if is_right { return 0 }
  Log.line("a long number was misread")
  1
}
