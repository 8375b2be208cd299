// Reads numbers of a hundred million digits, whose answers depend on the very last one, and
// units and runs of spaces that are as long.

import shortest

fn main() -> u8 {
  zeros = "0".repeat(100_000_000)
  spaces = " ".repeat(100_000_000)
  thin = "\u{2009}".repeat(30_000_000)
  is_right = shortest.parse("9007199254740993.{zeros}0") == 9007199254740992.0
    and shortest.parse("9007199254740993.{zeros}1") == 9007199254740994.0
    and shortest.parse("0.{zeros}13e100000001") == 1.3
    and shortest.parse("1e{zeros}2") == 100.0
    and shortest.parse_shifted("9007199254740993000.{zeros}0", 3) == 9007199254740992.0
    and shortest.parse_shifted("9007199254740993000.{zeros}1", 3) == 9007199254740994.0
    and shortest.parse_shifted("0.{zeros}13e99999971", -30) == 1.3
    and shortest.parse_with_unit("9007199254740993.{zeros}1 nm").value == 9007199254740994.0
    and shortest.parse_with_unit("1e{zeros}2{spaces}m{spaces}").unit == "m"
    and shortest.parse_with_unit("1.3{"°".repeat(50_000_000)}").unit.size == 100_000_000
    and shortest.parse_with_unit("1.3{thin}m{thin}").unit == "m"
    and shortest.parse_with_unit("1.3 a{thin}b").unit.size == thin.size + 2
    and shortest.parse_with_unit("1.3{" m".repeat(50_000_000)}").unit.size == 99_999_999

  if is_right { return 0 }
  Log.line("a long number was misread")
  1
}
