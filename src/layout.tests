// The groups don't affect each other, so this tries all that each can hold.
test "every group of four digits is spread, in each quarter of the row" {
  for group in u64(0)..10_000 {
    eight = group * 10_000 + (9_999 - group)
    for n in [eight * 100_000_000 + eight, group * 1_000_000_000_000 + group * 10_000] {
      expect spread(n).reversed() == n.zero_pad(16).bytes
    }
  }
}
