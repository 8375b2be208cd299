// The two halves of the word don't affect each other, so this tries all that each can hold.
test "every group of four digits is spread, in both halves of the word" {
  for high in u64(0)..10_000 {
    n = high * 10_000 + (9_999 - high)
    expect (spread(n) | eight_zeros).le_bytes()[..] == n.zero_pad(8).bytes
  }
}
