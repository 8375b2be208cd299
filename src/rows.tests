test "only the ten digits pass for digits, in each lane" {
  for lane in 0..16 {
    for byte in u8(0)..=255 {
      var text = [u8('5'); 16]
      text[lane] = byte
      picked = pick(text, [pick_mark + u8(lane); 16])
      expect are_digits(picked, [u8(0); 16]) == byte.is_digit()
      expect are_digits([u8(0); 16], values(text)) == byte.is_digit()
    }
  }
}

test "32 digits are added up in four groups of eight" (a: u32, b: u32, c: u32, d: u32) {
  numbers = [a, b, c, d].map(n => 99_999_999 - n % 100_000_000)
  text = numbers.map(n => n.zero_pad(8)).join("").into_bytes()
  front = values(join(text.load_le64(0), text.load_le64(8)))
  back = values(join(text.load_le64(16), text.load_le64(24)))
  expect eights(front, back).load_le32s(n => n) == numbers
}
