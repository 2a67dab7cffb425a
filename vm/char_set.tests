test "a set has just the characters that it was made of" (chars: Text, other: Char) {
  set = CharSet.of(chars)
  for char in chars.chars { expect set.has(char) }
  expect set.has(other) == chars.char_list().has(other)
}

test "neighbors aren't confused at the edges of ASCII" {
  member = each(0, 63, 64, 127, 128, 129)
  set = CharSet.of("{Char(u8(member))}")
  for code in 0..256 { expect set.has(Char(u8(code))) == (code == member) }
}
