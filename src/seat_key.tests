test "keys have 12 characters, each of which can be any letter or digit, and don't repeat" {
  keys = List.filled_by(1000, _ => SeatKey().text)
  expect Set.of(keys).size == 1000
  expect keys.all(key => key.size == 12 and key.bytes.all(b => b is 'a'..='z' | '0'..='9'))
  for at in 0..12 { expect Set.of(keys.map(key => key[at])).size == 36 }
}

test "only the whole key matches" {
  key = SeatKey { text: "abcdef123456" }
  expect key.matches("abcdef123456")
  expect not key.matches(each("", "abcdef12345", "abcdef1234567", "abcdef123450", "xbcdef123456"))
}
