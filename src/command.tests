expect parse("  ") == :nothing
expect parse(" JOIN  Ann ") == :join("ann", "main")
expect parse("join ann den2") == :join("ann", "den2")
expect parse("join abcdefghijkl") == :join("abcdefghijkl", "main")

test "a name is short and plain" {
  name = each("abcdefghijklm", "2ann", "a:b", "a\u{1b}[2J", "zoë")
  expect parse("join {name}") fails Refused { .. }
  expect parse("join ann {name}") fails Refused { .. }
}

test "other lines are refused" {
  expect parse(each("dance", "join", "join a b c", "quit now")) fails Refused { .. }
}
