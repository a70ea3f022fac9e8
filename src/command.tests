expect parse("  ") == :nothing
expect parse(" JOIN  Ann ") == :join("ann", "main")
expect parse("join ann den2") == :join("ann", "den2")
expect parse("join abcdefghijkl") == :join("abcdefghijkl", "main")

expect parse("Rejoin Ann DEN 0A1b2C3d4E5f") == :rejoin("ann", "den", "0a1b2c3d4e5f")

test "a rejoin needs three words, and an impossible name matches no seat" {
  expect parse(each("rejoin", "rejoin ann key", "rejoin ann den key more")) fails Refused {
    reason: "Write: rejoin NAME TABLE KEY.",
  }

  expect parse(each("rejoin 2ann den key", "rejoin ann d:n key")) fails no_such_seat
}

test "a name is short and plain" {
  name = each("abcdefghijklm", "2ann", "a:b", "a\u{1b}[2J", "zoë")
  expect parse("join {name}") fails Refused { .. }
  expect parse("join ann {name}") fails Refused { .. }
}

test "other lines are refused" {
  expect parse(
    each("dance", "join", "join a b c", "quit now", "robots", "robots -1")
  ) fails Refused { .. }
}

expect parse("price A 0 10 e 100 100")
  == :play(:price([(0, Quote { bid: 0, ask: 10 }), (4, Quote { bid: 100, ask: 100 })]))

test "a bad price refuses its whole line" {
  bad = each(
    "b 30",
    "f 30 40",
    "b 30 41",
    "b 31 30",
    "b -1 5",
    "b 95 101",
    "b 1 99999999999999999999",
  )
  expect parse("price a 30 40 {bad}") fails Refused { .. }
}

test "a trade's count and preposition are optional" {
  one = Trade { side: :buy, tickets: 1, slot: 1, maker: "ann" }
  expect parse(each("buy B ann", "buy b from Ann", "buy 1 B ann")) == :play(:trade(one))
  expect parse("sell 3 B to ann") == :play(:trade(Trade { ..one, side: :sell, tickets: 3 }))
  expect parse("buy B from from") == :play(:trade(Trade { ..one, maker: "from" }))
}

test "a muddled trade is refused" {
  rest = each("", "2", "b", "0 b ann", "4 b ann", "-1 b ann", "2x b ann", "b to ann", "b ann bo cy")
  expect parse("buy {rest}") fails Refused { .. }
}

expect parse(each("give 50 to bo", "GIVE 50 Bo", "give 050 TO bo")) == :play(:give(50, "bo"))
expect parse(each("give 1 to", "give 1 to to")) == :play(:give(1, "to"))

test "a muddled gift is shown how to write one" {
  rest = each(
    "",
    "50",
    "0 to bo",
    "-5 to bo",
    "+5 to bo",
    "1.5 to bo",
    "50 from bo",
    "bo 50",
    "to bo",
    "50 to bo cy",
    "50 to 2bo",
    "50 to b\u{1b}[2J",
  )
  expect parse("give {rest}") fails Refused { reason: "Write it like this: give 50 to ann." }
}
