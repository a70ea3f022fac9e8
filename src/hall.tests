test "a game that's called off leaves its players seated, and other tables playing" {
  var state = Hall {}, tx = Tx.for_test()
  for table_name in ["one", "two"] {
    client = state.connect()
    state.join(edit tx, client, "ann", table_name)
    for move in [Move.robots(1), :start] { state.play(edit tx, client, move) }
    _ = state.take_outbox(client)
  }

  state.call_off(edit tx, "one")
  expect state.take_outbox(0).text.contains("called off. Sorry.\nAt table one: ann, aesop.\n")
  expect not state.has_output(1)
  expect state.due_tables(Clock.monotonic() + 1h) == ["two"]
}

test "a table that isn't due, or has closed, is left alone" {
  var state = Hall {}, tx = Tx.for_test()
  client = state.connect()
  state.join(edit tx, client, "ann", "den")
  for move in [Move.robots(1), :start] { state.play(edit tx, client, move) }
  _ = state.take_outbox(client)

  state.advance(edit tx, "den")
  expect not state.has_output(client)

  for _ in 0..2 { state.disconnect(edit tx, client) }
  state.advance(edit tx, "den")
  state.call_off(edit tx, "den")
  expect state.rooms.is_empty() and state.clients.is_empty()
}

test "an outbox holds 64 KB, and then only a goodbye" {
  var state = Hall {}, tx = Tx.for_test()
  client = state.connect()
  full = "x".repeat(65_536)
  state.tell(edit tx, client, full)
  expect state.take_outbox(client) == Outbox { text: full }

  for text in [full, "y", "z"] { state.tell(edit tx, client, text) }
  expect state.take_outbox(client)
    == Outbox { text: "{full}You fell too far behind. Goodbye.\n", is_last: true }
}
