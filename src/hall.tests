test "a game that's called off leaves its players seated, and other tables playing" {
  var state = Hall {}, tx = Tx.for_test()
  for table_name in ["one", "two"] {
    client = state.connect()
    state.join(edit tx, client, "ann", table_name)
    for move in [Move.robots(1), :start] { state.play(edit tx, client, move) }
    _ = state.take_outbox(client)
  }

  state.call_off(edit tx, "one")
  expect state.take_outbox(0).text.contains("called off. Sorry.\nAt table one: ann, aesop.\n")
  expect not state.has_output(1)
  expect state.due_tables(Clock.monotonic() + 1h) == ["two"]
}
