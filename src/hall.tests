import random

// Starts a game against a robot. Returns its client and their key.
fn Hall.start_solo(edit self, edit tx: Tx, table_name: Name) -> (ClientId, Text) {
  client = @connect()
  @join(edit tx, client, "ann", table_name)
  for move in [Move.robots(1), :start] { @play(edit tx, client, move) }
  (client, key_in(@take_outbox(client).text))
}

fn key_in(text: Str) -> Text {
  line = text.lines().first_where(each => each.contains("rejoin")) else panic("no key in {text}")
  line.last_bytes(12)
}

// Starts a game against a robot and drops it. Returns whether its table is kept.
fn Hall.is_dropped_game_kept(edit self, edit tx: Tx, table_name: Name) -> Bool {
  (client, _) = @start_solo(edit tx, table_name)
  @disconnect(edit tx, client, :cut_off)
  @rooms.has(table_name)
}

test "a game that's called off leaves its players seated, and other tables playing" {
  var state = Hall {}, tx = Tx.for_test()
  (first, _) = state.start_solo(edit tx, "one")
  (second, _) = state.start_solo(edit tx, "two")

  state.call_off(edit tx, "one")
  expect state.take_outbox(first).text.contains("called off. Sorry.\nAt table one: ann, aesop.\n")
  expect not state.has_output(second)
  expect state.due_tables(Clock.monotonic() + 1h) == ["two"]
}

test "a table that isn't due, or has closed, is left alone" {
  var state = Hall {}, tx = Tx.for_test()
  (client, _) = state.start_solo(edit tx, "den")
  state.advance(edit tx, "den")
  expect not state.has_output(client)

  for _ in 0..2 { state.disconnect(edit tx, client, :chosen) }
  state.advance(edit tx, "den")
  state.call_off(edit tx, "den")
  expect state.rooms.is_empty() and state.clients.is_empty()
}

test "an outbox holds 64 KB, and then only a goodbye" {
  var state = Hall {}, tx = Tx.for_test()
  client = state.connect()
  full = "x".repeat(65_536)
  state.tell(edit tx, client, full)
  expect state.take_outbox(client) == Outbox { text: full }

  for text in [full, "y", "z"] { state.tell(edit tx, client, text) }
  expect state.take_outbox(client)
    == Outbox { text: "{full}You fell too far behind. Goodbye.\n", is_last: true }
}

test "a table closes if its game is called off while everyone is held" {
  var state = Hall {}, tx = Tx.for_test()
  (client, _) = state.start_solo(edit tx, "den")
  state.disconnect(edit tx, client, :cut_off)
  state.call_off(edit tx, "den")
  expect state.rooms.is_empty() and state.unattended.is_empty()
}

test "a hold and a deadline that are noticed together take effect in their own order" {
  (drop_time, is_held_to_the_end) = each((149_999ms, false), (150s, true), (150_001ms, true))
  var state = Hall {}, tx = Tx.for_test()
  (ann, bo) = (state.connect(), state.connect())
  state.join(edit tx, ann, "ann", "den")
  state.join(edit tx, bo, "bo", "den")
  state.play(edit tx, ann, :start)
  _ = tasks.sleep(drop_time)
  state.disconnect(edit tx, ann, :cut_off)
  _ = state.take_outbox(bo)

  _ = tasks.sleep(91s)
  for _ in 0..2 { state.advance(edit tx, "den") }
  seen = state.take_outbox(bo).text
  expect seen.contains("ann leaves the table.") and seen.contains("the hunt")
  expect seen.starts_with("\n== Round 1 of 3: the hunt") == is_held_to_the_end
}

test "1,000 tables are kept with nobody connected, and a further one closes at once" {
  set_time_limit(120s)
  var state = Hall {}, tx = Tx.for_test()
  (first, key) = state.start_solo(edit tx, "first")
  _ = tasks.sleep(200s)
  state.disconnect(edit tx, first, :cut_off)
  for i in 0..999 { expect state.is_dropped_game_kept(edit tx, "t{i}") }
  expect not state.is_dropped_game_kept(edit tx, "extra")

  // A held seat doesn't count while someone is still there, however they then go.
  for parting in Parting.all {
    (ann, bo) = (state.connect(), state.connect())
    state.join(edit tx, ann, "ann", "den")
    state.join(edit tx, bo, "bo", "den")
    state.play(edit tx, ann, :start)
    state.disconnect(edit tx, ann, :cut_off)
    expect state.rooms.at("den").is_anyone_held()
    state.disconnect(edit tx, bo, parting)
    expect not state.rooms.has("den")
  }

  // A kept table survives its deadline, and a return to it makes room for one more.
  _ = tasks.sleep(40s)
  expect state.due_tables(Clock.monotonic()) == ["first"]
  state.advance(edit tx, "first")
  client = state.connect()
  state.rejoin(edit tx, client, "ann", "first", key)
  expect state.is_dropped_game_kept(edit tx, "extra")
  expect not state.is_dropped_game_kept(edit tx, "late")

  _ = tasks.sleep(50s)
  for table_name in state.due_tables(Clock.monotonic()) { state.advance(edit tx, table_name) }
  expect state.rooms.keys().sorted() == ["extra", "first"]
  expect state.is_dropped_game_kept(edit tx, "late")
}

// A seat as the rules see it. It has no client while it's held or a robot plays it.
data ModelSeat { name: Name, table_name: Name, key: Text, client: ClientId? }

test "only its key moves a seat, and only its one client is sent anything" (seed: Int) {
  set_time_limit(120s)
  var state = Hall {}, tx = Tx.for_test(), rng = random.new(seed)
  var seats = List<ModelSeat>(), clients = List<ClientId>()
  for table_name in ["one", "two"] {
    host = state.connect()  // who stays, so that the table does
    state.join(edit tx, host, "host", table_name)
    for name in ["ann", "bo"] {
      client = state.connect()
      state.join(edit tx, client, name, table_name)
      seats.push(ModelSeat {
        name,
        table_name,
        key: key_in(state.take_outbox(client).text),
        client,
      })

      clients.extend([client, state.connect()])
    }

    state.play(edit tx, host, :start)
  }

  for _ in 0..200 {
    _ = tasks.sleep(1s * rng.between(1, 4))
    at = rng.below(clients.size)
    client = clients[at]
    own = seats.find_where(seat => seat.client == client)
    if rng.chance(0.2) {
      state.disconnect(edit tx, client, Parting.all[rng.below(2)])
      clients[at] = state.connect()
      if own is some(seat) { seats[seat].client = none }
    } else {
      key = copy seats[rng.below(4)].key
      edit wanted = seats[rng.below(4)]
      var draft = copy state
      if key != wanted.key {
        expect draft.rejoin(edit tx, client, wanted.name, wanted.table_name, key) fails no_such_seat
      } else if own is not none {
        expect draft.rejoin(edit tx, client, wanted.name, wanted.table_name, key) fails Refused {
          ..,
        }
      } else {
        state.rejoin(edit tx, client, wanted.name, wanted.table_name, key)
        if replace(edit wanted.client, client) is some(displaced) {
          expect state.take_outbox(displaced).text
            .ends_with("Your seat was taken back from another connection.\n")
        }
      }
    }

    for table_name in state.due_tables(Clock.monotonic()) { state.advance(edit tx, table_name) }
    for each in clients {
      table_name = seats.first_where(seat => seat.client == each)?.table_name
      text = state.take_outbox(each).text
      expect state.clients.at(each).table_name == table_name
      expect (text == "" or table_name is not none)
        and seats.all(seat => not text.contains(seat.key))
    }
  }
}
