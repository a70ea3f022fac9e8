// Leaving a game, being cut off from one, and coming back with a key.
import tasks
import server/scenarios { checkpoint, close, wait }
import ../main { with_server }
import ../manual
import ./helpers {
  ann_leaves, line_after, prices, receive, receive_at, receive_until, send, start_game, wait_until,
  way_back,
}

const no_match = "! No seat matches that name, table and key.\n"
const taken_back = "Your seat was taken back from another connection.\n"
const ann_is_cut_off = "ann is cut off. Their seat is held for 90 seconds.\n"

// Ann prices A and drops after 10 seconds, and Bo gets ready. Returns her line and when they began.
fn drop_while_pricing() -> (Text, Int) {
  anns_line = start_game(["ann", "bo"]).ways_back["ann"]
  start = checkpoint().at
  _ = send("ann", "price A 30 40")
  wait_until(start, 10s)
  close("ann")
  expect receive("bo") == ann_is_cut_off
  expect send("bo", "{prices(0, 0)}\nready").ends_with("bo is ready.\n")
  (anns_line, start)
}

// Begins Ann's first turn, and puts a bet on her slip. Returns her line and when the turn began.
fn begin_anns_turn() -> (Text, Int) {
  anns_line = start_game(["ann", "bo"]).ways_back["ann"]
  _ = send("ann", "{prices(30, 40)}\nready")
  _ = send("bo", "{prices(0, 0)}\nready\npass")
  start = checkpoint().at
  _ = send("ann", "buy 3 a bo")
  (anns_line, start)
}

test "a key takes its seat from a connection that's still open" with scenarios {
  with_server(() => {
    anns_line = start_game(["ann", "bo"]).ways_back["ann"]
    seen = send("ann2", anns_line.upper_ascii())
    expect seen.starts_with("{manual.welcome}ann is back.\n\n== Round 1 of 3: post your prices")
    expect seen.ends_with("240 seconds left.\nYou have no bets.\n")
    expect receive("ann") == taken_back
    expect send("ann", "look") == "! Sit down first: join NAME.\n"

    close("ann")
    wait(100s)
    expect receive("bo") == "ann is back.\n"
    expect send("ann2", "{prices(1, 2)}\nready").ends_with("ann is ready.\n")
  })
}

test "a key works outside a game, but not from a seat or once its own is freed" with scenarios {
  with_server(() => {
    anns_line = way_back(send("ann", "join ann den"))
    _ = send("bo", "join bo den\nrobots 1")
    _ = receive("ann")
    for name in ["ann", "bo"] {
      expect send(name, anns_line) == "! You're already at a table. Type leave first.\n"
      expect send(name, anns_line.replace(" ann ", " aesop ")) == no_match
    }

    expect send("ann2", anns_line)
      == "{manual.welcome}ann is back.\nAt table den: ann, bo, aesop.\n"
    expect receive("ann") == taken_back
    close("ann2")
    wait(1s)
    expect receive("bo") == "ann is back.\nann leaves the table.\n"
    expect send("ann", anns_line) == no_match
    expect way_back(send("ann", "join ann den")) != anns_line
    expect send("ann3", anns_line).ends_with(no_match)
  })
}

test "of the connections that use a key at once, just one is left with the seat" with scenarios {
  with_server(() => {
    anns_line = start_game(["ann", "bo"]).ways_back["ann"]
    _ = simulate(only: [], () => tasks.map_index(4, i => send("ann{i}", anns_line)))
    answers = ["ann", "ann0", "ann1", "ann2", "ann3"].map(name => send(name, "bets"))
    expect answers.count(answer => answer == "You have no bets.\n") == 1
    expect answers.count(answer => answer.ends_with("! Sit down first: join NAME.\n")) == 4
    expect receive("bo") == "ann is back.\n".repeat(4)
  })
}

test "neither a stranger's guesses nor a rival's rejoins keep a player out" with scenarios {
  set_time_limit(120s)
  with_server(() => {
    party = start_game(["ann", "bo"])
    (anns_line, bos_line) = (party.ways_back["ann"], party.ways_back["bo"])
    close("ann")
    _ = receive("bo")
    guesses = List.filled_by(1000, i => "rejoin ann den {i.zero_pad(12)}") + [
      bos_line.replace(" bo ", " ann "),
      anns_line.replace(" ann ", " cy "),
      anns_line.replace(" den ", " attic "),
    ]

    expect send("eve", guesses.join("\n")) == manual.welcome + no_match.repeat(1003)
    expect receive("bo") == ""

    for i in 1..=5 { expect send("bo{i}", bos_line).contains("bo is back.\n") }
    expect send("bo6", bos_line).contains("! That seat is being taken back too often.")
    expect send("ann", anns_line).contains("ann is back.\n")
    expect send("bo5", "bets") == "ann is back.\nYou have no bets.\n"
    expect send("bo6", "bets") == "! Sit down first: join NAME.\n"
  })
}

test "a player who is cut off while pricing comes back to their own prices" with scenarios {
  with_server(() => {
    (anns_line, start) = drop_while_pricing()
    wait_until(start, 60s)
    seen = send("ann", anns_line.upper_ascii())
    expect seen.contains("ann is back.\n") and receive("bo") == "ann is back.\n"
    expect line_after("  A  ", seen).words().list().last_items(2) == ["30", "40"]
    expect seen.count("?\n") == 4 and seen.ends_with(" 180 seconds left.\nYou have no bets.\n")

    expect receive_at("bo", start, 100s) == "" and receive("ann") == ""
    expect send("ann", "{prices(71, 77)}\nready").contains("71/77  71/77  71/77  71/77  71/77")
  })
}

test "a turn that ends during a hold is passed, and its slip is kept" with scenarios {
  with_server(() => {
    (anns_line, start) = begin_anns_turn()
    wait_until(start, 60s)
    close("ann")
    expect receive("bo") == ann_is_cut_off
    expect receive_at("bo", start, 120s).starts_with("ann runs out of time.\n")
    wait_until(start, 130s)
    seen = send("ann", anns_line)
    expect seen.contains("Your slip:\n  buy 3 A from bo") and seen.ends_with("You have no bets.\n")
  })
}

test "a robot plays on once a hold runs out, until its person is back" with scenarios {
  with_server(() => {
    (anns_line, start) = drop_while_pricing()
    var seen = receive_at("bo", start, 100s)
    expect seen.starts_with(ann_leaves) and line_after("  ann ", seen).words().get(1) == "30/40"

    // A robot that goes first can't resist Bo's free tickets.
    has_robot_moved = not seen.contains("Your turn.")
    if has_robot_moved { seen = receive_until("bo", "Your turn.") }
    expect send("ann", anns_line).contains(
      if has_robot_moved { "  bought {line_after("  buy ", seen)}" } else { "You have no bets." }
    )

    _ = send("bo", "pass\npass")
    expect receive_at("bo", checkpoint().at, 2m).starts_with("ann runs out of time.\n")
  })
}

test "a robot moves 2 seconds after a hold runs out in its person's turn" with scenarios {
  with_server(() => {
    (anns_line, start) = begin_anns_turn()
    wait_until(start, 10s)
    close("ann")
    expect receive("bo") == ann_is_cut_off
    expect receive_at("bo", start, 100s) == ann_leaves
    seen = receive_at("bo", start, 102s)
    expect seen.starts_with("ann places a bundle:\n  buy 1 ")
    expect send("ann", anns_line).contains("  bought {line_after("  buy ", seen)}\nWorst case: 0.")
  })
}

test "a robot takes over from a player who leaves, until the game ends" with scenarios {
  set_time_limit(120s)
  with_server(() => {
    _ = start_game(["ann", "bo"])
    _ = send("ann", "{prices(0, 0)}\nready")
    _ = send("bo", "price a 71 77")
    close("bo")
    expect receive("ann") == "bo is cut off. Their seat is held for 90 seconds.\n"
    wait(91s)
    board = receive("ann")
    expect board.starts_with("bo leaves the table. A robot plays on for them.\n")
    expect line_after("  bo ", board).words().get(1) == "71/77"

    expect receive_until("ann", "Round 2").contains("bo places a bundle")
    expect receive_until("ann", "play again").contains("At table den: ann.\n")
  })
}

test "a player who leaves on their turn doesn't hold up the table" with scenarios {
  with_server(() => {
    turns = start_game(["ann", "bo"]).open_hunt([prices(50, 50), prices(50, 50)])
    _ = send(turns[0], "buy 3 a {turns[1]}\nquit")
    wait(3s)
    seen = receive(turns[1])
    expect seen.contains("Your turn.") and not seen.contains("buy 3")
  })
}

test "leave hands over at once, but a drop after coming back is held afresh" with scenarios {
  with_server(() => {
    (anns_line, start) = begin_anns_turn()
    wait_until(start, 10s)
    expect send("ann", "leave") == ann_leaves
    wait_until(start, 11s)
    _ = send("ann", anns_line)
    close("ann")
    wait_until(start, 50s)
    _ = send("ann", "{anns_line}\n{"x".repeat(513)}")
    expect receive("bo") == ann_leaves + "ann is back.\n{ann_is_cut_off}".repeat(2)
    expect receive_at("bo", start, 120s).starts_with("ann runs out of time.\n")
    expect receive_at("bo", start, 140s) == ann_leaves
  })
}

test "a game against robots is kept just while its seat is held" with scenarios {
  (last_line, time_away, is_kept) = each(("", 80s, true), ("", 100s, false), ("quit", 0s, false))
  with_server(() => {
    cys_line = way_back(send("cy", "join cy solo\nrobots 2\nstart\n{last_line}"))
    close("cy")
    wait(time_away)
    (di_sees, cy_sees) = (send("di", "join di solo"), send("cy", cys_line))
    if is_kept {
      expect di_sees.contains("! That table is in a game.") and cy_sees.contains("cy is back.\n")
    } else {
      expect di_sees.contains("At table solo: di.\n") and cy_sees.ends_with(no_match)
    }
  })
}

test "a game's end frees a held seat, and the others' keys last" with scenarios {
  set_time_limit(120s)
  with_server(() => {
    party = start_game(["ann", "bo"])
    (anns_line, bos_line) = (party.ways_back["ann"], party.ways_back["bo"])
    for round in [2, 3] {
      party.play_to_race()
      _ = receive_until("bo", "Round {round} of 3: post")
    }

    party.play_to_race(hunter: "ann", trade: "buy a bo")
    expect send("ann", "look").ends_with("The race is on.\n")
    close("ann")
    seen = receive_until("bo", "play again")
    winner = if seen.contains("  A  TRUE") { "ann wins with 560" } else { "bo wins with 540" }
    expect seen.ends_with("{winner} chips!\nAt table den: bo.\nType start to play again.\n")

    expect send("ann", anns_line).ends_with(no_match)
    expect way_back(send("ann", "join ann den\nstart")) != anns_line
    expect send("bo2", bos_line).contains("bo is back.\n\n== Round 1 of 3")
  })
}
