// These tests run the real main on a simulated network and clock, so a wait takes no time and a
// race between clients can be repeated. This file covers connections, shutdowns and panics, and
// those in scenes/ cover the game.
import shared_state
import sim
import tasks
import server/scenarios { checkpoint, close, send_sigterm, wait, write_bytes, write_bytes_until }
import ./manual
import ./scenes/helpers {
  greeting, masked, pass_turns, prices, receive, receive_until, send, start_game,
}

pub fn with_server(scenario: fn()) {
  scenarios.run(main, settings: ["--listen", "127.0.0.1:8090"], scenario)
}

// No player can make a table say enough to fill an outbox. So a second into this server's life, it
// sends 150 KB to the client that connected last.
fn chatty_main() -> u8 {
  with Shared = hall.new() {
    _ = listener.serve(
      "127.0.0.1",
      8090,
      talk.options,
      _ => {},
      talk.handle_connection,
      talk.send_goodbye,
      background: chatter,
    )
  }

  0
}

fn chatter() {
  _ = tasks.sleep(1s)
  client = shared_state.change(Shared, (state, _) => state.connect()) - 1  // Ids count up.
  for _ in 0..150 {
    shared_state.change(Shared, (state, tx) => state.tell(edit tx, client, "chatter\n".repeat(128)))
    _ = tasks.sleep(1ms)
  }
}

// Stands in for a bug: while it's on, whatever draws a seed panics.
shared port Bug = Switch { turn, is_on }

type Switch { position: Bool = false }

fn Switch.turn(edit self, on: Bool) { @position = on }
fn Switch.is_on(self) -> Bool { @position }

type BuggyRandom {}

BuggyRandom is Random {
  fn below(self, n: Int) -> Int {
    if Bug.is_on() { panic("the dice are lost") }
    Random.below(n)
  }

  forward bytes
}

fn buggy_main() -> u8 {
  with Random = BuggyRandom {} { main() }
}

// Runs a scenario in which that many tasks may panic.
fn with_buggy_server(panics: Int = 1, scenario: fn()) {
  sim.allow_panics(panics)
  scenarios.run(buggy_main, settings: ["--listen", "127.0.0.1:8090"], scenario)
}

test "a mistake is explained, and the connection stays open until quit" with scenarios {
  with_server(() => {
    expect send("ann", "dance").ends_with("! That isn't a command. Type help for the list.\n")
    expect send("ann", "leave") == "! Sit down first: join NAME.\n"
    expect send("ann", "join ann\njoin al")
      .ends_with("! You're already at a table. Type leave first.\n")
    expect send("ann", "help") == manual.help
    expect send("ann", "rules").contains("\n  hare      0 0 0 3 7 9  often first")

    reply = write_bytes("ann", "quit\n", 1s)
    expect reply.bytes() == "Goodbye.\n" and reply.is_closed()
  })
}

test "a line of 512 bytes is answered" with scenarios {
  with_server(() => {
    expect send("ann", "help".pad_end(512)).ends_with(manual.help)
  })
}

test "an endless line closes the connection" with scenarios {
  with_server(() => {
    expect send("ann", "x".repeat(513)).ends_with("That line is too long. Goodbye.\n")
  })
}

test "a client is dropped after 30 silent minutes, however much it's sent" with scenarios {
  set_time_limit(120s)
  with_server(() => {
    for name in ["ann", "bo"] { _ = send(name, "join {name}") }
    wait(29m)
    expect send("bo", "robots 1").ends_with("At table main: ann, bo, aesop.\n")
    expect receive("ann").ends_with("At table main: ann, bo, aesop.\n")
    wait(1m)
    expect receive("ann") == "You've been silent for too long. Goodbye.\n"
    expect receive("bo") == "ann leaves the table.\n"
  })
}

test "a client that stops reading is dropped, and the table carries on" with scenarios {
  set_time_limit(120s)
  scenarios.run(chatty_main, () => {
    for name in ["ann", "deaf"] { _ = send(name, "join {name}") }
    _ = receive("ann")
    wait(2s)
    for _ in 0..2 {
      expect send("ann", "robots 4\n".repeat(10)).count("At table main: ") == 10
      wait(20s)
    }

    wait(3m)
    expect receive("ann") == "deaf leaves the table.\n"
  })
}

test "a client that falls 64 KB behind is told so, and is dropped once it reads again"
    with scenarios {
  set_time_limit(120s)
  scenarios.run(chatty_main, () => {
    for name in ["ann", "slow"] { _ = send(name, "join {name}") }
    _ = receive("ann")
    wait(2s)
    reply = write_bytes_until("slow", "", 5s, each => each.is_closed())
    expect reply.is_closed() and reply.bytes().ends_with("You fell too far behind. Goodbye.\n")
    expect receive("ann") == "slow leaves the table.\n"
  })
}

test "a shutdown says goodbye, and doesn't wait for an idle client" with scenarios {
  with_server(() => {
    _ = send("ann", "join ann")
    since = checkpoint()
    send_sigterm()
    expect since.exit_codes() == [0]
    expect checkpoint().at - since.at < 1000
    expect receive("ann") == "The server is shutting down. Goodbye.\n"
  })
}

test "a shutdown during a game isn't taken for a mistake of the server's" with scenarios {
  with_server(() => {
    _ = start_game(["ann", "bo", "deaf"])
    _ = write_bytes("deaf", "rules\n".repeat(100), 0s)
    since = checkpoint()
    send_sigterm()
    expect since.exit_codes() == [0] and not since.was_logged("couldn't leave")
    for name in ["ann", "bo"] {
      expect receive(name) == "The server is shutting down. Goodbye.\n"
    }
  })
}

test "a panic in a move costs only its sender's connection" with scenarios, Bug = Switch {} {
  with_buggy_server(() => {
    turns = start_game(["ann", "bo"]).open_hunt([prices(50, 50), prices(50, 50)])
    pass_turns(turns[..3])
    for name in ["ann", "bo"] { _ = receive(name) }

    Bug.turn(on: true)
    expect write_bytes(turns[0], "pass\n", 200ms).is_closed()
    Bug.turn(on: false)
    expect receive(turns[1]) == "{turns[0]} is cut off. Their seat is held for 90 seconds.\n"
    wait(91s)
    expect receive(turns[1]) == "{turns[0]} leaves the table. A robot plays on for them.\n"
    _ = receive_until(turns[1], "They finish")
  })
}

test "a panic at a deadline calls off that game alone" with scenarios, Bug = Switch {} {
  with_buggy_server(() => {
    turns = start_game(["ann", "bo"]).open_hunt([prices(50, 50), prices(50, 50)])
    pass_turns(turns[..3])
    _ = send("cy", "join cy\nrobots 1\nstart")
    for name in ["ann", "bo"] { _ = receive(name) }

    // The last turn runs out, and then the race can't begin. None of that step is sent.
    since = checkpoint()
    Bug.turn(on: true)
    wait(2m)
    Bug.turn(on: false)
    for name in ["ann", "bo"] {
      expect receive(name)
        == "The server made a mistake, and this game is called off. Sorry.\n"
          + "At table den: ann, bo.\nType start to play again.\n"
    }

    expect since.was_logged("the game at table") and receive("cy") == ""

    // The ticker is still running, for the other table and for a new game at this one.
    expect send("ann", "start").contains("Round 1 of 3: post")
    for name in ["cy", "ann"] { _ = receive_until(name, "Round 1 of 3: the hunt") }
  })
}

test "a panic as a hold runs out doesn't leave its seat taken" with scenarios, Bug = Switch {} {
  with_buggy_server(() => {
    _ = start_game(["ann", "bo"])
    since = checkpoint()
    Bug.turn(on: true)
    close("bo")
    wait(89s)
    expect not since.was_logged("the game at table")
    wait(2s)
    expect since.was_logged("the game at table")
    Bug.turn(on: false)
    close("ann")
    wait(1h)
    expect masked(send("bo", "join bo den")).ends_with("At table den: bo.\n{greeting("bo", "den")}")
  })
}

test "however someone goes, a panic in their leaving frees the seat and ends only that game"
    with scenarios, Bug = Switch {} {
  last_line = each("", "quit", "leave", "x".repeat(513))
  with_buggy_server(panics: 2, () => {
    _ = start_game(["ann", "bo"])
    _ = send("cy", "join cy\nrobots 1\nstart")

    Bug.turn(on: true)
    if last_line != "" { _ = send("bo", last_line) }
    close("bo")
    wait(1s)
    apology = "The server made a mistake, and this game is called off. Sorry.\n"
    if last_line == "quit" {
      expect receive("ann")
        == "{apology}At table den: ann, bo.\nType start to play again.\nbo leaves the table.\n"
    } else {
      expect receive("ann") == "bo is cut off. Their seat is held for 90 seconds.\n"
      wait(90s)
      expect receive("ann") == "{apology}At table den: ann.\nType start to play again.\n"
    }

    Bug.turn(on: false)
    expect receive("cy") == "" and send("cy", "look").contains("Round 1 of 3: post")
    expect send("bo", "join bo den\nstart").contains("Round 1 of 3: post")
  })
}
