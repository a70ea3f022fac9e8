// These tests run the real main on a simulated network and clock, so a wait takes no time and a
// race between clients can be repeated.
import tasks
import server/scenarios { checkpoint, close, send_sigterm, wait, write_bytes }
import ./manual

fn with_server(scenario: fn()) {
  scenarios.run(main, settings: ["--listen", "127.0.0.1:8090"], scenario)
}

// Sends lines on the named connection, which stays open, and returns what has arrived there.
fn send(connection: Str, lines: Str) -> Text {
  write_bytes(connection, "{lines}\n", 200ms).bytes().utf8_lossy()
}

fn receive(connection: Str) -> Text { write_bytes(connection, "", 200ms).bytes().utf8_lossy() }

test "players see who comes and goes at their own table" with scenarios {
  with_server(() => {
    expect receive("ann") == manual.welcome
    expect send("ann", "join Ann") == "ann sits down. At table main: ann.\n"
    expect send("cy", "join cy den").ends_with("At table den: cy.\n")
    expect send("bo", "join bo").ends_with("bo sits down. At table main: ann, bo.\n")
    expect receive("ann") == "bo sits down. At table main: ann, bo.\n"

    close("bo")
    expect receive("ann") == "bo leaves the table.\n"
    expect receive("cy") == ""
    expect send("ann", "leave\njoin ann den").ends_with("At table den: cy, ann.\n")
  })
}

test "a mistake is explained, and the connection stays open until quit" with scenarios {
  with_server(() => {
    expect send("ann", "dance").ends_with("! That isn't a command. Type help for the list.\n")
    expect send("ann", "leave") == "! Sit down first: join NAME.\n"
    expect send("ann", "join ann\njoin al")
      .ends_with("! You're already at a table. Type leave first.\n")
    expect send("ann", "help") == manual.help

    reply = write_bytes("ann", "quit\n", 1s)
    expect reply.bytes() == "Goodbye.\n" and reply.is_closed()
  })
}

test "an endless line closes the connection" with scenarios {
  with_server(() => {
    expect send("ann", "x".repeat(513)).ends_with("That line is too long. Goodbye.\n")
  })
}

test "clients that join at once can't share a name or overfill a table" with scenarios {
  with_server(() => {
    simulate(only: [], () => {
      twins = tasks.map_index(3, i => send("twin{i}", "join ann"))
      expect twins.count(reply => reply.contains("! That name is taken")) == 2

      crowd = tasks.map_index(7, i => send("guest{i}", "join guest{i}"))
      expect crowd.count(reply => reply.contains("! That table is full")) == 2
    })
  })
}

test "a shutdown says goodbye, and doesn't wait for an idle client" with scenarios {
  with_server(() => {
    _ = send("ann", "join ann")
    since = checkpoint()
    send_sigterm()
    expect since.exit_codes() == [0]
    expect checkpoint().at - since.at < 1000
    expect receive("ann") == "The server is shutting down. Goodbye.\n"
  })
}

// Prices every claim alike.
fn prices(bid: Int, ask: Int) -> Text {
  "price " + ["a", "b", "c", "d", "e"].map(letter => "{letter} {bid} {ask}").join(" ")
}

fn start_game(names: [Str]) {
  for name in names { _ = send(name, "join {name}") }
  _ = send(names[0], "start")
  for name in names { _ = receive(name) }
}

test "a game needs two players, and nobody can join it late" with scenarios {
  with_server(() => {
    expect send("ann", "join ann\nready").ends_with("! The game hasn't started. Type start.\n")
    expect send("ann", "start").starts_with("! You need a rival.")
    expect send("bo", "join bo\nstart").contains("Round 1 of 3: post your prices")
    expect send("ann", "start").ends_with("240 seconds left.\n! The game has already started.\n")
    expect send("cy", "join cy").contains("! That table is in a game.")

    // The table goes when its last player does.
    for name in ["ann", "bo"] { close(name) }
    wait(1s)
    expect send("cy", "join cy").starts_with("cy sits down. At table main: cy.\n")
  })
}

test "prices stay secret until everyone's are final" with scenarios {
  with_server(() => {
    start_game(["ann", "bo"])
    expect send("ann", "price a 71 77\nready").ends_with("! You haven't priced B yet.\n")
    expect send("ann", "{prices(71, 77)}\nready").ends_with("77\nann is ready.\n")
    expect send("ann", "price a 1 2") == "! Your prices are final.\n"

    seen = send("bo", "look\n{prices(20, 30)}\nlook\nstart")
    expect not seen.contains("71") and not seen.contains("77")
    expect send("bo", "ready").contains("Round 1 of 3: the hunt")
  })
}

test "the pricing ends after four minutes" with scenarios {
  with_server(() => {
    start_game(["ann", "bo"])
    wait(238s)
    expect receive("ann") == ""
    wait(2s)
    expect receive("ann").contains("Round 1 of 3: the hunt")
  })
}
