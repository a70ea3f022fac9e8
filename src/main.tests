// These tests run the real main on a simulated network and clock, so a wait takes no time and a
// race between clients can be repeated.
import clock { FakeRandom }
import shared_state
import sim
import tasks
import server/scenarios { checkpoint, close, send_sigterm, wait, write_bytes, write_bytes_until }
import ./manual
import ./scenes/helpers {
  greeting, line_after, masked, pass_turns, pass_until_turn_of, prices, receive, receive_at,
  receive_until, send, start_game, wait_until, way_back,
}

pub fn with_server(scenario: fn()) {
  scenarios.run(main, settings: ["--listen", "127.0.0.1:8090"], scenario)
}

test "a mistake is explained, and the connection stays open until quit" with scenarios {
  with_server(() => {
    expect send("ann", "dance").ends_with("! That isn't a command. Type help for the list.\n")
    expect send("ann", "leave") == "! Sit down first: join NAME.\n"
    expect send("ann", "join ann\njoin al")
      .ends_with("! You're already at a table. Type leave first.\n")
    expect send("ann", "help") == manual.help
    expect send("ann", "rules").contains("\n  hare      0 0 0 3 7 9  often first")

    reply = write_bytes("ann", "quit\n", 1s)
    expect reply.bytes() == "Goodbye.\n" and reply.is_closed()
  })
}

test "an endless line closes the connection" with scenarios {
  with_server(() => {
    expect send("ann", "x".repeat(513)).ends_with("That line is too long. Goodbye.\n")
  })
}

test "a shutdown says goodbye, and doesn't wait for an idle client" with scenarios {
  with_server(() => {
    _ = send("ann", "join ann")
    since = checkpoint()
    send_sigterm()
    expect since.exit_codes() == [0]
    expect checkpoint().at - since.at < 1000
    expect receive("ann") == "The server is shutting down. Goodbye.\n"
  })
}

// No player can make a table say enough to fill an outbox. So a second into this server's life, it
// sends 150 KB to the client that connected last.
fn chatty_main() -> u8 {
  with Shared = hall.new() {
    _ = listener.serve(
      "127.0.0.1",
      8090,
      talk.options,
      _ => {},
      talk.handle_connection,
      talk.send_goodbye,
      background: chatter,
    )
  }

  0
}

fn chatter() {
  _ = tasks.sleep(1s)
  client = shared_state.change(Shared, (state, _) => state.connect()) - 1  // Ids count up.
  for _ in 0..150 {
    shared_state.change(Shared, (state, tx) => state.tell(edit tx, client, "chatter\n".repeat(128)))
    _ = tasks.sleep(1ms)
  }
}

test "a client that stops reading is dropped, and the table carries on" with scenarios {
  set_time_limit(120s)
  scenarios.run(chatty_main, () => {
    for name in ["ann", "deaf"] { _ = send(name, "join {name}") }
    _ = receive("ann")
    wait(2s)
    for _ in 0..2 {
      expect send("ann", "robots 4\n".repeat(10)).count("At table main: ") == 10
      wait(20s)
    }

    wait(3m)
    expect receive("ann") == "deaf leaves the table.\n"
  })
}

// Stands in for a bug: while it's on, whatever draws a seed panics.
shared port Bug = Switch { turn, is_on }

type Switch { position: Bool = false }

fn Switch.turn(edit self, on: Bool) { @position = on }
fn Switch.is_on(self) -> Bool { @position }

type BuggyRandom {}

BuggyRandom is Random {
  fn below(self, n: Int) -> Int {
    if Bug.is_on() { panic("the dice are lost") }
    Random.below(n)
  }

  forward bytes
}

fn buggy_main() -> u8 {
  with Random = BuggyRandom {} { main() }
}

// Runs a scenario in which that many tasks may panic.
fn with_buggy_server(panics: Int = 1, scenario: fn()) {
  sim.allow_panics(panics)
  scenarios.run(buggy_main, settings: ["--listen", "127.0.0.1:8090"], scenario)
}

test "a panic at a deadline calls off that game alone" with scenarios, Bug = Switch {} {
  with_buggy_server(() => {
    turns = start_game(["ann", "bo"]).open_hunt([prices(50, 50), prices(50, 50)])
    pass_turns(turns[..3])
    _ = send("cy", "join cy\nrobots 1\nstart")
    for name in ["ann", "bo"] { _ = receive(name) }

    // The last turn runs out, and then the race can't begin. None of that step is sent.
    since = checkpoint()
    Bug.turn(on: true)
    wait(2m)
    Bug.turn(on: false)
    for name in ["ann", "bo"] {
      expect receive(name)
        == "The server made a mistake, and this game is called off. Sorry.\n"
          + "At table den: ann, bo.\nType start to play again.\n"
    }

    expect since.was_logged("the game at table") and receive("cy") == ""

    // The ticker is still running, for the other table and for a new game at this one.
    expect send("ann", "start").contains("Round 1 of 3: post")
    for name in ["cy", "ann"] { _ = receive_until(name, "Round 1 of 3: the hunt") }
  })
}

test "a panic in a move costs only its sender's connection" with scenarios, Bug = Switch {} {
  with_buggy_server(() => {
    turns = start_game(["ann", "bo"]).open_hunt([prices(50, 50), prices(50, 50)])
    pass_turns(turns[..3])
    for name in ["ann", "bo"] { _ = receive(name) }

    Bug.turn(on: true)
    expect write_bytes(turns[0], "pass\n", 200ms).is_closed()
    Bug.turn(on: false)
    expect receive(turns[1]) == "{turns[0]} is cut off. Their seat is held for 90 seconds.\n"
    wait(91s)
    expect receive(turns[1]) == "{turns[0]} leaves the table. A robot plays on for them.\n"
    _ = receive_until(turns[1], "They finish")
  })
}

test "a line of 512 bytes is answered" with scenarios {
  with_server(() => {
    expect send("ann", "help".pad_end(512)).ends_with(manual.help)
  })
}

test "a client is dropped after 30 silent minutes, however much it's sent" with scenarios {
  set_time_limit(120s)
  with_server(() => {
    for name in ["ann", "bo"] { _ = send(name, "join {name}") }
    wait(29m)
    expect send("bo", "robots 1").ends_with("At table main: ann, bo, aesop.\n")
    expect receive("ann").ends_with("At table main: ann, bo, aesop.\n")
    wait(1m)
    expect receive("ann") == "You've been silent for too long. Goodbye.\n"
    expect receive("bo") == "ann leaves the table.\n"
  })
}

test "a client that falls 64 KB behind is told so, and is dropped once it reads again"
    with scenarios {
  set_time_limit(120s)
  scenarios.run(chatty_main, () => {
    for name in ["ann", "slow"] { _ = send(name, "join {name}") }
    _ = receive("ann")
    wait(2s)
    reply = write_bytes_until("slow", "", 5s, each => each.is_closed())
    expect reply.is_closed() and reply.bytes().ends_with("You fell too far behind. Goodbye.\n")
    expect receive("ann") == "slow leaves the table.\n"
  })
}

test "a panic as a hold runs out doesn't leave its seat taken" with scenarios, Bug = Switch {} {
  with_buggy_server(() => {
    _ = start_game(["ann", "bo"])
    since = checkpoint()
    Bug.turn(on: true)
    close("bo")
    wait(89s)
    expect not since.was_logged("the game at table")
    wait(2s)
    expect since.was_logged("the game at table")
    Bug.turn(on: false)
    close("ann")
    wait(1h)
    expect masked(send("bo", "join bo den")).ends_with("At table den: bo.\n{greeting("bo", "den")}")
  })
}

test "however someone goes, a panic in their leaving frees the seat and ends only that game"
    with scenarios, Bug = Switch {} {
  last_line = each("", "quit", "leave", "x".repeat(513))
  with_buggy_server(panics: 2, () => {
    _ = start_game(["ann", "bo"])
    _ = send("cy", "join cy\nrobots 1\nstart")

    Bug.turn(on: true)
    if last_line != "" { _ = send("bo", last_line) }
    close("bo")
    wait(1s)
    apology = "The server made a mistake, and this game is called off. Sorry.\n"
    if last_line == "quit" {
      expect receive("ann")
        == "{apology}At table den: ann, bo.\nType start to play again.\nbo leaves the table.\n"
    } else {
      expect receive("ann") == "bo is cut off. Their seat is held for 90 seconds.\n"
      wait(90s)
      expect receive("ann") == "{apology}At table den: ann.\nType start to play again.\n"
    }

    Bug.turn(on: false)
    expect receive("cy") == "" and send("cy", "look").contains("Round 1 of 3: post")
    expect send("bo", "join bo den\nstart").contains("Round 1 of 3: post")
  })
}

test "a shutdown during a game isn't taken for a mistake of the server's" with scenarios {
  with_server(() => {
    _ = start_game(["ann", "bo", "deaf"])
    _ = write_bytes("deaf", "rules\n".repeat(100), 0s)
    since = checkpoint()
    send_sigterm()
    expect since.exit_codes() == [0] and not since.was_logged("couldn't leave")
    for name in ["ann", "bo"] {
      expect receive(name) == "The server is shutting down. Goodbye.\n"
    }
  })
}

test "a gift moves at once, and counts towards who hunts first" with scenarios {
  with_server(() => {
    _ = start_game(["ann", "bo"])
    start = checkpoint().at
    first = "ann gives bo 50 chips. ann has 450, and bo has 550.\n"
    expect send("ann", "give 50 to bo") == first and receive("bo") == first
    expect send("ann", "look").contains("You have 450 chips.")

    wait(1m)
    second = "bo gives ann 1 chip. bo has 549, and ann has 451.\n"
    expect send("bo", "GIVE 1 ANN") == second and receive("ann") == second
    expect receive_at("ann", start, 4m).contains("Turns: ann, bo, bo, ann.\n")
  })
}

test "a gift that can't be made is refused in private, for the first reason" with scenarios {
  with_server(() => {
    bad_form = "! Write it like this: give 50 to ann.\n"
    expect send("cy", "give 0 to bo").ends_with(bad_form)
    expect send("cy", "give 500 to bo") == "! Sit down first: join NAME.\n"
    expect send("cy", "join cy\ngive 500 to bo")
      .ends_with("! The game hasn't started. Type start.\n")

    _ = start_game(["ann", "bo"])
    for rest in ["", "50", "0 to bo", "-5 to bo", "1.5 to bo", "50 from bo"] {
      expect send("ann", "give {rest}") == bad_form
    }

    for amount in ["501", "600", "9".repeat(500)] {
      expect send("ann", "give {amount} to zed") == "! There's no zed at this table.\n"
      expect send("ann", "give {amount} to cy") == "! There's no cy at this table.\n"
      expect send("ann", "give {amount} to ann") == "! You can't give chips to yourself.\n"
      expect send("ann", "give {amount} to bo") == "! You only have 500 chips.\n"
    }

    expect receive("bo") == ""
    expect send("ann", "give 500 to bo") == "ann gives bo 500 chips. ann has 0, and bo has 1000.\n"
    expect send("ann", "look").contains("You have 0 chips.") and receive("cy") == ""
    expect receive_until("ann", "Your turn.").contains("Turns: ann, bo, bo, ann.\n")
  })
}

expect manual.help.contains("\ngive 50 to NAME ")
expect manual.help.contains("not during a hunt or the last race")

const out_of_gifts = "! You've made your 3 gifts for this round.\n"
const gifts_wait = "! Gifts have to wait until the betting is over.\n"

test "three gifts last until the next pricing, even for someone who rejoins" with scenarios {
  with_server(() => {
    party = start_game(["ann", "bo"])
    anns_line = party.ways_back["ann"]
    _ = send("ann", "give 10 to bo\ngive 10 to bo")
    party.play_to_race()
    expect send("ann", "give 10 to bo\ngive 10 to bo")
      .ends_with("ann has 470, and bo has 530.\n{out_of_gifts}")

    _ = receive_until("ann", "They finish")
    expect send("ann", "give 10 to bo") == out_of_gifts
    close("ann")
    expect send("ann", "{anns_line}\ngive 10 to bo").ends_with("no bets.\n{out_of_gifts}")
    expect send("bo", "give 10 to ann").ends_with("bo has 520, and ann has 480.\n")

    _ = receive_until("ann", "Round 2 of 3: post")
    expect send("ann", "give 10 to bo") == "ann gives bo 10 chips. ann has 470, and bo has 530.\n"
  })
}

test "a gift can't cover a refused bundle, and leaves the turn and its slip alone" with scenarios {
  with_server(() => {
    _ = start_game(["ann", "bo"])
    _ = send("ann", "give 450 to bo\n{prices(30, 40)}\nready")
    _ = send("bo", "{prices(50, 60)}\nready")
    start = checkpoint().at
    expect send("ann", "buy 1 A from bo\nsubmit").contains("! ann couldn't pay")

    wait_until(start, 30s)
    expect send("bo", "give 10 to ann") == gifts_wait
    seen = send("ann", "look")
    expect seen.contains("Your slip:\n  buy 1 A from bo at 60")
      and seen.ends_with(" 90 seconds left.\n")
    expect send("ann", "submit").starts_with("! ann couldn't pay")
  })
}

// The `bets` and `chips` columns of a player's row in a race's results.
fn result_of(name: Str, results: Str) -> Text {
  standings = results.cut_text("bets  chips").1 else panic("no standings in {results}")
  line_after("  {name} ", standings).words().list().join(" ")
}

test "a gift isn't counted as a bet, however the race ends" with scenarios {
  set_time_limit(120s)
  var outcomes = Set<Bool>(), seed: u64 = 0
  while outcomes.size < 2 {
    seed += 1
    with Random = FakeRandom { seed } {
      with_server(() => {
        party = start_game(["ann", "bo"])
        party.play_to_race(hunter: "bo", trade: "buy 2 a ann")
        expect send("ann", "give 50 to bo\nbets").ends_with("Worst case: -120. Best case: +80.\n")
        seen = receive_until("ann", "They finish")
        is_true = seen.contains("  A  TRUE")
        expect result_of("ann", seen) == if is_true { "-120 330" } else { "+80 530" }
        expect result_of("bo", seen) == if is_true { "+120 670" } else { "-80 470" }
        outcomes.add(is_true)
      })
    }
  }
}

test "chips that a bet could lose can't be given until it's settled" with scenarios {
  is_second_round = each(false, true)
  with_server(() => {
    party = start_game(["ann", "bo"])
    if is_second_round {
      party.play_to_race()
      _ = receive_until("ann", "Round 2 of 3: post")
    }

    party.play_to_race(hunter: "bo", trade: "buy 2 a ann")
    expect send("ann", "give 501 to bo") == "! You only have 500 chips.\n"
    expect send("ann", "give 381 to bo")
      == "! Your bets could lose 120, so you can only spare 380 chips.\n"
    expect receive("bo") == ""
    expect send("ann", "give 380 to bo").ends_with("ann has 120, and bo has 880.\n")

    _ = receive_until("ann", "After 4 rolls")
    expect send("ann", "give 1 to bo")
      == "! Your bets could lose 120, so you can only spare 0 chips.\n"
    _ = receive_until("bo", "They finish")
    expect send("bo", "give 800 to ann").contains("bo gives ann 800 chips.")
  })
}

test "a robot or an absent player can be given chips, which count towards the turns"
    with scenarios {
  with_server(() => {
    _ = send("ann", "join ann den")
    bos_line = way_back(send("bo", "join bo den\nrobots 1\nstart"))
    close("bo")
    expect receive("ann").ends_with("bo is cut off. Their seat is held for 90 seconds.\n")
    expect send("ann", "give 20 to aesop\ngive 30 to bo")
      == "ann gives aesop 20 chips. ann has 480, and aesop has 520.\n"
        + "ann gives bo 30 chips. ann has 450, and bo has 530.\n"
    expect send("bo", "{bos_line}\n{prices(45, 55)}\nready").contains("You have 530 chips.")
    expect send("ann", "{prices(45, 55)}\nready")
      .contains("Turns: ann, aesop, bo, bo, aesop, ann.\n")

    expect send("ann", "give 100 to aesop") == gifts_wait
    expect send("ann", "pass") == "ann passes.\naesop is hunting.\n"
    _ = receive_until("bo", "Your turn.")
    expect send("bo", "pass\npass").ends_with("bo passes.\naesop is hunting.\n")
    _ = receive_until("ann", "Your turn.")
    expect send("ann", "pass").contains("No more bets.")
  })
}

test "a connection that has lost its seat can't give that seat's chips" with scenarios {
  with_server(() => {
    party = start_game(["ann", "bo"])
    (anns_line, bos_line) = (party.ways_back["ann"], party.ways_back["bo"])
    _ = send("ann2", anns_line)
    _ = send("bo", "leave")
    for name in ["ann", "bo"] {
      expect send(name, "give 50 to bo").ends_with("! Sit down first: join NAME.\n")
    }

    expect send("ann2", "give 1 to bo").ends_with("ann has 499, and bo has 501.\n")
    expect send("bo", bos_line).contains("You have 501 chips.")
  })
}

test "a gift that arrives with the last bundle can't use the same chips" with scenarios {
  with_server(() => {
    party = start_game(["ann", "bo", "cy"])
    turns = party.open_hunt(List.filled(3, prices(50, 50)))
    pass_turns(turns[..5])
    _ = send(turns[0], "buy a {turns[1]}")
    lines: List<Text> = ["submit", "give 451 to {turns[2]}"]
    replies = simulate(only: [], () => tasks.map_index(2, i => send(turns[i], lines[i])))
    expect replies[1].contains(gifts_wait) != replies[1].contains("spare 450 chips.")
    seen = receive(turns[2])
    expect seen.contains("places a bundle") and not seen.contains(" gives ")
  })
}

test "a gift that arrives with the last ready is on the board, or else refused" with scenarios {
  with_server(() => {
    _ = start_game(["ann", "bo"])
    _ = send("ann", "{prices(30, 40)}\nready")
    _ = send("bo", prices(30, 40))
    lines = [("ann", "give 500 to bo"), ("bo", "ready")]
    replies = simulate(only: [], () => tasks.map(lines, ((name, line)) => send(name, line)))
    chips = if replies[0].contains(gifts_wait) { "500" } else { "0" }
    for board in [replies[1], send("bo", "look")] {
      expect line_after("  ann ", board).words().first() == chips
    }
  })
}

test "players who all give at once each make three gifts, and no chip is lost" with scenarios {
  with_server(() => {
    names = ["ann", "bo", "cy"]
    _ = start_game(names)
    _ = simulate(only: [], () => {
      tasks.map_index(3, i => send(names[i], "give {i + 1} to {names[(i + 1) % 3]}\n".repeat(5)))
    })

    for i, chips in [506, 497, 497] {
      expect send(names[i], "look").contains("You have {chips} chips.")
    }
  })
}

test "a bookmaker can't give away their chips to get out of their prices" with scenarios {
  with_server(() => {
    party = start_game(["ann", "bo", "cy"])
    pass_until_turn_of("cy", party.open_hunt([prices(10, 20), prices(70, 80), prices(45, 55)]))
    _ = send("cy", "buy 3 A from ann\nsell 3 A to bo")

    expect send("ann", "give 500 to bo") == gifts_wait
    expect receive("bo") == "" and receive("cy") == ""
    expect send("cy", "submit").contains("A SURE THING! It gains at least 150 in all")
    expect line_after("  cy ", send("cy", "look")).words().first() == "550"
  })
}

test "gifts wait through every turn of a hunt, and those refusals don't count" with scenarios {
  gifts_in_pricing = each(0, 3)
  with_server(() => {
    party = start_game(["ann", "bo"])
    _ = send("ann", "give 1 to bo\n".repeat(gifts_in_pricing))
    for hunter in party.open_hunt([prices(30, 40), prices(30, 40)]) {
      for name in ["ann", "bo"] { _ = receive(name) }
      for amount in [1, 501] { expect send("ann", "give {amount} to bo") == gifts_wait }
      expect send("ann", "give 0 to bo") == "! Write it like this: give 50 to ann.\n"
      expect send("ann", "give 5 to zed") == "! There's no zed at this table.\n"
      expect send("ann", "give 5 to ann") == "! You can't give chips to yourself.\n"
      expect receive("bo") == ""
      _ = send(hunter, "pass")
    }

    seen = send("ann", "give 1 to bo\n".repeat(4))
    expect seen.count("ann gives bo 1 chip.") == 3 - gifts_in_pricing
    expect seen.count(out_of_gifts) == 1 + gifts_in_pricing
  })
}

const no_more_gifts = "! There are no more gifts in this game.\n"

test "a gift in the last pricing decides the game, no later one can, and the next starts afresh"
    with scenarios {
  set_time_limit(120s)
  ready = "{prices(40, 40)}\nready"
  anns_lines = each("give 1 to bo\n{ready}", "{ready}\ngive 1 to bo")
  with_server(() => {
    party = start_game(["ann", "bo"])
    for round in [2, 3] {
      party.play_to_race()
      _ = receive_until("ann", "Round {round} of 3: post")
    }

    expect send("ann", anns_lines).contains("ann has 499, and bo has 501.\n")
    _ = send("bo", ready)
    in_hunt = send("bo", "give 1 to ann")
    pass_turns(["ann", "bo", "bo", "ann"])
    _ = receive_until("bo", "After 2 rolls")
    expect send("bo", "give 1 to ann") == no_more_gifts and in_hunt == no_more_gifts
    expect send("bo", "give 1 to bo") == "! You can't give chips to yourself.\n"

    seen = receive_until("ann", "play again")
    expect result_of("ann", seen) == "0 499" and result_of("bo", seen) == "0 501"
    expect not seen.contains("bo gives") and seen.contains("\nbo wins with 501 chips!\n")

    expect send("ann", "give 1 to bo") == "! The game hasn't started. Type start.\n"
    expect send("bo", "start\ngive 1 to ann").ends_with("bo has 499, and ann has 501.\n")
    expect send("ann", "give 1 to bo\n".repeat(4))
      .ends_with("ann has 498, and bo has 502.\n{out_of_gifts}")
    expect send("bo", "give 1 to ann\n".repeat(3))
      .ends_with("bo has 500, and ann has 500.\n{out_of_gifts}")
  })
}

test "look counts one chip, and so does what a returning player is shown" with scenarios {
  with_server(() => {
    anns_line = start_game(["ann", "bo"]).ways_back["ann"]
    expect send("ann", "give 499 to bo\nlook").contains("\nYou have 1 chip. ")
    close("ann")
    expect send("ann", anns_line).contains("\nYou have 1 chip. ")
    expect send("ann", "give 1 to bo\nlook").contains("\nYou have 0 chips. ")
  })
}
