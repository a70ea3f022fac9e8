// Giving chips: what a gift does, when it's refused, and gifts that race with other moves.
import clock { FakeRandom }
import tasks
import server/scenarios { checkpoint, close, wait }
import ../main { with_server }
import ../manual
import ./helpers {
  line_after, pass_turns, pass_until_turn_of, prices, receive, receive_at, receive_until, send,
  start_game, wait_until, way_back,
}

const out_of_gifts = "! You've made your 3 gifts for this round.\n"
const gifts_wait = "! Gifts have to wait until the betting is over.\n"
const no_more_gifts = "! There are no more gifts in this game.\n"

// The `bets` and `chips` columns of a player's row in a race's results.
fn result_of(name: Str, results: Str) -> Text {
  standings = results.cut_text("bets  chips").1 else panic("no standings in {results}")
  line_after("  {name} ", standings).words().list().join(" ")
}

expect manual.help.contains("\ngive 50 to NAME ")
expect manual.help.contains("not during a hunt or the last race")

test "a gift moves at once, and counts towards who hunts first" with scenarios {
  with_server(() => {
    _ = start_game(["ann", "bo"])
    start = checkpoint().at
    first = "ann gives bo 50 chips. ann has 450, and bo has 550.\n"
    expect send("ann", "give 50 to bo") == first and receive("bo") == first
    expect send("ann", "look").contains("You have 450 chips.")

    wait(1m)
    second = "bo gives ann 1 chip. bo has 549, and ann has 451.\n"
    expect send("bo", "GIVE 1 ANN") == second and receive("ann") == second
    expect receive_at("ann", start, 4m).contains("Turns: ann, bo, bo, ann.\n")
  })
}

test "a robot or an absent player can be given chips, which count towards the turns"
    with scenarios {
  with_server(() => {
    _ = send("ann", "join ann den")
    bos_line = way_back(send("bo", "join bo den\nrobots 1\nstart"))
    close("bo")
    expect receive("ann").ends_with("bo is cut off. Their seat is held for 90 seconds.\n")
    expect send("ann", "give 20 to aesop\ngive 30 to bo")
      == "ann gives aesop 20 chips. ann has 480, and aesop has 520.\n"
        + "ann gives bo 30 chips. ann has 450, and bo has 530.\n"
    expect send("bo", "{bos_line}\n{prices(45, 55)}\nready").contains("You have 530 chips.")
    expect send("ann", "{prices(45, 55)}\nready")
      .contains("Turns: ann, aesop, bo, bo, aesop, ann.\n")

    expect send("ann", "give 100 to aesop") == gifts_wait
    expect send("ann", "pass") == "ann passes.\naesop is hunting.\n"
    _ = receive_until("bo", "Your turn.")
    expect send("bo", "pass\npass").ends_with("bo passes.\naesop is hunting.\n")
    _ = receive_until("ann", "Your turn.")
    expect send("ann", "pass").contains("No more bets.")
  })
}

test "a gift isn't counted as a bet, however the race ends" with scenarios {
  set_time_limit(120s)
  var outcomes = Set<Bool>(), seed: u64 = 0
  while outcomes.size < 2 {
    seed += 1
    with Random = FakeRandom { seed } {
      with_server(() => {
        party = start_game(["ann", "bo"])
        party.play_to_race(hunter: "bo", trade: "buy 2 a ann")
        expect send("ann", "give 50 to bo\nbets").ends_with("Worst case: -120. Best case: +80.\n")
        seen = receive_until("ann", "They finish")
        is_true = seen.contains("  A  TRUE")
        expect result_of("ann", seen) == if is_true { "-120 330" } else { "+80 530" }
        expect result_of("bo", seen) == if is_true { "+120 670" } else { "-80 470" }
        outcomes.add(is_true)
      })
    }
  }
}

test "look counts one chip, and so does what a returning player is shown" with scenarios {
  with_server(() => {
    anns_line = start_game(["ann", "bo"]).ways_back["ann"]
    expect send("ann", "give 499 to bo\nlook").contains("\nYou have 1 chip. ")
    close("ann")
    expect send("ann", anns_line).contains("\nYou have 1 chip. ")
    expect send("ann", "give 1 to bo\nlook").contains("\nYou have 0 chips. ")
  })
}

test "a gift that can't be made is refused in private, for the first reason" with scenarios {
  with_server(() => {
    bad_form = "! Write it like this: give 50 to ann.\n"
    expect send("cy", "give 0 to bo").ends_with(bad_form)
    expect send("cy", "give 500 to bo") == "! Sit down first: join NAME.\n"
    expect send("cy", "join cy\ngive 500 to bo")
      .ends_with("! The game hasn't started. Type start.\n")

    _ = start_game(["ann", "bo"])
    for rest in ["", "50", "0 to bo", "-5 to bo", "1.5 to bo", "50 from bo"] {
      expect send("ann", "give {rest}") == bad_form
    }

    for amount in ["501", "600", "9".repeat(500)] {
      expect send("ann", "give {amount} to zed") == "! There's no zed at this table.\n"
      expect send("ann", "give {amount} to cy") == "! There's no cy at this table.\n"
      expect send("ann", "give {amount} to ann") == "! You can't give chips to yourself.\n"
      expect send("ann", "give {amount} to bo") == "! You only have 500 chips.\n"
    }

    expect receive("bo") == ""
    expect send("ann", "give 500 to bo") == "ann gives bo 500 chips. ann has 0, and bo has 1000.\n"
    expect send("ann", "look").contains("You have 0 chips.") and receive("cy") == ""
    expect receive_until("ann", "Your turn.").contains("Turns: ann, bo, bo, ann.\n")
  })
}

test "a connection that has lost its seat can't give that seat's chips" with scenarios {
  with_server(() => {
    party = start_game(["ann", "bo"])
    (anns_line, bos_line) = (party.ways_back["ann"], party.ways_back["bo"])
    _ = send("ann2", anns_line)
    _ = send("bo", "leave")
    for name in ["ann", "bo"] {
      expect send(name, "give 50 to bo").ends_with("! Sit down first: join NAME.\n")
    }

    expect send("ann2", "give 1 to bo").ends_with("ann has 499, and bo has 501.\n")
    expect send("bo", bos_line).contains("You have 501 chips.")
  })
}

test "three gifts last until the next pricing, even for someone who rejoins" with scenarios {
  with_server(() => {
    party = start_game(["ann", "bo"])
    anns_line = party.ways_back["ann"]
    _ = send("ann", "give 10 to bo\ngive 10 to bo")
    party.play_to_race()
    expect send("ann", "give 10 to bo\ngive 10 to bo")
      .ends_with("ann has 470, and bo has 530.\n{out_of_gifts}")

    _ = receive_until("ann", "They finish")
    expect send("ann", "give 10 to bo") == out_of_gifts
    close("ann")
    expect send("ann", "{anns_line}\ngive 10 to bo").ends_with("no bets.\n{out_of_gifts}")
    expect send("bo", "give 10 to ann").ends_with("bo has 520, and ann has 480.\n")

    _ = receive_until("ann", "Round 2 of 3: post")
    expect send("ann", "give 10 to bo") == "ann gives bo 10 chips. ann has 470, and bo has 530.\n"
  })
}

test "chips that a bet could lose can't be given until it's settled" with scenarios {
  is_second_round = each(false, true)
  with_server(() => {
    party = start_game(["ann", "bo"])
    if is_second_round {
      party.play_to_race()
      _ = receive_until("ann", "Round 2 of 3: post")
    }

    party.play_to_race(hunter: "bo", trade: "buy 2 a ann")
    expect send("ann", "give 501 to bo") == "! You only have 500 chips.\n"
    expect send("ann", "give 381 to bo")
      == "! Your bets could lose 120, so you can only spare 380 chips.\n"
    expect receive("bo") == ""
    expect send("ann", "give 380 to bo").ends_with("ann has 120, and bo has 880.\n")

    _ = receive_until("ann", "After 4 rolls")
    expect send("ann", "give 1 to bo")
      == "! Your bets could lose 120, so you can only spare 0 chips.\n"
    _ = receive_until("bo", "They finish")
    expect send("bo", "give 800 to ann").contains("bo gives ann 800 chips.")
  })
}

test "gifts wait through every turn of a hunt, and those refusals don't count" with scenarios {
  gifts_in_pricing = each(0, 3)
  with_server(() => {
    party = start_game(["ann", "bo"])
    _ = send("ann", "give 1 to bo\n".repeat(gifts_in_pricing))
    for hunter in party.open_hunt([prices(30, 40), prices(30, 40)]) {
      for name in ["ann", "bo"] { _ = receive(name) }
      for amount in [1, 501] { expect send("ann", "give {amount} to bo") == gifts_wait }
      expect send("ann", "give 0 to bo") == "! Write it like this: give 50 to ann.\n"
      expect send("ann", "give 5 to zed") == "! There's no zed at this table.\n"
      expect send("ann", "give 5 to ann") == "! You can't give chips to yourself.\n"
      expect receive("bo") == ""
      _ = send(hunter, "pass")
    }

    seen = send("ann", "give 1 to bo\n".repeat(4))
    expect seen.count("ann gives bo 1 chip.") == 3 - gifts_in_pricing
    expect seen.count(out_of_gifts) == 1 + gifts_in_pricing
  })
}

test "a gift can't cover a refused bundle, and leaves the turn and its slip alone" with scenarios {
  with_server(() => {
    _ = start_game(["ann", "bo"])
    _ = send("ann", "give 450 to bo\n{prices(30, 40)}\nready")
    _ = send("bo", "{prices(50, 60)}\nready")
    start = checkpoint().at
    expect send("ann", "buy 1 A from bo\nsubmit").contains("! ann couldn't pay")

    wait_until(start, 30s)
    expect send("bo", "give 10 to ann") == gifts_wait
    seen = send("ann", "look")
    expect seen.contains("Your slip:\n  buy 1 A from bo at 60")
      and seen.ends_with(" 90 seconds left.\n")
    expect send("ann", "submit").starts_with("! ann couldn't pay")
  })
}

test "a bookmaker can't give away their chips to get out of their prices" with scenarios {
  with_server(() => {
    party = start_game(["ann", "bo", "cy"])
    pass_until_turn_of("cy", party.open_hunt([prices(10, 20), prices(70, 80), prices(45, 55)]))
    _ = send("cy", "buy 3 A from ann\nsell 3 A to bo")

    expect send("ann", "give 500 to bo") == gifts_wait
    expect receive("bo") == "" and receive("cy") == ""
    expect send("cy", "submit").contains("A SURE THING! It gains at least 150 in all")
    expect line_after("  cy ", send("cy", "look")).words().first() == "550"
  })
}

test "a gift in the last pricing decides the game, no later one can, and the next starts afresh"
    with scenarios {
  set_time_limit(120s)
  ready = "{prices(40, 40)}\nready"
  anns_lines = each("give 1 to bo\n{ready}", "{ready}\ngive 1 to bo")
  with_server(() => {
    party = start_game(["ann", "bo"])
    for round in [2, 3] {
      party.play_to_race()
      _ = receive_until("ann", "Round {round} of 3: post")
    }

    expect send("ann", anns_lines).contains("ann has 499, and bo has 501.\n")
    _ = send("bo", ready)
    in_hunt = send("bo", "give 1 to ann")
    pass_turns(["ann", "bo", "bo", "ann"])
    _ = receive_until("bo", "After 2 rolls")
    expect send("bo", "give 1 to ann") == no_more_gifts and in_hunt == no_more_gifts
    expect send("bo", "give 1 to bo") == "! You can't give chips to yourself.\n"

    seen = receive_until("ann", "play again")
    expect result_of("ann", seen) == "0 499" and result_of("bo", seen) == "0 501"
    expect not seen.contains("bo gives") and seen.contains("\nbo wins with 501 chips!\n")

    expect send("ann", "give 1 to bo") == "! The game hasn't started. Type start.\n"
    expect send("bo", "start\ngive 1 to ann").ends_with("bo has 499, and ann has 501.\n")
    expect send("ann", "give 1 to bo\n".repeat(4))
      .ends_with("ann has 498, and bo has 502.\n{out_of_gifts}")
    expect send("bo", "give 1 to ann\n".repeat(3))
      .ends_with("bo has 500, and ann has 500.\n{out_of_gifts}")
  })
}

test "a gift that arrives with the last ready is on the board, or else refused" with scenarios {
  with_server(() => {
    _ = start_game(["ann", "bo"])
    _ = send("ann", "{prices(30, 40)}\nready")
    _ = send("bo", prices(30, 40))
    lines = [("ann", "give 500 to bo"), ("bo", "ready")]
    replies = simulate(only: [], () => tasks.map(lines, ((name, line)) => send(name, line)))
    chips = if replies[0].contains(gifts_wait) { "500" } else { "0" }
    for board in [replies[1], send("bo", "look")] {
      expect line_after("  ann ", board).words().first() == chips
    }
  })
}

test "a gift that arrives with the last bundle can't use the same chips" with scenarios {
  with_server(() => {
    party = start_game(["ann", "bo", "cy"])
    turns = party.open_hunt(List.filled(3, prices(50, 50)))
    pass_turns(turns[..5])
    _ = send(turns[0], "buy a {turns[1]}")
    lines: List<Text> = ["submit", "give 451 to {turns[2]}"]
    replies = simulate(only: [], () => tasks.map_index(2, i => send(turns[i], lines[i])))
    expect replies[1].contains(gifts_wait) != replies[1].contains("spare 450 chips.")
    seen = receive(turns[2])
    expect seen.contains("places a bundle") and not seen.contains(" gives ")
  })
}

test "players who all give at once each make three gifts, and no chip is lost" with scenarios {
  with_server(() => {
    names = ["ann", "bo", "cy"]
    _ = start_game(names)
    _ = simulate(only: [], () => {
      tasks.map_index(3, i => send(names[i], "give {i + 1} to {names[(i + 1) % 3]}\n".repeat(5)))
    })

    for i, chips in [506, 497, 497] {
      expect send(names[i], "look").contains("You have {chips} chips.")
    }
  })
}
