// A game's rounds, in the order that they're played: the pricing, the hunt and the race.
import clock { FakeRandom }
import tasks
import server/scenarios { wait }
import ../main { with_server }
import ./helpers {
  line_after, pass_until_turn_of, prices, prices_with_a, receive, receive_until, send, start_game,
}

// All that Bo is sent while Ann posts her prices and makes them final.
fn seen_by_rival(price: Int) -> Text {
  var seen = Text()
  with Random = FakeRandom {} {
    with_server(() => {
      _ = start_game(["ann", "bo"])
      for lines in ["price c {price} {price}", prices(price, price), "look", "ready"] {
        _ = send("ann", lines)
        seen.add(send("bo", "look\nprice c 50 50\nready\nbuy c ann\nsubmit\nstart\nhelp"))
      }
    })
  }

  seen
}

test "a line's later price for a claim stands, and one bad price refuses the line" with scenarios {
  with_server(() => {
    _ = start_game(["ann", "bo"])
    sheet = send("ann", "price A 10 20 A 70 80")
    expect line_after("  A  ", sheet).words().list().last_items(2) == ["70", "80"]
    expect send("ann", "price A 1 2 B 30 41")
      == "! Your selling price has to be 0 to 10 above your buying price.\n"
    expect send("ann", "look").contains(sheet) and line_after("  B  ", sheet).ends_with("?")
  })
}

test "prices stay secret until everyone's are final" with scenarios {
  with_server(() => {
    _ = start_game(["ann", "bo"])
    expect send("ann", "price a 71 77\nready").ends_with("! You haven't priced B yet.\n")
    expect send("ann", "{prices(71, 77)}\nready").ends_with("77\nann is ready.\n")
    expect send("ann", "price a 1 2") == "! Your prices are final.\n"

    seen = send("bo", "look\n{prices(20, 30)}\nlook\nstart")
    expect not seen.contains("71") and not seen.contains("77")
    expect send("bo", "ready").contains("Round 1 of 3: the hunt")
  })
}

test "a rival's connection gets the same bytes whatever the sealed prices are" with scenarios {
  seen = seen_by_rival(0)
  expect seen == seen_by_rival(100) and seen.contains("ann is ready.")
}

test "the pricing ends after four minutes" with scenarios {
  with_server(() => {
    _ = start_game(["ann", "bo"])
    wait(238s)
    expect receive("ann") == ""
    wait(2s)
    expect receive("ann").contains("Round 1 of 3: the hunt")
  })
}

test "a player who keeps typing can't hold up the pricing or the hunt" with scenarios {
  with_server(() => {
    _ = start_game(["ann", "bo"])
    wait(230s)
    expect not send("ann", "look\n{prices(1, 2)}\nstart\nready").contains("the hunt")
    wait(10s)
    hunter = line_after("Turns: ", receive("bo")).cut(',').0
    rival = if hunter == "ann" { "bo" } else { "ann" }

    wait(110s)
    expect not send(hunter, "buy a {rival}\nlook\nclear\nsubmit").contains("runs out of time")
    wait(10s)
    expect receive(hunter).starts_with("{hunter} runs out of time.\n")
  })
}

test "a sure thing is announced and rewarded, and a gamble is shown how it loses" with scenarios {
  with_server(() => {
    party = start_game(["ann", "bo", "cy"])
    turns = party.open_hunt([prices(50, 50), prices(30, 30), prices(42, 42)])
    pass_until_turn_of("ann", turns)
    expect send("ann", "buy 2 a from bo").starts_with("Your slip:\n  buy 2 A from bo at 30  (")
    _ = send("ann", "sell 2 a to cy")
    expect receive("bo") == ""

    _ = send("ann", "submit")
    expect line_after("A SURE THING! ", receive("bo"))
      == "It gains at least 24 in all 120 finishing orders. Bonus: 50."
    board = send("bo", "look")
    expect line_after("  ann ", board).words().first() == "550"
    expect line_after("  bo ", board).words().list()[..3] == ["500", "30/30(1)", "30/30"]

    hunter = turns[(turns.find("ann") else panic("ann is playing")) + 1]
    (rival, loss) = if hunter == "ann" { ("bo", 30) } else { ("ann", 50) }
    expect send(hunter, "buy b {rival}\nsubmit")
      .contains("A gamble. It loses {loss} if they finish ")
  })
}

test "a bundle that only breaks even is a gamble, and earns no bonus" with scenarios {
  with_server(() => {
    party = start_game(["ann", "bo", "cy"])
    turns = party.open_hunt([prices(45, 55), prices_with_a(30, 40), prices_with_a(40, 50)])
    pass_until_turn_of("ann", turns)
    expect send("ann", "buy A from bo\nsell A to cy\nsubmit")
      .contains("\nA gamble. It only breaks even if they finish ")
    expect line_after("  ann ", send("ann", "look")).words().first() == "500"
    expect send("ann", "bets").ends_with("Worst case: 0. Best case: 0.\n")
  })
}

test "a player with no chips can't gamble, but can place a sure thing" with scenarios {
  with_server(() => {
    party = start_game(["ann", "bo", "cy"])
    _ = send("ann", "give 500 to bo")
    expect send("bo", "look").contains("You have 1000 chips.")
    turns = party.open_hunt([prices(45, 55), prices_with_a(10, 20), prices_with_a(70, 80)])
    expect turns[0] == "ann"

    _ = send("ann", "buy A from bo")
    expect send("ann", "submit").starts_with("! ann couldn't pay: they'd be down 20 in all")
    expect send("ann", "sell A to cy\nsubmit").contains("A SURE THING! It gains at least 50 in all")
    expect line_after("  ann ", send("ann", "look")).words().first() == "50"
  })
}

test "a bet is refused with its reason, and the turn goes on" with scenarios {
  with_server(() => {
    turns = start_game(["ann", "bo"]).open_hunt([prices(50, 50), prices(100, 100)])
    pass_until_turn_of("ann", turns)
    expect send("bo", "pass").starts_with("! It isn't your turn")
    expect send("ann", "submit").starts_with("! Your slip is empty.")
    expect send("ann", "buy a ann") == "! You can't bet with yourself.\n"
    expect send("ann", "buy a zed") == "! There's no zed at this table.\n"
    expect send("ann", "buy 3 a bo\nbuy a bo")
      .contains("! There's room for 3 tickets to buy A from bo.")
    all_in = ["b", "c", "d", "e"].map(letter => "buy 3 {letter} bo\n").join("")
    expect send("ann", "{all_in}submit").contains("! ann couldn't pay: they'd be down ")
    expect send("ann", "clear") == "Your slip is empty.\n"
    expect receive("bo") == ""
    expect send("ann", "pass").starts_with("ann passes.\n")
  })
}

test "a bookmaker's earlier bets can use up the cover for their prices" with scenarios {
  with_server(() => {
    party = start_game(["ann", "bo", "cy", "di"])
    _ = send("ann", "give 1 to cy")
    turns = party.open_hunt([
      prices_with_a(10, 20),
      prices_with_a(70, 80),
      prices(45, 55),
      prices_with_a(0, 0),
    ])
    expect send("ann", "sell 3 A to di\nsubmit").contains("ann places a bundle")
    pass_until_turn_of("cy", turns[1..])
    _ = send("cy", "buy 3 A from ann\nsell 3 A to bo")
    expect send("cy", "submit").starts_with("! ann couldn't pay: they'd be down 540 in all")
    expect send("cy", "clear\nbuy 2 A from ann\nsell 2 A to bo\nsubmit")
      .contains("A SURE THING! It gains at least 100 in all")
    expect line_after("  cy ", send("cy", "look")).words().first() == "551"
  })
}

test "hunters who all submit at once never share the same tickets" with scenarios {
  with_server(() => {
    party = start_game(["ann", "bo", "cy", "di"])
    turns = party.open_hunt(List.filled(4, prices(50, 50)))
    for name in turns[..3] { _ = send(name, "buy 2 a {turns[3]}") }
    _ = simulate(only: [], () => tasks.map(turns[..3], name => send(name, "submit\nsubmit")))
    seen = receive(turns[3])
    expect seen.count("places a bundle") == 1 and seen.starts_with("{turns[0]} places a bundle")
  })
}

test "a turn ends after two minutes, and its slip isn't placed" with scenarios {
  with_server(() => {
    turns = start_game(["ann", "bo"]).open_hunt([prices(50, 50), prices(50, 50)])
    _ = send(turns[0], "buy a {turns[1]}")
    wait(117s)
    expect receive(turns[1]) == ""
    wait(3s)
    expect receive(turns[1]).starts_with("{turns[0]} runs out of time.\nYour turn.")
  })
}

test "a slip is kept after a pass, but not into the next round" with scenarios {
  with_server(() => {
    party = start_game(["ann", "bo"])
    _ = send("ann", "give 1 to bo")
    expect party.open_hunt([prices(45, 55), prices(45, 55)]) == ["ann", "bo", "bo", "ann"]
    _ = send("ann", "buy 2 A from bo\npass")
    _ = send("bo", "sell B to ann\npass\npass")
    expect send("ann", "submit").contains("ann places a bundle:\n  buy 2 A from bo at 55  (")
    _ = receive("bo")
    listed = send("bo", "bets")
    expect listed.starts_with("  sold 2 A to ann at 55  (") and listed.lines().size == 2

    _ = receive_until("bo", "Round 2 of 3: the hunt")
    expect send("bo", "look").contains("\nYour slip is empty.\n")
  })
}

test "a sure thing that was missed is shown once the betting is over" with scenarios {
  with_server(() => {
    party = start_game(["ann", "bo", "cy"])
    turns = party.open_hunt([prices(50, 50), prices(10, 10), prices(90, 90)])
    for name in turns[..5] { expect not send(name, "pass").contains("You left") }
    seen = send(turns[0], "pass") + receive("ann")
    expect seen.contains("You left a sure thing behind, worth at least ")
  })
}

test "bets lists a player's side of each bet, until the race is settled" with scenarios {
  with_server(() => {
    expect send("cy", "join cy\nbets").ends_with("! The game hasn't started. Type start.\n")
    _ = start_game(["ann", "bo"])
    expect send("ann", "bets") == "You have no bets.\n"
    _ = send("ann", "{prices(30, 40)}\nready")
    board = send("bo", "{prices(50, 60)}\nready")
    words = line_after("  A  ", board.cut_text("the hunt").1 else panic("there's no board"))

    // Whoever goes first, Bo gets a turn and then Ann does. A pass out of turn is refused.
    _ = send("ann", "pass")
    _ = send("bo", "buy 2 a ann\nsubmit\npass")
    expect send("bo", "bets")
      == "  bought 2 A from ann at 40  ({words})\nWorst case: -80. Best case: +120.\n"

    _ = send("ann", "buy a bo\nsubmit\npass")
    _ = receive("bo")
    anns_bets = "  sold 2 A to bo at 40      ({words})\n  bought 1 A from bo at 60  ({words})\n"
      + "Worst case: -80. Best case: +20.\n"
    expect send("ann", "bets") == anns_bets and receive("bo") == ""

    _ = send("bo", "pass")
    expect send("ann", "look\nbets").ends_with("The race is on.\n{anns_bets}")
    _ = receive_until("ann", "They finish")
    expect send("ann", "bets") == "You have no bets.\n"
  })
}

test "a bet is settled by the race, even if its loser has left" with scenarios {
  with_server(() => {
    turns = start_game(["ann", "bo"]).open_hunt([prices(40, 40), prices(40, 40)])
    (buyer, seller) = (turns[0], turns[1])
    _ = send(buyer, "buy 2 c {seller}\nsubmit")
    _ = send(seller, "pass\npass\nleave")
    expect send(buyer, "pass").ends_with("No more bets. They're off!\n")
    expect send(buyer, "buy a {seller}") == "! It isn't time to bet.\n"

    results = receive_until(buyer, "They finish")
    expect results.contains("After 2 rolls:")
    (won, lost) = if line_after("  C  ", results).starts_with("TRUE") {
      (["+120", "620"], ["-120", "380"])
    } else {
      (["-80", "420"], ["+80", "580"])
    }

    expect line_after("  {buyer} ", results).words().list() == won
    expect line_after("  {seller} ", results).words().list() == lost
    expect receive(seller) == ""
  })
}

test "look and mistimed moves are answered in every phase" with scenarios {
  with_server(() => {
    expect send("cy", "join cy\nlook").ends_with("robots 2.\nAt table main: cy.\n")
    turns = start_game(["ann", "bo"]).open_hunt([prices(50, 50), prices(50, 50)])
    expect send("ann", "price a 1 2") == "! It isn't time to post prices.\n"
    _ = send(turns[0], "buy 3 a {turns[1]}\nsubmit")
    _ = receive(turns[1])
    expect line_after("  {turns[1]} ", send(turns[1], "look")).words().get(1) == "50/-"

    _ = send(turns[1], "pass\npass")
    _ = send(turns[0], "pass")
    expect send(turns[0], "look\nclear\npass")
      == "The race is on.\n! It isn't time to bet.\n! It isn't time to bet.\n"
    _ = receive_until(turns[0], "They finish")
    expect send(turns[0], "look") == "The next round is about to start.\n"
  })
}

test "a game ends even if nobody does anything, and the table can play again" with scenarios {
  set_time_limit(120s)
  with_server(() => {
    _ = start_game(["ann", "bo"])
    for round in [2, 3] {
      _ = receive_until("ann", "Round {round} of 3: post")
      for name in ["ann", "bo"] { _ = send(name, "") }  // or they'd be dropped as idle
    }

    expect receive_until("ann", "play again").contains("\nann and bo tie with 500 chips!\n")
    expect send("cy", "join cy den\nstart").contains("Round 1 of 3")
  })
}
