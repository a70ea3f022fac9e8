// What the scenes share: talking to the server, reading its answers, and playing up to some point.
import server/scenarios { checkpoint, wait, write_bytes, write_bytes_until }
import ../manual

pub const ann_leaves = "ann leaves the table. A robot plays on for them.\n"

// Sends lines on the named connection, which stays open, and returns what has arrived there.
pub fn send(connection: Str, lines: Str) -> Text {
  write_bytes(connection, "{lines}\n", 200ms).bytes().utf8_lossy()
}

pub fn receive(connection: Str) -> Text { write_bytes(connection, "", 200ms).bytes().utf8_lossy() }

// Lets time pass until the text arrives, and returns all that arrived.
pub fn receive_until(connection: Str, text: Str) -> Text {
  seen = write_bytes_until(connection, "", 30m, reply => reply.bytes().contains(text)).bytes()
  expect seen.contains(text)
  seen.utf8_lossy()
}

// Waits until that long after `start`, which is a checkpoint's time.
pub fn wait_until(start: Int, time: Duration) {
  wait(time - Duration.from_ms(checkpoint().at - start))
}

// Expects silence until just before that long after `start`, and returns what then arrives.
pub fn receive_at(connection: Str, start: Int, time: Duration) -> Text {
  wait_until(start, time - 700ms)
  expect receive(connection) == ""
  wait_until(start, time + 500ms)
  receive(connection)
}

// The rest of the first line that has `start` in it.
pub fn line_after(start: Str, text: Str) -> Text {
  (text.cut_text(start).1 else panic("no {start} in {text}")).cut('\n').0
}

// The line that a player was told to type if they're cut off.
pub fn way_back(reply: Str) -> Text { line_after("If you're cut off, type: ", reply) }

// Puts KEY in place of the random key in the answer to a join.
pub fn masked(reply: Str) -> Text { reply.replace(way_back(reply).last_bytes(12), "KEY") }

// What only a newcomer is told.
pub fn greeting(name: Str, table_name: Str) -> Text {
  "If you're cut off, type: rejoin {name} {table_name} KEY\n{manual.lobby_hint}"
}

// Prices every claim alike.
pub fn prices(bid: Int, ask: Int) -> Text {
  "price " + ["a", "b", "c", "d", "e"].map(letter => "{letter} {bid} {ask}").join(" ")
}

// Prices claim A, and the others at 45 and 55.
pub fn prices_with_a(bid: Int, ask: Int) -> Text { "{prices(45, 55)} a {bid} {ask}" }

pub fn start_game(names: [Str]) {
  for name in names { _ = send(name, "join {name}") }
  _ = send(names[0], "start")
  for name in names { _ = receive(name) }
}

// Starts a game for Ann and Bo at table den, and returns the lines that they'd rejoin with.
pub fn start_at_den() -> (Text, Text) {
  lines = (way_back(send("ann", "join ann den")), way_back(send("bo", "join bo den")))
  _ = send("ann", "start")
  _ = receive("bo")
  lines
}

// Starts a game in which each player prices every claim alike, and returns the order of the first
// lap of turns.
pub fn start_hunt(bookmakers: [(Str, Int)]) -> List<Text> {
  start_game(bookmakers.map(((name, _)) => name))
  for (name, price) in bookmakers[1..] { _ = send(name, "{prices(price, price)}\nready") }
  (last, price) = bookmakers[0]
  turns = line_after("Turns: ", send(last, "{prices(price, price)}\nready")).trim_suffix(".")
  for (name, _) in bookmakers { _ = receive(name) }
  turns.split_text(", ").list()[..bookmakers.size].map(name => Text(name))
}

pub fn pass_until_turn_of(name: Str, lap: [Text]) {
  for other in lap[..lap.find_where(each => each == name) else panic("no such player")] {
    _ = send(other, "pass")
  }

  for each in lap { _ = receive(each) }
}

// Has Ann and Bo pass all of their turns. A pass out of turn is refused.
pub fn pass_every_turn() {
  for _ in 0..3 {
    for name in ["ann", "bo"] { _ = send(name, "pass") }
  }
}

// Takes Ann and Bo from the pricing to the race, with no bets.
pub fn skip_to_race() {
  for name in ["ann", "bo"] { _ = send(name, "{prices(40, 40)}\nready") }
  pass_every_turn()
}

// Takes Ann and Bo from the pricing to the race, with Bo buying 2 A from Ann at 40.
pub fn skip_to_race_with_bet() {
  for name in ["ann", "bo"] { _ = send(name, "{prices(30, 40)}\nready") }
  _ = send("ann", "pass")
  _ = send("bo", "buy 2 a ann\nsubmit")
  pass_every_turn()
  for name in ["ann", "bo"] { _ = receive(name) }
}
